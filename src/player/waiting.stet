// A player between two clips, which waits in the dark at the first frame of the next.
part of player

data Parking {
  frame: Int,
  seek: Seek = Seek {},

  // The wrong frame from which it was last sent again. One that comes back there is left alone,
  // since it may not have the frame at all.
  strayed_to: Int? = none,
}

// Whether it has been seen waiting at its frame.
pub fn Player.is_ready(self) -> Bool { @phase is :ready(_, _) }

fn Player.waiting_frame(self) -> Int { (@clip() else @running_order.clips[0]).first }

// The frame that it has been sent to wait at, if it has had no order to move since.
fn Player.parked_at(self) -> Int? {
  match @phase {
    :parking(parking) => parking.frame
    :ready(frame, _) => frame
    :following | :jumping(_, _) | :cued(_, _) | :restarted(_, _) | :trial(_, _) => none
  }
}

// Sends it to wait, unless it has been sent to that frame already.
fn Player.park(edit self, now: MonotonicTime) -> List<Order> {
  proved require not @is_lit

  if @parked_at() == @waiting_frame() { [] } else { @send_to_wait(now) }
}

fn Player.send_to_wait(edit self, now: MonotonicTime, strayed_to: Int? = none) -> List<Order> {
  proved require not @is_lit

  frame = @waiting_frame()
  sent = if @sound is none { none } else { now }  // With no soundtrack, it won't be asked.
  @phase = :parking(Parking { frame, seek: Seek { sent }, strayed_to })
  @pending_start = none
  @sighting = none
  [:seek(frame)]
}

// Whether a `play` that's sent now would have it moving by the time that its first frame is right.
fn Player.has_time_to_start(self, sound: Reading, now: MonotonicTime) -> Bool {
  clip = @clip() else return true
  @latest_at(sound, now + @pace.start_delay) < clip.start
}

// Waits for its seek to end.
fn Player.check_parking(
  edit self,
  answer: Answer,
  parking: Parking,
  sound: Reading,
  now: MonotonicTime,
) -> List<Order> {
  proved require not @is_lit

  if @finish_seek(parking.seek, answer, now) { return @check_wait(answer, parking, sound, now) }
  @phase = :parking(Parking { ..parking, seek: parking.seek.after_reply(answer) })
  []
}

// Sees that a player has arrived, and stays. One that's too late for its clip jumps into it.
fn Player.check_wait(
  edit self,
  answer: Answer,
  parking: Parking,
  sound: Reading,
  now: MonotonicTime,
) -> List<Order> {
  proved require not @is_lit

  (report, was_ready) = (answer.report, @is_ready())
  @phase = :parking(Parking { ..parking, seek: Seek { last_reply: answer.exchange.answered } })
  if report.motion is :seeking { return [] }

  // One that was ready in time isn't late just because its restart has fallen due.
  is_there = report.motion is :paused and report.frame == parking.frame
  is_in_time = @has_time_to_start(sound, now) or (is_there and was_ready and sound.is_playing)
  if not is_in_time { return @jump(sound, now) }
  if not is_there {
    return if parking.strayed_to == report.frame { [] } else { @send_to_wait(now, report.frame) }
  }

  if @is_trial_due(sound, now) and @can_time(answer) and @attempt.take_detour(:trial_run) {
    @phase = :trial(parking.frame, now + answer.exchange.one_way())
    @pending_start = PendingStart { since: now, frame: parking.frame }
    @questions.hurry()
    return [:play]
  }

  @phase = :ready(parking.frame, answer.exchange.one_way())
  []
}

// Whether its start has yet to be timed, and even the latest starter would be back in time.
fn Player.is_trial_due(self, sound: Reading, now: MonotonicTime) -> Bool {
  if @pace.has_had_trial { return false }
  clip = @clip() else return false
  needed = time_to_move(@limits.rate) + @pace.lead() + max_start_delay
  @latest_at(sound, now) + needed < clip.start
}

// Sends a player back to its frame once its start has been timed, or it has had its time.
fn Player.check_trial(
  edit self,
  answer: Answer,
  seen: Sighting,
  frame: Int,
  arrived: MonotonicTime,
  now: MonotonicTime,
) -> List<Order> {
  proved require not @is_lit

  start = PendingStart { since: arrived, frame }
  if start.is_ended_by(answer.report) and @can_time(answer) {
    @pace.time_trial(arrived, seen.frame - frame, seen, @limits.rate)
  } else if not start.is_overdue(answer.exchange.asked, @limits.rate) {
    return @ask_again()
  }

  @send_to_wait(now)
}
