// The timed restart of a player that has jumped, or has waited for a clip.
part of player

// `play` comes before a clip by a start delay and a projector's delay. If the clip hasn't begun
// this long after, the soundtrack has gone back.
const max_early_start = 1s

// When a player that has jumped, or is waiting for a clip, has to be told to play.
fn Player.restart_time(self) -> MonotonicTime? {
  :cued(Jump { target, .. }, one_way) | :ready(target, one_way) = @phase else return none
  sound = try @sound
  if not sound.is_playing { return none }
  position = (try @clip()).start_of(target, @limits.rate) - @head_start(sound)
  sound.time_of(position) - one_way - @pace.start_delay
}

pub fn Player.restart_if_due(edit self, now: MonotonicTime) -> List<Order> {
  claim result.all(order => order is :play) and @is_lit == old @is_lit
  claim if (old self).is_in_whole_film() { @is_in_whole_film() }

  // Only a player that's waiting at its target is restarted, and only once.
  claim if not result.is_empty() {
    old @phase is :cued(_, _) | :ready(_, _) and @phase is :restarted(_, _)
  }

  // From then on it has to be seen to leave its target.
  claim @pace == old @pace
  claim if result.is_empty() {
    @pending_start == old @pending_start
  } else {
    old @phase is :cued(Jump { target, .. }, _) | :ready(target, _)
      and @pending_start == PendingStart { since: now, frame: target }
  }

  :cued(Jump { target, .. }, one_way) | :ready(target, one_way) = @phase else return []
  due = @restart_time() else return []
  if now < due { return [] }
  @phase = :restarted(target, now + one_way)
  @pending_start = PendingStart { since: now, frame: target }
  @questions.forget()
  [:play]
}

// A rewind may be too smooth to be taken for a skip, and leave a player far ahead. This is asked
// only at a measurement, so that a long one doesn't send seeks faster than they can be made.
fn Player.was_rewound(self, sound: Reading, now: MonotonicTime) -> Bool {
  match @phase {
    :cued(jump, _) => sound.latest_at(now) < jump.aimed_from - max_jitter
    :restarted(_, arrived) => @clip_under(sound) is none and now - arrived > max_early_start
    else => false
  }
}

// Whether it hadn't moved since `play` as it answered, and still had time to.
fn Player.is_starting(self, answer: Answer) -> Bool {
  @pending_start is some(start) and not start.is_overdue(answer.exchange.asked, @limits.rate)
}

// Whether a reply was quick enough to time a start by. What slowed it may have slowed `play` too.
fn Player.can_time(self, answer: Answer) -> Bool {
  answer.exchange.round_trip() <= timing.start_of(@limits.allowed_frames, @limits.rate)
}

// Waits for a restarted player to move, and then lets it follow the soundtrack or has it jump
// again.
fn Player.check_start(
  edit self,
  answer: Answer,
  target: Int,
  arrived: MonotonicTime,
  sound: Reading,
  now: MonotonicTime,
) -> List<Order> {
  proved require not @is_lit

  // It can be told to play before its clip begins, but it can't be judged until then.
  clip = @clip_under(sound) else return @ask_again()

  measured = @measure(answer, sound, clip)
  match @judge_start(answer, measured, target, arrived, sound) {
    :pending => @ask_again()
    :failed => @jump_again(sound, now)
    :done(was_on_time) => {
      @attempt.note_start(was_on_time)
      @phase = :following
      @correct(answer, clip, sound, now)
    }
  }
}

type Start = pending | failed | done(was_on_time: Bool)

// A start that's seen is also timed, to learn how early to send the next `play`.
fn Player.judge_start(
  edit self,
  answer: Answer,
  measured: drift.Drift,
  target: Int,
  arrived: MonotonicTime,
  sound: Reading,
) -> Start {
  // A player that has moved, and is close enough to show, is never sent back.
  claim if old @pending_start is none and measured.is_within(@limits.frames_to_show(true)) {
    result is :done(_)
  }

  if not measured.could_fit_within(@limits.allowed_frames) { return :done(@can_time(answer)) }
  if @is_starting(answer) { return :pending }
  if @pending_start is not none { return :failed }
  timed = @pace.time_start(arrived, answer.report.frame - target, answer.exchange, @limits.rate)

  // It's off for a reason that's now known, and a nudge would keep it dark for seconds.
  is_worth_redoing = timed.has_changed_delay and @is_too_far_to_show(measured, sound)
  if is_worth_redoing and @attempt.take_detour(:second_start) { return :failed }
  :done(timed.was_as_expected and @can_time(answer))
}

// After a trial run, an error that a slow reply could explain most likely isn't one. The next
// measurement will then show the player, well before another jump could.
fn Player.is_too_far_to_show(self, measured: drift.Drift, sound: Reading) -> Bool {
  frames = @limits.frames_to_show(sound.is_playing)
  if @pace.has_had_trial {
    measured.certain().abs() > frames
  } else {
    not measured.is_within(frames)
  }
}
