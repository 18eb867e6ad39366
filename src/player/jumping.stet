// A player that's sent ahead of the soundtrack in the dark, and is cued once it's there.
part of player

data Jump {
  target: Int,
  aimed_from: Duration,  // Where the soundtrack was at the time.
}

// Sends it in the dark to where it can best be shown next: ahead of the soundtrack, to the frame of
// a pause, or to wait for a clip.
fn Player.jump(
  edit self,
  sound: Reading,
  now: MonotonicTime,
  attempt: Attempt = Attempt.new(),
) -> List<Order> {
  // It gives up on a clip only if even its shortest jump wouldn't land there.
  claim @clip_index == old @clip_index or not @is_missing_a_clip(sound, now + @pace.least_lead())
  claim @seeks_are_aimed(result, sound, now)
  claim result.all(order => order is :dark | :speed(1000) | :seek(_))
  claim if (old self).is_in_whole_film() and now >= sound.exchange.answered { @is_in_whole_film() }

  @attempt = attempt
  orders = @black_out() + @run_at(normal_speed)
  if @clip_under(sound) is some(clip) {
    if not sound.is_playing { return orders + [@seek_to_pause(sound, clip)] }
    if clip.ends_before(@landing(clip, sound, now)) { @head_for(:next) }
  }

  target = @jump_target(sound, now) else return orders + @park(now)
  @phase = :jumping(Jump { target, aimed_from: sound.latest_at(now) }, Seek { sent: now })
  @sighting = none
  @pending_start = none
  orders + [:seek(target)]
}

fn Player.jump_again(edit self, sound: Reading, now: MonotonicTime) -> List<Order> {
  @jump(sound, now, @attempt.continued())
}

// The frame of this clip that a jump would have to aim for, which the clip may not have.
fn Player.landing(self, clip: Clip, sound: Reading, now: MonotonicTime) -> Int {
  claim result > clip.frame_at(@latest_at(sound, now + 500ms), @limits.rate)

  target = clip.frame_at(@latest_at(sound, now + @pace.lead()), @limits.rate) + 1
  if not clip.ends_before(target) { return target }
  clip.frame_at(@latest_at(sound, now + @pace.least_lead()), @limits.rate) + 1
}

// It's none if the player had better wait at its clip's first frame.
fn Player.jump_target(self, sound: Reading, now: MonotonicTime) -> Int? {
  clip = try @clip()
  if @parked_at() == clip.first and @has_time_to_start(sound, now) { return none }
  target = @landing(clip, sound, now)
  if sound.is_playing and target > clip.first and clip.has_frame(target) { target } else { none }
}

// Returns false until a reply shows that the seek has ended, and then learns how long it took.
fn Player.finish_seek(edit self, seek: Seek, answer: Answer, now: MonotonicTime) -> Bool {
  if answer.report.motion is :seeking { return false }
  if seek.may_have_slowed(answer, @limits.rate) {
    @questions.hurry()
    return false
  }

  if seek.time_needed(answer, @limits, now) is some(needed) { @pace.time_seek(needed) }
  true
}

// Cues a player that has reached its target in time, and jumps again if it was late or missed, or
// is far too early.
fn Player.check_jump(
  edit self,
  answer: Answer,
  jump: Jump,
  seek: Seek,
  sound: Reading,
  now: MonotonicTime,
) -> List<Order> {
  proved require not @is_lit

  if not @finish_seek(seek, answer, now) {
    @phase = :jumping(jump, seek.after_reply(answer))
    return []
  }

  @phase = :cued(jump, answer.exchange.one_way())
  is_there = answer.report.motion is :paused and answer.report.frame == jump.target
  due = @restart_time() else return @jump_again(sound, now)
  if not is_there or now > due { return @jump_again(sound, now) }
  if @pace.is_needless_wait(due - now) and @attempt.take_detour(:shorter_jump) {
    return @jump_again(sound, now)
  }

  []
}
