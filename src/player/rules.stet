// What each claim of `Player.follow` means. Only proofs use this file.
part of player

// One call of `follow`: the player before it, what it was given, and what it returned. A rule's
// `after` is the player as the call left it.
spec data Turn { before: Player, sound: Reading, now: MonotonicTime, step: Step }

spec fn Turn.rate(self) -> FrameRate { @before.limits.rate }

// How much later the player's right frame belongs.
spec fn Turn.later(self) -> Duration {
  if @sound.is_playing { @before.limits.delay } else { 0s }
}

spec fn Turn.right_motion(self) -> Motion {
  if @sound.is_playing { :playing } else { :paused }
}

// What the presenter has done since the last reading.
spec fn Turn.change(self) -> Change? {
  @before.sound.map(earlier => soundtrack.change_between(earlier, @sound)) else none
}

// The clip that the soundtrack is in.
spec fn Turn.clip(self) -> Clip? { @before.running_order.clip_at(@sound.position(), @rate()) }

// Whether the player was in that clip too, or headed for it.
spec fn Turn.is_own_clip(self) -> Bool { @clip() is not none and @clip() == @before.clip() }

spec fn Turn.is_past_last_frame(self) -> Bool {
  @clip() is some(clip)
    and @step.measurement is some(measured)
    and clip.ends_before(measured.answer.report.frame)
}

spec fn Turn.is_large(self, off: drift.Drift) -> Bool {
  off.least > @before.limits.jump_frames or off.most < -@before.limits.jump_frames
}

// Whether a player whose start was pending is now past the frame that it stood at.
spec fn Turn.has_moved(self) -> Bool {
  @before.pending_start is some(PendingStart { frame: some(from), .. })
    and @step.measurement is some(Measurement { answer, .. })
    and answer.report.motion is :playing
    and answer.report.frame > from
}

spec fn Turn.ends_with_seek(self) -> Bool { @step.orders.last() is some(:seek(_)) }

spec fn Player.is_waiting(self) -> Bool { @phase is :parking(_) | :ready(_, _) | :trial(_, _) }

// Clips

// With no running order it's always in the one clip, and no blackout ever falls due.
spec fn Player.is_in_whole_film(self) -> Bool {
  @running_order.clips == [Clip.whole_film()]
    and @clip_index == 0
    and not @is_waiting()
    and @cutoff.is_never()
}

// None of the exceptions that the other rules make for clips is made without a running order.
spec fn Turn.makes_no_exception_for_whole_film(self, after: Player) -> Bool {
  if @before.is_in_whole_film() and @now >= @sound.exchange.answered {
    @clip() == Clip.whole_film()
      and @is_own_clip()
      and not @before.is_waiting()
      and not @is_past_last_frame()
      and after.is_in_whole_film()
  }
}

spec fn Turn.keeps_gap_dark(self, after: Player) -> Bool {
  if after.is_lit { @clip() is not none }
}

spec fn Turn.seeks_only_into_clips(self, after: Player) -> Bool {
  every order in @step.orders {
    if order is :seek(target) { after.running_order.has_frame(target) }
  }
}

// Nor is it shown once its blackout is due.
spec fn Turn.shows_only_inside_clip(self, after: Player) -> Bool {
  if @step.orders.has(:show) {
    @clip() is some(clip)
      and @step.measurement is some(measured)
      and clip.has_frame(measured.answer.report.frame)
      and not after.cutoff.is_due(@now, @rate())
  }
}

spec fn Turn.hides_player_past_last_frame(self, after: Player) -> Bool {
  if @is_past_last_frame() { not after.is_lit }
}

// It's due by the time that the player or its right frame could pass the last frame, by this
// reading and measurement. The soundtrack gets there no sooner than the right frame does.
spec fn Turn.sets_blackout_in_time(self, after: Player) -> Bool {
  if after.is_lit and @sound.is_playing and @clip() is some(clip) and clip.last is some(last) {
    after.blackout_time() is some(due)
      and due <= @sound.earliest_time_of(clip.start_of(last + 1, @rate()) - @later())
      and (if @step.measurement is some(measured) {
        after.sighting is some(seen)
          and seen.frame == measured.answer.report.frame
          and due <= seen.reaches(last + 1, @rate())
      })
  }
}

// However the soundtrack got here, a player isn't left waiting beyond a clip that it could show.
spec fn Turn.gives_up_no_clip_early(self, after: Player) -> Bool {
  lead = max(@before.pace.least_lead(), after.pace.least_lead())
  not after.is_missing_a_clip(@sound, @now + lead + 1s)
}

// Whether it's headed past the clip that the soundtrack is in or is coming to. It may leave out a
// clip that's on, if that will be at its last frame by this time, or is paused at its very end.
spec fn Player.is_missing_a_clip(self, sound: Reading, time: MonotonicTime) -> Bool {
  index = @running_order.index_at(sound.position(), @limits.rate)
  clip = @running_order.clip_at(sound.position(), @limits.rate) else return @clip_index > index
  frame = clip.frame_at(@latest_at(sound, time), @limits.rate)
  is_ending = clip.ends_before(if sound.is_playing { frame + 1 } else { frame })
  @clip() != clip and @clip_index > if is_ending { index + 1 } else { index }
}

// A clip that may be left out by one time may be left out by any later one.
proof fn Player.misses_no_more_later(
  self,
  sound: Reading,
  time: MonotonicTime,
  later: MonotonicTime,
) {
  require time <= later
  claim if @is_missing_a_clip(sound, later) { @is_missing_a_clip(sound, time) }
}

// Showing

spec fn Turn.shows_only_within_allowed_frames(self) -> Bool {
  allowed = @before.limits.allowed_frames
  if @step.orders.has(:show) {
    @step.measurement is some(Measurement { answer, drift: some(off) })
      and -allowed <= off.least <= off.most <= allowed
      and answer.report.motion == @right_motion()
  }
}

// The audience never sees a player come on at the wrong frame, nor one that was exactly right go
// dark or change speed, whenever the two devices really looked at their positions.
spec fn Turn.suits_true_drift(self) -> Bool {
  allowed = @before.limits.allowed_frames
  every truth: drift.Truth {
    if @step.measurement is some(Measurement { answer, .. })
        and @clip() is some(clip)
        and truth.fits(answer.exchange, @sound) {
      error = answer.report.frame - clip.frame_at(truth.position(@sound) + @later(), @rate())
      spare = if @sound.is_playing { 1 } else { 0 }
      was_right = error == 0
        and @before.is_lit
        and not @is_past_last_frame()
        and answer.report.motion == @right_motion()
      (if @step.orders.has(:show) { -allowed + spare <= error <= allowed - spare })
        and (if was_right { @step.orders.all(order => order is :speed(1000)) })
    }
  }
}

// Unless it's waiting to restart or to move, it's shown if it has a frame to spare, is at a frame
// of its clip, and isn't due to be blacked out.
spec fn Turn.shows_close_player(self, after: Player) -> Bool {
  allowed = @before.limits.allowed_frames
  if @step.measurement is some(Measurement { answer, drift: some(off) })
      and @before.phase is :following | :restarted(_, _)
      and answer.report.motion == @right_motion()
      and (@before.pending_start is none or not @sound.is_playing or @has_moved())
      and @is_own_clip()
      and @clip() is some(clip)
      and clip.has_frame(answer.report.frame)
      and -allowed < off.least
      and off.most < allowed {
    after.is_lit or after.cutoff.is_due(@now, @rate())
  }
}

spec fn Turn.awaits_start_after_play(self, after: Player) -> Bool {
  frame = if after.phase is :trial(from, _) { from } else { none }
  if @step.orders.has(:play) { after.pending_start == PendingStart { since: @now, frame } }
}

// In a playing show, one that has been told to play isn't shown until it's past the frame that it
// stood at. That frame is the jump's target, or one that it has given since.
spec fn Turn.shows_only_after_start(self, after: Player) -> Bool {
  if @before.pending_start is some(start)
      and @sound.is_playing
      and @change() is none
      and not @has_moved() {
    not @step.orders.has(:show) and match after.pending_start {
      some(still) => still.frame == start.frame
        or (@step.measurement is some(measured) and still.frame == measured.answer.report.frame)
      none => @ends_with_seek()
    }
  }
}

// Jumps and nudges

// A large error leaves it dark, and a small one doesn't black it out.
spec fn Turn.hides_just_large_error(self, after: Player) -> Bool {
  if @step.measurement is some(Measurement { answer, drift: some(off) }) {
    if @is_large(off) {
      not after.is_lit
    } else if @before.is_lit
        and answer.report.motion == @right_motion()
        and not @is_past_last_frame() {
      after.is_lit
    }
  }
}

// Nor does a small one black out a player that still has time to start, whatever it answers.
spec fn Turn.gives_time_to_start(self, after: Player) -> Bool {
  if @step.measurement is some(Measurement { answer, drift: some(off) })
      and @before.pending_start is some(start)
      and answer.exchange.asked <= start.since + 500ms
      and @sound.is_playing {
    if @before.is_lit and not @is_large(off) and not @is_past_last_frame() { after.is_lit }
  }
}

// That's unless the player is already seeking, or partway through a jump.
spec fn Turn.jumps_for_large_error(self) -> Bool {
  if @step.measurement is some(Measurement { answer, drift: some(off) }) {
    if @is_large(off) and @before.phase is :following {
      answer.report.motion is :seeking or @ends_with_seek()
    }
  }
}

// A jump lands at least half a second and its delay ahead, or during a pause on the soundtrack's
// own frame. Any other seek is to where the player waits.
spec fn Player.seeks_are_aimed(self, orders: [Order], sound: Reading, now: MonotonicTime) -> Bool {
  rate = @limits.rate
  every order in orders {
    if order is :seek(target) {
      if @phase is :parking(_) {
        target == @waiting_frame()
      } else if sound.is_playing {
        @clip() is some(clip)
          and target > clip.frame_at(sound.latest_at(now + 500ms) + @limits.delay, rate)
          and @phase is :jumping(jump, _)
          and jump.target == target
      } else {
        @running_order.clip_at(sound.position(), rate) is some(clip)
          and target == clip.frame_at(Duration.from_ms(sound.position_ms), rate)
      }
    }
  }
}

// In a playing show, a small error gets a change of speed toward the soundtrack, and no jump. The
// order is sent whatever was sent before, since the player may have missed that. Only a dark player
// whose last jump didn't miss may jump instead.
spec fn Turn.nudges_small_error(self, after: Player) -> Bool {
  (orders, speed) = (@step.orders, after.speed)
  if @step.measurement is some(Measurement { answer, drift: some(off) })
      and @before.phase is :following
      and @sound.is_playing
      and answer.report.motion is :playing
      and not @is_large(off)
      and not @is_past_last_frame()
      and (@before.is_lit or @before.attempt.has_missed or not @ends_with_seek()) {
    orders.all(order => order is :show | :speed(_))
      and (if off.least > 0 { speed < 1000 and orders.has(:speed(speed)) })
      and (if off.most < 0 { speed > 1000 and orders.has(:speed(speed)) })
  }
}

spec fn Turn.never_nudges_wrong_way(self) -> Bool {
  every order in @step.orders {
    if order is :speed(speed) and @step.measurement?.drift is some(off) {
      (if off.least > 0 { speed <= 1000 }) and (if off.most < 0 { speed >= 1000 })
    }
  }
}

// Skips, pauses and resumes

// A measurement comes from an open question, whose reply came before this reading was asked for.
spec fn Turn.measures_only_open_question(self) -> Bool {
  if @step.measurement is some(Measurement { answer, drift: measured }) {
    @before.questions.held_reply() == answer
      and answer.report.question >= @before.questions.first_usable()
      and answer.exchange.answered <= @sound.exchange.asked
      and measured == @clip().map(
        clip => drift.measure(answer.report.frame, answer.exchange, @sound, @rate(), clip, @later())
      )
  }
}

// So nothing is learned from before a skip.
spec fn Turn.learns_only_from_measurement(self, after: Player) -> Bool {
  if @step.measurement is none { after.pace == @before.pace }
}

spec fn Turn.has_closed_questions(self, after: Player) -> Bool {
  @step.measurement is none and after.questions.first_usable() > @before.questions.count
}

spec fn Turn.starts_afresh_at_counted_skip(self, after: Player) -> Bool {
  if @before.sound is some(earlier) and earlier.skips != @sound.skips {
    @has_closed_questions(after) and not after.is_lit
  }
}

// Any change closes the questions, even a move that wasn't counted, and calls off a restart that an
// earlier reply had set up.
spec fn Turn.calls_off_at_any_change(self, after: Player) -> Bool {
  if @change() is not none {
    @has_closed_questions(after)
      and after.phase is not :cued(_, _) | :restarted(_, _) | :ready(_, _) | :trial(_, _)
  }
}

// A skip is hidden and jumped after, unless the player is already where it has to wait. Within a
// clip, a pause or a resume is followed with no blackout.
spec fn Turn.obeys_presenter(self, after: Player) -> Bool {
  match @change() {
    some(:skip) =>
      not after.is_lit and (@ends_with_seek() or @before.parked_at() == after.waiting_frame())
    some(:pause) => if @is_own_clip() { after.is_lit == @before.is_lit and @ends_with_seek() }
    some(:resume) => if @is_own_clip() and not @before.is_waiting() { @step.orders == [:play] }
    none => true
  }
}

// Within a clip, only the presenter or a measurement causes an order.
spec fn Turn.orders_only_with_cause(self) -> Bool {
  if @step.measurement is none and not @step.orders.is_empty() and @is_own_clip() {
    @change() is not none
  }
}
