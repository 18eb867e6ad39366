// What a player is told at each reading of the soundtrack.
part of player

// Takes in a new reading of the soundtrack.
pub fn Player.follow(edit self, sound: Reading, now: MonotonicTime) -> Step {
  spec is_skip = old @sound is some(before) and before.skips != sound.skips
  spec presenter = (old @sound).map(before => soundtrack.change_between(before, sound)) else none
  spec rate = (old @limits).rate
  spec right_motion = if sound.is_playing { Motion.playing } else { Motion.paused }
  spec later = if sound.is_playing { (old @limits).delay } else { 0s }
  spec allowed = (old @limits).allowed_frames
  spec large = (old @limits).jump_frames
  spec has_moved = old @pending_start is some(PendingStart { frame: some(from), .. })
    and result.measurement is some(Measurement { answer, .. })
    and answer.report.motion is :playing
    and answer.report.frame > from

  // The clip that the soundtrack is in, and whether the player was in it or jumping into it too.
  spec showing = (old @running_order).clip_at(sound.position(), rate)
  spec is_own = showing is not none and showing == (old self).clip()
  spec was_waiting = old @phase is :parking(_) | :ready(_, _) | :trial(_, _)
  spec is_past_last = showing is some(clip)
    and result.measurement is some(Measurement { answer, .. })
    and clip.ends_before(answer.report.frame)

  // So none of the exceptions that these make below is made without a running order.
  claim if (old self).is_in_whole_film() and now >= sound.exchange.answered {
    showing == Clip.whole_film()
      and is_own
      and not was_waiting
      and not is_past_last
      and @is_in_whole_film()
  }

  // No player is lit during a gap, or told to seek to a frame that's in no clip.
  claim if @is_lit { showing is not none }
  claim every order in result.orders {
    if order is :seek(target) { @running_order.has_frame(target) }
  }

  // Nor is one shown at a frame outside the clip, or once its blackout is due.
  claim if result.orders.has(:show) {
    showing is some(clip)
      and result.measurement is some(measured)
      and clip.has_frame(measured.answer.report.frame)
      and not @cutoff.is_due(now, rate)
  }

  // One that's found past the last frame goes dark. Until then, its blackout is due by the time
  // that it, its right frame or the soundtrack could get there, by this reading and measurement.
  claim if is_past_last { not @is_lit }
  claim if @is_lit and sound.is_playing and showing is some(clip) and clip.last is some(last) {
    @blackout_time() is some(due)
      and due <= sound.earliest_time_of(clip.start_of(last + 1, rate))
      and due <= sound.earliest_time_of(clip.start_of(last + 1, rate) - later)
      and (if result.measurement is some(measured) {
        @sighting is some(seen)
          and seen.frame == measured.answer.report.frame
          and due <= seen.reaches(last + 1, rate)
      })
  }

  // However the soundtrack got here, a player isn't left waiting beyond a clip that it could show.
  claim not @is_missing_a_clip(sound, now + max((old @pace).least_lead(), @pace.least_lead()) + 1s)

  // A player is shown only on a measurement that's within the allowed frames.
  claim if result.orders.has(:show) {
    result.measurement is some(Measurement { answer, drift: some(off) })
      and -allowed <= off.least <= off.most <= allowed
      and answer.report.motion == right_motion
  }

  // The audience never sees a player come on at the wrong frame, nor one that was exactly right go
  // dark or change speed, whenever the two devices really looked at their positions.
  claim every truth: drift.Truth {
    if result.measurement is some(Measurement { answer, .. })
        and showing is some(clip)
        and truth.fits(answer.exchange, sound) {
      error = answer.report.frame - clip.frame_at(truth.position(sound) + later, rate)
      spare = if sound.is_playing { 1 } else { 0 }
      (if result.orders.has(:show) { -allowed + spare <= error <= allowed - spare })
        and (if error == 0
            and old @is_lit
            and not is_past_last
            and answer.report.motion == right_motion {
              result.orders.all(order => order is :speed(1000))
            })
    }
  }

  // Unless it's waiting to restart or to move, it's shown if it has a frame to spare, is at a frame
  // of its clip, and isn't due to be blacked out.
  claim if result.measurement is some(Measurement { answer, drift: some(off) }) {
    if old @phase is :following | :restarted(_, _) and answer.report.motion == right_motion {
      if old @pending_start is none or not sound.is_playing or has_moved {
        if is_own and showing is some(clip) and clip.has_frame(answer.report.frame) {
          if -allowed < off.least and off.most < allowed { @is_lit or @cutoff.is_due(now, rate) }
        }
      }
    }
  }

  // In a playing show, one that has been told to play isn't shown until it's past the frame that it
  // held. That frame is the jump's target, or one that it has given since.
  claim if result.orders.has(:play) {
    @pending_start
      == PendingStart { since: now, frame: if @phase is :trial(frame, _) { frame } else { none } }
  }

  claim if old @pending_start is some(start)
      and sound.is_playing
      and presenter is none
      and not has_moved {
    not result.orders.has(:show) and match @pending_start {
      some(still) => still.frame == start.frame
        or (result.measurement is some(measured) and still.frame == measured.answer.report.frame)
      none => result.orders.last() is some(:seek(_))
    }
  }

  // Nothing is learned about a player without a measurement, and so from before a skip.
  claim if result.measurement is none { @pace == old @pace }

  // A large error leaves it dark, and a small one doesn't black it out.
  claim if result.measurement is some(Measurement { answer, drift: some(off) }) {
    if off.least > large or off.most < -large {
      not @is_lit
    } else {
      if old @is_lit and answer.report.motion == right_motion and not is_past_last { @is_lit }
    }
  }

  // A large error gets a jump, unless the player is already seeking or partway through one.
  claim if result.measurement is some(Measurement { answer, drift: some(off) }) {
    if (off.least > large or off.most < -large) and old @phase is :following {
      answer.report.motion is :seeking or result.orders.last() is some(:seek(_))
    }
  }

  // Nor does a small one black out a player that still has time to start, whatever it answers.
  claim if result.measurement is some(Measurement { answer, drift: some(off) }) {
    if old @pending_start is some(start)
        and answer.exchange.asked <= start.since + 500ms
        and sound.is_playing {
      if old @is_lit and off.least <= large and off.most >= -large and not is_past_last { @is_lit }
    }
  }

  // In a playing show, a small error gets a change of speed toward the soundtrack, and no jump.
  // The order is sent whatever was sent before, since the player may have missed that. Only a dark
  // player whose last jump didn't miss may jump instead.
  claim if result.measurement is some(Measurement { answer, drift: some(off) }) {
    if old @phase is :following and sound.is_playing and answer.report.motion is :playing {
      if off.least <= large and off.most >= -large and not is_past_last {
        if old @is_lit or old @attempt.has_missed or result.orders.last() is not some(:seek(_)) {
          result.orders.all(order => order is :show | :speed(_))
            and (if off.least > 0 { @speed < 1000 and result.orders.has(:speed(@speed)) })
            and (if off.most < 0 { @speed > 1000 and result.orders.has(:speed(@speed)) })
        }
      }
    }
  }

  claim @seeks_are_aimed(result.orders, sound, now)

  // A nudge never takes it further from the soundtrack.
  claim every order in result.orders {
    if order is :speed(speed) and result.measurement?.drift is some(off) {
      (if off.least > 0 { speed <= 1000 }) and (if off.most < 0 { speed >= 1000 })
    }
  }

  // A measurement comes from an open question, whose reply came before this reading was asked for.
  claim if result.measurement is some(Measurement { answer, drift: measured }) {
    (old @questions).held_reply() == answer
      and answer.report.question >= (old @questions).first_usable()
      and answer.exchange.answered <= sound.exchange.asked
      and measured == showing.map(
        clip => drift.measure(answer.report.frame, answer.exchange, sound, rate, clip, later)
      )
  }

  // A skip closes every question so far.
  claim if is_skip {
    result.measurement is none and not @is_lit and @questions.first_usable() > old @questions.count
  }

  // Any change closes them, even a move that wasn't counted, and calls off a restart that an
  // earlier reply had set up.
  claim if presenter is not none {
    result.measurement is none
      and @questions.first_usable() > old @questions.count
      and @phase is not :cued(_, _) | :restarted(_, _) | :ready(_, _) | :trial(_, _)
  }

  // A skip is hidden and jumped after, unless the player is already where it has to wait. Within a
  // clip, a pause or a resume is followed with no blackout.
  claim match presenter {
    some(:skip) => not @is_lit
      and (result.orders.last() is some(:seek(_)) or (old self).parked_at() == @waiting_frame())
    some(:pause) => if is_own {
      @is_lit == old @is_lit and result.orders.last() is some(:seek(_))
    }
    some(:resume) => if is_own and not was_waiting { result.orders == [:play] }
    none => true
  }

  // Within a clip, only the presenter or a measurement causes an order.
  claim if result.measurement is none and not result.orders.is_empty() and is_own {
    old @sound is some(before) and soundtrack.change_between(before, sound) is not none
  }

  // `is_lit` is what the player was last told, and it's dark before any jump in a playing show.
  claim @is_lit == (result.orders.has(:show) or (old @is_lit and not result.orders.has(:dark)))
  claim if sound.is_playing and result.orders.any(order => order is :seek(_)) {
    not @is_lit and (if old @is_lit { result.orders[0] is :dark })
  }

  // A blackout comes before any other order, and isn't undone by one.
  claim if result.orders.has(:dark) { result.orders[0] is :dark and not result.orders.has(:show) }

  // `speed` is what the player was last told, too.
  claim result.orders.all(order => order is not :speed(_) or order == :speed(@speed))
  claim @speed == old @speed or result.orders.has(:speed(@speed))

  claim @sound == sound and @limits == old @limits and @running_order == old @running_order

  change = if @sound is some(before) { soundtrack.change_between(before, sound) } else { none }
  if @sound is none and not @is_lit { @find_place(sound) }
  @sound = sound
  showing = @running_order.clip_at(sound.position(), @limits.rate)
  if showing is some(clip) {
    @cutoff.note_sound(sound, clip, @limits.rate, @head_start(sound))
  }

  if change is some(made) { return Step { orders: @follow_presenter(made, sound, now) } }
  if @has_lost_its_clip(sound, now) { return Step { orders: @start_over(sound, now) } }
  prove not @is_missing_a_clip(sound, now + @pace.least_lead() + 1s)
  spec index = @clip_index

  answer = @questions.release(sound) else return Step {}
  measured = showing.map(clip => @measure(answer, sound, clip))
  seen = Sighting.of(answer, @sighting, @limits.rate)
  @sighting = seen
  if showing is some(clip) {
    @cutoff.note_player(seen, sound.is_playing, clip, @limits.rate)
  }

  @pending_start = if sound.is_playing and @pending_start is some(start) {
    start.after_reply(answer)
  } else {
    none
  }

  orders = match @phase {
    :following =>
      @correct(answer, @clip_under(sound) else panic("it still has its clip"), sound, now)
    :jumping(jump, seek) => @check_jump(answer, jump, seek, sound, now)
    :cued(_, _) | :restarted(_, _) if @was_rewound(sound, now) => @start_over(sound, now)
    :cued(_, _) => []
    :restarted(target, arrived) => @check_start(answer, target, arrived, sound, now)
    :parking(parking) => @check_parking(answer, parking, sound, now)
    :ready(frame, _) => @check_wait(answer, Parking { frame }, sound, now)
    :trial(frame, arrived) => @check_trial(answer, seen, frame, arrived, now)
  }

  prove @clip_index == index or not @is_missing_a_clip(sound, now + @pace.least_lead())
  Step { orders, measurement: Measurement { answer, drift: measured } }
}

// A jump lands at least half a second and its delay ahead, or during a pause on the soundtrack's
// own frame. Any other seek is to where the player waits.
spec fn Player.seeks_are_aimed(self, orders: [Order], sound: Reading, now: MonotonicTime) -> Bool {
  rate = @limits.rate
  every order in orders {
    if order is :seek(target) {
      if @phase is :parking(_) {
        target == @waiting_frame()
      } else if sound.is_playing {
        @clip() is some(clip)
          and target > clip.frame_at(sound.latest_at(now + 500ms) + @limits.delay, rate)
          and @phase is :jumping(jump, _)
          and jump.target == target
      } else {
        @running_order.clip_at(sound.position(), rate) is some(clip)
          and target == clip.frame_at(Duration.from_ms(sound.position_ms), rate)
      }
    }
  }
}

fn Player.follow_presenter(
  edit self,
  change: Change,
  sound: Reading,
  now: MonotonicTime,
) -> List<Order> {
  @call_off()
  @cutoff.forget_player()
  (:following, some(clip)) = (@phase, @clip_under(sound)) else return @start_over(sound, now)
  match change {
    :skip => @start_over(sound, now)
    :pause => @run_at(normal_speed) + [@seek_to_pause(sound, clip)]
    :resume => {
      @pending_start = PendingStart { since: now, frame: none }
      [:play]
    }
  }
}

// Sends it to wherever the soundtrack now calls for, in the dark.
fn Player.start_over(edit self, sound: Reading, now: MonotonicTime) -> List<Order> {
  @call_off()
  @head_for(:with_soundtrack(sound))
  @jump(sound, now)
}
