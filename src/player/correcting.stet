// A player that's following the soundtrack, and is shown, nudged or blacked out by each
// measurement.
part of player

fn Player.correct(
  edit self,
  answer: Answer,
  clip: Clip,
  sound: Reading,
  now: MonotonicTime,
) -> List<Order> {
  proved require @phase is :following
  claim if (old self).clip_under(sound) == clip { @seeks_are_aimed(result, sound, now) }

  // However small the error, the frames after a clip's last are never left on the dome.
  if @is_lit and clip.ends_before(answer.report.frame) { return @jump(sound, now) }

  measured = @measure(answer, sound, clip)
  situation = Situation {
    drift: measured,
    motion: answer.report.motion,
    is_lit: @is_lit,
    sound_is_playing: sound.is_playing,
    is_starting: @is_starting(answer),
    jump_time: if @attempt.has_missed { none } else { @pace.lead() },
  }

  is_fit = @pending_start is none
    and situation.moves_with_sound()
    and clip.has_frame(answer.report.frame)
    and not @cutoff.is_due(now, @limits.rate)
    and measured.is_within(@limits.frames_to_show(sound.is_playing))
  match correction.choose(situation, @limits) {
    :jump => @jump(sound, now)
    :hide => @black_out()
    :wait => @show_if(is_fit)
    :run_at(speed) => @show_if(is_fit) + @run_at(speed)
    :align => @show_if(is_fit) + [@seek_to_pause(sound, clip)]
  }
}

// Sends it to the frame at which the soundtrack is paused.
fn Player.seek_to_pause(edit self, sound: Reading, clip: Clip) -> Order {
  @phase = :following
  @pending_start = none
  :seek(clip.frame_at(sound.position(), @limits.rate))
}

fn Player.show_if(edit self, is_fit: Bool) -> List<Order> {
  proved require @phase is :following

  if @is_lit or not is_fit { return [] }
  @is_lit = true
  [:show]
}

fn Player.black_out(edit self) -> List<Order> {
  if not @is_lit { return [] }
  @is_lit = false
  [:dark]
}

// A nudge is repeated for as long as it's needed, since a reply doesn't say whether it was taken.
fn Player.run_at(edit self, speed: Speed) -> List<Order> {
  if @speed == normal_speed and speed == normal_speed { return [] }
  @speed = speed
  [:speed(speed)]
}
