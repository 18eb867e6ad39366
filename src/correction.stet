// Chooses what to do about one measurement of a player.
import ./drift { Drift }
import ./protocol { Motion, Speed, normal_speed }
import ./timing { FrameRate, ProjectorDelay }

// Each frame of drift changes the speed by 1%, up to the 3% that Speed allows.
const nudge_per_frame = 10
const max_nudged_frames = 3

pub type AllowedFrames = Size where it >= 1

pub data Limits {
  rate: FrameRate,
  allowed_frames: AllowedFrames,  // A dark player is shown once it's within this many frames.
  jump_frames: Size,              // An error of more frames than this is large.
  delay: ProjectorDelay,          // This alone differs from one player to the next.
} where allowed_frames <= jump_frames

// How far ahead of the soundtrack a player's right frame is. A still picture has to match at the
// seams, so a pause leaves the delay out.
pub fn Limits.head_start(self, sound_is_playing: Bool) -> Duration {
  if sound_is_playing { @delay } else { 0s }
}

// How close a measurement has to be to show a player. Frame numbers are rounded down, so a playing
// player that's 2.9 frames behind reads as 2 now and then, but is 3 behind most of the time.
// Keeping one frame in hand covers that.
pub fn Limits.frames_to_show(self, sound_is_playing: Bool) -> Size {
  if sound_is_playing { @allowed_frames - 1 } else { @allowed_frames }
}

pub type Correction =
  | wait  // Leave it as it is.
  | run_at(Speed)
  | align  // Step it to the frame where the soundtrack is paused, with no blackout.
  | hide   // Black it out, and let it finish its seek.
  | jump   // Black it out, and send it to the right frame.

// What a measurement says of a player, and what the keeper knew as it was made.
pub data Situation {
  drift: Drift,
  motion: Motion,
  is_lit: Bool,
  sound_is_playing: Bool,
  is_starting: Bool = false,    // It has been told to play, and still has time to start.
  jump_time: Duration? = none,  // How long a jump would take, if one can be expected to land well.
}

// Whether the player is playing while the soundtrack plays, or paused while it's paused.
pub fn Situation.moves_with_sound(self) -> Bool {
  @motion == if @sound_is_playing { Motion.playing } else { Motion.paused }
}

pub fn choose(situation: Situation, limits: Limits) -> Correction {
  spec drift = situation.drift
  spec is_large = drift.least > limits.jump_frames or drift.most < -limits.jump_frames
  spec is_shortcut = result is :jump and not situation.is_lit and situation.jump_time is not none

  // A large error always ends in the dark, and a small one never blacks a player out.
  claim if is_large { result is :jump | :hide }
  claim if not is_large and (situation.moves_with_sound() or situation.is_starting) {
    result is not :jump | :hide or is_shortcut
  }

  // A player that's certainly ahead is slowed down, and one that's certainly behind is sped up.
  claim if not is_large and situation.moves_with_sound() and situation.sound_is_playing {
    result is :run_at(_) or is_shortcut
  }

  claim if result is :run_at(speed) {
    (if drift.least > 0 { speed < 1000 }) and (if drift.most < 0 { speed > 1000 })
  }

  // The audience never sees a correction to a player that may be exactly right.
  claim if situation.is_lit and situation.moves_with_sound() and drift.least <= 0 <= drift.most {
    result is :wait | :run_at(1000)
  }

  error = situation.drift.certain()
  is_far = error.abs() > limits.jump_frames
  if situation.motion is :seeking {
    return if is_far { :hide } else { :wait }
  }

  if is_far { return :jump }
  if not situation.moves_with_sound() {
    return if situation.is_starting { :wait } else { :jump }
  }

  if not situation.sound_is_playing {
    return if error == 0 { :wait } else { :align }
  }

  if not situation.is_lit
      and situation.jump_time is some(time)
      and time < time_to_nudge(error, limits) {
    return :jump
  }

  // A dark player is steered to the middle of its range. On a slow link, that's the only place
  // where all of the range fits in the allowed frames.
  :run_at(speed_for(if situation.is_lit { error } else { situation.drift.likely() }))
}

// About how long the strongest nudge would keep a player dark. One frame may only be rounding.
fn time_to_nudge(error: Int, limits: Limits) -> Duration {
  frames = error.abs() - max(limits.frames_to_show(true), 1)
  timing.start_of(frames, limits.rate) * normal_speed / (max_nudged_frames * nudge_per_frame)
}

fn speed_for(frames_ahead: Int) -> Speed {
  normal_speed - frames_ahead.clamp(-max_nudged_frames, max_nudged_frames) * nudge_per_frame
}
