// When a lit player has to be blacked out, for its clip's end. It's a time on the keeper's own
// clock, so it stands when the soundtrack is out of reach.
import ./clip { Clip }
import ./sighting { Sighting }
import ./soundtrack { Reading }
import ./timing { FrameRate }

// This allows for a late timer, a nudge and a clock that runs fast.
const margin = 50ms

// A blackout may be 150 ms early, and long frames leave up to 120 ms of that in doubt.
const long_frame = 80ms
const margin_for_long_frames = 25ms

// The earliest that each may pass the last frame. It's none for one that's paused short of it.
pub type Cutoff {
  sound_passes: MonotonicTime? = none,
  player_passes: MonotonicTime? = none,
  round_trip: Duration = 0s,  // An order may have to wait behind a question.
}
  claim @round_trip >= 0s

pub fn Cutoff.new() -> Cutoff { Cutoff {} }

pub spec fn Cutoff.is_never(self) -> Bool { @sound_passes is none and @player_passes is none }

// The player's right frame leaves the clip `head_start` before the soundtrack does.
pub fn Cutoff.note_sound(
  edit self,
  sound: Reading,
  clip: Clip,
  rate: FrameRate,
  head_start: Duration,
) {
  @sound_passes = none
  end = clip.end(rate) else return

  // Its position is rounded down, so one that's paused may be past the end already.
  if sound.is_playing or sound.latest_at(sound.exchange.asked) >= end {
    @sound_passes = sound.earliest_time_of(end - head_start)
  }
}

pub fn Cutoff.note_player(
  edit self,
  seen: Sighting,
  is_playing: Bool,
  clip: Clip,
  rate: FrameRate,
) {
  @round_trip = seen.exchange.round_trip()
  @player_passes = if is_playing and clip.last is some(last) {
    seen.reaches(Int(last) + 1, rate)
  } else {
    none
  }
}

// The player has been told to go elsewhere, so its last reply says nothing more.
pub fn Cutoff.forget_player(edit self) { @player_passes = none }

pub fn Cutoff.time(self, rate: FrameRate) -> MonotonicTime? {
  either = try (@sound_passes else @player_passes)
  passes = min(either, @player_passes else either)
  is_long = timing.start_of(1, rate) > long_frame
  passes - @round_trip - if is_long { margin_for_long_frames } else { margin }
}

pub fn Cutoff.is_due(self, now: MonotonicTime, rate: FrameRate) -> Bool {
  @time(rate) is some(time) and now >= time
}
