// Measures how far a player is from the soundtrack.
import ./clip { Clip }
import ./soundtrack { Reading }
import ./timing { Exchange, FrameRate }

// How many frames a player is ahead of its right frame, or behind it if negative. Replies take
// time, so all that's known is a range, which a slower reply makes wider.
pub data Drift { least: Int, most: Int } where least <= most

// One way that things could really have gone: when each device looked at its position, and what the
// soundtrack rounded off.
pub data Truth { player_looked: MonotonicTime, sound_looked: MonotonicTime, rounded_off: Duration }

pub spec fn Truth.fits(self, exchange: Exchange, sound: Reading) -> Bool {
  exchange.asked <= @player_looked <= exchange.answered
    and sound.exchange.asked <= @sound_looked <= sound.exchange.answered
    and 0ms <= @rounded_off < 1ms
}

// Where the soundtrack really was as the player looked.
pub spec fn Truth.position(self, sound: Reading) -> Duration {
  played = if sound.is_playing { @player_looked - @sound_looked } else { 0s }
  Duration.from_ms(sound.position_ms) + @rounded_off + played
}

// Compares the frame that a player gave in an exchange with a reading of the soundtrack. Its right
// frame is the one that belongs `head_start` later.
pub fn measure(
  frame: u32,
  exchange: Exchange,
  sound: Reading,
  rate: FrameRate,
  clip: Clip = Clip.whole_film(),
  head_start: Duration = 0s,
) -> Drift {
  // A slow reply is never mistaken for drift: the range holds the true drift, whatever it was.
  claim every truth: Truth {
    if truth.fits(exchange, sound) {
      result.least <= frame - clip.frame_at(truth.position(sound) + head_start, rate) <= result.most
    }
  }

  earliest = sound.earliest_at(exchange.asked) + head_start
  latest = sound.latest_at(exchange.answered) + head_start
  Drift {
    least: Int(frame) - clip.frame_at(latest, rate),
    most: Int(frame) - clip.frame_at(earliest, rate),
  }
}

// Whether the player is within this many frames, however the round trips were split.
pub fn Drift.is_within(self, frames: Size) -> Bool { -frames <= @least and @most <= frames }

// Whether the range is narrow enough for `is_within`, once the player has been moved.
pub fn Drift.could_fit_within(self, frames: Size) -> Bool { @most - @least <= frames * 2 }

// The part of the drift that no slow reply can explain.
pub fn Drift.certain(self) -> Int {
  if @least > 0 { @least } else if @most < 0 { @most } else { 0 }
}

// The middle of the range, which is right if each reply took as long as its question.
pub fn Drift.likely(self) -> Int { (@least + @most) / 2 }
