// Short ways for tests to write times, readings and limits.
import ./correction { Limits }
import ./soundtrack { Reading }
import ./timing { Exchange }

// The keeper's defaults, at a rate that makes a frame last 40 ms.
pub const usual_limits = Limits { rate: 25, allowed_frames: 2, jump_frames: 6, delay: 0s }

// The keeper's clock, this many milliseconds into a test.
pub fn at(ms: Int) -> MonotonicTime { MonotonicTime.distant_past() + 1h + Duration.from_ms(ms) }

pub fn between(asked_ms: Int, answered_ms: Int) -> Exchange {
  Exchange { asked: at(asked_ms), answered: at(answered_ms) }
}

// A reading of a playing soundtrack, which was answered at once.
pub fn playing(time_ms: Int, position_ms: Int, skips: u64 = 0) -> Reading {
  Reading {
    exchange: between(time_ms, time_ms),
    position_ms: u32(position_ms),
    is_playing: true,
    skips,
  }
}

pub fn paused(time_ms: Int, position_ms: Int, skips: u64 = 0) -> Reading {
  Reading { ..playing(time_ms, position_ms, skips), is_playing: false }
}
