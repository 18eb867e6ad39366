// What the keeper knows about the soundtrack, which is the clock that every player follows.
import ./timing { Exchange }

// The soundtrack gives its position in whole milliseconds, rounded down.
const rounding = 999us

// The soundtrack's answer to one question.
pub data Reading {
  exchange: Exchange,
  position_ms: u32,
  is_playing: Bool,
  skips: u64,  // The sound system adds one to this at each chapter skip.
}

pub fn Reading.position(self) -> Duration { Duration.from_ms(@position_ms) }

// The soundtrack was at least this far along at `time`, if the presenter left it alone.
pub fn Reading.earliest_at(self, time: MonotonicTime) -> Duration {
  if @is_playing { @position() + (time - @exchange.answered) } else { @position() }
}

// The soundtrack was at most this far along at `time`, if the presenter left it alone.
pub fn Reading.latest_at(self, time: MonotonicTime) -> Duration {
  @position() + rounding + if @is_playing { time - @exchange.asked } else { 0s }
}
