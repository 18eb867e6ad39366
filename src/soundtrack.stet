// What the keeper knows about the soundtrack, which is the clock that every player follows.
import ./timing { Exchange }

// How often it's asked. That's how late the keeper may learn of a pause or a skip, so it's less
// than a typical frame.
pub const interval = 20ms

// The soundtrack gives its position in whole milliseconds, rounded down.
const rounding = 999us

// A position this far from where it should be isn't jitter: the soundtrack has moved.
pub const max_jitter = 250ms

// The soundtrack's answer to one question.
pub data Reading {
  exchange: Exchange,
  position_ms: u32,
  is_playing: Bool,
  skips: u64,  // The sound system adds one to this at each chapter skip.
}

pub fn Reading.position(self) -> Duration { Duration.from_ms(@position_ms) }

// The soundtrack was at least this far along at `time`, if the presenter left it alone.
pub fn Reading.earliest_at(self, time: MonotonicTime) -> Duration {
  if @is_playing { @position() + (time - @exchange.answered) } else { @position() }
}

// The soundtrack was at most this far along at `time`, if the presenter left it alone.
pub fn Reading.latest_at(self, time: MonotonicTime) -> Duration {
  @position() + rounding + if @is_playing { time - @exchange.asked } else { 0s }
}

// The best guess at when a playing soundtrack reaches this position.
pub fn Reading.time_of(self, position: Duration) -> MonotonicTime {
  @exchange.asked + @exchange.one_way() + (position - @position())
}

// A playing soundtrack can't reach this position any sooner, if the presenter leaves it alone.
pub fn Reading.earliest_time_of(self, position: Duration) -> MonotonicTime {
  claim every time: MonotonicTime {
    if @is_playing and @exchange.asked <= time < result { @latest_at(time) < position }
  }

  @exchange.asked + (position - @position() - rounding)
}

pub type Change = skip | pause | resume

// What the presenter did between two readings, if anything.
pub fn change_between(before: Reading, after: Reading) -> Change? {
  claim if after.skips != before.skips { result == :skip }
  claim if after.is_playing != before.is_playing { result is not none }

  if after.skips != before.skips or has_moved(before, after) { return :skip }
  if after.is_playing == before.is_playing { return none }
  if after.is_playing { :resume } else { :pause }
}

// Notices a move that the sound system didn't count, as when it loops or restarts.
fn has_moved(before: Reading, after: Reading) -> Bool {
  shortest_gap = after.exchange.asked - before.exchange.answered
  longest_gap = after.exchange.answered - before.exchange.asked
  least = if before.is_playing and after.is_playing { shortest_gap } else { 0s }
  most = if before.is_playing or after.is_playing { longest_gap } else { 0s }
  not (least - max_jitter <= after.position() - before.position() <= most + max_jitter)
}
