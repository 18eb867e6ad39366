// What has been learned of how long one player takes to seek and to start.
import ./sighting { Sighting }
import ./timing { Exchange, FrameRate }

// A player may hold its frame for this long after `play`.
pub const max_start_delay = 500ms

// A jump lands at least this far ahead of the soundtrack.
const min_lead = 500ms

// This covers a seek of 80 ms, the gap between two questions, and a reading of the soundtrack.
const min_seek_allowance = 220ms

// This is enough for a seek of 1.5 s. One that calls for more may only have stalled.
const max_ordinary_allowance = 2.5s

pub type Pace {
  pub readonly start_delay: Duration = 0s,  // From when `play` arrives until it moves.
  pub readonly has_had_trial: Bool = false,
  seek_allowance: Duration = 0s,
  last_called_for: Duration? = none,  // The allowance that the last seek alone would have given.
  may_have_stalled: Bool = false,     // Its only seek so far was very slow.
}
  claim 0s <= @start_delay <= 500ms

pub fn Pace.new() -> Pace { Pace {} }

// How far ahead of the soundtrack the next jump lands.
pub fn Pace.lead(self) -> Duration {
  claim result >= 500ms

  @lead_for(@seek_allowance)
}

// The same, where the clip is too short for that. One slow seek isn't reason to give up on it.
pub fn Pace.least_lead(self) -> Duration {
  claim 500ms <= result <= @lead()

  @lead_for(if @may_have_stalled { 0s } else { @seek_allowance })
}

fn Pace.lead_for(self, seek_allowance: Duration) -> Duration {
  max(min_lead, max(min_seek_allowance, seek_allowance) + @start_delay)
}

// The next jump allows half as long again as this one needed. A very slow seek is believed only if
// it's the first, or as far as the one before bears it out.
pub fn Pace.time_seek(edit self, needed: Duration) {
  // It takes two very slow seeks in a row to put a clip with over 3 s left out of reach.
  claim @least_lead() <= 3s
    or (needed > 1.5s and old @last_called_for is some(last) and last > 2.5s)

  called_for = needed * 3 / 2
  @may_have_stalled = @last_called_for is none and called_for > max_ordinary_allowance
  @seek_allowance = min(called_for, max(max_ordinary_allowance, @last_called_for else forever))
  @last_called_for = called_for
}

// Whether a player that has this long to wait for its restart had better jump again. That happens
// when a stall was believed.
pub fn Pace.is_needless_wait(self, wait: Duration) -> Bool {
  wait > max(max_ordinary_allowance, @lead())
}

pub data TimedStart {
  was_as_expected: Bool,  // It fitted the start delay as that stood, to within half a frame.
  has_changed_delay: Bool,
}

// Takes in a reply that shows how many whole frames have been played since `play` arrived. That
// gives only a range, so the delay is kept if it fits, and a prompt player's stays at zero.
pub fn Pace.time_start(
  edit self,
  arrived: MonotonicTime,
  frames: Int,
  exchange: Exchange,
  rate: FrameRate,
) -> TimedStart {
  least = exchange.asked - arrived - timing.start_of(frames + 1, rate)
  most = exchange.answered - arrived - timing.start_of(frames, rate)
  expected = @start_delay
  off_by = max(max(least - expected, expected - most), 0s)
  if off_by > 0s {
    @start_delay = min(max((least + most) / 2, 0s), max_start_delay)
  }

  TimedStart {
    was_as_expected: off_by <= timing.start_of(1, rate) / 2,
    has_changed_delay: @start_delay != expected,
  }
}

// The same for a trial run. A clip's start has no time for a second try, so this always takes the
// middle of the range, which is within half a frame.
pub fn Pace.time_trial(
  edit self,
  arrived: MonotonicTime,
  frames: Int,
  seen: Sighting,
  rate: FrameRate,
) {
  entered = seen.entered + (seen.exchange.answered - seen.entered) / 2
  @start_delay = (entered - arrived - timing.start_of(frames, rate)).clamp(0s, max_start_delay)
  @has_had_trial = true
}
