// Frames, and what the keeper can know about when a device answered it.

pub type FrameRate = Decimal(3) where 1 <= it <= 1000, "must be from 1 to 1000"

// How long a projector takes to put its player's picture on the dome.
pub type ProjectorDelay = Duration where 0s <= it <= 200ms

// A rate has three decimal places, so its units are the frames in this many microseconds.
const rate_period_micros = 1_000_000_000

// The frame that belongs on the dome at this position in the soundtrack. The first is frame 0.
pub fn frame_at(position: Duration, rate: FrameRate) -> Int {
  claim result * 1_000_000_000 <= position.micros() * rate.units < (result + 1) * 1_000_000_000

  position.micros().mul_div(rate.units, rate_period_micros, :floor)
    else panic("a frame is longer than a microsecond")
}

// The position in the soundtrack at which this frame begins.
pub fn start_of(frame: Int, rate: FrameRate) -> Duration {
  micros = frame.mul_div(rate_period_micros, rate.units, :ceiling)
    else panic("frames come from positions in the soundtrack")
  micros * 1us
}

// One question and its reply, by the keeper's clock. The device looked at its position at some
// moment between the two, and there's no telling which.
pub data Exchange { asked: MonotonicTime, answered: MonotonicTime } where asked <= answered

pub fn Exchange.round_trip(self) -> Duration { @answered - @asked }

// The best guess at how long a message takes in one direction.
pub fn Exchange.one_way(self) -> Duration { @round_trip() / 2 }

test frame_at {
  0s, 30       => 0
  33_333us, 30 => 0
  33_334us, 30 => 1
  -1us, 30     => -1
  1h, 29.97    => 107_892
}

test "a frame starts at the first microsecond that belongs to it" (frame: u32, rate: FrameRate) {
  expect frame_at(start_of(frame, rate), rate) == frame
  expect frame_at(start_of(frame, rate) - 1us, rate) == Int(frame) - 1
}
