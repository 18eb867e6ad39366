// Which of the players' frames belong to a stretch of the soundtrack.
import ./timing { FrameRate }

pub data Clip {
  start: Duration,  // Where it begins in the soundtrack.
  first: u32,
  last: u32?,  // Only the whole film has none.
} where first <= (last else first)

pub fn Clip.whole_film() -> Clip { Clip { start: 0s, first: 0, last: none } }

// The first position in the soundtrack that's past its last frame.
pub fn Clip.end(self, rate: FrameRate) -> Duration? { @start_of(Int(try @last) + 1, rate) }

// The position in the soundtrack at which this frame begins.
pub fn Clip.start_of(self, frame: Int, rate: FrameRate) -> Duration {
  @start + timing.start_of(frame - @first, rate)
}

// The frame that belongs at this position. Outside the clip, it's counted on as if there were more.
pub fn Clip.frame_at(self, position: Duration, rate: FrameRate) -> Int {
  // It's the first frame, plus the whole frames since the start.
  claim (result - @first) * 1_000_000_000
    <= (position - @start).micros() * rate.units
    < (result - @first + 1) * 1_000_000_000

  @first + timing.frame_at(position - @start, rate)
}

pub fn Clip.ends_before(self, frame: Int) -> Bool { @last is some(last) and last < frame }

pub fn Clip.is_over_at(self, position: Duration, rate: FrameRate) -> Bool {
  @ends_before(@frame_at(position, rate))
}

pub fn Clip.is_on_at(self, position: Duration, rate: FrameRate) -> Bool {
  // It's on from its start, until just before its frames divided by the rate have gone by.
  claim result
    == (@start <= position
      and (if @last is some(last) {
        (position - @start).micros() * rate.units < (last - @first + 1) * 1_000_000_000
      }))

  @start <= position and not @is_over_at(position, rate)
}

pub fn Clip.has_frame(self, frame: Int) -> Bool {
  claim result == (@first <= frame and (if @last is some(last) { frame <= last }))

  @first <= frame and not @ends_before(frame)
}
