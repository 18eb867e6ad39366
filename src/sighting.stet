// The latest reply of a player, and how far into its frame it may have been.
import ./questions { Answer }
import ./timing { Exchange, FrameRate }

pub data Sighting {
  frame: Int,
  exchange: Exchange,
  entered: MonotonicTime,  // If it's playing, it reached that frame no earlier than this.
}

// One reply leaves a whole frame in doubt. The one before narrows that, if a frame is longer than
// the time between them.
pub fn Sighting.of(answer: Answer, previous: Sighting?, rate: FrameRate) -> Sighting {
  frame = Int(answer.report.frame)
  var entered = answer.exchange.asked - timing.start_of(1, rate)
  if previous is some(before) {
    if frame == before.frame { entered = max(entered, before.entered) }
    if frame == before.frame + 1 { entered = max(entered, before.exchange.asked) }
  }

  Sighting { frame, exchange: answer.exchange, entered }
}

// The earliest that it reaches this frame, at its normal speed.
pub fn Sighting.reaches(self, frame: Int, rate: FrameRate) -> MonotonicTime {
  @entered + timing.start_of(frame - @frame, rate)
}
