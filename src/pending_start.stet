// A player that has been told to play, and hasn't been seen to move. It may answer `playing`,
// `paused` or `seeking` meanwhile, so only its frame says when it has started.
import ./pace { max_start_delay }
import ./protocol { Report }
import ./questions { Answer }
import ./timing { FrameRate }

// `play` may take this much longer to arrive than a later question does.
const slack = 100ms

pub data PendingStart {
  since: MonotonicTime,
  frame: Int?,  // After a resume, it's unknown until a reply shows that any seek has finished.
}

pub fn PendingStart.is_ended_by(self, report: Report) -> Bool {
  report.motion is :playing and @frame is some(from) and report.frame > from
}

// It's none once a reply shows that the player has moved.
pub fn PendingStart.after_reply(self, answer: Answer) -> PendingStart? {
  if @is_ended_by(answer.report) { return none }
  if answer.report.motion is not :seeking {
    return PendingStart { ..self, frame: answer.report.frame }
  }

  // A player's time to start only runs from the end of its seek.
  if @frame is none { PendingStart { ..self, since: answer.exchange.answered } } else { self }
}

// Whether a player within the limit would have reached its next frame by this time.
pub fn PendingStart.is_overdue(self, time: MonotonicTime, rate: FrameRate) -> Bool {
  time > @since + time_to_move(rate)
}

pub fn time_to_move(rate: FrameRate) -> Duration {
  max_start_delay + timing.start_of(1, rate) + slack
}
