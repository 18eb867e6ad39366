import ./helpers { at, between, usual_limits }
import ./protocol { Report }

fn reply(asked_ms: Int, answered_ms: Int) -> Answer {
  report = Report { question: 1, frame: 0, motion: :paused, is_lit: false }
  Answer { report, exchange: between(asked_ms, answered_ms) }
}

test "only a first reply that takes over a frame may have been slowed by the seek" {
  seek = Seek { sent: at(0) }
  expect seek.may_have_slowed(reply(0, 41), 25) and not seek.may_have_slowed(reply(0, 40), 25)
  expect not seek.after_reply(reply(0, 41)).may_have_slowed(reply(50, 500), 25)
}

// The last reply before its end came at 100 ms, and the next took 20 ms.
fn needed_if_heard_at(now_ms: Int) -> Duration? {
  Seek { sent: at(0), last_reply: at(100) }.time_needed(reply(200, 220), usual_limits, at(now_ms))
}

// The keeper's own waiting counts for 140 ms and 16 frames at most.
test needed_if_heard_at {
  230  => 240ms
  900  => 910ms
  5000 => 910ms
}
