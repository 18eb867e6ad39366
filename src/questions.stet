// The questions put to one player, and which of their replies may be used.
//
// The keeper learns of a chapter skip a little after it happens. So a reply is held until the
// soundtrack has answered a later question, and is forgotten if that shows a skip.
import ./protocol { Report }
import ./soundtrack { Reading }
import ./timing { Exchange }

// With a steady gap between questions, every one could fall at the same point in a frame, and most
// of a frame of drift would go unseen.
const min_gap = 80ms
pub const max_gap = 120ms

pub data Answer { report: Report, exchange: Exchange }

type State = idle(due: MonotonicTime) | awaiting(asked: MonotonicTime) | holding(Answer)

// Questions are numbered from 1, and only the latest can be open.
pub type Questions { pub readonly count: u64, state: State }
  claim if @state is :holding(answer) { answer.report.question == @count }

  // A question that has been closed is never open again.
  claim every method { @first_usable() >= (old self).first_usable() }

// The reply to any question with a lower number is ignored.
pub spec fn Questions.first_usable(self) -> Int {
  if @state is :idle(_) { @count + 1 } else { @count }
}

// The reply that's waiting for a later reading of the soundtrack.
pub spec fn Questions.held_reply(self) -> Answer? {
  if @state is :holding(answer) { answer } else { none }
}

// Whether that's this report, timed from its question to its arrival.
pub spec fn Questions.holds_reply(
  self,
  report: Report,
  asked: MonotonicTime?,
  now: MonotonicTime,
) -> Bool {
  @held_reply() is some(answer)
    and answer.report == report
    and answer.exchange.asked == asked
    and answer.exchange.answered == now
}

pub fn Questions.new() -> Questions {
  Questions { count: 0, state: :idle(MonotonicTime.distant_past()) }
}

// When the next question is due, or none while one is open.
pub fn Questions.due(self) -> MonotonicTime? {
  if @state is :idle(due) { due } else { none }
}

// When the open question was asked, if it has had no reply.
pub fn Questions.waiting_since(self) -> MonotonicTime? {
  if @state is :awaiting(asked) { asked } else { none }
}

// Returns the number of the question to send, if one is due.
pub fn Questions.ask(edit self, now: MonotonicTime) -> u64? {
  if now < try @due() { return none }
  @count += 1
  @state = :awaiting(now)
  @count
}

pub fn Questions.hear(edit self, report: Report, now: MonotonicTime) {
  claim if report.question < (old self).first_usable() { self == old self }

  if @state is :awaiting(asked) and report.question == @count {
    @state = :holding(Answer { report, exchange: Exchange { asked, answered: now } })
  }
}

// Releases the reply that's held, if the soundtrack was asked after it arrived.
pub fn Questions.release(edit self, sound: Reading) -> Answer? {
  claim if result is some(answer) {
    answer.report.question >= (old self).first_usable()
      and answer.exchange.answered <= sound.exchange.asked
  }

  :holding(answer) = @state else return none
  if sound.exchange.asked < answer.exchange.answered { return none }
  @state = :idle(answer.exchange.asked + gap_after(@count))
  answer
}

// This goes through every whole number of milliseconds, in a scattered order.
fn gap_after(question: u64) -> Duration {
  lengths = u64((max_gap - min_gap).ms() + 1)
  min_gap + 1ms * Int(question % lengths * 17 % lengths)
}

// Makes the next question due now, unless one is open.
pub fn Questions.hurry(edit self) {
  if @state is :idle(_) { @state = :idle(MonotonicTime.distant_past()) }
}

// Gives up on every question so far, and makes a new one due.
pub fn Questions.forget(edit self) {
  claim @count == old @count and @first_usable() > @count

  @state = :idle(MonotonicTime.distant_past())
}
