// Tells the operator, on standard output, whenever the status of something changes.
import io
import tasks
import time
import ./backlog { Backlog }

const posted = tasks.Notify.new()

pub shared port Notices = Board { post, drain }

pub type Board { statuses: Map<Text, Text>, unprinted: Backlog }

pub fn Board.new() -> Board { Board { statuses: Map(), unprinted: Backlog {} } }

pub fn Board.post(edit self, now: Moment, subject: Str, status: Str) {
  if @statuses.get(subject) == status { return }
  @statuses[subject] = status
  @unprinted.add("{time.format_ms(now)} {subject}: {status}")
  posted.wake_all()
}

pub fn Board.drain(edit self) -> Backlog? {
  if @unprinted.lines == 0 { none } else { @unprinted.drain() }
}

// A status that's the same as the subject's last one isn't printed again.
pub fn post(subject: Str, status: Str) { Notices.post(Clock.now(), subject, status) }

pub fn print_until_canceled() {
  while posted.wait_for_item(() => Notices.drain()) is :ok(batch) {
    gap = if batch.dropped > 0 { "({batch.dropped} notices were dropped)\n" } else { "" }
    io.write_stdout(batch.text + gap) catch _ {}  // The show goes on if nobody is reading.
  }
}
