// Lines that are waiting to be written. Adding one never waits, so a stuck disk or a reader that
// has stopped can't hold up the show. Once too many are waiting, new ones are counted and dropped.

const max_bytes = 16 << 20

pub data Backlog { text: Text = "", lines: Int = 0, dropped: Int = 0 }

pub fn Backlog.add(edit self, line: Str) {
  if @text.size + line.size >= max_bytes {
    @dropped += 1
    return
  }

  @text.add("{line}\n")
  @lines += 1
}

pub fn Backlog.drain(edit self) -> Backlog { replace(edit self, Backlog {}) }

test "a full backlog counts what it drops, and has room again once it's drained" {
  var backlog = Backlog {}
  for _ in 0..3 { backlog.add("x".repeat(6 << 20)) }
  drained = backlog.drain()
  expect drained.lines == 2 and drained.dropped == 1

  backlog.add("a")
  expect backlog.drain() == Backlog { text: "a\n", lines: 1 }
}
