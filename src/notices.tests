import sim

// A reader that takes its first notice only after a minute.
shared type LateReader { out: List<u8> = [] }

LateReader is Stdout {
  fn write(edit self, data: [u8]) { @out.extend(data) }

  fn flush(self) -> Stdout.flush { :done }

  fn write_unbuffered(edit self, data: [u8], _more_ms: Int) -> Stdout.write_unbuffered {
    if @out.is_empty() { Sim.delay(60_000) }
    @out.extend(data)
    :done
  }
}

test "notices that were dropped are counted, after those that were kept"
    with Notices = Board.new(), Stdout = LateReader {} {
  long = "x".repeat(1 << 20)  // Fifteen of these can wait.
  tasks.cancel_when(() => {
    post("first", "taken")
    _ = tasks.sleep(1s)
    for number in 1..=18 { post("waiting {number}", long) }
    _ = tasks.sleep(2m)
    post("last", "read at once")
    _ = tasks.sleep(1s)
  }, print_until_canceled)

  lines = Stdout.out.utf8_lossy().lines().map(line => copy line)
  expect lines.size == 18 and lines[0].ends_with(" first: taken")
  for number in 1..=15 { expect lines[number].ends_with(" waiting {number}: {long}") }
  expect lines[16] == "(3 notices were dropped)" and lines[17].ends_with(" last: read at once")
}
