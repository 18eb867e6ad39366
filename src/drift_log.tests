import system { FakeDisk }
import ./drift { Drift }
import ./helpers { between }
import ./notices { Board, Notices }
import ./protocol { Report }
import ./questions { Answer }

with Rows = Backlog {}, Notices = Board.new(), Fs, Disk, FileInfo, FileControl = FakeDisk.new()

test "a row has each part of the measurement in its own column" {
  report = Report { question: 7, frame: 1500, motion: :playing, is_lit: true }
  answer = Answer { report, exchange: between(10, 52) }
  now = time.format_ms(Clock.now())
  record(3, Measurement { answer, drift: Drift { least: -9, most: -8 } }, false, [
    :dark,
    :seek(1525),
  ])
  expect write_rows("drift.csv") == 0
  expect io.read_text("drift.csv") == """
    time,player,frame,motion,drift_min,drift_max,round_trip_ms,picture,orders
    {now},3,1500,playing,-9,-8,42.0,dark,dark; seek 1525

    """
}

test "every row that's missing is counted, whether it was dropped or couldn't be written" {
  for row in ["a", "x".repeat(16 << 20), "b"] { Rows.add(row) }
  (can_write, missing, notice) =
    each((true, 1, "rows were dropped"), (false, 3, "can't be written"))
  if can_write { io.make_folders("logs") }
  expect write_rows("logs/drift.csv") == missing
  expect Notices.drain() is some(told) and told.text.contains(notice)
}
