// Adds a row to a CSV file for each measurement of a player.
import cores
import io
import tasks
import time
import ./backlog { Backlog }
import ./notices
import ./player { Measurement }
import ./protocol { Order }

const header = "time,player,frame,motion,drift_min,drift_max,round_trip_ms,picture,orders\n"
const write_interval = 1s
const stuck_after = 5s

pub shared port Rows = Backlog { add, drain }

// No cell can hold a comma or a quote, so none is quoted.
pub fn record(player: Int, measured: Measurement, is_lit: Bool, orders: [Order]) {
  report = measured.answer.report
  cells: List<Text> = [
    time.format_ms(Clock.now()),
    "{player}",
    "{report.frame}",
    report.motion.name,
    if measured.drift is some(off) { "{off.least}" } else { "" },
    if measured.drift is some(off) { "{off.most}" } else { "" },
    (measured.answer.exchange.round_trip().float_seconds() * 1000.0).to_fixed(1),
    if is_lit { "lit" } else { "dark" },
    orders.map(order => copy protocol.order_line(order).trim()).join("; "),
  ]

  Rows.add(cells.join(","))
}

// Returns the number of rows that couldn't be written. The show goes on without them.
pub fn write_until_canceled(path: Path) -> Int {
  var lost = write_rows(path)  // There are none yet, but a wrong path is reported at once.
  while not tasks.is_canceled() {
    _ = tasks.sleep(write_interval)
    lost += write_rows(path)
  }

  lost + write_rows(path)  // More may have come during the last write.
}

fn write_rows(path: Path) -> Int {
  batch = Rows.drain()

  // A file call would otherwise stop every task until the disk answered. A write may take any time
  // during the show, but is given up on 5 s after a stop.
  tasks.cancel_when(
    () => as_cleanup(() => cores.without_blocking(() => io.append_lines(path, batch.text, header))),
    report_if_stuck,
  ) catch failure {
    notices.post("log", "can't be written: {failure}")
    return batch.lines + batch.dropped
  }

  notices.post(
    "log",
    if batch.dropped > 0 { "rows were dropped, as the disk is too slow" } else { "being written" },
  )
  batch.dropped
}

// Runs beside a write. It returns only once it's canceled, since returning would cancel the write.
fn report_if_stuck() {
  if tasks.sleep(stuck_after) is :woke { notices.post("log", "stuck, and rows are waiting") }
  _ = tasks.sleep(forever)
}
