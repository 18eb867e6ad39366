// The drift log, and trouble with its disk.
import io
import time as calendar
import server/scenarios { main_host, read_file, set_disk_fault, wait }
import ../rehearsal/stage { Stage }
import ./show { Show, evening, players, uneven_seeks, uneven_starts }
import ./theater {
  Bill, Tonight, happen, is_lit_within, new_dome, notices_of, play_to, position, soon, start_keeper,
  stop_and_read_log, with_lit_show, with_show,
}

with scenarios, Stage = new_dome(), Tonight = Bill {}

test "each player's drift is logged ten times a second, up to the stop" {
  with_lit_show(uneven_seeks, process => {
    wait(3s)
    happen(:slip(2, 20))
    wait(200ms)
    rows = stop_and_read_log(process, 2)
    expect 35 <= rows.size <= 45

    jump = rows.last_where(row => row.orders.starts_with("dark;")) else panic("it jumped")
    expect 19 <= jump.drift_min <= jump.drift_max <= 21
    expect jump.picture == "dark" and jump.orders.contains("seek")
  })
}

test "the log goes where --log says, every second, and a later run adds to it" {
  with_show(Show { ..uneven_seeks, log: "show.csv" }, first => {
    var earlier = ""
    for run in 0..2 {
      process = if run == 0 { first } else { start_keeper() }
      wait(1.1s)
      log = read_file("show.csv") else panic("there's a log")
      expect log.starts_with(earlier) and log.lines().size >= earlier.lines().size + 8 * players
      expect log.starts_with("time,player,") and log.count("time,player,") == 1
      process.signal(:kill)
      earlier = log
    }

    expect read_file("drift.csv") is none
  })
}

test "the log's rows have no drift in a gap, and only then" {
  with_show(Show { ..evening, from: 11s, start_times: uneven_starts }, process => {
    began = Clock.now() - position()
    play_to(21s)
    process.signal(:term)
    expect process.wait_for_exit(1s) == 0

    var in_gap = 0
    for row in (read_file("drift.csv") else panic("there's a log")).lines()[1..] {
      [time, _, _, _, least, most, _, _, _] = row.split(',').list() else panic("nine columns")
      logged = (calendar.parse(time) else panic("that's a time")) - began
      if 12.01s < logged < 20s {
        expect least == "" and most == ""
        in_gap += 1
      } else if logged < 12s or logged > 20.01s {
        expect least.to_int() is not none and most.to_int() is not none
      }
    }

    expect in_gap >= 75 * players
  })
}

test "a full disk doesn't stop the show, and is reported" {
  with_lit_show(uneven_seeks, process => {
    set_disk_fault(:full)
    happen(:crash(1))
    expect soon(4s, () => is_lit_within(1))
    set_disk_fault(:ok)
    wait(2s)
    [_, trouble, recovery] = notices_of(process, "log") else panic("three notices")
    expect trouble.starts_with("can't be written") and recovery == "being written"

    process.signal(:term)
    expect process.wait_for_exit(1s) == 1
    expect process.stderr().starts_with("dome-keeper: rows missing from the log: ")
  })
}

test "a disk that has hung doesn't hold up the show" {
  with_lit_show(uneven_seeks, process => {
    set_disk_fault(:stalled("drift.csv"))
    wait(2s)
    happen(:crash(1))
    expect soon(4s, () => is_lit_within(1))
    set_disk_fault(:ok)
    expect stop_and_read_log(process, 2).size >= 50
  })
}

type Blockage = locked_file | hung_disk

fn block_log(blockage: Blockage, time: Duration) {
  match blockage {
    :locked_file => {
      _lock = main_host().run_function(() => io.lock("drift.csv") catch e { panic("{e}") })
      wait(time)
    }
    :hung_disk => {
      set_disk_fault(:stalled("drift.csv"))
      wait(time)
      set_disk_fault(:ok)
    }
  }
}

test "a log that's locked is reported as stuck, and loses no row" {
  with_lit_show(uneven_seeks, process => {
    block_log(:locked_file, 10s)
    expect notices_of(process, "log") == ["being written", "stuck, and rows are waiting"]

    wait(1s)
    expect notices_of(process, "log")[2..] == ["being written"]

    // At 30 frames a second, its rows are at most 5 frames apart.
    frames = stop_and_read_log(process, 1).filter(row => row.picture == "lit").map(row => row.frame)
    expect frames.size >= 100 and (every at in 1..frames.size { frames[at] - frames[at - 1] <= 5 })
  })
}

type Blockages = List<(Blockage, Bool)> where 1 <= it.size <= 2

test "each write that takes 5 s is reported, whatever holds it up, and no other" (
  blockages: Blockages,
) {
  set_time_limit(120s)
  with_lit_show(uneven_seeks, process => {
    var expected: List<Text> = ["being written"]
    for (blockage, is_long) in blockages {
      // A write begins within a second of the blockage.
      block_log(blockage, if is_long { 6.1s } else { 4.9s })
      if is_long { expected.push("stuck, and rows are waiting") }
      expect notices_of(process, "log") == expected

      wait(500ms)
      if is_long { expected.push("being written") }
      expect notices_of(process, "log") == expected
    }
  })
}

test "a write that's stuck is still waited for, however long it takes and past a stop" {
  with_lit_show(uneven_seeks, process => {
    lock = main_host().run_function(() => io.lock("drift.csv") catch e { panic("{e}") })
    wait(each(0s, 2s, 15s))
    process.signal(:term)
    wait(4s)
    _ = take lock
    expect process.wait_for_exit(1s) == 0
  })
}

test "stopping with the disk still hung reports the rows that are missing" {
  with_lit_show(uneven_seeks, process => {
    set_disk_fault(:stalled("drift.csv"))
    wait(each(0s, 2s))  // The stop comes before a write, or during one.
    process.signal(:term)
    expect process.wait_for_exit(7s) == 1
    expect process.stderr().lines().last() is some(line)
      and line.strip_prefix("dome-keeper: rows missing from the log: ") is not none
  })
}
