// What the operator is told of the players, the soundtrack and the clips.
import server/scenarios { wait }
import ../rehearsal/stage { Stage }
import ./show { Show, evening, uneven_seeks }
import ./theater {
  Bill, Tonight, happen, is_lit_within, new_dome, notices_of, play_to, soon, stop_and_read_log,
  with_lit_show, with_show,
}

with scenarios, Stage = new_dome(), Tonight = Bill {}

test "the operator is told of each change, once" {
  with_lit_show(uneven_seeks, process => {
    happen(:crash(1))
    wait(4s)
    happen(:pause)
    wait(1s)
    happen(:lag(2, 300ms))
    happen(:skip(90s))
    wait(2s)
    expect notices_of(process, "soundtrack")[2..] == ["skipped, and paused at 90s"]
    expect notices_of(process, "player 1")
      == ["dark", "lit", "out of reach: it closed the connection", "dark", "lit", "dark", "lit"]

    happen(:skip(10s))
    happen(:play)
    wait(5s)
    expect notices_of(process, "player 2").last() == "dark, and replies are too slow to measure it"
  })
}

const lit_but_vague = "lit, and replies are too slow to measure it"

test "the operator is told of a lit player that can't be measured, which stays lit" {
  with_lit_show(uneven_seeks, process => {
    happen(:lag(1, 800ms))
    wait(200ms)  // Just one reply is slow.
    happen(:lag(1, 0s))
    wait(5s)
    expect notices_of(process, "player 1") == ["dark", "lit"]

    happen(:lag(1, 800ms))
    wait(5s)
    expect notices_of(process, "player 1")[2..] == [lit_but_vague]
    wait(3s)
    happen(:lag(1, 0s))
    wait(1s)
    expect notices_of(process, "player 1")[2..] == [lit_but_vague, "lit"]
    expect Stage.tally().blackouts == 0
  })
}

data Spell { is_soundtrack: Bool, lag: u8, length: u8 }
type Spells = List<Spell> where it.size <= 4

test "the notices of a lit player say what its log does, however replies slow down" (
  spells: Spells,
) {
  set_time_limit(120s)
  with_lit_show(uneven_seeks, process => {
    for spell in spells {
      happen(:lag(if spell.is_soundtrack { 0 } else { 1 }, 3ms * spell.lag))
      wait(1s + 10ms * spell.length)
    }

    var expected: List<Text> = ["dark"], first_wide: Moment? = none
    for row in stop_and_read_log(process, 1).filter(row => row.picture == "lit") {
      time = row.moment()
      is_wide = row.drift_max - row.drift_min > 2  // It couldn't fit within a frame either way.
      first_wide = if is_wide { first_wide else time } else { none }
      wide_for = time - (first_wide else time)
      if wide_for == 2s { return }  // The log's times are rounded, so it could go either way.
      expected.push(if wide_for > 2s { lit_but_vague } else { "lit" })
    }

    expected.dedup()
    expect notices_of(process, "player 1") == expected
  })
}

test "the operator is told where the show is, once for each change" {
  with_show(Show { ..uneven_seeks, reels: evening.reels, from: 7s }, process => {
    play_to(12.1s)
    happen(:pause)
    happen(:crash(0))
    wait(3s)
    happen(:skip(39.9s))
    wait(100ms)
    happen(:play)
    wait(1s)
    expect notices_of(process, "clip")
      == ["waiting for trailer", "in trailer", "waiting for main", "in main", "all are over"]
  })
}

test "nothing is said of clips without a running order" {
  with_lit_show(uneven_seeks, process => { expect notices_of(process, "clip") == [] })
}

test "the show goes on when nobody reads the notices" {
  with_lit_show(uneven_seeks, process => {
    process.close_output()
    happen(:crash(1))
    expect soon(4s, () => is_lit_within(1)) and process.exit_code() is none
  })
}
