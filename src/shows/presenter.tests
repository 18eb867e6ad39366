// The presenter's pauses and chapter skips, in a show with no running order.
import server/scenarios { wait }
import ../rehearsal/stage { Stage }
import ./show { Show, uneven_seeks }
import ./theater {
  Bill, Tonight, frames, frames_ahead, happen, is_all_lit, is_lit_within, lit, new_dome, soon,
  stop_and_read_log, throughout, with_lit_show, with_show,
}

with scenarios, Stage = new_dome(), Tonight = Bill {}

test "a pause holds every player on the same frame, with no blackout" {
  with_lit_show(uneven_seeks, _ => {
    happen(:pause)
    wait(1s)
    expect throughout(2s, () => frames_ahead() == [0, 0, 0])
    happen(:play)
    expect soon(500ms, () => is_lit_within(1)) and Stage.tally().blackouts == 0
  })
}

test "a pause as a frame begins is held at the position that the soundtrack gives" {
  // It rounds down to a millisecond. Frame 22 begins at 733.33 ms, and frame 123 at exactly 4.1 s.
  (from, frame) = each((733_300us, 21), (733_400us, 21), (734ms, 22), (4_100_500us, 123))
  with_show(Show { ..uneven_seeks, from, delays_ms: [0, 200, 0] }, _ => {
    happen(:pause)
    expect soon(1s, is_all_lit)
    expect throughout(1s, () => frames() == [frame, frame, frame])
    expect frames_ahead() == [0, 0, 0]
  })
}

test "a chapter skip is hidden until the players have caught up" {
  with_lit_show(uneven_seeks, _ => {
    if each(false, true) { happen(:pause) }
    happen(:skip(each(0s, 20m)))
    expect soon(50ms, () => not lit().has(true))
    expect soon(1s, () => is_lit_within(1))
  })
}

test "a prompt player is back half a second and a few frames after a skip" {
  with_lit_show(Show {}, _ => {
    wait(7ms * each(0..6))
    happen(:skip(60s))
    expect soon(50ms, () => not lit().has(true)) and soon(650ms, () => is_lit_within(1))
  })
}

test "a skip is hidden within 20 ms and a round trip, whenever it comes" {
  with_lit_show(uneven_seeks, _ => {
    wait(5ms * each(0..8))
    happen(:skip(60s))
    wait(25ms)
    expect not lit().has(true)
  })
}

test "a reply that's on its way during a skip isn't used" {
  with_lit_show(uneven_seeks, process => {
    happen(:lag(1, 150ms))
    wait(1s + 10ms * each(0..18))
    happen(:skip(60s))
    happen(:lag(1, 0s))
    expect soon(100ms, () => not is_lit_within(1)) and soon(2s, () => is_lit_within(1))

    // Compared with the new chapter, the old reply would be some 1,750 frames behind.
    rows = stop_and_read_log(process, 1)
    expect rows.all(row => row.drift_min > -100 or row.motion == "seeking")
    expect rows.count(row => row.orders.contains("seek")) == 1  // This one started the show.
  })
}
