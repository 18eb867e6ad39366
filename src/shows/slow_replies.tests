// A player or a soundtrack that's slow to reply, but not so slow that it's dropped.
import server/scenarios { wait }
import ../rehearsal/dome { Event }
import ../rehearsal/stage { Stage }
import ./inputs { Film, LagMs }
import ./show { Reel, Show, uneven_seeks }
import ./theater {
  Bill, Tonight, happen, is_all_lit, is_lit_within, lit, new_dome, soon, stop_and_read_log,
  throughout, with_lit_show, with_show, wrong_showings,
}

with scenarios, Stage = new_dome(), Tonight = Bill {}

test "slow replies cause no correction" {
  with_lit_show(uneven_seeks, _ => {
    happen(:lag(each(0, 1), 800ms))
    expect throughout(8s, () => is_lit_within(1)) and Stage.tally().blackouts == 0
  })
}

test "a slow exchange isn't taken for drift, whichever half of it was slow" {
  with_lit_show(uneven_seeks, process => {
    device = each(0, 1)
    (before_looking, after_looking) = each((800ms, 0s), (400ms, 400ms), (0s, 800ms))
    happen(:read_late(device, before_looking))
    happen(:lag(device, after_looking))
    expect throughout(6s, () => is_lit_within(1)) and Stage.tally().blackouts == 0

    rows = stop_and_read_log(process, 1).filter(row => row.drift_max - row.drift_min >= 20)
    expect rows.size >= 2 and rows.all(row => row.drift_min <= 1 and row.drift_max >= -1)
  })
}

test "a player whose replies are too slow to measure stays dark" {
  with_lit_show(uneven_seeks, _ => {
    happen(:lag(1, 300ms))
    happen(:skip(60s))
    wait(1s)
    expect throughout(5s, () => lit() == [false, true, true])
    happen(:lag(1, 0s))
    expect soon(8s, () => is_lit_within(1))
  })
}

test "a soundtrack that was slow to reply during a skip leaves nobody dark afterward" {
  with_lit_show(Show {}, _ => {
    happen(each(Event.lag(0, 900ms), :read_late(0, 900ms)))
    happen(:skip(60s))
    wait(3s + 300ms * each(0..10))
    for event in [Event.lag(0, 0s), :read_late(0, 0s)] { happen(event) }
    wait(900ms)  // The last slow reply is in by now.
    wait(2s)
    expect throughout(1s, () => is_lit_within(1))
  })
}

test "however slowly the soundtrack replied, and for however long, a later skip takes under 2 s" (
  film: Film,
  lag_ms: LagMs,
  length: u8,
  is_in_gap: Bool,
) {
  set_time_limit(120s)
  reel = Reel { name: "film", start_ms: 60_000, first: 0, last: 99_999 }
  show = Show { rate: film.rate, reels: [reel], from: if is_in_gap { 0s } else { 60s } }
  with_show(show, except: [:shown_close], _ => {
    happen(:slip(1, 1000))
    happen(:lag(0, 1ms * lag_ms))
    wait(2s + 20ms * length)
    happen(:lag(0, 0s))
    wait(1ms * lag_ms)
    happen(:skip(10m))
    wait(2s)
    expect is_lit_within(2)

    // The keeper takes up to 25 ms to hear of the skip, and may show a player meanwhile.
    expect wrong_showings().all(shown => 10m <= shown.position < 10m + 25ms)
  })
}

test "a soundtrack that's always slow still gets a picture, where --allowed-frames has room for it" {
  with_show(Show { from: 60s, allowed_frames: 10, jump_frames: 20 }, _ => {
    happen(:lag(0, each(100ms, 300ms, 550ms)))
    expect soon(30s, is_all_lit) and Stage.tally().worst_reveal <= 10
  })
}
