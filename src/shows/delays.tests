// Players whose projectors have a `--delay`.
import server/scenarios { wait }
import ../rehearsal/stage { Stage }
import ./inputs { DelayMs, Film, StartMs }
import ./show { Reel, Show, evening, players, uneven_starts }
import ./theater {
  Bill, Tonight, blackouts, frames, happen, heard, is_all_lit, is_lit_at, is_lit_within,
  is_waiting_at, lit, meddle, new_dome, play_to, soon, stop_and_read_log, throughout, with_show,
}

with scenarios, Stage = new_dome(), Tonight = Bill {}

// At 30 frames a second, these put players 2 and 3 three and six frames ahead.
const delayed = Show { delays_ms: [0, 100, 200] }
const delayed_evening = Show { ..delayed, reels: evening.reels }

test "players with delays are held that far ahead, and log no drift" {
  with_show(delayed, process => {
    play_to(2s)
    expect throughout(8s, is_all_lit) and is_lit_at([300, 303, 306], give_or_take: 1)
    from = Clock.now()
    expect throughout(5s, is_all_lit) and Stage.tally().blackouts == 0
    for player in 1..=players {
      rows = stop_and_read_log(process, player).filter(row => row.moment() >= from)
      expect rows.size >= 45 and rows.all(row => row.drift_min >= -2 and row.drift_max <= 2)
      expect (rows[0].frame - 300 - 3 * (player - 1)) is -1..=4  // It's what the player answered.
    }
  })
}

test "players with delays are back within 2 s of a skip" {
  with_show(delayed, _ => {
    play_to(5s)
    happen(:skip(10m))
    wait(2s)
    expect throughout(8s, is_all_lit) and is_lit_at([18_300, 18_303, 18_306], give_or_take: 1)
  })
}

test "a late starter with a delay comes back from a crash, while the others play on" {
  with_show(Show { ..delayed, start_times: [0s, 0s, 500ms] }, _ => {
    play_to(10s)
    happen(:switch_off(3, 1s))
    expect throughout(4s, () => lit()[..2] == [true, true])
    expect throughout(6s, is_all_lit) and is_lit_at([600, 603, 606], give_or_take: 1)
    expect Stage.tally().blackouts == 0
  })
}

test "a keeper that's started with a new delay has the show lit within 2 s" {
  with_show(Show { from: 100s, delays_ms: [0, 0, 180] }, except: [:shown_close], _ => {
    for player in 1..=players {
      happen(:slip(player, 3000))
      for order in ["play", "show"] { meddle(player, order) }
    }

    play_to(102s)
    expect throughout(8s, is_all_lit) and is_lit_at([3300, 3300, 3305], give_or_take: 1)

    // Now that it's lit, a small error is only nudged.
    happen(:slip(1, 4))
    expect throughout(10s, is_all_lit) and is_lit_at([3600, 3600, 3605], give_or_take: 1)
  })
}

test "in a pause, players with delays hold the soundtrack's own frame" {
  with_show(delayed, process => {
    play_to(20.001s)
    happen(:pause)
    wait(1s)
    from = Clock.now()
    expect throughout(2s, () => is_lit_at([600, 600, 600]))
    until = Clock.now()
    happen(:play)
    play_to(35s)
    expect is_lit_at([1050, 1053, 1056], give_or_take: 1)
    expect heard("dark").all(order => order.player == 3 or not order.was_lit)
    for player in 1..=players {
      rows = stop_and_read_log(process, player).filter(row => from <= row.moment() < until)
      expect rows.size >= 15 and rows.all(row => row.drift_min == 0 and row.drift_max == 0)
    }
  })
}

// The keeper hears of a pause or a resume up to 20 ms late, and rounding may add a frame.
test "a pause and a resume black out no player whose delay is well within --jump-frames" (
  film: Film,
  delays_ms: [DelayMs; players],
  pause_after_ms: u8,
  resume_after_ms: u8,
) {
  set_time_limit(120s)
  reel = Reel { name: "film", start_ms: 0, first: 0, last: 99_999 }
  show = Show { rate: film.rate, reels: [reel], delays_ms }
  with_show(Show { ..show, from: 10s }, _ => {
    wait(1.5s + 1ms * pause_after_ms)
    happen(:pause)
    wait(1s + 1ms * resume_after_ms)
    expect is_lit_within(2) and frames().all(frame => frame == frames()[0])
    happen(:play)
    wait(1.5s)
    expect is_all_lit()
    for index, shown in Stage.showings() {
      if F64(delays_ms[index] + 20) * film.rate / 1000.0 <= 5.0 { expect shown == 1 }
    }
  })
}

test "players with delays are lit within 2 s of a resume that follows a skip" {
  with_show(Show { delays_ms: [0, 100, 140] }, _ => {
    play_to(3s)
    happen(:pause)
    wait(1s)
    happen(:skip(10m))
    wait(each(60ms, 100ms))
    happen(:play)
    play_to(10m + 2s)
    expect throughout(13s, is_all_lit) and is_lit_at([18_450, 18_453, 18_454], give_or_take: 1)
  })
}

test "players with delays are that far ahead in a clip" {
  reel = Reel { name: "main", start_ms: 8000, first: 1000, last: 45_999 }
  with_show(Show { ..delayed, reels: [reel] }, _ => {
    play_to(18s)
    expect is_lit_at([1300, 1303, 1306], give_or_take: 1)
  })
}

test "a player with a delay starts early, and stays dark until its clip is on" {
  with_show(Show { ..delayed_evening, from: 3s, start_times: uneven_starts }, _ => {
    play_to(7.99s)
    expect not lit().has(true) and frames()[0] == 300 and frames()[1] > 301 and frames()[2] > 304
    play_to(8.25s)
    expect throughout(1s, () => is_lit_within(2)) and Stage.showings() == [1, 1, 1]
  })
}

test "a player that's too late to start early by its delay jumps into the clip" {
  with_show(Show { ..delayed_evening, from: 6.5s }, _ => {
    happen(:pause)
    happen(:skip(7.85s))
    wait(1s)
    happen(:play)
    play_to(8.25s)
    expect lit() == [true, true, false]
    play_to(8.6s)
    expect is_lit_within(2)
  })
}

test "a player that a resume leaves too late to start early is sent into the clip, with no `play`" {
  show = Show { reels: [evening.reels[0]], delays_ms: [0, 0, 200] }
  with_show(Show { ..show, from: 7.95s }, _ => {
    happen(:pause)
    wait(1s)
    expect is_waiting_at(300)
    earlier = heard("").size
    happen(:play)
    play_to(8.25s)
    expect lit() == [true, true, false]

    next =
      heard("")[earlier..].filter(line => line.player == 3 and not line.line.starts_with("where"))
    expect next[0].line is "seek 319" | "seek 320" | "seek 321"
    play_to(8.7s)
    expect is_lit_within(2)
  })
}

test "a clip ends earlier for a player with a delay, even one that's lagging" {
  with_show(Show { ..delayed_evening, from: 6s }, _ => {
    play_to(11.3s)
    if each(false, true) { happen(:slip(3, -5)) }
    if each(false, true) { happen(:crash(0)) }
    play_to(12s)
    [third, second, first] = blackouts() else panic("each goes dark once")
    expect 11.65s <= third < 11.8s and 11.75s <= second < 11.9s and 11.85s <= first < 12s
  })
}

test "a pause brings back a player whose delay had ended its clip" {
  with_show(Show { ..delayed_evening, from: 6s }, _ => {
    play_to(11.82s)
    expect not lit()[2]
    happen(:pause)
    expect soon(500ms, () => is_lit_at([414, 414, 414]))
    happen(:play)
    expect soon(30ms, () => not lit()[2]) and soon(500ms, () => is_waiting_at(1000))
  })
}

test "whatever the delays, each player is lit within 250 ms, and goes dark by its own delay" (
  film: Film,
  delays_ms: [DelayMs; players],
  start_times_ms: [StartMs; players],
  start_ms: u8,
) {
  set_time_limit(120s)
  start = 5s + 1ms * start_ms
  reel = Reel { name: "logo", start_ms: start.ms(), first: 40, last: 99 }
  show = Show { rate: film.rate, reels: [reel], delays_ms }
  start_times = start_times_ms.map(ms => 1ms * ms)
  with_show(Show { ..show, from: start - 5s, start_times }, _ => {
    play_to(start + 250ms)
    expect is_lit_within(2)

    end = start + (Duration.from_float_seconds(60.0 / film.rate) else panic("that's a time"))
    play_to(end)
    expect blackouts().size == players
    for order in heard("dark").filter(order => order.was_lit) {
      expect end - 150ms <= order.position + 1ms * delays_ms[order.player - 1] < end
    }
  })
}
