// Players that take a while to move after `play`.
import server/scenarios { wait }
import ../rehearsal/devices { Motion }
import ../rehearsal/stage { Stage }
import ./inputs { Film, StartMs }
import ./show { Show, players }
import ./theater {
  Bill, Tonight, happen, is_all_lit, is_lit_within, meddle, new_dome, soon, throughout, with_show,
}

with scenarios, Stage = new_dome(), Tonight = Bill {}

test "players that start late are shown once, and once more after a skip" {
  with_show(Show { rate: 60.0, start_times: [130ms, 250ms, 500ms] }, _ => {
    expect soon(5s, is_all_lit) and throughout(19s, () => is_lit_within(2))
    expect Stage.showings() == [1, 1, 1]

    happen(:skip(10m))
    wait(2s)
    expect throughout(2s, () => is_lit_within(2)) and Stage.showings() == [2, 2, 2]
  })
}

test "players that start late are lit for good after a resume and a crash" {
  with_show(Show { start_times: [5ms, 130ms, 500ms], says: each(Motion.all) }, _ => {
    expect soon(5s, is_all_lit) and throughout(2s, () => is_lit_within(2))

    happen(:pause)
    wait(2s)
    happen(:play)
    wait(3s)
    expect throughout(3s, is_all_lit)
    expect Stage.showings() == [1, 1, 2] and Stage.tally().blackouts == 1

    for player in 1..=players { happen(:crash(player)) }

    // They boot in 2 s.
    expect soon(2s + 5s, is_all_lit) and throughout(2s, () => is_lit_within(2))
    expect Stage.showings() == [2, 2, 3]
  })
}

test "a player that's dropped as it starts isn't shown before it has moved" {
  with_show(Show { seek_times: [80ms, 250ms, 350ms], start_times: [500ms, 0s, 0s] }, _ => {
    expect soon(5s, is_all_lit)
    happen(:skip(10m))
    wait(300ms + 20ms * each(0..6))
    happen(:garble(1))
    expect soon(5s, is_all_lit) and Stage.tally().shown_while_starting == 0
  })
}

// How the keeper finds the dome. Only in the first does a player begin with a jump.
type Opening = behind | in_step | paused

test "however late a player starts, up to the limit, it's lit soon and for good" (
  film: Film,
  start_times_ms: [StartMs; players],
  says: Motion,
  opening: Opening,
  skip_after_ms: u8,
) {
  set_time_limit(120s)
  with_show(Show { rate: film.rate }, _ => {
    for player in 1..=players {
      if opening is :in_step { meddle(player, "play") }
      happen(:start_in(player, 1ms * start_times_ms[player - 1], says))
    }

    if opening is :paused { happen(:pause) }
    expect soon(5s, is_all_lit) and throughout(1s, () => is_lit_within(2))
    expect Stage.showings() == [1, 1, 1]

    wait(1ms * skip_after_ms)
    happen(:skip(10m))
    happen(:play)
    wait(2s)
    expect throughout(1s, () => is_lit_within(2)) and Stage.showings() == [2, 2, 2]

    happen(:pause)
    wait(500ms)
    happen(:play)
    wait(3s)
    expect throughout(1s, is_all_lit) and Stage.tally().shown_while_starting == 0

    // The keeper hears of a resume up to 20 ms late, and rounding may move the error by a frame.
    for index, shown in Stage.showings() {
      frames_late = F64(start_times_ms[index]) * film.rate / 1000.0
      expect shown is 2 | 3
      if frames_late < 3.5 { expect shown == 2 }
      if frames_late > 7.5 { expect shown == 3 }
    }
  })
}

test "a player that starts later than the limit never flashes" (
  film: Film,
  extra: [u8; players],
  says: Motion,
) {
  set_time_limit(120s)
  start_times = extra.map(steps => 501ms + 4ms * steps)
  with_show(Show { rate: film.rate, start_times, says }, _ => {
    wait(8s)
    expect Stage.tally().blackouts == 0 and Stage.tally().shown_while_starting == 0
  })
}
