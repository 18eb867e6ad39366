// Holding players in step: what's nudged, what's jumped, and when a player is shown.
import server/scenarios { wait }
import ../rehearsal/stage { Stage }
import ./inputs { DelayMs, Film }
import ./show { Show, players, uneven_seeks }
import ./theater {
  Bill, Tonight, frames_ahead, happen, heard, is_all_lit, is_lit_within, lit, meddle, new_dome,
  play_to, soon, start_keeper, throughout, with_lit_show, with_show,
}

with scenarios, Stage = new_dome(), Tonight = Bill {}

test "players whose clocks are off are held in step, with no blackout" {
  with_lit_show(uneven_seeks, _ => {
    expect throughout(40s, () => is_lit_within(1))  // Left alone, they'd be over two frames off.
    expect Stage.tally().blackouts == 0
  })
}

test "a show at another rate is held in step, even hours in" {
  rate = each(23.976, 25.0, 29.97, 60.0)
  with_lit_show(Show { ..uneven_seeks, rate }, _ => {
    expect throughout(2s, () => is_lit_within(1))

    happen(:skip(3h))  // By here, 29.97 and 30 frames a second are 324 frames apart.
    happen(:crash(2))
    wait(5s)
    expect throughout(2s, () => is_lit_within(1))

    happen(:pause)
    wait(1s)
    expect is_lit_within(1) and Stage.tally().worst_reveal <= 2
  })
}

test "a small slip is nudged away, and a large one is blacked out and jumped" {
  with_lit_show(uneven_seeks, _ => {
    wait(5s)
    happen(:slip(1, 4))
    happen(:slip(2, -4))
    expect soon(8s, () => is_lit_within(1)) and Stage.tally().blackouts == 0

    happen(:slip(3, each(-60, 60)))
    expect soon(200ms, () => lit() == [true, true, false])
    expect soon(1s, () => is_lit_within(1)) and Stage.tally().blackouts == 1
  })
}

// During a pause a measurement is exact, so each limit can be tried to the frame.
table Setup | allowed: Int | large: Int {
  defaults  | 2            | 6
  strict    | 1            | 3
  loose     | 5            | 12
  same      | 4            | 4
}

// The soundtrack is at frame 300, and the players start at frame 0.
fn Setup.show(self) -> Show {
  Show { ..uneven_seeks, from: 10.01s, allowed_frames: @allowed, jump_frames: @large }
}

test "a dark player is shown within --allowed-frames, and not a frame outside" {
  setup = each(Setup.all)
  sign = each(-1, 1)
  with_show(setup.show(), _ => {
    happen(:pause)
    happen(:slip(1, 300 + sign * setup.allowed))
    happen(:slip(2, 300 + sign * (setup.allowed + 1)))
    wait(100ms)  // Each has been measured, and none has had the time to finish a seek.
    expect lit() == [true, false, false]
    expect soon(2s, () => is_lit_within(1)) and Stage.tally().worst_reveal == setup.allowed
  })
}

test "a lit player is blacked out beyond --jump-frames, and not a frame inside" {
  setup = each(Setup.all)
  sign = each(-1, 1)
  with_show(setup.show(), _ => {
    happen(:pause)
    expect soon(2s, () => is_lit_within(1))

    happen(:slip(1, sign * setup.large))
    happen(:slip(2, sign * (setup.large + 1)))
    expect soon(200ms, () => lit() == [true, false, true])
    expect soon(2s, () => is_lit_within(1)) and Stage.tally().blackouts == 1
  })
}

// Starts another keeper, whose jump of this player misses, so that it's only nudged from then on.
// The player is left dark, and this many frames ahead.
fn restart_with_miss(player: Int, frames: Int) {
  happen(:slip(player, 60))
  happen(:start_off(player, 4))
  _ = start_keeper()
  expect soon(2s, () => Stage.speeds()[player - 1] == 970) and not lit()[player - 1]
  happen(:slip(player, frames - 4))
}

test "a player that's nudged into step isn't shown while it's still partly outside" {
  with_lit_show(uneven_seeks, process => {
    process.signal(:kill)
    wait(3ms * each(1..=11))  // This decides how far into a frame the next keeper's questions fall.
    restart_with_miss(1, -5)
    expect soon(1s, () => not lit()[0]) and soon(10s, () => lit()[0])
    expect throughout(1s, () => frames_ahead()[0].abs() <= 2)
  })
}

test "the last frame of an error is nudged away too" {
  with_lit_show(uneven_seeks, process => {
    process.signal(:kill)
    wait(3ms * each(1..=11))  // This decides how far into a frame the next keeper's questions fall.
    restart_with_miss(2, -3)
    wait(15s)

    var total = 0
    for _ in 0..100 {
      wait(7ms)
      total += frames_ahead()[1]
    }

    expect total.abs() <= 50  // On average, it's within half a frame.
  })
}

test "a player that misses a nudge is put right, lit or dark" {
  with_lit_show(uneven_seeks, process => {
    is_lit = each(true, false)
    if is_lit {
      happen(:slip(2, -4))
    } else {
      process.signal(:kill)
      restart_with_miss(2, -4)
    }

    expect soon(200ms, () => Stage.speeds()[1] == 1030) and lit()[1] == is_lit

    meddle(2, "speed 1000")  // It's as if that order had never come.
    expect soon(8s, () => is_lit_within(1))
  })
}

type Miss = Int where -5 <= it <= 5

test "a player whose jumps keep missing by a little is still lit, and for good" (
  film: Film,
  misses: [Miss; players],
  delay_ms: DelayMs,
) {
  set_time_limit(120s)
  with_show(Show { rate: film.rate, from: 60s, delays_ms: [delay_ms, 0, 0] }, _ => {
    for player in 1..=players { happen(:start_off(player, misses[player - 1])) }
    expect soon(9s, is_all_lit) and throughout(1s, is_all_lit)
    for player in 1..=players {
      expect heard("seek").count(seek => seek.player == player) <= 2
    }
  })
}

test "a jump that missed no longer counts against a player after a skip" {
  with_show(Show { from: 1m, delays_ms: [140, 0, 0] }, _ => {
    happen(:start_off(1, 3))
    expect soon(2s, () => Stage.speeds()[0] < 1000) and not lit()[0]
    happen(:start_off(1, 0))
    play_to(1m + 5s)
    expect is_all_lit()

    play_to(1m + 10s)
    happen(:pause)
    wait(1s)
    happen(:skip(10m))
    wait(60ms)
    happen(:play)
    play_to(10m + 2s)  // A nudge would take twice as long.
    expect is_all_lit()
  })
}
