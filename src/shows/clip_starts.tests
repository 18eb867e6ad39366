// Waiting in a gap, and starting a clip on time.
import server/scenarios { wait }
import ../rehearsal/devices { Motion }
import ../rehearsal/dome { Event, Heard }
import ../rehearsal/stage { Stage }
import ./inputs { Film, StartMs }
import ./show { Reel, Show, evening, players, uneven_starts }
import ./theater {
  Bill, Tonight, blackouts, frames, happen, heard, is_all_lit, is_lit_within, is_waiting_at, lit,
  meddle, new_dome, notices_of, play_to, seek_targets, soon, throughout, with_show,
}

with scenarios, Stage = new_dome(), Tonight = Bill {}

test "an evening's show runs by itself" {
  set_time_limit(120s)
  with_show(Show { ..evening, start_times: uneven_starts }, process => {
    play_to(7s)
    expect is_waiting_at(300)
    for player in 1..=players {
      expect notices_of(process, "player {player}") == ["dark", "dark, and ready"]
    }

    play_to(8.25s)
    expect throughout(3.55s, () => is_lit_within(2))
    play_to(12s)
    expect not lit().has(true)
    play_to(20.25s)
    expect is_lit_within(2)
    play_to(30s)
    expect is_all_lit() and frames().all(frame => (frame - 1300).abs() <= 2)
    play_to(41s)
    seeks = seek_targets()
    play_to(55s)
    expect is_waiting_at(300) and seek_targets() == seeks and Stage.showings() == [2, 2, 2]
    expect notices_of(process, "clip")
      == ["waiting for trailer", "in trailer", "waiting for main", "in main", "all are over"]
  })
}

test "a player waits at a clip's first frame, and is started on time" {
  // That leaves no time for a trial run.
  with_show(Show { ..evening, from: 6.5s }, process => {
    play_to(7.9s)
    expect is_waiting_at(300)
    play_to(8.25s)
    expect throughout(1s, () => is_lit_within(2)) and seek_targets() == [300, 300, 300]
    expect notices_of(process, "player 1") == ["dark", "dark, and ready", "dark", "lit"]
  })
}

test "however late a player starts, 5 s of a gap has it lit within 250 ms" (
  film: Film,
  start_times_ms: [StartMs; players],
  says: Motion,
  start_ms: u8,
  lag_ms: u8,
) {
  set_time_limit(120s)
  start = 5s + 1ms * start_ms
  reel = Reel { name: "logo", start_ms: start.ms(), first: 40, last: 99 }
  start_times = start_times_ms.map(ms => 1ms * ms)
  with_show(Show { rate: film.rate, reels: [reel], from: start - 5s, start_times, says }, _ => {
    for player in 1..=players { happen(:lag(player, 1ms * (lag_ms % 4))) }
    play_to(start + 250ms)
    expect is_lit_within(2)

    end = start + (Duration.from_float_seconds(60.0 / film.rate) else panic("that's a time"))
    play_to(end)
    expect blackouts().size == players and blackouts().all(at => at >= end - 150ms)
  })
}

test "a skip to a gap calls off a start, and a skip to a clip brings every player back" {
  with_show(Show { ..evening, from: 19s, start_times: uneven_starts }, _ => {
    play_to(25s)
    expect is_lit_within(2)
    happen(:skip(15s))
    expect soon(50ms, () => not lit().has(true))
    play_to(19s)
    expect is_waiting_at(1000)

    shown = Stage.showings()
    play_to(19.8s)
    expect heard("play").last() is some(Heard { player: 3, frame: 1000, .. })
    happen(:skip(2s))
    play_to(6s)
    expect throughout(1s, () => is_waiting_at(300)) and Stage.showings() == shown

    happen(:skip(35s))
    wait(2s)
    expect is_lit_within(2)
  })
}

test "a pause in a gap calls off a start, and a pause in a clip holds the picture" {
  with_show(Show { ..evening, from: 8s, start_times: uneven_starts }, _ => {
    play_to(19.8s)
    shown = Stage.showings()
    happen(:pause)
    expect throughout(3s, () => is_waiting_at(1000)) and Stage.showings() == shown
    happen(:play)
    wait(3s)
    expect is_lit_within(2) and Stage.showings() == shown.map(times => times + 1)

    play_to(30s)
    happen(:pause)
    expect throughout(2s, is_all_lit) and frames() == [1300, 1300, 1300]
    expect Stage.showings() == shown.map(times => times + 1)
  })
}

test "a waiting player isn't sent to its frame again unless it moves" {
  with_show(Show { ..evening, from: 41s, start_times: uneven_starts }, process => {
    wait(1s)
    for event in [Event.pause, :skip(50s), :play, :garble(1), :garble(0), :skip(7s), :skip(45s)] {
      happen(event)
      wait(400ms)
    }

    expect is_waiting_at(300) and seek_targets() == [300, 300, 300]
    happen(:slip(1, 1))
    meddle(2, "play")
    wait(1s)
    expect is_waiting_at(300) and heard("seek")[3..].map(seek => seek.player).sorted() == [1, 2]
    expect notices_of(process, "player 3") == ["dark", "dark, and ready"]
  })
}

test "a player that crashes in a gap is ready again, and one that's off delays no other" {
  with_show(Show { ..evening, from: 4s, start_times: uneven_starts }, _ => {
    play_to(13s)
    happen(:switch_off(3, 1s))
    happen(:switch_off(2, 1h))
    play_to(20.25s)
    expect lit() == [true, false, true]
  })
}

test "a player that's stuck in a seek delays no other's start or blackout" {
  with_show(Show { ..evening, from: 3s, start_times: uneven_starts }, _ => {
    happen(:seek_in(2, 1h))
    play_to(8.25s)
    expect throughout(3.6s, () => lit() == [true, false, true])
    play_to(12s)
    expect not lit().has(true)
  })
}

test "a player whose seeks are slow isn't made late by a trial run" {
  with_show(evening, _ => {
    happen(:seek_in(1, 4s))
    play_to(8.25s)
    expect is_lit_within(2)
  })
}

test "a trial run that's cut short is made again" {
  with_show(Show { ..evening, from: 2s, start_times: uneven_starts }, _ => {
    wait(400ms)
    expect heard("play").size == players
    happen(each(Event.pause, :skip(2s), :garble(0), :garble(3)))
    wait(100ms)
    happen(:play)
    play_to(8.25s)
    expect is_lit_within(2)
  })
}
