// Going dark at a clip's end, and what comes after.
import server/scenarios { wait }
import ../rehearsal/dome { Event }
import ../rehearsal/stage { Stage }
import ./show { Reel, Show, evening, opening_and_main, uneven_starts }
import ./theater {
  Bill, Tonight, blackouts, frames, happen, is_all_lit, is_lit_at, is_lit_within, is_waiting_at,
  lit, new_dome, notices_of, play_to, position, soon, throughout, with_show,
}

with scenarios, Stage = new_dome(), Tonight = Bill {}

test "a clip ends in the dark, at most 150 ms early, at any rate" {
  rate = each(1, 5, 10, 12, 13, 24, 60, 120)
  show = Show {
    rate: F64(rate),
    reels: [Reel { name: "logo", start_ms: 2000, first: 7, last: 7 + 4 * rate - 1 }],
  }

  with_show(Show { ..show, from: 37ms * each(0..4) }, _ => {
    play_to(5.8s)
    if each(false, true) { happen(:crash(0)) }
    play_to(6.5s)
    expect blackouts().size == 3 and blackouts().all(at => 5.85s <= at < 6s) and is_waiting_at(7)
  })
}

test "a player that has slipped ahead goes dark before its last frame, and the others later" {
  with_show(Show { ..evening, from: 4s, start_times: uneven_starts }, _ => {
    play_to(11.3s)
    happen(:slip(1, 5))
    play_to(11.85s)
    expect lit() == [false, true, true]
    play_to(12s)
    expect not lit().has(true)
  })
}

test "a player whose replies are slow is still dark in time" {
  with_show(Show { ..evening, from: 6s }, _ => {
    play_to(9s)
    happen(each(Event.lag(1, 700ms), :read_late(1, 700ms), :lag(0, 700ms), :read_late(0, 700ms)))
    play_to(12s)
    expect Stage.showings() == [1, 1, 1] and not lit().has(true)
  })
}

test "a clip ends on time while the soundtrack is out of reach" {
  with_show(Show { ..evening, from: 4s, start_times: uneven_starts }, process => {
    play_to(10s)
    happen(each(Event.switch_off(0, 12s), :hang(0, 12s)))
    play_to(11.8s)
    expect is_all_lit()
    play_to(12s)
    expect notices_of(process, "player 1").last() == "dark"
    expect throughout(10s, () => not lit().has(true)) and soon(2.5s, () => is_lit_within(2))
  })
}

test "a soundtrack that comes back somewhere else ends the clip at once" {
  with_show(Show { ..evening, from: 6s }, _ => {
    play_to(9s)
    happen(:switch_off(0, 200ms))
    (goal, frame) = each((2s, 300), (15s, 1000), (50s, 300))
    happen(:skip(goal))
    expect soon(300ms, () => not lit().has(true))
    wait(1.5s)
    expect is_waiting_at(frame)
  })
}

test "a soundtrack that comes back just before a clip's old end is followed within 2 s" {
  set_time_limit(120s)
  with_show(Show { ..opening_and_main, from: 54s }, process => {
    // The keeper tries again every 250 ms, so this decides when it hears the soundtrack.
    play_to(57s + 10ms * each(0..25))
    happen(:switch_off(0, 59.74s - position()))
    play_to(58s)
    is_paused = each(false, true)
    happen(if is_paused { :pause } else { :skip(5s) })
    expect soon(2.1s, () => notices_of(process, "soundtrack").size == 3)
    wait(2s)
    if is_paused {
      expect throughout(1s, () => is_lit_at([1740, 1740, 1740]))
    } else {
      expect throughout(15s - position(), is_all_lit)
        and is_lit_at([450, 450, 450], give_or_take: 1)
    }
  })
}

test "a jump that would land past the end isn't made" {
  with_show(Show { ..evening, from: 19s, start_times: uneven_starts }, _ => {
    play_to(25s)
    shown = Stage.showings()
    happen(:skip(11.8s))
    expect soon(200ms, () => is_waiting_at(1000))
    play_to(20s)
    expect Stage.showings() == shown and soon(250ms, () => is_lit_within(2))
  })
}

test "between clips that touch, a player comes back as after a skip" {
  show = Show {
    reels: [
      Reel { name: "one", start_ms: 0, first: 0, last: 299 },
      Reel { name: "two", start_ms: 10_000, first: 5000, last: 5299 },
    ],
  }

  with_show(Show { ..show, start_times: uneven_starts }, _ => {
    play_to(10s)
    expect not lit().has(true)
    play_to(12s)
    expect throughout(3s, () => is_lit_within(2)) and Stage.showings() == [2, 2, 2]
    expect frames().all(frame => (frame - 5150).abs() <= 2)
  })
}

test "a pause at a clip's last frame holds it, and a resume ends the clip" {
  with_show(Show { ..evening, from: 6s }, _ => {
    play_to(11.97s)
    happen(:pause)
    expect soon(500ms, is_all_lit) and throughout(1s, () => is_lit_at([419, 419, 419]))
    happen(:play)
    expect soon(30ms, () => not lit().has(true)) and soon(200ms, () => is_waiting_at(1000))
  })
}

test "a pause that's only rounded down into a clip shows nobody" {
  // The clip ends at 100.1 ms.
  show = Show { rate: 29.97, reels: [Reel { name: "flash", start_ms: 0, first: 7, last: 9 }] }
  with_show(Show { ..show, from: 1s }, _ => {
    happen(:pause)
    happen(:skip(100_600us))
    expect throughout(1s, () => not lit().has(true))
    happen(:skip(99_600us))
    expect soon(1s, () => is_lit_within(2))
  })
}
