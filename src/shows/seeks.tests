// Players whose seeks are slow or stall, and players that read no line during one.
import server/scenarios { wait }
import ../rehearsal/stage { Stage }
import ./inputs { DelayMs, Film }
import ./show { Reel, Show, opening_and_main }
import ./theater {
  Bill, Tonight, happen, is_all_lit, is_lit_at, is_lit_within, lit, new_dome, play_to, position,
  soon, throughout, with_lit_show, with_show,
}

with scenarios, Stage = new_dome(), Tonight = Bill {}

test "a player whose seek stalls is lit soon after the stall" {
  with_lit_show(Show {}, _ => {
    happen(:seek_in(1, 10s))
    happen(:skip(60s))
    wait(100ms)
    happen(:seek_in(1, 80ms))
    expect soon(13.9s, () => is_lit_within(1))
  })
}

test "a player whose every seek takes 4 s comes back, and holds up no other" {
  with_show(Show { seek_times: [4s, 80ms, 80ms], start_times: [each(0s, 500ms), 0s, 0s] }, _ => {
    expect soon(1s, () => lit() == [false, true, true]) and soon(19s, () => is_lit_within(1))
  })
}

test "a first seek that stalls doesn't cost the rest of the clip" {
  set_time_limit(120s)
  with_show(opening_and_main, _ => {
    happen(:seek_in(1, 25s))
    wait(200ms)
    happen(:seek_in(1, 80ms))
    play_to(1s)
    expect throughout(24s, () => lit() == [false, true, true])
    play_to(30s)
    expect throughout(10s, is_all_lit) and is_lit_at([1200, 1200, 1200], give_or_take: 1)
    play_to(2m + 250ms)
    expect is_lit_within(2) and Stage.showings() == [2, 2, 2]
  })
}

// What the running order has after the clip, which decides where a player would go to wait.
type Sequel = nothing | same_frames | touching | after_a_gap

test "wherever a seek stalls, a player with 5 s of its clip left is lit within 4 s" (
  film: Film,
  delay_ms: DelayMs,
  gap: u8,
  stall: u8,
  is_first_seek: Bool,
  spare: u8,
  sequel: Sequel,
) {
  set_time_limit(120s)
  (start, stall_time) = (10ms * gap, 500ms + 50ms * stall)
  stall_begins = if is_first_seek { 0s } else { start + 1s }
  stall_ends = max(stall_begins + 50ms + stall_time, start)
  end = stall_ends + 5s + 20ms * spare
  last = ((end - start).float_seconds() * film.rate).ceil().to_int() else panic("a show is finite")
  clip = Reel { name: "clip", start_ms: start.ms(), first: 10, last: 10 + last }
  next = Reel { name: "next", start_ms: end.ms() + 100, first: 5000, last: 9999 }
  reels: List<Reel> = match sequel {
    :nothing => [clip]
    :same_frames => [clip, Reel { ..next, start_ms: 60_000, first: clip.first }]
    :touching => [clip, next]
    :after_a_gap => [clip, Reel { ..next, start_ms: 60_000 }]
  }

  show = Show { rate: film.rate, reels, delays_ms: [delay_ms, 0, 0] }
  with_show(show, _ => {
    play_to(stall_begins)
    happen(:seek_in(1, stall_time))
    if not is_first_seek { happen(:skip(position())) }
    wait(50ms)
    happen(:seek_in(1, 80ms))
    play_to(stall_ends + 4s)
    expect throughout(500ms, () => is_lit_within(2))
  })
}

// Players 1 and 2 are alike. Once player 1 is deafened, it reads no line during a seek, while
// player 2 answers `seeking`.
fn twins(rate: F64, seek_time: Duration, start_time: Duration = 0s) -> Show {
  Show { rate, seek_times: [seek_time, seek_time, 80ms], start_times: [start_time, start_time, 0s] }
}

// All are shown in a pause at the first frame, so that nothing has been learned of their seeks.
fn light_without_a_seek() {
  happen(:pause)
  expect soon(1s, is_all_lit)
  happen(:play)
}

// Both are dark at first. Player 1 has to be lit for good within a second of player 2.
fn expect_deaf_player_to_keep_up() {
  expect soon(50ms, () => lit()[..2] == [false, false])
  expect soon(7s, () => lit()[1])
  wait(1s)
  expect throughout(2s, is_all_lit)
}

test "a player that reads no line during a seek is lit within 1 s of one that answers" {
  (rate, seek_time) = each((30, 600ms), (30, 300ms), (30, 900ms), (60, 500ms))
  with_show(twins(F64(rate), seek_time), _ => {
    happen(:deafen(1))
    light_without_a_seek()
    play_to(3s)
    is_skip = each(true, false)
    if is_skip { happen(:skip(10m)) }
    if not is_skip {
      for player in [1, 2] { happen(:switch_off(player, 1s)) }
    }

    from = position()
    expect_deaf_player_to_keep_up()
    play_to(from + 10s)
    right = rate * if is_skip { 610 } else { 13 }
    expect is_lit_at([right, right, right], give_or_take: 1)
  })
}

type SeekMs = Int where 0 <= it <= 900

test "however long its seeks, up to 900 ms, a player loses under 1 s by not answering in them" (
  film: Film,
  seek_ms: SeekMs,
  starts_late: Bool,
  troubles: [(Bool, u8); 2],
) {
  set_time_limit(120s)
  with_show(twins(film.rate, 1ms * seek_ms, if starts_late { 400ms } else { 0s }), _ => {
    happen(:deafen(1))
    light_without_a_seek()
    wait(6s)
    for (is_skip, after_ms) in troubles {
      wait(1ms * after_ms)
      if is_skip { happen(:skip(position() + 10m)) }
      if not is_skip {
        for player in [1, 2] { happen(:switch_off(player, 1s)) }
      }

      expect_deaf_player_to_keep_up()
    }
  })
}

test "a player that doesn't answer in its seeks starts a clip as well as one that does" (
  film: Film,
  seek_ms: SeekMs,
  gap: u8,
) {
  set_time_limit(120s)
  reel = Reel { name: "film", start_ms: 20 * Int(gap), first: 40, last: 99_999 }
  with_show(Show { ..twins(film.rate, 1ms * seek_ms), reels: [reel] }, _ => {
    happen(:deafen(1))
    expect_deaf_player_to_keep_up()
  })
}
