// A soundtrack that moves with no skip counted, alone or among its other moves.
import server/scenarios { wait }
import ../rehearsal/stage { Stage }
import ./inputs { DelayMs, Film, LagMs }
import ./show { Reel, Show, opening_and_main, players }
import ./theater {
  Bill, Rule, Tonight, frames, happen, is_all_lit, is_dark_outside_clips, is_lit_at, is_lit_within,
  is_waiting_at, meddle, new_dome, play_to, position, throughout, with_lit_show, with_show,
}

with scenarios, Stage = new_dome(), Tonight = Bill {}

// Runs the soundtrack smoothly backward, with no skip counted, and then lets it play on.
fn rewind(length: Duration, times_normal: Int) {
  happen(:wind(-100 * times_normal))
  wait(length / times_normal)
  happen(:wind(100))
}

test "the dome is lit within 2 s of the end of a rewind" {
  with_lit_show(Show { from: 5m }, _ => {
    play_to(5m + 4s)
    rewind(20s, each(4, 2))
    play_to(4m + 46s)
    expect throughout(4s, is_all_lit) and is_lit_at([8700, 8700, 8700], give_or_take: 1)
  })
}

test "a rewind from a gap into a clip shows the rest of that clip" {
  with_show(Show { ..opening_and_main, from: 58s }, _ => {
    play_to(64s)
    rewind(20s, 4)
    play_to(46s)
    expect throughout(4s, is_all_lit) and is_lit_at([1500, 1500, 1500], give_or_take: 1)
  })
}

test "a rewind from a clip into a gap has the players waiting for that clip" {
  with_show(Show { ..opening_and_main, from: 123s }, _ => {
    play_to(126s)
    rewind(12s, 4)
    play_to(116s)
    expect throughout(3.9s, () => is_waiting_at(5000))
    play_to(2m + 250ms)
    expect is_lit_within(2)
  })
}

test "stepping back from a gap into a clip during a pause shows its frame" {
  with_show(Show { ..opening_and_main, from: 58s }, _ => {
    play_to(61s)
    happen(:pause)
    for _ in 0..20 {
      wait(200ms)
      happen(:step(-100ms))
    }

    wait(2s)
    expect throughout(1s, () => is_lit_at([1770, 1770, 1770]))
  })
}

// Four clips of about 5 s, two of which touch.
fn short_clips(film: Film) -> Show {
  frames = (5.0 * film.rate).floor().to_int() else panic("a show is finite")
  reels = [2000, 10_000, 15_000, 23_000].map(start_ms => {
    Reel { name: "at-{start_ms}", start_ms, first: start_ms, last: start_ms + frames - 1 }
  })

  Show { rate: film.rate, reels }
}

// Whether players are as they should be once the soundtrack has been left alone for 2 s. A lit one
// may still have a small error, which can bring its blackout forward.
fn Show.has_settled(self) -> Bool {
  (since, until) = if Stage.is_playing() {
    (position() - 2s, position() + 650ms)
  } else {
    (position(), position() + 1ms)
  }

  begun = @reels.count(reel => 1ms * reel.start_ms <= since)
  if begun != @reels.count(reel => 1ms * reel.start_ms <= until) { return true }
  if @right_frame(since) is none {
    return is_waiting_at((@reels.get(begun) else @reels[0]).first)
  }

  if @right_frame(until) is none { return true }
  if not Stage.is_playing() {
    // A frame may begin in the part of a millisecond that the soundtrack rounds off.
    given = 1ms * since.ms()
    could_be = [@right_frame(given), @right_frame(given + 999us)]
    return is_all_lit() and frames().all(frame => could_be.has(frame))
  }

  is_all_lit()
    and (every index in 0..players {
      @right_frame(position() + 1ms * @delays_ms[index]) is some(right)
        and (frames()[index] - right).abs() <= 7
    })
}

test "wherever a rewind begins and ends, players are as after a skip 2 s later" (
  film: Film,
  delays_ms: [DelayMs; players],
  from: u8,
  length: u8,
  speed: u8,
) {
  set_time_limit(120s)
  show = Show { ..short_clips(film), delays_ms, from: 8s + 50ms * from }
  with_show(show, except: [:shown_close], _ => {
    wait(1s)
    rewind(40ms * length, 1 + speed % 16)
    wait(2s)
    expect throughout(3s, () => show.has_settled() and is_dark_outside_clips())
  })
}

type Percent = Int where -1500 <= it <= 1500
type Error = Int where -8 <= it <= 8

// Something that the soundtrack does. A wind lasts until the next move, and an outage until the one
// after that.
type Move = pause | play | skip(to: u8) | step(i8) | wind(Percent) | drop_out | lag(LagMs)
type Moves = List<(Move, u8)> where it.size <= 6

// Each move is followed by a wait of up to 2 s. Returns once the keeper can hear the soundtrack
// promptly, which is left at its normal speed.
fn make_moves(moves: Moves) {
  var heard_again = Clock.monotonic(), longest_lag = 0s
  for index, (move, gap) in moves {
    outage = 8ms * (Int(gap) + (moves.get(index + 1)?.1 else 0))
    if move is :lag(ms) { longest_lag = max(longest_lag, 1ms * ms) }
    if move is :drop_out { heard_again = Clock.monotonic() + outage + 260ms }
    happen(match move {
      :pause => :pause
      :play => :play
      :skip(to) => :skip(125ms * to)
      :step(length) => :step(2ms * length)
      :wind(percent) => :wind(percent)
      :drop_out => :switch_off(0, outage)
      :lag(ms) => :lag(0, 1ms * ms)
    })

    wait(8ms * gap)
    happen(:wind(100))
  }

  happen(:lag(0, 0s))
  wait(max(heard_again - Clock.monotonic(), longest_lag))
}

test "however players are found, and whatever the soundtrack does, 2 s of playing has them lit" (
  film: Film,
  delays_ms: [DelayMs; players],
  errors: [Error; players],
  moves: Moves,
) {
  set_time_limit(120s)
  reel = Reel { name: "film", start_ms: 0, first: 10, last: 99_999 }
  show = Show { rate: film.rate, reels: [reel], delays_ms }
  with_show(show, except: [:shown_close, :shown_after_starting], _ => {
    for player in 1..=players {
      happen(:slip(player, reel.first + errors[player - 1]))
      meddle(player, "play")
    }

    make_moves(moves)
    happen(:play)
    wait(2s)
    expect throughout(1s, is_all_lit)
  })
}

test "2 s after anything that the soundtrack does, players are as after a skip to that place" (
  film: Film,
  delays_ms: [DelayMs; players],
  from: u8,
  moves: Moves,
) {
  set_time_limit(120s)
  show = Show { ..short_clips(film), delays_ms, from: 125ms * from }
  with_show(show, except: Rule.all, _ => {
    wait(1s)
    make_moves(moves)
    wait(2s)
    expect throughout(1s, () => show.has_settled())
    happen(:play)
    wait(2s)
    expect throughout(3s, () => show.has_settled() and is_dark_outside_clips())
  })
}
