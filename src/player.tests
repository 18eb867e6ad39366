// At 25 frames a second, a frame lasts 40 ms. The soundtrack plays from 0 as the clock starts.
import ./helpers { at, between, paused, playing, usual_limits }
import ./protocol { Motion }
import ./running_order { parse }
import ./timing { FrameRate }

fn dark_player() -> Player {
  var player = Player.new(usual_limits)
  _ = player.follow(playing(0, 0), at(0))
  player
}

fn lit_player() -> Player {
  var player = dark_player()
  expect player.poll(10, 0) == [:show]
  player
}

// Asks at this time, and hears the reply a round trip later.
fn Player.exchange(edit self, ms: Int, frame: u32, motion: Motion, round_trip: Int = 0) {
  question = @ask(at(ms)) else panic("a question is due")
  @hear(Report { question, frame, motion, is_lit: @is_lit }, at(ms + round_trip))
}

// An exchange, and then a reading of the playing soundtrack.
fn Player.poll(
  edit self,
  ms: Int,
  frame: u32,
  motion: Motion = :playing,
  round_trip: Int = 0,
) -> List<Order> {
  @exchange(ms, frame, motion, round_trip)
  @follow(playing(ms + round_trip, ms + round_trip), at(ms + round_trip)).orders
}

test "nothing is asked until the soundtrack has been heard" {
  var player = Player.new(usual_limits)
  expect player.ask(at(0)) is none
}

test "a dark player jumps for a small error, unless a nudge would be quicker" {
  var player = dark_player(), slow = dark_player()
  expect player.poll(1010, each(u32(23), 27)) == [:seek(38)]

  slow.pace.time_seek(2s)
  expect slow.poll(1010, 27) == [:speed(980)]
}

test "a dark player whose jump missed is nudged, and shown only within the allowed frames" {
  var player = dark_player()
  player.attempt.note_start(was_on_time: false)
  expect player.poll(1010, 28) == [:speed(970)]
  expect player.poll(2010, 52) == [:speed(980)]  // It may really be 2.9 frames ahead.
  expect player.poll(2410, 61) == [:show, :speed(990)]
  expect player.poll(3010, 75) == [:speed(1000)]
}

test "a reply that's too slow to tell doesn't show a player" {
  var player = dark_player()
  expect not player.poll(1010, 30, round_trip: 400).has(:show)
  expect player.poll(2010, 50) == [:show]
}

test "a lit player stays lit while a small error is nudged away" {
  var player = lit_player()
  expect player.poll(1010, 19) == [:speed(1030)]
  expect player.poll(2010, 45) == [:speed(1030)]
  expect player.poll(3010, 75) == [:speed(1000)]
}

test "a large error gets a blackout, a jump ahead and a timed restart" {
  var player = lit_player()
  expect player.poll(810, 19) == [:speed(1010)]
  expect player.poll(1010, 18) == [:dark, :speed(1000), :seek(38)]
  expect player.poll(1130, 18, :seeking) == [] and player.restart_time() is none

  // Frame 38 starts at 1520 ms, and the order takes 15 ms to arrive.
  expect player.poll(1250, 38, :paused, round_trip: 30) == []
  expect player.restart_if_due(at(1504)) == []
  expect player.restart_if_due(at(1505)) == [:play]
  expect player.poll(1530, 38) == []  // It's on the right frame, but hasn't been seen to move.
  expect player.poll(1570, 39) == [:show]
}

test "a reply from before the restart isn't taken for a stall" {
  var player = dark_player()
  expect player.poll(1010, 0, :paused) == [:seek(38)]
  expect player.poll(1130, 38, :paused) == []
  player.exchange(1510, 38, :paused)
  expect player.restart_if_due(at(1520)) == [:play]
  expect player.follow(playing(1530, 1530), at(1530)) == Step {}
}

test "a player that seeks too slowly is sent further ahead" {
  var player = dark_player()
  expect player.poll(1010, 0, :paused) == [:seek(38)]
  expect player.poll(2880, 0, :seeking) == []
  expect player.poll(3010, 38, :paused) == [:seek(151)]
  expect player.poll(5010, 151, :paused) == []
  expect player.restart_time() == at(6040)
}

test "a player that lands on the wrong frame jumps again" {
  var player = dark_player()
  expect player.poll(1010, 0, :paused) == [:seek(38)]
  expect player.poll(1130, 30, :paused) == [:seek(41)]
}

test "a lit player that stalls in a seek goes dark" {
  var player = lit_player()
  expect player.poll(110, 1, :seeking) == []
  expect player.poll(410, 1, :seeking) == [:dark]
}

test "a pause holds the picture on the soundtrack's frame, and a resume plays on" {
  var player = lit_player()
  expect player.poll(1010, 26) == [:speed(990)]
  expect player.follow(paused(1030, 1025), at(1030)).orders == [:speed(1000), :seek(25)]

  player.exchange(1040, 25, :paused)
  expect player.follow(paused(1050, 1025), at(1050)).orders == []
  expect player.follow(playing(9000, 1030), at(9000)).orders == [:play]
  expect player.is_lit
}

test "a reply from before a pause or a resume isn't taken for a player that disobeyed" {
  var player = lit_player()
  player.exchange(1010, 25, :playing)
  expect player.follow(paused(1030, 1025), at(1030)).orders == [:seek(25)]
  expect player.follow(paused(1050, 1025), at(1050)) == Step {}

  player.exchange(1060, 25, :paused)
  expect player.follow(playing(1070, 1030), at(1070)).orders == [:play]
  expect player.follow(playing(1090, 1050), at(1090)) == Step {}
}

test "during a pause a small error is stepped away, and a large one is blacked out first" {
  var player = lit_player()
  _ = player.follow(paused(1030, 1025), at(1030))
  player.exchange(1040, 31, :paused)
  expect player.follow(paused(1050, 1025), at(1050)).orders == [:seek(25)]
  player.exchange(1200, 32, :paused)
  expect player.follow(paused(1210, 1025), at(1210)).orders == [:dark, :seek(25)]
}

test "a pause calls off a timed restart" {
  var player = dark_player()
  expect player.poll(1010, 0, :paused) == [:seek(38)]
  expect player.poll(1130, 38, :paused) == []
  expect player.follow(paused(1200, 1200), at(1200)).orders == [:seek(30)]
  expect player.restart_if_due(at(2000)) == []

  player.exchange(2000, 30, :paused)
  expect player.follow(paused(2010, 1200), at(2010)).orders == [:show]
}

// It's waiting at frame 38, for a restart at 1520 ms.
fn cued_player() -> Player {
  var player = dark_player()
  expect player.poll(1010, 0, :paused) == [:seek(38)]
  expect player.poll(1130, 38, :paused) == []
  player
}

fn restarted_player() -> Player {
  var player = cued_player()
  expect player.restart_if_due(at(1520)) == [:play]
  player
}

test "a player that starts late jumps again, and is told to play that much earlier" {
  var player = restarted_player()
  expect player.poll(1530, 38, each(Motion.all)) == []
  expect player.next_due() <= at(1530)

  // It has played for 40 to 80 ms, so it held its frame for about 160. That's only a small error.
  expect player.poll(1740, 39) == [:seek(57)]
  expect player.poll(1860, 57, :paused) == []
  expect player.restart_if_due(at(2119)) == [] and player.restart_if_due(at(2120)) == [:play]
  expect player.poll(2270, 57) == []
  expect player.poll(2330, 58) == [:show]
}

test "a start that misses by a little is redone once for each jump, and then nudged" {
  var player = restarted_player()
  expect player.poll(1740, 39) == [:seek(57)]
  expect player.poll(1860, 57, :paused) == [] and player.restart_if_due(at(2120)) == [:play]
  expect player.poll(2180, 58) == [:speed(970)]  // This time it was prompt.

  expect player.follow(playing(3000, 3000, skips: 1), at(3000)).orders == [:speed(1000), :seek(88)]
  player.exchange(3100, 88, :paused)
  expect player.follow(playing(3100, 3100, skips: 1), at(3100)).orders == []
  expect player.restart_if_due(at(3520)) == [:play]
  player.exchange(3740, 89, :playing)
  expect player.follow(playing(3740, 3740, skips: 1), at(3740)).orders == [:seek(107)]
}

test "a jump that misses by a little is made again if it was the soundtrack that moved" {
  var player = restarted_player()
  player.exchange(1570, 39, :playing)
  expect player.follow(playing(1570, 1690), at(1570)).orders == [:seek(55)]
}

test "a jump that misses by a little is nudged if its start couldn't be timed" {
  var player = restarted_player()
  _ = player.poll(1520, 38, round_trip: 220)
  expect player.poll(1790, 39) == [:speed(1030)]
}

test "a player that never starts jumps again, once it has had its time" {
  var player = restarted_player()
  motion = each(Motion.all)
  expect player.poll(2160, 38, motion) == []
  expect player.poll(2161, 38, motion) == [:seek(67)]
}

test "a start isn't timed by a prompt player's rounding, a slow reply or one from before a skip" {
  var prompt = restarted_player(), slow = restarted_player(), skipped = restarted_player()
  expect prompt.poll(each(1561, 1599), 39) == [:show]

  _ = slow.poll(1520, 38, round_trip: 240)
  _ = slow.poll(1780, 39)

  skipped.exchange(1740, 39, :playing)
  _ = skipped.follow(playing(1750, 60_000, skips: 1), at(1750))
  expect [prompt, slow, skipped].all(player => player.pace.start_delay == 0s)
}

test "a player that's starting stays dark, even across a loss of the soundtrack" {
  var player = restarted_player()
  expect player.lose_soundtrack() == [] and player.follow(playing(1525, 1525), at(1525)) == Step {}
  expect player.poll(1530, 38) == []
  expect player.poll(1650, 41) == [:show]
}

test "after a resume, a dark player is shown only once it has moved" {
  var player = dark_player()
  expect player.follow(paused(20, 20), at(20)).orders == [:seek(0)]
  expect player.follow(playing(30, 30), at(30)).orders == [:play]
  expect player.poll(35, 0) == []
  expect player.poll(150, 3) == [:show]
}

test "after a resume, a lit player has its time to start from the end of its seek, and no more" {
  var player = Player.new(Limits { ..usual_limits, jump_frames: 100 })
  _ = player.follow(playing(0, 0), at(0))
  expect player.poll(10, 0) == [:show]
  expect player.follow(paused(20, 20), at(20)).orders == [:seek(0)]
  expect player.follow(playing(30, 30), at(30)).orders == [:play]
  expect player.poll(300, 0, :seeking) == []
  expect player.poll(940, 0, :paused) == []
  expect player.poll(1060, 0, :paused) == [:dark, :seek(40)]
}

test "a skip calls off a timed restart, counted or not, and so does losing the soundtrack" {
  var skipped = cued_player(), lost = cued_player()
  expect skipped.follow(playing(1200, 60_000, skips: each(0, 1)), at(1200)).orders == [:seek(1513)]
  expect skipped.restart_if_due(at(9000)) == []

  expect lost.lose_soundtrack() == []
  expect lost.follow(playing(1500, 60_000), at(1500)) == Step {}
  expect lost.restart_if_due(at(9000)) == []
}

test "a restart is due on time, between two questions and by a slow soundtrack" {
  var player = cued_player()
  _ = player.ask(at(1400))
  expect player.next_due() == at(1520)

  // The best guess is that the soundtrack looked halfway through, at 1440 ms.
  _ = player.follow(Reading { ..playing(0, 1440), exchange: between(1400, 1480) }, at(1480))
  expect player.next_due() == at(1520)
}

test "a skip blacks out at once, and jumps ahead of the new place or holds on it" {
  var first = lit_player(), second = lit_player()
  expect first.follow(playing(30, 60_000, skips: 1), at(30)).orders == [:dark, :seek(1513)]
  expect second.follow(paused(30, 60_000, skips: 1), at(30)).orders == [:dark, :seek(1500)]
}

test "the reply to a question from before a skip does nothing, whenever it comes" {
  var player = lit_player()
  is_late = each(false, true)
  question = player.ask(at(110)) else panic("a question is due")
  report = Report { question, frame: each(2, 1501, 1513), motion: each(Motion.all), is_lit: true }
  if not is_late { player.hear(report, at(115)) }
  expect player.follow(playing(120, 60_000, skips: 1), at(120))
    == Step { orders: [:dark, :seek(1513)] }

  expect player.ask(at(120)) == question + 1
  if is_late { player.hear(report, at(130)) }
  expect player.follow(playing(140, 60_020, skips: 1), at(140)) == Step {}
  expect player.restart_time() is none
}

test "without the soundtrack a player runs on, and old replies aren't used when it's back" {
  var player = lit_player()
  expect player.poll(1010, 26) == [:speed(990)]
  player.exchange(1130, 28, :playing)
  expect player.lose_soundtrack() == [:speed(1000)] and player.is_lit
  expect player.follow(playing(5000, 60_000), at(5000)) == Step {}
}

// Its projector takes 130 ms, which is 3.25 frames.
fn delayed_player() -> Player {
  var player = Player.new(Limits { ..usual_limits, delay: 130ms })
  _ = player.follow(playing(0, 0), at(0))
  player
}

test "a player with a delay is shown and nudged by its own right frame" {
  var player = delayed_player()
  player.attempt.note_start(was_on_time: false)
  expect player.poll(1000, 25) == [:speed(1030)]  // This is the soundtrack's own frame.
  expect player.poll(2000, 53) == [:show, :speed(1000)]
  expect player.poll(3000, 84) == [:speed(970)]
  expect player.poll(4000, 96) == [:dark, :speed(1000), :seek(116)]
}

test "a player with a delay jumps that much further, and is restarted that much earlier" {
  var player = delayed_player()
  expect player.poll(1010, 0, :paused) == [:seek(42)]

  // Frame 42 starts at 1680 ms.
  expect player.poll(1130, 42, :paused) == []
  expect player.restart_if_due(at(1549)) == [] and player.restart_if_due(at(1550)) == [:play]
  expect player.poll(1600, 43) == [:show] and player.pace.start_delay == 0s
}

test "a delay doesn't count in a pause, and is made up after the resume" {
  var player = delayed_player()
  expect player.poll(1000, 28) == [:show]
  expect player.follow(paused(1020, 1010), at(1020)).orders == [:seek(25)]

  player.exchange(1200, 25, :paused)
  step = player.follow(paused(1210, 1010), at(1210))
  expect step.orders == [] and step.measurement?.drift == drift.Drift { least: 0, most: 0 }

  expect player.follow(playing(2000, 1010), at(2000)).orders == [:play]
  player.exchange(2080, 27, :playing)
  expect player.follow(playing(2080, 1090), at(2080)).orders == [:speed(1030)]
}

// Anything that a device could say, however little sense it makes.
type News =
  | reply(frame: u32, Motion)
  | reading(position_ms: u32, is_playing: Bool, skips: u8)
  | steady  // The soundtrack has gone on as it was.
  | lost

// A panic in one player's task would end the keeper for all of them.
test "no replies make a player panic, or change its picture or speed without an order" (
  rate: FrameRate,
  story: List<(News, u16)>,
) {
  var player = Player.new(Limits { ..usual_limits, rate })
  var ms = 0, is_lit = false, speed = 1000
  for (news, gap) in story {
    _ = player.ask(at(ms))
    ms += gap
    orders =
      player.take_in(news, ms) + player.end_clip_if_due(at(ms)) + player.restart_if_due(at(ms))
    for order in orders {
      if order is :show | :dark { is_lit = order is :show }
      if order is :speed(given) { speed = given }
    }

    expect player.is_lit == is_lit and player.speed == speed
    _ = player.next_due()
  }
}

fn Player.take_in(edit self, news: News, ms: Int) -> List<Order> {
  match news {
    :reply(frame, motion) => {
      @hear(Report { question: @questions.count, frame, motion, is_lit: @is_lit }, at(ms))
      []
    }
    :reading(position_ms, is_playing, skips) => {
      @follow(Reading { ..playing(ms, position_ms, skips), is_playing }, at(ms)).orders
    }
    :steady => {
      before = @sound else return []
      position_ms = u32.wrap(before.earliest_at(at(ms)).ms())
      @follow(Reading { ..before, exchange: between(ms, ms), position_ms }, at(ms)).orders
    }
    :lost => @lose_soundtrack()
  }
}

// The first clip is on from 4 s to 8 s, and the second from 20 s to 24 s.
fn player_with_clips(sound: Reading) -> Player {
  running_order = parse("a 0:04 100 199\nb 0:20 500 599", 25) catch e { panic("{e}") }
  var player = Player.new(usual_limits, running_order: running_order)
  expect player.follow(sound, sound.exchange.answered) == Step {}
  player
}

test "a player that's close isn't shown at a frame outside its clip, or as the clip ends" {
  (position, frame) = each((4000, u32(99)), (7960, u32(200)))
  var held = player_with_clips(paused(0, position))
  held.exchange(10, frame, :paused)
  expect held.follow(paused(20, position), at(20)).orders is [:seek(100 | 199)]

  var early = player_with_clips(playing(7800, 7800)), late = player_with_clips(playing(7800, 7800))
  expect early.poll(7900, 197) == [:show] and late.poll(7950, 198) == []
}

test "a lit player that's found past its last frame goes dark, though the error is small" {
  var player = player_with_clips(paused(0, 7960))
  player.exchange(10, 199, :paused)
  expect player.follow(paused(20, 7960), at(20)).orders == [:show]
  player.exchange(200, 200, :paused)
  expect player.follow(paused(210, 7960), at(210)).orders == [:dark, :seek(199)]
}

test "a player that can't reach its frame is sent once more, and then left alone" {
  var player = player_with_clips(playing(10_000, 10_000))
  motion = each(Motion.paused, :playing)
  expect player.poll(10_010, 200, motion) == [:seek(500)]
  expect player.poll(10_200, 450, motion) == [:seek(500)]
  expect player.poll(10_400, 450, motion) == [] and player.poll(10_600, 450, motion) == []
  expect not player.is_ready()
}

// It has been told to play at 10,010 ms, while it waits for the second clip.
fn player_on_trial() -> Player {
  var player = player_with_clips(playing(10_000, 10_000))
  expect player.poll(10_010, 500, :paused) == [:play] and not player.is_ready()
  player
}

test "a trial run sets how early a waiting player is told to play" {
  var player = player_on_trial()
  expect player.poll(10_340, 500) == []

  // It reached its second frame at about 10,350 ms, so it held the first for 300.
  expect player.poll(10_360, 501) == [:seek(500)]
  expect player.poll(10_500, 500, :paused) == [] and player.is_ready()
  expect player.restart_if_due(at(19_699)) == [] and player.restart_if_due(at(19_700)) == [:play]
}

test "a trial run isn't timed by a slow reply, and one that fails isn't repeated" {
  var player = player_on_trial()
  expect player.poll(10_400, 504, round_trip: 200) == []
  expect player.poll(10_700, 512, round_trip: 200) == [:seek(500)]
  expect player.poll(11_000, 500, :paused) == [] and player.restart_time() == at(20_000)
}

test "with clips too, no replies make a player panic, or send it to a frame that's in none" (
  rate: FrameRate,
  delay_ms: u8,
  story: List<(News, u8)>,
) {
  running_order = parse("a 0:00.1 0 0\nb 0:01.1 2 3\nc 0:04 9 4294967295", rate) catch e {
    panic("{e}")
  }

  delay = each(0s, 1ms * (delay_ms % 201))
  limits = Limits { ..usual_limits, rate, delay }
  var player = Player.new(limits, running_order: running_order), ms = 0
  for (news, gap) in story {
    _ = player.ask(at(ms))
    ms += 4 * Int(gap)
    orders =
      player.take_in(news, ms) + player.end_clip_if_due(at(ms)) + player.restart_if_due(at(ms))
    expect orders.all(sent => sent is not :seek(_) or sent is :seek(0 | 2 | 3 | 9..=4294967295))
    _ = player.next_due()
  }
}

test "after a trial run, a start is redone only for a miss that's certain" {
  var player = player_on_trial()
  expect player.poll(10_340, 500) == [] and player.poll(10_360, 501) == [:seek(500)]
  expect player.poll(10_500, 500, :paused) == [] and player.restart_if_due(at(19_700)) == [:play]

  var late = copy player
  expect late.poll(20_130, 501) is [:seek(_)]

  // This is one frame behind, or two.
  expect player.poll(20_110, 501, round_trip: 15) == [:speed(1010)]
  expect player.poll(20_250, 505) is [:show, ..]
}

test "a player that's blacked out early jumps back, if it would be seen for a second" {
  (position, orders) = each((6400, [Order.dark, :seek(173)]), (6600, [Order.dark, :seek(500)]))
  var player = player_with_clips(playing(7800, 7800))
  expect player.poll(7810, 195) == [:show] and player.lose_soundtrack() == []
  expect player.follow(playing(7930, position), at(7930)) == Step {}
  expect player.end_clip_if_due(at(7930)) == orders
}

test "a player that was told to play goes back to wait if its clip doesn't begin" {
  var player = player_with_clips(playing(19_000, 19_000))
  expect player.poll(19_010, 500, :paused) == []
  _ = player.follow(playing(19_990, 19_990), at(19_990))
  expect player.restart_if_due(at(20_000)) == [:play]

  // The soundtrack is rewound at its normal speed.
  for ms in 20_100..=21_100 by 100 {
    player.exchange(ms, u32(500 + (ms - 20_000) / 40), :playing)
    orders = player.follow(playing(ms, 40_000 - ms), at(ms)).orders
    expect orders == if ms <= 21_000 { [] } else { [:seek(500)] }
  }
}

test "a slow first reply after a seek doesn't time the restart, but the next reply does" {
  var player = dark_player()
  expect player.poll(1010, 0, :paused) == [:seek(38)]
  expect player.poll(1110, 38, :paused, round_trip: 200) == [] and player.restart_time() is none
  expect player.poll(1310, 38, :paused, round_trip: 60) == [] and player.restart_time() == at(1490)
}
