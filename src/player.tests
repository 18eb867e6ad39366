// At 25 frames a second, a frame lasts 40 ms. The soundtrack plays from 0 as the clock starts.
import ./helpers { at, paused, playing }
import ./protocol { Motion }

fn dark_player() -> Player {
  var player = Player.new(Limits { rate: 25, allowed_frames: 2, jump_frames: 6 })
  _ = player.follow(playing(0, 0), at(0))
  player
}

fn lit_player() -> Player {
  var player = dark_player()
  expect player.poll(10, 0) == [:show]
  player
}

// Asks at this time, and hears the reply after the delay.
fn Player.exchange(edit self, ms: Int, frame: u32, motion: Motion, delay: Int = 0) {
  question = @ask(at(ms)) else panic("a question is due")
  @hear(Report { question, frame, motion }, at(ms + delay))
}

// An exchange, and then a reading of the playing soundtrack.
fn Player.poll(
  edit self,
  ms: Int,
  frame: u32,
  motion: Motion = :playing,
  delay: Int = 0,
) -> List<Order> {
  @exchange(ms, frame, motion, delay)
  @follow(playing(ms + delay, ms + delay), at(ms + delay)).orders
}

test "nothing is asked until the soundtrack has been heard" {
  var player = Player.new(Limits { rate: 25, allowed_frames: 2, jump_frames: 6 })
  expect player.ask(at(0)) is none
}

test "a dark player is nudged, and shown only once it's within the allowed frames" {
  var player = dark_player()
  expect player.poll(1010, 28) == [:speed(970)]
  expect player.poll(2010, 52) == [:show, :speed(980)]
  expect player.poll(3010, 75) == [:speed(1000)]
}

test "a reply that's too slow to tell doesn't show a player" {
  var player = dark_player()
  expect not player.poll(1010, 30, delay: 400).has(:show)
  expect player.poll(2010, 50) == [:show]
}

test "a lit player stays lit while a small error is nudged away" {
  var player = lit_player()
  expect player.poll(1010, 19) == [:speed(1030)]
  expect player.poll(2010, 45) == []
  expect player.poll(3010, 75) == [:speed(1000)]
}

test "a large error gets a blackout, a jump ahead and a timed restart" {
  var player = lit_player()
  expect player.poll(910, 21) == [:speed(1010)]
  expect player.poll(1010, 18) == [:dark, :speed(1000), :seek(38)]
  expect player.poll(1110, 18, :seeking) == [] and player.restart_time() is none

  // Frame 38 starts at 1520 ms, and the order takes 15 ms to arrive.
  expect player.poll(1210, 38, :paused, delay: 30) == []
  expect player.restart_if_due(at(1504)) == []
  expect player.restart_if_due(at(1505)) == [:play]
  expect player.poll(1530, 38) == [:show]
}

test "a reply from before the restart isn't taken for a stall" {
  var player = dark_player()
  expect player.poll(1010, 0, :paused) == [:seek(38)]
  expect player.poll(1110, 38, :paused) == []
  player.exchange(1510, 38, :paused)
  expect player.restart_if_due(at(1520)) == [:play]
  expect player.follow(playing(1530, 1530), at(1530)) == Step {}
}

test "a player that seeks too slowly is sent further ahead" {
  var player = dark_player()
  expect player.poll(1010, 0, :paused) == [:seek(38)]
  expect player.poll(3010, 38, :paused) == [:seek(151)]
  expect player.poll(5010, 151, :paused) == []
  expect player.restart_time() == at(6040)
}

test "a player that lands on the wrong frame jumps again" {
  var player = dark_player()
  expect player.poll(1010, 0, :paused) == [:seek(38)]
  expect player.poll(1110, 30, :paused) == [:seek(41)]
}

test "a lit player that stalls in a seek goes dark" {
  var player = lit_player()
  expect player.poll(110, 1, :seeking) == []
  expect player.poll(410, 1, :seeking) == [:dark]
}
