// A stand-in for a planetarium, to try the keeper on. It takes commands on standard input.
import cli
import io
import net
import tasks
import time
import ./dome { Dome, Event }
import ./stage { Stage }

const commands = "pause, play, skip TIME, slip PLAYER FRAMES, crash PLAYER, hang PLAYER TIME, lag PLAYER TIME, look"

// Plays a pretend soundtrack and pretend players until its input ends.
data Options {
  port: net.Port = 7000,  // the soundtrack's port, which the players' ports follow
  players: Players = 3,
  fps: Rate = 30.0,  // frames a second
}

Options is cli.Cli

type Players = Int where 1 <= it <= 1000
type Rate = F64 where 1.0 <= it <= 1000.0

fn parse_event(line: Str) -> Event? {
  match line.words().list() {
    ["pause"] => :pause
    ["play"] => :play
    ["skip", to] => :skip(try parse_time(to))
    ["slip", player, frames] => :slip(try player.to_int(), try i32.of(try frames.to_int()))
    ["crash", device] => :crash(try device.to_int())
    ["hang", device, length] => :hang(try device.to_int(), try parse_time(length))
    ["lag", device, length] => :lag(try device.to_int(), try parse_time(length))
    else => none
  }
}

fn parse_time(text: Str) -> Duration? {
  length = try time.parse_duration(text)
  if length >= 0s { length } else { none }
}

fn describe_dome() -> Text {
  var text = ""
  for index, picture in Stage.look(Clock.monotonic()) {
    lighting = if picture.is_lit { "lit" } else { "dark" }
    text.add("player {index + 1}: {lighting}, frames ahead: {picture.frames_ahead}\n")
  }

  tally = Stage.tally()
  text.add("blackouts: {tally.blackouts}, most frames off when shown: {tally.worst_reveal}, ")
  text + "orders to the soundtrack: {tally.orders_to_soundtrack}\n"
}

fn obey(line: Str) {
  if line.trim() == "look" { return io.write_stdout(describe_dome()) }
  if parse_event(line) is some(event) and Stage.apply(event, Clock.monotonic()) { return }
  io.write_stdout("try one of: {commands}\n")
}

fn rehearse(options: Options) {
  listeners = stage.listen(options.port, options.players)
  with Stage = Dome.new(options.players, options.fps, Clock.monotonic()) {
    tasks.cancel_when(
      () => io.each_stdin_line(line => obey(line.utf8_lossy())),
      () => stage.serve(listeners),
    )
  }
}

fn main() -> u8 {
  options = cli.read<Options>("rehearsal") catch e { return cli.report(e) }
  rehearse(options) catch e { return io.report(1, "rehearsal: {e}") }
  0
}
