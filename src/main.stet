// dome-keeper --soundtrack HOST:PORT --player HOST:PORT... --fps RATE
//   [--allowed-frames N] [--jump-frames N] [--delay PLAYER=MS]...
//   [--log FILE] [--clips FILE [--check]]
import cli
import io
import net
import settings
import sockets
import tasks
import ./backlog { Backlog }
import ./correction { Limits }
import ./delays { has_repeat }
import ./drift_log { Rows }
import ./keeper { Assignment }
import ./link { Link }
import ./notices { Board, Notices }
import ./player { Player }
import ./running_order { Refusal, RunningOrder }
import ./timing { FrameRate }

// The log gets 5 s for its last write, and there has to be time after that to report a failure.
const stop_time = 6s

// Holds a planetarium's video players in step with the soundtrack, until it's stopped.
data Options {
  soundtrack: settings.Peer,  // the sound system
  players: Players,  // a video player: give this once for each
  fps: FrameRate,  // the film's frames a second, such as 30 or 29.97
  allowed_frames: Frames = 2,  // show a player once it's within this many frames
  jump_frames: Frames = 6,  // black out and jump a player that's off by more than this
  delays: List<delays.Given>,  // a player's number, and how long its projector takes, as in 2=100
  log: cli.File?,  // the CSV file to add each player's drift to (default drift.csv)
  clips: cli.File?,  // the running order, with a line such as `trailer 1:30 0 899` for each clip
  check: Bool,  // list the clips and exit
}
  where allowed_frames <= jump_frames, "--allowed-frames is above --jump-frames",
    clips is not none or not check, "--check needs --clips",
    delays.all(given => 1 <= given.player <= players.size), "--delay names no such player",
    not has_repeat(delays), "--delay is given twice for one player"

Options is cli.Cli {
  players as "--player HOST:PORT", fps as "--fps RATE", delays as "--delay PLAYER=MS"
}

type Frames = u16 where it >= 1
type Players = List<settings.Peer> where it.size > 0

// Every player is judged by the rate and the limits on the command line.
claim before Player.follow(judged, _, _) {
  any cli.read<Options>(_, _, _, _, _) returned options {
    judged.limits.rate == options.fps
      and judged.limits.allowed_frames == options.allowed_frames
      and judged.limits.jump_frames == options.jump_frames
  }
}

// Each player's task gets the address and the delay that were given for its number.
claim before keeper.keep_player(assignment) {
  any cli.read<Options>(_, _, _, _, _) returned options {
    options.players.get(assignment.number - 1) == assignment.peer
      and assignment.limits.delay == delays.of_player(options.delays, assignment.number)
  }
}

claim never uses Player.follow except [keeper.keep_player]

// All that's sent to any device is covered by the claims of `run_session` and of Link.
claim never uses Net.write except [Link.ask, Link.order]
claim never uses Net.write except [net.Conn.add]
claim never uses Link.order except [keeper.run_session]

// Two tasks that drove one player would undo each other's corrections.
fn repeated_address(peers: [settings.Peer]) -> Text? {
  var seen = Set<Text>()
  for peer in peers {
    address = "{peer.host}:{peer.port}".lower_ascii()
    if not seen.add(address) { return address }
  }

  none
}

fn read_running_order(file: cli.File, rate: FrameRate) -> RunningOrder {
  // Only a comment may hold more than ASCII, and its encoding doesn't matter.
  running_order.parse(io.read(file.path()).utf8_lossy(), rate)
}

fn Options.assignment(self, number: Int, running_order: RunningOrder) -> Assignment {
  limits = Limits {
    rate: @fps,
    allowed_frames: @allowed_frames,
    jump_frames: @jump_frames,
    delay: delays.of_player(@delays, number),
  }

  Assignment { number, peer: @players[number - 1], limits, running_order }
}

// Runs until it's canceled, and returns the number of rows that the log is missing.
fn run(options: Options, running_order: RunningOrder) -> Int {
  assignments =
    List.filled_by(options.players.size, index => options.assignment(index + 1, running_order))
  with Notices = Board.new(), Rows = Backlog {} {
    (lost_rows, _, _) = tasks.all(
      () => drift_log.write_until_canceled(options.log?.path() else "drift.csv"),
      () => keeper.run(options.soundtrack, running_order, options.fps, assignments),
      notices.print_until_canceled,
    )
    lost_rows
  }
}

fn main() -> u8 {
  options = cli.read<Options>("dome-keeper") catch e { return cli.report(e) }
  if repeated_address([options.soundtrack] + options.players) is some(address) {
    return cli.report(cli.invalid("dome-keeper", "{address} is given twice"))
  }

  var running_order = RunningOrder.whole_film()
  if options.clips is some(file) {
    running_order = read_running_order(file, options.fps) catch failure {
      return match failure {
        io.Error(cause) => io.report(2, "dome-keeper: {cause}")
        Refusal(:no_clips) => io.report(2, "dome-keeper: {file}: it has no clips")
        Refusal(:wrong_line(number, mistake)) =>
          io.report(2, "dome-keeper: {file}: line {number}: {mistake.message}")
      }
    }
  }

  if options.check {
    io.write_stdout(running_order.listing(options.fps)) catch e {
      return io.report(1, "dome-keeper: {e}")
    }

    return 0
  }

  (lost_rows, _) =
    sockets.until_signal([:int, :term, :hup], stop_time, () => run(options, running_order))
  if lost_rows > 0 {
    return io.report(1, "dome-keeper: rows missing from the log: {lost_rows}")
  }

  0
}
