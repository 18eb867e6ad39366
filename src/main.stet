// dome-keeper --soundtrack HOST:PORT --player HOST:PORT... --fps RATE
import cli
import settings
import sockets
import tasks
import ./correction { Limits }
import ./keeper
import ./notices { Board, Notices }
import ./timing { FrameRate }

const stop_time = 5s

// Holds a planetarium's video players in step with the soundtrack, until it's stopped.
data Options {
  soundtrack: settings.Peer,  // the sound system
  players: Players,           // a video player: give this once for each
  fps: FrameRate,             // the film's frames a second, such as 30 or 29.97
  allowed_frames: u16 = 2,    // show a player once it's within this many frames
  jump_frames: u16 = 6,       // black out and jump a player that's off by more than this
} where allowed_frames <= jump_frames, "--allowed-frames is above --jump-frames"

Options is cli.Cli { players as "--player HOST:PORT", fps as "--fps RATE" }

type Players = List<settings.Peer> where it.size > 0

fn main() -> u8 {
  options = cli.read<Options>("dome-keeper") catch e { return cli.report(e) }
  limits = Limits {
    rate: options.fps,
    allowed_frames: options.allowed_frames,
    jump_frames: options.jump_frames,
  }

  _ = sockets.until_signal([:int, :term, :hup], stop_time, () => {
    with Notices = Board.new() {
      tasks.all(
        () => keeper.run(options.soundtrack, options.players, limits),
        notices.print_until_canceled,
      )
    }
  })

  0
}
