// The projectors' delays, as the command line gives them.
import ./timing { ProjectorDelay }

// One use of `--delay`. Players are numbered from 1.
pub data Given { player: Int, delay: ProjectorDelay }

pub Given is Shown {
  fn text(self) -> Text { "{@player}={@delay.ms()}" }
}

pub Given is FromText {
  misfit = "must be a player's number, = and 0 to 200 milliseconds, as in 2=100"

  fn read(text: Str) -> Given? {
    (player, some(ms)) = text.cut('=') else return none
    Given {
      player: try player.parse_digits(10),
      delay: try ProjectorDelay.of(Duration.from_ms(try ms.parse_digits(10))),
    }
  }
}

pub fn has_repeat(delays: [Given]) -> Bool {
  Set.of(delays.map(given => given.player)).size < delays.size
}

pub fn of_player(delays: [Given], number: Int) -> ProjectorDelay {
  // It's one that was given for this player, and never another's.
  claim if delays.any(given => given.player == number) {
    delays.has(Given { player: number, delay: result })
  } else {
    result == 0s
  }

  delays.first_where(given => given.player == number)?.delay else 0s
}
