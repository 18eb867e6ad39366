import ./helpers { between, paused, playing }

test order_line {
  :dark       => "dark\n"
  :show       => "show\n"
  :seek(1500) => "seek 1500\n"
  :play       => "play\n"
  :speed(990) => "speed 990\n"
}

test "a player's reply is read" {
  expect parse_report("player 7 1500 seeking dark")
    == Report { question: 7, frame: 1500, motion: :seeking, is_lit: false }
  expect parse_report("player 0 4294967295 playing lit")?.frame == 4_294_967_295
}

test "anything else from a player is refused" {
  line = each(
    "",
    "player 7 1500 playing",
    "player 7 1500 playing now",
    "player 7 1500 playing lit now",
    "player 7 -1 playing lit",
    "player 7 4294967296 playing lit",
    "player 7 1500 rewinding lit",
    "sound 7 1500 playing 0",
    "sound 7 1500 playing lit",
  )
  expect parse_report(line) is none
}

test "the soundtrack's reply is read" {
  expect parse_reading("sound 7 1500 playing 2", 7, between(5, 5)) == playing(5, 1500, skips: 2)
  expect parse_reading("sound 7 0 paused 0", 7, between(5, 5)) == paused(5, 0)
}

test "anything else from the soundtrack is refused, and so is the answer to another question" {
  line = each(
    "sound 6 1500 playing 2",
    "sound 7 1500 playing",
    "sound 7 1.5 playing 2",
    "sound 7 4294967296 playing 2",
    "sound 7 1500 seeking 2",
    "player 7 1500 playing lit",
    "player 7 1500 playing 2",
  )
  expect parse_reading(line, 7, between(5, 5)) is none
}

test "a report reads back as it was written" (report: Report) {
  picture = if report.is_lit { "lit" } else { "dark" }
  line = "player {report.question} {report.frame} {report.motion.name} {picture}"
  expect parse_report(line) == report
}

test "a reading reads back as it was written" (
  question: u64,
  position_ms: u32,
  is_playing: Bool,
  skips: u64,
) {
  motion = if is_playing { "playing" } else { "paused" }
  exchange = between(5, 9)
  expect parse_reading("sound {question} {position_ms} {motion} {skips}", question, exchange)
    == Reading { exchange, position_ms, is_playing, skips }
}
