// The lines that the keeper exchanges with the soundtrack and the players. README.md lists them.
import ./soundtrack { Reading }
import ./timing { Exchange }

// In thousandths of the normal speed. A change of 3% is too slight for an audience to see.
pub type Speed = Int where 970 <= it <= 1030

pub const normal_speed: Speed = 1000

// What a player can be told to do. There's nothing like it for the soundtrack, which is only asked.
pub type Order =
  | dark
  | show
  | seek(Int)  // Stop, go to this frame, and hold it.
  | play
  | speed(Speed)

pub type Motion = playing | paused | seeking

// A player's answer to the question with this number.
pub data Report { question: u64, frame: u32, motion: Motion, is_lit: Bool }

pub fn question_line(number: u64) -> Text { "where {number}\n" }

pub table order_line(order: Order) -> Text {
  :dark         => "dark\n"
  :show         => "show\n"
  :seek(frame)  => "seek {frame}\n"
  :play         => "play\n"
  :speed(speed) => "speed {speed}\n"
}

pub fn parse_report(line: [u8]) -> Report? {
  // The soundtrack's reply is never taken for a player's, which would get it orders.
  claim if result is not none {
    line.utf8() is some(text) and text.words().list()[0] == "player"
  }

  ["player", question, frame, motion, picture] = (try line.utf8()).words().list() else return none
  if picture is not "lit" | "dark" { return none }
  Report {
    question: try question.to_u64(),
    frame: try u32.of(try frame.to_u64()),
    motion: try Motion.from_name(motion),
    is_lit: picture == "lit",
  }
}

// Returns none unless the line is the soundtrack's answer to this very question.
pub fn parse_reading(line: [u8], question: u64, exchange: Exchange) -> Reading? {
  ["sound", number, position, motion, skips] = (try line.utf8()).words().list() else return none
  if number.to_u64() != question or motion is not "playing" | "paused" { return none }
  Reading {
    exchange,
    position_ms: try u32.of(try position.to_u64()),
    is_playing: motion == "playing",
    skips: try skips.to_u64(),
  }
}
