// What a test puts on. This is the tests' own idea of a show, and shares no code with the keeper's.
import ../rehearsal/devices { Motion }
import ./inputs { DelayMs }

pub const players = 3

pub data Reel { name: Text, start_ms: Int, first: Int, last: Int }

// `Show {}` is one film from its beginning, with prompt players and the keeper's own defaults.
pub data Show {
  rate: F64 = 30.0,
  reels: List<Reel> = [],  // With none, there's no running order.
  delays_ms: [DelayMs; players] = [0, 0, 0],
  allowed_frames: Int = 2,
  jump_frames: Int = 6,
  log: Text? = none,
  from: Duration = 0s,  // Where the soundtrack is playing as the keeper starts.
  seek_times: List<Duration> = [80ms, 80ms, 80ms],
  start_times: List<Duration> = [0s, 0s, 0s],  // How long each player takes to move after `play`.
  says: Motion = :playing,                     // What they answer until then.
}

pub const uneven_seeks = Show { seek_times: [150ms, 250ms, 350ms] }
pub const uneven_starts: List<Duration> = [0s, 130ms, 500ms]

// The trailer is on from 8 s to 12 s, and the main film from 20 s to 40 s.
pub const evening = Show {
  reels: [
    Reel { name: "trailer", start_ms: 8000, first: 300, last: 419 },
    Reel { name: "main", start_ms: 20_000, first: 1000, last: 1599 },
  ],
}

// The opening lasts a minute, and so does the gap after it.
pub const opening_and_main = Show {
  reels: [
    Reel { name: "opening", start_ms: 0, first: 0, last: 1799 },
    Reel { name: "main", start_ms: 120_000, first: 5000, last: 5999 },
  ],
}

// A default is left off the command line, so that the keeper's own is tested.
pub fn Show.options(self) -> Text {
  var line = "--fps {@rate}"
  if not @reels.is_empty() { line.add(" --clips show.txt") }
  if @allowed_frames != 2 { line.add(" --allowed-frames {@allowed_frames}") }
  if @jump_frames != 6 { line.add(" --jump-frames {@jump_frames}") }
  if @log is some(name) { line.add(" --log {name}") }
  for index, ms in @delays_ms {
    if ms > 0 { line.add(" --delay {index + 1}={ms}") }
  }

  line
}

pub fn Show.file(self) -> Text {
  @reels
    .map(reel => {
      seconds = (reel.start_ms / 1000 % 60).zero_pad(2)
      start = "{reel.start_ms / 60_000}:{seconds}.{(reel.start_ms % 1000).zero_pad(3)}"
      "{reel.name} {start} {reel.first} {reel.last}\n"
    })
    .join("")
}

pub fn Show.has_frame(self, frame: Int) -> Bool {
  if @reels.is_empty() { frame >= 0 } else { @reels.any(reel => reel.first <= frame <= reel.last) }
}

// It's none in a gap.
pub fn Show.right_frame(self, position: Duration) -> Int? {
  if @reels.is_empty() { return @frames_in(position) }
  for reel in @reels {
    frame = reel.first + @frames_in(position - 1ms * reel.start_ms)
    if reel.first <= frame <= reel.last { return frame }
  }

  none
}

fn Show.frames_in(self, time: Duration) -> Int {
  // It divides last, since 2.28 * 25 falls just short of 57 in floating point.
  (F64(time.micros()) * @rate / 1_000_000.0).floor().to_int() else panic("a show is finite")
}

// How far a player at this frame is from its own right frame, or none if it has no business being
// lit.
pub fn Show.frames_off(
  self,
  player: Int,
  frame: Int,
  position: Duration,
  is_playing: Bool,
) -> Int? {
  if @right_frame(position) is none { return none }
  later = if is_playing { position + 1ms * @delays_ms[player - 1] } else { position }
  (frame - try @right_frame(later)).abs()
}
