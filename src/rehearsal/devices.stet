// A pretend soundtrack and pretend players. They share no code with the keeper, so that its tests
// can judge it by where they really are.

pub type Soundtrack {
  pub readonly is_playing: Bool = true,
  pub readonly skips: Int = 0,
  percent: Int = 100,       // How fast it plays, which is negative in a rewind.
  position: Duration = 0s,  // Where it was at `since`.
  since: MonotonicTime,
}

pub fn Soundtrack.new(now: MonotonicTime) -> Soundtrack { Soundtrack { since: now } }

pub fn Soundtrack.position_at(self, now: MonotonicTime) -> Duration {
  if @is_playing { max(@position + (now - @since) * @percent / 100, 0s) } else { @position }
}

pub fn Soundtrack.set_playing(edit self, is_playing: Bool, now: MonotonicTime) {
  self = Soundtrack { ..self, is_playing, position: @position_at(now), since: now }
}

pub fn Soundtrack.skip_to(edit self, position: Duration, now: MonotonicTime) {
  self = Soundtrack { ..self, skips: @skips + 1, position, since: now }
}

// Neither of these is counted as a skip.
pub fn Soundtrack.wind(edit self, percent: Int, now: MonotonicTime) {
  self = Soundtrack { ..self, percent, position: @position_at(now), since: now }
}

pub fn Soundtrack.step(edit self, length: Duration, now: MonotonicTime) {
  self = Soundtrack { ..self, position: max(@position_at(now) + length, 0s), since: now }
}

// Returns none for a line that isn't a question.
pub fn Soundtrack.answer(self, line: Str, now: MonotonicTime) -> Text? {
  ["where", number] = line.words().list() else return none
  motion = if @is_playing { "playing" } else { "paused" }
  "sound {number} {@position_at(now).ms()} {motion} {@skips}\n"
}

pub type Motion = playing | paused | seeking

pub data Hardware {
  frames_per_second: F64,  // What it really plays at normal speed, which is a little off.
  seek_time: Duration,
  start_time: Duration = 0s,  // How long it holds its frame after `play`.
  says_while_starting: Motion = :playing,
  start_error: Int = 0,            // It slips this many frames at each start.
  is_deaf_in_seeks: Bool = false,  // It finishes each seek before it reads its next line.
}

pub type Projector {
  pub hardware: Hardware,
  pub readonly is_lit: Bool = false,
  pub readonly speed: Int = 1000,
  is_playing: Bool = false,
  frames: F64 = 0.0,  // Where it was at `since`, which is in the future during a seek.
  since: MonotonicTime,
  frame_before_seek: Int = 0,
  moves_at: MonotonicTime = MonotonicTime.distant_past(),
}

// It starts up dark, and paused on the first frame.
pub fn Projector.new(hardware: Hardware, now: MonotonicTime) -> Projector {
  Projector { hardware, since: now }
}

pub fn Projector.frame_at(self, now: MonotonicTime) -> Int {
  if now < @since { return @frame_before_seek }
  @frames_at(now).floor().to_int() else panic("a show is finite")
}

// Whether it has been told to play, and has yet to start.
pub fn Projector.is_starting(self, now: MonotonicTime) -> Bool { @is_playing and now < @moves_at }

// How long it will be before it reads a line.
pub fn Projector.deaf_for(self, now: MonotonicTime) -> Duration {
  if @hardware.is_deaf_in_seeks { max(@since - now, 0s) } else { 0s }
}

// Moves the picture by this many frames, as a hiccup in the decoder would.
pub fn Projector.slip(edit self, frames: Int, now: MonotonicTime) {
  @catch_up(now)
  @frames = max(@frames + F64(frames), 0.0)
}

// Carries out an order, or returns the reply to a question.
pub fn Projector.hear(edit self, line: Str, now: MonotonicTime) -> Text? {
  @catch_up(now)
  match line.words().list() {
    ["where", number] =>
      return "player {number} {@frame_at(now)} {@motion(now).name} {@picture()}\n"
    ["dark"] => @is_lit = false
    ["show"] => @is_lit = true
    ["play"] => @play()
    ["speed", speed] => @speed = try speed.to_int()
    ["seek", frame] => @seek(try frame.to_int(), now)
    else => {}
  }

  none
}

fn Projector.play(edit self) {
  if @is_playing { return }
  @moves_at = @since + @hardware.start_time
  @frames = max(@frames + F64(@hardware.start_error), 0.0)
  @is_playing = true
}

fn Projector.seek(edit self, frame: Int, now: MonotonicTime) {
  @frame_before_seek = @frame_at(now)
  @frames = F64(frame)
  @is_playing = false
  @since = now + @hardware.seek_time
}

fn Projector.motion(self, now: MonotonicTime) -> Motion {
  if now < @since { return :seeking }
  if @is_starting(now) { return @hardware.says_while_starting }
  if @is_playing { :playing } else { :paused }
}

fn Projector.picture(self) -> Text {
  if @is_lit { "lit" } else { "dark" }
}

fn Projector.frames_at(self, now: MonotonicTime) -> F64 {
  from = max(@since, @moves_at)
  if not @is_playing or now < from { return @frames }
  @frames + (now - from).float_seconds() * @hardware.frames_per_second * F64(@speed) / 1000.0
}

fn Projector.catch_up(edit self, now: MonotonicTime) {
  @frames = @frames_at(now)
  @since = max(@since, now)
}

test "a projector seeks, waits, and plays at the speed that it's given" {
  start = Clock.monotonic()
  var projector = Projector.new(Hardware { frames_per_second: 30.0, seek_time: 200ms }, start)
  _ = projector.hear("seek 100", start)
  expect projector.hear("where 1", start + 100ms) == "player 1 0 seeking dark\n"
  expect projector.hear("where 2", start + 1s) == "player 2 100 paused dark\n"

  for order in ["speed 1020", "play"] { _ = projector.hear(order, start + 1s) }
  expect projector.hear("where 3", start + 11.01s) == "player 3 406 playing dark\n"
}

test "a projector that starts late holds its frame, from the end of any seek" {
  start = Clock.monotonic()
  says_while_starting = each(Motion.all)
  hardware = Hardware {
    frames_per_second: 30.0,
    seek_time: 200ms,
    start_time: 500ms,
    says_while_starting,
  }

  var projector = Projector.new(hardware, start)
  for order in ["seek 100", "play"] { _ = projector.hear(order, start) }
  expect projector.hear("where 1", start + 690ms)
    == "player 1 100 {says_while_starting.name} dark\n"
  expect projector.hear("where 2", start + 1.71s) == "player 2 130 playing dark\n"
}

test "the soundtrack pauses, and counts its skips" {
  start = Clock.monotonic()
  var sound = Soundtrack.new(start)
  sound.skip_to(60s, start + 1s)
  expect sound.answer("where 1", start + 2s) == "sound 1 61000 playing 1\n"
  sound.set_playing(false, start + 3s)
  expect sound.answer("where 2", start + 9s) == "sound 2 62000 paused 1\n"
}

test "the soundtrack is wound and stepped with no skip counted, and stops at its beginning" {
  start = Clock.monotonic()
  var sound = Soundtrack.new(start)
  sound.wind(-400, start + 10s)
  expect sound.answer("where 1", start + 11s) == "sound 1 6000 playing 0\n"
  expect sound.answer("where 2", start + 20s) == "sound 2 0 playing 0\n"
  sound.set_playing(false, start + 11s)
  sound.step(-100ms, start + 12s)
  expect sound.answer("where 3", start + 13s) == "sound 3 5900 paused 0\n"
}

test "a projector may be deaf while it seeks, and may start from a wrong frame" {
  start = Clock.monotonic()
  hardware = Hardware {
    frames_per_second: 30.0,
    seek_time: 600ms,
    start_error: 3,
    is_deaf_in_seeks: true,
  }

  var projector = Projector.new(hardware, start)
  _ = projector.hear("seek 100", start)
  expect projector.deaf_for(start + 100ms) == 500ms and projector.deaf_for(start + 1s) == 0s
  _ = projector.hear("play", start + 1s)
  expect projector.hear("where 1", start + 2.01s) == "player 1 133 playing dark\n"
}
