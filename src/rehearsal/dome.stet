// A whole pretend dome, and the things that can happen to it. Device 0 is the soundtrack, and the
// players are numbered from 1.
import ./devices { Hardware, Motion, Projector, Soundtrack }

const boot_time = 2s

pub type Event =
  | pause
  | play
  | skip(to: Duration)
  | wind(percent: Int)      // From now on, the soundtrack plays at this much of its normal speed.
  | step(length: Duration)  // The soundtrack moves by this much, and counts no skip.
  | slip(player: Int, frames: Int)
  | crash(device: Int)  // It drops its connections. A player also loses its place.
  | switch_off(device: Int, time: Duration)  // The same, and it's back after this long.
  | hang(device: Int, time: Duration)  // It ignores all that it's sent.
  | lag(device: Int, time: Duration)  // From now on, its replies are this late.
  // From now on, it takes this long to get to each question.
  | read_late(device: Int, time: Duration)
  | garble(device: Int)  // Its next reply makes no sense.
  | seek_in(player: Int, time: Duration)  // From now on, its seeks take this long.
  | start_in(player: Int, time: Duration, says: Motion)  // It holds this long after each `play`.
  | start_off(player: Int, frames: Int)  // From now on, it slips this far at each start.
  | deafen(player: Int)  // From now on, it finishes each seek before it reads its next line.

pub type Response = reply(line: Text, after: Duration) | nothing | hang_up

data Health {
  down_until: MonotonicTime = MonotonicTime.distant_past(),
  hung_until: MonotonicTime = MonotonicTime.distant_past(),
  lag: Duration = 0s,
  read_time: Duration = 0s,
  will_garble: Bool = false,
}

// What a person standing under the dome would see of one player.
pub data Picture { is_lit: Bool, frames_ahead: Int }

pub data Tally {
  worst_reveal: Int = 0,  // The most frames that a player was off by as it was shown.

  // The same, at its last reply before that. This leaves out a showing that raced with an event.
  worst_measured: Int = 0,
  shown_while_starting: Int = 0,
  blackouts: Int = 0,
  orders_to_soundtrack: Int = 0,
}

// A line that a player was given, and how things really stood just before.
pub data Heard {
  player: Int,
  line: Text,
  position: Duration,
  frame: Int,
  was_lit: Bool,
  sound_was_playing: Bool,
}

pub type Dome {
  frames_per_second: F64,
  sound: Soundtrack,
  projectors: List<Projector>,
  health: List<Health>,
  errors_when_asked: Map<Int, Int> = Map(),  // For each player that's replied since the last event.
  totals: Tally = Tally {},
  times_shown: List<Int>,
  recording: List<Heard>? = none,
}

// The players' clocks are up to 0.2% off, and they take from 150 to 350 ms to seek.
pub fn Dome.new(players: Size, frames_per_second: F64, now: MonotonicTime) -> Dome {
  projectors = List.filled_by(players, index => {
    hardware = Hardware {
      frames_per_second: frames_per_second * if index % 2 == 0 { 1.002 } else { 0.998 },
      seek_time: 150ms + 100ms * (index % 3),
    }

    Projector.new(hardware, now)
  })

  health = List.filled(players + 1, Health {})
  times_shown = List.filled(players, 0)
  Dome { frames_per_second, sound: Soundtrack.new(now), projectors, health, times_shown }
}

fn Dome.has_device_for(self, event: Event) -> Bool {
  match event {
    :pause | :play | :skip(_) | :wind(_) | :step(_) => true
    :crash(device)
      | :switch_off(device, _)
      | :hang(device, _)
      | :lag(device, _)
      | :read_late(device, _)
      | :garble(device) => 0 <= device <= @projectors.size
    :slip(player, _)
      | :seek_in(player, _)
      | :start_in(player, _, _)
      | :start_off(player, _)
      | :deafen(player) => 1 <= player <= @projectors.size
  }
}

// Returns false if the event names a device that isn't there.
pub fn Dome.apply(edit self, event: Event, now: MonotonicTime) -> Bool {
  @errors_when_asked.clear()
  if not @has_device_for(event) { return false }
  match event {
    :pause => @sound.set_playing(false, now)
    :play => @sound.set_playing(true, now)
    :skip(position) => @sound.skip_to(position, now)
    :wind(percent) => @sound.wind(percent, now)
    :step(length) => @sound.step(length, now)
    :slip(player, frames) => @projectors[player - 1].slip(frames, now)
    :crash(device) => @switch_off(device, boot_time, now)
    :switch_off(device, time) => @switch_off(device, time, now)
    :hang(device, time) => @health[device].hung_until = now + time
    :lag(device, time) => @health[device].lag = time
    :read_late(device, time) => @health[device].read_time = time
    :garble(device) => @health[device].will_garble = true
    :seek_in(player, time) => @projectors[player - 1].hardware.seek_time = time
    :start_in(player, time, says) => {
      @projectors[player - 1].hardware.start_time = time
      @projectors[player - 1].hardware.says_while_starting = says
    }
    :start_off(player, frames) => @projectors[player - 1].hardware.start_error = frames
    :deafen(player) => @projectors[player - 1].hardware.is_deaf_in_seeks = true
  }

  true
}

fn Dome.switch_off(edit self, device: Int, time: Duration, now: MonotonicTime) {
  @health[device].down_until = now + time
  if device > 0 {
    @projectors[device - 1] = Projector.new(@projectors[device - 1].hardware, now)
  }
}

// Gives a device one line, from a connection that was opened at `connected`.
pub fn Dome.hear(
  edit self,
  device: Int,
  line: Str,
  connected: MonotonicTime,
  now: MonotonicTime,
) -> Response {
  health = @health[device]
  if connected < health.down_until { return :hang_up }
  if now < health.hung_until { return :nothing }
  reply = if device == 0 { @tell_soundtrack(line, now) } else { @tell_player(device, line, now) }
  text = reply else return :nothing
  is_garbled = replace(edit @health[device].will_garble, false)
  :reply(if is_garbled { "pardon?\n" } else { text }, health.lag)
}

// How long a device takes to get to this line.
pub fn Dome.time_to_read(self, device: Int, line: Str, now: MonotonicTime) -> Duration {
  busy = if device > 0 { @projectors[device - 1].deaf_for(now) } else { 0s }
  busy + if line.starts_with("where") { @health[device].read_time } else { 0s }
}

// A pause is judged by the whole milliseconds that the soundtrack gives. The next frame may have
// begun in the part that it rounds off, and no keeper could tell.
pub fn Dome.look(self, now: MonotonicTime) -> List<Picture> {
  position = if @is_playing() { @position(now) } else { 1ms * @position(now).ms() }
  @projectors.map(projector => Picture {
    is_lit: projector.is_lit,
    frames_ahead: projector.frame_at(now) - @right_frame(position),
  })
}

// The speed that each player was last given.
pub fn Dome.speeds(self) -> List<Int> { @projectors.map(projector => projector.speed) }

// How many times each player has been shown.
pub fn Dome.showings(self) -> List<Int> { @times_shown }

pub fn Dome.tally(self) -> Tally { @totals }

// The dome knows of no clips. A test that has some judges the keeper by these.
pub fn Dome.position(self, now: MonotonicTime) -> Duration { @sound.position_at(now) }

pub fn Dome.is_playing(self) -> Bool { @sound.is_playing }

pub fn Dome.frames(self, now: MonotonicTime) -> List<Int> {
  @projectors.map(projector => projector.frame_at(now))
}

pub fn Dome.start_recording(edit self) { @recording = List<Heard>() }

pub fn Dome.recorded(self) -> List<Heard> { @recording else [] }

fn Dome.tell_soundtrack(edit self, line: Str, now: MonotonicTime) -> Text? {
  reply = @sound.answer(line, now)
  if reply is none { @totals.orders_to_soundtrack += 1 }
  reply
}

fn Dome.tell_player(edit self, player: Int, line: Str, now: MonotonicTime) -> Text? {
  error = (@projectors[player - 1].frame_at(now) - @right_frame(@position(now))).abs()
  if line.starts_with("where") { @errors_when_asked[player] = error }
  if line == "show" {
    @times_shown[player - 1] += 1
    if @projectors[player - 1].is_starting(now) { @totals.shown_while_starting += 1 }
    @totals.worst_reveal = max(@totals.worst_reveal, error)
    if @errors_when_asked.get(player) is some(measured) {
      @totals.worst_measured = max(@totals.worst_measured, measured)
    }
  }

  (position, sound_was_playing) = (@position(now), @sound.is_playing)
  edit projector = @projectors[player - 1]
  if edit @recording is some(heard) {
    heard.push(Heard {
      player,
      line,
      position,
      frame: projector.frame_at(now),
      was_lit: projector.is_lit,
      sound_was_playing,
    })
  }

  if line == "dark" and projector.is_lit { @totals.blackouts += 1 }
  projector.hear(line, now)
}

fn Dome.right_frame(self, position: Duration) -> Int {
  // It divides last, since 4.1 * 30 falls just short of 123 in floating point.
  frames = F64(position.micros()) * @frames_per_second / 1_000_000.0
  frames.floor().to_int() else panic("a show is finite")
}

test "the dome notices a player that's shown at the wrong frame, and an order to the soundtrack" {
  start = Clock.monotonic()
  var dome = Dome.new(1, 30.0, start)
  expect dome.hear(1, "show", start, start + 1s) == :nothing
  expect dome.look(start + 1s) == [Picture { is_lit: true, frames_ahead: -30 }]
  expect dome.hear(0, "seek 0", start, start + 1s) == :nothing
  expect dome.tally() == Tally { worst_reveal: 30, orders_to_soundtrack: 1 }
}

test "the dome counts each showing, and notices one that comes before the player has started" {
  start = Clock.monotonic()
  var dome = Dome.new(2, 30.0, start)
  expect dome.apply(:start_in(2, 20ms, :playing), start)
  for line in ["play", "show", "dark"] { _ = dome.hear(2, line, start, start) }
  _ = dome.hear(2, "show", start, start + 20ms)
  expect dome.showings() == [0, 2] and dome.tally().shown_while_starting == 1
}

test "a player that crashes hangs up until it has booted, and then starts from the first frame" {
  start = Clock.monotonic()
  var dome = Dome.new(1, 30.0, start)
  _ = dome.hear(1, "play", start, start)
  expect dome.apply(:crash(1), start + 1s) and not dome.apply(:crash(2), start + 1s)
  expect dome.hear(1, "where 1", start + 2s, start + 4s) == :hang_up
  expect dome.hear(1, "where 1", start + 3s, start + 4s) == :reply("player 1 0 paused dark\n", 0s)
}

test "a player that's switched off is back after its time, and a recording has what it heard" {
  start = Clock.monotonic()
  var dome = Dome.new(1, 30.0, start)
  dome.start_recording()
  expect dome.apply(:switch_off(1, 10s), start)
  expect dome.hear(1, "show", start + 9s, start + 9s) == :hang_up
  for line in ["seek 7", "show"] { _ = dome.hear(1, line, start + 10s, start + 10s) }
  _ = dome.hear(1, "dark", start + 10s, start + 11s)
  expect dome.frames(start + 11s) == [7] and dome.recorded().size == 3
  expect dome.recorded()[2] == Heard {
    player: 1,
    line: "dark",
    position: 11s,
    frame: 7,
    was_lit: true,
    sound_was_playing: true,
  }
}

test "an event is refused unless the dome has its device, and the soundtrack isn't a player" {
  now = Clock.monotonic()
  var dome = Dome.new(2, 30.0, now)
  expect dome.apply(each(Event.crash(0), :crash(2), :slip(1, 5), :slip(2, 5)), now)
  expect not dome.apply(each(Event.crash(-1), :crash(3), :slip(0, 5), :slip(3, 5)), now)
}
