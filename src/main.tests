// These tests run the real main against the rehearsal's pretend dome, on a simulated network.
import csv
import sim
import time as calendar
import server/scenarios {
  HostProcess, heal_network, main_host, read_file, run_command, set_disk_fault, start_command, wait,
  write_file,
}
import ./rehearsal/devices as pretend { Motion }
import ./rehearsal/dome { Dome, Event, Heard, Tally }
import ./rehearsal/stage { Stage }

const players = 3
pub const devices = "--soundtrack 127.0.0.1:7000 --player 127.0.0.1:7001 --player 127.0.0.1:7002 --player 127.0.0.1:7003"
const arguments = devices + " --fps 30"

with Stage = Dome.new(players, 30.0, Clock.monotonic())

fn serve_dome() {
  stage.serve(stage.listen(7000, players) catch e { panic("{e}") })
}

pub fn with_dome(scene: fn()) {
  sim.set_max_delay(1ms)
  scenarios.run(main, autostart: false, beside: serve_dome, scene)
}

// Starts the keeper and waits for a whole picture. Whatever the scene does, the soundtrack must get
// no orders, and no player may be shown outside the allowed frames.
fn with_show(scene: fn(HostProcess)) {
  with_dome(() => {
    process = start_command(arguments)
    expect soon(2s, is_in_step)
    scene(process)
    expect Stage.tally().orders_to_soundtrack == 0 and Stage.tally().worst_reveal <= 2
  })
}

// The scenarios' own `becomes_true` and `consistently` look too seldom to see a short blackout.
fn soon(time: Duration, is_so: fn() -> Bool) -> Bool {
  deadline = Clock.monotonic() + time
  while not is_so() {
    if Clock.monotonic() >= deadline { return false }
    wait(10ms)
  }

  true
}

fn throughout(time: Duration, is_so: fn() -> Bool) -> Bool { not soon(time, () => not is_so()) }

fn happen(event: Event) { expect Stage.apply(event, Clock.monotonic()) }

// Gives a player an order behind the keeper's back.
fn meddle(player: Int, order: Str) {
  expect Stage.hear(player, order, Clock.monotonic(), Clock.monotonic()) == :nothing
}

fn lit() -> List<Bool> { Stage.look(Clock.monotonic()).map(seen => seen.is_lit) }

fn frames_ahead() -> List<Int> { Stage.look(Clock.monotonic()).map(seen => seen.frames_ahead) }

fn is_in_step() -> Bool {
  not lit().has(false) and frames_ahead().all(off => off.abs() <= 1)
}

fn Dome.load_film(edit self, rate: F64, now: MonotonicTime) { self = Dome.new(players, rate, now) }

// Gives the dome seeks of 80 ms, and players that hold their frames this long after `play`.
fn fit_out(rate: F64, holds: [Duration], says: Motion = :playing) {
  Stage.load_film(rate, Clock.monotonic())
  for index, hold in holds {
    happen(:seek_in(index + 1, 80ms))
    happen(:start_in(index + 1, hold, says))
  }
}

fn is_all_lit() -> Bool { not lit().has(false) }

fn is_within_allowed() -> Bool { is_all_lit() and frames_ahead().all(off => off.abs() <= 2) }

table Film | rate: F64 {
  cinema   | 23.976
  pal      | 25.0
  ntsc     | 29.97
  smooth   | 60.0
}

type HoldMs = Int where 0 <= it <= 500

// What the operator has been told of one subject, without the times.
fn notices_of(process: HostProcess, subject: Str) -> List<Text> {
  process.stdout().lines().filter_map(line => copy try line.cut_text(" {subject}: ").1)
}

data Row {
  time: Text,
  player: Int,
  frame: Int,
  motion: Text,
  drift_min: Int,
  drift_max: Int,
  picture: Text,
  orders: Text,
}

Row is csv.Csv

fn stop_and_read_log(process: HostProcess, player: Int) -> List<Row> {
  process.signal(:term)
  expect process.wait_for_exit(1s) == 0
  log = read_file("drift.csv") else panic("there's a log")
  rows = csv.decode<Row>(log, ',') catch e { panic("{e}") }
  rows.filter(row => row.player == player)
}

table BadOptions | added: Str                                 | complaint: Str {
  no_player      | "--fps 30"                                 | "--player"
  no_rate        | "--player a:2"                             | "--fps"
  zero_rate      | "--player a:2 --fps 0"                     | "must be from 1 to 1000"
  no_frames      | "--player a:2 --fps 30 --allowed-frames 0" | "--allowed-frames"
  limits         | "--player a:2 --fps 30 --allowed-frames 7" | "is above --jump-frames"
  same_player    | "--player a:2 --player A:2 --fps 30"       | `"a:2" is given twice`
  soundtrack     | "--player a:1 --fps 30"                    | `"a:1" is given twice`
}

test "a wrong command line is refused" with scenarios {
  with_dome(() => {
    options = each(BadOptions.all)
    result = run_command("--soundtrack a:1 {options.added}")
    expect result.exit_code == 2 and result.stderr.contains(options.complaint)
  })
}

test "a refused command line prints nothing but its complaint" with scenarios {
  with_dome(() => {
    (added, complaint) = each(
      ("--player 127.0.0.1:7001", "--fps"),
      ("--fps 30", "--player"),
      ("--player 127.0.0.1:7001 --fps 60 --allowed-frames 7", "--jump-frames"),
      ("--player 127.0.0.1:7000 --fps 60", "twice"),
      ("--player localhost:7001 --player LocalHost:7001 --fps 30", "twice"),
    )
    result = run_command("--soundtrack 127.0.0.1:7000 {added}")
    expect result.exit_code == 2 and result.stdout == "" and result.stderr.contains(complaint)
  })
}

test "the picture comes back after faults in the network, the disk and the keeper" with scenarios {
  set_time_limit(120s)
  with_show(process => {
    simulate(() => {
      happen(:crash(1))
      happen(:skip(60s))
      wait(3s)
    })

    if process.wait_for_exit(1s) is not none { _ = start_command(arguments) }
    expect soon(10s, is_in_step)
  })
}

type Device = Int where 0 <= it <= players
type Projector = Int where 1 <= it <= players

type Mishap =
  | pause
  | play
  | skip(seconds: u8)
  | slip(Projector, frames: i8)
  | crash(Device)
  | hang(Device, centiseconds: u8)
  | lag(Device, ms: u8)
  | delay(Device, ms: u8)
  | garble(Device)
  | start_in(Projector, HoldMs, Motion)

type Story = List<(Mishap, u8)> where it.size <= 12

table event_for(mishap: Mishap) -> Event {
  :pause                      => :pause
  :play                       => :play
  :skip(seconds)              => :skip(1s * seconds)
  :slip(player, frames)       => :slip(player, frames)
  :crash(device)              => :crash(device)
  :hang(device, time)         => :hang(device, 10ms * time)
  :lag(device, time)          => :lag(device, 1ms * time)
  :delay(device, time)        => :delay(device, 1ms * time)
  :garble(device)             => :garble(device)
  :start_in(player, ms, says) => :start_in(player, 1ms * ms, says)
}

// Each mishap is followed by a wait of up to a second.
test "whatever happens, the whole picture comes back" (story: Story) with scenarios {
  set_time_limit(120s)
  with_dome(() => {
    _ = start_command(arguments)
    for (mishap, gap) in story {
      happen(event_for(mishap))
      wait(4ms * gap)
    }

    for device in 0..=players {
      happen(:lag(device, 0s))
      happen(:delay(device, 0s))
    }

    // A player that's still being nudged passes in and out of step, so let them all settle first.
    wait(14s)
    expect throughout(1s, is_in_step)
    expect Stage.tally().orders_to_soundtrack == 0 and Stage.tally().worst_measured <= 2

    // A slip looks like movement, and a hang may lose the seek that would have ended a start.
    if story.all(((mishap, _)) => mishap is not :slip(_, _) | :hang(_, _)) {
      expect Stage.tally().shown_while_starting == 0
    }
  })
}

test "--check lists the clips, with no connection and no log" with scenarios {
  (rate, file, listing) = each(
    (
      "30",
      "# Evening show\r\n\r\ntrailer 1:30 0 899\r\nmain\t2:05.5   1000\t45999\r\ncredits-2 27:05.50 900 999",
      """
        trailer: 1:30.000 to 2:00.000, frames 0 to 899
        main: 2:05.500 to 27:05.500, frames 1000 to 45999
        credits-2: 27:05.500 to 27:08.834, frames 900 to 999

        """,
    ),
    (
      "29.97",
      "logo 0:00 0 899\nflash 0:30.031 0 0\nfilm 59:59.9 500 108391\n",
      """
        logo: 0:00.000 to 0:30.031, frames 0 to 899
        flash: 0:30.031 to 0:30.065, frames 0 to 0
        film: 59:59.900 to 119:59.900, frames 500 to 108391

        """,
    ),
  )
  with_dome(() => {
    meddle(1, "show")  // A keeper that connected would black it out.
    write_file("show.txt", file)
    result = run_command("{devices} --fps {rate} --clips show.txt --check")
    expect result.exit_code == 0 and result.stdout == listing and result.stderr == ""
    expect lit()[0] and read_file("drift.csv") is none
  })
}

test "--check lists clips that are at the edges of what's allowed" with scenarios {
  (added, file, listing) = each(
    (
      "--fps 24",
      "Logo 0:00 0 23\n  # Once more\n\tlogo 0:01 0 23 \n",
      "Logo: 0:00.000 to 0:01.000, frames 0 to 23\nlogo: 0:01.000 to 0:02.000, frames 0 to 23\n",
    ),
    (
      "--fps 23.976",
      "last 71582:47.295 4294967295 4294967295\n",
      "last: 71582:47.295 to 71582:47.337, frames 4294967295 to 4294967295\n",
    ),
    (
      "--fps 1000 --allowed-frames 6 --delay 01=0200",
      "flash 0:59.999 7 7\n",
      "flash: 0:59.999 to 1:00.000, frames 7 to 7\n",
    ),
  )
  with_dome(() => {
    write_file("show.txt", file)
    one_player = "--soundtrack 127.0.0.1:7000 --player 127.0.0.1:7001"
    result = run_command("{one_player} {added} --clips show.txt --check")
    expect result.exit_code == 0 and result.stdout == listing and result.stderr == ""
  })
}

test "a running order that's wrong is refused before connecting, naming the file" with scenarios {
  (rate, file, complaint) = each(
    (
      "29.97",
      "# The logo ends a little after 0:30.030\nlogo 0:00 0 899\nflash 0:30.030 0 0\n",
      "line 3",
    ),
    ("30", "trailer 1:30 0 899\nmain 2:05 1000 999\ncredits 1:00 0 9\n", "line 2"),
    ("30", "trailer 1:30 0 899\n\n\nmain 2:60 1000 45999\n", "line 4"),
    ("60", "logo 0:00 0 59\nmain 0:10 100 699\nlogo 5:00 0 59\n", "line 3"),
    ("30", "logo 0:00 0 59\nmain 0:10 100 699 # the film\n", "line 2"),
    ("30", "# Nothing tonight\n\n", "no clips"),
  )
  with_dome(() => {
    meddle(1, "show")
    write_file("show.txt", file)
    result = run_command("{devices} --fps {rate} --clips show.txt {each("", "--check")}")
    expect result.exit_code == 2 and result.stdout == ""
    expect result.stderr.contains("show.txt") and result.stderr.contains(complaint)
    expect lit()[0] and read_file("drift.csv") is none
  })
}

test "a running order that's missing is refused, and so is --check without one" with scenarios {
  with_dome(() => {
    (added, complaint) = each(
      ("--clips show.txt", "show.txt"),
      ("--clips tonight.txt", "tonight.txt"),
      ("--check", "--clips"),
    )
    result = run_command("{arguments} {added}")
    expect result.exit_code == 2 and result.stdout == "" and result.stderr.contains(complaint)
  })
}

test "a comment in the running order may be in any encoding" with scenarios {
  with_dome(() => {
    write_file("show.txt", concat(["# Caf", [0xe9], "\nlogo 0:00 0 59\n"]))
    expect run_command("{arguments} --clips show.txt --check").exit_code == 0
  })
}

// The tests' own idea of a clip, which shares no code with the keeper's.
data Reel { name: Text, start_ms: Int, first: Int, last: Int }

data Show { rate: F64, reels: List<Reel>, delays_ms: [Int; players] = [0, 0, 0] }

const evening = Show {
  rate: 30.0,
  reels: [
    Reel { name: "trailer", start_ms: 8000, first: 300, last: 419 },
    Reel { name: "main", start_ms: 20_000, first: 1000, last: 1599 },
  ],
}

fn Show.file(self) -> Text {
  @reels
    .map(reel => {
      seconds = (reel.start_ms / 1000 % 60).zero_pad(2)
      start = "{reel.start_ms / 60_000}:{seconds}.{(reel.start_ms % 1000).zero_pad(3)}"
      "{reel.name} {start} {reel.first} {reel.last}\n"
    })
    .join("")
}

// It's none in a gap.
fn Show.right_frame(self, position: Duration) -> Int? {
  for reel in @reels {
    // It divides last, since 2.28 * 25 falls just short of 57 in floating point.
    played = F64((position - 1ms * reel.start_ms).micros()) * @rate / 1_000_000.0
    frame = reel.first + (played.floor().to_int() else panic("a show is finite"))
    if reel.first <= frame <= reel.last { return frame }
  }

  none
}

fn Show.has_frame(self, frame: Int) -> Bool { @reels.any(reel => reel.first <= frame <= reel.last) }

// Whether a clip is on, and this player is close to its own right frame.
fn Show.is_close(self, player: Int, frame: Int, position: Duration, is_playing: Bool) -> Bool {
  later = if is_playing { position + 1ms * @delays_ms[player - 1] } else { position }
  @right_frame(position) is not none
    and @right_frame(later) is some(right)
    and (frame - right).abs() <= 2
}

fn Show.was_close(self, order: Heard) -> Bool {
  @is_close(order.player, order.frame, order.position, order.sound_was_playing)
}

fn Show.is_up(self) -> Bool {
  is_all_lit()
    and (every index in 0..players {
      @is_close(index + 1, frames()[index], position(), Stage.is_playing())
    })
}

fn frames() -> List<Int> { Stage.frames(Clock.monotonic()) }

fn Dome.heard_where(self, prefix: Str) -> List<Heard> {
  @recorded().filter(heard => heard.line.starts_with(prefix))
}

fn heard(prefix: Str) -> List<Heard> { Stage.heard_where(prefix) }

fn seek_targets() -> List<Int> { heard("seek").filter_map(seek => seek.line[5..].to_int()) }

fn is_waiting_at(frame: Int) -> Bool { not lit().has(true) and frames().all(at => at == frame) }

// Starts the keeper with the soundtrack at this position.
fn open_show(show: Show, from: Duration, holds: [Duration]) -> HostProcess {
  fit_out(show.rate, holds)
  Stage.start_recording()
  happen(:skip(from))
  write_file("show.txt", show.file())
  var line = "{devices} --fps {show.rate} --clips show.txt"
  for index, ms in show.delays_ms {
    if ms > 0 { line.add(" --delay {index + 1}={ms}") }
  }

  start_command(line)
}

// Whatever the scene does, no player may be shown in a gap or outside the allowed frames, nor be
// lit at or sent to a frame that's in no clip.
fn with_clips(
  show: Show,
  from: Duration,
  scene: fn(HostProcess),
  holds: [Duration] = [0s, 130ms, 500ms],
) {
  with_dome(() => {
    scene(open_show(show, from, holds))
    expect heard("show").filter(shown => not show.was_close(shown)) == []
    expect heard("").filter(line => line.was_lit and not show.has_frame(line.frame)) == []
    expect seek_targets().filter(target => not show.has_frame(target)) == []
    expect Stage.tally().orders_to_soundtrack == 0 and Stage.tally().shown_while_starting == 0
  })
}

fn position() -> Duration { Stage.position(Clock.monotonic()) }

// Waits until the soundtrack has played up to this position.
fn play_to(goal: Duration) { wait(goal - position()) }

const prompt = [0s, 0s, 0s]

// Where the soundtrack was as each lit player went dark.
fn blackouts() -> List<Duration> {
  heard("dark").filter(order => order.was_lit).map(order => order.position)
}

data Slot { gap: u8, frames: u8 }
type Slots = List<Slot> where 1 <= it.size <= 4

// Clips of a frame to a few seconds, which may touch, and then a long film.
fn show_of(film: Film, slots: [Slot]) -> Show {
  var reels = List<Reel>(), start_ms = 0
  for index, slot in slots {
    start_ms += 10 * Int(slot.gap)
    (first, frames) = (1000 * (index + 1), Int(slot.frames) / 2 + 1)
    reels.push(Reel { name: "clip-{index}", start_ms, first, last: first + frames - 1 })
    start_ms += (F64(frames) * 1000.0 / film.rate).ceil().to_int() else panic("a show is finite")
  }

  reels.push(Reel { name: "film", start_ms, first: 10_000, last: 99_999 })
  Show { rate: film.rate, reels }
}

type Cue = pause | play | skip(to: u8)
type Cues = List<(Cue, u8)> where it.size <= 8

test "wherever the presenter pauses or skips, no gap is lit, and the film comes on" (
  film: Film,
  slots: Slots,
  holds_ms: [HoldMs; players],
  cues: Cues,
) with scenarios {
  set_time_limit(120s)
  follow_cues(show_of(film, slots), holds_ms, cues)
}

fn follow_cues(show: Show, holds_ms: [HoldMs], cues: Cues) {
  film_start = 1ms * show.reels[show.reels.size - 1].start_ms
  with_dome(() => {
    _ = open_show(show, 0s, holds_ms.map(ms => 1ms * ms))
    for (cue, gap) in cues {
      happen(match cue {
        :pause => :pause
        :play => :play
        :skip(to) => :skip(film_start * to / 250)
      })

      wait(25ms)  // The keeper has to hear of it.
      expect throughout(8ms * gap, () => show.is_fit_to_see())
    }

    happen(:play)
    wait(25ms)
    expect throughout(film_start + 3s - position(), () => show.is_fit_to_see())
    expect soon(3s, is_all_lit) and seek_targets().all(target => show.has_frame(target))
  })
}

// No player is lit in a gap, or at a frame that's in no clip.
fn Show.is_fit_to_see(self) -> Bool {
  (are_lit, at) = (lit(), frames())
  every index in 0..players {
    if are_lit[index] {
      @right_frame(position()) is not none and @has_frame(at[index])
    }
  }
}

test "whatever happens among the clips, every seek is to one, and the film comes on" (
  slots: Slots,
  story: Story,
) with scenarios {
  set_time_limit(120s)
  live_through(show_of(:ntsc, slots), story)
}

fn live_through(show: Show, story: Story) {
  with_dome(() => {
    _ = open_show(show, 0s, prompt)
    for (mishap, gap) in story {
      happen(if mishap is :skip(to) { :skip(50ms * to) } else { event_for(mishap) })
      wait(4ms * gap)
    }

    for device in 0..=players {
      happen(:lag(device, 0s))
      happen(:delay(device, 0s))
    }

    happen(:play)
    wait(max(1ms * show.reels[show.reels.size - 1].start_ms - position(), 0s) + 12s)
    expect show.is_up() and seek_targets().all(target => show.has_frame(target))
    expect Stage.tally().orders_to_soundtrack == 0
  })
}

test "a show with clips comes back after faults in the network, the disk and the keeper"
    with scenarios {
  set_time_limit(120s)
  with_dome(() => {
    // The film has to outlast the minute that the simulation waits after a fault.
    show = Show {
      rate: 30.0,
      reels: [Reel { name: "film", start_ms: 3000, first: 9, last: 99_999 }],
    }

    process = open_show(show, 0s, [0s, 130ms, 500ms])
    simulate(() => wait(3.5s))
    if process.wait_for_exit(1s) is not none { _ = open_show(show, position(), [0s, 130ms, 500ms]) }
    expect soon(10s, () => show.is_up())
  })
}

test "--check takes delays anywhere, and prints what it would without them" with scenarios {
  with_dome(() => {
    write_file("show.txt", "main 2:05.5 1000 45999\n")
    line = each("{arguments} --delay 2=100", "--delay 3=200 --delay 1=0 {arguments}")
    result = run_command("{line} --clips show.txt --check")
    expect result.exit_code == 0 and result.stderr == ""
    expect result.stdout == "main: 2:05.500 to 27:05.500, frames 1000 to 45999\n"
  })
}

test "a wrong --delay is refused before connecting, and by --check" with scenarios {
  with_dome(() => {
    meddle(1, "show")
    write_file("show.txt", "main 2:05.5 1000 45999\n")
    value = each("2=201", "4=100", "0=100", "2=100 --delay 1=40 --delay 2=100", "100", "2=-40", "")
    result = run_command("{arguments} --delay {value} {each("", "--clips show.txt --check")}")
    expect result.exit_code == 2 and result.stdout == "" and result.stderr.contains("--delay")
    expect lit()[0] and read_file("drift.csv") is none
  })
}

fn is_up_at(goals: [Int; players]) -> Bool {
  is_all_lit() and (every index in 0..players { (frames()[index] - goals[index]).abs() <= 1 })
}

fn Row.moment(self) -> Moment { calendar.parse(@time) else panic("that's a time") }

const delayed_evening = Show { ..evening, delays_ms: [0, 100, 200] }

type DelayMs = Int where 0 <= it <= 200

fn Show.with_delays(self, delays_ms: [DelayMs; players]) -> Show {
  Show { ..self, delays_ms: [delays_ms[0], delays_ms[1], delays_ms[2]] }
}

test "with delays too, no pause or skip lights a gap" (
  film: Film,
  slots: Slots,
  delays_ms: [DelayMs; players],
  holds_ms: [HoldMs; players],
  cues: Cues,
) with scenarios {
  set_time_limit(120s)
  follow_cues(show_of(film, slots).with_delays(delays_ms), holds_ms, cues)
}

test "with delays too, whatever happens, each player comes back at its own frame" (
  slots: Slots,
  delays_ms: [DelayMs; players],
  story: Story,
) with scenarios {
  set_time_limit(120s)
  live_through(show_of(:ntsc, slots).with_delays(delays_ms), story)
}

type Percent = Int where -1500 <= it <= 1500
type LagMs = Int where 0 <= it <= 950
type Error = Int where -8 <= it <= 8

// Something that the soundtrack does. A wind lasts until the next move, and an outage until the one
// after that.
type Move = pause | play | skip(to: u8) | step(i8) | wind(Percent) | drop_out | lag(LagMs)
type Moves = List<(Move, u8)> where it.size <= 6

// Each move is followed by a wait of up to 2 s. Returns once the keeper can hear the soundtrack
// promptly, which is left at its normal speed.
fn make_moves(moves: Moves) {
  var heard_again = Clock.monotonic(), longest_lag = 0s
  for index, (move, gap) in moves {
    outage = 8ms * (Int(gap) + (moves.get(index + 1)?.1 else 0))
    if move is :lag(ms) { longest_lag = max(longest_lag, 1ms * ms) }
    if move is :drop_out { heard_again = Clock.monotonic() + outage + 260ms }
    happen(match move {
      :pause => :pause
      :play => :play
      :skip(to) => :skip(125ms * to)
      :step(length) => :step(2ms * length)
      :wind(percent) => :wind(percent)
      :drop_out => :switch_off(0, outage)
      :lag(ms) => :lag(0, 1ms * ms)
    })

    wait(8ms * gap)
    happen(:wind(100))
  }

  happen(:lag(0, 0s))
  wait(max(heard_again - Clock.monotonic(), longest_lag))
}

test "however players are found, and whatever the soundtrack does, 2 s of playing has them lit" (
  film: Film,
  delays_ms: [DelayMs; players],
  errors: [Error; players],
  moves: Moves,
) with scenarios {
  set_time_limit(120s)
  reel = Reel { name: "film", start_ms: 0, first: 10, last: 99_999 }
  with_dome(() => {
    _ = open_show(Show { rate: film.rate, reels: [reel] }.with_delays(delays_ms), 0s, prompt)
    for player in 1..=players {
      happen(:slip(player, reel.first + errors[player - 1]))
      meddle(player, "play")
    }

    make_moves(moves)
    happen(:play)
    wait(2s)
    expect throughout(1s, is_all_lit)
  })
}

const opening_and_main = Show {
  rate: 30.0,
  reels: [
    Reel { name: "opening", start_ms: 0, first: 0, last: 1799 },
    Reel { name: "main", start_ms: 120_000, first: 5000, last: 5999 },
  ],
}

test "--check lists the same clips at several rates, and they may overlap at a slower one"
    with scenarios {
  with_dome(() => {
    write_file("show.txt", "opening 0:00 0 1799\nmain 2:00 5000 5999\n")
    (added, opening_ends, main_ends) = each(
      ("--fps 30", "1:00.000", "2:33.334"),
      ("--fps 60 --delay 2=100 --delay 3=140", "0:30.000", "2:16.667"),
      ("--fps 15", "2:00.000", "3:06.667"),
    )
    listed = run_command("{devices} {added} --clips show.txt --check")
    expect listed.exit_code == 0
      and listed.stdout.lines() == [
        "opening: 0:00.000 to {opening_ends}, frames 0 to 1799",
        "main: 2:00.000 to {main_ends}, frames 5000 to 5999",
      ]

    refused = run_command("{devices} --fps 14 --clips show.txt")
    expect refused.exit_code == 2 and refused.stdout == "" and refused.stderr.contains("line 2")
  })
}

fn is_all_at(frame: Int) -> Bool { is_all_lit() and frames().all(at => at == frame) }

// Runs the soundtrack smoothly backward, with no skip counted, and then lets it play on.
fn rewind(length: Duration, times_normal: Int) {
  happen(:wind(-100 * times_normal))
  wait(length / times_normal)
  happen(:wind(100))
}

test "the dome is lit within 2 s of the end of a rewind" with scenarios {
  fit_out(30.0, prompt)
  happen(:skip(5m))
  with_show(_ => {
    play_to(5m + 4s)
    rewind(20s, each(4, 2))
    play_to(4m + 46s)
    expect throughout(4s, is_all_lit) and is_up_at([8700, 8700, 8700])
  })
}

test "a rewind from a gap into a clip shows the rest of that clip" with scenarios {
  with_clips(opening_and_main, 58s, holds: prompt, _ => {
    play_to(64s)
    rewind(20s, 4)
    play_to(46s)
    expect throughout(4s, is_all_lit) and is_up_at([1500, 1500, 1500])
  })
}

test "a rewind from a clip into a gap has the players waiting for that clip" with scenarios {
  with_clips(opening_and_main, 123s, holds: prompt, _ => {
    play_to(126s)
    rewind(12s, 4)
    play_to(116s)
    expect throughout(3.9s, () => is_waiting_at(5000))
    play_to(2m + 250ms)
    expect opening_and_main.is_up()
  })
}

test "stepping back from a gap into a clip during a pause shows its frame" with scenarios {
  with_clips(opening_and_main, 58s, holds: prompt, _ => {
    play_to(61s)
    happen(:pause)
    for _ in 0..20 {
      wait(200ms)
      happen(:step(-100ms))
    }

    wait(2s)
    expect throughout(1s, () => is_all_at(1770))
  })
}

// Four clips of about 5 s, two of which touch.
fn short_clips(film: Film) -> Show {
  frames = (5.0 * film.rate).floor().to_int() else panic("a show is finite")
  reels = [2000, 10_000, 15_000, 23_000].map(start_ms => {
    Reel { name: "at-{start_ms}", start_ms, first: start_ms, last: start_ms + frames - 1 }
  })

  Show { rate: film.rate, reels }
}

// Whether players are as they should be once the soundtrack has been left alone for 2 s. A lit one
// may still have a small error, which can bring its blackout forward.
fn Show.has_settled(self) -> Bool {
  (since, until) = if Stage.is_playing() {
    (position() - 2s, position() + 650ms)
  } else {
    (position(), position() + 1ms)
  }

  begun = @reels.count(reel => 1ms * reel.start_ms <= since)
  if begun != @reels.count(reel => 1ms * reel.start_ms <= until) { return true }
  if @right_frame(since) is none {
    return is_waiting_at((@reels.get(begun) else @reels[0]).first)
  }

  if @right_frame(until) is none { return true }
  if not Stage.is_playing() {
    // A frame may begin in the part of a millisecond that the soundtrack rounds off.
    given = 1ms * since.ms()
    could_be = [@right_frame(given), @right_frame(given + 999us)]
    return is_all_lit() and frames().all(frame => could_be.has(frame))
  }

  is_all_lit()
    and (every index in 0..players {
      @right_frame(position() + 1ms * @delays_ms[index]) is some(right)
        and (frames()[index] - right).abs() <= 7
    })
}

test "2 s after anything that the soundtrack does, players are as after a skip to that place" (
  film: Film,
  delays_ms: [DelayMs; players],
  from: u8,
  moves: Moves,
) with scenarios {
  set_time_limit(120s)
  show = short_clips(film).with_delays(delays_ms)
  with_dome(() => {
    _ = open_show(show, 125ms * from, prompt)
    wait(1s)
    make_moves(moves)
    wait(2s)
    expect throughout(1s, () => show.has_settled())
    happen(:play)
    wait(2s)
    expect throughout(3s, () => show.has_settled() and show.is_fit_to_see())
    expect seek_targets().all(target => show.has_frame(target))
  })
}

test "wherever a rewind begins and ends, players are as after a skip 2 s later" (
  film: Film,
  delays_ms: [DelayMs; players],
  from: u8,
  length: u8,
  speed: u8,
) with scenarios {
  set_time_limit(120s)
  show = short_clips(film).with_delays(delays_ms)
  with_dome(() => {
    _ = open_show(show, 8s + 50ms * from, prompt)
    wait(1s)
    rewind(40ms * length, 1 + speed % 16)
    wait(2s)
    expect throughout(3s, () => show.has_settled() and show.is_fit_to_see())
  })
}
