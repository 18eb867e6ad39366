// These tests run the real main against the rehearsal's pretend dome, on a simulated network.
import csv
import sim
import time as calendar
import server/scenarios {
  HostProcess, heal_network, main_host, read_file, run_command, set_disk_fault, start_command, wait,
  write_file,
}
import ./rehearsal/devices as pretend { Motion }
import ./rehearsal/dome { Dome, Event, Heard, Tally }
import ./rehearsal/stage { Stage }

const players = 3
pub const devices = "--soundtrack 127.0.0.1:7000 --player 127.0.0.1:7001 --player 127.0.0.1:7002 --player 127.0.0.1:7003"
const arguments = devices + " --fps 30"

with Stage = Dome.new(players, 30.0, Clock.monotonic())

fn serve_dome() {
  stage.serve(stage.listen(7000, players) catch e { panic("{e}") })
}

pub fn with_dome(scene: fn()) {
  sim.set_max_delay(1ms)
  scenarios.run(main, autostart: false, beside: serve_dome, scene)
}

// Starts the keeper and waits for a whole picture. Whatever the scene does, the soundtrack must get
// no orders, and no player may be shown outside the allowed frames.
fn with_show(scene: fn(HostProcess)) {
  with_dome(() => {
    process = start_command(arguments)
    expect soon(2s, is_in_step)
    scene(process)
    expect Stage.tally().orders_to_soundtrack == 0 and Stage.tally().worst_reveal <= 2
  })
}

// The scenarios' own `becomes_true` and `consistently` look too seldom to see a short blackout.
fn soon(time: Duration, is_so: fn() -> Bool) -> Bool {
  deadline = Clock.monotonic() + time
  while not is_so() {
    if Clock.monotonic() >= deadline { return false }
    wait(10ms)
  }

  true
}

fn throughout(time: Duration, is_so: fn() -> Bool) -> Bool { not soon(time, () => not is_so()) }

fn happen(event: Event) { expect Stage.apply(event, Clock.monotonic()) }

// Gives a player an order behind the keeper's back.
fn meddle(player: Int, order: Str) {
  expect Stage.hear(player, order, Clock.monotonic(), Clock.monotonic()) == :nothing
}

fn lit() -> List<Bool> { Stage.look(Clock.monotonic()).map(seen => seen.is_lit) }

fn frames_ahead() -> List<Int> { Stage.look(Clock.monotonic()).map(seen => seen.frames_ahead) }

fn is_in_step() -> Bool {
  not lit().has(false) and frames_ahead().all(off => off.abs() <= 1)
}

fn Dome.load_film(edit self, rate: F64, now: MonotonicTime) { self = Dome.new(players, rate, now) }

// Gives the dome seeks of 80 ms, and players that hold their frames this long after `play`.
fn fit_out(rate: F64, holds: [Duration], says: Motion = :playing) {
  Stage.load_film(rate, Clock.monotonic())
  for index, hold in holds {
    happen(:seek_in(index + 1, 80ms))
    happen(:start_in(index + 1, hold, says))
  }
}

fn is_all_lit() -> Bool { not lit().has(false) }

fn is_within_allowed() -> Bool { is_all_lit() and frames_ahead().all(off => off.abs() <= 2) }

table Film | rate: F64 {
  cinema   | 23.976
  pal      | 25.0
  ntsc     | 29.97
  smooth   | 60.0
}

type HoldMs = Int where 0 <= it <= 500

// What the operator has been told of one subject, without the times.
fn notices_of(process: HostProcess, subject: Str) -> List<Text> {
  process.stdout().lines().filter_map(line => copy try line.cut_text(" {subject}: ").1)
}

data Row {
  time: Text,
  player: Int,
  frame: Int,
  motion: Text,
  drift_min: Int,
  drift_max: Int,
  picture: Text,
  orders: Text,
}

Row is csv.Csv

fn stop_and_read_log(process: HostProcess, player: Int) -> List<Row> {
  process.signal(:term)
  expect process.wait_for_exit(1s) == 0
  log = read_file("drift.csv") else panic("there's a log")
  rows = csv.decode<Row>(log, ',') catch e { panic("{e}") }
  rows.filter(row => row.player == player)
}

table BadOptions | added: Str                                 | complaint: Str {
  no_player      | "--fps 30"                                 | "--player"
  no_rate        | "--player a:2"                             | "--fps"
  zero_rate      | "--player a:2 --fps 0"                     | "must be from 1 to 1000"
  no_frames      | "--player a:2 --fps 30 --allowed-frames 0" | "--allowed-frames"
  limits         | "--player a:2 --fps 30 --allowed-frames 7" | "is above --jump-frames"
  same_player    | "--player a:2 --player A:2 --fps 30"       | `"a:2" is given twice`
  soundtrack     | "--player a:1 --fps 30"                    | `"a:1" is given twice`
}

test "a wrong command line is refused" with scenarios {
  with_dome(() => {
    options = each(BadOptions.all)
    result = run_command("--soundtrack a:1 {options.added}")
    expect result.exit_code == 2 and result.stderr.contains(options.complaint)
  })
}

test "a refused command line prints nothing but its complaint" with scenarios {
  with_dome(() => {
    (added, complaint) = each(
      ("--player 127.0.0.1:7001", "--fps"),
      ("--fps 30", "--player"),
      ("--player 127.0.0.1:7001 --fps 60 --allowed-frames 7", "--jump-frames"),
      ("--player 127.0.0.1:7000 --fps 60", "twice"),
      ("--player localhost:7001 --player LocalHost:7001 --fps 30", "twice"),
    )
    result = run_command("--soundtrack 127.0.0.1:7000 {added}")
    expect result.exit_code == 2 and result.stdout == "" and result.stderr.contains(complaint)
  })
}

test "--check lists the clips, with no connection and no log" with scenarios {
  (rate, file, listing) = each(
    (
      "30",
      "# Evening show\r\n\r\ntrailer 1:30 0 899\r\nmain\t2:05.5   1000\t45999\r\ncredits-2 27:05.50 900 999",
      """
        trailer: 1:30.000 to 2:00.000, frames 0 to 899
        main: 2:05.500 to 27:05.500, frames 1000 to 45999
        credits-2: 27:05.500 to 27:08.834, frames 900 to 999

        """,
    ),
    (
      "29.97",
      "logo 0:00 0 899\nflash 0:30.031 0 0\nfilm 59:59.9 500 108391\n",
      """
        logo: 0:00.000 to 0:30.031, frames 0 to 899
        flash: 0:30.031 to 0:30.065, frames 0 to 0
        film: 59:59.900 to 119:59.900, frames 500 to 108391

        """,
    ),
  )
  with_dome(() => {
    meddle(1, "show")  // A keeper that connected would black it out.
    write_file("show.txt", file)
    result = run_command("{devices} --fps {rate} --clips show.txt --check")
    expect result.exit_code == 0 and result.stdout == listing and result.stderr == ""
    expect lit()[0] and read_file("drift.csv") is none
  })
}

test "--check lists clips that are at the edges of what's allowed" with scenarios {
  (added, file, listing) = each(
    (
      "--fps 24",
      "Logo 0:00 0 23\n  # Once more\n\tlogo 0:01 0 23 \n",
      "Logo: 0:00.000 to 0:01.000, frames 0 to 23\nlogo: 0:01.000 to 0:02.000, frames 0 to 23\n",
    ),
    (
      "--fps 23.976",
      "last 71582:47.295 4294967295 4294967295\n",
      "last: 71582:47.295 to 71582:47.337, frames 4294967295 to 4294967295\n",
    ),
    (
      "--fps 1000 --allowed-frames 6 --delay 01=0200",
      "flash 0:59.999 7 7\n",
      "flash: 0:59.999 to 1:00.000, frames 7 to 7\n",
    ),
  )
  with_dome(() => {
    write_file("show.txt", file)
    one_player = "--soundtrack 127.0.0.1:7000 --player 127.0.0.1:7001"
    result = run_command("{one_player} {added} --clips show.txt --check")
    expect result.exit_code == 0 and result.stdout == listing and result.stderr == ""
  })
}

test "a running order that's wrong is refused before connecting, naming the file" with scenarios {
  (rate, file, complaint) = each(
    (
      "29.97",
      "# The logo ends a little after 0:30.030\nlogo 0:00 0 899\nflash 0:30.030 0 0\n",
      "line 3",
    ),
    ("30", "trailer 1:30 0 899\nmain 2:05 1000 999\ncredits 1:00 0 9\n", "line 2"),
    ("30", "trailer 1:30 0 899\n\n\nmain 2:60 1000 45999\n", "line 4"),
    ("60", "logo 0:00 0 59\nmain 0:10 100 699\nlogo 5:00 0 59\n", "line 3"),
    ("30", "logo 0:00 0 59\nmain 0:10 100 699 # the film\n", "line 2"),
    ("30", "# Nothing tonight\n\n", "no clips"),
  )
  with_dome(() => {
    meddle(1, "show")
    write_file("show.txt", file)
    result = run_command("{devices} --fps {rate} --clips show.txt {each("", "--check")}")
    expect result.exit_code == 2 and result.stdout == ""
    expect result.stderr.contains("show.txt") and result.stderr.contains(complaint)
    expect lit()[0] and read_file("drift.csv") is none
  })
}

test "a running order that's missing is refused, and so is --check without one" with scenarios {
  with_dome(() => {
    (added, complaint) = each(
      ("--clips show.txt", "show.txt"),
      ("--clips tonight.txt", "tonight.txt"),
      ("--check", "--clips"),
    )
    result = run_command("{arguments} {added}")
    expect result.exit_code == 2 and result.stdout == "" and result.stderr.contains(complaint)
  })
}

test "a comment in the running order may be in any encoding" with scenarios {
  with_dome(() => {
    write_file("show.txt", concat(["# Caf", [0xe9], "\nlogo 0:00 0 59\n"]))
    expect run_command("{arguments} --clips show.txt --check").exit_code == 0
  })
}

// The tests' own idea of a clip, which shares no code with the keeper's.
data Reel { name: Text, start_ms: Int, first: Int, last: Int }

data Show { rate: F64, reels: List<Reel>, delays_ms: [Int; players] = [0, 0, 0] }

const evening = Show {
  rate: 30.0,
  reels: [
    Reel { name: "trailer", start_ms: 8000, first: 300, last: 419 },
    Reel { name: "main", start_ms: 20_000, first: 1000, last: 1599 },
  ],
}

fn Show.file(self) -> Text {
  @reels
    .map(reel => {
      seconds = (reel.start_ms / 1000 % 60).zero_pad(2)
      start = "{reel.start_ms / 60_000}:{seconds}.{(reel.start_ms % 1000).zero_pad(3)}"
      "{reel.name} {start} {reel.first} {reel.last}\n"
    })
    .join("")
}

// It's none in a gap.
fn Show.right_frame(self, position: Duration) -> Int? {
  for reel in @reels {
    // It divides last, since 2.28 * 25 falls just short of 57 in floating point.
    played = F64((position - 1ms * reel.start_ms).micros()) * @rate / 1_000_000.0
    frame = reel.first + (played.floor().to_int() else panic("a show is finite"))
    if reel.first <= frame <= reel.last { return frame }
  }

  none
}

fn Show.has_frame(self, frame: Int) -> Bool { @reels.any(reel => reel.first <= frame <= reel.last) }

// Whether a clip is on, and this player is close to its own right frame.
fn Show.is_close(self, player: Int, frame: Int, position: Duration, is_playing: Bool) -> Bool {
  later = if is_playing { position + 1ms * @delays_ms[player - 1] } else { position }
  @right_frame(position) is not none
    and @right_frame(later) is some(right)
    and (frame - right).abs() <= 2
}

fn Show.was_close(self, order: Heard) -> Bool {
  @is_close(order.player, order.frame, order.position, order.sound_was_playing)
}

fn Show.is_up(self) -> Bool {
  is_all_lit()
    and (every index in 0..players {
      @is_close(index + 1, frames()[index], position(), Stage.is_playing())
    })
}

fn frames() -> List<Int> { Stage.frames(Clock.monotonic()) }

fn Dome.heard_where(self, prefix: Str) -> List<Heard> {
  @recorded().filter(heard => heard.line.starts_with(prefix))
}

fn heard(prefix: Str) -> List<Heard> { Stage.heard_where(prefix) }

fn seek_targets() -> List<Int> { heard("seek").filter_map(seek => seek.line[5..].to_int()) }

fn is_waiting_at(frame: Int) -> Bool { not lit().has(true) and frames().all(at => at == frame) }

// Starts the keeper with the soundtrack at this position.
fn open_show(show: Show, from: Duration, holds: [Duration]) -> HostProcess {
  fit_out(show.rate, holds)
  Stage.start_recording()
  happen(:skip(from))
  write_file("show.txt", show.file())
  var line = "{devices} --fps {show.rate} --clips show.txt"
  for index, ms in show.delays_ms {
    if ms > 0 { line.add(" --delay {index + 1}={ms}") }
  }

  start_command(line)
}

// Whatever the scene does, no player may be shown in a gap or outside the allowed frames, nor be
// lit at or sent to a frame that's in no clip.
fn with_clips(
  show: Show,
  from: Duration,
  scene: fn(HostProcess),
  holds: [Duration] = [0s, 130ms, 500ms],
) {
  with_dome(() => {
    scene(open_show(show, from, holds))
    expect heard("show").filter(shown => not show.was_close(shown)) == []
    expect heard("").filter(line => line.was_lit and not show.has_frame(line.frame)) == []
    expect seek_targets().filter(target => not show.has_frame(target)) == []
    expect Stage.tally().orders_to_soundtrack == 0 and Stage.tally().shown_while_starting == 0
  })
}

fn position() -> Duration { Stage.position(Clock.monotonic()) }

// Waits until the soundtrack has played up to this position.
fn play_to(goal: Duration) { wait(goal - position()) }

const prompt = [0s, 0s, 0s]

// Where the soundtrack was as each lit player went dark.
fn blackouts() -> List<Duration> {
  heard("dark").filter(order => order.was_lit).map(order => order.position)
}

// No player is lit in a gap, or at a frame that's in no clip.
fn Show.is_fit_to_see(self) -> Bool {
  (are_lit, at) = (lit(), frames())
  every index in 0..players {
    if are_lit[index] {
      @right_frame(position()) is not none and @has_frame(at[index])
    }
  }
}

test "--check takes delays anywhere, and prints what it would without them" with scenarios {
  with_dome(() => {
    write_file("show.txt", "main 2:05.5 1000 45999\n")
    line = each("{arguments} --delay 2=100", "--delay 3=200 --delay 1=0 {arguments}")
    result = run_command("{line} --clips show.txt --check")
    expect result.exit_code == 0 and result.stderr == ""
    expect result.stdout == "main: 2:05.500 to 27:05.500, frames 1000 to 45999\n"
  })
}

test "a wrong --delay is refused before connecting, and by --check" with scenarios {
  with_dome(() => {
    meddle(1, "show")
    write_file("show.txt", "main 2:05.5 1000 45999\n")
    value = each("2=201", "4=100", "0=100", "2=100 --delay 1=40 --delay 2=100", "100", "2=-40", "")
    result = run_command("{arguments} --delay {value} {each("", "--clips show.txt --check")}")
    expect result.exit_code == 2 and result.stdout == "" and result.stderr.contains("--delay")
    expect lit()[0] and read_file("drift.csv") is none
  })
}

fn is_up_at(goals: [Int; players]) -> Bool {
  is_all_lit() and (every index in 0..players { (frames()[index] - goals[index]).abs() <= 1 })
}

fn Row.moment(self) -> Moment { calendar.parse(@time) else panic("that's a time") }

const delayed_evening = Show { ..evening, delays_ms: [0, 100, 200] }

type DelayMs = Int where 0 <= it <= 200

fn Show.with_delays(self, delays_ms: [DelayMs; players]) -> Show {
  Show { ..self, delays_ms: [delays_ms[0], delays_ms[1], delays_ms[2]] }
}

type Percent = Int where -1500 <= it <= 1500
type LagMs = Int where 0 <= it <= 950
type Error = Int where -8 <= it <= 8

const opening_and_main = Show {
  rate: 30.0,
  reels: [
    Reel { name: "opening", start_ms: 0, first: 0, last: 1799 },
    Reel { name: "main", start_ms: 120_000, first: 5000, last: 5999 },
  ],
}

test "--check lists the same clips at several rates, and they may overlap at a slower one"
    with scenarios {
  with_dome(() => {
    write_file("show.txt", "opening 0:00 0 1799\nmain 2:00 5000 5999\n")
    (added, opening_ends, main_ends) = each(
      ("--fps 30", "1:00.000", "2:33.334"),
      ("--fps 60 --delay 2=100 --delay 3=140", "0:30.000", "2:16.667"),
      ("--fps 15", "2:00.000", "3:06.667"),
    )
    listed = run_command("{devices} {added} --clips show.txt --check")
    expect listed.exit_code == 0
      and listed.stdout.lines() == [
        "opening: 0:00.000 to {opening_ends}, frames 0 to 1799",
        "main: 2:00.000 to {main_ends}, frames 5000 to 5999",
      ]

    refused = run_command("{devices} --fps 14 --clips show.txt")
    expect refused.exit_code == 2 and refused.stdout == "" and refused.stderr.contains("line 2")
  })
}

fn is_all_at(frame: Int) -> Bool { is_all_lit() and frames().all(at => at == frame) }
