// The tests in this folder run the real main against the rehearsal's pretend dome, on a simulated
// network. There's a file for each subject. They describe a show by show.tests, take generated
// inputs from inputs.tests, and run it and look at it by the helpers here.
import csv
import time as calendar
import server/scenarios { HostProcess, read_file, start_command, wait, write_file }
import ../main { devices, with_dome }
import ../rehearsal/dome { Dome, Event, Heard }
import ../rehearsal/stage { Stage }
import ./show { Show, players }

// The show that's on.
pub shared port Tonight = Bill { get, set }

pub data Bill { show: Show = Show {} }

fn Bill.get(self) -> Show { @show }

fn Bill.set(edit self, take show: Show) { @show = show }

pub fn new_dome(rate: F64 = 30.0) -> Dome { Dome.new(players, rate, Clock.monotonic()) }

fn Dome.swap_for(edit self, take other: Dome) { self = other }

with scenarios, Stage = new_dome(), Tonight = Bill {}

// Running a show

// The standing rules that a test can be let off. Do that only if the scene can break one before the
// keeper could know, as when it shows a player itself, or a skip or a slip races with a showing.
pub type Rule = shown_close | shown_after_starting | lit_in_a_clip

// Starts the keeper on this show. It doesn't run until the scene first waits, so whatever the scene
// does before that is how it finds the dome.
pub fn with_show(show: Show, scene: fn(HostProcess), except: [Rule] = []) {
  with_dome(() => {
    set_up(show)
    scene(start_keeper())
    expect_standing_rules(show, except)
  })
}

// The same, for a scene that begins once the whole picture is up.
pub fn with_lit_show(show: Show, scene: fn(HostProcess)) {
  with_show(show, process => {
    expect soon(2s, () => is_lit_within(1))
    scene(process)
  })
}

// A scene needs this only to start another keeper.
pub fn start_keeper() -> HostProcess { start_command("{devices} {Tonight.get().options()}") }

fn set_up(show: Show) {
  Tonight.set(show)
  Stage.swap_for(new_dome(show.rate))
  Stage.start_recording()
  happen(:skip(show.from))
  for index in 0..players {
    happen(:seek_in(index + 1, show.seek_times[index]))
    happen(:start_in(index + 1, show.start_times[index], show.says))
  }

  if not show.reels.is_empty() { write_file("show.txt", show.file()) }
}

fn expect_standing_rules(show: Show, except: [Rule]) {
  expect Stage.tally().orders_to_soundtrack == 0
  expect seek_targets().filter(target => not show.has_frame(target)) == []
  if not except.has(:shown_close) { expect wrong_showings() == [] }
  if not except.has(:shown_after_starting) { expect Stage.tally().shown_while_starting == 0 }
  if not except.has(:lit_in_a_clip) {
    expect heard("").filter(line => line.was_lit and not show.has_frame(line.frame)) == []
  }
}

// Making things happen

pub fn happen(event: Event) { expect Stage.apply(event, Clock.monotonic()) }

// Gives a player an order behind the keeper's back.
pub fn meddle(player: Int, order: Str) {
  expect Stage.hear(player, order, Clock.monotonic(), Clock.monotonic()) == :nothing
}

// Waiting

// The scenarios' own `becomes_true` and `consistently` look too seldom to see a short blackout.
pub fn soon(time: Duration, is_so: fn() -> Bool) -> Bool {
  deadline = Clock.monotonic() + time
  while not is_so() {
    if Clock.monotonic() >= deadline { return false }
    wait(10ms)
  }

  true
}

pub fn throughout(time: Duration, is_so: fn() -> Bool) -> Bool { not soon(time, () => not is_so()) }

// Waits until the soundtrack has played up to this position.
pub fn play_to(goal: Duration) { wait(goal - position()) }

// The dome as it is now

pub fn position() -> Duration { Stage.position(Clock.monotonic()) }

pub fn frames() -> List<Int> { Stage.frames(Clock.monotonic()) }

// This goes by the rehearsal, which knows of no clips and no delays.
pub fn frames_ahead() -> List<Int> { Stage.look(Clock.monotonic()).map(seen => seen.frames_ahead) }

pub fn lit() -> List<Bool> { Stage.look(Clock.monotonic()).map(seen => seen.is_lit) }

pub fn is_all_lit() -> Bool { not lit().has(false) }

// Whether every player is lit, and within this many frames of its own right frame. A pause is
// judged by the whole milliseconds that the soundtrack gives.
pub fn is_lit_within(limit: Int) -> Bool {
  (show, is_playing) = (Tonight.get(), Stage.is_playing())
  place = if is_playing { position() } else { 1ms * position().ms() }
  is_all_lit()
    and (every index in 0..players {
      show.frames_off(index + 1, frames()[index], place, is_playing) is some(off) and off <= limit
    })
}

// Whether every player is lit, at a frame that the test has worked out for itself.
pub fn is_lit_at(goals: [Int; players], give_or_take: Int = 0) -> Bool {
  is_all_lit()
    and (every index in 0..players { (frames()[index] - goals[index]).abs() <= give_or_take })
}

pub fn is_waiting_at(frame: Int) -> Bool { not lit().has(true) and frames().all(at => at == frame) }

// Whether no player is lit in a gap, or at a frame that's in no clip.
pub fn is_dark_outside_clips() -> Bool {
  (show, are_lit, at) = (Tonight.get(), lit(), frames())
  every index in 0..players {
    if are_lit[index] {
      show.right_frame(position()) is not none and show.has_frame(at[index])
    }
  }
}

// What the players have been sent so far

fn Dome.heard_where(self, prefix: Str) -> List<Heard> {
  @recorded().filter(heard => heard.line.starts_with(prefix))
}

pub fn heard(prefix: Str) -> List<Heard> { Stage.heard_where(prefix) }

pub fn seek_targets() -> List<Int> { heard("seek").filter_map(seek => seek.line[5..].to_int()) }

// Where the soundtrack was as each lit player went dark.
pub fn blackouts() -> List<Duration> {
  heard("dark").filter(order => order.was_lit).map(order => order.position)
}

// Those that came in a gap, or outside the allowed frames.
pub fn wrong_showings() -> List<Heard> {
  show = Tonight.get()
  heard("show").filter(shown => {
    off = show.frames_off(shown.player, shown.frame, shown.position, shown.sound_was_playing)
      else return true
    off > show.allowed_frames
  })
}

// What the keeper has written

// What the operator has been told of one subject, without the times.
pub fn notices_of(process: HostProcess, subject: Str) -> List<Text> {
  process.stdout().lines().filter_map(line => copy try line.cut_text(" {subject}: ").1)
}

pub data Row {
  time: Text,
  player: Int,
  frame: Int,
  motion: Text,
  drift_min: Int,
  drift_max: Int,
  picture: Text,
  orders: Text,
}

Row is csv.Csv

pub fn Row.moment(self) -> Moment { calendar.parse(@time) else panic("that's a time") }

pub fn stop_and_read_log(process: HostProcess, player: Int) -> List<Row> {
  process.signal(:term)
  expect process.wait_for_exit(1s) == 0
  log = read_file("drift.csv") else panic("there's a log")
  rows = csv.decode<Row>(log, ',') catch e { panic("{e}") }
  rows.filter(row => row.player == player)
}
