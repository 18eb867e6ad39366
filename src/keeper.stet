// Runs the show: one task follows the soundtrack, and each player has a task of its own, so that
// none can hold up another. All that they share is the soundtrack's latest reading.
import settings
import tasks
import ./correction { Limits }
import ./drift_log
import ./link { Fault, Link }
import ./notices
import ./pending_start { PendingStart }
import ./player { Player, Step }
import ./protocol
import ./running_order { RunningOrder }
import ./soundtrack { Reading }
import ./status { Status }
import ./timing { Exchange, FrameRate }

// How long a dropped player has to close its connection, before the keeper goes on to a new one.
const drop_time = 200ms

const new_reading = tasks.Notify.new()

shared port Sound = Latest { get, set }

type Latest { reading: Reading? = none }  // It's none while the soundtrack can't be reached.

fn Latest.get(self) -> Reading? { @reading }

fn Latest.set(edit self, reading: Reading?) {
  @reading = reading
  new_reading.wake_all()
}

// All that one player's task is given. Players are numbered from 1.
pub data Assignment {
  number: Int,
  peer: settings.Peer,
  limits: Limits,
  running_order: RunningOrder,
}

// Keeps the players in step until it's canceled.
pub fn run(
  sound_system: settings.Peer,
  running_order: RunningOrder,
  rate: FrameRate,
  assignments: [Assignment],
) {
  with Sound = Latest {} {
    _ = tasks.all(
      () => watch_soundtrack(sound_system, running_order, rate),
      () => tasks.each_index(assignments.size, index => keep_player(assignments[index])),
    )
  }
}

fn watch_soundtrack(peer: settings.Peer, running_order: RunningOrder, rate: FrameRate) {
  // The soundtrack is never moved: all that it's sent is questions.
  claim never uses Net.write except [Link.ask]

  link.keep_connected("soundtrack", peer, (edit connection) => {
    poll_soundtrack(edit connection, running_order, rate) catch failure {
      Sound.set(none)
      fail failure
    }
  })
}

fn poll_soundtrack(edit connection: Link, running_order: RunningOrder, rate: FrameRate) {
  claim before Sound.set(latest) { last read_soundtrack returned reading and latest == reading }

  var question: u64 = 0
  loop {
    question += 1
    reading = read_soundtrack(edit connection, question)
    announce_soundtrack(Sound.get(), reading)
    if running_order.describe(reading.position(), rate) is some(words) {
      notices.post("clip", words)
    }

    Sound.set(reading)
    if tasks.sleep(soundtrack.interval - reading.exchange.round_trip()) is not :woke { return }
  }
}

fn read_soundtrack(edit connection: Link, question: u64) -> Reading {
  // The reading's times are from before the question went out, and after the reply came in.
  claim before Link.exchange(_, _) { Clock.monotonic called }
  claim if succeeds {
    (every Clock.monotonic returned time { result.exchange.asked <= time })
      and after Link.exchange returned _ { Clock.monotonic returned result.exchange.answered }
  }

  asked = Clock.monotonic()
  line = connection.exchange(question)
  exchange = Exchange { asked, answered: Clock.monotonic() }
  protocol.parse_reading(line, question, exchange) else fail Fault.bad_reply
}

fn announce_soundtrack(previous: Reading?, reading: Reading) {
  change = if previous is some(before) { soundtrack.change_between(before, reading) } else { none }
  if previous is not none and change is none { return }
  skipped = if change == :skip { "skipped, and " } else { "" }
  motion = if reading.is_playing { "playing from" } else { "paused at" }
  notices.post("soundtrack", "{skipped}{motion} {reading.position()}")
}

fn player_name(number: Int) -> Text { "player {number}" }

fn keep_player(assignment: Assignment) {
  claim before Player.follow(judged, _, _) { judged.limits == assignment.limits }

  // A player that's dropped as it starts has still to be seen to move.
  var pending_start: PendingStart? = none
  link.keep_connected(
    player_name(assignment.number),
    assignment.peer,
    (edit connection) => run_session(assignment, edit connection, edit pending_start),
  )
}

fn run_session(assignment: Assignment, edit connection: Link, edit pending_start: PendingStart?) {
  claim never uses Net.write except [Link.ask, Link.order]

  // A mistaken address could be the soundtrack's, so nothing gets an order before it has answered
  // as a player.
  claim before Link.order(_, _) { protocol.parse_report returned some(_) }

  // Only `follow`, whose claims say when, can have a player shown.
  claim before Link.order(_, orders) {
    if orders.has(:show) { last Player.follow returned step and step.orders.has(:show) }
  }

  // Between the opening orders and the farewell, it's sent just what its Player decides. So nothing
  // goes out straight from a reply, and the Player's claims about skips cover every correction.
  claim before Link.order(_, orders) {
    if drive_player returned _ or drive_player failed _ {
      orders == [:dark, :speed(1000)] or orders == [:speed(1000)]
    } else if not Link.order called {
      orders == [:dark, :speed(1000)]
    } else {
      (last Player.follow returned step and orders == step.orders)
        or (last Player.restart_if_due returned restart and orders == restart)
        or (last Player.end_clip_if_due returned ending and orders == ending)
        or (last Player.lose_soundtrack returned release and orders == release)
    }
  }

  // A second Player would use the same numbers, and could take an old reply for a new one.
  claim Player.new.calls.size <= 1

  // Whatever state it was found in, it's dark and at its normal speed before it's measured.
  claim before Player.follow(_, _, _) {
    any Link.order(_, orders) returned _ { orders == [:dark, :speed(1000)] }
  }

  // Its last orders are a farewell, which blacks it out if it's dropped.
  claim if fails {
    after drive_player failed _ { Link.say_farewell(orders: [:dark, :speed(1000)]) called }
  }

  claim if succeeds { Link.say_farewell(orders: [:speed(1000)]) called }
  claim before Link.order(_, _) { not Link.say_farewell returned _ }

  // However the session ends, no nudge is left running with nobody to watch it.
  claim before Link.say_farewell(_, orders, _) { orders.last() == :speed(1000) }

  recognize_player(edit connection)
  drive_player(assignment, edit connection, edit pending_start) catch failure {
    if not tasks.is_canceled() {
      // Its picture may be frozen, or drifting.
      connection.say_farewell([:dark, :speed(protocol.normal_speed)], drop_time)
      fail failure
    }
  }

  // The keeper is being stopped. The show goes on without it, so no nudge may be left running.
  // The connection ends with the keeper, so the player gets all of its usual time to reply first.
  connection.say_farewell([:speed(protocol.normal_speed)], link.patience)
}

// Fails unless the device at this address answers as a player.
fn recognize_player(edit connection: Link) {
  // One that's lit is taken on however late it said so, or it would never be told to go dark.
  if connection.late_greeting() is some(line) and protocol.parse_report(line)?.is_lit == true {
    return
  }

  _ = protocol.parse_report(connection.greet()) else fail Fault.bad_reply
}

// Returns when the task is canceled.
fn drive_player(assignment: Assignment, edit connection: Link, edit pending_start: PendingStart?) {
  // Each decision is sent before the next is made, and is never sent again.
  claim before Link.order(_, _) {
    Link.order.calls.size
      == Player.follow.calls.size
        + Player.restart_if_due.calls.size
        + Player.end_clip_if_due.calls.size
        + Player.lose_soundtrack.calls.size
  }

  // A decision is made on the soundtrack's latest reading, and so knows of every skip heard of.
  claim before Player.follow(_, sound, _) {
    last Sound.get returned some(latest) and sound == latest
  }

  // A question is stamped before it's sent, and goes out under its own number.
  claim before Link.ask(_, question) { last Player.ask returned some(asked) and asked == question }

  claim before Player.ask(_, now) { last Clock.monotonic returned time and time == now }

  Assignment { number, limits, running_order, .. } = assignment
  connection.order(player.opening_orders)
  notices.post(player_name(number), "dark")
  var state = Player.new(limits, pending_start, running_order), player_status = Status.new()
  while not tasks.is_canceled() {
    if Sound.get() != state.sound {
      match Sound.get() {
        some(sound) => follow_reading(number, connection, edit state, edit player_status, sound)
        none => connection.order(state.lose_soundtrack())
      }
    }

    ending = Step { orders: state.end_clip_if_due(Clock.monotonic()) }
    connection.order(ending.orders)
    report_step(number, state, edit player_status, ending)
    connection.order(state.restart_if_due(Clock.monotonic()))
    pending_start = state.pending_start
    if state.ask(Clock.monotonic()) is some(question) { connection.ask(question) }
    listen(edit connection, edit state)
  }
}

fn follow_reading(
  number: Int,
  connection: Link,
  edit state: Player,
  edit player_status: Status,
  sound: Reading,
) {
  // No order that `follow` gives is left out.
  claim if succeeds {
    last Player.follow returned step and Link.order(orders: step.orders) returned _
  }

  was_lit = state.is_lit
  step = state.follow(sound, Clock.monotonic())

  // A player that missed one order may have missed others, and a new connection starts it afresh.
  if step.measurement is some(measured) and measured.answer.report.is_lit != was_lit {
    fail Fault.missed_order
  }

  connection.order(step.orders)
  report_step(number, state, edit player_status, step)
}

fn report_step(number: Int, state: Player, edit player_status: Status, step: Step) {
  if step == Step {} { return }
  if step.measurement is some(measured) {
    drift_log.record(number, measured, state.is_lit, step.orders)
  }

  if player_status.describe(state, step, Clock.monotonic()) is some(words) {
    notices.post(player_name(number), words)
  }
}

// Waits for a reply, for news of the soundtrack, or until something is due.
fn listen(edit connection: Link, edit state: Player) {
  // A reply is only noted, and causes nothing until `follow` has seen that there was no skip.
  claim never uses Net.write
  claim before Player.hear(_, report, _) {
    last protocol.parse_report returned some(parsed) and report == parsed
  }

  // It's stamped after it has arrived.
  claim before Player.hear(_, _, now) {
    next_line_or_news returned some(_)
      and after next_line_or_news returned _ { Clock.monotonic returned now }
  }

  reply_deadline = state.questions.waiting_since().map(asked => asked + link.patience)
  wake = min(reply_deadline else MonotonicTime.distant_future(), state.next_due())
  line = next_line_or_news(edit connection, state.sound, wake)
  now = Clock.monotonic()
  if line is some(reply) {
    state.hear(protocol.parse_report(reply) else fail Fault.bad_reply, now)
  }

  if state.questions.waiting_since() is some(asked) and now >= asked + link.patience {
    fail Fault.silent
  }
}

// Returns none at `wake`, or as soon as there's a newer reading than the one that was seen.
fn next_line_or_news(edit connection: Link, seen: Reading?, wake: MonotonicTime) -> List<u8>? {
  tasks.cancel_when(
    () => connection.next_line(),
    () => {
      _ = new_reading.wait_until(wake - Clock.monotonic(), () => Sound.get() != seen)
    },
  )
}
