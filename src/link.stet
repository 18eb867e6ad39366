// A connection to the soundtrack or to a player.
import error
import net
import settings
import streams
import tasks
import ./notices
import ./protocol { Order }

// A device that takes longer than this to connect, to take a line or to answer is given up on.
pub const patience = 1s

const retry_pause = 250ms
const max_line_bytes = 256  // The longest reply has about 70.

pub table Fault | message: Str {
  hung_up       | "it closed the connection"
  silent        | "it didn't answer in time"
  bad_reply     | "its reply isn't one that was expected"
  missed_order  | "its picture isn't as it was ordered"
}

pub type Link {
  connection: net.Conn,
  lines: streams.LineReader,
  earlier: Earlier,
  ending: Ending = :close,
}

// Connections that a slow player was given up on. They're kept until it answers on a new one.
type Earlier {
  // It may not have read its farewell yet. If this were closed, its late reply would reset the
  // connection, and it would stay lit.
  dropped: net.Conn? = none,

  // It may yet answer its greeting here, which is the only way to learn that it's lit.
  unanswered: net.Conn? = none,
}

// What becomes of a connection when its session fails.
type Ending = close | keep_as_dropped | keep_as_unanswered

// Runs a session on one connection after another, until the task is canceled.
pub fn keep_connected(
  name: Str,
  peer: settings.Peer,
  session: fn(edit Link) fails Fault | error.Error,
) {
  var earlier = Earlier {}
  loop {
    {
      connection = net.connect_within(peer.host, peer.port, patience)
      lines = streams.LineReader.new_fail_fast(max_line_bytes)
      var link = Link { connection, lines, earlier: replace(edit earlier, Earlier {}) }
      session(edit link) catch failure {
        earlier = take link.earlier
        match link.ending {
          :close => {}
          :keep_as_dropped => earlier.dropped = take link.connection
          :keep_as_unanswered => earlier.unanswered = take link.connection
        }

        fail failure
      }
    } catch failure {
      if tasks.is_canceled() { return }
      match failure {
        Fault(fault) => notices.post(name, "out of reach: {fault.message}")
        error.Error(cause) => notices.post(name, "out of reach: {cause}")
      }
    }

    if tasks.sleep(retry_pause) is not :woke { return }
  }
}

pub fn Link.ask(self, question: u64) {
  claim before net.Conn.add(_, bytes) { bytes == "where {question}\n".bytes }

  @send(protocol.question_line(question))
}

pub fn Link.order(self, orders: [Order]) {
  // The lines of these orders are sent, in order, and nothing else is.
  claim before net.Conn.add(_, bytes) {
    bytes == orders.map(protocol.order_line).join("").bytes and not net.Conn.add called
  }

  claim if succeeds and not orders.is_empty() { net.Conn.add returned _ }

  if not orders.is_empty() { @send(orders.map(protocol.order_line).join("")) }
}

// Asks a question and waits for the next line.
pub fn Link.exchange(edit self, question: u64) -> List<u8> {
  @ask(question)
  line = tasks.limit_waits(patience, () => @next_line()) else fail Fault.silent
  @earlier = Earlier {}
  line
}

// The first exchange with a player. An answer that's too late for this comes from `late_greeting`.
pub fn Link.greet(edit self) -> List<u8> {
  @exchange(0) catch Fault(fault) {
    if fault is :silent and @earlier.unanswered is none {
      Net.shutdown(@connection)  // A player that takes one connection at a time has to move on.
      @ending = :keep_as_unanswered
    }

    fail fault
  }
}

// The answer to a greeting on an earlier connection, if it has come since that was given up on.
pub fn Link.late_greeting(edit self) -> List<u8>? {
  if Net.peek(try @earlier.unanswered) is :quiet { return none }
  connection = try @earlier.unanswered.take()
  var lines = streams.LineReader.new_fail_fast(max_line_bytes)

  // If that connection broke, the next greeting that's late takes its place.
  has_line = tasks.limit_waits(patience, () => connection.next_line(edit lines)) catch _ { false }
  if has_line { copy lines.line() } else { none }
}

// Returns none if the wait was interrupted, which loses no input.
pub fn Link.next_line(edit self) -> List<u8>? {
  has_line = @connection.next_line(edit @lines) catch failure {
    if failure.cause is :timed_out | :stopped { return none }
    fail failure
  }

  if not has_line { fail Fault.hung_up }
  copy @lines.line()
}

// Tries to deliver some last orders, even after a cancel. It reads to the end, for up to `time`,
// because closing with a reply unread would reset the connection, and the player could lose them.
pub fn Link.say_farewell(edit self, orders: [Order], time: Duration) {
  claim Link.order(orders: orders) called

  @ending = :keep_as_dropped
  tasks.uncanceled(time, () => {
    @order(orders)
    Net.shutdown(@connection)
    while @connection.next() is not none {}
  }) catch _ {}  // There's no other way to reach it.
}

fn Link.send(self, text: Str) { tasks.limit_waits(patience, () => @connection.add(text)) }
