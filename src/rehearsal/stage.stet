// Puts a pretend dome on the network.
import error
import net
import streams
import tasks
import ./dome { Dome }

const max_line_bytes = 256

pub shared port Stage = Dome { apply, time_to_read, hear, look, tally }

// Listens for each device, at ports that count up from the soundtrack's.
pub fn listen(first_port: net.Port, players: Size) -> List<net.Conn> {
  var listeners = List<net.Conn>()
  for device in 0..=players {
    port = net.Port.of(first_port.number() + device) else fail error.other("too few ports")
    listeners.push(net.listen("127.0.0.1", port))
  }

  listeners
}

// Answers for every device until it's canceled.
pub fn serve(listeners: [net.Conn]) {
  tasks.each_index(listeners.size, device => {
    tasks.workers(
      () => listeners[device].next_client(),
      client => {
        talk(device, client) catch _ {}  // The keeper may go away at any time.
      },
    )
  })
}

fn talk(device: Int, client: net.Conn) {
  connected = Clock.monotonic()
  var lines = streams.LineReader.new(max_line_bytes)
  while client.next_line(edit lines) {
    line = lines.line().utf8_lossy()
    if not waits_out(Stage.time_to_read(device, line, Clock.monotonic())) { return }
    match Stage.hear(device, line, connected, Clock.monotonic()) {
      :reply(text, lag) => {
        if not waits_out(lag) { return }
        client.add(text)
      }
      :nothing => {}
      :hang_up => return
    }
  }
}

// Returns false if the task is canceled first.
fn waits_out(time: Duration) -> Bool { time <= 0s or tasks.sleep(time) is :woke }
