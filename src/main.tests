// These tests run the real main against the rehearsal's pretend dome, on a simulated network.
import sim
import server/scenarios { HostProcess, becomes_true, consistently, start_command, wait }
import ./rehearsal/dome { Dome, Event, Tally }
import ./rehearsal/stage { Stage }

const players = 3
const arguments = "--soundtrack 127.0.0.1:7000 --player 127.0.0.1:7001 --player 127.0.0.1:7002 --player 127.0.0.1:7003 --fps 30"

with Stage = Dome.new(players, 30.0, Clock.monotonic())

fn serve_dome() {
  stage.serve(stage.listen(7000, players) catch e { panic("{e}") })
}

fn with_dome(scene: fn()) {
  sim.set_max_delay(1ms)
  scenarios.run(main, autostart: false, beside: serve_dome, scene)
}

// Starts the keeper and waits for a whole picture. Whatever the scene does, the soundtrack must get
// no orders, and no player may be shown outside the allowed frames.
fn with_show(scene: fn(HostProcess)) {
  with_dome(() => {
    process = start_command(arguments)
    expect becomes_true(2s, is_in_step)
    scene(process)
    expect Stage.tally().orders_to_soundtrack == 0 and Stage.tally().worst_reveal <= 2
  })
}

fn happen(event: Event) { expect Stage.apply(event, Clock.monotonic()) }

fn lit() -> List<Bool> { Stage.look(Clock.monotonic()).map(seen => seen.is_lit) }

fn frames_ahead() -> List<Int> { Stage.look(Clock.monotonic()).map(seen => seen.frames_ahead) }

fn is_in_step() -> Bool {
  not lit().has(false) and frames_ahead().all(off => off.abs() <= 1)
}

test "players whose clocks are off are held in step, with no blackout" with scenarios {
  with_show(_ => {
    expect consistently(40s, is_in_step)  // Left alone, they'd be over two frames off.
    expect Stage.tally().blackouts == 0
  })
}

test "a crashed projector comes back at the right frame, while the others play on" with scenarios {
  with_show(_ => {
    happen(:crash(2))
    expect consistently(2s, () => lit() == [true, false, true])
    expect becomes_true(2s, is_in_step)
    expect Stage.tally().blackouts == 0
  })
}
