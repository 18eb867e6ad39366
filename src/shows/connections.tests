// Devices that crash, hang or disobey, and starting and stopping the keeper.
import unix
import server/scenarios { heal_network, main_host, start_command, wait }
import ../main { with_dome }
import ../rehearsal/dome { Event, Tally }
import ../rehearsal/stage { Stage }
import ./show { Show, uneven_seeks }
import ./theater {
  Bill, Tonight, frames_ahead, happen, is_lit_within, lit, meddle, new_dome, notices_of, soon,
  throughout, with_lit_show, with_show,
}

with scenarios, Stage = new_dome(), Tonight = Bill {}

test "a crashed projector comes back at the right frame, while the others play on" {
  with_lit_show(uneven_seeks, _ => {
    happen(:crash(2))
    expect throughout(2s, () => lit() == [true, false, true])
    expect soon(2s, () => is_lit_within(1))
    expect Stage.tally().blackouts == 0
  })
}

test "a player whose reply makes no sense is blacked out at once, and comes back" {
  with_lit_show(uneven_seeks, process => {
    happen(:garble(1))
    expect soon(150ms, () => lit() == [false, true, true])
    expect throughout(200ms, () => not lit()[0]) and soon(150ms, () => is_lit_within(1))
    wait(100ms)
    expect notices_of(process, "player 1")[2..]
      == ["out of reach: its reply isn't one that was expected", "dark", "lit"]
  })
}

test "a player that's dropped isn't left lit, however late it is" {
  with_lit_show(uneven_seeks, process => {
    // It's dropped after a second, and reads its next line once it has replied. Every later
    // connection is given up on before it has answered, so only the farewell can black it out.
    lag = each(1.1s, 3s, 20s)
    happen(:lag(1, lag))
    expect throughout(1s, () => is_lit_within(1))
    expect soon(lag - 800ms, () => not lit()[0])
    expect throughout(5s, () => lit() == [false, true, true])
    expect notices_of(process, "player 1").last() == "out of reach: it didn't answer in time"

    happen(:lag(1, 0s))
    expect soon(2s, () => is_lit_within(1))
  })
}

test "a player that hangs holds up no other, and comes back" {
  with_lit_show(uneven_seeks, _ => {
    happen(:hang(1, 4s))
    wait(200ms)
    happen(:skip(60s))
    wait(1s)
    expect lit()[1..] == [true, true] and frames_ahead()[1..].all(off => off.abs() <= 1)
    expect soon(6s, () => is_lit_within(1))
  })
}

test "connecting to a player that's switched off is given up after a second, and tried again" {
  with_show(uneven_seeks, process => {
    main_host().block_port(main_host(), 7002)
    wait(990ms)
    expect notices_of(process, "player 2") == [] and lit() == [true, false, true]
    wait(30ms)
    expect notices_of(process, "player 2") == ["out of reach: the peer timed out"]

    wait(each(0s, 700ms, 4s))
    heal_network()
    expect soon(3s, () => is_lit_within(1))
  })
}

test "a player that misses the order to show is put right" {
  with_show(uneven_seeks, _ => {
    happen(:pause)
    wait(4ms)
    happen(:hang(1, 20ms))
    expect soon(2s, () => is_lit_within(1))
  })
}

test "a player that lights up by itself is dropped, and measured again" {
  with_show(uneven_seeks, except: [:shown_close], process => {
    happen(:lag(1, 300ms))
    wait(5s)
    meddle(1, "show")
    expect lit()[0] and soon(1.5s, () => not lit()[0])
    wait(1s)
    expect notices_of(process, "player 1").has("out of reach: its picture isn't as it was ordered")
  })
}

test "without the soundtrack the show runs on, and a skip that was missed is made up" {
  with_lit_show(uneven_seeks, _ => {
    happen(each(Event.crash(0), :hang(0, 2s)))
    expect throughout(1.5s, () => is_lit_within(1))
    happen(:skip(60s))
    expect soon(4s, () => is_lit_within(1))
  })
}

test "no nudge is left on while the soundtrack is out of reach" {
  with_lit_show(uneven_seeks, process => {
    happen(:slip(1, 5))
    wait(300ms)
    expect Stage.speeds()[0] == 970
    (trouble, noticed, reason) = each(
      (Event.crash(0), 40ms, "it closed the connection"),
      (Event.garble(0), 40ms, "its reply isn't one that was expected"),
      (Event.hang(0, 3s), 1040ms, "it didn't answer in time"),
    )
    happen(trouble)
    expect soon(noticed, () => Stage.speeds() == [1000, 1000, 1000])
    expect soon(4s, () => Stage.speeds()[0] < 1000) and Stage.tally().blackouts == 0
    expect notices_of(process, "soundtrack")[1] == "out of reach: {reason}"
  })
}

test "a soundtrack that's listed as a player gets no orders" {
  with_dome(() => {
    happen(:lag(0, each(0s, 1.1s)))
    _ = start_command("--soundtrack localhost:7000 --player 127.0.0.1:7000 --fps 30")
    wait(4s)
    expect Stage.tally() == Tally {}
  })
}

test "a player that's lit or nudged as the keeper connects is put right at once" {
  with_show(uneven_seeks, _ => {
    happen(:hang(0, 5s))  // With no soundtrack there's no measurement, which might do it instead.
    meddle(1, "show")
    meddle(2, "speed 1030")
    for order in ["show", "speed 970"] { meddle(3, order) }
    expect soon(20ms, () => not lit().has(true) and Stage.speeds() == [1000, 1000, 1000])
    expect throughout(4s, () => not lit().has(true))
    expect soon(5s, () => is_lit_within(1))
  })
}

test "a player that's found lit goes dark, even if it never answers in time" {
  with_show(Show { ..uneven_seeks, from: 60s }, except: [:shown_close], _ => {
    meddle(1, "show")
    happen(:lag(1, 1.1s))
    expect soon(2s, () => lit() == [false, true, true])
  })
}

// A hang loses whatever the player is sent meanwhile, which may be its farewell or a first
// question.
test "a player that's lit at the wrong frame goes dark, however it got there and however slow" (
  was_lit_by_keeper: Bool,
  hang: u8,
  delay: u8,
  lag: u8,
) {
  set_time_limit(120s)
  with_show(uneven_seeks, _ => {
    if was_lit_by_keeper { expect soon(2s, () => is_lit_within(1)) } else { meddle(1, "show") }

    happen(:slip(1, 3000))
    happen(:hang(1, 20ms * hang))
    happen(:read_late(1, 20ms * delay))
    happen(:lag(1, 20ms * lag))

    // There's time for one slow answer after the hang, and to connect before and after it.
    expect soon(20ms * (Int(hang) + delay + lag) + 4s, () => not lit()[0])
  })
}

test "stopping the keeper leaves the show running, with no nudge left on" {
  with_lit_show(uneven_seeks, process => {
    happen(:slip(1, 5))
    wait(300ms)
    expect Stage.speeds()[0] == 970
    process.signal(each(unix.SignalKind.int, :term, :hup))
    expect process.wait_for_exit(1s) == 0 and Stage.speeds() == [1000, 1000, 1000]

    before = frames_ahead()[0]
    wait(5s)
    expect (frames_ahead()[0] - before).abs() <= 1 and not lit().has(false)
  })
}

test "stopping the keeper ends the nudge of a player that's slow to reply, too" {
  with_lit_show(uneven_seeks, process => {
    happen(:lag(1, each(150ms, 500ms, 950ms)))
    happen(:slip(1, -5))
    expect soon(2s, () => Stage.speeds()[0] == 1030)
    wait(10ms)  // The next question is on its way.
    process.signal(:term)
    expect process.wait_for_exit(1.5s) == 0
    wait(1s)
    expect Stage.speeds() == [1000, 1000, 1000] and not lit().has(false)
  })
}

test "no nudge is left on a player that was dropped before the keeper stopped" {
  with_lit_show(uneven_seeks, process => {
    happen(:slip(1, 5))
    expect soon(300ms, () => Stage.speeds()[0] == 970)
    happen(:lag(1, 1.5s))
    wait(4s)
    process.signal(:term)
    expect process.wait_for_exit(1.5s) == 0
    wait(2s)
    expect Stage.speeds() == [1000, 1000, 1000] and lit() == [false, true, true]
  })
}
