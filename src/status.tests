import ./helpers { at, paused, playing, usual_limits }
import ./protocol { Motion, Report }
import ./soundtrack { Reading }

const vague = "lit, and replies are too slow to measure it"

// A player at 25 frames a second, which is always at the right frame as it's asked.
type Watched { state: Player, status: Status = Status.new() }

fn Watched.follow(edit self, sound: Reading) -> Text? {
  now = sound.exchange.answered
  step = @state.follow(sound, now)
  @status.describe(@state, step, now)
}

fn Watched.poll(edit self, ms: Int, round_trip: Int, motion: Motion = :playing) -> Text? {
  question = @state.ask(at(ms)) else panic("a question is due")
  report = Report { question, frame: u32(ms / 40), motion, is_lit: @state.is_lit }
  @state.hear(report, at(ms + round_trip))
  @follow(playing(ms + round_trip, ms + round_trip))
}

// Its first measurement that's too wide is made at 1000 ms.
fn slowed() -> Watched {
  var watched = Watched { state: Player.new(usual_limits) }

  _ = watched.follow(playing(0, 0))
  expect watched.poll(10, 0) == "lit" and watched.poll(880, 120) == "lit"
  watched
}

test "it takes 2 s of measurements that are too wide, and one that's narrow enough ends that" {
  var sooner = slowed(), watched = slowed()
  expect sooner.poll(2800, 199) == "lit"
  expect watched.poll(2800, 200) == vague
  expect watched.poll(3200, 80) == "lit"
  expect watched.poll(3400, 120) == "lit"
}

test "a pause and a resume don't end it, nor does a wide reply from a player that's starting" {
  var watched = slowed()
  expect watched.poll(3000, 120) == vague
  expect watched.follow(paused(3130, 3130)) is none and watched.follow(playing(3140, 3140)) is none
  expect watched.poll(3200, 120, :paused) == vague
}

// These replies give a range of four frames, which is too wide only with a frame to spare.
test "a dark player needs a frame to spare only while it's playing itself" {
  var watched = Watched { state: Player.new(usual_limits) }
  _ = watched.follow(playing(0, 0))
  (motion, words) = each(
    (Motion.playing, "dark, and replies are too slow to measure it"),
    (Motion.paused, "dark"),
    (Motion.seeking, "dark"),
  )
  expect watched.poll(880, 120, motion) == words
}
