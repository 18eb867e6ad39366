// Keeps one player in step. It's told what was heard and when, and returns the orders to send.
part player/clips, player/correcting, player/follow, player/jumping, player/starting, player/waiting
part player/rules

import ./attempt { Attempt }
import ./clip { Clip }
import ./correction { Correction, Limits, Situation }
import ./cutoff { Cutoff }
import ./drift
import ./pace { Pace, max_start_delay }
import ./pending_start { PendingStart, time_to_move }
import ./protocol { Motion, Order, Report, Speed, normal_speed }
import ./questions { Answer, Questions }
import ./running_order { RunningOrder }
import ./seek { Seek }
import ./sighting { Sighting }
import ./soundtrack { Change, Reading, max_jitter }
import ./timing { FrameRate }

// These put a player in the state that `Player.new` takes for granted.
pub const opening_orders: List<Order> = [:dark, :speed(normal_speed)]

type Phase =
  | following  // It should be doing what the soundtrack does.
  | jumping(Jump, Seek)  // It's seeking to a frame ahead of the soundtrack.
  | cued(Jump, one_way: Duration)  // It's there, and waits for its restart.
  | restarted(target: Int, arrived: MonotonicTime)  // It has had `play`, and its start is timed.
  | parking(Parking)  // It should be at the frame where it waits for a clip, or on its way there.
  | ready(frame: Int, one_way: Duration)  // It has been seen there, and waits for the clip's start.
  | trial(frame: Int, arrived: MonotonicTime)  // It has had `play` there, only to time its start.

pub type Player {
  pub readonly limits: Limits,
  pub readonly running_order: RunningOrder,
  pub readonly questions: Questions = Questions.new(),
  pub readonly sound: Reading? = none,  // The soundtrack's latest reading.
  pub readonly is_lit: Bool = false,
  pub readonly speed: Speed = normal_speed,
  pub readonly pending_start: PendingStart?,
  // Only `head_for` sets this. It's ahead of the soundtrack's once the player has given up on that
  // clip.
  clip_index: Size = 0,
  phase: Phase = :following,
  pace: Pace = Pace.new(),
  attempt: Attempt = Attempt.new(),
  sighting: Sighting? = none,  // Its last reply, if that still says where it is.
  cutoff: Cutoff = Cutoff.new(),
}
  claim if @is_lit { @phase is :following }
  claim if @sound is none { @questions.due() is not none }

  // A question that has been closed, as all are by a skip, is never open again.
  claim every method { @questions.first_usable() >= (old @questions).first_usable() }

pub data Measurement { answer: Answer, drift: drift.Drift? }  // There's no drift in a gap.

pub data Step { orders: List<Order> = [], measurement: Measurement? = none }

// A start may still be pending from an earlier connection to this player.
pub fn Player.new(
  limits: Limits,
  pending_start: PendingStart? = none,
  running_order: RunningOrder = RunningOrder.whole_film(),
) -> Player {
  claim if running_order.clips == [Clip.whole_film()] { result.is_in_whole_film() }

  Player { limits, running_order, pending_start }
}

// Returns the number of the question to send, if one is due.
pub fn Player.ask(edit self, now: MonotonicTime) -> u64? {
  claim self == Player { ..old self, questions: @questions }
  claim if result is some(number) {
    number == @questions.count and @questions.waiting_since() == now
  }

  if @sound is none { none } else { @questions.ask(now) }
}

// A reply causes nothing until `follow` gets a later reading of the soundtrack.
pub fn Player.hear(edit self, report: Report, now: MonotonicTime) {
  claim if report.question < (old @questions).first_usable() { self == old self }
  claim self == Player { ..old self, questions: @questions }

  // A reply that's kept is timed from its own question until now.
  claim @questions.held_reply() == (old @questions).held_reply()
    or @questions.holds_reply(report, (old @questions).waiting_since(), now)

  @questions.hear(report, now)
}

fn Player.measure(self, answer: Answer, sound: Reading, clip: Clip) -> drift.Drift {
  drift.measure(answer.report.frame, answer.exchange, sound, @limits.rate, clip, @head_start(sound))
}

fn Player.head_start(self, sound: Reading) -> Duration { @limits.head_start(sound.is_playing) }

// The furthest position that its right frame could belong to at this time.
fn Player.latest_at(self, sound: Reading, time: MonotonicTime) -> Duration {
  sound.latest_at(time) + @head_start(sound)
}

// Gives up on every reply so far, and on any restart. A player that's waiting stays where it is.
fn Player.call_off(edit self) {
  @questions.forget()
  @sighting = none
  @phase = match @phase {
    :parking(parking) => :parking(Parking { ..parking, seek: Seek {} })
    :ready(frame, _) => :parking(Parking { frame })
    else => :following
  }
}

// With nothing to compare it to, a player runs on at its normal speed, lit or dark as it was.
pub fn Player.lose_soundtrack(edit self) -> List<Order> {
  claim result.all(order => order is :speed(1000)) and @is_lit == old @is_lit
  claim @speed == 1000 and (old @speed == 1000 or result == [:speed(1000)])

  // A skip may be missed meanwhile, so no reply is kept, and no restart.
  claim @questions.first_usable() > old @questions.count and @phase is :following | :parking(_)
  claim @pending_start == old @pending_start and @pace == old @pace

  // Its clip still ends on time.
  claim @blackout_time() == (old self).blackout_time()
  claim if (old self).is_in_whole_film() { @is_in_whole_film() }

  @call_off()
  @sound = none
  @run_at(normal_speed)
}

// When `ask`, `restart_if_due` or `end_clip_if_due` will next have something to send.
pub fn Player.next_due(self) -> MonotonicTime {
  claim if @blackout_time() is some(due) { result <= due }

  not_planned = MonotonicTime.distant_future()
  blackout = @blackout_time() else not_planned
  if @sound is none { return blackout }
  min(blackout, min(@questions.due() else not_planned, @restart_time() else not_planned))
}

fn Player.ask_again(edit self) -> List<Order> {
  @questions.hurry()
  []
}
