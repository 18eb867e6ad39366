// Keeps one player in step. It's told what was heard and when, and returns the orders to send.
part waiting

import ./clip { Clip }
import ./correction { Correction, Limits, Situation }
import ./cutoff { Cutoff }
import ./drift
import ./pending_start { PendingStart, time_to_move }
import ./pace { Pace, max_start_delay }
import ./protocol { Motion, Order, Report, Speed, normal_speed }
import ./questions { Answer, Questions }
import ./running_order { RunningOrder }
import ./sighting { Sighting }
import ./soundtrack { Change, Reading, max_jitter }
import ./timing

// These put a player in the state that `Player.new` takes for granted.
pub const opening_orders: List<Order> = [:dark, :speed(normal_speed)]

// `play` comes before a clip by a start delay and a projector's delay. If the clip hasn't begun
// this long after, the soundtrack has gone back.
const max_early_start = 1s

// The longest gap between two questions, and then between two readings of the soundtrack.
const usual_wait = 140ms

type Phase =
  | following  // It should be doing what the soundtrack does.
  | jumping(target: Int, since: MonotonicTime)  // It's seeking to a frame ahead of the soundtrack.
  | cued(target: Int, one_way: Duration)  // It's there, and waits for its restart.
  | restarted(target: Int, arrived: MonotonicTime)  // It has had `play`, and its start is timed.
  | parking(Parking)  // It should be at the frame where it waits for a clip, or on its way there.
  | ready(frame: Int, one_way: Duration)  // It has been seen there, and waits for the clip's start.
  | trial(frame: Int, arrived: MonotonicTime)  // It has had `play` there, only to time its start.

// The reasons for which this jump has been redone by choice. Each is allowed once, or an erratic
// player could go on jumping forever.
data Redone { for_wait: Bool = false, for_start: Bool = false, for_trial: Bool = false }

pub type Player {
  pub readonly limits: Limits,
  pub readonly running_order: RunningOrder,
  pub readonly questions: Questions = Questions.new(),
  pub readonly sound: Reading? = none,  // The soundtrack's latest reading.
  pub readonly is_lit: Bool = false,
  pub readonly speed: Speed = normal_speed,
  pub readonly pending_start: PendingStart?,
  // It's ahead of the soundtrack's once the player has given up on that clip.
  clip_index: Size = 0,
  phase: Phase = :following,
  pace: Pace = Pace.new(),
  redone: Redone = Redone {},

  // Its last jump missed, or may have, and not because the soundtrack moved. So might the next.
  has_missed: Bool = false,
  jumped_from: Duration = 0s,  // Where the soundtrack was as the last jump was aimed.
  sighting: Sighting? = none,  // It's none from a jump, or a seek to wait, until the next reply.
  cutoff: Cutoff = Cutoff.new(),
}
  claim if @is_lit { @phase is :following }
  claim if @sound is none { @questions.due() is not none }

  // A question that has been closed, as all are by a skip, is never open again.
  claim every method { @questions.first_usable() >= (old @questions).first_usable() }

// With no running order it's always in the one clip, and no blackout ever falls due.
spec fn Player.is_in_whole_film(self) -> Bool {
  @running_order.clips == [Clip.whole_film()]
    and @clip_index == 0
    and @phase is not :parking(_) | :ready(_, _) | :trial(_, _)
    and @cutoff.is_never()
}

pub data Measurement { answer: Answer, drift: drift.Drift? }  // There's no drift in a gap.

pub data Step { orders: List<Order> = [], measurement: Measurement? = none }

// A start may still be pending from an earlier connection to this player.
pub fn Player.new(
  limits: Limits,
  pending_start: PendingStart? = none,
  running_order: RunningOrder = RunningOrder.whole_film(),
) -> Player {
  claim if running_order.clips == [Clip.whole_film()] { result.is_in_whole_film() }

  Player { limits, running_order, pending_start }
}

// Returns the number of the question to send, if one is due.
pub fn Player.ask(edit self, now: MonotonicTime) -> u64? {
  claim self == Player { ..old self, questions: @questions }
  claim if result is some(number) {
    number == @questions.count and @questions.waiting_since() == now
  }

  if @sound is none { none } else { @questions.ask(now) }
}

// A reply causes nothing until `follow` gets a later reading of the soundtrack.
pub fn Player.hear(edit self, report: Report, now: MonotonicTime) {
  claim if report.question < (old @questions).first_usable() { self == old self }
  claim self == Player { ..old self, questions: @questions }

  // A reply that's kept is timed from its own question until now.
  claim @questions.held_reply() == (old @questions).held_reply()
    or @questions.holds_reply(report, (old @questions).waiting_since(), now)

  @questions.hear(report, now)
}

// Takes in a new reading of the soundtrack.
pub fn Player.follow(edit self, sound: Reading, now: MonotonicTime) -> Step {
  spec is_skip = old @sound is some(before) and before.skips != sound.skips
  spec presenter = (old @sound).map(before => soundtrack.change_between(before, sound)) else none
  spec rate = (old @limits).rate
  spec right_motion = if sound.is_playing { Motion.playing } else { Motion.paused }
  spec later = if sound.is_playing { (old @limits).delay } else { 0s }
  spec allowed = (old @limits).allowed_frames
  spec large = (old @limits).jump_frames
  spec has_moved = old @pending_start is some(PendingStart { frame: some(from), .. })
    and result.measurement is some(Measurement { answer, .. })
    and answer.report.motion is :playing
    and answer.report.frame > from

  // The clip that the soundtrack is in, and whether the player was in it or jumping into it too.
  spec showing = (old @running_order).clip_at(sound.position(), rate)
  spec is_own = showing is not none and showing == (old self).clip()
  spec was_waiting = old @phase is :parking(_) | :ready(_, _) | :trial(_, _)
  spec is_past_last = showing is some(clip)
    and result.measurement is some(Measurement { answer, .. })
    and clip.ends_before(answer.report.frame)

  // So none of the exceptions that these make below is made without a running order.
  claim if (old self).is_in_whole_film() and now >= sound.exchange.answered {
    showing == Clip.whole_film()
      and is_own
      and not was_waiting
      and not is_past_last
      and @is_in_whole_film()
  }

  // No player is lit during a gap, or told to seek to a frame that's in no clip.
  claim if @is_lit { showing is not none }
  claim every order in result.orders {
    if order is :seek(target) { @running_order.has_frame(target) }
  }

  // Nor is one shown at a frame outside the clip, or once its blackout is due.
  claim if result.orders.has(:show) {
    showing is some(clip)
      and result.measurement is some(measured)
      and clip.has_frame(measured.answer.report.frame)
      and not @cutoff.is_due(now, rate)
  }

  // One that's found past the last frame goes dark. Until then, its blackout is due by the time
  // that it, its right frame or the soundtrack could get there, by this reading and measurement.
  claim if is_past_last { not @is_lit }
  claim if @is_lit and sound.is_playing and showing is some(clip) and clip.last is some(last) {
    @blackout_time() is some(due)
      and due <= sound.earliest_time_of(clip.start_of(last + 1, rate))
      and due <= sound.earliest_time_of(clip.start_of(last + 1, rate) - later)
      and (if result.measurement is some(measured) {
        @sighting is some(seen)
          and seen.frame == measured.answer.report.frame
          and due <= seen.reaches(last + 1, rate)
      })
  }

  // However the soundtrack got here, a player isn't left waiting beyond a clip that it could show.
  claim not @is_missing_a_clip(sound, now + max((old @pace).least_lead(), @pace.least_lead()) + 1s)

  // A player is shown only on a measurement that's within the allowed frames.
  claim if result.orders.has(:show) {
    result.measurement is some(Measurement { answer, drift: some(off) })
      and -allowed <= off.least <= off.most <= allowed
      and answer.report.motion == right_motion
  }

  // The audience never sees a player come on at the wrong frame, nor one that was exactly right go
  // dark or change speed, whenever the two devices really looked at their positions.
  claim every truth: drift.Truth {
    if result.measurement is some(Measurement { answer, .. })
        and showing is some(clip)
        and truth.fits(answer.exchange, sound) {
      error = answer.report.frame - clip.frame_at(truth.position(sound) + later, rate)
      spare = if sound.is_playing { 1 } else { 0 }
      (if result.orders.has(:show) { -allowed + spare <= error <= allowed - spare })
        and (if error == 0
            and old @is_lit
            and not is_past_last
            and answer.report.motion == right_motion {
              result.orders.all(order => order is :speed(1000))
            })
    }
  }

  // Unless it's waiting to restart or to move, it's shown if it has a frame to spare, is at a frame
  // of its clip, and isn't due to be blacked out.
  claim if result.measurement is some(Measurement { answer, drift: some(off) }) {
    if old @phase is :following | :restarted(_, _) and answer.report.motion == right_motion {
      if old @pending_start is none or not sound.is_playing or has_moved {
        if is_own and showing is some(clip) and clip.has_frame(answer.report.frame) {
          if -allowed < off.least and off.most < allowed { @is_lit or @cutoff.is_due(now, rate) }
        }
      }
    }
  }

  // In a playing show, one that has been told to play isn't shown until it's past the frame that it
  // held. That frame is the jump's target, or one that it has given since.
  claim if result.orders.has(:play) {
    @pending_start
      == PendingStart { since: now, frame: if @phase is :trial(frame, _) { frame } else { none } }
  }

  claim if old @pending_start is some(start)
      and sound.is_playing
      and presenter is none
      and not has_moved {
    not result.orders.has(:show) and match @pending_start {
      some(still) => still.frame == start.frame
        or (result.measurement is some(measured) and still.frame == measured.answer.report.frame)
      none => result.orders.last() is some(:seek(_))
    }
  }

  // Nothing is learned about a player without a measurement, and so from before a skip.
  claim if result.measurement is none { @pace == old @pace }

  // A large error leaves it dark, and a small one doesn't black it out.
  claim if result.measurement is some(Measurement { answer, drift: some(off) }) {
    if off.least > large or off.most < -large {
      not @is_lit
    } else {
      if old @is_lit and answer.report.motion == right_motion and not is_past_last { @is_lit }
    }
  }

  // A large error gets a jump, unless the player is already seeking or partway through one.
  claim if result.measurement is some(Measurement { answer, drift: some(off) }) {
    if (off.least > large or off.most < -large) and old @phase is :following {
      answer.report.motion is :seeking or result.orders.last() is some(:seek(_))
    }
  }

  // Nor does a small one black out a player that still has time to start, whatever it answers.
  claim if result.measurement is some(Measurement { answer, drift: some(off) }) {
    if old @pending_start is some(start)
        and answer.exchange.asked <= start.since + 500ms
        and sound.is_playing {
      if old @is_lit and off.least <= large and off.most >= -large and not is_past_last { @is_lit }
    }
  }

  // In a playing show, a small error gets a change of speed toward the soundtrack, and no jump.
  // The order is sent whatever was sent before, since the player may have missed that. Only a dark
  // player whose last jump didn't miss may jump instead.
  claim if result.measurement is some(Measurement { answer, drift: some(off) }) {
    if old @phase is :following and sound.is_playing and answer.report.motion is :playing {
      if off.least <= large and off.most >= -large and not is_past_last {
        if old @is_lit or old @has_missed or result.orders.last() is not some(:seek(_)) {
          result.orders.all(order => order is :show | :speed(_))
            and (if off.least > 0 { @speed < 1000 and result.orders.has(:speed(@speed)) })
            and (if off.most < 0 { @speed > 1000 and result.orders.has(:speed(@speed)) })
        }
      }
    }
  }

  claim @seeks_are_aimed(result.orders, sound, now)

  // A nudge never takes it further from the soundtrack.
  claim every order in result.orders {
    if order is :speed(speed) and result.measurement?.drift is some(off) {
      (if off.least > 0 { speed <= 1000 }) and (if off.most < 0 { speed >= 1000 })
    }
  }

  // A measurement comes from an open question, whose reply came before this reading was asked for.
  claim if result.measurement is some(Measurement { answer, drift: measured }) {
    (old @questions).held_reply() == answer
      and answer.report.question >= (old @questions).first_usable()
      and answer.exchange.answered <= sound.exchange.asked
      and measured == showing.map(
        clip => drift.measure(answer.report.frame, answer.exchange, sound, rate, clip, later)
      )
  }

  // A skip closes every question so far.
  claim if is_skip {
    result.measurement is none and not @is_lit and @questions.first_usable() > old @questions.count
  }

  // Any change closes them, even a move that wasn't counted, and calls off a restart that an
  // earlier reply had set up.
  claim if presenter is not none {
    result.measurement is none
      and @questions.first_usable() > old @questions.count
      and @phase is not :cued(_, _) | :restarted(_, _) | :ready(_, _) | :trial(_, _)
  }

  // A skip is hidden and jumped after, unless the player is already where it has to wait. Within a
  // clip, a pause or a resume is followed with no blackout.
  claim match presenter {
    some(:skip) => not @is_lit
      and (result.orders.last() is some(:seek(_)) or (old self).parked_at() == @waiting_frame())
    some(:pause) => if is_own {
      @is_lit == old @is_lit and result.orders.last() is some(:seek(_))
    }
    some(:resume) => if is_own and not was_waiting { result.orders == [:play] }
    none => true
  }

  // Within a clip, only the presenter or a measurement causes an order.
  claim if result.measurement is none and not result.orders.is_empty() and is_own {
    old @sound is some(before) and soundtrack.change_between(before, sound) is not none
  }

  // `is_lit` is what the player was last told, and it's dark before any jump in a playing show.
  claim @is_lit == (result.orders.has(:show) or (old @is_lit and not result.orders.has(:dark)))
  claim if sound.is_playing and result.orders.any(order => order is :seek(_)) {
    not @is_lit and (if old @is_lit { result.orders[0] is :dark })
  }

  // A blackout comes before any other order, and isn't undone by one.
  claim if result.orders.has(:dark) { result.orders[0] is :dark and not result.orders.has(:show) }

  // `speed` is what the player was last told, too.
  claim result.orders.all(order => order is not :speed(_) or order == :speed(@speed))
  claim @speed == old @speed or result.orders.has(:speed(@speed))

  claim @sound == sound and @limits == old @limits and @running_order == old @running_order

  change = if @sound is some(before) { soundtrack.change_between(before, sound) } else { none }
  if @sound is none and not @is_lit { @find_place(sound) }
  @sound = sound
  showing = @running_order.clip_at(sound.position(), @limits.rate)
  if showing is some(clip) {
    @cutoff.note_sound(sound, clip, @limits.rate, @head_start(sound))
  }

  if change is some(made) { return Step { orders: @follow_presenter(made, sound, now) } }
  if @has_lost_its_clip(sound, now) { return Step { orders: @start_over(sound, now) } }
  prove not @is_missing_a_clip(sound, now + @pace.least_lead() + 1s)
  spec index = @clip_index

  answer = @questions.release(sound) else return Step {}
  measured = showing.map(clip => @measure(answer, sound, clip))
  previous = @sighting
  seen = Sighting.of(answer, previous, @limits.rate)
  @sighting = seen
  if showing is some(clip) {
    @cutoff.note_player(seen, sound.is_playing, clip, @limits.rate)
  }

  @pending_start = if sound.is_playing and @pending_start is some(start) {
    start.after_reply(answer)
  } else {
    none
  }

  orders = match @phase {
    :following =>
      @correct(answer, @clip_under(sound) else panic("it still has its clip"), sound, now)
    :jumping(_, _) | :parking(_) if @may_have_waited(answer, previous) => @ask_again()
    :jumping(target, since) => @check_jump(answer, previous, target, since, sound, now)
    :cued(_, _) | :restarted(_, _) if @was_rewound(sound, now) => @start_over(sound, now)
    :cued(_, _) => []
    :restarted(target, arrived) => @check_start(answer, target, arrived, sound, now)
    :parking(parking) => @check_wait(answer, previous, parking, sound, now)
    :ready(frame, _) => @check_wait(answer, previous, Parking { frame }, sound, now)
    :trial(frame, arrived) => @check_trial(answer, seen, frame, arrived, now)
  }

  prove @clip_index == index or not @is_missing_a_clip(sound, now + @pace.least_lead())
  Step { orders, measurement: Measurement { answer, drift: measured } }
}

// A jump lands at least half a second and its delay ahead, or during a pause on the soundtrack's
// own frame. Any other seek is to where the player waits.
spec fn Player.seeks_are_aimed(self, orders: [Order], sound: Reading, now: MonotonicTime) -> Bool {
  rate = @limits.rate
  every order in orders {
    if order is :seek(target) {
      if @phase is :parking(_) {
        target == @waiting_frame()
      } else if sound.is_playing {
        @clip() is some(clip)
          and target > clip.frame_at(sound.latest_at(now + 500ms) + @limits.delay, rate)
          and @phase is :jumping(aim, _)
          and aim == target
      } else {
        @running_order.clip_at(sound.position(), rate) is some(clip)
          and target == clip.frame_at(Duration.from_ms(sound.position_ms), rate)
      }
    }
  }
}

fn Player.measure(self, answer: Answer, sound: Reading, clip: Clip) -> drift.Drift {
  drift.measure(answer.report.frame, answer.exchange, sound, @limits.rate, clip, @head_start(sound))
}

fn Player.head_start(self, sound: Reading) -> Duration { @limits.head_start(sound.is_playing) }

// The furthest position that its right frame could belong to at this time.
fn Player.latest_at(self, sound: Reading, time: MonotonicTime) -> Duration {
  sound.latest_at(time) + @head_start(sound)
}

// The soundtrack may be anywhere when it's first heard, or heard again.
fn Player.find_place(edit self, sound: Reading) {
  proved require not @is_lit

  @clip_index = @running_order.index_at(sound.position(), @limits.rate)

  // It may be at its frame already, so it's asked before it's sent.
  if @clip_under(sound) is none and @pending_start is none {
    @phase = :parking(Parking { frame: @waiting_frame() })
  }
}

// Whether it's running on where there's no clip, or its clip is over, or an earlier one is wanted.
fn Player.has_lost_its_clip(self, sound: Reading, now: MonotonicTime) -> Bool {
  if @clip_under(sound) is not none { return false }
  @phase is :following
    or (@clip() is some(clip) and clip.is_over_at(sound.position(), @limits.rate))
    or @clip_index > @index_worth_showing(sound, now)
}

// A rewind may be too smooth to be taken for a skip, and leave a player far ahead. This is asked
// only at a measurement, so that a long one doesn't send seeks faster than they can be made.
fn Player.was_rewound(self, sound: Reading, now: MonotonicTime) -> Bool {
  match @phase {
    :cued(_, _) => sound.latest_at(now) < @jumped_from - max_jitter
    :restarted(_, arrived) => @clip_under(sound) is none and now - arrived > max_early_start
    else => false
  }
}

// Sends it to wherever the soundtrack now calls for, in the dark.
fn Player.start_over(edit self, sound: Reading, now: MonotonicTime) -> List<Order> {
  @call_off()
  @clip_index = @running_order.index_at(sound.position(), @limits.rate)
  @jump(sound, now)
}

// Gives up on every reply so far, and on any restart. A player that's waiting stays where it is.
fn Player.call_off(edit self) {
  @questions.forget()
  @sighting = none
  @phase = match @phase {
    :parking(parking) => :parking(Parking { ..parking, sent: none })
    :ready(frame, _) => :parking(Parking { frame })
    else => :following
  }
}

// With nothing to compare it to, a player runs on at its normal speed, lit or dark as it was.
pub fn Player.lose_soundtrack(edit self) -> List<Order> {
  claim result.all(order => order is :speed(1000)) and @is_lit == old @is_lit
  claim @speed == 1000 and (old @speed == 1000 or result == [:speed(1000)])

  // A skip may be missed meanwhile, so no reply is kept, and no restart.
  claim @questions.first_usable() > old @questions.count and @phase is :following | :parking(_)
  claim @pending_start == old @pending_start and @pace == old @pace

  // Its clip still ends on time.
  claim @blackout_time() == (old self).blackout_time()
  claim if (old self).is_in_whole_film() { @is_in_whole_film() }

  @call_off()
  @sound = none
  @run_at(normal_speed)
}

// When `ask`, `restart_if_due` or `end_clip_if_due` will next have something to send.
pub fn Player.next_due(self) -> MonotonicTime {
  claim if @blackout_time() is some(due) { result <= due }

  not_planned = MonotonicTime.distant_future()
  blackout = @blackout_time() else not_planned
  if @sound is none { return blackout }
  min(blackout, min(@questions.due() else not_planned, @restart_time() else not_planned))
}

fn Player.blackout_time(self) -> MonotonicTime? {
  if @is_lit { @cutoff.time(@limits.rate) } else { none }
}

// Blacks out a player that's about to pass its last frame. It goes on to the next clip, unless the
// soundtrack is further back than it is.
pub fn Player.end_clip_if_due(edit self, now: MonotonicTime) -> List<Order> {
  claim if (old self).blackout_time() is some(due) and now >= due {
    not @is_lit and result.first() == :dark and not result.has(:show) and not result.has(:play)
  } else {
    result.is_empty() and self == old self
  }

  claim every order in result {
    match order {
      :seek(target) => @running_order.has_frame(target)
      :speed(speed) => speed == 1000
      else => true
    }
  }

  // Whatever set the blackout's time, the player isn't sent on while there's a clip to show.
  claim if not result.is_empty() and @sound is some(sound) {
    not @is_missing_a_clip(sound, now + @pace.least_lead() + 1s)
  }

  claim @speed == old @speed or result.has(:speed(@speed))
  claim @pace == old @pace
  claim if (old self).is_in_whole_film() { self == old self }

  due = @blackout_time() else return []
  if now < due { return [] }
  @call_off()
  sound = @sound else {
    @clip_index += 1
    return @black_out() + @park(now)
  }

  @clip_index = @index_worth_showing(sound, now)
  @jump(sound, now)
}

// When a player that has jumped, or is waiting for a clip, has to be told to play.
fn Player.restart_time(self) -> MonotonicTime? {
  :cued(target, one_way) | :ready(target, one_way) = @phase else return none
  sound = try @sound
  if not sound.is_playing { return none }
  position = (try @clip()).start_of(target, @limits.rate) - @head_start(sound)
  sound.time_of(position) - one_way - @pace.start_delay
}

pub fn Player.restart_if_due(edit self, now: MonotonicTime) -> List<Order> {
  claim result.all(order => order is :play) and @is_lit == old @is_lit
  claim if (old self).is_in_whole_film() { @is_in_whole_film() }

  // Only a player that's waiting at its target is restarted, and only once.
  claim if not result.is_empty() {
    old @phase is :cued(_, _) | :ready(_, _) and @phase is :restarted(_, _)
  }

  // From then on it has to be seen to leave its target.
  claim @pace == old @pace
  claim if result.is_empty() {
    @pending_start == old @pending_start
  } else {
    old @phase is :cued(target, _) | :ready(target, _)
      and @pending_start == PendingStart { since: now, frame: target }
  }

  :cued(target, one_way) | :ready(target, one_way) = @phase else return []
  due = @restart_time() else return []
  if now < due { return [] }
  @phase = :restarted(target, now + one_way)
  @pending_start = PendingStart { since: now, frame: target }
  @questions.forget()
  [:play]
}

fn Player.follow_presenter(
  edit self,
  change: Change,
  sound: Reading,
  now: MonotonicTime,
) -> List<Order> {
  @call_off()
  @cutoff.forget_player()
  (:following, some(clip)) = (@phase, @clip_under(sound)) else return @start_over(sound, now)
  match change {
    :skip => @start_over(sound, now)
    :pause => @run_at(normal_speed) + [@seek_to_pause(sound, clip)]
    :resume => {
      @pending_start = PendingStart { since: now, frame: none }
      [:play]
    }
  }
}

fn Player.correct(
  edit self,
  answer: Answer,
  clip: Clip,
  sound: Reading,
  now: MonotonicTime,
) -> List<Order> {
  proved require @phase is :following

  // However small the error, the frames after a clip's last are never left on the dome.
  if @is_lit and clip.ends_before(answer.report.frame) { return @jump(sound, now) }

  measured = @measure(answer, sound, clip)
  situation = Situation {
    drift: measured,
    motion: answer.report.motion,
    is_lit: @is_lit,
    sound_is_playing: sound.is_playing,
    is_starting: @is_starting(answer),
    jump_time: if @has_missed { none } else { @pace.lead() },
  }

  is_fit = @pending_start is none
    and situation.moves_with_sound()
    and clip.has_frame(answer.report.frame)
    and not @cutoff.is_due(now, @limits.rate)
    and measured.is_within(@limits.frames_to_show(sound.is_playing))
  match correction.choose(situation, @limits) {
    :jump => @jump(sound, now)
    :hide => @black_out()
    :wait => @show_if(is_fit)
    :run_at(speed) => @show_if(is_fit) + @run_at(speed)
    :align => @show_if(is_fit) + [@seek_to_pause(sound, clip)]
  }
}

// Whether it hadn't moved since `play` as it answered, and still had time to.
fn Player.is_starting(self, answer: Answer) -> Bool {
  @pending_start is some(start) and not start.is_overdue(answer.exchange.asked, @limits.rate)
}

fn Player.jump(edit self, sound: Reading, now: MonotonicTime) -> List<Order> {
  // It gives up on a clip only if even its shortest jump wouldn't land there.
  claim @clip_index == old @clip_index or not @is_missing_a_clip(sound, now + @pace.least_lead())
  claim @seeks_are_aimed(result, sound, now)
  claim result.all(order => order is :dark | :speed(1000) | :seek(_))

  if @phase is :following | :parking(_) { @redone = Redone {} }
  @has_missed = false
  orders = @black_out() + @run_at(normal_speed)
  if @clip_under(sound) is some(clip) {
    if not sound.is_playing { return orders + [@seek_to_pause(sound, clip)] }
    if clip.ends_before(@landing(clip, sound, now)) {
      @clip_index = @running_order.index_at(sound.position(), @limits.rate) + 1
    }
  }

  target = @jump_target(sound, now) else return orders + @park(now)
  @phase = :jumping(target, now)
  @jumped_from = sound.latest_at(now)
  @sighting = none
  @pending_start = none
  orders + [:seek(target)]
}

// The frame of this clip that a jump would have to aim for, which the clip may not have.
fn Player.landing(self, clip: Clip, sound: Reading, now: MonotonicTime) -> Int {
  claim result > clip.frame_at(@latest_at(sound, now + 500ms), @limits.rate)

  target = clip.frame_at(@latest_at(sound, now + @pace.lead()), @limits.rate) + 1
  if not clip.ends_before(target) { return target }
  clip.frame_at(@latest_at(sound, now + @pace.least_lead()), @limits.rate) + 1
}

// It's none if the player had better wait at its clip's first frame.
fn Player.jump_target(self, sound: Reading, now: MonotonicTime) -> Int? {
  clip = try @clip()
  if @parked_at() == clip.first and @has_time_to_start(sound, now) { return none }
  target = @landing(clip, sound, now)
  if sound.is_playing and target > clip.first and clip.has_frame(target) { target } else { none }
}

// Some players read no line until a seek has finished. The first reply after one then says nothing
// of how long `play` will take to arrive, unless it's quick.
fn Player.may_have_waited(self, answer: Answer, previous: Sighting?) -> Bool {
  previous is none
    and answer.report.motion is not :seeking
    and answer.exchange.round_trip() > timing.start_of(1, @limits.rate)
}

fn Player.ask_again(edit self) -> List<Order> {
  @questions.hurry()
  []
}

// Learns how long it takes to hear that a seek has ended. Each reply, and so the next question,
// waits for up to two of the soundtrack's exchanges. That counts only as far as a player could be
// shown with them so slow, or a slow spell would lengthen the first jump after it.
fn Player.time_seek(
  edit self,
  answer: Answer,
  previous: Sighting?,
  since: MonotonicTime,
  now: MonotonicTime,
) {
  slowest_exchange = timing.start_of(2 * @limits.allowed_frames, @limits.rate)
  longest_wait = usual_wait + 4 * slowest_exchange
  last_heard = previous?.exchange.answered else since
  heard = min(now, last_heard + answer.exchange.round_trip() + longest_wait)
  @pace.time_seek(heard + answer.exchange.one_way() - since)
}

// Cues a player that has reached its target in time, and jumps again if it was late or missed, or
// is far too early.
fn Player.check_jump(
  edit self,
  answer: Answer,
  previous: Sighting?,
  target: Int,
  since: MonotonicTime,
  sound: Reading,
  now: MonotonicTime,
) -> List<Order> {
  proved require not @is_lit

  if answer.report.motion is :seeking { return [] }
  one_way = answer.exchange.one_way()
  @time_seek(answer, previous, since, now)

  @phase = :cued(target, one_way)
  is_there = answer.report.motion is :paused and answer.report.frame == target
  due = @restart_time() else return @jump(sound, now)
  if not is_there or now > due { return @jump(sound, now) }
  if @redone.for_wait or not @pace.is_needless_wait(due - now) { return [] }
  @redone.for_wait = true
  @jump(sound, now)
}

// Waits for a restarted player to move, and learns from that how early to send its next `play`.
fn Player.check_start(
  edit self,
  answer: Answer,
  target: Int,
  arrived: MonotonicTime,
  sound: Reading,
  now: MonotonicTime,
) -> List<Order> {
  proved require not @is_lit

  // It can be told to play before its clip begins, but it can't be judged until then.
  clip = @clip_under(sound) else return @ask_again()

  // A slow reply may have held up `play` too, and then the start can't be timed.
  measured = @measure(answer, sound, clip)
  var is_on_time = @can_time(answer)
  if measured.could_fit_within(@limits.allowed_frames) {
    if @is_starting(answer) { return @ask_again() }
    if @pending_start is not none { return @jump(sound, now) }
    expected = @pace.start_delay
    miss = @pace.time_start(arrived, answer.report.frame - target, answer.exchange, @limits.rate)
    if miss > timing.start_of(1, @limits.rate) / 2 { is_on_time = false }

    // It missed for a reason that's now known, and a nudge would keep it dark for seconds.
    if @has_missed_start(measured, sound)
        and @pace.start_delay != expected
        and not @redone.for_start {
      @redone.for_start = true
      return @jump(sound, now)
    }
  }

  @has_missed = not is_on_time
  @phase = :following
  @correct(answer, clip, sound, now)
}

// After a trial run, a miss that a slow reply could explain most likely isn't one. The next
// measurement will then show the player, well before another jump could.
fn Player.has_missed_start(self, measured: drift.Drift, sound: Reading) -> Bool {
  frames = @limits.frames_to_show(sound.is_playing)
  if @pace.has_had_trial {
    measured.certain().abs() > frames
  } else {
    not measured.is_within(frames)
  }
}

// Sends it to the frame at which the soundtrack is paused.
fn Player.seek_to_pause(edit self, sound: Reading, clip: Clip) -> Order {
  @phase = :following
  @pending_start = none
  :seek(clip.frame_at(sound.position(), @limits.rate))
}

fn Player.show_if(edit self, is_fit: Bool) -> List<Order> {
  proved require @phase is :following

  if @is_lit or not is_fit { return [] }
  @is_lit = true
  [:show]
}

fn Player.black_out(edit self) -> List<Order> {
  if not @is_lit { return [] }
  @is_lit = false
  [:dark]
}

// A nudge is repeated for as long as it's needed, since a reply doesn't say whether it was taken.
fn Player.run_at(edit self, speed: Speed) -> List<Order> {
  if @speed == normal_speed and speed == normal_speed { return [] }
  @speed = speed
  [:speed(speed)]
}
