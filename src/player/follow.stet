// What a player is told at each reading of the soundtrack.
part of player

// Takes in a new reading of the soundtrack. rules.stet spells out each rule of the turn.
pub fn Player.follow(edit self, sound: Reading, now: MonotonicTime) -> Step {
  spec turn = Turn { before: old self, sound, now, step: result }

  // Clips
  claim turn.makes_no_exception_for_whole_film(self)
  claim turn.keeps_gap_dark(self)
  claim turn.seeks_only_into_clips(self)
  claim turn.shows_only_inside_clip(self)
  claim turn.hides_player_past_last_frame(self)
  claim turn.sets_blackout_in_time(self)
  claim turn.gives_up_no_clip_early(self)

  // Showing
  claim turn.shows_only_within_allowed_frames()
  claim turn.suits_true_drift()
  claim turn.shows_close_player(self)
  claim turn.awaits_start_after_play(self)
  claim turn.shows_only_after_start(self)

  // Jumps and nudges
  claim turn.hides_just_large_error(self)
  claim turn.gives_time_to_start(self)
  claim turn.jumps_for_large_error()
  claim @seeks_are_aimed(result.orders, sound, now)
  claim turn.nudges_small_error(self)
  claim turn.never_nudges_wrong_way()

  // Skips, pauses and resumes
  claim turn.measures_only_open_question()
  claim turn.learns_only_from_measurement(self)
  claim turn.starts_afresh_at_counted_skip(self)
  claim turn.calls_off_at_any_change(self)
  claim turn.obeys_presenter(self)
  claim turn.orders_only_with_cause()

  // `is_lit` is what the player was last told, and it's dark before any jump in a playing show.
  claim @is_lit == (result.orders.has(:show) or (old @is_lit and not result.orders.has(:dark)))
  claim if sound.is_playing and result.orders.any(order => order is :seek(_)) {
    not @is_lit and (if old @is_lit { result.orders[0] is :dark })
  }

  // A blackout comes before any other order, and isn't undone by one.
  claim if result.orders.has(:dark) { result.orders[0] is :dark and not result.orders.has(:show) }

  // `speed` is what the player was last told, too.
  claim result.orders.all(order => order is not :speed(_) or order == :speed(@speed))
  claim @speed == old @speed or result.orders.has(:speed(@speed))

  claim @sound == sound and @limits == old @limits and @running_order == old @running_order

  change = if @sound is some(before) { soundtrack.change_between(before, sound) } else { none }
  if @sound is none and not @is_lit { @find_place(sound) }
  @sound = sound
  showing = @running_order.clip_at(sound.position(), @limits.rate)
  if showing is some(clip) {
    @cutoff.note_sound(sound, clip, @limits.rate, @head_start(sound))
  }

  if change is some(made) { return Step { orders: @follow_presenter(made, sound, now) } }
  if @has_lost_its_clip(sound, now) { return Step { orders: @start_over(sound, now) } }
  prove not @is_missing_a_clip(sound, now + @pace.least_lead() + 1s)
  spec index = @clip_index

  answer = @questions.release(sound) else return Step {}
  measured = showing.map(clip => @measure(answer, sound, clip))
  seen = Sighting.of(answer, @sighting, @limits.rate)
  @sighting = seen
  if showing is some(clip) {
    @cutoff.note_player(seen, sound.is_playing, clip, @limits.rate)
  }

  @pending_start = if sound.is_playing and @pending_start is some(start) {
    start.after_reply(answer)
  } else {
    none
  }

  orders = match @phase {
    :following =>
      @correct(answer, @clip_under(sound) else panic("it still has its clip"), sound, now)
    :jumping(jump, seek) => @check_jump(answer, jump, seek, sound, now)
    :cued(_, _) | :restarted(_, _) if @was_rewound(sound, now) => @start_over(sound, now)
    :cued(_, _) => []
    :restarted(target, arrived) => @check_start(answer, target, arrived, sound, now)
    :parking(parking) => @check_parking(answer, parking, sound, now)
    :ready(frame, _) => @check_wait(answer, Parking { frame }, sound, now)
    :trial(frame, arrived) => @check_trial(answer, seen, frame, arrived, now)
  }

  prove @clip_index == index or not @is_missing_a_clip(sound, now + @pace.least_lead())
  spec seen_until = now + max((old @pace).least_lead(), @pace.least_lead()) + 1s
  proof @misses_no_more_later(sound, now + (old @pace).least_lead() + 1s, seen_until)
  proof @misses_no_more_later(sound, now + @pace.least_lead(), seen_until)
  Step { orders, measurement: Measurement { answer, drift: measured } }
}

fn Player.follow_presenter(
  edit self,
  change: Change,
  sound: Reading,
  now: MonotonicTime,
) -> List<Order> {
  @call_off()
  @cutoff.forget_player()
  (:following, some(clip)) = (@phase, @clip_under(sound)) else return @start_over(sound, now)
  match change {
    :skip => @start_over(sound, now)
    :pause => @run_at(normal_speed) + [@seek_to_pause(sound, clip)]
    :resume => {
      @pending_start = PendingStart { since: now, frame: none }
      [:play]
    }
  }
}

// Sends it to wherever the soundtrack now calls for, in the dark.
fn Player.start_over(edit self, sound: Reading, now: MonotonicTime) -> List<Order> {
  @call_off()
  @head_for(:with_soundtrack(sound))
  @jump(sound, now)
}
