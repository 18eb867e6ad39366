// Which clip a player is in or is headed for, and its blackout as that clip ends.
part of player

// A player that has left a clip goes back only if it would be seen for this long. So one that was
// blacked out a little early doesn't flash on again.
const min_showing = 1s

type Heading =
  | with_soundtrack(Reading)  // The clip that the soundtrack is in or is coming to.
  | worth_showing(Reading, now: MonotonicTime)  // The same, unless that's all but over.
  | next  // The one after its own.

// This is the only place where a player's clip changes.
fn Player.head_for(edit self, heading: Heading) {
  @clip_index = match heading {
    :with_soundtrack(sound) => @running_order.index_at(sound.position(), @limits.rate)
    :worth_showing(sound, now) => @index_worth_showing(sound, now)
    :next => @clip_index + 1
  }
}

// The clip that it's in or is headed for, or none if it has none left.
fn Player.clip(self) -> Clip? { @running_order.clips.get(@clip_index) }

// The same, if the soundtrack is in it.
fn Player.clip_under(self, sound: Reading) -> Clip? {
  clip = try @clip()
  if @running_order.clip_at(sound.position(), @limits.rate) == clip { clip } else { none }
}

// The clip that the soundtrack is in or is coming to, or the next if that one's all but over.
fn Player.index_worth_showing(self, sound: Reading, now: MonotonicTime) -> Size {
  index = @running_order.index_at(sound.position(), @limits.rate)
  clip = @running_order.clip_at(sound.position(), @limits.rate) else return index
  seen_until = @latest_at(sound, now + @pace.least_lead() + min_showing)
  if clip.is_over_at(seen_until, @limits.rate) { index + 1 } else { index }
}

// The soundtrack may be anywhere when it's first heard, or heard again.
fn Player.find_place(edit self, sound: Reading) {
  proved require not @is_lit

  @head_for(:with_soundtrack(sound))

  // It may be at its frame already, so it's asked before it's sent.
  if @clip_under(sound) is none and @pending_start is none {
    @phase = :parking(Parking { frame: @waiting_frame() })
  }
}

// Whether it's running on where there's no clip, or its clip is over, or an earlier one is wanted.
fn Player.has_lost_its_clip(self, sound: Reading, now: MonotonicTime) -> Bool {
  if @clip_under(sound) is not none { return false }
  @phase is :following
    or (@clip() is some(clip) and clip.is_over_at(sound.position(), @limits.rate))
    or @clip_index > @index_worth_showing(sound, now)
}

fn Player.blackout_time(self) -> MonotonicTime? {
  if @is_lit { @cutoff.time(@limits.rate) } else { none }
}

// Blacks out a player that's about to pass its last frame. It goes on to the next clip, unless the
// soundtrack is further back than it is.
pub fn Player.end_clip_if_due(edit self, now: MonotonicTime) -> List<Order> {
  claim if (old self).blackout_time() is some(due) and now >= due {
    not @is_lit and result.first() == :dark and not result.has(:show) and not result.has(:play)
  } else {
    result.is_empty() and self == old self
  }

  claim every order in result {
    match order {
      :seek(target) => @running_order.has_frame(target)
      :speed(speed) => speed == 1000
      else => true
    }
  }

  // Whatever set the blackout's time, the player isn't sent on while there's a clip to show.
  claim if not result.is_empty() and @sound is some(sound) {
    not @is_missing_a_clip(sound, now + @pace.least_lead() + 1s)
  }

  claim @speed == old @speed or result.has(:speed(@speed))
  claim @pace == old @pace
  claim if (old self).is_in_whole_film() { self == old self }

  due = @blackout_time() else return []
  if now < due { return [] }
  @call_off()
  sound = @sound else {
    @head_for(:next)
    return @black_out() + @park(now)
  }

  @head_for(:worth_showing(sound, now))
  @jump(sound, now)
}
