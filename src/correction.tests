import ./helpers { usual_limits }

fn while_playing(least: Int, most: Int, motion: Motion, is_lit: Bool) -> Correction {
  choose(
    Situation { drift: Drift { least, most }, motion, is_lit, sound_is_playing: true },
    usual_limits,
  )
}

fn while_paused(frames: Int, motion: Motion) -> Correction {
  drift = Drift { least: frames, most: frames }
  choose(Situation { drift, motion, is_lit: true, sound_is_playing: false }, usual_limits)
}

test while_playing {
  0, 0, :playing, true    => :run_at(1000)
  1, 1, :playing, true    => :run_at(990)
  -3, -2, :playing, true  => :run_at(1020)
  6, 9, :playing, true    => :run_at(970)
  7, 7, :playing, true    => :jump
  -7, -7, :playing, false => :jump
  -20, 0, :playing, true  => :run_at(1000)
  -4, 0, :playing, false  => :run_at(1020)
  0, 0, :paused, true     => :jump
  -2, -2, :seeking, true  => :wait
  -7, -7, :seeking, true  => :hide
}

test while_paused {
  0, :paused  => :wait
  2, :paused  => :align
  7, :paused  => :jump
  0, :playing => :jump
  2, :seeking => :wait
}
