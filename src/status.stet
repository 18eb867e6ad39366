// What the operator is told of a player that's connected.
import ./player { Player, Step }
import ./protocol { Motion }

// A lit player's measurements have to stay too wide for this long, so one slow reply is let pass.
const grace = 2s

pub type Status { wide_since: MonotonicTime? = none }  // The first of a run that were too wide.

pub fn Status.new() -> Status { Status {} }

// The words for a player that has just taken this step, or none if the last ones still stand.
pub fn Status.describe(edit self, state: Player, step: Step, now: MonotonicTime) -> Text? {
  measured = step.measurement else return if state.is_lit { none } else { "dark" }
  if not state.is_lit { @wide_since = none }
  if state.is_ready() { return "dark, and ready" }
  off = measured.drift else return "dark"
  is_wide = not off.could_fit_within(frames_to_fit(state, measured.answer.report.motion))
  if not state.is_lit { return describe_picture(false, is_wide) }
  @wide_since = if is_wide { @wide_since else now } else { none }
  describe_picture(true, @wide_since is some(since) and now - since >= grace)
}

// A range has less room while playing. A dark player goes by its own motion, since it stands still
// through a jump and can't be shown then anyway. A lit one goes by the soundtrack's, or its warning
// would lapse while it's starting after a resume.
fn frames_to_fit(state: Player, motion: Motion) -> Size {
  is_playing = if state.is_lit { state.sound?.is_playing == true } else { motion is :playing }
  state.limits.frames_to_show(is_playing)
}

table describe_picture(is_lit: Bool, is_vague: Bool) -> Str {
  true  | false => "lit"
  true  | true  => "lit, and replies are too slow to measure it"
  false | false => "dark"
  false | true  => "dark, and replies are too slow to measure it"
}
