// What the operator is told of a player that's connected.
import ./player { Player, Step }

// A lit player's measurements have to stay too wide for this long, so one slow reply is let pass.
const grace = 2s

pub type Status { wide_since: MonotonicTime? = none }  // The first of a run that were too wide.

pub fn Status.new() -> Status { Status {} }

// The words for a player that has just taken this step, or none if the last ones still stand.
pub fn Status.describe(edit self, state: Player, step: Step, now: MonotonicTime) -> Text? {
  measured = step.measurement else return if state.is_lit { none } else { "dark" }
  if not state.is_lit { @wide_since = none }
  if state.is_ready() { return "dark, and ready" }
  off = measured.drift else return "dark"
  if not state.is_lit {
    frames = state.limits.frames_to_show(measured.answer.report.motion is :playing)
    return describe_picture(false, not off.could_fit_within(frames))
  }

  frames = state.limits.frames_to_show(state.sound?.is_playing == true)
  @wide_since = if off.could_fit_within(frames) { none } else { @wide_since else now }
  describe_picture(true, @wide_since is some(since) and now - since >= grace)
}

table describe_picture(is_lit: Bool, is_vague: Bool) -> Str {
  true  | false => "lit"
  true  | true  => "lit, and replies are too slow to measure it"
  false | false => "dark"
  false | true  => "dark, and replies are too slow to measure it"
}
