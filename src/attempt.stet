// One attempt to bring a dark player back, which begins with a jump or a wait for a clip.
//
// It outlasts any one phase. A jump that's redone may end in a wait, and a miss still counts once
// the player is following the soundtrack again.

// Each is allowed once in an attempt, or an erratic player could stay dark forever.
pub type Detour =
  | shorter_jump  // It has jumped so far ahead that it would be back sooner by jumping again.
  | second_start  // Its start missed, by a delay that's now known.
  | trial_run     // It's run for a moment in a gap, to time its start.

pub type Attempt {
  // Its last start missed, or may have, and not because the soundtrack moved. So might the next.
  pub readonly has_missed: Bool = false,
  is_taken: [Bool; 3] = [false; 3],  // For each detour.
}

pub fn Attempt.new() -> Attempt { Attempt {} }

// The same attempt, as it goes on to another jump.
pub fn Attempt.continued(self) -> Attempt { Attempt { ..self, has_missed: false } }

// Returns false if it has been taken already.
pub fn Attempt.take_detour(edit self, detour: Detour) -> Bool {
  not replace(edit @is_taken[Int(detour)], true)
}

pub fn Attempt.note_start(edit self, was_on_time: Bool) { @has_missed = not was_on_time }

test "another jump forgets a miss, but not the detours that were taken" {
  detour = each(Detour.all)
  var attempt = Attempt.new()
  attempt.note_start(was_on_time: false)
  expect attempt.take_detour(detour) and attempt.has_missed

  attempt = attempt.continued()
  expect not attempt.has_missed
  for other in Detour.all { expect attempt.take_detour(other) == (other != detour) }
}
