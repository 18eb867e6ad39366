import ./helpers { between, paused, playing }

test "steady playing, a long pause and a little jitter are no change" {
  expect change_between(playing(0, 5000), playing(20, 5020)) is none
  expect change_between(playing(0, 5000), playing(20, 4990)) is none
  expect change_between(paused(0, 5000), paused(60_000, 5000)) is none
}

test "a slow reply is no change, whichever way it was slow" {
  slow = Reading { ..playing(0, each(5020, 5900)), exchange: between(20, 900) }
  expect change_between(playing(0, 5000), slow) is none
  expect change_between(slow, playing(920, 5920)) is none
}

test "pauses and resumes are noticed" {
  expect change_between(playing(0, 5000), paused(900, each(5000, 5900))) == :pause
  expect change_between(paused(0, 5000), playing(900, each(5000, 5900))) == :resume
}

test "a counted skip is noticed, even to the same place or with a pause" {
  expect change_between(playing(0, 5000), playing(20, 5020, skips: 1)) == :skip
  expect change_between(playing(0, 5000), paused(20, 5020, skips: 1)) == :skip
}

test "a move that wasn't counted is a skip too" {
  expect change_between(playing(0, 5000), playing(20, each(0, 4769, 5271))) == :skip
  expect change_between(paused(0, 5000), paused(20, 9000)) == :skip
}
