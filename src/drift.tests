import ./helpers { between, paused, playing }

// At 25 frames a second, a frame lasts 40 ms.
test "a prompt reply gives the exact drift" {
  sound = playing(100, 4100)
  expect measure(100, between(10, 12), sound, 25) == Drift { least: 0, most: 0 }
  expect measure(103, between(10, 12), sound, 25) == Drift { least: 3, most: 3 }
  expect measure(90, between(10, 12), sound, 25) == Drift { least: -10, most: -10 }
}

test "a slow reply widens the range, and isn't taken for drift" {
  drift = measure(100, between(10, 410), playing(500, 4500), 25)
  expect drift == Drift { least: -10, most: 0 }
  expect drift.certain() == 0 and drift.likely() == -5
  expect drift.is_within(10) and not drift.is_within(9)
}

test "a slow soundtrack widens it too" {
  sound = Reading { ..playing(0, 4100), exchange: between(100, 180) }
  expect measure(100, between(10, 12), sound, 25) == Drift { least: 0, most: 2 }
}

test "slow replies don't matter during a pause" {
  expect measure(101, between(10, 410), paused(500, 4000), 25) == Drift { least: 1, most: 1 }
}

test "the range holds the true drift, however each round trip is split" (
  waits: [u8; 5],
  frame: u16,
  start_us: u32,
) {
  player_looked = Int(waits[0])
  player_answered = player_looked + waits[1]
  sound_asked = player_answered + waits[2]
  sound_looked = sound_asked + waits[3]
  sound = Reading {
    ..playing(0, Int(start_us) / 1000 + sound_looked),
    exchange: between(sound_asked, sound_looked + waits[4]),
  }

  drift = measure(frame, between(0, player_answered), sound, 25)
  truth = Int(frame) - (Int(start_us) + player_looked * 1000) / 40_000
  expect drift.least <= truth <= drift.most
}

test "a head start isn't rounded to whole frames" {
  (position, behind) = each((4000, 1), (4029, 1), (4030, 2), (4039, 2))
  drift = measure(100, between(10, 10), playing(10, position), 25, head_start: 50ms)
  expect drift == Drift { least: -behind, most: -behind }
}

test "a range could fit if it's no wider than both sides together" {
  expect Drift { least: 10, most: 14 }.could_fit_within(2)
  expect not Drift { least: -2, most: 3 }.could_fit_within(2)
}
