import ./fixtures { small_budget }

const track = Track { step: 500, notches: 300 }

test "the track is just long enough for the most that any category can reach" {
  expect Track.of(small_budget()) == Track { step: 500, notches: 296 }
  expect Track.of(Budget { month: small_budget().month }) == Track { step: 100, notches: 1 }
  expect [40_000, 40_001, 200_001, 400_001].map(step_for) == [100, 500, 1000, 5000]
}

test "the keys step off an odd amount, and back onto it" {
  var grip = Grip([13_549])
  expect grip.move_to(track, 29) == 14_500
  expect grip.move_to(track, 28) == 14_000
  expect grip.move_to(track, 27) == 13_549
}

test "a pointer can nudge an amount, and is pulled back to it after going away" {
  var grip = Grip([13_549], is_pointer: true)
  expect grip.move_to(track, 29) == 14_500
  expect grip.move_to(track, 33) == 16_500
  expect grip.move_to(track, 29) == 13_549
  expect grip.move_to(track, 21) == 10_500
}

test "the nearer of two marks wins" {
  var grip = Grip([13_549, 15_001], is_pointer: true)
  _ = grip.move_to(track, 100)
  expect grip.move_to(track, 29) == 15_001
  expect grip.move_to(track, 28) == 13_549
}
