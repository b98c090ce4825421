import ./fixtures { small_budget }

const track = Track { step: 500, notches: 300 }
const scale = Scale { track, home: 13_549, grabbed: 13_549 }

test "the track is just long enough for the most that any category can reach" {
  expect Track.of(small_budget()) == Track { step: 500, notches: 296 }
  expect Track.of(Budget(0, small_budget().balance.date)) == Track { step: 100, notches: 2 }
  expect [40_000, 40_001, 200_001, 400_001].map(step_for) == [100, 500, 1000, 5000]
}

test "the keys step off an odd amount, and back onto it" {
  var grip = Grip(:keys)
  expect grip.move_to(scale, 29) == 14_500
  expect grip.move_to(scale, 28) == 14_000
  expect grip.move_to(scale, 27) == 13_549
}

test "a pointer can nudge an amount, and is pulled back to it after going away" {
  var grip = Grip(:pointer)
  expect grip.move_to(scale, 29) == 14_500
  expect grip.move_to(scale, 33) == 16_500
  expect grip.move_to(scale, 29) == 13_549
  expect grip.move_to(scale, 21) == 10_500
}

test "the nearer of two marks wins" {
  (home, grabbed) = each((13_549, 15_001), (15_001, 13_549))
  marked = Scale { track, home, grabbed }
  var grip = Grip(:pointer)
  _ = grip.move_to(marked, 100)
  expect grip.move_to(marked, 29) == 15_001
  expect grip.move_to(marked, 28) == 13_549
}

// This tries every way that a floor, the marks and a limit can crowd onto four notches.
test "a key that moves a slider is undone by the opposite key" {
  short = Track { step: 4, notches: 4 }
  for floor in 0..=16 {
    for most in floor..=16 {
      for home in floor..=most {
        for grabbed in floor..=most {
          expect keys_undo_each_other(Scale { track: short, home, grabbed }, floor, most)
        }
      }
    }
  }
}

fn keys_undo_each_other(marked: Scale, floor: Int, most: Int) -> Bool {
  for direction in [-1, 1] {
    var amount = marked.grabbed
    for _ in 0..marked.track.notches {
      next = after_key(marked, amount, direction).clamp(floor, most)
      if next != amount and after_key(marked, next, -direction) != amount { return false }
      amount = next
    }
  }

  true
}

fn after_key(marked: Scale, amount: Int, direction: Int) -> Int {
  notch = marked.notch_of(amount) + direction
  if 0 <= notch <= marked.track.notches { marked.amount_at(notch) } else { amount }
}
