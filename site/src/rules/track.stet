// How a slider's position turns into an amount. Positions are round numbers of dollars, so an
// amount such as $135.49 could never be reached again unless the slider remembered it.
import ./budget { Budget }

const max_notches = 400

// A mark pulls the pointer in from this fraction of the track on either side.
const reach_divisor = 60

// `step` is the cents from one notch to the next.
pub data Track { step: Int, notches: Int } where step > 0

// All of a budget's sliders share a track, so what one gains is as long as what the others lose.
pub fn Track.of(budget: Budget) -> Track {
  movable = max(budget.unassigned(), 0) + budget.spare()
  reaches =
    budget.categories.map(it => if it.is_locked { it.amount() } else { it.floor() + movable })
  longest = reaches.max() else 0
  step = step_for(longest)
  Track { step, notches: max(longest.ceil_div(step), 1) }
}

// The steps are $1, $5, $10, $50, $100 and so on.
fn step_for(longest: Int) -> Int {
  var step = 100
  while step * 5 * max_notches < longest { step *= 10 }
  if step * max_notches < longest { step * 5 } else { step }
}

pub fn Track.notch_of(self, amount: Int) -> Int { (amount + @step / 2) / @step }

pub fn Track.percent(self, amount: Int) -> F64 { 100.0 * F64(amount) / F64(@step * @notches) }

// An exact amount to come back to. It only pulls once the slider has left it behind, so that a
// small nudge is still possible.
data Mark { amount: Int, is_left_behind: Bool = false }

// A hold on a slider. The keys move by whole notches, and so need no pull.
pub type Grip { marks: List<Mark>, pub readonly is_pointer: Bool }

pub fn Grip.new(amounts: [Int], is_pointer: Bool = false) -> Grip {
  Grip { marks: amounts.map(amount => Mark { amount }), is_pointer }
}

pub fn Grip.switch_to_keys(edit self) { @is_pointer = false }

// Returns the amount that the slider stands for, now that it has moved to this notch.
pub fn Grip.move_to(edit self, track: Track, notch: Int) -> Int {
  reach = if @is_pointer { track.notches / reach_divisor } else { 0 }
  var caught = List<(Int, Int)>()
  for edit mark in @marks {
    distance = (track.notch_of(mark.amount) - notch).abs()
    if distance > reach {
      mark.is_left_behind = true
    } else if distance == 0 or mark.is_left_behind {
      caught.push((distance, mark.amount))
    }
  }

  (_, amount) = caught.min_by(((distance, _)) => distance) else return notch * track.step
  amount
}
