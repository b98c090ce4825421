// The scale that balances are drawn against.

const max_gaps = 5

pub data Axis { bottom: Int, top: Int, step: Int } where step > 0 and bottom < top

// It always includes zero, so a bar's height is in proportion to its balance.
pub fn Axis.around(balances: [Int]) -> Axis {
  claim result.bottom <= 0 < result.top
  claim every balance in balances { result.bottom <= balance <= result.top }

  bottom = min(balances.min() else 0, 0)
  top = max(balances.max() else 0, 10_000)
  Axis { bottom, top, step: round_step(top - bottom) }
}

fn round_step(span: Int) -> Int {
  claim result > 0

  var power = 1000
  loop {
    for factor in [1, 2, 5] {
      if power * factor * max_gaps >= span { return power * factor }
    }

    power *= 10
  }
}

pub fn Axis.ticks(self) -> List<Int> {
  first = @bottom.ceil_div(@step)
  List.filled_by(@top.floor_div(@step) - first + 1, at => (first + at) * @step)
}

// How far down from the top an amount is drawn, as a percentage.
pub fn Axis.depth(self, amount: Int) -> F64 { 100.0 * F64(@top - amount) / F64(@top - @bottom) }

expect Axis.around([-48_500, 92_500]).ticks() == [0, 50_000]
expect Axis.around([-20_000, 60_000]).ticks() == [-20_000, 0, 20_000, 40_000, 60_000]
expect Axis.around([-20_000, 60_000]).depth(0) == 75.0
expect Axis.around([0]).depth(0) == 100.0
