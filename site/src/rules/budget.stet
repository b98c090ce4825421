// A month's budget, and the changes that move money between its categories.
import json { Json }
import time { YearMonth }
import ./calendar { Schedule }
import ./category { Category, Name }
import ./giving { gave_in_order, spare_of, total_of }
import ./money { Balance, Cents, max_cents }

pub data Paycheck { key id: Int, name: Name, amount: Cents, schedule: Schedule }

// `opening` is what's in the account as the month begins. The first category gives way first.
pub data Budget {
  month: YearMonth,
  opening: Balance = 0,
  paychecks: List<Paycheck> = [],
  categories: List<Category> = [],
}

pub Budget is Json

pub fn Paycheck.total_in(self, month: YearMonth) -> Int { @amount * @schedule.days_in(month).size }

pub spec fn income_of(month: YearMonth, paychecks: [Paycheck]) -> Int {
  paychecks.sum(paycheck => paycheck.amount * paycheck.schedule.days_in(month).size)
}

pub spec fn unassigned_of(budget: Budget) -> Int {
  income_of(budget.month, budget.paychecks) - total_of(budget.categories)
}

pub fn Budget.income(self) -> Int {
  claim result == income_of(@month, @paychecks)

  @paychecks.sum(paycheck => paycheck.total_in(@month))
}

pub fn Budget.assigned(self) -> Int {
  claim result == total_of(@categories)

  @categories.sum(category => category.amount())
}

// This is never stored, so it can't drift. It's negative when the plan costs more than the pay.
pub fn Budget.unassigned(self) -> Int {
  claim total_of(@categories) + result == income_of(@month, @paychecks)

  @income() - @assigned()
}

// Moves a category's slider, so that its flexible money is as near to `wanted` as it can be. A
// raise uses the unassigned money and then drains the others. What a cut frees is unassigned.
pub fn Budget.with_flexible(self, at: Size, wanted: Cents) -> Budget {
  require at < @categories.size
  spec was = @categories[at]
  spec free = max(unassigned_of(self), 0)
  claim identical(result, Budget { ..self, categories: result.categories })
  claim gave_in_order(@categories, result.categories, at)
  claim if was.is_locked or wanted == was.flexible { identical(result, self) }
  claim identical(result.categories[at], Category {
    ..was,
    flexible: result.categories[at].flexible,
  })

  claim if not was.is_locked {
    most = was.flexible + free + spare_of(@categories, at)
    result.categories[at].flexible == max(was.flexible_floor, min(wanted, most))
  }

  // The others give exactly what the unassigned money doesn't cover.
  claim unassigned_of(result)
    == unassigned_of(self) - min(result.categories[at].flexible - was.flexible, free)

  // A slider never spends money that isn't there.
  claim unassigned_of(result) >= min(unassigned_of(self), 0)

  category = @categories[at]
  if category.is_locked or wanted == category.flexible { return self }
  raise = max(wanted, category.flexible_floor) - category.flexible
  from_unassigned = min(raise, max(@unassigned(), 0))
  var categories = @categories
  from_others = giving.drain(edit categories, raise - from_unassigned, at)
  categories[at].flexible += from_unassigned + from_others
  Budget { ..self, categories }
}
