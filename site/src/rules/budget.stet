// A month's budget, and the changes that move money between its categories.
import json { Json }
import time { Date, Day, YearMonth }
import ./bank { BankBalance }
import ./calendar { Schedule, last_day, payments_through }
import ./category { Category, Name }
import ./giving { amount_of, gave_in_order, gave_shares, spare_of, total_of }
import ./ledger
import ./money { Balance, Cents, max_cents }

const months_carried = 12

// `is_friday_before` says that pay which is due on a weekend comes on the Friday before.
pub data Paycheck {
  key id: Int,
  name: Name,
  amount: Cents,
  schedule: Schedule,
  is_friday_before: Bool = false,
} where not is_friday_before or schedule.goes_by_dates()

// `month` is the one on screen, which needn't be the balance's. The first category gives way first.
pub data Budget {
  month: YearMonth,
  balance: BankBalance,
  paychecks: List<Paycheck> = [],
  categories: List<Category> = [],
}

pub Budget is Json {
  version = 2

  fn upgrade(take old: BudgetV1) -> Budget {
    Budget {
      month: old.month,
      balance: BankBalance { amount: old.opening, date: old.month.first_day() },
      paychecks: old.paychecks,
      categories: old.categories,
    }
  }
}

// A budget as it was saved before the balance had a date.
data BudgetV1 {
  month: YearMonth,
  opening: Balance = 0,
  paychecks: List<Paycheck> = [],
  categories: List<Category> = [],
}

pub BudgetV1 is Json

// A budget with nothing planned, which shows the month of its balance.
pub fn Budget.new(amount: Balance, date: Date) -> Budget {
  Budget { month: date.year_month(), balance: BankBalance { amount, date } }
}

pub fn Budget.is_in_balance_month(self) -> Bool { @month == @balance.date.year_month() }

// Whether this is the balance's month, or one of the twelve that it's carried into.
pub fn Budget.has_balances(self) -> Bool {
  claim result == (0 <= ledger.months_on(self) <= 12)

  0 <= @balance.date.year_month().months_until(@month) <= months_carried
}

// The day of this month from which money is still to come and go.
pub fn Budget.first_day(self) -> Day {
  if @is_in_balance_month() { @balance.date.day } else { 1 }
}

pub fn Budget.show_balance_month(edit self) { @month = @balance.date.year_month() }

// Replaces the balance, and shows its month.
pub fn Budget.enter_balance(edit self, amount: Balance, date: Date) {
  claim identical(self, Budget { ..old self, month: date.year_month(), balance: @balance })
  claim @balance.amount == amount and @balance.date == date

  @balance.enter(amount, date, @categories)
  @show_balance_month()
}

// Pay is *due* on its usual date, and *arrives* then or on the Friday before. The categories share
// out the pay that's due in a month, and the balance follows the pay that arrives.
pub spec fn pay_due_of(month: YearMonth, paychecks: [Paycheck]) -> Int {
  paychecks.sum(it => it.amount * payments_through(it.schedule, month, last_day(month)))
}

pub spec fn unassigned_of(budget: Budget) -> Int {
  pay_due_of(budget.month, budget.paychecks) - total_of(budget.categories)
}

pub fn pay_due_in(month: YearMonth, paychecks: [Paycheck]) -> Int {
  claim result == pay_due_of(month, paychecks)

  paychecks.sum(paycheck => paycheck.amount * paycheck.schedule.days_in(month).size)
}

pub fn Budget.pay_due(self) -> Int {
  claim result == pay_due_of(@month, @paychecks)

  pay_due_in(@month, @paychecks)
}

pub fn Budget.assigned(self) -> Int {
  claim result == total_of(@categories)

  @categories.sum(category => category.amount())
}

// This is never stored, so it can't drift. It's negative when the plan costs more than the pay.
pub fn Budget.unassigned(self) -> Int {
  claim total_of(@categories) + result == pay_due_of(@month, @paychecks)

  @pay_due() - @assigned()
}

// Says that `now` is `origin` with one slider moved. Where that slider is decides all the rest.
pub spec fn is_slid_from(now: Budget, origin: Budget, at: Size) -> Bool {
  opaque

  if at >= origin.categories.size or at >= now.categories.size { return false }
  (was, flexible) = (origin.categories[at], now.categories[at].flexible)
  need = max(flexible - was.flexible - max(unassigned_of(origin), 0), 0)
  identical(now, Budget { ..origin, categories: now.categories })
    and (if was.is_locked { flexible == was.flexible } else { flexible >= was.flexible_floor })
    and need <= spare_of(origin.categories, at)
    and identical(now.categories[at], Category { ..was, flexible })
    and gave_in_order(origin.categories, now.categories, at)
    and gave_shares(origin.categories, now.categories, need, at)
}

// The nearest to `wanted` that a slider can get. Both amounts include the category's bills.
pub spec fn within_reach(budget: Budget, at: Size, wanted: Int) -> Int {
  require at < budget.categories.size

  category = budget.categories[at]
  billed = category.bills.sum(bill => bill.amount)
  if category.is_locked { return billed + category.flexible }
  most = category.flexible + max(unassigned_of(budget), 0) + spare_of(budget.categories, at)
  billed + max(category.flexible_floor, min(wanted - billed, min(most, max_cents)))
}

// Moves a category's slider, so that its flexible money is as near to `wanted` as it can be. A
// raise uses the unassigned money and then drains the others. What a cut frees is unassigned.
pub fn Budget.with_flexible(self, at: Size, wanted: Cents) -> Budget {
  require at < @categories.size
  spec was = @categories[at]
  spec free = max(unassigned_of(self), 0)
  claim identical(result, Budget { ..self, categories: result.categories })
  claim gave_in_order(@categories, result.categories, at)
  claim is_slid_from(result, self, at)
  claim if was.is_locked or wanted == was.flexible { identical(result, self) }
  claim identical(result.categories[at], Category {
    ..was,
    flexible: result.categories[at].flexible,
  })

  claim if not was.is_locked {
    most = was.flexible + free + spare_of(@categories, at)
    result.categories[at].flexible == max(was.flexible_floor, min(wanted, most))
  }

  // The others give exactly what the unassigned money doesn't cover.
  claim unassigned_of(result)
    == unassigned_of(self) - min(result.categories[at].flexible - was.flexible, free)

  // A slider never spends money that isn't there.
  claim unassigned_of(result) >= min(unassigned_of(self), 0)

  category = @categories[at]
  if category.is_locked or wanted == category.flexible { return self }
  raise = max(wanted, category.flexible_floor) - category.flexible
  from_unassigned = min(raise, max(@unassigned(), 0))
  var categories = @categories
  from_others = giving.drain(edit categories, raise - from_unassigned, at)
  categories[at].flexible += from_unassigned + from_others
  Budget { ..self, categories }
}

pub fn Budget.position_of(self, id: Int) -> Size? {
  @categories.find_where(category => category.id == id)
}

// Replaces the category that has this one's id, or else adds it last, and returns its position. If
// it now costs more, the categories give way in order. That includes this one, unless it's new or
// padlocked, or its flexible money has just been set. A bill is owed whether or not it can be
// afforded, so what they can't cover leaves the plan over its pay.
pub fn Budget.put_category(edit self, category: Category) -> ignorable Size {
  spec before = old @categories
  spec is_new = result == before.size
  spec asked = if is_new { before + [category] } else { before.with_item_at(result, category) }
  spec is_spared = is_new or category.is_locked or before[result].flexible != category.flexible
  spec excused = if is_spared { some(Int(result)) } else { none }
  claim identical(self, Budget { ..old self, categories: @categories, balance: @balance })
  claim bank.is_same_reading(@balance, old @balance)
  claim every id: bank.BillId {
    was_there = not is_new and any bill in before[result].bills { bill.id == id.bill }
    is_new_bill = id.category == category.id and not was_there
    is_new_bill or @balance.paid.has(id) == (old @balance.paid).has(id)
  }

  claim bank.keeps_ticks(old @balance, before, @balance.set_aside, @categories)
  claim if is_spared { identical(@categories[result], category) }
  claim gave_in_order(asked, @categories, excused)

  // It never takes another category's place.
  claim result == before.size or before[result].id == category.id
  claim every at in 0..result { before[at].id != category.id }

  // They give what this change costs beyond the unassigned money, or else all that they can.
  // So they give nothing toward an overrun that was there already.
  spec cost =
    amount_of(category) - (if result < before.size { amount_of(before[result]) } else { 0 })
  spec uncovered = max(cost - max(unassigned_of(old self), 0), 0)
  claim total_of(before) + cost - total_of(@categories) == min(uncovered, spare_of(asked, excused))

  // Nobody gives while there's unassigned money, and the plan only goes further over its pay
  // when there's nothing left to give.
  claim if unassigned_of(self) > 0 {
    every at in 0..asked.size { identical(@categories[at], asked[at]) }
  }

  claim if unassigned_of(self) < min(unassigned_of(old self), 0) {
    spare_of(@categories, excused) == 0
  }

  (plan, was_over) = (copy @categories, @overrun())
  at = @position_of(category.id) else @categories.size
  takes_its_turn = @categories.get(at)?.flexible == category.flexible and not category.is_locked
  if at < @categories.size { @categories[at] = category } else { @categories.push(category) }
  need = max(@overrun() - was_over, 0)
  giving.drain(edit @categories, need, if takes_its_turn { none } else { at })
  @balance.update_ticks(plan, @categories)
  at
}

pub fn Budget.delete_category(edit self, id: Int) {
  claim identical(self, Budget { ..old self, categories: @categories, balance: @balance })
  claim @categories == (old @categories).filter(other => other.id != id)
  claim bank.is_same_reading(@balance, old @balance) and @balance.paid == old @balance.paid
  claim bank.keeps_ticks(old @balance, old @categories, @balance.set_aside, @categories)

  plan = copy @categories
  @categories.retain(other => other.id != id)
  @balance.update_ticks(plan, @categories)
}

// How much more the plan costs than the month's pay.
pub fn Budget.overrun(self) -> Int {
  claim result == max(-unassigned_of(self), 0)

  max(-@unassigned(), 0)
}

pub fn Budget.spare(self) -> Int {
  claim result == spare_of(@categories, none)

  @categories.sum(category => category.spare())
}

// Brings a plan that's over its pay back within it, or as near as the floors and padlocks allow.
pub fn Budget.cover_overrun(edit self) {
  spec over = max(-unassigned_of(old self), 0)
  claim identical(self, Budget { ..old self, categories: @categories })
  claim gave_in_order(old @categories, @categories, none)
  claim unassigned_of(self) == unassigned_of(old self) + min(over, spare_of(old @categories, none))

  need = @overrun()
  giving.drain(edit @categories, need, none)
}

pub fn Budget.toggle_lock(edit self, id: Int) {
  spec before = old @categories
  claim identical(self, Budget { ..old self, categories: @categories })
  claim @categories.size == before.size and every at, was in before {
    is_chosen = was.id == id and every earlier in 0..at { before[earlier].id != id }
    identical(@categories[at], Category { ..was, is_locked: was.is_locked != is_chosen })
  }

  at = @position_of(id) else return
  @categories[at].is_locked = not @categories[at].is_locked
}

// A change of pay drains nothing, so that correcting a paycheck doesn't wreck the plan.
pub fn Budget.put_paycheck(edit self, paycheck: Paycheck) {
  claim identical(self, Budget { ..old self, paychecks: @paychecks })

  // It takes the place of the one that has its id, or else goes last. No other pay changes.
  spec before = old @paychecks
  claim if every other in before { other.id != paycheck.id } {
    identical(@paychecks, before + [paycheck])
  } else {
    any at, other in before {
      other.id == paycheck.id and identical(@paychecks, before.with_item_at(at, paycheck))
    }
  }

  match @paychecks.find_where(other => other.id == paycheck.id) {
    some(at) => @paychecks[at] = paycheck
    none => @paychecks.push(paycheck)
  }
}

pub fn Budget.delete_paycheck(edit self, id: Int) {
  claim identical(self, Budget { ..old self, paychecks: @paychecks })
  claim @paychecks == (old @paychecks).filter(other => other.id != id)

  @paychecks.retain(other => other.id != id)
}
