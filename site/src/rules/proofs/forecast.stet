part of forecast

// A day that's added to one month is in the next month's forecast too, with the same balance.
pub proof fn months_agree(this: Forecast, next: Forecast, day: Nth) {
  spec added = last_day(this.month) + day

  require this.month.plus_months(1) == next.month
  require identical(next.budget, Budget { ..this.budget, month: next.month })
  require added <= this.last

  claim next.opening == this.closing()
  claim day <= next.last and next.balances[day - next.first] == this.balances[added - this.first]

  prove horizon.covers(this.budget, added)
  prove every earlier in last_day(next.month) + 1..=day {
    not horizon.is_payday(next.budget, earlier)
  } by {
    prove not horizon.is_payday(this.budget, last_day(this.month) + earlier)
  }

  prove horizon.covers(next.budget, day)
}

spec fn change_through(dated: [Entry], day: Int) -> Int {
  dated.sum(entry => if entry.day <= day { entry.to_come() } else { 0 })
}

proof fn days_add_up(dated: [Entry], budget: Budget, day: Int) {
  require follow_ledger(dated, budget) and 0 <= day <= last_day(budget.month)
  claim change_through(dated, day) == ledger.change_through(budget, day)

  if day > 0 {
    days_add_up(dated, budget, day - 1)
    prove change_through(dated, day) - change_through(dated, day - 1)
      == paid_on(dated, day) - billed_on(dated, day) - spent_on(dated, day)
  }
}

// A day ends with what its month began with, and that month's entries so far.
proof fn a_month_goes_on(shown: ShownMonth, budget: Budget, day: Int) {
  spec from = max(shown.first, ledger.first_day(budget))

  require shown_month.follows_horizon(shown, budget) and ledger.months_on(budget) >= 0
  require from <= day <= shown.last

  claim horizon.balance_after(budget, day)
    == horizon.balance_after(budget, from - 1)
      + change_through(shown.entries, day - shown.first + 1)

  days_add_up(shown.entries, Budget { ..budget, month: shown.month }, day - shown.first + 1)
}
