part of forecast

// A day that's added to one month is in the next month's forecast too, with the same balance.
pub proof fn months_agree(this: Forecast, next: Forecast, day: Nth) {
  spec added = last_day(this.month) + day

  require this.month.plus_months(1) == next.month
  require identical(next.budget, Budget { ..this.budget, month: next.month })
  require added <= this.last

  claim next.opening == this.closing()
  claim day <= next.last and next.balances[day - next.first] == this.balances[added - this.first]

  prove horizon.covers(this.budget, added)
  prove every earlier in last_day(next.month) + 1..=day {
    not horizon.is_payday(next.budget, earlier)
  } by {
    prove not horizon.is_payday(this.budget, last_day(this.month) + earlier)
  }

  prove horizon.covers(next.budget, day)
}
