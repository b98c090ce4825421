// The months that a forecast shows: its own, and then those with days before the next pay.
import time { YearMonth }
import ./budget { Budget }
import ./calendar { last_day }
import ./entries { Entry, follow_ledger, net_of }
import ./forecast { Nth }
import ./horizon
import ./ledger

// Days `first` to `last` of a forecast, of which `first` is this month's 1st. `entries` is for all
// of the month, even if only some of its days are shown.
pub data ShownMonth { month: YearMonth, first: Nth, last: Nth, entries: List<Entry> }

fn ShownMonth.of(budget: Budget, first: Nth, days: Size) -> ShownMonth {
  ShownMonth { month: budget.month, first, last: first + days - 1, entries: entries.of(budget) }
}

pub fn ShownMonth.days(self) -> List<Nth> {
  List<Nth>.filled_by(@last - @first + 1, at => @first + at)
}

pub fn ShownMonth.day_of_month(self, day: Nth) -> Int { day - @first + 1 }

// Its days are where the calendar puts them, and its entries are that month's.
pub spec fn follows_horizon(shown: ShownMonth, budget: Budget) -> Bool {
  within = Budget { ..budget, month: shown.month }
  identical(horizon.month_of(budget, shown.first), within)
    and horizon.day_of_month(budget, shown.first) == 1
    and shown.first <= shown.last < shown.first + last_day(shown.month)
    and follow_ledger(shown.entries, within)
}

spec fn last_of(months: [ShownMonth]) -> Int { months.last()?.last else 0 }

// They have each day from the 1st of the budget's month to `last`, once and in order.
pub spec fn run_through(months: [ShownMonth], budget: Budget, last: Int) -> Bool {
  months.size > 0
    and months[0].first == 1
    and months[0].last == last_day(budget.month)
    and last_of(months) == last
    and (every at in 1..months.size { months[at].first == months[at - 1].last + 1 })
    and every shown in months { follows_horizon(shown, budget) }
}

pub fn until_next_pay(budget: Budget) -> List<ShownMonth> {
  spec last = last_of(result)
  claim run_through(result, budget, last)
  claim net_of(result[0].entries) == ledger.still_to_come(budget)
  claim last < horizon.end_of_next(budget) + last_day(horizon.month_after_next(budget).month)
  claim horizon.covers(budget, last)
  claim budget.paychecks.is_empty()
    or budget.month.plus_months(if last < horizon.end_of_next(budget) { 1 } else { 2 }) is none
    or horizon.is_payday(budget, last + 1)

  var months: List<ShownMonth> = [
    ShownMonth.of(budget, first: 1, days: calendar.length(budget.month)),
  ]
  var latest = copy budget
  while latest.month.plus_months(1) is some(next) {
    invariant run_through(months, budget, last_of(months))
      and horizon.covers(budget, last_of(months))
    invariant net_of(months[0].entries) == ledger.still_to_come(budget)

    // Pay always comes within two months, so no more than two are added.
    invariant (latest.month == budget.month and last_of(months) == last_day(budget.month))
      or (budget.month.plus_months(1) == latest.month
        and last_of(months) == horizon.end_of_next(budget)
        and not ledger.has_paydays(latest))

    proof if not budget.paychecks.is_empty() {
      ledger.pay_comes_within_two_months(latest, Budget { ..budget, month: next })
    }

    latest.month = next
    days = entries.days_before_pay(latest)
    if days == 0 { break }
    months.push(ShownMonth.of(latest, first: months[months.size - 1].last + 1, days: days))

    // A month has no payday only if its pay came at the end of the one before.
    if days < calendar.length(next) { break }
  }

  months
}
