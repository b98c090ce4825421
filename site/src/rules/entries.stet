// Turns a budget into the dated sums that go into and out of the account.
import time { Day, YearMonth }
import ./budget { Budget, Paycheck, income_of, unassigned_of }
import ./calendar
import ./category { Category, Emblem, Pace }

pub type Kind = pay | bill(Emblem) | spending(Emblem)

// `change` is negative for money that goes out.
pub data Entry { day: Day, kind: Kind, name: Text, change: Int }

pub fn of(budget: Budget) -> List<Entry> {
  // Every cent of the budget lands on a day of its month.
  claim result.sum(entry => entry.change) == unassigned_of(budget)
  claim every entry in result { entry.day <= calendar.length(budget.month) }

  var entries = pay_entries(budget.month, budget.paychecks)
  paydays = calendar.all_days(budget.month).filter(day => entries.any(entry => entry.day == day))
  for category in budget.categories {
    entries.extend(bill_entries(budget.month, category))
    entries.extend(spread(category, spending_days(budget.month, category.pace, paydays)))
  }

  entries
}

fn pay_entries(month: YearMonth, paychecks: [Paycheck]) -> List<Entry> {
  claim result.sum(entry => entry.change) == income_of(month, paychecks)
  claim every entry in result { entry.day <= calendar.length(month) }

  var entries = List<Entry>()
  for at, paycheck in paychecks {
    for paid, day in paycheck.schedule.days_in(month) {
      invariant entries.sum(entry => entry.change)
        == income_of(month, paychecks[..at]) + paycheck.amount * paid

      entries.push(Entry { day, kind: :pay, name: paycheck.name, change: paycheck.amount })
    }
  }

  entries
}

fn bill_entries(month: YearMonth, category: Category) -> List<Entry> {
  claim result.sum(entry => entry.change) == -category.bills.sum(bill => bill.amount)
  claim every entry in result { entry.day <= calendar.length(month) }

  category.bills.map(bill => Entry {
    day: calendar.day_in(month, bill.day),
    kind: :bill(category.emblem),
    name: bill.name,
    change: -bill.amount,
  })
}

fn spending_days(month: YearMonth, pace: Pace, paydays: [Day]) -> List<Day> {
  proved require every day in paydays { day <= calendar.length(month) }
  claim result.size > 0 and every day in result { day <= calendar.length(month) }

  match pace {
    :daily => calendar.all_days(month)
    :weekly(weekday) => calendar.weekdays_in(month, weekday)
    :on_paydays => if paydays.is_empty() { [1] } else { paydays }
    :once(day) => [calendar.day_in(month, day)]
  }
}

// Shares the flexible money between the days. The earliest days take the odd cents, so that the
// forecast errs on the tight side.
fn spread(category: Category, days: [Day]) -> List<Entry> {
  proved require days.size > 0
  claim result.sum(entry => entry.change) == -category.flexible
  claim every entry in result { days.has(entry.day) }

  var entries = List<Entry>(), left: Int = category.flexible
  for at, day in days {
    invariant entries.sum(entry => entry.change) == left - category.flexible
    invariant left >= 0 and (at < days.size or left == 0)

    share = left.ceil_div(days.size - at)
    left -= share
    if share > 0 {
      entries.push(Entry {
        day,
        kind: :spending(category.emblem),
        name: category.name,
        change: -share,
      })
    }
  }

  entries
}
