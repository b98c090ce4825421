import time { Day }
import ./budget { Paycheck }
import ./category { Bill, Category }
import ./fixtures { april, small_budget, starting_with, walked_paydays }
import ./money

// May's first four days each take $14.52 of Food from the $150 that April ends with.
test "the month is cut at each payday" {
  stretches = stretches_of(Forecast.of(small_budget()))
  expect stretches.map(it => (Int(it.first), Int(it.last), it.pay, it.bills, it.low.balance))
    == [(1, 4, 0, 0, 4000), (5, 19, 100_000, 120_000, -48_500), (20, 34, 100_000, 0, 9192)]
  expect stretches.map(it => it.unpaid.join(",")) == ["", "Rent", ""]
}

test "no bill is unpaid in a month that's said to clear, and the stretches leave nothing out" (
  budget: Budget,
) {
  // Starting with exactly the shortfall puts the month on the edge of clearing.
  shortfall = -Forecast.of(starting_with(0, budget)).tightest().balance
  forecast =
    Forecast.of(starting_with(money.Balance.of(shortfall) else budget.balance.amount, budget))
  stretches = stretches_of(forecast)
  expect forecast.tightest().balance < 0 or stretches.all(it => it.unpaid.is_empty())
  expect stretches.sum(it => it.pay)
    == budget.paychecks.sum(it => it.amount * walked_paydays(it, budget.month).size)
  last = forecast.date(forecast.last)
  bills = budget.categories.flat_map(it => it.bills)
  due_again = budget.month.through(last.year_month())[1..]
    .flat_map(month => bills.filter(bill => month.first_day().with_day(bill.day) <= last))
  expect stretches.sum(it => it.bills)
    == budget.categories.sum(it => it.billed()) + due_again.sum(it => it.amount)
  expect stretches.map(it => it.low.balance).min() == forecast.tightest().balance
}

// Amounts this small often leave a day exactly at zero, or a cent below it.
type Few = Int where 0 <= it <= 6

test "the bills that are named as unpaid are those that a walk through the month finds" (
  opening: Few,
  pay: List<(Day, Few)>,
  due: List<(Day, Few)>,
) {
  paychecks = List.filled_by(pay.size, id => Paycheck {
    id,
    name: "Job",
    amount: pay[id].1 * 10,
    schedule: :monthly(pay[id].0),
  })

  bills = List.filled_by(due.size, id => Bill {
    id,
    name: "Bill {id}",
    amount: due[id].1,
    day: due[id].0,
  })

  home = Category { id: 1, name: "Home", bills, flexible: 30 }
  forecast =
    Forecast.of(Budget { ..Budget(opening, april.first_day()), paychecks, categories: [home] })
  var balance: Int = opening, overdrawn = 0, unpaid = List<List<Text>>()
  for day in 1..=30 {
    paid = pay.filter(it => min(it.0, 30) == day)
    if day == 1 or not paid.is_empty() { unpaid.push([]) }
    owed = bills.filter(it => min(it.day, 30) == day)
    balance += paid.sum(it => it.1 * 10) - owed.sum(it => it.amount)
    for bill in owed {
      if balance < 0 { unpaid[unpaid.size - 1].push(bill.name) }
    }

    balance -= 1
    if balance < 0 { overdrawn += 1 }
  }

  expect forecast.closing() == balance

  // May also spends a cent a day, until its 31st.
  for day in 1..(pay.map(it => Int(it.0)).min() else 1) {
    owed = bills.filter(it => it.day == day)
    balance -= owed.sum(it => it.amount)
    edit named = unpaid[unpaid.size - 1]
    for bill in owed {
      if balance < 0 and not named.has(bill.name) { named.push(bill.name) }
    }

    balance -= 1
    if balance < 0 { overdrawn += 1 }
  }

  expect stretches_of(forecast).map(it => it.unpaid) == unpaid
  expect forecast.days_overdrawn() == overdrawn
}
