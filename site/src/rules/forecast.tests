import time { Day }
import ./bank { BillId }
import ./budget { Paycheck }
import ./calendar { Schedule }
import ./category { Bill, Category, Pace }
import ./fixtures {
  april, august_budget, june, june_budget, loan_id, rent_id, small_budget, starting_with,
  tenth_of_june, walked_paydays,
}
import ./money { Cents }
import ./stretch { stretches_of }

// Food takes $15 a day, and Savings $100 on each payday.
test "the balance follows the pay, the bills and the spending" {
  forecast = Forecast.of(small_budget())
  days: List<Day> = [1, 4, 5, 9, 10, 19, 20, 24, 25, 30]
  expect days.map(day => forecast.balance_after(day) / 100)
    == [85, 40, 925, 865, -350, -485, 400, 340, 225, 150]
  expect forecast.tightest() == Low { day: 19, balance: -48_500 }
  expect forecast.days_overdrawn() == 10
}

test "a bill clears with that day's pay, before that day's spending, but not a cent short" {
  var budget = small_budget()
  budget.categories[3].bills[0] = Bill { id: 1, name: "Rent", amount: 104_000, day: 5 }
  expect Forecast.of(budget).bills_clear_on(5) and Forecast.of(budget).balance_after(5) < 0
  budget.balance.amount -= 1
  expect not Forecast.of(budget).bills_clear_on(5)
}

test "the earliest days take the odd cents" {
  food = Category { id: 1, name: "Food", flexible: 1003, pace: :weekly(5) }
  forecast = Forecast.of(Budget { ..Budget(0, april.first_day()), categories: [food] })
  expect forecast.months[0].entries.map(entry => (Int(entry.day), entry.change))
    == [(2, -201), (9, -201), (16, -201), (23, -200), (30, -200)]
}

test "daily spending is even to within a cent" (month: YearMonth, flexible: Cents) {
  food = Category { id: 1, name: "Food", flexible }
  forecast = Forecast.of(Budget { ..Budget(0, month.first_day()), categories: [food] })
  for day in forecast.days() {
    spent = forecast.balance_before(day) - forecast.balance_after(day)
    expect 0 <= spent - flexible / calendar.length(month) <= 1
  }
}

test "an empty budget is one flat stretch, which is tightest on the 1st" {
  forecast = Forecast.of(Budget(700, april.first_day()))
  expect forecast.tightest() == Low { day: 1, balance: 700 }
  expect stretches_of(forecast).map(it => Int(it.last)) == [30]
}

// The pay is small, so that what the month ends with can be typed as a starting balance.
type Pay = List<(Schedule, u16, Bool)> where it.size <= 3
type Costs = List<(Pace, u16, Day, u16)> where it.size <= 4

test "the added days are those of next month's forecast, up to its first payday, from this month's last balance" (
  month: YearMonth,
  pay: Pay,
  costs: Costs,
) {
  var budget = Budget(0, month.first_day())
  for id, (schedule, amount, is_ticked) in pay {
    is_friday_before = is_ticked and schedule.goes_by_dates()
    budget.paychecks.push(Paycheck { id, name: "Job", amount, schedule, is_friday_before })
  }

  for id, (pace, flexible, day, amount) in costs {
    bill = Bill { id, name: "Loan", amount, day }
    budget.categories.push(Category { id, name: "Car", flexible, pace, bills: [bill] })
  }

  forecast = Forecast.of(budget)
  later = month.plus_months(1) else return
  next = Forecast.of(starting_with(forecast.closing(), Budget { ..budget, month: later }))
  expect Forecast.of(Budget { ..budget, month: later }).balances == next.balances
  unpaid_days = next.days().find_where(day => not next.pay_on(day).is_empty())
    else if pay.is_empty() { 0 } else { next.last }
  expect forecast.balances[calendar.length(month)..] == next.balances[..unpaid_days]
}

test "next month starts from a balance that's too large to be typed" {
  var budget = starting_with(money.max_cents, small_budget())
  budget.categories.clear()
  expect Forecast.of(budget).balances[30..] == [money.max_cents + 200_000; 4]
}

test "the calendar's last month has no days added" {
  last = Budget { ..small_budget(), month: YearMonth { year: 9999, month: 12 } }
  forecast = Forecast.of(starting_with(10_000, last))
  expect forecast.days().map(day => "{forecast.date(day)}").last() == "9999-12-31"
}

test "the forecast begins on the balance's date, with that day's spending still to come" {
  forecast = Forecast.of(tenth_of_june())
  expect forecast.balance_on(9) is none and forecast.balance_on(10) == 26_900
  expect stretches_of(forecast).map(it => (Int(it.first), Int(it.last), it.pay, it.bills))
    == [(10, 14, 0, 0), (15, 28, 100_000, 40_000), (29, 42, 100_000, 120_000)]
  expect forecast.tightest() == Low { day: 42, balance: -31_100 }
  expect forecast.days_overdrawn() == 11 and forecast.closing() == 124_900
}

test "an overdue bill is taken on the balance's date, and one that was paid early never is" {
  var budget = tenth_of_june()
  budget.balance.set_tick(rent_id, false)
  budget.balance.set_tick(loan_id, true)
  forecast = Forecast.of(budget)
  expect forecast.days().filter(day => not forecast.bills_on(day).is_empty()) == [10, 31]
  expect forecast.balance_after(10) == -93_100 and forecast.closing() == 44_900
}

test "pay on the balance's date counts unless it's already in" {
  (is_pay_in, expected) = each((false, 206_900), (true, 106_900))
  var budget = june_budget()
  budget.enter_balance(110_000, june(15))
  budget.balance.is_pay_in = is_pay_in
  expect Forecast.of(budget).balance_after(15) == expected
}

test "pay that comes in the month before reaches the balance there, but is its own month's pay" {
  var budget = august_budget(true)
  budget.paychecks[0].schedule = :twice_monthly(1, 16)
  budget.enter_balance(170_000, Date { year: 2027, month: 7, day: 1 })
  july = Forecast.of(budget)
  expect budget.pay_due() == 280_000
  expect stretches_of(july).map(it => (Int(it.first), Int(it.last)))
    == [(1, 15), (16, 29), (30, 46)]
  budget.month.month = 8
  august = Forecast.of(budget)
  expect budget.pay_due() == 280_000 and august.opening == 368_000
  expect july.balance_after(32) == 246_000 and august.balance_after(1) == 246_000
}

// July's second pay has to last until September 1, and runs out on August 20.
test "if next month's only pay comes in this one, all of next month is added" {
  var budget = august_budget(true)
  budget.paychecks[0].schedule = :monthly(1)
  budget.enter_balance(140_000, Date { year: 2027, month: 7, day: 1 })
  july = Forecast.of(budget)
  expect stretches_of(july).map(it => (Int(it.first), Int(it.last), it.bills))
    == [(1, 29, 160_000), (30, 62, 160_000)]
  expect july.tightest() == Low { day: 62, balance: -24_000 } and july.days_overdrawn() == 12
  budget.month.month = 8
  august = Forecast.of(budget)
  expect budget.pay_due() == 140_000 and august.balances == july.balances[31..]
}

type DueDates = List<(Pace, u16, Day, u16, Bool)> where it.size <= 4
type Decade = Int where 0 <= it <= 3652

test "every month shows the balances that one walk from the balance's date finds" (
  days_on: Decade,
  amount: i16,
  is_pay_in: Bool,
  pay: Pay,
  costs: DueDates,
) {
  start = june(1).plus_days(days_on) else panic("that's within the calendar")
  var budget = Budget(amount, start)
  budget.balance.is_pay_in = is_pay_in
  for id, (schedule, cents, is_ticked) in pay {
    is_friday_before = is_ticked and schedule.goes_by_dates()
    budget.paychecks.push(Paycheck { id, name: "Job", amount: cents, schedule, is_friday_before })
  }

  for id, (pace, flexible, day, cents, is_paid) in costs {
    bill = Bill { id: 1, name: "Loan", amount: cents, day }
    budget.categories.push(Category { id, name: "Car", flexible, pace, bills: [bill] })
    budget.balance.set_tick(BillId { category: id, bill: 1 }, is_paid)
  }

  walked = walk(budget)
  for months in 0..=12 {
    budget.month = start.year_month().plus_months(months) else panic("so is that")
    forecast = Forecast.of(budget)
    for day in forecast.days() {
      expect forecast.balance_on(day) == walked.get(forecast.date(day))
    }
  }
}

// A plain model: what each day ends with, for over a year, with no starting afresh between months.
fn walk(budget: Budget) -> Map<Date, Int> {
  start = budget.balance.date
  var ends = Map<Date, Int>(), cents: Int = budget.balance.amount
  for date in start.through(start.plus_days(430) else start) {
    month = date.year_month()
    paydays = budget.paychecks.flat_map(it => walked_paydays(it, month))
    if not (date == start and budget.balance.is_pay_in) {
      cents += budget.paychecks.sum(
        it => it.amount * walked_paydays(it, month).count(day => day == date.day)
      )
    }

    for category in budget.categories {
      for bill in category.bills {
        is_ticked = budget.balance.paid.has(BillId { category: category.id, bill: bill.id })
        is_paid = is_ticked and month == start.year_month()
        if not is_paid and date == max(date.with_day(bill.day), start) { cents -= bill.amount }
      }

      days = calendar.all_days(month).filter(day => match category.pace {
        :daily => true
        :weekly(weekday) => date.with_day(day).weekday() == weekday
        :on_paydays => paydays.has(day) or (paydays.is_empty() and day == 1)
        :once(due) => date.with_day(due).day == day
      })

      if days.find(date.day) is some(at) {
        cents -= category.flexible / days.size + Int(at < category.flexible % days.size)
      }
    }

    ends[date] = cents
  }

  ends
}

// These years have a month of each length that begins on each weekday.
test "over 28 years, a forecast ends on the day before the first pay after its month" {
  usual = each(1, 2, 3, 28, 31)
  job = Paycheck {
    id: 1,
    name: "Job",
    amount: 1,
    schedule: :monthly(usual),
    is_friday_before: true,
  }

  for month in YearMonth { year: 2027, month: 1 }.through(YearMonth { year: 2054, month: 12 }) {
    forecast = Forecast.of(Budget { ..Budget(0, month.first_day()), paychecks: [job] })
    var last = month.last_day()
    while last.plus_days(1) is some(next)
        and not walked_paydays(job, next.year_month()).has(next.day) {
      last = next
    }

    expect forecast.date(forecast.last) == last
  }
}
