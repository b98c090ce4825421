import time { Date, Day, YearMonth }
import ./bank { BillId }
import ./budget { Budget, Paycheck }
import ./calendar { Schedule }
import ./category { Bill, Category }
import ./money { Balance, Cents }

// April 2027 has 30 days, and begins on a Thursday.
pub const april = YearMonth { year: 2027, month: 4 }

// Of $2,000 in pay, $50 is unassigned. Fun can spare $80, and Food $150.
pub fn small_budget() -> Budget {
  rent = Bill { id: 1, name: "Rent", amount: 120_000, day: 10 }
  Budget {
    ..Budget(10_000, april.first_day()),
    paychecks: [Paycheck { id: 1, name: "Job", amount: 100_000, schedule: :twice_monthly(5, 20) }],
    categories: [
      Category { id: 1, name: "Fun", flexible: 10_000, flexible_floor: 2000, pace: :once(25) },
      Category { id: 2, name: "Savings", flexible: 20_000, pace: :on_paydays, is_locked: true },
      Category { id: 3, name: "Food", flexible: 45_000, flexible_floor: 30_000 },
      Category { id: 4, name: "Home", bills: [rent] },
    ],
  }
}

// June ends with $1,170, but July's rent is due twelve days before July's first pay.
pub fn june_budget() -> Budget {
  payday = Date { year: 2027, month: 6, day: 1 }
  rent = Bill { id: 1, name: "Rent", amount: 120_000, day: 1 }
  loan = Bill { id: 1, name: "Loan", amount: 40_000, day: 20 }
  Budget {
    ..Budget(70_000, payday),
    paychecks: [
      Paycheck { id: 1, name: "Job", amount: 100_000, schedule: :every_two_weeks(payday) },
    ],
    categories: [
      Category { id: 1, name: "Food", emblem: :groceries, flexible: 93_000 },
      Category { id: 2, name: "Home", emblem: :home, bills: [rent] },
      Category { id: 3, name: "Car", emblem: :car, bills: [loan] },
    ],
  }
}

pub fn june(day: Day) -> Date { Date { year: 2027, month: 6, day } }

// $300 is entered on June 10, so Rent is ticked and Loan isn't.
pub fn tenth_of_june() -> Budget {
  var budget = june_budget()
  budget.enter_balance(30_000, june(10))
  budget
}

// August 15 is a Sunday, so Loan only clears if the pay comes on the Friday before.
pub fn august_budget(is_friday_before: Bool) -> Budget {
  rent = Bill { id: 1, name: "Rent", amount: 120_000, day: 1 }
  loan = Bill { id: 1, name: "Loan", amount: 40_000, day: 14 }
  schedule = Schedule.twice_monthly(15, 31)
  Budget {
    ..Budget(170_000, Date { year: 2027, month: 8, day: 1 }),
    paychecks: [Paycheck { id: 1, name: "Job", amount: 140_000, schedule, is_friday_before }],
    categories: [
      Category { id: 1, name: "Food", emblem: :groceries, flexible: 62_000 },
      Category { id: 2, name: "Home", emblem: :home, bills: [rent] },
      Category { id: 3, name: "Car", emblem: :car, bills: [loan] },
    ],
  }
}

// The same bills and food, with other pay that comes the Friday before, and this balance.
pub fn friday_budget(pay: Cents, schedule: Schedule, amount: Balance, date: Str) -> Budget {
  var budget = august_budget(true)
  budget.put_paycheck(Paycheck { ..budget.paychecks[0], amount: pay, schedule })
  budget.enter_balance(amount, Date.parse(date) else panic("that isn't a date"))
  budget
}

pub const rent_id = BillId { category: 2, bill: 1 }
pub const loan_id = BillId { category: 3, bill: 1 }

// Rent is overdue, Loan was paid early, and the day's pay is in.
pub fn against_the_dates() -> Budget {
  var budget = tenth_of_june()
  budget.balance.set_tick(rent_id, false)
  budget.balance.set_tick(loan_id, true)
  budget.balance.is_pay_in = true
  budget
}

// The names of the bills that are ticked.
pub fn ticked(budget: Budget) -> Text {
  budget.balance.ticks(budget.categories).filter(it => it.is_paid).map(it => it.bill.name).join(" ")
}

// The same plan, with this much on the 1st of the month that it shows.
pub fn starting_with(amount: Balance, budget: Budget) -> Budget {
  Budget { ..budget, balance: Budget(amount, budget.month.first_day()).balance }
}

// A plain model of the days that a paycheck comes, which steps back from each date that it's due.
pub fn walked_paydays(paycheck: Paycheck, month: YearMonth) -> List<Day> {
  var days = List<Day>()
  for due_in in month.through(month.plus_months(1) else month) {
    for usual in paycheck.schedule.days_in(due_in) {
      var date: Date? = due_in.first_day().with_day(usual)
      while paycheck.is_friday_before and date?.weekday() is some(6 | 7) {
        date = date?.plus_days(-1)
      }

      if date is some(arrives) and arrives.year_month() == month { days.push(arrives.day) }
    }
  }

  days
}

pub fn category_cents(budget: Budget) -> List<Int> {
  budget.categories.map(category => category.amount())
}
