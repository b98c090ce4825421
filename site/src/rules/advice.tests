import time { YearMonth }
import ./bank { BillId }
import ./budget { Paycheck }
import ./calendar { Schedule }
import ./fixtures { august_budget, small_budget, starting_with }

test "the smallest bill that would do is moved, to the next payday" {
  var budget = small_budget()
  budget.categories[3].bills = [
    Bill { id: 1, name: "Rent", amount: 70_000, day: 10 },
    Bill { id: 2, name: "Loan", amount: 48_500, day: 10 },
    Bill { id: 3, name: "Phone", amount: 1500, day: 10 },
  ]
  expect postponement(budget) is some(found) and found.bill.name == "Loan" and found.to == 20
}

test "there's no advice if the month clears, or if no one move would clear it" {
  expect postponement(starting_with(58_500, small_budget())) is none
  expect postponement(starting_with(0, small_budget())) is none
}

test "there's no advice in a month that has no balances" {
  expect postponement(Budget { ..small_budget(), month: YearMonth { year: 2027, month: 3 } })
    is none
}

test "a bill is moved to the pay's usual date, and not to the Friday that it comes" {
  var budget = august_budget(true)
  budget.categories[2].bills[0].day = 10
  expect postponement(budget) is some(found) and found.bill.name == "Loan" and found.to == 15
}

type Hundreds = Int where 0 <= it <= 7
type Bills = List<(Day, Hundreds)> where it.size <= 4

test "the advice is the best that trying each bill on each later payday finds" (
  due: Bills,
  opening: Hundreds,
) {
  var budget = starting_with(opening * 10_000, small_budget())
  bills = List.filled_by(due.size, id => Bill {
    id,
    name: "Loan",
    amount: due[id].1 * 10_000,
    day: due[id].0,
  })

  budget.categories[3].bills = bills
  var working = List<(Int, Int)>()
  for at, bill in bills {
    for payday in [5, 20] {
      var moved = copy budget
      moved.categories[3].bills[at].day = payday
      if payday > bill.day and is_short(budget) and not is_short(moved) {
        working.push((bill.amount, payday - bill.day))
      }
    }
  }

  expect postponement(budget).map(it => (Int(it.bill.amount), it.to - it.bill.day))
    == working.min_by(it => it)
}

// These days make bills and paydays meet each other, and the ends of short and long months.
const telling_days: List<Day> = [1, 2, 10, 15, 28, 29, 30, 31]

type Telling = Int where 0 <= it < 8
type TellingBills = List<(Telling, Hundreds)> where 1 <= it.size <= 3

// A payday on the month's last day has to be saved as the last day of any month.
test "the advice is the best move in any month, on any schedule and from any balance" (
  month: time.Month,
  first: Telling,
  second: Telling,
  due: TellingBills,
  opening: Hundreds,
  read_on: Telling,
  is_carried: Bool,
  is_ticked: Bool,
  ticks: [Bool; 3],
) {
  shown = YearMonth { year: 2027, month }
  earlier = shown.plus_months(-Int(is_carried)) else panic("it's 2027")
  (day, last) = (telling_days[first], calendar.length(shown))
  bills = List.filled_by(due.size, id => Bill {
    id,
    name: "Loan",
    amount: due[id].1 * 100,
    day: telling_days[due[id].0],
  })

  schedules: List<Schedule> = [
    :monthly(day),
    :twice_monthly(day, telling_days[second]),
    :every_two_weeks(calendar.date_in(shown, day)),
    :weekly(calendar.date_in(shown, day)),
  ]
  for schedule in schedules {
    paydays = schedule.days_in(shown)
    is_friday_before = is_ticked and schedule.goes_by_dates()
    from_the_first = Budget {
      ..Budget(opening * 50, shown.first_day()),
      paychecks: [
        Paycheck { id: 1, name: "Job", amount: 1000 / paydays.size, schedule, is_friday_before },
      ],
      categories: [Category { id: 1, name: "Home", bills }],
    }

    var dated = copy from_the_first
    dated.balance.date = calendar.date_in(earlier, telling_days[read_on])
    for bill, is_paid in ticks {
      dated.balance.set_tick(BillId { category: 1, bill }, is_paid)
    }

    for budget in [from_the_first, dated] {
      var working = List<(Int, Int, Int, Day)>()
      for at, bill in bills {
        for payday in paydays {
          to: Day = if payday == last { 31 } else { payday }
          var moved = copy budget
          moved.categories[0].bills[at].day = to
          if payday > bill.day and is_short(budget) and not is_short(moved) {
            working.push((bill.amount, payday - bill.day, bill.id, to))
          }
        }
      }

      expect postponement(budget).map(it => (it.bill.id, it.to))
        == working.min_by(it => it).map(it => (it.2, it.3))
    }
  }
}

fn is_short(budget: Budget) -> Bool { Forecast.of(budget).days_overdrawn() > 0 }
