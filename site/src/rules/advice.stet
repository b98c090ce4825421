// Looks for one bill that would keep the account from being overdrawn, until the first pay after
// the month, if it were due on a later payday. That's one of the pay's usual dates, wherever a
// weekend puts the pay itself, since a due date has to suit other months too.
import time { Day }
import ./budget { Budget }
import ./calendar { last_day, payments_on }
import ./category { Bill, Category }
import ./forecast { Forecast }
import ./horizon

// `budget` is the plan with the bill moved.
pub data Postponement { bill: Bill, to: Day, budget: Budget }

// The bill that it names goes to the later payday that it names, and nothing else changes. A payday
// on the last day is saved as the 31st, which is the last day of any month.
spec fn moves_one_bill(move: Postponement, before: Budget) -> Bool {
  opaque

  last = last_day(before.month)
  payday = min(move.to, last)
  is_to_a_later_payday =
    move.bill.day < payday and is_usual_payday(before, payday) and (payday < last or move.to == 31)
  is_to_a_later_payday and any category_at, category in before.categories {
    any bill_at in 0..category.bills.size { moves_bill_at(move, before, category_at, bill_at) }
  }
}

spec fn is_usual_payday(budget: Budget, day: Int) -> Bool {
  any paycheck in budget.paychecks { payments_on(paycheck.schedule, budget.month, day) > 0 }
}

spec fn moves_bill_at(move: Postponement, before: Budget, category_at: Int, bill_at: Int) -> Bool {
  was = before.categories.get(category_at) else return false
  now = move.budget.categories.get(category_at) else return false
  bill = was.bills.get(bill_at) else return false
  identical(move.bill, bill)
    and identical(move.budget, Budget { ..before, categories: move.budget.categories })
    and identical(move.budget.categories, before.categories.with_item_at(category_at, now))
    and identical(now, Category { ..was, bills: now.bills })
    and identical(now.bills, was.bills.with_item_at(bill_at, Bill { ..bill, day: move.to }))
}

// Prefers the smallest bill, and then the shortest delay.
pub fn postponement(budget: Budget) -> Postponement? {
  claim if result is some(found) { moves_one_bill(found, budget) }
  claim if result is some(found) { horizon.is_never_overdrawn(found.budget) }

  if not budget.has_balances() { return none }
  moves = candidates(budget)
    .sorted_by(it => (it.bill.amount, calendar.day_in(budget.month, it.to) - it.bill.day))
  for candidate in moves {
    if Forecast.of(candidate.budget).tightest().balance >= 0 { return candidate }
  }

  none
}

// A move can only work if it takes at least the shortfall past the tightest day, in whichever
// month that is.
fn candidates(budget: Budget) -> List<Postponement> {
  claim every move in result { moves_one_bill(move, budget) }

  forecast = Forecast.of(budget)
  low = forecast.tightest()
  if low.balance >= 0 { return [] }
  date = forecast.date(low.day)
  paydays = usual_paydays(budget)
  var found = List<Postponement>()
  for category_at, category in budget.categories {
    for bill_at, bill in category.bills {
      is_due_by_then = calendar.day_in(date.year_month(), bill.day) <= date.day
      if not is_due_by_then or bill.amount < -low.balance { continue }
      for payday in paydays {
        to: Day = if payday == calendar.length(budget.month) {
          calendar.the_last_day
        } else {
          payday
        }

        if payday <= bill.day or to <= date.day { continue }
        var moved = budget
        moved.categories[category_at].bills[bill_at].day = to
        found.push(Postponement { bill, to, budget: moved })

        // These are the positions that `moves_one_bill` asks for.
        prove moves_bill_at(found[found.size - 1], budget, category_at, bill_at)
        prove moves_one_bill(found[found.size - 1], budget)
      }
    }
  }

  found
}

fn usual_paydays(budget: Budget) -> List<Day> {
  claim every day in result {
    day <= last_day(budget.month) and is_usual_payday(budget, day)
  }

  prove every paycheck in budget.paychecks {
    every day in paycheck.schedule.days_in(budget.month) {
      payments_on(paycheck.schedule, budget.month, day) > 0
    }
  }

  due = budget.paychecks.flat_map(paycheck => paycheck.schedule.days_in(budget.month))
  calendar.all_days(budget.month).filter(day => due.has(day))
}
