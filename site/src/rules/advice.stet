// Looks for one bill that would make the whole month clear if it were due on a later payday.
import time { Day }
import ./budget { Budget }
import ./category { Bill }
import ./forecast { Forecast }

// `budget` is the plan with the bill moved.
pub data Postponement { bill: Bill, to: Day, budget: Budget }

// Prefers the smallest bill, and then the shortest delay.
pub fn postponement(budget: Budget) -> Postponement? {
  claim if result is some(found) and Forecast.of(found.budget) returns forecast {
    every balance in forecast.balances { balance >= 0 }
  }

  for candidate in candidates(budget).sorted_by(it => (it.bill.amount, it.to - it.bill.day)) {
    if Forecast.of(candidate.budget).tightest().balance >= 0 { return candidate }
  }

  none
}

// A move can only work if it takes at least the shortfall past the tightest day.
fn candidates(budget: Budget) -> List<Postponement> {
  forecast = Forecast.of(budget)
  low = forecast.tightest()
  if low.balance >= 0 { return [] }
  paydays = forecast.days().filter(day => day > low.day and not forecast.pay_on(day).is_empty())
  var found = List<Postponement>()
  for category_at, category in budget.categories {
    for bill_at, bill in category.bills {
      if bill.day > low.day or bill.amount < -low.balance { continue }
      for payday in paydays {
        var moved = budget
        moved.categories[category_at].bills[bill_at].day = payday
        found.push(Postponement { bill, to: payday, budget: moved })
      }
    }
  }

  found
}
