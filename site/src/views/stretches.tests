// The cards between paydays.
import test_tabs { css }
import time { YearMonth }
import ../driving { amounts, enter_balance, open_small, open_with, text_of }
import ../rules/budget { Budget }
import ../rules/category { Bill }
import ../rules/fixtures { june_budget, loan_id, small_budget, starting_with, tenth_of_june }

with test_tabs

test "each stretch between paydays has its pay, its bills and its low" {
  tab = open_small()
  expect text_of(tab, ".span > *")
    == "Apr 1–4 | No pay yet | Apr 5–19 | $1,000 pay | Apr 20–May 4 | $1,000 pay"
  expect text_of(tab, ".figures")
    == "Bills $0 · Low $40 | Bills $1,200 · Low −$485 | Bills $0 · Low $91.92"
  expect text_of(tab, ".outcome") == "No bills due | Short for Rent | No bills due"
}

test "the starting balance decides whether the rent clears, and whether the money lasts" {
  tab = open_small()
  for (opening, outcomes) in [
    ("585", "No bills due | Bills clear | No bills due"),
    ("435", "No bills due | Overdrawn | No bills due"),
    ("434.99", "No bills due | Short for Rent | No bills due"),
    ("-20", "Overdrawn | Short for Rent | Overdrawn"),
  ] {
    enter_balance(tab, opening, "2027-04-01")
    expect text_of(tab, ".outcome") == outcomes
  }
}

test "the last stretch runs into the new year, and nothing is drained for it" {
  december = YearMonth { year: 2027, month: 12 }
  var budget = starting_with(170_000, Budget { ..june_budget(), month: december })
  budget.paychecks[0].amount = 200_000
  budget.paychecks[0].schedule = :monthly(15)
  budget.categories.truncate(2)
  tab = open_with(budget)
  expect text_of(tab, ".span b") == "Dec 1–14 | Dec 15–Jan 14"
  expect text_of(tab, ".outcome") == "Bills clear | Overdrawn"
  expect text_of(tab, ".verdict > *")
    == "You’re $50 short on Jan 14 | The account is overdrawn for 2 days."
  expect text_of(tab, ".equation dd") == "$2,000 | $2,130 | −$130"
  expect amounts(tab) == "$930 $1,200" and text_of(tab, ".ends-with") == "$1,570"
}

test "a crowd of bills is counted, and is listed in full only for its day" {
  var budget = small_budget()
  budget.categories[3].bills =
    List.filled_by(5, id => Bill { id, name: "Loan", amount: 24_000, day: 19 })
  tab = open_with(budget)
  expect text_of(tab, ".short .outcome") == "Short for Loan, Loan, and 3 more bills"
  expect tab.count(css(".bill")) == 3 and text_of(tab, ".more") == "+2"
  expect tab.count(css(".day-detail li", text: "Loan −$240")) == 5
}

test "a bill that was paid early is marked on its day, and is left out of its card" {
  var budget = tenth_of_june()
  budget.balance.set_tick(loan_id, true)
  tab = open_with(budget)
  expect tab.name_of(css(".day:has(.paid) input")) == "Jun 20: $959"
  expect text_of(tab, ".stretches li:nth-child(2) .figures") == "Bills $0 · Low $711"
  tab.click("Jun 20: $959")
  expect text_of(tab, ".day-detail li") == "Loan −$400 already paid | Food −$31"
}
