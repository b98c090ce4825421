// Picking a day, and its list.
import test_tabs
import time { Date }
import ../driving { enter_balance, open_small, open_with, text_of }
import ../rules/fixtures { friday_budget, june_budget, small_budget }

with test_tabs

test "picking a day lists what goes in and out" {
  tab = open_small()
  tab.click("Apr 5: $925")
  expect text_of(tab, ".day-detail .heading > *") == "Monday, April 5, 2027 | From $40 to $925"
  expect text_of(tab, ".day-detail li") == "Job +$1,000 | Savings −$100 | Food −$15"
  tab.click("Apr 10: −$350")
  expect text_of(tab, ".day-detail li") == "Rent −$1,200 | Food −$15"
}

test "another month has its own paydays, and a picked day that it lacks moves to its last" {
  var budget = small_budget()
  budget.paychecks[0].schedule = :every_two_weeks(Date { year: 2027, month: 4, day: 2 })
  budget.balance.date = Date { year: 2027, month: 2, day: 1 }
  tab = open_with(budget)
  expect text_of(tab, ".equation dd") == "$3,000 | $1,950 | $1,050"
  tab.click("Apr 30: $1,250")  // February and March each leave $50.
  tab.click("Previous month")
  tab.click("Previous month")
  expect text_of(tab, ".equation dd") == "$2,000 | $1,950 | $50"
  expect text_of(tab, ".span b") == "Feb 1–4 | Feb 5–18 | Feb 19–Mar 4"
  expect text_of(tab, ".day-detail h3") == "Sunday, February 28, 2027"
}

test "a picked day of next month keeps its date, or moves to the last that's shown" {
  tab = open_with(june_budget())
  tab.click("Jul 8: −$270")
  for expected in ["Sunday, August 8, 2027", "Monday, September 6, 2027"] {
    tab.click("Next month")
    expect text_of(tab, ".day-detail h3") == expected
  }
}

test "a picked day of the month after next moves to the last that's shown, and stays in its month" {
  tab = open_with(friday_budget(240_000, :monthly(2), 10_000, "2027-04-30"))
  tab.click("Jun 1: −$961.33")
  tab.click("Next month")
  expect text_of(tab, ".day-detail h3") == "Tuesday, June 1, 2027"
  tab.click("Previous month")
  tab.click("May 31: $259.34")
  enter_balance(tab, "100", "2029-08-01")
  expect text_of(tab, ".day-detail h3") == "Sunday, September 30, 2029"
}
