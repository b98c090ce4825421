// Going from month to month, with and without a balance to carry.
import test_tabs { css, open_blank_tab }
import time { Date }
import ../driving { amounts, balance_shown, open_with, text_of }
import ../rules/fixtures { small_budget, tenth_of_june }
import ../rules/household { Version }

with test_tabs

test "a month with fewer paydays drains nothing by itself" {
  var budget = small_budget()
  budget.paychecks[0].amount = 70_000
  budget.paychecks[0].schedule = :every_two_weeks(Date { year: 2027, month: 4, day: 2 })
  tab = open_with(budget)
  tab.click("Next month")
  expect text_of(tab, ".equation dd") == "$1,400 | $1,950 | −$550"
  expect amounts(tab) == "$100 $200 $450 $1,200" and balance_shown(tab) == "$100 on Apr 1, 2027"
}

test "next month starts from what this one ends with, and a change there changes both" {
  tab = open_with(tenth_of_june())
  expect tab.is_visible("Jul 12: −$311") and tab.count(css(".carried")) == 0
  tab.click("Next month")
  for (food, start, twelfth) in [("600", "$1,480", "$47.68"), ("930", "$1,249", "−$311")] {
    tab.type("Food amount", food)
    tab.press("enter")
    expect text_of(tab, ".carried b") == "July starts with {start}"
    expect tab.is_visible("Jul 12: {twelfth}")
  }

  expect text_of(tab, ".verdict h2") == "You’re $751 short on Aug 9"
  for _ in 0..11 { tab.click("Next month") }
  expect text_of(tab, ".carried b") == "June starts with −$2,581"
  tab.click("Go to June 2027")
  expect balance_shown(tab) == "$300 on Jun 10, 2027"
}

// This is as the page saved it before balances had dates.
const old_june = `{"budget":{"month":"2027-06","opening":70000,"paychecks":[{"id":1,"name":"Job","amount":100000,"schedule":{"every_two_weeks":"2027-06-01"}}],"categories":[{"id":1,"name":"Food","emblem":"groceries","bills":[],"flexible":93000,"flexible_floor":0,"pace":"daily","is_locked":false},{"id":2,"name":"Home","emblem":"home","bills":[{"id":1,"name":"Rent","amount":120000,"day":1}],"flexible":0,"flexible_floor":0,"pace":"daily","is_locked":false},{"id":3,"name":"Car","emblem":"car","bills":[{"id":1,"name":"Loan","amount":40000,"day":20}],"flexible":0,"flexible_floor":0,"pace":"daily","is_locked":false}]},"versions":[],"is_example":false}`

test "an old budget opens on the 1st of its month, and that date stays when the month changes" {
  tab = open_blank_tab()
  tab.store(:local, "household", old_june)
  tab.visit("/")
  expect text_of(tab, ".verdict h2") == "You’re $390 short on Jul 12"
  tab.click("Next month")
  tab.reload()
  expect balance_shown(tab) == "$700 on Jun 1, 2027"
  expect text_of(tab, ".carried b") == "July starts with $1,170" and tab.is_visible("Jul 12: −$390")
}

test "a month that's before the balance, or over twelve after it, says so and has no figures" {
  (months, press, name, reason) = each(
    (0, "Previous month", "May 2027", "says nothing about earlier months"),
    (12, "Next month", "July 2028", "is only carried for twelve months"),
  )
  var budget = tenth_of_june()
  budget.month = budget.month.plus_months(months) else panic("it's 2027")
  tab = open_with(budget, versions: [Version.of("Same", budget)])
  tab.resize(390, 800)
  figures = [
    ".verdict", ".bar", ".flag", ".stretches", ".glance", ".comparison", ".tightest",
    ".day-detail p",
  ]
  expect figures.all(it => tab.count(css(it)) > 0)
  tab.click(press)
  expect figures.all(it => tab.count(css(it)) == 0) and tab.count(css(".advice, .carried")) == 0
  expect text_of(tab, ".no-balances > *")
    == "No balances for {name} | Your balance is from Jun 10, 2027, and {reason}."
  expect not tab.overflows_horizontally(css("html"))
  tab.click(css(".day:nth-child(20) input"))
  expect text_of(tab, ".day-detail li") == "Loan −$400 | Food −$30"
  tab.click("Enter a balance")
  tab.type("Balance", "5")
  tab.click("Save")
  expect balance_shown(tab) == "$5 on Mar 1, 2027" and tab.count(css(".verdict")) == 1
}
