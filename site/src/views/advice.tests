// The due date that the page suggests.
import test_tabs { css }
import ../driving { open_small, open_with, text_of }
import ../rules/budget { Budget }
import ../rules/fixtures { april, june_budget, starting_with }

with test_tabs

test "taking the advice does what it says" {
  tab = open_small()
  expect text_of(tab, ".advice p")
    == "Ask to move Rent from the 10th to the 20th, and this month clears."
  tab.click("Try it")
  expect text_of(tab, ".verdict > *")
    == "Every bill clears | The tightest day is Apr 4, with $40 left."
  expect not tab.is_visible("Try it")
}

test "a shortfall next month can be mended by a move to one of this month's paydays" {
  tab = open_with(june_budget())
  expect text_of(tab, ".advice p")
    == "Ask to move Rent from the 1st to the 15th, and this month clears."
  tab.click("Try it")
  expect text_of(tab, ".verdict > *")
    == "Every bill clears | The tightest day is Jun 28, with $232 left."
  expect tab.is_visible("Jul 12: $810")
}

test "someone who's paid on the last day is told to move the rent to the last day" {
  var budget = starting_with(0, Budget { ..june_budget(), month: april })
  budget.paychecks[0].amount = 200_000
  budget.paychecks[0].schedule = :monthly(31)
  budget.categories.retain(category => category.name == "Home")
  tab = open_with(budget)
  expect text_of(tab, ".advice p")
    == "Ask to move Rent from the 1st to the last day, and this month clears."
  tab.click("Try it")
  expect tab.count(css(".day")) == 60
  expect tab.name_of(css(".added .day:last-child input")) == "May 30: $800"
  expect text_of(tab, ".verdict h2") == "Every bill clears"
  tab.click("Next month")
  expect text_of(tab, ".verdict h2") == "Every bill clears"
  tab.click("Edit Home")
  expect tab.value("Bill 1 day") == "31"  // That's the option "Last".
}
