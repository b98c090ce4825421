import test_tabs { css }
import ../driving { amounts, open_small, open_with, slide, text_of }
import ../rules/fixtures { small_budget }

with test_tabs

test "the pay is the categories and the unassigned money, wherever a slider is" {
  tab = open_small()
  expect text_of(tab, ".equation dd") == "$2,000 | $1,950 | $50"
  slide(tab, "Home", 1400)
  expect text_of(tab, ".equation dd") == "$2,000 | $2,000 | $0"
  expect tab.attribute(css(".shares span:nth-child(3)"), "style") == "width: 19%;"
}

test "the page says where the money came from, and can put it back" {
  tab = open_small()
  slide(tab, "Home", 1400)
  expect text_of(tab, ".movement p")
    == "Home takes $50 of unassigned money, $80 from Fun, and $70 from Food."
  tab.click("Put back")
  expect amounts(tab) == "$100 $200 $450 $1,200"
  slide(tab, "Food", 420)
  expect text_of(tab, ".movement p") == "Food frees $30."
  expect text_of(tab, ".equation dd") == "$2,000 | $1,920 | $80"
}

test "a plan that's over its pay says so, and is drained only as far as it can be" {
  var budget = small_budget()
  budget.paychecks[0].amount = 80_000
  tab = open_with(budget)
  expect text_of(tab, ".equation dd") == "$1,600 | $1,950 | −$350"
  tab.click("Drain $230 in order")
  expect amounts(tab) == "$20 $200 $300 $1,200"
  expect text_of(tab, ".movement")
    == "The plan costs $120 more than your pay. Lower a floor or a bill, or open a padlock."
}

test "a small overrun is drawn to scale, and no more than that is drained" {
  var budget = small_budget()
  budget.paychecks[0].amount = 87_750
  tab = open_with(budget)
  expect tab.attribute(css(".shares .overrun"), "style") == "width: 10%;"
  tab.click("Drain $195 in order")
  expect amounts(tab) == "$20 $200 $335 $1,200"
  expect text_of(tab, ".equation dd") == "$1,755 | $1,755 | $0"
}
