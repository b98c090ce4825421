import test_tabs { css }
import ../driving { open_small, open_with, slide, text_of }
import ../rules/budget { Budget }
import ../rules/fixtures { small_budget }

with test_tabs

test "the verdict names the tightest day and the bill that won't clear, and follows the sliders" {
  tab = open_small()
  expect text_of(tab, ".verdict h2") == "You’re $485 short on Apr 19"
  expect text_of(tab, ".verdict p")
    == "There isn’t enough for Rent. The account is overdrawn for 10 days."
  slide(tab, "Food", 300)
  expect text_of(tab, ".verdict h2") == "You’re $390 short on Apr 19"
  expect text_of(tab, ".flag") == "Tightest −$390"
}

test "a month that only touches zero clears" {
  tab = open_with(Budget { ..small_budget(), opening: 58_500 })
  expect text_of(tab, ".verdict > *")
    == "Every bill clears | The tightest day is Apr 19, with $0 left."
  expect tab.count(css(".overdrawn, .unpaid")) == 0
}

// The balances run from $1,057.50 down to -$352.50, so zero is three quarters of the way down.
test "bars rise and fall from zero, over the days that have pay and bills" {
  tab = open_with(Budget { ..small_budget(), opening: 23_250 })
  expect tab.attribute(css(".day:nth-child(5) .bar"), "style") == "top: 0%; bottom: 25%;"
  expect tab.attribute(css(".day:nth-child(19) .bar"), "style") == "top: 75%; bottom: 0%;"
  expect tab.attribute(css(".tick.zero"), "style") == "top: 75%;"
  expect text_of(tab, ".tick") == "$0 | $500 | $1,000"
  expect tab.count(css(".day")) == 30 and tab.count(css(".bar.overdrawn")) == 10
  expect text_of(tab, ".day:has(.pay) .date") == "5 | 20"
  expect text_of(tab, ".day:has(.bill.unpaid) .date") == "10"
  expect tab.is_checked("Apr 19: −$352.50")
}
