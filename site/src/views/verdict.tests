// What the page says of the month as a whole.
import test_tabs { becomes_true, css, open_tab }
import ../driving {
  amounts, example_amounts, open_on_a_phone, open_small, open_with, save_as, slide, slider,
  take_steps, text_of,
}
import ../rules/budget { Budget }
import ../rules/category { Bill }
import ../rules/fixtures { april, friday_budget, june_budget, small_budget, starting_with }

with test_tabs

test "the verdict names the tightest day and the bill that won't clear, and follows the sliders" {
  tab = open_small()
  expect text_of(tab, ".verdict h2") == "You’re $485 short on Apr 19"
  expect text_of(tab, ".verdict p")
    == "There isn’t enough for Rent. The account is overdrawn for 10 days."
  slide(tab, "Food", 300)
  expect text_of(tab, ".verdict h2") == "You’re $390 short on Apr 19"
  expect text_of(tab, ".flag") == "Tightest −$390"
}

test "a month that only touches zero clears" {
  tab = open_with(starting_with(58_500, small_budget()))
  expect text_of(tab, ".verdict > *")
    == "Every bill clears | The tightest day is Apr 19, with $0 left."
  expect tab.count(css(".overdrawn, .unpaid, .short")) == 0
}

test "a month is short if spending overdraws it, though no bill is blamed" {
  tab = open_with(starting_with(43_500, small_budget()))
  expect text_of(tab, ".verdict > *")
    == "You’re $150 short on Apr 19 | The account is overdrawn for 10 days."
  expect text_of(tab, ".stretches .short b") == "Apr 5–19"
  expect tab.count(css(".unpaid")) == 0
}

// Phone bounces on April 2, and again on May 2.
test "the verdict names the unpaid bills of every stretch" {
  var budget = small_budget()
  budget.categories[3].bills.push(Bill { id: 2, name: "Phone", amount: 15_000, day: 2 })
  expect text_of(open_with(budget), ".verdict p")
    == "There isn’t enough for Phone and Rent. The account is overdrawn for 17 days."
}

test "rent that's due before next month's first pay counts in the verdict, but not in the sum" {
  tab = open_with(june_budget())
  expect text_of(tab, ".verdict h2") == "You’re $390 short on Jul 12"
  expect text_of(tab, ".verdict p")
    == "There isn’t enough for Rent. The account is overdrawn for 12 days."
  expect text_of(tab, ".span b") == "Jun 1–14 | Jun 15–28 | Jun 29–Jul 12"
  expect text_of(tab, ".short :is(.outcome, .figures)")
    == "Short for Rent | Bills $1,200 · Low −$390"
  expect text_of(tab, ".flag") == "Tightest −$390"
  expect text_of(tab, ".equation dd") == "$3,000 | $2,530 | $470"
  expect text_of(tab, ".ends-with") == "$1,170"
  expect tab.count(css(".day")) == 42
  tab.click("Jul 1: −$60")
  expect text_of(tab, ".day-detail .heading > *") == "Thursday, July 1, 2027 | From $1,170 to −$60"
  expect text_of(tab, ".day-detail li") == "Rent −$1,200 | Food −$30"
}

test "there's no tightest day and no green card until there's pay or a category" {
  tab = open_tab("/")
  tab.resize(390, 800)
  tab.click("Start my own")
  save_as(tab, "Blank")
  expect tab.count(css(".flag, .glance, .stretches li, .tightest b, .comparison small")) == 0
  tab.click("Add category")
  tab.type("Name", "Dog")
  tab.click("Save")
  expect tab.count(css(".flag, .glance, .stretches li, .tightest b")) == 4
  expect open_with(Budget { ..small_budget(), categories: [] }).count(css(".flag")) == 1
}

test "an account that starts overdrawn still says so, though nothing is planned" {
  tab = open_with(Budget(-5000, april.first_day()))
  expect text_of(tab, ".verdict h2, .short .outcome") == "You’re $50 short on Apr 1 | Overdrawn"
  expect tab.count(css(".flag")) == 0
}

// This is a known limit.
test "even pay of $0 on the 1st ends the check, so only next month shows its shortfall" {
  tab = open_with(friday_budget(240_000, :monthly(15), 50_000, "2027-09-16"))
  expect text_of(tab, ".verdict h2") == "You’re $1,689.95 short on Oct 14"
  take_steps(tab, "Add pay > Take-home each time=0 > How often=Once a month > Payday=1st > Save")
  expect text_of(tab, ".verdict h2") == "Every bill clears"
  expect text_of(tab, ".span b, .figures") == "Sep 16–30 | Bills $0 · Low $190.05"
  tab.click("Next month")
  expect text_of(tab, ".verdict h2") == "You’re $1,689.95 short on Oct 14"
}

test "on a phone, a tap on the tightest day brings the verdict into sight, and changes nothing" {
  tab = open_on_a_phone(height: 800)
  tab.hover(slider("Fun"))
  expect tab.bounding_box(css(".verdict")).y > 800.0
  tab.tap(css(".glance"))
  expect becomes_true(5s, () => {
    (verdict, balance) = (tab.bounding_box(css(".verdict")), tab.bounding_box(css(".balance")))
    balance.y + balance.height <= verdict.y and verdict.y + verdict.height <= 800.0
  })

  expect amounts(tab) == example_amounts and tab.is_disabled("Undo")
}
