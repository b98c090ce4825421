import test_tabs { BrowserTab, css, open_tab }
import ../driving {
  amounts, balance_shown, enter_balance, open_small, open_with, save_as, slider, take_steps,
  text_of,
}
import ../rules/category { Bill }
import ../rules/fixtures {
  august_budget, friday_budget, june_budget, loan_id, small_budget, starting_with, tenth_of_june,
}

with test_tabs

// Saves the plan as it is and with a cheaper rent, and then raises Food by $30.
fn open_with_versions() -> BrowserTab {
  tab = open_small()
  save_as(tab, "As it is")
  tab.click("Edit Home")
  tab.type("Bill 1 amount", "700")
  tab.click("Save")
  save_as(tab, "Roommate")
  tab.type("Food amount", "480")
  tab.press("enter")
  tab
}

test "versions are listed best first, with their figures, and outlast a reload" {
  tab = open_with_versions()
  tab.reload()
  expect text_of(tab, ".versions .name") == "Roommate | Your plan now | As it is"
  expect text_of(tab, ".tightest") == "$15 on Apr 19 | −$4 on Apr 19 | −$485 on Apr 19"
  expect text_of(tab, ".gain") == "+$19 | $0 | −$481"
  expect text_of(tab, ".days-overdrawn") == "0 | 1 | 10"
  expect text_of(tab, ".ends-with") == "$650 | $620 | $150"
  expect tab.count(css(".versions rect.below")) == 11
}

test "opening a version with the same pay and padlocks asks only if the plan would be lost" {
  tab = open_with_versions()
  tab.click("Open As it is")
  tab.click("Cancel")
  expect amounts(tab) == "$100 $200 $480 $700"
  tab.click("Open As it is")
  tab.click("Replace it")
  expect amounts(tab) == "$100 $200 $450 $1,200"
  tab.click("Open Roommate")
  expect amounts(tab) == "$100 $200 $450 $700"
  expect text_of(tab, "tr:has(.badge) .name") == "Roommate"
}

test "a blank name can't be saved, and a name that's taken says that it replaces" {
  tab = open_with_versions()
  tab.type("Version name", "  ")
  expect tab.is_disabled("Save version")
  tab.type("Version name", " Roommate ")
  tab.click("Replace version")
  expect text_of(tab, ".ends-with") == "$620 | $620 | $150"
}

test "a version may have the name of the plan's own row, or of that row's id" {
  tab = open_small()
  for name in ["Your plan now", "plan"] { save_as(tab, name) }
  expect text_of(tab, ".versions .name") == "Your plan now | Your plan now | plan"
  tab.click("Delete Your plan now")
  expect text_of(tab, ".versions .name") == "Your plan now | plan"
}

test "a double click deletes one version, and Undo brings it back" {
  tab = open_small()
  for name in ["A", "B"] { save_as(tab, name) }
  tab.double_click("Delete A")
  expect text_of(tab, ".versions .name") == "Your plan now | B"
  tab.click("Undo")
  expect text_of(tab, ".versions .name") == "Your plan now | A | B"
}

// The saved version runs from $925 on the 5th down to -$485 on the 19th, and so sets the scale.
test "a version can be drawn over the strip, on the same scale" {
  tab = open_with_versions()
  tab.click("As it is low −$485")
  points = tab.attribute(css(".one-month:not(.added) polyline"), "points") else ""
  expect points.contains(" 4,0.0 5,0.0 ") and points.contains(" 18,100.0 19,100.0 ")
  tab.click("Delete As it is")
  expect tab.count(css(".outline")) == 0
}

// Saves the plan as it is, and then raises each paycheck by $527.50.
fn open_after_a_raise() -> BrowserTab {
  tab = open_small()
  save_as(tab, "Old job")
  tab.click(css(".paycheck"))
  tab.type("Take-home each time", "1,527.50")
  tab.click("Save")
  tab
}

// The raise peaks at $1,455 and the old job dips to -$485, so zero is three quarters of the way
// down.
test "each version has its own tightest day, and all are drawn on one scale" {
  tab = open_after_a_raise()
  expect text_of(tab, ".tightest") == "$40 on Apr 4 | −$485 on Apr 19"
  expect text_of(tab, ".tightest .short") == "−$485"
  for (row, day, top, height) in [
    ("tr:not(:has(.short))", 20, "0", "75"), ("tr:has(.short)", 19, "75", "25"),
  ] {
    bar = css(".versions {row} rect:nth-child({day})")
    expect tab.attribute(bar, "y") == top and tab.attribute(bar, "height") == height
  }
}

test "opening a version brings back its pay, and keeps the month and balance on screen" {
  tab = open_after_a_raise()
  enter_balance(tab, "7", "2027-04-15")
  tab.click("Next month")
  tab.click("Open Old job")
  tab.click("Replace it")
  expect text_of(tab, ".equation div:first-child > *") == "May pay | $2,000"
  expect balance_shown(tab) == "$7 on Apr 15, 2027" and tab.is_disabled("Open Old job")
}

test "a version's month is drawn to its last day" {
  tab = open_small()
  cell = tab.bounding_box(css("td:has(.sparkline)"))
  last_day = tab.bounding_box(css(".versions rect:last-child"))
  expect last_day.x + last_day.width <= cell.x + cell.width
}

test "no cell of the table cuts off what's in it, on any screen" {
  tab = open_with(starting_with(-8_888_888, small_budget()))
  save_as(tab, "A cheaper car, and no eating out at all")
  for width in 360..=1920 by 120 {
    tab.resize(width, 800)
    expect not tab.overflows_horizontally(css(".versions td, html"))
  }
}

fn open_june_with_versions() -> BrowserTab {
  var less_food = june_budget(), salary = june_budget()
  less_food.categories[0].flexible = 62_000
  salary.paychecks[0].amount = 260_000
  salary.paychecks[0].schedule = :monthly(1)
  open_with(june_budget(), versions: [
    Version.of("Less food", less_food),
    Version.of("Salary", salary),
  ])
}

test "each version is ranked through to its own next payday" {
  tab = open_june_with_versions()
  expect text_of(tab, ".versions .name") == "Salary | Less food | Your plan now"
  expect text_of(tab, ".tightest") == "$770 on Jun 30 | $40 on Jul 12 | −$390 on Jul 12"
  expect text_of(tab, ".days-overdrawn") == "0 | 0 | 12"
  expect text_of(tab, ".ends-with") == "$770 | $1,480 | $1,170"
}

// How many days of each month a version is drawn over. Each day of an outline has two points.
fn days_traced(tab: BrowserTab) -> List<Int> {
  List.filled_by(tab.count(css(".one-month")), at => {
    outline = css(".one-month:nth-child({at + 1}) polyline")
    points = if tab.count(outline) == 0 { "" } else { tab.attribute(outline, "points") else "" }
    points.words().list().size / 2
  })
}

test "a version that's drawn over the strip stops where either ends" {
  tab = open_june_with_versions()
  tab.click("Salary low $770")
  expect days_traced(tab) == [30, 0] and tab.count(css(".day")) == 42
  tab.click("Less food low $40")
  expect days_traced(tab) == [30, 12]
  tab.click("Open Salary")
  tab.click("Replace it")
  expect days_traced(tab) == [30] and tab.count(css(".day")) == 30
}

test "a version is ranked and drawn through to the month after next" {
  tab = open_with(friday_budget(210_000, :monthly(2), 125_000, "2027-12-01"))
  tab.type("Food amount", "310")
  tab.press("enter")
  save_as(tab, "Lean")
  tab.click("Put back")
  expect text_of(tab, ".versions :is(.name, .tightest, .ends-with)")
    == "Lean | $40 on Dec 1 | $3,540 | Your plan now | −$211.38 on Feb 1 | $3,230"
  tab.click("Lean low $40")
  expect days_traced(tab) == [31, 31, 1]
}

test "a version says when its pay differs from the plan's, with its total for the month" {
  tab = open_june_with_versions()
  expect text_of(tab, "tr:has(.other-pay) :is(.name, .other-pay)")
    == "Salary | Pay differs: $2,600 this month"
  tab.click("Open Salary")
  tab.click("Replace it")
  expect text_of(tab, ".other-pay") == "Pay differs: $3,000 this month"
  tab.click("Next month")
  expect text_of(tab, ".other-pay") == "Pay differs: $2,000 this month"
}

test "opening a version with other pay asks once, and declining changes nothing" {
  tab = open_june_with_versions()
  before = tab.stored(:local, "household")
  tab.click("Open Salary")
  expect text_of(tab, "dialog p")
    == "Your pay will change from $3,000 to $2,600 this month. "
      + "The plan on screen isn’t saved as a version, and will be replaced."
  tab.click("Cancel")
  expect tab.stored(:local, "household") == before and tab.is_disabled("Undo")
  tab.click("Open Salary")
  tab.click("Replace it")
  expect tab.count(css("dialog")) == 0 and text_of(tab, ".paycheck") == "Job $2,600 · 1st"
}

test "a saved plan is still asked about its paydays and its padlocked amounts" {
  var plan = small_budget(), other = small_budget()
  plan.toggle_lock(4)
  other.paychecks[0].schedule = :twice_monthly(6, 20)
  other.categories[1].flexible = 5000
  other.categories.truncate(3)
  tab = open_with(plan, versions: [Version.of("Mine", plan), Version.of("Other", other)])
  tab.click("Open Other")
  expect text_of(tab, "dialog p")
    == "Your pay will change in its dates or amounts, though it’s still $2,000 this month. "
      + "Savings is padlocked at $200, and will change to $50. "
      + "Home is padlocked at $1,200, and will be removed."
}

test "a padlock that another tab closes while the question is up isn't overridden" {
  (first, second) = (open_june_with_versions(), open_tab("/"))
  first.click("Open Less food")
  second.click("Padlock Food")
  first.click("Replace it")
  expect first.value("Food amount") == "$930"
  expect first.is_visible("Another tab had changed this budget. Check it, and try that again.")
}

test "in a month with no balances, sliders and versions still work, but nothing is ranked" {
  tab = open_june_with_versions()
  tab.click("Previous month")
  expect text_of(tab, ".versions :is(h2, .name)") == "Versions | Your plan now | Less food | Salary"
  tab.press_in(slider("Food"), "home")
  save_as(tab, "Lean")
  tab.click("Delete Salary")
  tab.click("Open Less food")
  expect amounts(tab) == "$620 $1,200 $400" and text_of(tab, "tr:has(.badge) .name") == "Less food"
  tab.click("Next month")
  expect text_of(tab, ".versions .name") == "Lean | Your plan now | Less food"
}

test "versions share the balance and its ticks, and opening one gives the figures of its row" {
  var plan = tenth_of_june()
  var less_food = june_budget()
  var cheaper = june_budget()
  var bus = june_budget()
  plan.balance.set_tick(loan_id, true)
  less_food.categories[0].flexible = 60_000
  cheaper.categories[2].bills[0].amount = 25_000
  bus.categories[2].bills = [Bill { id: 1, name: "Pass", amount: 8000, day: 5 }]
  tab = open_with(plan, versions: [
    Version.of("Less food", less_food),
    Version.of("Cheaper car", cheaper),
    Version.of("Bus", bus),
  ])
  expect text_of(tab, ".versions .name") == "Less food | Your plan now | Cheaper car | Bus"
  expect text_of(tab, ".tightest")
    == "$200 on Jun 14 | $89 on Jul 12 | $89 on Jul 12 | $9 on Jul 12"
  tab.click("Next month")
  expect text_of(tab, ".versions .name") == "Less food | Bus | Cheaper car | Your plan now"
  expect text_of(tab, ".tightest")
    == "$305.76 on Aug 9 | −$111 on Aug 9 | −$201 on Aug 9 | −$351 on Aug 9"
  for press in ["Previous month", "Open Bus", "Replace it"] { tab.click(press) }
  expect text_of(tab, ".verdict p") == "The tightest day is Jul 12, with $9 left."
  tab.reload()
  expect text_of(tab, ".tightest") == "$200 on Jun 14 | $89 on Jul 12 | $9 on Jul 12 | $9 on Jul 12"
  for press in ["Open Cheaper car", "What has gone through"] { tab.click(press) }
  expect tab.is_checked("Loan already paid") and balance_shown(tab) == "$300 on Jun 10, 2027"
  expect text_of(tab, ".verdict p") == "The tightest day is Jul 12, with $89 left."
}

// Enters $900 on this date, toggles Loan's tick, and saves the plan as "Now".
fn open_with_loan_toggled(date: Str) -> BrowserTab {
  tab = open_with(august_budget(true))
  enter_balance(tab, "900", date)
  tab.click("Loan already paid")
  save_as(tab, "Now")
  tab.click("Edit Car")
  tab
}

fn expect_loan_overdue_in_now(tab: BrowserTab) {
  for press in ["Open Now", "Replace it"] { tab.click(press) }
  expect not tab.is_checked("Loan already paid")
  expect text_of(tab, ".gone-through p, .verdict h2")
    == "Overdue: Loan | You’re $229.38 short on Sep 14"
}

test "deleting a category leaves its bill overdue in a version, through a later balance too" {
  tab = open_with_loan_toggled("2027-08-20")
  tab.click("Delete")
  figures = "Your plan now | $570.62 on Sep 14 | $2,060 | Now | −$229.38 on Sep 14 | $1,660"
  expect text_of(tab, ".versions :is(.name, .tightest, .ends-with)") == figures
  tab.reload()
  enter_balance(tab, "800", "2027-08-25")
  expect text_of(tab, ".versions :is(.name, .tightest, .ends-with)") == figures
  expect_loan_overdue_in_now(tab)
}

// That a new month's balance drops the debt is a known limit.
test "removing a bill leaves it overdue in a version, through Undo and Redo, until a new month" {
  tab = open_with_loan_toggled("2027-08-20")
  take_steps(tab, "Remove bill 1 > Save")
  figures = ".versions :is(.name, .tightest)"
  expect text_of(tab, figures) == "Your plan now | $570.62 on Sep 14 | Now | −$229.38 on Sep 14"
  tab.click("Undo")
  expect text_of(tab, ".gone-through p") == "Overdue: Loan"
  expect text_of(tab, figures) == "Your plan now | −$229.38 on Sep 14 | Now | −$229.38 on Sep 14"
  tab.click("Redo")
  enter_balance(tab, "1,980", "2027-09-01")
  expect text_of(tab, figures) == "Your plan now | $490.62 on Sep 14 | Now | $90.62 on Sep 14"
  take_steps(tab, "Open Now > Replace it")
  expect tab.is_disabled("Open Now") and text_of(tab, ".gone-through p") == ""
}

test "renaming a category leaves its bill overdue in a version" {
  tab = open_with_loan_toggled("2027-08-20")
  tab.type("Name", "Auto")
  tab.click("Save")
  expect text_of(tab, ".tightest") == "−$229.38 on Sep 14 | −$229.38 on Sep 14"
  expect_loan_overdue_in_now(tab)
}

test "renaming a bill that was paid early leaves it paid in a version" {
  tab = open_with_loan_toggled("2027-08-10")
  tab.type("Bill 1 name", "Lease")
  tab.click("Save")
  expect text_of(tab, ".ends-with") == "$3,260 | $3,260"
}
