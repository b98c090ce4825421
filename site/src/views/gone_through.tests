import test_tabs { BrowserTab, css }
import ../driving {
  balance_shown, downloaded_backup, enter_balance, open_with, restore_backup, take_steps, text_of,
}
import ../rules/fixtures { june_budget }

with test_tabs

fn open_on_the_tenth() -> BrowserTab {
  tab = open_with(june_budget())
  enter_balance(tab, "300", "2027-06-10")
  tab
}

fn ticks_shown(tab: BrowserTab) -> Text { text_of(tab, ".ticks label:has(:checked) b") }

test "an unticked bill is named as overdue, and a ticked one that isn't due as paid early" {
  tab = open_on_the_tenth()
  expect text_of(tab, ".ticks small") == "$1,200 due Jun 1 · Home | $400 due Jun 20 · Car"
  expect ticks_shown(tab) == "Rent" and text_of(tab, ".gone-through p") == ""
  tab.click("Rent already paid")
  expect text_of(tab, ".gone-through p") == "Overdue: Rent" and tab.is_visible("Jun 10: −$931")
  expect text_of(tab, ".stretches li:first-child .outcome") == "Short for Rent"
  expect text_of(tab, ".verdict h2, .advice") == "You’re $1,511 short on Jul 12"
  tab.click("Undo")
  tab.click("Loan already paid")
  expect text_of(tab, ".gone-through p") == "Paid early: Loan" and tab.is_visible("Jun 20: $959")
  expect text_of(tab, ".verdict > *")
    == "Every bill clears | The tightest day is Jul 12, with $89 left."
}

test "a bill that the advice moves stays paid, through a later balance too" {
  tab = open_on_the_tenth()
  expect text_of(tab, ".advice p")
    == "Ask to move Rent from the 1st to the 15th, and this month clears."
  tab.click("Try it")
  expect ticks_shown(tab) == "Rent" and tab.is_visible("Jun 15: $1,114")
  expect text_of(tab, ".verdict > *")
    == "Every bill clears | The tightest day is Jun 14, with $145 left."
  tab.click("Next month")
  expect tab.name_of(css(".day:has(.emblem-home) input")) == "Jul 15: $599"
  enter_balance(tab, "250", "2027-06-12")
  expect ticks_shown(tab) == "Rent" and tab.is_visible("Jun 15: $1,126")
}

test "a later balance ticks what has fallen due, and the ticks outlast a reload and a backup" {
  tab = open_on_the_tenth()
  tab.click("Rent already paid")
  enter_balance(tab, "1,500", "2027-06-22")
  expect_rent_overdue_on_the_22nd(tab)
  tab.reload()
  tab.click("What has gone through")
  expect_rent_overdue_on_the_22nd(tab)
  backup = downloaded_backup(tab)
  take_steps(tab, "More > Start from nothing > Replace it")
  restore_backup(tab, backup)
  expect_rent_overdue_on_the_22nd(tab)
}

fn expect_rent_overdue_on_the_22nd(tab: BrowserTab) {
  expect balance_shown(tab) == "$1,500 on Jun 22, 2027" and tab.is_visible("Jun 22: $269")
  expect ticks_shown(tab) == "Loan" and text_of(tab, ".gone-through p") == "Overdue: Rent"
  expect text_of(tab, ".verdict h2") == "You’re $539 short on Jul 12"
}

test "pay on the balance's own day has a tick, and the month's pay is the same either way" {
  tab = open_on_the_tenth()
  expect not tab.is_visible("Pay already in")
  enter_balance(tab, "1,100", "2027-06-15")
  expect tab.is_visible("Jun 15: $2,069")
    and text_of(tab, ".equation dd") == "$3,000 | $2,530 | $470"
  expect text_of(tab, ".verdict > *")
    == "Every bill clears | The tightest day is Jul 12, with $644 left."
  tab.click("Pay already in")
  expect tab.is_visible("Jun 15: $1,069")
    and text_of(tab, ".equation dd") == "$3,000 | $2,530 | $470"
  expect text_of(tab, ".verdict h2") == "You’re $356 short on Jul 12"
  expect text_of(tab, ".span span") == "Pay already in | $1,000 pay"
}

test "a bill's form keeps its tick, and starts a new one by its date" {
  tab = open_on_the_tenth()
  tab.click("Edit Car")
  tab.type("Bill 1 name", "Lease")
  tab.type("Bill 1 day", "5th")
  tab.click("Add a bill")
  tab.type("Bill 2 name", "Toll")
  tab.type("Bill 2 amount", "9")
  tab.click("Save")
  expect ticks_shown(tab) == "Rent | Toll" and text_of(tab, ".gone-through p") == "Overdue: Lease"
}

test "another month has no ticks, but still names what's overdue, and leads back" {
  tab = open_on_the_tenth()
  for press in ["Rent already paid", "Next month"] { tab.click(press) }
  expect tab.count(css(".ticks")) == 0 and text_of(tab, ".gone-through p") == "Overdue: Rent"
  tab.click("Go to June 2027")
  expect tab.count(css(".ticks input")) == 2
}

test "on a phone, a new balance brings its ticks into sight, and they stay under the finger" {
  tab = open_with(june_budget())
  tab.resize(360, 640)
  tab.focus("Version name")
  enter_balance(tab, "300", "2027-06-10")
  rows = tab.bounding_boxes(css(".ticks label"))
  expect rows.size == 2 and rows.all(row => 48.0 < row.y < 500.0 and row.height >= 44.0)
  for name in ["Rent", "Loan"] { tab.click("{name} already paid") }
  expect tab.bounding_boxes(css(".ticks label")) == rows
}
