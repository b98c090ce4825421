// Follows the pay's Friday checkbox through the whole page.
import test_tabs { BrowserTab, css, open_tab }
import time { YearMonth }
import ../driving {
  downloaded_backup, enter_balance, open_with, restore_backup, save_as, take_steps, text_of,
}
import ../rules/budget { Budget }
import ../rules/calendar { Schedule }
import ../rules/category { Category }
import ../rules/fixtures { august_budget, friday_budget }

with test_tabs

const checkbox = "Comes the Friday before, if it's a weekend"

fn toggle(tab: BrowserTab) {
  tab.click(css(".paycheck"))
  tab.click(checkbox)
  tab.click("Save")
}

fn is_on(tab: BrowserTab) -> Bool {
  tab.click(css(".paycheck:first-child"))
  is_checked = tab.is_checked(checkbox)
  tab.click("Cancel")
  is_checked
}

fn expect_pay_on_the_13th(tab: BrowserTab) {
  expect text_of(tab, ".paycheck") == "Job $1,400 · 13th, 31st"
  expect tab.count(css(".day .pay")) == 2
  expect tab.count(css(".day:is(:nth-child(13), :nth-child(31)) .pay")) == 2
  tab.click("Aug 13: $1,640")
  expect text_of(tab, ".day-detail li") == "Job +$1,400 (was due Aug 15) | Food −$20"
  expect tab.is_visible("Aug 14: $1,220") and tab.is_visible("Aug 15: $1,200")
  tab.click("Aug 31: $2,280")
  expect text_of(tab, ".day-detail li") == "Job +$1,400 | Food −$20"
  expect text_of(tab, ".verdict > *")
    == "Every bill clears | The tightest day is Aug 12, with $260 left."
  expect text_of(tab, ".span b") == "Aug 1–12 | Aug 13–30 | Aug 31–Sep 14"
  tab.click(css(".paycheck"))
  expect tab.value("First payday") == "15" and tab.is_checked(checkbox)
  tab.click("Cancel")
}

test "Sunday's pay comes on Friday and the loan clears, after a reload or a restored backup too" {
  set_time_limit(2m)
  tab = open_with(august_budget(false))
  expect text_of(tab, ".verdict h2, .short .outcome")
    == "You’re $180 short on Aug 14 | Short for Loan"
  toggle(tab)
  expect_pay_on_the_13th(tab)
  tab.reload()
  expect_pay_on_the_13th(tab)
  backup = downloaded_backup(tab)
  other = open_tab("/", browser: "other")
  restore_backup(other, backup)
  expect_pay_on_the_13th(other)
}

test "the checkbox starts off, in the example and for new pay" {
  tab = open_tab("/")
  expect not is_on(tab)
  tab.click("Add pay")
  tab.type("How often", "Once a month")
  expect not tab.is_checked(checkbox)
}

test "each paycheck has its own checkbox" {
  tab = open_with(august_budget(false))
  tab.click("Add pay")
  tab.type("Take-home each time", "100")
  tab.type("How often", "Once a month")
  tab.type("Payday", "15th")
  tab.click(checkbox)
  tab.click("Save")
  expect text_of(tab, ".paycheck") == "Job $1,400 · 15th, 31st | Paycheck $100 · 13th"
}

test "only the months that have a weekend payday change" {
  set_time_limit(2m)
  tab = open_with(august_budget(true))
  tab.click("Next month")
  expect text_of(tab, ".paycheck") == "Job $1,400 · 15th, 30th"
  september = tab.screen()
  toggle(tab)
  expect tab.screen() == september
  tab.click("Next month")
  expect tab.is_visible("Oct 29: $2,080")
  toggle(tab)
  expect text_of(tab, ".paycheck") == "Job $1,400 · 15th, 29th" and tab.is_visible("Oct 29: $3,480")
  february = open_with(Budget { ..august_budget(true), month: YearMonth { year: 2027, month: 2 } })
  expect text_of(february, ".paycheck") == "Job $1,400 · 15th, 26th"
  february.click("Feb 26: past")
  expect text_of(february, ".day-detail li:first-child") == "Job +$1,400 (was due Feb 28)"
}

test "the last card runs from one Friday until the next" {
  tab = open_with(august_budget(true))
  enter_balance(tab, "1700", "2027-07-01")
  last_card = ".stretches li:last-child :is(.span b, .figures)"
  expect tab.is_visible("Jul 30: $2,300")
  expect text_of(tab, last_card) == "Jul 30–Aug 12 | Bills $1,200 · Low $840"
  toggle(tab)
  expect text_of(tab, last_card) == "Jul 31–Aug 14 | Bills $1,600 · Low $400"
}

test "spending over the paydays follows the pay to Friday" {
  var budget = august_budget(true)
  budget.put_category(Category { id: 4, name: "Savings", flexible: 20_000, pace: :on_paydays })
  tab = open_with(budget)
  for day in ["Aug 13: $1,540", "Aug 31: $2,080"] {
    tab.click(day)
    expect text_of(tab, ".day-detail li:last-child") == "Savings −$100"
  }

  expect text_of(tab, ".verdict p") == "The tightest day is Sep 14, with $190.62 left."
}

test "the pay's tick is on the Friday, and not on the date that it was due" {
  tab = open_with(august_budget(true))
  enter_balance(tab, "1500", "2027-08-13")
  expect tab.is_visible("Aug 13: $2,880")
  tab.click("Pay already in")
  tab.click("Aug 13: $1,480")
  expect text_of(tab, ".day-detail li") == "Job +$1,400 already in (was due Aug 15) | Food −$20"
  enter_balance(tab, "1500", "2027-08-15")
  expect not tab.is_visible("Pay already in") and tab.is_visible("Aug 15: $1,480")
}

test "advice names the usual date" {
  var budget = august_budget(true)
  budget.categories[2].bills[0].day = 10
  tab = open_with(budget)
  expect text_of(tab, ".verdict h2") == "You’re $140 short on Aug 12"
  expect text_of(tab, ".advice p")
    == "Ask to move Loan from the 10th to the 15th, and this month clears."
  tab.click("Try it")
  expect text_of(tab, ".verdict > *")
    == "Every bill clears | The tightest day is Aug 12, with $260 left."
}

test "a version keeps its own checkbox, and opening it asks first and can be undone" {
  tab = open_with(august_budget(false))
  save_as(tab, "Before")
  toggle(tab)
  expect text_of(tab, ".versions :is(.name, .other-pay, .tightest)")
    == "Your plan now | $260 on Aug 12 | Before | Pay differs: $2,800 this month | −$180 on Aug 14"
  tab.click("Open Before")
  expect tab.has_text(css("dialog"), "Your pay will change in its dates or amounts")
  tab.click("Replace it")
  expect not is_on(tab)
  tab.click("Undo")
  expect is_on(tab)
  tab.click("Undo")
  expect not is_on(tab)
}

test "pay that goes by weeks has no checkbox, and saving it clears the tick" {
  (repeat, days) = each(("Every two weeks", "7th, 21st"), ("Every week", "7th, 14th, 21st, 28th"))
  tab = open_with(august_budget(true))
  tab.click(css(".paycheck"))
  for tried in [repeat, "Twice a month"] { tab.type("How often", tried) }
  expect tab.is_checked(checkbox)
  tab.type("How often", repeat)
  tab.type("Any one payday", "2027-08-07")
  expect not tab.is_visible(checkbox)
  tab.click("Save")
  expect text_of(tab, ".paycheck") == "Job $1,400 · {days}"
  tab.click(css(".paycheck"))
  tab.type("How often", "Twice a month")
  expect not tab.is_checked(checkbox)
}

test "pay that's due on Sunday the 1st comes in July, whose last card covers all of August" {
  var budget = august_budget(true)
  budget.paychecks[0].amount = 240_000
  budget.paychecks[0].schedule = :monthly(1)
  tab = open_with(budget)
  enter_balance(tab, "100", "2027-07-30")
  expect text_of(tab, ".paycheck") == "Job $2,400 · 1st"
  expect text_of(tab, ".equation dd") == "$2,400 | $2,220 | $180"
  expect text_of(tab, ".span > *") == "Jul 30–Aug 31 | $2,400 pay"
  expect tab.is_visible("Pay already in") and tab.is_visible("Aug 31: $240")
  tab.click("Jul 30: $2,480")
  expect text_of(tab, ".day-detail li") == "Job +$2,400 (was due Aug 1) | Food −$20"
  tab.click("Next month")
  expect text_of(tab, ".paycheck") == "Job $2,400 · Jul 30"
  expect text_of(tab, ".equation dd") == "$2,400 | $2,220 | $180"
  expect text_of(tab, ".verdict > *")
    == "Every bill clears | The tightest day is Aug 31, with $240 left."
}

test "August's pay counts in August, though it reaches the balance on July 30" {
  tab = open_with(friday_budget(240_000, :monthly(1), 30_000, "2027-07-01"))
  expect text_of(tab, ".equation dd") == "$2,400 | $2,220 | $180"
  expect text_of(tab, ".paycheck") == "Job $2,400 · 1st" and tab.count(css(".movement button")) == 0
  expect tab.is_visible("Jul 30: $2,900") and text_of(tab, ".ends-with") == "$2,880"
  expect text_of(tab, ".span > *") == "Jul 1–29 | $2,400 pay | Jul 30–Aug 31 | $2,400 pay"
  tab.click("Next month")
  expect text_of(tab, ".equation dd") == "$2,400 | $2,220 | $180"
  expect text_of(tab, ".paycheck") == "Job $2,400 · Jul 30"
  expect tab.count(css(".movement button")) == 0 and text_of(tab, ".ends-with") == "$660"
  expect text_of(tab, ".span > *") == "Aug 1–31 | Paid Jul 30"
  tab.click("Previous month")
  tab.type("Food amount", "1000")
  tab.press("enter")
  expect tab.value("Food amount") == "$800"
}

test "a card says when pay came only if that's the month's own, and the card starts the month" {
  (schedule, date, expected) = each(
    (Schedule.monthly(1), "2028-01-01", "Paid Dec 31"),
    (Schedule.monthly(1), "2028-01-02", "No pay"),
    (Schedule.twice_monthly(15, 31), "2027-08-01", "No pay yet"),
  )
  tab = open_with(friday_budget(240_000, schedule, 0, date))
  expect text_of(tab, ".stretches li:first-child .span span") == expected
}

test "a version has the same pay for each month as a plan that differs only in its checkbox" {
  tab = open_with(friday_budget(140_000, :twice_monthly(1, 15), 30_000, "2027-07-01"))
  save_as(tab, "Friday")
  toggle(tab)
  for press in ["Next month", "Previous month"] {
    expect text_of(tab, ".equation dd") == "$2,800 | $2,220 | $580"
    expect text_of(tab, ".other-pay") == "Pay differs: $2,800 this month"
    tab.click(press)
  }

  expect text_of(tab, "tr:has(.other-pay) .ends-with") == "$2,280"
  expect text_of(tab, "tr:not(:has(.other-pay)) .ends-with") == "$880"
  for press in ["Open Friday", "Replace it"] { tab.click(press) }
  expect text_of(tab, ".paycheck") == "Job $1,400 · 1st, 15th"
  tab.click("Next month")
  expect text_of(tab, ".paycheck") == "Job $1,400 · Jul 30, 13th"
  expect text_of(tab, ".span span") == "Paid Jul 30 | $1,400 pay"
}

test "April's check runs to June 1, when May's pay comes on April 30 and the next on June 2" {
  tab = open_with(friday_budget(240_000, :monthly(2), 10_000, "2027-04-30"))
  expect text_of(tab, ".verdict > *")
    == "You’re $961.33 short on Jun 1 | There isn’t enough for Rent. The account is overdrawn for 1 day."
  expect text_of(tab, ".span b, .figures") == "Apr 30–Jun 1 | Bills $2,800 · Low −$961.33"
  expect text_of(tab, ".tightest, .ends-with") == "−$961.33 on Jun 1 | $2,479.34"
  expect text_of(tab, ".month-name") == "April | Next month: May | June"
  for (label, date, listed) in [
    ("May 31: $259.34", "Monday, May 31, 2027", "Food −$20"),
    ("Jun 1: −$961.33", "Tuesday, June 1, 2027", "Rent −$1,200 | Food −$20.67"),
  ] {
    tab.click(label)
    expect text_of(tab, ".day-detail :is(h3, li)") == "{date} | {listed}"
  }

  for _ in 0..2 {
    tab.click("Next month")
    expect tab.is_visible("Jun 1: −$961.33")
  }

  tab.click("Go to April 2027")
  expect text_of(tab, ".advice p")
    == "Ask to move Rent from the 1st to the 2nd, and this month clears."
  tab.click("Try it")
  expect text_of(tab, ".verdict > *")
    == "Every bill clears | The tightest day is Jun 1, with $238.67 left."
}

test "December's strip runs to February 1 of the next year" {
  tab = open_with(friday_budget(210_000, :monthly(2), 125_000, "2027-12-01"))
  expect tab.count(css(".day")) == 63 and tab.is_visible("Jan 31: $1,010")
  expect text_of(tab, ".verdict h2") == "You’re $211.38 short on Feb 1"
  expect text_of(tab, ".day-detail h3") == "Tuesday, February 1, 2028"
  expect text_of(tab, ".stretches li:last-child .span b") == "Dec 31–Feb 1"
}

test "a form that was open while another tab ticked the checkbox doesn't clear it" {
  tab = open_with(august_budget(false))
  tab.click(css(".paycheck"))
  tab.type("Take-home each time", "1500")
  toggle(open_tab("/"))

  // The first press shows what has changed in the form.
  for _ in 0..2 { tab.click("Save") }
  expect text_of(tab, ".paycheck") == "Job $1,500 · 13th, 31st"
}

test "two paychecks that come on one Friday share a tick, and leave their own month no payday" {
  var budget = friday_budget(140_000, :twice_monthly(1, 2), 0, "2027-04-01")
  budget.put_category(Category { id: 4, name: "Savings", flexible: 20_000, pace: :on_paydays })
  tab = open_with(budget)
  enter_balance(tab, "100", "2027-04-30")
  expect text_of(tab, "label:has([aria-label='Pay already in']) small") == "$2,800 on Apr 30"
  tab.click("Apr 30: $2,812.68")
  expect tab.texts(css(".day-detail li"))[..2]
    == ["Job +$1,400 (was due May 1)", "Job +$1,400 (was due May 2)"]
  tab.click("Pay already in")
  expect tab.is_visible("Apr 30: $12.68")
  take_steps(tab, "Pay already in > Next month > May 1: $1,392.68")
  expect text_of(tab, ".paycheck") == "Job $1,400 · Apr 30, Apr 30"
  expect text_of(tab, ".equation dd") == "$2,800 | $2,420 | $380"
  expect text_of(tab, ".span > *") == "May 1–31 | Paid Apr 30"
  expect text_of(tab, ".day-detail li") == "Rent −$1,200 | Food −$20 | Savings −$200"
}
