import clock
import test_tabs { BrowserTab, becomes_true, css, open_blank_tab, open_tab, wait }
import time { Date, YearMonth }
import ../driving {
  amounts, balance_shown, enter_balance, open_small, open_with, save_as, slide, text_of,
}
import ../rules/budget { Budget }
import ../rules/category { Bill }
import ../rules/fixtures {
  april, friday_budget, june_budget, loan_id, small_budget, starting_with, tenth_of_june,
}
import ../rules/household { Version }

with test_tabs

test "the verdict names the tightest day and the bill that won't clear, and follows the sliders" {
  tab = open_small()
  expect text_of(tab, ".verdict h2") == "You’re $485 short on Apr 19"
  expect text_of(tab, ".verdict p")
    == "There isn’t enough for Rent. The account is overdrawn for 10 days."
  slide(tab, "Food", 300)
  expect text_of(tab, ".verdict h2") == "You’re $390 short on Apr 19"
  expect text_of(tab, ".flag") == "Tightest −$390"
}

test "a month that only touches zero clears" {
  tab = open_with(starting_with(58_500, small_budget()))
  expect text_of(tab, ".verdict > *")
    == "Every bill clears | The tightest day is Apr 19, with $0 left."
  expect tab.count(css(".overdrawn, .unpaid, .short")) == 0
}

test "a month is short if spending overdraws it, though no bill is blamed" {
  tab = open_with(starting_with(43_500, small_budget()))
  expect text_of(tab, ".verdict > *")
    == "You’re $150 short on Apr 19 | The account is overdrawn for 10 days."
  expect text_of(tab, ".stretches .short b") == "Apr 5–19"
  expect tab.count(css(".unpaid")) == 0
}

// Phone bounces on April 2, and again on May 2.
test "the verdict names the unpaid bills of every stretch" {
  var budget = small_budget()
  budget.categories[3].bills.push(Bill { id: 2, name: "Phone", amount: 15_000, day: 2 })
  expect text_of(open_with(budget), ".verdict p")
    == "There isn’t enough for Phone and Rent. The account is overdrawn for 17 days."
}

// The balances run from $1,057.50 down to -$352.50, so zero is three quarters of the way down.
test "bars rise and fall from zero, over the days that have pay and bills" {
  tab = open_with(starting_with(23_250, small_budget()))
  tab.resize(1440, 800)  // There's room here to number every day.
  expect tab.attribute(css(".day:nth-child(5) .bar"), "style") == "top: 0%; bottom: 25%;"
  expect tab.attribute(css(".day:nth-child(19) .bar"), "style") == "top: 75%; bottom: 0%;"
  expect tab.attribute(css(".one-month:not(.added) .zero"), "style") == "top: 75%;"
  expect tab.attribute(css(".added .zero"), "style") == "top: 75%;"
  flag = tab.attribute(css(".flag"), "style") else ""
  expect flag.starts_with("left: 61.66") and flag.ends_with("height: 75%;")
  expect text_of(tab, ".tick small") == "$0 | $500 | $1,000"
  expect tab.count(css(".day")) == 34 and tab.count(css(".bar.overdrawn")) == 10
  expect text_of(tab, ".day:has(.pay) .date") == "5 | 20"
  expect text_of(tab, ".day:has(.bill.unpaid) .date") == "10"
  expect tab.is_checked("Apr 19: −$352.50")
}

test "each stretch between paydays has its pay, its bills and its low" {
  tab = open_small()
  expect text_of(tab, ".span > *")
    == "Apr 1–4 | No pay yet | Apr 5–19 | $1,000 pay | Apr 20–May 4 | $1,000 pay"
  expect text_of(tab, ".figures")
    == "Bills $0 · Low $40 | Bills $1,200 · Low −$485 | Bills $0 · Low $91.92"
  expect text_of(tab, ".outcome") == "No bills due | Short for Rent | No bills due"
}

test "the starting balance decides whether the rent clears, and whether the money lasts" {
  tab = open_small()
  for (opening, outcomes) in [
    ("585", "No bills due | Bills clear | No bills due"),
    ("435", "No bills due | Overdrawn | No bills due"),
    ("434.99", "No bills due | Short for Rent | No bills due"),
    ("-20", "Overdrawn | Short for Rent | Overdrawn"),
  ] {
    enter_balance(tab, opening, "2027-04-01")
    expect text_of(tab, ".outcome") == outcomes
  }
}

test "picking a day lists what goes in and out" {
  tab = open_small()
  tab.click("Apr 5: $925")
  expect text_of(tab, ".day-detail .heading > *") == "Monday, April 5, 2027 | From $40 to $925"
  expect text_of(tab, ".day-detail li") == "Job +$1,000 | Savings −$100 | Food −$15"
  tab.click("Apr 10: −$350")
  expect text_of(tab, ".day-detail li") == "Rent −$1,200 | Food −$15"
}

test "another month has its own paydays, and a picked day that it lacks moves to its last" {
  var budget = small_budget()
  budget.paychecks[0].schedule = :every_two_weeks(Date { year: 2027, month: 4, day: 2 })
  budget.balance.date = Date { year: 2027, month: 2, day: 1 }
  tab = open_with(budget)
  expect text_of(tab, ".equation dd") == "$3,000 | $1,950 | $1,050"
  tab.click("Apr 30: $1,250")  // February and March each leave $50.
  tab.click("Previous month")
  tab.click("Previous month")
  expect text_of(tab, ".equation dd") == "$2,000 | $1,950 | $50"
  expect text_of(tab, ".span b") == "Feb 1–4 | Feb 5–18 | Feb 19–Mar 4"
  expect text_of(tab, ".day-detail h3") == "Sunday, February 28, 2027"
}

test "a month with fewer paydays drains nothing by itself" {
  var budget = small_budget()
  budget.paychecks[0].amount = 70_000
  budget.paychecks[0].schedule = :every_two_weeks(Date { year: 2027, month: 4, day: 2 })
  tab = open_with(budget)
  tab.click("Next month")
  expect text_of(tab, ".equation dd") == "$1,400 | $1,950 | −$550"
  expect amounts(tab) == "$100 $200 $450 $1,200" and balance_shown(tab) == "$100 on Apr 1, 2027"
}

test "taking the advice does what it says" {
  tab = open_small()
  expect text_of(tab, ".advice p")
    == "Ask to move Rent from the 10th to the 20th, and this month clears."
  tab.click("Try it")
  expect text_of(tab, ".verdict > *")
    == "Every bill clears | The tightest day is Apr 4, with $40 left."
  expect not tab.is_visible("Try it")
}

test "a crowd of bills is counted, and is listed in full only for its day" {
  var budget = small_budget()
  budget.categories[3].bills =
    List.filled_by(5, id => Bill { id, name: "Loan", amount: 24_000, day: 19 })
  tab = open_with(budget)
  expect text_of(tab, ".short .outcome") == "Short for Loan, Loan, and 3 more bills"
  expect tab.count(css(".bill")) == 3 and text_of(tab, ".more") == "+2"
  expect tab.count(css(".day-detail li", text: "Loan −$240")) == 5
}

// A test's clock starts on March 1.
test "today is marked only in its own month" {
  tab = open_tab("/")
  tab.hide()
  wait(24h * 11)
  tab.show()
  tab.reload()
  expect text_of(tab, ".day.today .date") == "12"
  tab.click("Next month")
  expect tab.count(css(".day.today")) == 0
}

test "rent that's due before next month's first pay counts in the verdict, but not in the sum" {
  tab = open_with(june_budget())
  expect text_of(tab, ".verdict h2") == "You’re $390 short on Jul 12"
  expect text_of(tab, ".verdict p")
    == "There isn’t enough for Rent. The account is overdrawn for 12 days."
  expect text_of(tab, ".span b") == "Jun 1–14 | Jun 15–28 | Jun 29–Jul 12"
  expect text_of(tab, ".short :is(.outcome, .figures)")
    == "Short for Rent | Bills $1,200 · Low −$390"
  expect text_of(tab, ".flag") == "Tightest −$390"
  expect text_of(tab, ".equation dd") == "$3,000 | $2,530 | $470"
  expect text_of(tab, ".ends-with") == "$1,170"
  expect tab.count(css(".day")) == 42
  tab.click("Jul 1: −$60")
  expect text_of(tab, ".day-detail .heading > *") == "Thursday, July 1, 2027 | From $1,170 to −$60"
  expect text_of(tab, ".day-detail li") == "Rent −$1,200 | Food −$30"
}

test "the last stretch runs into the new year, and nothing is drained for it" {
  december = YearMonth { year: 2027, month: 12 }
  var budget = starting_with(170_000, Budget { ..june_budget(), month: december })
  budget.paychecks[0].amount = 200_000
  budget.paychecks[0].schedule = :monthly(15)
  budget.categories.truncate(2)
  tab = open_with(budget)
  expect text_of(tab, ".span b") == "Dec 1–14 | Dec 15–Jan 14"
  expect text_of(tab, ".outcome") == "Bills clear | Overdrawn"
  expect text_of(tab, ".verdict > *")
    == "You’re $50 short on Jan 14 | The account is overdrawn for 2 days."
  expect text_of(tab, ".equation dd") == "$2,000 | $2,130 | −$130"
  expect amounts(tab) == "$930 $1,200" and text_of(tab, ".ends-with") == "$1,570"
}

test "a picked day of next month keeps its date, or moves to the last that's shown" {
  tab = open_with(june_budget())
  tab.click("Jul 8: −$270")
  for expected in ["Sunday, August 8, 2027", "Monday, September 6, 2027"] {
    tab.click("Next month")
    expect text_of(tab, ".day-detail h3") == expected
  }
}

test "a shortfall next month can be mended by a move to one of this month's paydays" {
  tab = open_with(june_budget())
  expect text_of(tab, ".advice p")
    == "Ask to move Rent from the 1st to the 15th, and this month clears."
  tab.click("Try it")
  expect text_of(tab, ".verdict > *")
    == "Every bill clears | The tightest day is Jun 28, with $232 left."
  expect tab.is_visible("Jul 12: $810")
}

test "next month's days are named as such, only if there are some" {
  tab = open_small()
  tab.resize(1440, 800)
  expect text_of(tab, ".month-name") == "April | Next month: May"
  expect text_of(tab, ".added .date") == "1 | 2 | 3 | 4"
  expect open_with(Budget { ..small_budget(), paychecks: [] }).count(css(".month-name")) == 0
}

test "however many days are added, each is wide enough to tap, and no dates collide" {
  set_time_limit(2m)
  var budget = Budget { ..june_budget(), month: YearMonth { year: 2027, month: 7 } }
  budget.paychecks[0].schedule = :monthly(each(2, 6, 13, 31))
  tab = open_with(budget)
  for width in [1400, 1024, 640, 390] {
    tab.resize(width, 800)
    expect tab.bounding_boxes(css(".day")).all(day => day.width >= 7.0)
    dates = tab.bounding_boxes(css(".date"))
    for at in 1..dates.size { expect not dates[at].overlaps(dates[at - 1]) }
    expect not tab.overflows_horizontally(css("html"))
  }

  tab.tap(css(".added .day:first-child input"))
  expect text_of(tab, ".day-detail h3") == "Sunday, August 1, 2027"
}

// Checks that the numbers on each row have a clear space between them, and that some are shown.
fn expect_numbers_apart(tab: BrowserTab) {
  dates = tab.bounding_boxes(css(".date"))
  expect dates.size >= 9
  for at in 1..dates.size {
    (left, right) = (dates[at - 1], dates[at])
    expect right.y > left.y + left.height or right.x - (left.x + left.width) >= 4.5
  }
}

test "the day numbers stay apart at any width, on strips of 30, 36, 40 and 60 days" {
  set_time_limit(2m)

  // A large balance widens the scale, which leaves the days less room.
  (payday, opening) = each((1, 0), (7, 999_999_999), (11, 0), (31, 999_999_999))
  var budget = starting_with(opening, june_budget())
  budget.paychecks[0].schedule = :monthly(payday)
  tab = open_with(budget)
  for width in [280, 320, 390, 510, 560, 640, 700, 760, 820, 1024, 1200, 1280, 1360, 1440, 1920] {
    tab.resize(width, 800)
    expect_numbers_apart(tab)
  }
}

test "on a strip of three months, their names and the day numbers stay apart at any width" {
  set_time_limit(2m)
  (opening, date) = each((125_000, "2027-12-01"), (999_999_999, "2025-10-01"))
  tab = open_with(friday_budget(210_000, :monthly(2), opening, date))
  for width in [280, 320, 390, 500, 510, 520, 560, 640, 760, 1024, 1280, 1440, 1920] {
    tab.resize(width, 800)
    expect_numbers_apart(tab)
    names = tab.bounding_boxes(css(".month-name span"))
    expect names.size == 3 and not tab.overflows_horizontally(css("#outlook"))
    for at in 1..names.size {
      (left, right) = (names[at - 1], names[at])
      expect right.y > left.y + left.height or right.x - (left.x + left.width) >= 4.5
    }
  }
}

test "a picked day of the month after next moves to the last that's shown, and stays in its month" {
  tab = open_with(friday_budget(240_000, :monthly(2), 10_000, "2027-04-30"))
  tab.click("Jun 1: −$961.33")
  tab.click("Next month")
  expect text_of(tab, ".day-detail h3") == "Tuesday, June 1, 2027"
  tab.click("Previous month")
  tab.click("May 31: $259.34")
  enter_balance(tab, "100", "2029-08-01")
  expect text_of(tab, ".day-detail h3") == "Sunday, September 30, 2029"
}

// A test's clock starts on March 1, so the last two are added days.
test "today's number is always shown, and its neighbors make room" {
  set_time_limit(2m)
  var budget =
    starting_with(0, Budget { ..june_budget(), month: YearMonth { year: 2027, month: 3 } })
  budget.paychecks[0].schedule = :monthly(31)
  tab = open_with(budget)
  var today = 1
  for (day, number) in [(20, 20), (21, 21), (30, 30), (31, 31), (32, 1), (33, 2)] {
    tab.hide()
    wait(24h * (day - today))
    tab.show()
    today = day
    for width in [320, 510, 1360] {
      tab.resize(width, 800)
      expect text_of(tab, ".today .date") == "{number}"
      expect_numbers_apart(tab)
    }
  }
}

test "someone who's paid on the last day is told to move the rent to the last day" {
  var budget = starting_with(0, Budget { ..june_budget(), month: april })
  budget.paychecks[0].amount = 200_000
  budget.paychecks[0].schedule = :monthly(31)
  budget.categories.retain(category => category.name == "Home")
  tab = open_with(budget)
  expect text_of(tab, ".advice p")
    == "Ask to move Rent from the 1st to the last day, and this month clears."
  tab.click("Try it")
  expect tab.count(css(".day")) == 60
  expect tab.name_of(css(".added .day:last-child input")) == "May 30: $800"
  expect text_of(tab, ".verdict h2") == "Every bill clears"
  tab.click("Next month")
  expect text_of(tab, ".verdict h2") == "Every bill clears"
  tab.click("Edit Home")
  expect tab.value("Bill 1 day") == "31"  // That's the option "Last".
}

// The clock starts just after 09:00.
test "today's mark moves at midnight, with no reload" {
  tab = open_tab("/")
  wait(14h + 58m)
  expect text_of(tab, ".day.today .date") == "1"
  wait(3m)
  expect text_of(tab, ".day.today .date") == "2"
}

test "after any absence, today is marked within a minute, in any zone and on a phone" {
  set_time_limit(2m)
  (zone, until_midnight) = each(("Asia/Tokyo", 6h), ("America/Los_Angeles", 23h))
  tab = open_blank_tab()
  tab.set_time_zone(zone)
  tab.visit("/")
  tab.resize(390, 800)
  for day in 2..=4 {
    tab.hide()
    wait(if day == 2 { until_midnight } else { 24h })
    tab.show()
    expect becomes_true(1m, () => text_of(tab, ".day.today .date") == "{day}")
  }
}

// This is a minute before April.
const end_of_march_ms = 1_806_537_540_000

test "when the month turns, the budget stays, and today can be an added day"
    with Clock = clock.FakeClock { ms: end_of_march_ms } {
  tab = open_tab("/")
  wait(2m)
  tab.click(css(".paycheck:first-child"))
  tab.click("Delete")
  expect text_of(tab, ".month-name") == "March | Next month: April"
  expect text_of(tab, ".added .today .date") == "1" and tab.count(css(".today")) == 1
  expect tab.count(css(".toast")) == 0
}

test "there's no tightest day and no green card until there's pay or a category" {
  tab = open_tab("/")
  tab.resize(390, 800)
  tab.click("Start my own")
  save_as(tab, "Blank")
  expect tab.count(css(".flag, .glance, .stretches li, .tightest b, .comparison small")) == 0
  tab.click("Add category")
  tab.type("Name", "Dog")
  tab.click("Save")
  expect tab.count(css(".flag, .glance, .stretches li, .tightest b")) == 4
  expect open_with(Budget { ..small_budget(), categories: [] }).count(css(".flag")) == 1
}

test "an account that starts overdrawn still says so, though nothing is planned" {
  tab = open_with(Budget(-5000, april.first_day()))
  expect text_of(tab, ".verdict h2, .short .outcome") == "You’re $50 short on Apr 1 | Overdrawn"
  expect tab.count(css(".flag")) == 0
}

test "days before the balance stay on the strip with no balances, and the cards begin after them" {
  tab = open_with(tenth_of_june())
  expect tab.count(css(".past")) == 9 and tab.is_visible("Jun 9: past")
  expect tab.count(css(".past .bar")) == 0 and tab.count(css(".bar")) == 33
  expect text_of(tab, ".stretches li:first-child :is(.span > *, .outcome, .figures)")
    == "Jun 10–14 | No pay | No bills due | Bills $0 · Low $145"
  expect text_of(tab, ".verdict h2") == "You’re $311 short on Jul 12"
  expect text_of(tab, ".verdict p") == "The account is overdrawn for 11 days."
  expect text_of(tab, ".ends-with, .equation dd") == "$3,000 | $2,530 | $470 | $1,249"
  expect tab.attribute(css(".versions rect:first-child"), "x") == "9"
  tab.click("Jun 10: $269")
  expect text_of(tab, ".day-detail .heading p") == "From $300 to $269"
  tab.click("Jun 1: past")
  expect text_of(tab, ".day-detail :is(p, li)")
    == "Job +$1,000 already in | Rent −$1,200 already paid | Food −$31 already spent"
}

test "a bill that was paid early is marked on its day, and is left out of its card" {
  var budget = tenth_of_june()
  budget.balance.set_tick(loan_id, true)
  tab = open_with(budget)
  expect tab.name_of(css(".day:has(.paid) input")) == "Jun 20: $959"
  expect text_of(tab, ".stretches li:nth-child(2) .figures") == "Bills $0 · Low $711"
  tab.click("Jun 20: $959")
  expect text_of(tab, ".day-detail li") == "Loan −$400 already paid | Food −$31"
}

test "a version that's drawn over the strip begins on the balance's date" {
  tab = open_with(tenth_of_june(), versions: [Version.of("Same", june_budget())])
  tab.click("Same low −$311")
  points = tab.attribute(css(".one-month:not(.added) polyline"), "points") else ""
  expect points.starts_with("9,") and points.words().list().size == 42
}

test "next month starts from what this one ends with, and a change there changes both" {
  tab = open_with(tenth_of_june())
  expect tab.is_visible("Jul 12: −$311") and tab.count(css(".carried")) == 0
  tab.click("Next month")
  for (food, start, twelfth) in [("600", "$1,480", "$47.68"), ("930", "$1,249", "−$311")] {
    tab.type("Food amount", food)
    tab.press("enter")
    expect text_of(tab, ".carried b") == "July starts with {start}"
    expect tab.is_visible("Jul 12: {twelfth}")
  }

  expect text_of(tab, ".verdict h2") == "You’re $751 short on Aug 9"
  for _ in 0..11 { tab.click("Next month") }
  expect text_of(tab, ".carried b") == "June starts with −$2,581"
  tab.click("Go to June 2027")
  expect balance_shown(tab) == "$300 on Jun 10, 2027"
}

// This is as the page saved it before balances had dates.
const old_june = `{"budget":{"month":"2027-06","opening":70000,"paychecks":[{"id":1,"name":"Job","amount":100000,"schedule":{"every_two_weeks":"2027-06-01"}}],"categories":[{"id":1,"name":"Food","emblem":"groceries","bills":[],"flexible":93000,"flexible_floor":0,"pace":"daily","is_locked":false},{"id":2,"name":"Home","emblem":"home","bills":[{"id":1,"name":"Rent","amount":120000,"day":1}],"flexible":0,"flexible_floor":0,"pace":"daily","is_locked":false},{"id":3,"name":"Car","emblem":"car","bills":[{"id":1,"name":"Loan","amount":40000,"day":20}],"flexible":0,"flexible_floor":0,"pace":"daily","is_locked":false}]},"versions":[],"is_example":false}`

test "an old budget opens on the 1st of its month, and that date stays when the month changes" {
  tab = open_blank_tab()
  tab.store(:local, "household", old_june)
  tab.visit("/")
  expect text_of(tab, ".verdict h2") == "You’re $390 short on Jul 12"
  tab.click("Next month")
  tab.reload()
  expect balance_shown(tab) == "$700 on Jun 1, 2027"
  expect text_of(tab, ".carried b") == "July starts with $1,170" and tab.is_visible("Jul 12: −$390")
}

test "a month that's before the balance, or over twelve after it, says so and has no figures" {
  (months, press, name, reason) = each(
    (0, "Previous month", "May 2027", "says nothing about earlier months"),
    (12, "Next month", "July 2028", "is only carried for twelve months"),
  )
  var budget = tenth_of_june()
  budget.month = budget.month.plus_months(months) else panic("it's 2027")
  tab = open_with(budget, versions: [Version.of("Same", budget)])
  tab.resize(390, 800)
  figures = [
    ".verdict", ".bar", ".flag", ".stretches", ".glance", ".comparison", ".tightest",
    ".day-detail p",
  ]
  expect figures.all(it => tab.count(css(it)) > 0)
  tab.click(press)
  expect figures.all(it => tab.count(css(it)) == 0) and tab.count(css(".advice, .carried")) == 0
  expect text_of(tab, ".no-balances > *")
    == "No balances for {name} | Your balance is from Jun 10, 2027, and {reason}."
  expect not tab.overflows_horizontally(css("html"))
  tab.click(css(".day:nth-child(20) input"))
  expect text_of(tab, ".day-detail li") == "Loan −$400 | Food −$30"
  tab.click("Enter a balance")
  tab.type("Balance", "5")
  tab.click("Save")
  expect balance_shown(tab) == "$5 on Mar 1, 2027" and tab.count(css(".verdict")) == 1
}
