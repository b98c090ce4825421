// The strip's mark for today.
import clock
import test_tabs { becomes_true, css, open_blank_tab, open_tab, wait }
import time { YearMonth }
import ../driving { expect_numbers_apart, open_with, text_of }
import ../rules/budget { Budget }
import ../rules/fixtures { june_budget, starting_with }

with test_tabs

// A test's clock starts on March 1.
test "today is marked only in its own month" {
  tab = open_tab("/")
  tab.hide()
  wait(24h * 11)
  tab.show()
  tab.reload()
  expect text_of(tab, ".day.today .date") == "12"
  tab.click("Next month")
  expect tab.count(css(".day.today")) == 0
}

// A test's clock starts on March 1, so the last two are added days.
test "today's number is always shown, and its neighbors make room" {
  set_time_limit(2m)
  var budget =
    starting_with(0, Budget { ..june_budget(), month: YearMonth { year: 2027, month: 3 } })
  budget.paychecks[0].schedule = :monthly(31)
  tab = open_with(budget)
  var today = 1
  for (day, number) in [(20, 20), (21, 21), (30, 30), (31, 31), (32, 1), (33, 2)] {
    tab.hide()
    wait(24h * (day - today))
    tab.show()
    today = day
    for width in [320, 510, 1360] {
      tab.resize(width, 800)
      expect text_of(tab, ".today .date") == "{number}"
      expect_numbers_apart(tab)
    }
  }
}

// The clock starts just after 09:00.
test "today's mark moves at midnight, with no reload" {
  tab = open_tab("/")
  wait(14h + 58m)
  expect text_of(tab, ".day.today .date") == "1"
  wait(3m)
  expect text_of(tab, ".day.today .date") == "2"
}

test "after any absence, today is marked within a minute, in any zone and on a phone" {
  set_time_limit(2m)
  (zone, until_midnight) = each(("Asia/Tokyo", 6h), ("America/Los_Angeles", 23h))
  tab = open_blank_tab()
  tab.set_time_zone(zone)
  tab.visit("/")
  tab.resize(390, 800)
  for day in 2..=4 {
    tab.hide()
    wait(if day == 2 { until_midnight } else { 24h })
    tab.show()
    expect becomes_true(1m, () => text_of(tab, ".day.today .date") == "{day}")
  }
}

// This is a minute before April.
const end_of_march_ms = 1_806_537_540_000

test "when the month turns, the budget stays, and today can be an added day"
    with Clock = clock.FakeClock { ms: end_of_march_ms } {
  tab = open_tab("/")
  wait(2m)
  tab.click(css(".paycheck:first-child"))
  tab.click("Delete")
  expect text_of(tab, ".month-name") == "March | Next month: April"
  expect text_of(tab, ".added .today .date") == "1" and tab.count(css(".today")) == 1
  expect tab.count(css(".toast")) == 0
}
