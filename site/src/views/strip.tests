// The strip's bars, days and labels.
import test_tabs { css }
import time { YearMonth }
import ../driving { expect_numbers_apart, open_small, open_with, text_of }
import ../rules/budget { Budget }
import ../rules/fixtures { friday_budget, june_budget, small_budget, starting_with, tenth_of_june }
import ../rules/household { Version }

with test_tabs

// The balances run from $1,057.50 down to -$352.50, so zero is three quarters of the way down.
test "bars rise and fall from zero, over the days that have pay and bills" {
  tab = open_with(starting_with(23_250, small_budget()))
  tab.resize(1440, 800)  // There's room here to number every day.
  expect tab.attribute(css(".day:nth-child(5) .bar"), "style") == "top: 0%; bottom: 25%;"
  expect tab.attribute(css(".day:nth-child(19) .bar"), "style") == "top: 75%; bottom: 0%;"
  expect tab.attribute(css(".one-month:not(.added) .zero"), "style") == "top: 75%;"
  expect tab.attribute(css(".added .zero"), "style") == "top: 75%;"
  flag = tab.attribute(css(".flag"), "style") else ""
  expect flag.starts_with("left: 61.66") and flag.ends_with("height: 75%;")
  expect text_of(tab, ".tick small") == "$0 | $500 | $1,000"
  expect tab.count(css(".day")) == 34 and tab.count(css(".bar.overdrawn")) == 10
  expect text_of(tab, ".day:has(.pay) .date") == "5 | 20"
  expect text_of(tab, ".day:has(.bill.unpaid) .date") == "10"
  expect tab.is_checked("Apr 19: −$352.50")
}

test "next month's days are named as such, only if there are some" {
  tab = open_small()
  tab.resize(1440, 800)
  expect text_of(tab, ".month-name") == "April | Next month: May"
  expect text_of(tab, ".added .date") == "1 | 2 | 3 | 4"
  expect open_with(Budget { ..small_budget(), paychecks: [] }).count(css(".month-name")) == 0
}

test "however many days are added, each is wide enough to tap, and no dates collide" {
  set_time_limit(2m)
  var budget = Budget { ..june_budget(), month: YearMonth { year: 2027, month: 7 } }
  budget.paychecks[0].schedule = :monthly(each(2, 6, 13, 31))
  tab = open_with(budget)
  for width in [1400, 1024, 640, 390] {
    tab.resize(width, 800)
    expect tab.bounding_boxes(css(".day")).all(day => day.width >= 7.0)
    dates = tab.bounding_boxes(css(".date"))
    for at in 1..dates.size { expect not dates[at].overlaps(dates[at - 1]) }
    expect not tab.overflows_horizontally(css("html"))
  }

  tab.tap(css(".added .day:first-child input"))
  expect text_of(tab, ".day-detail h3") == "Sunday, August 1, 2027"
}

test "the day numbers stay apart at any width, on strips of 30, 36, 40 and 60 days" {
  set_time_limit(2m)

  // A large balance widens the scale, which leaves the days less room.
  (payday, opening) = each((1, 0), (7, 999_999_999), (11, 0), (31, 999_999_999))
  var budget = starting_with(opening, june_budget())
  budget.paychecks[0].schedule = :monthly(payday)
  tab = open_with(budget)
  for width in [280, 320, 390, 510, 560, 640, 700, 760, 820, 1024, 1200, 1280, 1360, 1440, 1920] {
    tab.resize(width, 800)
    expect_numbers_apart(tab)
  }
}

test "on a strip of three months, their names and the day numbers stay apart at any width" {
  set_time_limit(2m)
  (opening, date) = each((125_000, "2027-12-01"), (999_999_999, "2025-10-01"))
  tab = open_with(friday_budget(210_000, :monthly(2), opening, date))
  for width in [280, 320, 390, 500, 510, 520, 560, 640, 760, 1024, 1280, 1440, 1920] {
    tab.resize(width, 800)
    expect_numbers_apart(tab)
    names = tab.bounding_boxes(css(".month-name span"))
    expect names.size == 3 and not tab.overflows_horizontally(css("#outlook"))
    for at in 1..names.size {
      (left, right) = (names[at - 1], names[at])
      expect right.y > left.y + left.height or right.x - (left.x + left.width) >= 4.5
    }
  }
}

test "days before the balance stay on the strip with no balances, and the cards begin after them" {
  tab = open_with(tenth_of_june())
  expect tab.count(css(".past")) == 9 and tab.is_visible("Jun 9: past")
  expect tab.count(css(".past .bar")) == 0 and tab.count(css(".bar")) == 33
  expect text_of(tab, ".stretches li:first-child :is(.span > *, .outcome, .figures)")
    == "Jun 10–14 | No pay | No bills due | Bills $0 · Low $145"
  expect text_of(tab, ".verdict h2") == "You’re $311 short on Jul 12"
  expect text_of(tab, ".verdict p") == "The account is overdrawn for 11 days."
  expect text_of(tab, ".ends-with, .equation dd") == "$3,000 | $2,530 | $470 | $1,249"
  expect tab.attribute(css(".versions rect:first-child"), "x") == "9"
  tab.click("Jun 10: $269")
  expect text_of(tab, ".day-detail .heading p") == "From $300 to $269"
  tab.click("Jun 1: past")
  expect text_of(tab, ".day-detail :is(p, li)")
    == "Job +$1,000 already in | Rent −$1,200 already paid | Food −$31 already spent"
}

test "a version that's drawn over the strip begins on the balance's date" {
  tab = open_with(tenth_of_june(), versions: [Version.of("Same", june_budget())])
  tab.click("Same low −$311")
  points = tab.attribute(css(".one-month:not(.added) polyline"), "points") else ""
  expect points.starts_with("9,") and points.words().list().size == 42
}
