import clock
import test_tabs { css, open_blank_tab, open_tab, wait }
import ../driving { balance_shown, enter_balance, open_with, slider, take_steps, text_of }
import ../rules/fixtures { june_budget, tenth_of_june }

with test_tabs, Clock = clock.FakeClock { ms: noon_on_june_10_ms }

const noon_on_june_10_ms = 1_812_628_800_000

test "a balance is offered today's date, which stays put as it ages" {
  tab = open_with(june_budget())
  expect balance_shown(tab) == "$700 on Jun 1, 2027 · 9 days old"
  tab.click("Enter balance")
  expect tab.value("Date") == "2027-06-10" and tab.value("Balance") == ""
  tab.type("Balance", "300")
  tab.press("enter")
  expect balance_shown(tab) == "$300 on Jun 10, 2027" and tab.is_visible("Jun 10: $269")
  figures = text_of(tab, ".verdict, .stretches, .versions tbody")
  tab.hide()
  wait(24h * 3)
  tab.show()
  for _ in 0..2 {
    expect balance_shown(tab) == "$300 on Jun 10, 2027 · 3 days old"
    expect text_of(tab, ".verdict, .stretches, .versions tbody") == figures
    tab.reload()
  }
}

test "any other date shows its month, and one Undo takes back both" {
  tab = open_with(tenth_of_june())
  enter_balance(tab, "-40.50", "2028-02-29")
  expect balance_shown(tab) == "−$40.50 on Feb 29, 2028" and tab.is_visible("Feb 29: −$72.56")
  tab.click("Undo")
  expect balance_shown(tab) == "$300 on Jun 10, 2027" and tab.is_visible("June pay")
}

test "the amount alone can be corrected, and a form with mistakes isn't saved" {
  tab = open_with(june_budget())
  tab.click("Enter balance")
  tab.type("Date", "")
  tab.type("Balance", "lots")
  tab.press("enter")
  expect text_of(tab, ".field-error")
    == "This must be an amount such as 125.50 or -40. | This is required."
  tab.type("Balance", "750")
  for press in ["Keep Jun 1", "Save"] { tab.click(press) }
  expect balance_shown(tab) == "$750 on Jun 1, 2027 · 9 days old"
}

test "the example starts on the 1st, and a budget of one's own with $0 today" {
  tab = open_tab("/")
  expect balance_shown(tab) == "$680 on Jun 1, 2027 · 9 days old"
  tab.click("Start my own")
  expect balance_shown(tab) == "$0 on Jun 10, 2027"
}

test "the balance stays on screen, whole, however far the page is scrolled" {
  tab = open_blank_tab()
  tab.visit("/")
  enter_balance(tab, "-9,999,999.99", "2026-06-10")
  for (width, height) in [(360, 740), (1280, 800)] {
    tab.resize(width, height)
    tab.focus("Delete Staying in")
    bar = tab.bounding_box(css(".balance"))
    expect bar.y == 0.0 and bar.height < 64.0
    expect not tab.overflows_horizontally(css("html, .balance"))
  }
}

test "two tabs that tick and enter balances lose nothing of each other's" {
  (first, second) = (open_with(tenth_of_june()), open_tab("/"))
  first.click("Enter balance")
  first.type("Balance", "250")
  for press in ["What has gone through", "Loan already paid"] { second.click(press) }
  first.click("Save")
  for tab in [first, second] {
    expect balance_shown(tab) == "$250 on Jun 10, 2027" and tab.is_checked("Loan already paid")
  }
}

test "no slider, category, pay, version or change of month alters the balance or its date" {
  set_time_limit(2m)
  tab = open_tab("/")
  enter_balance(tab, "300", "2027-06-08")
  tab.press_in(slider("Fun"), "end")
  tab.press_in("Move Car", "space")
  for key in ["up", "space"] { tab.press(key) }
  for steps in [
    "Next month > Edit Car > Delete",
    "Side job $280 · 24th > Delete",
    "Open Staying in > Replace it",
    "Previous month > Try it > Previous month > Open Cheaper car > Replace it",
  ] {
    take_steps(tab, steps)
    expect balance_shown(tab) == "$300 on Jun 8, 2027 · 2 days old"
  }
}
