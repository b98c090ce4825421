// A double click or tap on a form's or a question's button does just what one does.
import test_tabs { BrowserTab, css, open_blank_tab, open_tab }
import ../driving { amounts, example_amounts, take_steps, text_of }

with test_tabs

fn edit_eating_out(width: Int, height: Int) -> BrowserTab {
  tab = open_tab("/")
  tab.resize(width, height)
  tab.click("Edit Eating out")
  tab
}

test "a double click on Cancel or Save closes the form, and leaves the slider behind it alone" {
  tab = edit_eating_out(768, 1024)
  tab.double_click(each("Cancel", "Save"))
  expect tab.count(css("dialog")) == 0
  expect amounts(tab) == example_amounts and tab.is_disabled("Undo")
}

test "a double click on Delete is one step, and leaves the slider behind it alone" {
  tab = edit_eating_out(1280, 800)
  tab.double_click("Delete")
  expect amounts(tab) == "$135.49 $240 $520 $647.40 $211.25 $1,250"
  expect text_of(tab, ".equation div:last-child dd") == "$248.22"
  tab.click("Undo")
  expect amounts(tab) == example_amounts and tab.is_disabled("Undo")
}

// A test's taps are as far apart as its steps happen to take, so their timing is tested here.
test "a tap repeats another only if it's both soon after it and near it" {
  earlier = Press { target: :form_button, ms: 1000.0, x: 100.0, y: 100.0 }
  for (ms, x, y, expected) in [
    (1499.0, 71.0, 129.0, true),
    (1500.0, 100.0, 100.0, false),
    (1100.0, 70.0, 100.0, false),
    (1100.0, 100.0, 130.0, false),
  ] {
    expect Press { target: :no_button, ms, x, y }.follows(earlier) == expected
  }
}

// Takes these steps, presses the button once or twice, and says all that came of it.
fn outcome(steps: Str, button: Str, times: Int) -> List<Text> {
  tab = open_blank_tab(browser: "pressed {times}")
  tab.resize(768, 1024)
  tab.store(:local, "household.unread", "[1, 2")
  tab.visit("/")
  take_steps(tab, steps)
  if times == 1 { tab.click(button) } else { tab.double_click(button) }

  // A press on a button that has just been disabled focuses its panel, which nobody can see.
  control = css(":focus:not(.versions)")
  focused = if tab.count(control) == 0 { "" } else { tab.name_of(control) }
  found: List<Text> = [tab.screen(), focused, tab.stored(:local, "household") else ""]
  tab.close()
  found
}

test "a double click still counts twice on a button that's not in a form" {
  tab = open_tab("/")
  tab.double_click("Next month")
  expect tab.is_visible("May pay")
}

test "a double click on any form's or question's button does just what one does" {
  set_time_limit(6m)
  (steps, button) = each(
    ("Edit Fun > Name=Games", "Save"),
    ("Edit Fun", "Delete"),
    ("Edit Utilities", "Add a bill"),
    ("Edit Utilities", "Remove bill 1"),
    ("Add category", "Cancel"),
    ("Side job $280 · 24th", "Save"),
    ("Side job $280 · 24th", "Delete"),
    ("Enter balance > Balance=5", "Save"),
    ("Version name=Mine", "Save version"),
    ("Open Staying in", "Replace it"),
    ("Open Staying in", "Cancel"),
    ("Discard it", "Discard"),
    ("More > Restore a backup…", "Cancel"),
  )
  expect outcome(steps, button, 2) == outcome(steps, button, 1)
}
