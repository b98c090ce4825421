// A double click or tap on a form's or a question's button does just what one does.
import test_tabs { BrowserTab, css, open_tab }
import ../driving { amounts, text_of }

with test_tabs

const example_amounts = "$135.49 $180 $240 $520 $647.40 $211.25 $1,250"

fn edit_eating_out(width: Int, height: Int) -> BrowserTab {
  tab = open_tab("/")
  tab.resize(width, height)
  tab.click("Edit Eating out")
  tab
}

test "a double click on Cancel or Save closes the form, and leaves the slider behind it alone" {
  tab = edit_eating_out(768, 1024)
  tab.double_click(each("Cancel", "Save"))
  expect tab.count(css("dialog")) == 0
  expect amounts(tab) == example_amounts and tab.is_disabled("Undo")
}

test "a double click on Delete is one step, and leaves the slider behind it alone" {
  tab = edit_eating_out(1280, 800)
  tab.double_click("Delete")
  expect amounts(tab) == "$135.49 $240 $520 $647.40 $211.25 $1,250"
  expect text_of(tab, ".equation div:last-child dd") == "$248.22"
  tab.click("Undo")
  expect amounts(tab) == example_amounts and tab.is_disabled("Undo")
}
