import test_tabs { BrowserTab }
import ../driving { amounts, open_small }

with test_tabs

const offer = "Download the unreadable text"
const damaged = " [\"Café €\",\r\n\t2 "

fn download(tab: BrowserTab, button: Str) -> Text? {
  tab.click(button)
  tab.downloads().last()?.text()
}

test "unreadable text can be downloaded unchanged, before and after it's saved over" {
  tab = open_small()
  expect not tab.is_visible(offer)
  tab.store(:local, "household", damaged)
  expect download(tab, offer) == damaged
  tab.reload()
  expect download(tab, offer) == damaged
  tab.click("Padlock Fun")
  expect download(tab, offer) == damaged
  tab.reload()
  expect download(tab, offer) == damaged and tab.downloads().size == 4
  tab.store(:local, "household.unread", none)
  expect not tab.is_visible(offer)
}

test "it's offered if a save is what finds it, even when storage is full" {
  tab = open_small()
  tab.store(:local, "household", damaged, is_heard: false)
  tab.set_storage_full(each(false, true))
  tab.click("Padlock Fun")
  expect download(tab, offer) == damaged
}

test "text that was set aside earlier is offered beside a newer one" {
  tab = open_small()
  tab.store(:local, "household.unread", "older")
  tab.store(:local, "household", damaged)
  expect download(tab, offer) == damaged and download(tab, "Download the older text") == "older"
}

test "it's discarded only after asking, whether or not it was saved over, and the budget stays" {
  tab = open_small()
  tab.store(:local, each("household", "household.unread"), damaged)
  for press in ["Discard it", "Cancel"] { tab.click(press) }
  expect download(tab, offer) == damaged
  for press in ["Discard it", "Discard"] { tab.click(press) }
  expect not tab.is_visible(offer)
  tab.click("Padlock Fun")
  tab.reload()
  expect not tab.is_visible(offer) and tab.stored(:local, "household.unread") is none
  expect amounts(tab) == "$100 $200 $450 $1,200"
}

test "discarding one of two texts keeps the other" {
  (button, kept) = each(("Discard it", "older"), ("Discard the older text", damaged))
  tab = open_small()
  tab.store(:local, "household.unread", "older")
  tab.store(:local, "household", damaged)
  for press in [button, "Discard"] { tab.click(press) }
  expect download(tab, offer) == kept and not tab.is_visible("Download the older text")
}

test "text that's set aside while the question is up isn't discarded" {
  tab = open_small()
  tab.store(:local, "household.unread", "older")
  tab.click("Discard it")
  tab.store(:local, "household.unread", damaged)
  tab.click("Discard")
  expect download(tab, offer) == damaged
}
