import test_tabs { BrowserTab }
import ../driving { open_small }

with test_tabs

const offer = "Download the unreadable text"
const damaged = " [\"Café €\",\r\n\t2 "

fn download(tab: BrowserTab, button: Str) -> Text? {
  tab.click(button)
  tab.downloads().last()?.text()
}

test "unreadable text can be downloaded unchanged, before and after it's saved over" {
  tab = open_small()
  expect not tab.is_visible(offer)
  tab.store(:local, "household", damaged)
  expect download(tab, offer) == damaged
  tab.reload()
  expect download(tab, offer) == damaged
  tab.click("Padlock Fun")
  expect download(tab, offer) == damaged
  tab.reload()
  expect download(tab, offer) == damaged and tab.downloads().size == 4
  tab.store(:local, "household.unread", none)
  expect not tab.is_visible(offer)
}

test "it's offered if a save is what finds it, even when storage is full" {
  tab = open_small()
  tab.store(:local, "household", damaged, is_heard: false)
  tab.set_storage_full(each(false, true))
  tab.click("Padlock Fun")
  expect download(tab, offer) == damaged
}

test "text that was set aside earlier is offered beside a newer one" {
  tab = open_small()
  tab.store(:local, "household.unread", "older")
  tab.store(:local, "household", damaged)
  expect download(tab, offer) == damaged and download(tab, "Download the older text") == "older"
}
