import test_tabs { BrowserTab, css, open_blank_tab }
import ./reading { figures, letter }

with test_tabs

const button = "Download the unreadable work"

fn open_damaged(text: Str) -> BrowserTab {
  tab = open_blank_tab()
  tab.store(:local, "shelf", text)
  tab.visit("/")
  tab
}

fn downloaded(tab: BrowserTab) -> List<Text> { tab.downloads().map(file => file.text()) }

test "unreadable work is offered through a change and a reload, until it's downloaded" {
  tab = open_damaged("damaged")
  expect tab.has_text(css(".alert"), "can't be read")
  expect tab.texts(css(".alert button")) == [button]

  tab.click("Doubt {letter}")
  tab.reload()
  expect tab.has_text(css(".alert"), "can't be read") and not tab.has_text(css(".alert"), "example")
  tab.click(button)
  expect downloaded(tab) == ["damaged"]

  tab.reload()
  expect not tab.is_visible(css(".alert")) and figures(tab) == [99, 43, 23, 0]

  // The download may not have arrived, so the browser still has the text.
  expect tab.stored(:local, "shelf.unread") == "damaged"
}

test "the text is given unaltered, whatever it is" {
  text = each("", "\u{feff} \{\"dossiers\": [\r\n\t\u{0}Éssen’s 🏺 \n", `{"dossiers": 3}`)
  tab = open_damaged(text)
  if each(false, true) { tab.click("Doubt {letter}") }
  tab.click(button)
  expect tab.downloads().map(file => file.body) == [text.bytes.list()]
}

test "it's offered while the storage is full, and after a save has failed" {
  tab = open_blank_tab()
  tab.store(:local, "shelf", "damaged")
  tab.set_storage_full(true)
  tab.visit("/")
  tab.click("Doubt {letter}")
  tab.click(button)
  expect downloaded(tab) == ["damaged"] and not tab.is_visible(button)
}

test "work that an earlier release set aside is offered" {
  tab = open_blank_tab()
  tab.store(:local, "shelf.unread", "damaged")
  tab.visit("/")
  tab.click(button)
  expect downloaded(tab) == ["damaged"]
}
