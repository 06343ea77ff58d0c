import test_tabs { BrowserTab, css, open_blank_tab, open_tab, wait }
import ./helpers/acting { pick_from_menu }
import ./helpers/reading { figures, letter }
import ./helpers/storing { open_with_text }

with test_tabs

const button = "Download the unreadable work"

fn downloaded(tab: BrowserTab) -> List<Text> { tab.downloads().map(file => file.text()) }

test "the page says so if what was saved can't be read, and keeps that text" {
  tab = open_with_text("damaged")
  expect tab.has_text(css(".alert"), "can't be read")
  tab.click("Doubt {letter}")
  expect tab.has_text(css(".alert"), "can't be read")
    and tab.stored(:local, "shelf.unread") == "damaged"
}

test "unreadable work is offered through a change and a reload, until it's downloaded" {
  tab = open_with_text("damaged")
  expect tab.has_text(css(".alert"), "can't be read")
  expect tab.texts(css(".alert button")) == [button]

  tab.click("Doubt {letter}")
  tab.reload()
  expect tab.has_text(css(".alert"), "can't be read") and not tab.has_text(css(".alert"), "example")
  tab.click(button)
  expect downloaded(tab) == ["damaged"]

  tab.reload()
  expect not tab.is_visible(css(".alert")) and figures(tab) == [99, 43, 23, 0]

  // The download may not have arrived, so the browser still has the text.
  expect tab.stored(:local, "shelf.unread") == "damaged"
}

test "unreadable work is downloaded unaltered, whatever its text is" {
  text = each("", "\u{feff} \{\"dossiers\": [\r\n\t\u{0}Éssen’s 🏺 \n", `{"dossiers": 3}`)
  tab = open_with_text(text)
  if each(false, true) { tab.click("Doubt {letter}") }
  tab.click(button)
  expect tab.downloads().map(file => file.body) == [text.bytes.list()]
}

test "unreadable work is offered while the storage is full, and after a save has failed" {
  tab = open_blank_tab()
  tab.store(:local, "shelf", "damaged")
  tab.set_storage_full(true)
  tab.visit("/")
  tab.click("Doubt {letter}")
  tab.click(button)
  expect downloaded(tab) == ["damaged"] and not tab.is_visible(button)
}

test "work that an earlier release set aside is offered" {
  tab = open_blank_tab()
  tab.store(:local, "shelf.unread", "damaged")
  tab.visit("/")
  tab.click(button)
  expect downloaded(tab) == ["damaged"]
}

type Harm = cut | garbled

// A tab that's frozen is unaware of the damage until it saves.
type Step = damage(Harm) | change | change_unaware | reload | press

// Every unreadable text has to be offered in both tabs until it's downloaded, and no longer.
fn expect_offers_to_follow(steps: [Step]) {
  tabs = [open_with_text("cut"), open_tab("/")]
  var saved: Text? = "cut", set_aside = List<Text>(), owed: List<Text> = ["cut"]
  for at, step in steps {
    tab = tabs[Int(at % 3 == 2)]
    match step {
      :damage(harm) => if saved != harm.name {
        tab.store(:local, "shelf", harm.name)
        saved = harm.name
        owed = owed.filter(text => set_aside.has(text) and text != harm.name) + [Text(harm.name)]
      }
      :change | :change_unaware => {
        if step == :change_unaware and saved is none {
          tab.store(:local, "shelf", "unheard {at}", is_heard: false)
          saved = "unheard {at}"
          owed.push("unheard {at}")
        }

        pick_from_menu(tab, "Add the example")
        if saved.take() is some(text) { set_aside.push(text) }
      }
      :reload => tab.reload()
      :press => if not owed.is_empty() {
        before = downloaded(tab).size
        tab.click(button)
        wait(2s)
        expect downloaded(tab)[before..].sorted() == owed.sorted()
        owed.clear()
      }
    }

    for shown in tabs {
      expect shown.is_visible(button) == not owed.is_empty()
      expect shown.is_visible(css(".alert")) == (saved is not none or not owed.is_empty())
    }
  }
}

test "the offer of unreadable work is right after each step that can follow another" {
  set_time_limit(120s)
  all: List<Step> = [:damage(:garbled), :damage(:cut), :change, :change_unaware, :reload, :press]
  first = all[each(0..all.size)]
  expect_offers_to_follow(all.flat_map(second => [first, second]))
}

test "a download isn't offered again by a reload or a change, but is if the damage comes back" {
  set_time_limit(120s)
  expect_offers_to_follow([:press, :reload, :change, :reload, :damage(:cut), :change, :press])
}
