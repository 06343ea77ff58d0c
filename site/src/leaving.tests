// The browser asks before the page is left just when that would lose something.
import test_tabs { BrowserTab, open_tab }
import ./helpers/acting { open_form_of, pick_from_menu }
import ./helpers/reading { letter }

with test_tabs

// Every place that can hold what isn't saved.
type Place = new_source | source | new_object | object | owner | full_storage

fn go_to(tab: BrowserTab, place: Place) {
  match place {
    :new_source => tab.click("Add a source")
    :source => open_form_of(tab, letter)
    :new_object => tab.click("New object")
    :object => pick_from_menu(tab, "Rename this object…")
    :owner => tab.click("Rename or merge Reiss Gallery")
    :full_storage => tab.set_storage_full(true)
  }
}

fn work_in(tab: BrowserTab, place: Place) {
  match place {
    :new_source | :source => tab.type("Quotation or note", "Seen at the archive.")
    :new_object | :object => tab.type("Lot or description", "Lot 7")
    :owner => tab.type("Name", "Galerie Reiss")
    :full_storage => tab.click("Doubt {letter}")
  }
}

test "the browser asks just when there's work that isn't saved" {
  set_time_limit(120s)
  (tab, place) = (open_tab("/"), Place.all[each(0..Place.all.size)])
  go_to(tab, place)
  tab.reload()
  expect tab.browser_messages() == []

  go_to(tab, place)
  work_in(tab, place)
  tab.reload()
  expect tab.browser_messages() == ["Leave site?"]
}

test "the browser doesn't ask before a reload once the work has been saved" {
  tab = open_tab("/")
  go_to(tab, :full_storage)
  work_in(tab, :full_storage)
  tab.set_storage_full(false)
  go_to(tab, :source)
  work_in(tab, :source)
  tab.click("Save")
  tab.reload()
  expect tab.browser_messages() == []
}
