// What happens to a change when another tab has made one meanwhile.
import json
import test_tabs { BrowserTab, css, open_blank_tab, open_tab }
import ./reading { add_original, letter, pick_from_menu, row, type_source }
import ./rules/example
import ./rules/shelf { Dossier, Shelf }

with test_tabs

test "a removal isn't made in another object if its own is deleted while the page asks" {
  one = open_tab("/")
  pick_from_menu(one, "Add the example")
  one.click(row(letter))
  one.click("Remove")
  other = open_tab("/")
  pick_from_menu(other, "Delete this object…")
  other.click("Delete")
  one.click("Remove them")
  expect one.count(css(".source")) == 10
  expect one.has_text(css(".toast"), "This object was deleted in another tab.")
}

// Every way to change an object, and the press that completes it.
table Deed | last_press: Str {
  add      | "Save"
  revise   | "Save"
  remove   | "Remove them"
  merge    | "Merge"
  rename   | "Save"
  delete   | "Delete"
}

// Does all but the last press.
fn begin(tab: BrowserTab, deed: Deed) {
  match deed {
    :add => type_source(tab, "Invoice", "1993", "Depot", "1990", "1993")
    :revise => {
      tab.click(row(letter))
      tab.click("Edit")
      tab.type("Title", "The letter")
    }
    :remove => {
      tab.click(row("Harcourt & Vane sale"))
      tab.click("Remove")
    }
    :merge => {
      tab.click("Rename or merge Geneva collector")
      tab.type("Name", "Lindqvist Foundation")
    }
    :rename => {
      pick_from_menu(tab, "Rename this object…")
      tab.type("Object", "Water jar")
    }
    :delete => pick_from_menu(tab, "Delete this object…")
  }
}

// The page hears of this as it would of another tab's save.
fn save_elsewhere(tab: BrowserTab, dossiers: List<Dossier>) {
  tab.store(:local, "shelf", json.encode(Shelf { dossiers }))
}

fn saved(tab: BrowserTab) -> List<Dossier> {
  json.decode<Shelf>(tab.stored(:local, "shelf") else panic("nothing is saved")).dossiers
}

// The two objects have the same ids for their sources, as two openings of one file do.
fn open_first_of_twins() -> BrowserTab {
  tab = open_blank_tab()
  save_elsewhere(tab, [example.dossier(1), example.dossier(2)])
  tab.visit("/")
  tab
}

test "no change to an object that's deleted meanwhile touches any other" {
  set_time_limit(120s)
  (tab, deed) = (open_first_of_twins(), Deed.all[each(0..Deed.all.size)])
  begin(tab, deed)
  save_elsewhere(tab, [example.dossier(2)])

  // An owner's dialog goes with its object.
  if deed == :merge { expect not tab.is_visible("Merge") } else { tab.click(deed.last_press) }
  expect saved(tab) == [example.dossier(2)]
}

test "a tab that was asleep doesn't erase what another saved meanwhile" {
  tab = open_first_of_twins()
  elsewhere = json.encode(Shelf { dossiers: saved(tab) }).replace("Vases in Private", "Pots in")
  tab.store(:local, "shelf", elsewhere, is_heard: false)
  tab.click("Doubt {letter}")
  expect saved(tab)[0].outline.find(3)?.title == "Pots in Hands"
  expect saved(tab)[0].outline.find(1)?.is_doubted == true
}

test "Undo in a tab that couldn't save doesn't erase what another has saved since" {
  (one, other) = (open_tab("/"), open_tab("/"))
  one.set_storage_full(true)
  one.click("Doubt {letter}")
  one.set_storage_full(false)
  add_original(other, "Invoice", "1993", "Depot", "1990", "1993")
  one.click("Undo")
  expect other.count(css(".source")) == 11
}
