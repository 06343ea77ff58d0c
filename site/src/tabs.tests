// What happens to a change when another tab has made one meanwhile.
import json
import test_tabs { BrowserTab, css, open_tab }
import ./helpers/acting {
  add_original, delete_object, open_form_of, pick_from_menu, press_remove, type_source,
}
import ./helpers/reading { figures, letter, row }
import ./helpers/storing { open_with, open_with_objects, save_elsewhere, saved, vase }
import ./rules/changes
import ./rules/example
import ./rules/samples { document, held }
import ./rules/shelf { Dossier, Shelf }
import ./rules/source { Source, Tenure }

with test_tabs

test "two tabs keep each other's changes, and Undo can't erase the other's" {
  (one, other) = (open_tab("/"), open_tab("/"))
  one.click("Doubt {letter}")
  other.click("Doubt Our draft for lot 42")
  expect figures(one) == [99, 28, 23, 0] and figures(other) == [99, 28, 23, 0]
  expect one.is_disabled("Undo")
  other.click("Undo")
  expect figures(one) == [99, 43, 23, 0]
}

test "a removal isn't made in another object if its own is deleted while the page asks" {
  one = open_tab("/")
  pick_from_menu(one, "Add the example")
  press_remove(one, letter)
  other = open_tab("/")
  delete_object(other)
  one.click("Remove them")
  expect one.count(css(".source")) == 10
  expect one.has_text(css(".toast"), "This object was deleted in another tab.")
}

// Every way to change an object, the press that completes it, and whether that's in a dialog.
table Deed    | last_press: Str                              | has_dialog: Bool {
  doubt       | "Doubt Our draft for lot 42"                 | false
  nest        | "Nest it there: Online collectors' database" | false
  undo        | "Undo"                                       | false
  redo        | "Redo"                                       | false
  add         | "Save"                                       | true
  revise      | "Save"                                       | true
  remove_them | "Remove them"                                | true
  remove_only | "Remove only this one"                       | true
  merge       | "Merge"                                      | true
  rename      | "Save"                                       | true
  delete      | "Delete"                                     | true
}

// Does all but the last press.
fn begin(tab: BrowserTab, deed: Deed) {
  match deed {
    :doubt | :nest => {}
    :undo => tab.click("Doubt {letter}")
    :redo => for press in ["Doubt {letter}", "Undo"] { tab.click(press) }
    :add => type_source(tab, "Invoice", "1993", "Depot", "1990", "1993")
    :revise => {
      open_form_of(tab, letter)
      tab.type("Title", "The letter")
    }
    :remove_them => press_remove(tab, "Harcourt & Vane sale")
    :remove_only => press_remove(tab, "Gods and Water exhibition")
    :merge => {
      tab.click("Rename or merge Geneva collector")
      tab.type("Name", "Lindqvist Foundation")
    }
    :rename => {
      pick_from_menu(tab, "Rename this object…")
      tab.type("Object", "Water jar")
    }
    :delete => pick_from_menu(tab, "Delete this object…")
  }
}

// The two objects have the same ids for their sources, as two openings of one file do.
fn open_first_of_twins() -> BrowserTab {
  open_with_objects([example.dossier(1), example.dossier(2)])
}

test "no change to an object that's deleted meanwhile touches any other" {
  set_time_limit(120s)
  deeds = Deed.all.filter(deed => deed.has_dialog)
  (tab, deed) = (open_first_of_twins(), deeds[each(0..deeds.size)])
  begin(tab, deed)
  save_elsewhere(tab, [example.dossier(2)])

  // An owner's dialog goes with its object.
  if deed == :merge { expect not tab.is_visible("Merge") } else { tab.click(deed.last_press) }
  expect saved(tab) == [example.dossier(2)]
}

test "a tab that was asleep doesn't erase what another saved meanwhile" {
  tab = open_first_of_twins()
  elsewhere = json.encode(Shelf { dossiers: saved(tab) }).replace("Vases in Private", "Pots in")
  tab.store(:local, "shelf", elsewhere, is_heard: false)
  tab.click("Doubt {letter}")
  expect saved(tab)[0].outline.find(3)?.title == "Pots in Hands"
  expect saved(tab)[0].outline.find(1)?.is_doubted == true
}

test "Undo in a tab that couldn't save doesn't erase what another has saved since" {
  (one, other) = (open_tab("/"), open_tab("/"))
  one.set_storage_full(true)
  one.click("Doubt {letter}")
  one.set_storage_full(false)
  add_original(other, "Invoice", "1993", "Depot", "1990", "1993")
  one.click("Undo")
  expect other.count(css(".source")) == 11 and figures(one)[1] == 64
}

test "no change in a tab that missed a deletion brings the object back, or touches any other" {
  set_time_limit(120s)
  (tab, deed) = (open_first_of_twins(), Deed.all[each(0..Deed.all.size)])
  begin(tab, deed)
  save_elsewhere(tab, [example.dossier(2)], is_heard: false)
  tab.click(deed.last_press)
  expect saved(tab) == [example.dossier(2)]
}

// A new source's id is random.
fn without_new_ids(dossiers: [Dossier]) -> List<(Text, Text, List<Source>)> {
  dossiers.map(
    dossier => (
      dossier.title,
      dossier.description,
      dossier.outline.sources().map(source => Source { ..source, id: min(source.id, 100) }),
    )
  )
}

// Makes a change while another tab makes its own. That has to end just as it does if this tab opens
// after the other's change, and has no steps from before it to undo or redo.
fn expect_as_if_in_turn(
  deed: Deed,
  elsewhere: fn(Dossier) -> Dossier,
  is_heard: Bool,
  asks_afresh: Bool = false,
) {
  tab = open_first_of_twins()
  begin(tab, deed)
  theirs = saved(tab).map(elsewhere)
  save_elsewhere(tab, theirs, is_heard: is_heard)
  if tab.is_enabled(deed.last_press) { tab.click(deed.last_press) }
  if asks_afresh {
    expect saved(tab) == theirs
    tab.click(deed.last_press)
  }

  at_once = saved(tab)

  save_elsewhere(tab, theirs)
  if deed is not :undo | :redo {
    tab.reload()
    begin(tab, deed)
    tab.click(deed.last_press)
    expect saved(tab) != theirs
  }

  expect without_new_ids(at_once) == without_new_ids(saved(tab))
}

fn with_photograph(dossier: Dossier) -> Dossier {
  photograph = document(11, "2020", [held("Geneva collector", 2015, 2020)], under: 9)
  Dossier {
    ..dossier,
    outline: changes.with_source(dossier.outline, photograph) catch _ { panic("it fits") },
  }
}

test "every change in a tab that missed a save is made to what was saved" {
  set_time_limit(120s)
  deed = Deed.all[each(0..Deed.all.size)]
  expect_as_if_in_turn(deed, with_photograph, false, asks_afresh: deed == :delete)
}

test "Undo takes back only this tab's change, after it has missed another's" {
  tab = open_first_of_twins()
  tab.click("Doubt {letter}")
  theirs = saved(tab).map(with_photograph)
  save_elsewhere(tab, theirs, is_heard: false)
  tab.click(Deed.doubt.last_press)
  tab.click("Undo")
  expect saved(tab) == theirs and tab.is_disabled("Undo")
}

test "an Undo that's refused for a missed save leaves nothing to undo or redo" {
  tab = open_first_of_twins()
  tab.click("Doubt {letter}")
  save_elsewhere(tab, saved(tab).map(with_photograph), is_heard: false)
  tab.click("Undo")
  expect tab.count(css(".source")) == 11 and tab.is_disabled("Undo") and tab.is_disabled("Redo")
}

test "saving a new title doesn't make an original of a source that was nested meanwhile" {
  (one, other) = (open_tab("/"), open_tab("/"))
  open_form_of(one, "Online collectors' database")
  other.click("Nest it there: Online collectors' database")
  one.type("Title", "The database")
  one.click("Save")
  expect figures(one) == [99, 64, 15, 4] and one.is_visible(row("The database"))
}

// Changes each part of the letter and of its object, but for the titles that the deeds change.
fn with_all_else_changed(dossier: Dossier) -> Dossier {
  tenures: List<Tenure> = [held("Geneva collector", 1970, 1973)]
  revised = Source {
    ..document(1, "1973", tenures, under: 8, is_doubted: true),
    title: letter,
    note: "Seen at the archive.",
  }

  outline = changes.with_source(dossier.outline, revised) catch _ { panic("it fits") }
  Dossier { ..dossier, description: "Lot 7", outline }
}

test "a dialog saves only what was changed in it" {
  set_time_limit(120s)
  deeds = Deed.all.filter(deed => deed.has_dialog)
  expect_as_if_in_turn(deeds[each(0..deeds.size)], with_all_else_changed, true)
}

test "a form warns once before it replaces another tab's change, or undoes its removal" {
  (tab, is_removed) = (open_first_of_twins(), each(false, true))
  begin(tab, :revise)
  source = example.dossier(1).outline.find(1) else panic("it's the letter")
  sources: List<Source> = if is_removed { [] } else { [Source { ..source, title: "Theirs" }] }
  theirs = vase(sources)
  save_elsewhere(tab, [theirs])
  tab.click("Save")
  expect tab.has_text(css(".problem"), if is_removed { "put it back" } else { "replace that" })
  expect saved(tab) == [theirs] and tab.value("Title") == "The letter"
  tab.click("Save")
  expect saved(tab)[0].outline.sources() == [Source { ..source, title: "The letter" }]
}

test "a link in a tab that missed a save is added to what was saved, or refused with a reason" {
  marsh: List<Tenure> = [held("Marsh", 1975, 1985)]
  others = [document(1, "1974"), document(2, "1985", marsh), document(3, "1980")]
  catalog = document(4, "1990", marsh, under: 1, title: "Catalog")
  tab = open_with(others[..] + [catalog])

  is_original = each(false, true)
  theirs = if is_original {
    Source { ..catalog, relied_on: none }
  } else {
    Source { ..catalog, also_relied_on: [3] }
  }

  save_elsewhere(tab, [vase(others[..] + [theirs])], is_heard: false)
  tab.click("It relied on that too: Catalog")
  expect saved(tab)[0].outline.find(4)?.links() == if is_original { [] } else { [1, 3, 2] }
  expect tab.is_visible(css(".toast", showing: "can't be an original")) == is_original
}
