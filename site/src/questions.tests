// What a removal takes when another tab has made a change since its question was asked.
import test_tabs { BrowserTab, css, open_tab, wait }
import ./helpers/acting {
  add_original, also_rely_on, delete_object, open_form_of, pick_from_menu, press_remove,
}
import ./helpers/reading { figures, hydria, levels, object_title }
import ./helpers/storing { open_with, save_elsewhere, saved_sources, vase }
import ./rules/samples { chain, document, held }
import ./rules/source { Source }

with test_tabs

fn two_lines() -> List<Source> {
  [
    document(1, "1974", title: "Letter"),
    document(2, "1990", under: 1, title: "Catalog"),
    document(3, "2000", under: 2, title: "Sale"),
    document(4, "1995", title: "Register"),
    document(5, "2020", under: 4, title: "Draft"),
  ]
}

fn heading(tab: BrowserTab) -> Text { tab.texts(css("dialog h2")).join(", ") }

fn saved_titles(tab: BrowserTab) -> List<Text> { saved_sources(tab).map(source => source.title) }

test "a source that another tab links meanwhile isn't removed until it's counted and named" {
  (tab, other) = (open_with(two_lines()), open_tab("/"))
  press_remove(tab, "Catalog")
  expect heading(tab) == "Remove “Catalog” and its 1 copy?"
  open_form_of(other, "Draft")
  also_rely_on(other, "Catalog (1990)")
  other.click("Save")

  tab.click("Remove them")
  expect saved_sources(tab).size == 5 and heading(tab) == "Remove “Catalog” and its 2 copies?"
  expect tab.has_text(css("dialog"), "That includes “Draft”") and tab.is_focused("Cancel")
  expect tab.has_text(css("dialog"), "Nothing has been removed")
  tab.click("Remove them")
  expect saved_titles(tab) == ["Letter", "Register"] and heading(tab) == ""
}

fn chain_with_review() -> List<Source> {
  chain() + [document(4, "2005", [held("Baron", 1950, 1968)], under: 2, title: "Review")]
}

test "a question that's asked afresh can be answered by “Remove only this one”, as one change" {
  tab = open_with(chain())
  press_remove(tab, "Catalog")
  save_elsewhere(tab, [vase(chain_with_review())])
  tab.click("Remove them")
  expect heading(tab) == "Remove “Catalog” and its 2 copies?"
  tab.click("Remove only this one")
  expect levels(tab) == ["Letter", "Sale, Review", ""] and figures(tab) == [19, 19, 0, 0]
  tab.click("Undo")
  expect levels(tab) == ["Letter", "Catalog", "Sale, Review"] and tab.is_disabled("Undo")
}

test "“Remove them” doesn't ask afresh if it would take less than it said" {
  (tab, other) = (open_with(chain()), open_tab("/"))
  press_remove(tab, "Catalog")
  open_form_of(other, "Sale")
  other.type("Relied on", "Letter (1974)")
  other.click("Save")
  tab.click("Remove them")
  expect heading(tab) == "" and levels(tab) == ["Letter", "Sale", ""]
}

test "“Remove them” says so if the source has gone meanwhile" {
  (tab, other) = (open_with(two_lines()), open_tab("/"))
  press_remove(tab, "Catalog")
  press_remove(other, "Catalog")
  other.click("Remove them")
  theirs = other.stored(:local, "shelf")
  tab.click("Remove them")
  expect tab.texts(css(".toast")).any(text => text.contains("no longer in the outline"))
  expect tab.stored(:local, "shelf") == theirs and tab.is_disabled("Undo") and heading(tab) == ""
}

test "a tab that missed a source's first copy asks before it removes them" {
  tab = open_with(two_lines()[..1])
  save_elsewhere(tab, [vase(two_lines()[..2])], is_heard: false)
  press_remove(tab, "Letter")
  expect saved_titles(tab) == ["Letter", "Catalog"]
  expect heading(tab) == "Remove “Letter” and its 1 copy?"
  expect tab.texts(css(".source .title")) == ["Letter", "Catalog"]
  tab.click("Remove them")
  expect saved_sources(tab) == []
}

test "an object isn't deleted until its question has counted the source that another tab added" {
  (tab, other) = (open_with([]), open_tab("/"))
  pick_from_menu(tab, "Delete this object…")
  expect heading(tab) == "Delete “Vase” and its 0 sources?"
  add_original(other, "Letter", "1974", "Baron", "1950", "1968")
  tab.click("Delete")
  expect saved_titles(tab) == ["Letter"] and heading(tab) == "Delete “Vase” and its 1 source?"
  expect tab.has_text(css("dialog"), "Nothing has been deleted")
  tab.click("Delete")
  expect tab.is_visible("There's no object on the desk")
}

test "an object keeps all its sources if the question that's asked afresh is canceled" {
  tab = open_with(chain())
  pick_from_menu(tab, "Delete this object…")
  save_elsewhere(tab, [vase(chain_with_review())])
  tab.click("Delete")
  expect heading(tab) == "Delete “Vase” and its 4 sources?"
  tab.click("Cancel")
  expect tab.count(css(".source")) == 4 and tab.is_disabled("Undo")

  delete_object(tab)
  tab.click("See the example")
  expect object_title(tab).starts_with(hydria) and figures(tab) == [99, 64, 23, 4]
}

test "a double click doesn't answer the question that its first click brings up" {
  (tab, is_object) = (open_with(two_lines()), each(true, false))
  if is_object { pick_from_menu(tab, "Delete this object…") } else { press_remove(tab, "Catalog") }
  button = if is_object { "Delete" } else { "Remove them" }

  // The second and third questions are of one size, so the button stays under the pointer.
  added = [document(6, "2021", under: 3), document(7, "2022", under: 3)]
  save_elsewhere(tab, [vase(two_lines() + added[..1])])
  tab.click(button)
  save_elsewhere(tab, [vase(two_lines() + added[..])])
  wait(2s)
  tab.double_click(button)
  expect saved_sources(tab).size == 7 and tab.has_text(css("dialog"), "Nothing has been")
}
