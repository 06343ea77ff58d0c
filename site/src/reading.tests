// Ways for a test to read the page, and to point at its parts.
import json
import test_tabs { BrowserTab, css, open_blank_tab }
import ./rules/outline { Outline }
import ./rules/shelf { Dossier, Shelf }
import ./rules/source { Source }

pub const letter = "Letter from the dealer Anton Reiss"

// Opens the page in a browser that has one object saved, with these sources.
pub fn open_with(sources: [Source], title: Str = "Vase") -> BrowserTab {
  dossier = Dossier { id: 1, title, description: title, outline: Outline.of(sources) }
  tab = open_blank_tab()
  tab.store(:local, "shelf", json.encode(Shelf { dossiers: [dossier] }))
  tab.visit("/")
  tab
}

pub fn row(title: Str) -> Text { css(".source .title", text: title) }

// The years that are claimed, supported, corroborated and disputed.
pub fn figures(tab: BrowserTab) -> List<Int> {
  tab.texts(css(".figures dd"))
    .map(text => text.cut(' ').0.replace(",", "").to_int() else panic("not a number"))
}

pub fn strip(tab: BrowserTab) -> List<Text> { tab.texts(css(".whole .run")) }

// The lines under one heading of the copied report, or none if it has no such heading.
pub fn reported(tab: BrowserTab, heading: Str) -> List<Text>? {
  tab.click("Copy as a report")
  report = tab.copied() else panic("nothing was copied")
  rest = try report.cut_text("\n\n{heading}\n").1
  rest.cut_text("\n\n").0.lines().map(line => Text(line))
}

// The titles of the sources at one depth, where the originals are at 1.
pub fn titles_at(tab: BrowserTab, level: Int) -> List<Text> {
  tab.texts(css("[role=treeitem][aria-level='{level}'] .title"))
}

pub fn object_title(tab: BrowserTab) -> Text { tab.texts(css("h1")).join(", ") }

pub fn pick_from_menu(tab: BrowserTab, item: Str) {
  tab.click("Objects")
  tab.click(item)
}

pub fn start_object(tab: BrowserTab, title: Str) {
  tab.click("New object")
  tab.type("Object", title)
  tab.click("Save")
}

// Opens the form for a new source, and fills it in with one claim.
pub fn type_source(tab: BrowserTab, title: Str, date: Str, owner: Str, from: Str, to: Str) {
  tab.click("Add a source")
  for (field, text) in [
    ("Title", title),
    ("Date", date),
    ("Owner 1", owner),
    ("From 1", from),
    ("To 1", to),
  ] {
    tab.type(field, text)
  }
}

// Enters an original that makes one claim.
pub fn add_original(tab: BrowserTab, title: Str, date: Str, owner: Str, from: Str, to: Str) {
  type_source(tab, title, date, owner, from, to)
  tab.click("Save")
}

pub fn open_form_of(tab: BrowserTab, title: Str) {
  tab.click(row(title))
  tab.click("Edit")
}

// In the open form, adds a source such as "Letter (1974)" to "Also relied on".
pub fn also_rely_on(tab: BrowserTab, label: Str) {
  tab.type("Also relied on", label)
  tab.click(css("[role=option]", text: label))
}
