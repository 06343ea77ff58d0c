// Things that a person does on the page, each of which takes a few steps.
import test_tabs { BrowserTab, css }
import ./reading { row }

pub fn pick_from_menu(tab: BrowserTab, item: Str) {
  tab.click("Objects")
  tab.click(item)
}

pub fn start_object(tab: BrowserTab, title: Str) {
  tab.click("New object")
  tab.type("Object", title)
  tab.click("Save")
}

pub fn delete_object(tab: BrowserTab) {
  pick_from_menu(tab, "Delete this object…")
  tab.click("Delete")
}

// Opens the form for a new source, and fills it in with one claim.
pub fn type_source(tab: BrowserTab, title: Str, date: Str, owner: Str, from: Str, to: Str) {
  tab.click("Add a source")
  for (field, text) in [
    ("Title", title),
    ("Date", date),
    ("Owner 1", owner),
    ("From 1", from),
    ("To 1", to),
  ] {
    tab.type(field, text)
  }
}

// Enters an original that makes one claim.
pub fn add_original(tab: BrowserTab, title: Str, date: Str, owner: Str, from: Str, to: Str) {
  type_source(tab, title, date, owner, from, to)
  tab.click("Save")
}

pub fn open_form_of(tab: BrowserTab, title: Str) {
  tab.click(row(title))
  tab.click("Edit")
}

// In the open form, adds a source such as "Letter (1974)" to "Also relied on".
pub fn also_rely_on(tab: BrowserTab, label: Str) {
  tab.type("Also relied on", label)
  tab.click(css("[role=option]", text: label))
}

// A source with no copies goes at once. For any other, this leaves the question open.
pub fn press_remove(tab: BrowserTab, title: Str) {
  tab.click(row(title))
  tab.click("Remove")
}

pub fn open_file(tab: BrowserTab, contents: [u8], name: Str = "vase.json") {
  tab.add_file(name, "application/json", contents)
  tab.type(css("input[type=file]"), name)
}

// Copies the report, and returns the lines under one heading, or none if it has no such heading.
pub fn copy_from_report(tab: BrowserTab, heading: Str) -> List<Text>? {
  tab.click("Copy as a report")
  report = tab.copied() else panic("nothing was copied")
  rest = try report.cut_text("\n\n{heading}\n").1
  rest.cut_text("\n\n").0.lines().map(line => Text(line))
}
