import test_tabs { BrowserTab, css, open_tab }
import ../helpers/acting { also_rely_on, copy_from_report, open_form_of, press_remove, type_source }
import ../helpers/reading { figures, row, titles_at }
import ../helpers/storing { open_with }
import ../rules/samples { document, held }
import ../rules/source { Source }

with test_tabs

fn open_three_originals() -> BrowserTab {
  open_with([
    document(1, "1974", [held("Baron", 1950, 1968)], title: "Letter"),
    document(2, "1975", [held("Baron", 1950, 1968)], under: 1, title: "List"),
    document(3, "1985", [held("Marsh", 1975, 1985)], title: "Invoice"),
    document(4, "1986", [held("Baron", 1960, 1968)], title: "Register"),
    document(5, "1990", [held("Marsh", 1975, 1985)], under: 2, title: "Catalog"),
    document(6, "2000", under: 5, title: "Sale"),
  ])
}

fn chips(tab: BrowserTab) -> List<Text> {
  labels: List<Text> = ["Letter (1974)", "List (1975)", "Invoice (1985)", "Register (1986)"]
  labels.filter(label => tab.is_visible("Remove: {label}"))
}

test "links are added and removed in the form, each once, and saved and undone as one change" {
  tab = open_three_originals()
  open_form_of(tab, "Catalog")
  tab.type("Also relied on", "(")
  expect tab.texts(css("[role=option]")) == ["Letter (1974)", "Invoice (1985)", "Register (1986)"]

  for label in ["Invoice (1985)", "Letter (1974)"] { also_rely_on(tab, label) }
  tab.type("Also relied on", "(")
  expect tab.texts(css("[role=option]")) == ["Register (1986)"]
  tab.type("Also relied on", "")
  tab.press("escape")
  tab.click("Save")
  expect figures(tab) == [30, 30, 9, 0] and titles_at(tab, 3) == ["Catalog"]

  tab.click("Edit")
  expect chips(tab) == ["Letter (1974)", "Invoice (1985)"]
  tab.click("Remove: Invoice (1985)")
  tab.click("Save")
  expect figures(tab) == [30, 30, 20, 0]
  tab.click("Undo")
  expect figures(tab) == [30, 30, 9, 0]
  tab.click("Undo")
  expect figures(tab) == [30, 30, 20, 0] and tab.is_disabled("Undo")
}

test "a link can be added by the keys, without saving the form" {
  tab = open_three_originals()
  open_form_of(tab, "Catalog")
  tab.type("Also relied on", "invo")
  tab.press("down")
  tab.press("enter")
  expect chips(tab) == ["Invoice (1985)"] and tab.is_disabled("Undo")
}

test "claims are copied from all that it relied on, and traced through them all" {
  tab = open_three_originals()
  tab.click(row("List"))
  tab.click("Add a copy")
  tab.click("Remove claim 1")
  for label in ["Invoice (1985)", "Register (1986)"] { also_rely_on(tab, label) }
  tab.click("Copy the claims that it relied on")
  expect [1, 2, 3].map(number => "{tab.value("Owner {number}")} {tab.value("From {number}")}")
    == ["Baron 1950", "Marsh 1975", "Baron 1960"]
  expect tab.texts(css(".lineage"))[..2] == [
    "Repeats a claim from “Letter” and “Register”, and adds no witness.",
    "Repeats a claim from “Invoice”, and adds no witness.",
  ]
  expect not tab.is_visible("Copy the claims that it relied on")
}

test "setting “Relied on” to a source in “Also relied on” makes the two change places" {
  tab = open_three_originals()
  open_form_of(tab, "Catalog")
  also_rely_on(tab, "Invoice (1985)")
  tab.type("Relied on", "Invoice (1985)")
  expect chips(tab) == ["List (1975)"]
  tab.type("Relied on", "Register (1986)")
  expect chips(tab) == ["Invoice (1985)"]
}

test "a link isn't saved if another tab has removed its source meanwhile" {
  (one, other) = (open_three_originals(), open_tab("/"))
  open_form_of(one, "Catalog")
  also_rely_on(one, "Invoice (1985)")
  press_remove(other, "Invoice")
  one.click("Save")
  expect one.texts(css(".problem")) == ["That source is no longer in the outline."]
  one.click("Remove: A source that has been removed")
  expect not one.is_visible(css(".problem"))
  one.click("Save")
  expect not one.is_visible(css(".editor"))
}

fn register_and_letter() -> List<Source> {
  [
    document(1, "1970", [held("Cole", 1940, 1945)], title: "Register"),
    document(2, "1974", [held("Baron", 1950, 1968)], title: "Letter"),
  ]
}

fn begin_sale() -> BrowserTab {
  tab = open_with(register_and_letter())
  type_source(tab, "Sale", "2000", "Baron", "1950", "1968")
  tab.type("Relied on", "Register (1970)")
  tab
}

test "text that wasn't picked keeps the form open, until a source is picked" {
  set_time_limit(120s)
  (tab, text) = (begin_sale(), each("Letter (1974)", "Let", "zzz"))
  tab.type("Also relied on", text)
  if each(false, true) { tab.press("tab") }
  tab.click("Save")
  expect tab.texts(css(".problem"))
    == ["Pick a source from the list under “Also relied on”, or clear the text there."]
  expect ["Title", "Owner 1", "Also relied on"].map(field => tab.value(field))
    == ["Sale", "Baron", text]
  expect tab.is_focused("Also relied on") and tab.is_disabled("Undo")

  also_rely_on(tab, "Letter (1974)")
  expect not tab.is_visible(css(".problem"))
  tab.click("Save")
  expect figures(tab) == [25, 25, 0, 0] and titles_at(tab, 2) == ["Sale"]
}

test "the form saves once text that wasn't picked is cleared, and spaces don't count" {
  tab = begin_sale()
  tab.type("Also relied on", "Let")
  tab.click("Save")
  tab.type("Also relied on", each("", " \u{a0} "))
  tab.click("Save")
  expect figures(tab) == [25, 25, 19, 0] and not tab.is_visible(css(".editor"))
}

test "text that wasn't picked counts as something typed when the page is left" {
  (tab, text) = (open_with(register_and_letter()), each("Let", "  "))
  tab.click("Add a source")
  tab.type("Also relied on", text)
  tab.reload()
  expect tab.browser_messages() == if text == "Let" { ["Leave site?"] } else { [] }
}

type Afterward = escape | enter | come_back | remove_chip | pick | nest_there

test "whatever is done after typing, Save is refused just when the field still shows text" {
  set_time_limit(120s)
  tab = open_three_originals()
  open_form_of(tab, "Catalog")
  also_rely_on(tab, "Invoice (1985)")
  tab.type("Also relied on", "Let")
  match Afterward.all[each(0..Afterward.all.size)] {
    :escape => tab.press("escape")
    :enter => tab.press("enter")
    :come_back => for field in ["Title", "Also relied on"] { tab.click(field) }
    :remove_chip => tab.click("Remove: Invoice (1985)")
    :pick => for key in ["down", "enter"] { tab.press(key) }
    :nest_there => tab.type("Relied on", "Letter (1974)")
  }

  has_text = tab.value("Also relied on") != ""
  tab.click("Save")
  expect tab.is_visible(css(".problem")) == has_text and tab.is_disabled("Undo") == has_text
}

// Sale is under Register and also relied on Letter, whose claim it repeats.
fn edit_linked_sale() -> BrowserTab {
  tab = open_with(
    register_and_letter() + [
      document(3, "1985", [held("Marsh", 1975, 1985)], title: "Invoice"),
      document(4, "2000", [held("Baron", 1950, 1968)], under: 1, also: [2], title: "Sale"),
    ]
  )
  open_form_of(tab, "Sale")
  tab
}

fn step_through(tab: BrowserTab, keys: Str) {
  tab.focus("Relied on")
  for key in keys.split(' ') { tab.press(key) }
}

test "the entries that the arrow keys pass in “Relied on” make no difference" {
  set_time_limit(120s)
  (keys, links) = each(
    ("down down", "Invoice (1985) and Letter (1974)"),
    ("down", "Letter (1974) and Register (1970)"),
    ("down down up up", "Register (1970) and Letter (1974)"),
    ("up down", "Register (1970) and Letter (1974)"),
  )
  tab = edit_linked_sale()
  step_through(tab, keys)
  tab.click("Save")
  expect copy_from_report(tab, "Relied on several") == ["- Sale (2000) relied on {links}"]
  expect figures(tab) == [36, 36, 0, 0]
}

test "what's taken out or added by hand stands, and a passed link is still kept" {
  tab = edit_linked_sale()
  step_through(tab, "down")
  tab.click("Remove: Register (1970)")
  step_through(tab, "down up")
  expect tab.count(css(".chip")) == 0
  step_through(tab, "down")
  also_rely_on(tab, "Register (1970)")
  step_through(tab, "up up down down")
  tab.click("Save")
  expect copy_from_report(tab, "Relied on several")
    == ["- Sale (2000) relied on Invoice (1985) and Register (1970) and Letter (1974)"]
}

test "a source's old parent that's added to “Also relied on” can change places like any other" {
  tab = edit_linked_sale()
  tab.type("Relied on", "Invoice (1985)")
  also_rely_on(tab, "Register (1970)")
  tab.type("Relied on", "Register (1970)")
  expect chips(tab) == ["Letter (1974)", "Invoice (1985)"] and tab.count(css(".chip")) == 2
  tab.click("Save")
  expect tab.texts(css(".source-card > .descent")) == ["Relied on Register and Letter and Invoice"]
  expect figures(tab) == [36, 36, 0, 0]
}

test "a new source's link changes places with what “Relied on” was when it was added" {
  tab = begin_sale()
  also_rely_on(tab, "Letter (1974)")
  step_through(tab, "down")
  tab.click("Save")
  expect copy_from_report(tab, "Relied on several")
    == ["- Sale (2000) relied on Letter (1974) and Register (1970)"]
}
