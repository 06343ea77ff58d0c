import test_tabs { BrowserTab, css, open_tab, role }
import ../helpers/acting { open_form_of, press_remove }
import ../helpers/reading { figures, letter, row, strip, titles_at }
import ../helpers/storing { open_with }
import ../rules/samples { chain, document, held }

with test_tabs

fn start_invoice(tab: BrowserTab) {
  tab.click("Add a source")
  tab.type("Title", "Shipping invoice")
  tab.type("Date", "1993-05")
  tab.type("Owner 1", "Freeport depot")
  tab.type("From 1", "1990")
  tab.type("To 1", "1993")
}

test "a new original fills part of a gap" {
  tab = open_tab("/")
  start_invoice(tab)
  tab.type("Kind", "Invoice")
  tab.click("Circa 1")
  tab.type("Wording 1", "probably")
  tab.click("Add a claim")
  expect tab.is_focused("Owner 2")
  tab.click("Save")
  expect figures(tab) == [103, 68, 23, 4]
  expect strip(tab)[6..9] == ["1989: No source", "1990–1993: One witness", "1994–1995: No source"]
  expect tab.texts(css(".source-card :is(.kind, li)"))
    == ["Invoice · May 1993", "Freeport depot, probably c. 1990–1993 starts here"]
}

test "one more copy adds no witness, however it stretches the claim" {
  tab = open_tab("/")
  tab.click(row("Vases in Private Hands"))
  tab.click("Add a copy")
  expect tab.value("Owner 1") == "Baron von Aldenhoven" and tab.value("From 1") == "1950"
  expect tab.texts(css(".lineage")) == ["Repeats a claim from “{letter}”, and adds no witness."]
  tab.type("Title", "A blog")
  tab.type("Date", "2020")
  tab.type("From 1", "1900")
  tab.click("Save")
  expect titles_at(tab, 4) == ["A blog", "Gods and Water exhibition"]
  expect figures(tab) == [120, 64, 23, 4]
}

test "an owner is picked from those already named, and claims are copied from the source relied on" {
  tab = open_tab("/")
  tab.click("Add a source")
  tab.type("Owner 1", "alden")
  tab.click(role(:option, "Baron von Aldenhoven"))
  expect tab.texts(css(".lineage")) == ["This claim starts here."]
  tab.type("Relied on", "{letter} (1974)")
  tab.click("Copy the claims that it relied on")
  expect [tab.value("Owner 1"), tab.value("Owner 2")] == ["Baron von Aldenhoven", "Reiss Gallery"]
  tab.click("Remove claim 1")
  expect tab.value("Owner 1") == "Reiss Gallery" and tab.count(css(".claim")) == 1
}

test "a mistake is explained at its field, and nothing that was typed is lost" {
  tab = open_tab("/")
  start_invoice(tab)
  tab.type("To 1", "1995")
  tab.click("Save")
  expect tab.texts(css(".problem")) == ["A source from 1993 can't speak for 1995."]
    and tab.is_focused("To 1")
  tab.type("To 1", "1993")
  expect not tab.is_visible(css(".problem"))

  tab.type("Relied on", "Lindqvist accession register (2010)")
  tab.click("Save")
  expect tab.texts(css(".problem")) == [
    "“Shipping invoice” (May 1993) can't descend from “Lindqvist accession register” (2010), which is later.",
  ]
  expect tab.value("Owner 1") == "Freeport depot" and figures(tab) == [99, 64, 23, 4]
}

test "Save names one mistake at a time, from the top of the form down" {
  tab = open_with(chain())
  tab.click("Add a source")
  for (field, text) in [("Also relied on", "zzz"), ("Owner 1", "Baron"), ("From 1", "50")] {
    tab.type(field, text)
  }

  for (problem, field, mended) in [
    ("Give the source a title.", "Title", "Review"),
    ("Write the date as 1974, 1974-03 or 1974-03-12.", "Date", "2020"),
    (
      "Pick a source from the list under “Also relied on”, or clear the text there.",
      "Also relied on",
      "",
    ),
    ("Write a year with four digits.", "From 1", "1950"),
  ] {
    tab.click("Save")
    expect tab.texts(css(".problem")) == [problem]
    tab.type(field, mended)
  }
}

test "a source can't be redated to after its copies, and isn't offered them to rely on" {
  tab = open_tab("/")
  open_form_of(tab, letter)
  expect tab.count(css("#relied-on option")) == 4
  tab.type("Date", "1980")
  tab.click("Save")
  expect tab.texts(css(".problem"))
    == ["“Reiss Gallery stock list” (1975) can't descend from “{letter}” (1980), which is later."]
}

test "editing a doubted source leaves it doubted" {
  tab = open_tab("/")
  tab.click(row(letter))
  tab.click("Doubt it")
  tab.click("Edit")
  tab.type("Title", "The letter")
  tab.press("enter")
  expect titles_at(tab, 1).has("The letter") and tab.count(css(".source")) == 10
  expect figures(tab) == [99, 43, 23, 0]
}

test "Escape asks before it discards a half-filled form" {
  tab = open_tab("/")
  tab.click("Add a source")
  tab.press("escape")
  expect not tab.is_visible(css(".editor"))

  start_invoice(tab)
  tab.press("escape")
  tab.click("Keep editing")
  expect tab.value("Title") == "Shipping invoice"
  tab.click("Cancel")
  tab.click("Discard")
  tab.click("Add a source")
  expect tab.value("Title") == "" and tab.count(css(".source")) == 10
}

test "a copy isn't saved if another tab has removed its source meanwhile" {
  (one, other) = (open_tab("/"), open_tab("/"))
  one.click(row("Vases in Private Hands"))
  one.click("Add a copy")
  one.type("Title", "A blog")
  one.type("Date", "2020")
  press_remove(other, "Vases in Private Hands")
  one.click("Save")
  expect one.texts(css(".problem")) == ["That source is no longer in the outline."]
  expect one.is_visible(css(".editor")) and one.count(css(".source")) == 9
}

test "the browser asks before a reload loses a half-filled form" {
  tab = open_tab("/")
  start_invoice(tab)
  tab.reload()
  expect tab.browser_messages() == ["Leave site?"]
}

const text_fields = ".editor :is(input:not([type=checkbox]), textarea)"

// Opens a source's form, and goes by Tab to one of the fields that take text.
fn go_to_field(tab: BrowserTab, number: Int) -> Text {
  tab.click(css("[aria-level='2'] .title"))
  tab.click("Edit")
  focused = css("{text_fields}:focus")
  for _ in 0..number {
    tab.press("tab")
    while tab.count(focused) == 0 { tab.press("tab") }
  }

  focused
}

test "text in any field is saved or refused with a reason, and isn't lost by a reload unasked" {
  set_time_limit(120s)
  tab = open_with([
    document(1, "1940"),
    document(2, "1945", title: "Letter of 1960"),
    document(3, "1990", [held("Baron", 1950, 1968)], under: 1),
  ])
  open_form_of(tab, "Source 3")
  fields = tab.count(css(text_fields))
  tab.click("Cancel")

  // A year is something that any of them might be given.
  number = each(0..fields)
  tab.type(go_to_field(tab, number), "1960")
  tab.reload()
  expect tab.browser_messages() == ["Leave site?"]

  tab.type(go_to_field(tab, number), "1960")
  tab.click("Save")
  if not tab.is_visible(css(".problem")) { expect tab.value(go_to_field(tab, number)) == "1960" }
}
