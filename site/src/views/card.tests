import test_tabs { css, open_tab }
import ../helpers/acting { add_original, copy_from_report, press_remove, start_object }
import ../helpers/reading { figures, letter, row, titles_at }
import ../helpers/storing { open_with }
import ../rules/samples { document, held }

with test_tabs

test "a source's card says where it got each claim" {
  tab = open_tab("/")
  tab.click(row("Gods and Water exhibition"))
  expect tab.texts(css(".source-card > .descent")) == ["Relied on Harcourt & Vane sale"]
  expect tab.texts(css(".source-card li")) == [
    "Baron von Aldenhoven, 1932–1968 Goes back to {letter} drops “circa” adds 1932–1944",
    "Reiss Gallery, 1968–1974 Goes back to {letter}",
    "Ashby Collection, 1974–1988 Goes back to Harcourt & Vane sale adds 1974–1980",
  ]

  tab.click(css(".source-card > .descent button"))
  expect tab.texts(css(".source-card h2")) == ["Harcourt & Vane sale"]
  tab.press("escape")
  expect not tab.is_visible(css(".source-card"))
}

test "the card and the report name all that a source relied on, with its parent first" {
  baron = held("Baron", 1950, 1968)
  tab = open_with([
    document(1, "1974", [baron], title: "Letter"),
    document(2, "1988", [baron], under: 1, title: "List"),
    document(3, "1980", [baron], title: "Register"),
    document(4, "1985", title: "Invoice"),
    document(5, "1990", [baron], under: 4, also: [3, 2, 4, 3], title: "Catalog"),
  ])
  expect copy_from_report(tab, "Relied on several")
    == ["- Catalog (1990) relied on Invoice (1985) and List (1988) and Register (1980)"]
  tab.click(row("Catalog"))
  expect tab.texts(css(".source-card > .descent")) == ["Relied on Invoice and List and Register"]
  expect tab.texts(css(".source-card li")) == ["Baron, 1950–1968 Goes back to Letter and Register"]
  tab.click(css(".source-card > .descent button", text: "Register"))
  expect tab.texts(css(".source-card h2")) == ["Register"]
}

test "a source can be doubted from its card, and that can be undone and redone" {
  tab = open_tab("/")
  expect tab.is_disabled("Undo")
  tab.click(css(".leads button", text: letter))
  tab.click("Doubt it")
  expect figures(tab) == [99, 43, 23, 0] and tab.is_visible("Stop doubting")
  tab.press("ctrl+z")
  expect figures(tab) == [99, 64, 23, 4] and tab.is_disabled("Undo")
  tab.click("Redo")
  expect figures(tab) == [99, 43, 23, 0]
}

test "removing a source asks before it takes its copies" {
  tab = open_tab("/")
  press_remove(tab, letter)
  expect tab.is_visible("Remove “{letter}” and its 6 copies?")
  tab.click("Cancel")
  expect tab.count(css(".source")) == 10

  tab.click("Remove")
  tab.click("Remove them")
  expect tab.count(css(".source")) == 3 and not tab.is_visible(css(".source-card"))
  expect figures(tab) == [27, 27, 0, 0]
  tab.click("Undo")
  expect titles_at(tab, 6) == ["Our draft for lot 42"]
}

test "the question names each copy that's nested under a source that stays" {
  tab = open_with([
    document(1, "1974", title: "Letter"),
    document(2, "1985", title: "Invoice"),
    document(3, "1986", under: 2, also: [1], title: "Receipt"),
    document(4, "1990", under: 1, also: [3], title: "Catalog"),
    document(5, "1991", under: 1, also: [4], title: "Review"),
    document(6, "2000", under: 4, title: "Sale"),
  ])
  press_remove(tab, "Invoice")
  expect tab.is_visible("Remove “Invoice” and its 4 copies?")
  expect tab.has_text(
    css("dialog"),
    "That includes “Catalog” and “Review”, which are nested elsewhere, and all that's under them.",
  )
}

test "two tabs keep each other's changes, and Undo can't erase the other's" {
  (one, other) = (open_tab("/"), open_tab("/"))
  one.click("Doubt {letter}")
  other.click("Doubt Our draft for lot 42")
  expect figures(one) == [99, 28, 23, 0] and figures(other) == [99, 28, 23, 0]
  expect one.is_disabled("Undo")
  other.click("Undo")
  expect figures(one) == [99, 43, 23, 0]
}

test "the last 100 changes can be undone, and no more" {
  set_time_limit(120s)
  tab = open_tab("/")
  start_object(tab, "Vase")
  add_original(tab, "Letter", "1974", "Baron", "1950", "1968")
  for _ in 0..101 { tab.click("Doubt Letter") }
  for _ in 0..100 { tab.click("Undo") }
  expect tab.is_disabled("Undo") and figures(tab) == [19, 0, 0, 0]
  tab.click(row("Letter"))
  tab.press("ctrl+shift+z")
  expect figures(tab) == [19, 19, 0, 0]
}
