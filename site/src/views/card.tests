import test_tabs { css, open_tab }
import ../helpers/acting { copy_from_report }
import ../helpers/reading { figures, letter, row }
import ../helpers/storing { open_with }
import ../rules/samples { document, held }

with test_tabs

test "a source's card says where it got each claim" {
  tab = open_tab("/")
  tab.click(row("Gods and Water exhibition"))
  expect tab.texts(css(".source-card > .descent")) == ["Relied on Harcourt & Vane sale"]
  expect tab.texts(css(".source-card li")) == [
    "Baron von Aldenhoven, 1932–1968 Goes back to {letter} drops “circa” adds 1932–1944",
    "Reiss Gallery, 1968–1974 Goes back to {letter}",
    "Ashby Collection, 1974–1988 Goes back to Harcourt & Vane sale adds 1974–1980",
  ]

  tab.click(css(".source-card > .descent button"))
  expect tab.texts(css(".source-card h2")) == ["Harcourt & Vane sale"]
  tab.press("escape")
  expect not tab.is_visible(css(".source-card"))
}

test "the card and the report name all that a source relied on, with its parent first" {
  baron = held("Baron", 1950, 1968)
  tab = open_with([
    document(1, "1974", [baron], title: "Letter"),
    document(2, "1988", [baron], under: 1, title: "List"),
    document(3, "1980", [baron], title: "Register"),
    document(4, "1985", title: "Invoice"),
    document(5, "1990", [baron], under: 4, also: [3, 2, 4, 3], title: "Catalog"),
  ])
  expect copy_from_report(tab, "Relied on several")
    == ["- Catalog (1990) relied on Invoice (1985) and List (1988) and Register (1980)"]
  tab.click(row("Catalog"))
  expect tab.texts(css(".source-card > .descent")) == ["Relied on Invoice and List and Register"]
  expect tab.texts(css(".source-card li")) == ["Baron, 1950–1968 Goes back to Letter and Register"]
  tab.click(css(".source-card > .descent button", text: "Register"))
  expect tab.texts(css(".source-card h2")) == ["Register"]
}

test "a source can be doubted from its card, and that can be undone and redone" {
  tab = open_tab("/")
  expect tab.is_disabled("Undo")
  tab.click(css(".leads button", text: letter))
  tab.click("Doubt it")
  expect figures(tab) == [99, 43, 23, 0] and tab.is_visible("Stop doubting")
  tab.press("ctrl+z")
  expect figures(tab) == [99, 64, 23, 4] and tab.is_disabled("Undo")
  tab.click("Redo")
  expect figures(tab) == [99, 43, 23, 0]
}
