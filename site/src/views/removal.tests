import test_tabs { BrowserTab, css, open_tab }
import ../reading { figures, letter, open_with, row, titles_at }
import ../rules/samples { document, held }

with test_tabs

fn ask_about(tab: BrowserTab, title: Str) {
  tab.click(row(title))
  tab.click("Remove")
}

fn remove_only(tab: BrowserTab, title: Str) {
  ask_about(tab, title)
  tab.click("Remove only this one")
}

const stock_list = "Reiss Gallery stock list"

test "the question says what each button does, and begins at the one that does nothing" {
  tab = open_tab("/")
  ask_about(tab, stock_list)
  expect tab.texts(css("dialog :is(h2, p, button)")) == [
    "Remove “{stock_list}” and its 5 copies?",
    "“Remove them” takes it and all that descend from it.",
    "“Remove only this one” takes it with its claims and its note, and keeps its copies. Those that relied on it will rely on all that it relied on. It's refused if a copy would then pass for a new or independent witness.",
    "Cancel",
    "Remove only this one",
    "Remove them",
  ]
  expect tab.is_focused("Cancel")
  tab.press("escape")
  expect tab.count(css("dialog")) == 0 and tab.is_disabled("Undo") and tab.is_focused("Remove")

  ask_about(tab, letter)
  expect tab.has_text(css("dialog"), "A copy that relied on nothing else becomes an original.")
}

test "the stock list goes alone, and what it changed is laid to its copies" {
  tab = open_tab("/")
  copies: List<Text> = ["Vases in Private Hands", "Harcourt & Vane sale"]
  remove_only(tab, stock_list)
  expect tab.count(css(".source")) == 9 and titles_at(tab, 2) == copies
  expect figures(tab) == [99, 64, 23, 4]
  expect tab.has_text(css(".leads li", showing: letter), "Repeated by 5 sources.")
  expect tab.texts(css(".trail li"))[1..3] == [
    "1983 Vases in Private Hands probably c. 1950–1968 “said to be” becomes “probably”",
    "1988 Harcourt & Vane sale c. 1945–1968 drops “said to be” adds 1945–1949",
  ]

  tab.press("ctrl+z")
  expect titles_at(tab, 2) == [stock_list] and titles_at(tab, 3) == copies
  expect tab.is_disabled("Undo")
  tab.click("Redo")
  expect tab.count(css(".source")) == 9 and titles_at(tab, 2) == copies
}

test "a letter isn't removed from over two catalogs that would then corroborate each other" {
  baron = held("Baron", 1950, 1968)
  tab = open_with([
    document(1, "1974", [baron], title: "Letter"),
    document(2, "1990", [baron], under: 1, title: "Catalog"),
    document(3, "2000", [baron], under: 1, title: "Sale"),
  ])
  before = tab.stored(:local, "shelf")
  remove_only(tab, "Letter")
  expect tab.has_text(
    css(".toast"),
    "“Letter” can't be removed alone: “Catalog” only repeats its claim about Baron, and would pass for a witness.",
  )
  expect figures(tab) == [19, 19, 0, 0]
  expect tab.stored(:local, "shelf") == before and tab.is_disabled("Undo")
}

test "nor is the one original that two witnesses share" {
  cole = held("Cole", 1985, 1990)
  tab = open_with([
    document(1, "1942", title: "Photograph"),
    document(2, "1990", [cole], under: 1),
    document(3, "2000", [cole], under: 1),
  ])
  remove_only(tab, "Photograph")
  expect tab.has_text(css(".toast"), "would pass for independent witnesses to Cole.")
  expect figures(tab) == [6, 6, 0, 0] and tab.is_disabled("Undo")
}

test "a catalog that was entered twice can go once it's nested under its twin" {
  baron = held("Baron", 1950, 1968)
  tab = open_with([
    document(1, "1990", [baron], title: "Catalog"),
    document(2, "1990", [baron], title: "Catalog again"),
    document(3, "2000", [baron], under: 2, title: "Sale"),
  ])
  tab.click("Nest it there: Catalog again")
  remove_only(tab, "Catalog again")
  expect titles_at(tab, 1) == ["Catalog"] and titles_at(tab, 2) == ["Sale"]
  expect figures(tab) == [19, 19, 0, 0]
}
