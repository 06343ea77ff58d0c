import test_tabs { BrowserTab, css, open_tab }
import ../helpers/acting { copy_from_report, press_remove, type_source }
import ../helpers/reading { figures, letter, levels, row, titles_at }
import ../helpers/storing { open_with }
import ../rules/samples { document, held }
import ../rules/source { SourceId, Tenure }

with test_tabs

fn remove_only(tab: BrowserTab, title: Str) {
  press_remove(tab, title)
  tab.click("Remove only this one")
}

const stock_list = "Reiss Gallery stock list"

test "removing a source asks before it takes its copies" {
  tab = open_tab("/")
  press_remove(tab, letter)
  expect tab.is_visible("Remove “{letter}” and its 6 copies?")
  tab.click("Cancel")
  expect tab.count(css(".source")) == 10

  tab.click("Remove")
  tab.click("Remove them")
  expect tab.count(css(".source")) == 3 and not tab.is_visible(css(".source-card"))
  expect figures(tab) == [27, 27, 0, 0]
  tab.click("Undo")
  expect titles_at(tab, 6) == ["Our draft for lot 42"]
}

test "the question says what each button does, and begins at the one that does nothing" {
  tab = open_tab("/")
  press_remove(tab, stock_list)
  expect tab.texts(css("dialog :is(h2, p, button)")) == [
    "Remove “{stock_list}” and its 5 copies?",
    "“Remove them” takes it and all that descend from it.",
    "“Remove only this one” takes it with its claims and its note, and keeps its copies. Those that relied on it will rely on all that it relied on. It's refused if a copy would then pass for a new or independent witness.",
    "Cancel",
    "Remove only this one",
    "Remove them",
  ]
  expect tab.is_focused("Cancel")
  tab.press("escape")
  expect tab.count(css("dialog")) == 0 and tab.is_disabled("Undo") and tab.is_focused("Remove")

  press_remove(tab, letter)
  expect tab.has_text(css("dialog"), "A copy that relied on nothing else becomes an original.")
}

test "the question names each copy that's nested under a source that stays" {
  tab = open_with([
    document(1, "1974", title: "Letter"),
    document(2, "1985", title: "Invoice"),
    document(3, "1986", under: 2, also: [1], title: "Receipt"),
    document(4, "1990", under: 1, also: [3], title: "Catalog"),
    document(5, "1991", under: 1, also: [4], title: "Review"),
    document(6, "2000", under: 4, title: "Sale"),
  ])
  press_remove(tab, "Invoice")
  expect tab.is_visible("Remove “Invoice” and its 4 copies?")
  expect tab.has_text(
    css("dialog"),
    "That includes “Catalog” and “Review”, which are nested elsewhere, and all that's under them.",
  )
}

test "the stock list goes alone, and what it changed is laid to its copies" {
  tab = open_tab("/")
  copies: List<Text> = ["Vases in Private Hands", "Harcourt & Vane sale"]
  remove_only(tab, stock_list)
  expect tab.count(css(".source")) == 9 and titles_at(tab, 2) == copies
  expect figures(tab) == [99, 64, 23, 4]
  expect tab.has_text(css(".leads li", showing: letter), "Repeated by 5 sources.")
  expect tab.texts(css(".trail li"))[1..3] == [
    "1983 Vases in Private Hands probably c. 1950–1968 “said to be” becomes “probably”",
    "1988 Harcourt & Vane sale c. 1945–1968 drops “said to be” adds 1945–1949",
  ]

  tab.press("ctrl+z")
  expect titles_at(tab, 2) == [stock_list] and titles_at(tab, 3) == copies
  expect tab.is_disabled("Undo")
  tab.click("Redo")
  expect tab.count(css(".source")) == 9 and titles_at(tab, 2) == copies
}

test "a letter isn't removed from over two catalogs that would then corroborate each other" {
  baron = held("Baron", 1950, 1968)
  tab = open_with([
    document(1, "1974", [baron], title: "Letter"),
    document(2, "1990", [baron], under: 1, title: "Catalog"),
    document(3, "2000", [baron], under: 1, title: "Sale"),
  ])
  before = tab.stored(:local, "shelf")
  remove_only(tab, "Letter")
  expect tab.has_text(
    css(".toast"),
    "“Letter” can't be removed alone: “Catalog” only repeats its claim about Baron, and would pass for a witness.",
  )
  expect figures(tab) == [19, 19, 0, 0]
  expect tab.stored(:local, "shelf") == before and tab.is_disabled("Undo")
}

test "the one original that two witnesses share isn't removed alone" {
  cole = held("Cole", 1985, 1990)
  tab = open_with([
    document(1, "1942", title: "Photograph"),
    document(2, "1990", [cole], under: 1),
    document(3, "2000", [cole], under: 1),
  ])
  remove_only(tab, "Photograph")
  expect tab.has_text(css(".toast"), "would pass for independent witnesses to Cole.")
  expect figures(tab) == [6, 6, 0, 0] and tab.is_disabled("Undo")
}

test "a catalog that was entered twice can go once it's nested under its twin" {
  baron = held("Baron", 1950, 1968)
  tab = open_with([
    document(1, "1990", [baron], title: "Catalog"),
    document(2, "1990", [baron], title: "Catalog again"),
    document(3, "2000", [baron], under: 2, title: "Sale"),
  ])
  tab.click("Nest it there: Catalog again")
  remove_only(tab, "Catalog again")
  expect titles_at(tab, 1) == ["Catalog"] and titles_at(tab, 2) == ["Sale"]
  expect figures(tab) == [19, 19, 0, 0]
}

fn open_catalog_that_adds_cole() -> BrowserTab {
  baron = held("Baron", 1945, 1968)
  draft = document(4, "2020", [baron], under: 3, is_doubted: true, title: "Draft")
  open_with([
    document(1, "1974", [held("Baron", 1950, 1968)], title: "Letter"),
    document(2, "1990", [baron, held("Cole", 1985, 1990)], under: 1, title: "Catalog"),
    document(3, "2000", [baron], under: 2, title: "Sale"),
    Source { ..draft, note: "Ask the consignor." },
  ])
}

fn expect_only_catalog_gone(tab: BrowserTab) {
  expect levels(tab) == ["Letter", "Sale", "Draft"]
  expect figures(tab) == [24, 19, 0, 0] and tab.texts(css(".lane .owner")) == ["Baron"]
  tab.click(row("Sale"))
  expect tab.texts(css(".source-card li"))
    == ["Baron, 1945–1968 Goes back to Letter adds 1945–1949"]
  tab.click(row("Draft"))
  expect tab.texts(css(".source-card .note")) == ["Ask the consignor."]
  expect tab.texts(css(".doubted .title")) == ["Draft"]
}

test "a lone removal keeps the copies' doubt and their notes, and is saved" {
  tab = open_catalog_that_adds_cole()
  expect figures(tab) == [30, 25, 0, 0]
  press_remove(tab, "Catalog")
  tab.click("Remove them")
  expect tab.texts(css(".source .title")) == ["Letter"]
  tab.click("Undo")

  remove_only(tab, "Catalog")
  expect_only_catalog_gone(tab)
  tab.reload()
  expect_only_catalog_gone(tab)
}

fn both_claims() -> List<Tenure> { [held("Baron", 1950, 1968), held("Marsh", 1975, 1985)] }

fn open_with_letter_and_invoice(others: List<Source>) -> BrowserTab {
  open_with(
    others + [
      document(1, "1974", [both_claims()[0]], title: "Letter"),
      document(2, "1985", [both_claims()[1]], title: "Invoice"),
    ]
  )
}

test "after a lone removal, a copy relies on all that its source did, once each" {
  also: List<SourceId> = if each(false, true) { [1, 2] } else { [] }
  tab = open_with_letter_and_invoice([
    document(3, "1990", both_claims(), under: 1, also: [2], title: "Catalog"),
    document(4, "2000", both_claims(), under: 3, also: also, title: "Sale"),
  ])
  expect figures(tab) == [30, 30, 0, 0]
  remove_only(tab, "Catalog")
  expect figures(tab) == [30, 30, 0, 0]
  expect copy_from_report(tab, "Relied on several")
    == ["- Sale (2000) relied on Letter (1974) and Invoice (1985)"]
}

test "a copy that's nested elsewhere takes over a removed source's links, and stays there" {
  tab = open_with_letter_and_invoice([
    document(3, "1990", both_claims(), under: 1, also: [2], title: "Catalog"),
    document(4, "2000", both_claims(), under: 5, also: [3], title: "Sale"),
    document(5, "1980", title: "Register"),
  ])
  expect figures(tab) == [30, 30, 0, 0]
  remove_only(tab, "Catalog")
  expect tab.texts(css(".source .title")) == ["Letter", "Register", "Sale", "Invoice"]
  expect figures(tab) == [30, 30, 0, 0]
  expect copy_from_report(tab, "Relied on several")
    == ["- Sale (2000) relied on Register (1980) and Letter (1974) and Invoice (1985)"]
}

fn photograph() -> Source {
  document(9, "1942", [held("Caruso", 1940, 1942)], title: "Photograph")
}

test "a removed original's copy goes under the highest that it also relied on" {
  tab = open_with_letter_and_invoice([
    photograph(),
    document(3, "1990", both_claims(), under: 9, also: [2, 1], title: "Catalog"),
  ])
  expect figures(tab) == [33, 33, 0, 0]
  remove_only(tab, "Photograph")
  expect tab.texts(css(".source .title")) == ["Letter", "Catalog", "Invoice"]
  expect figures(tab) == [30, 30, 0, 0]
  expect copy_from_report(tab, "Relied on several")
    == ["- Catalog (1990) relied on Letter (1974) and Invoice (1985)"]
}

test "a removed original's copy that relied on nothing else becomes an original" {
  catalog = document(3, "1990", [held("Cole", 1985, 1990)], under: 9, title: "Catalog")
  tab = open_with([photograph(), catalog])
  expect figures(tab) == [9, 9, 0, 0]
  remove_only(tab, "Photograph")
  expect titles_at(tab, 1) == ["Catalog"] and figures(tab) == [6, 6, 0, 0]
}

// Another tab adds a copy of Catalog, with one claim.
fn add_review_elsewhere(owner: Str, from: Str, to: Str) {
  other = open_tab("/")
  type_source(other, "Review", "2005", owner, from, to)
  other.type("Relied on", "Catalog (1990)")
  other.click("Save")
}

test "a lone removal keeps a copy that another tab adds while the page asks" {
  tab = open_catalog_that_adds_cole()
  press_remove(tab, "Catalog")
  add_review_elsewhere("Baron", "1950", "1968")
  tab.click("Remove only this one")
  expect titles_at(tab, 1) == ["Letter"] and titles_at(tab, 2) == ["Sale", "Review"]
}

test "a lone removal is refused if a copy that another tab has added would pass for a witness" {
  tab = open_catalog_that_adds_cole()
  press_remove(tab, "Catalog")
  add_review_elsewhere("Cole", "1985", "1990")
  tab.click("Remove only this one")
  expect tab.has_text(css(".toast"), "“Review” only repeats its claim about Cole")
  expect titles_at(tab, 2) == ["Catalog"]
}

test "the page says so if another tab has removed the source meanwhile" {
  (tab, other) = (open_catalog_that_adds_cole(), open_tab("/"))
  press_remove(tab, "Catalog")
  press_remove(other, "Catalog")
  other.click(each("Remove them", "Remove only this one"))
  theirs = other.stored(:local, "shelf")
  tab.click("Remove only this one")
  expect tab.has_text(css(".toast"), "That source is no longer in the outline.")
  expect tab.stored(:local, "shelf") == theirs and tab.is_disabled("Undo")
}

test "doubt doesn't get round the refusal of a lone removal, since it can be cleared" {
  set_time_limit(120s)
  baron = held("Baron", 1950, 1968)
  sources = [
    document(1, "1974", [baron], is_doubted: each(false, true), title: "Letter"),
    document(2, "1990", [baron], under: 1, is_doubted: true, title: "Catalog"),
    document(3, "2000", [baron], under: 1, is_doubted: true, title: "Sale"),
  ]
  tab = open_with(sources[..each(3, 2)])
  before = tab.stored(:local, "shelf")
  remove_only(tab, "Letter")
  expect tab.has_text(css(".toast"), "“Catalog” only repeats its claim about Baron")
  expect tab.stored(:local, "shelf") == before and tab.is_disabled("Undo")
}

test "a doubted copy that repeats nothing can become an original, and stays doubted" {
  cole = held("Cole", 1985, 1990)
  tab = open_with([
    photograph(),
    document(3, "1990", [cole], under: 9, is_doubted: true, title: "Catalog"),
  ])
  remove_only(tab, "Photograph")
  expect titles_at(tab, 1) == ["Catalog"] and tab.texts(css(".doubted .title")) == ["Catalog"]
  expect figures(tab) == [6, 0, 0, 0]
}
