import test_tabs { css, open_tab }
import ../helpers/reading { figures, letter, row, strip, titles_at }
import ../helpers/storing { open_with }
import ../rules/samples { document }

with test_tabs

test "each source is under the one it relied on, with its claims" {
  tab = open_tab("/")
  expect titles_at(tab, 1) == [
    "Restorer's daybook, Naples",
    letter,
    "Lindqvist accession register",
    "Online collectors' database",
  ]
  expect titles_at(tab, 3) == ["Vases in Private Hands", "Harcourt & Vane sale"]
  expect tab.texts(css("[aria-level='3'] .telling")) == [
    "Baron von Aldenhoven, probably c. 1950–1968: repeated",
    "Baron von Aldenhoven, c. 1945–1968: repeated",
    "Reiss Gallery, 1968–1974: repeated",
    "Ashby Collection, 1981–1988: starts here",
  ]
}

test "doubting the letter takes its years from all six catalogs, and leaves what they knew themselves" {
  tab = open_tab("/")
  tab.click("Doubt {letter}")
  expect figures(tab) == [99, 43, 23, 0]
  expect strip(tab)[..5] == [
    "1921–1962: Only in doubted sources",
    "1963–1966: One witness",
    "1967–1973: Only in doubted sources",
    "1974–1980: Only in retellings",
    "1981–1988: Two or more witnesses",
  ]

  tab.reload()
  expect figures(tab) == [99, 43, 23, 0]
  tab.click("Doubt {letter}")
  expect figures(tab) == [99, 64, 23, 4]
}

test "doubting a mere copy takes no support away" {
  tab = open_tab("/")
  tab.click("Doubt Gods and Water exhibition")
  expect figures(tab) == [99, 64, 23, 4]
  expect strip(tab)[..3] == [
    "1921–1944: Only in doubted sources",
    "1945–1949: Only in retellings",
    "1950–1962: One witness",
  ]
}

test "a claim is drawn under the same years of the timeline, at any depth" {
  tab = open_tab("/")
  tab.resize(each(1360, 390), 1600)
  run = tab.bounding_box(css(".whole .run", text: "2011–2026: One witness"))
  bar = tab.bounding_box(css(".telling", showing: "Geneva collector"))
  expect (run.x - bar.x).abs() < 1.0 and (run.width - bar.width).abs() < 1.0

  // The axis has the 106 years from 1921 to 2026.
  track = tab.bounding_box(css(".whole .track"))
  expect (run.x - track.x - track.width * 90.0 / 106.0).abs() < 1.0
  expect (run.width - track.width * 16.0 / 106.0).abs() < 1.0

  added = tab.bounding_boxes(css("[aria-level='6'] .stretch"))[0]
  expect (added.x - track.x).abs() < 1.0 and (added.width - track.width * 29.0 / 106.0).abs() < 1.0
}

test "a claim that passed through a doubted source is drawn as doubted" {
  tab = open_tab("/")
  tab.click("Doubt Reiss Gallery stock list")
  expect tab.texts(css("[aria-level='3'] .telling.is-doubted")) == [
    "Baron von Aldenhoven, probably c. 1950–1968: repeated, in doubt",
    "Baron von Aldenhoven, c. 1945–1968: repeated, in doubt",
    "Reiss Gallery, 1968–1974: repeated, in doubt",
  ]
  expect tab.texts(css("[aria-level='3'] .telling.first"))
    == ["Ashby Collection, 1981–1988: starts here"]
}

test "a row says that its source also relied on others, and selecting it marks theirs" {
  tab = open_with([
    document(1, "1974", title: "Letter"),
    document(2, "1985", title: "Invoice"),
    document(3, "1986", title: "Register"),
    document(4, "1990", under: 1, also: [3, 2], title: "Catalog"),
    document(5, "2000", under: 4, also: [1], title: "Sale"),
  ])
  expect tab.texts(css(".source .also")) == ["also relied on 2 others", "also relied on 1 other"]
  expect tab.count(css(".marked")) == 0

  tab.click(row("Catalog"))
  expect tab.texts(css(".marked .title")) == ["Invoice", "Register"]
  tab.click(row("Sale"))
  expect tab.texts(css(".marked .title")) == ["Letter"]
  tab.click("Close")
  expect tab.count(css(".marked")) == 0
}

test "a row that's too deep to indent says what it's under" {
  var sources = [document(1, "1971", title: "S1")].list()
  for id in 2..=7 {
    sources.push(document(id, "{1970 + id}", under: id - 1, title: "S{id}"))
  }

  tab = open_with(sources + [document(8, "1978", under: 6, also: [2], title: "S8")])
  tab.resize(1360, 1000)
  expect tab.texts(css(".source .words"))[4..]
    == ["S5", "S6 under S5", "S7 under S6", "S8 under S6 also relied on 1 other"]

  tab.drag(row("S7"), row("S4"))
  expect tab.texts(css(".source .words"))[5..]
    == ["S6 under S5", "S8 under S6 also relied on 1 other", "S7"]
}
