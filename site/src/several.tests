// A source that relied on several others, from end to end.
import test_tabs { BrowserTab, css, open_tab }
import ./helpers/acting { also_rely_on, copy_from_report, open_file, open_form_of, press_remove }
import ./helpers/reading { figures, row, strip, titles_at }
import ./helpers/storing { open_with }
import ./rules/dates { Year }
import ./rules/samples { document, held }
import ./rules/source { Source, SourceId, Tenure }

with test_tabs

// Catalog is under Letter, and has Invoice's owner too.
fn with_invoice(also: List<SourceId>) -> List<Source> {
  (baron, marsh) = (held("Baron", 1950, 1968), held("Marsh", 1975, 1985))
  claims: List<Tenure> = [baron, marsh, held("Cole", 1985, 1990)]
  [
    document(1, "1974", [baron], title: "Letter"),
    document(2, "1985", [marsh], title: "Invoice"),
    document(3, "1990", claims, under: 1, also: also, title: "Catalog"),
  ]
}

fn tally_of(tab: BrowserTab, owner: Str) -> Text {
  at = tab.texts(css(".trail h3")).find(owner) else panic("nobody has that name")
  tab.texts(css(".tally"))[at]
}

fn link(tab: BrowserTab, title: Str, labels: [Str]) {
  open_form_of(tab, title)
  for label in labels { also_rely_on(tab, label) }
  tab.click("Save")
}

fn expect_invoice_linked(tab: BrowserTab) {
  expect figures(tab) == [35, 35, 0, 0] and not tab.is_visible(css(".lookalikes"))
  expect tab.texts(css(".leads li"))
    .has("Invoice It alone supports 10 years. Repeated by 1 source.")
  expect copy_from_report(tab, "Relied on several")
    == ["- Catalog (1990) relied on Letter (1974) and Invoice (1985)"]
}

test "what a catalog took from an invoice stops passing for fresh testimony" {
  tab = open_with(with_invoice([]))
  tab.resize(1360, 1000)
  expect figures(tab) == [35, 35, 11, 0] and copy_from_report(tab, "Relied on several") is none
  expect tab.texts(css(".lookalikes p")) == ["Catalog has the very dates of Invoice"]
  tab.click("It relied on that too: Catalog")
  expect_invoice_linked(tab)
  tab.reload()
  expect_invoice_linked(tab)

  tab.click("Download this object")
  other = open_tab("/", browser: "colleague")
  open_file(other, tab.downloads()[0].body)
  expect_invoice_linked(other)

  tab.drag(row("Catalog"), row("Invoice"))
  expect tab.texts(css(".source .title")) == ["Letter", "Invoice", "Catalog"]
  expect copy_from_report(tab, "Relied on several")
    == ["- Catalog (1990) relied on Invoice (1985) and Letter (1974)"]
  expect figures(tab) == [35, 35, 0, 0]
  tab.click("Doubt Invoice")
  expect figures(tab) == [35, 25, 0, 0] and strip(tab).has("1975–1984: Only in doubted sources")
}

fn with_register(catalog_from: Year) -> List<Source> {
  [
    document(1, "1974", [held("Baron", 1950, 1968, wording: :rumored)], title: "Letter"),
    document(2, "1980", [held("Baron", 1960, 1968)], title: "Register"),
    document(3, "1990", [held("Baron", catalog_from, 1968)], under: 1, also: [2], title: "Catalog"),
  ]
}

test "a claim from two originals is followed under both" {
  tab = open_with(with_register(1945))
  expect figures(tab) == [24, 19, 9, 0]
  expect tally_of(tab, "Baron") == "3 sources, 2 independent witnesses"
  retold = "1990 Catalog 1945–1968 drops “said to be” adds 1945–1949"
  expect tab.texts(css(".trail li")) == [
    "1974 Letter said to be 1950–1968 first appears",
    retold,
    "1980 Register 1960–1968 told afresh",
    retold,
  ]
}

test "no change is noted in a claim that one of its sources was as sure of" {
  tab = open_with(with_register(1960))
  plain = "Repeated, no more confidently, by 1 other source"
  expect tab.texts(css(".trail li:not(.first)")) == [plain, plain]
}

test "a claim from two sources is in doubt only once both are" {
  daybook = document(4, "1958", [held("Caruso", 1952, 1956)], title: "Daybook")
  tab = open_with(with_register(1945) + [daybook])
  tab.click("Doubt Letter")
  claim_bar = css("[aria-level='2'] .telling")
  expect tab.texts(claim_bar) == ["Baron, 1945–1968: repeated"] and figures(tab) == [24, 14, 0, 0]
  expect strip(tab).filter(run => run.ends_with("retellings"))
    == ["1945–1951: Only in retellings", "1957–1959: Only in retellings"]
  expect copy_from_report(tab, "Contradictions")
    == ["- 1952–1956: Caruso in Daybook (1958), but Baron in Catalog (1990)"]

  tab.click("Doubt Register")
  expect tab.texts(claim_bar) == ["Baron, 1945–1968: repeated, in doubt"]
  expect figures(tab) == [24, 5, 0, 0] and tab.count(css(".contradictions li")) == 0
}

test "a tally is the most witnesses of which no two share an original" {
  cole: List<Tenure> = [held("Cole", 1980, 1990)]
  tab = open_with([
    document(1, "1970", title: "A"),
    document(2, "1971", title: "B"),
    document(3, "1972", title: "C"),
    document(4, "1990", cole, under: 1, title: "P"),
    document(5, "1991", cole, under: 2, title: "Q"),
    document(6, "1992", cole, under: 3, title: "R"),
  ])
  tab.resize(1360, 1000)
  expect tally_of(tab, "Cole") == "3 sources, 3 independent witnesses"
  link(tab, "R", ["A (1970)", "B (1971)"])
  expect tally_of(tab, "Cole") == "3 sources, 2 independent witnesses"
  expect figures(tab) == [11, 11, 11, 0]

  together = "Together they alone support 11 years for Cole, as one witness."
  tab.click("Doubt Q")
  expect tally_of(tab, "Cole") == "3 sources, 1 independent witness"
  expect tab.texts(css(".leads li")) == ["P and R {together}"]

  tab.click("Doubt Q")
  link(tab, "P", ["B (1971)"])
  link(tab, "Q", ["C (1972)"])
  open_form_of(tab, "R")
  tab.click("Remove: B (1971)")
  tab.click("Save")
  expect tally_of(tab, "Cole") == "3 sources, 1 independent witness"
  expect figures(tab) == [11, 11, 0, 0]
  expect tab.texts(css(".leads li")) == ["P and Q and R {together}"]
}

fn open_for_refusals() -> BrowserTab {
  tab = open_with(
    with_invoice([2]) + [
      document(4, "2000", title: "Sale"),
      document(5, "1974", title: "X"),
      document(6, "1974", title: "Y"),
      document(7, "1974", under: 5, also: [6], title: "Z"),
      document(8, "1974-05", title: "Memo"),
      document(9, "1974", under: 8, title: "Note"),
      document(10, "1974-03", under: 1, title: "Card"),
    ]
  )
  tab.resize(1360, 1400)
  tab
}

const not_an_original = "“Catalog” can't be an original while it also relies on another source. Empty its “Also relied on” first, or nest it under one of those."

fn expect_refused(tab: BrowserTab, reason: Str) {
  tab.click("Save")
  expect tab.texts(css(".problem")) == [reason]
  tab.click("Cancel")
  tab.click("Discard")
}

test "a form that would break the order of descent is refused, and changes nothing" {
  tab = open_for_refusals()
  before = tab.stored(:local, "shelf")
  open_form_of(tab, "Invoice")
  tab.type("Date", "1991")
  expect_refused(tab, "“Catalog” (1990) can't descend from “Invoice” (1991), which is later.")

  open_form_of(tab, "Catalog")
  tab.type("Relied on", "Nothing here: it's an original")
  expect_refused(tab, not_an_original)

  open_form_of(tab, "Catalog")
  also_rely_on(tab, "Sale (2000)")
  expect_refused(tab, "“Catalog” (1990) can't descend from “Sale” (2000), which is later.")

  open_form_of(tab, "Card")
  also_rely_on(tab, "Note (1974)")
  expect_refused(tab, "“Card” (Mar 1974) can't descend from “Memo” (May 1974), which is later.")
  expect tab.stored(:local, "shelf") == before and tab.is_disabled("Undo")
}

test "a move under a source's own copy, or one that makes an original with links, is refused" {
  tab = open_for_refusals()
  tab.drag(row("Y"), row("Z"))
  expect tab.has_text(css(".toast"), "can't descend from itself or from one of its own copies")
  tab.click("Dismiss")

  tab.click(row("Catalog"))
  tab.press("alt+shift+left")
  expect tab.has_text(css(".toast"), not_an_original) and tab.is_disabled("Undo")
}

test "a file isn't opened if one of its links breaks the order of descent" {
  tab = open_tab("/")
  letter = `{"id": 1, "title": "Letter", "date": "1974"}`
  memo = `{"id": 2, "title": "Memo", "date": "1974-05"}`
  note = `{"id": 3, "title": "Note", "date": "1974", "relied_on": 2}`
  inner = `{"id": 5, "title": "Inner", "date": "1974", "relied_on": 4}`
  for (fields, opens) in [
    (`"date": "1974-03", "relied_on": 1, "also_relied_on": [2]`, false),
    (`"date": "1974-03", "relied_on": 1, "also_relied_on": [3]`, false),
    (`"date": "1974", "also_relied_on": [1]`, false),
    (`"date": "1974", "relied_on": 1, "also_relied_on": [4]`, false),
    (`"date": "1974", "relied_on": 1, "also_relied_on": [5]`, false),
    (`"date": "1974", "relied_on": 1, "also_relied_on": [9]`, false),
    (`"date": "1974", "relied_on": 1, "also_relied_on": [3]`, true),
  ] {
    sources = [letter, memo, note, inner, `{"id": 4, "title": "Copy", ` + fields + "}"].join(", ")
    open_file(tab, (`{"id": 1, "title": "Vase", "sources": [` + sources + "]}").bytes)
    expect tab.is_enabled("Undo") == opens
    if not opens {
      expect tab.has_text(css(".toast"), "its sources break the rules")
      tab.click("Dismiss")
    }
  }
}

test "removing a source takes a copy that's nested elsewhere, unless the link is taken out first" {
  tab = open_with(with_invoice([2]) + [document(4, "2000", under: 3, title: "Sale")])
  titles = css(".source .title")
  press_remove(tab, "Invoice")
  expect tab.is_visible("Remove “Invoice” and its 2 copies?")
  expect tab.has_text(css("dialog"), "That includes “Catalog”, which is nested elsewhere")
  tab.click("Remove them")
  expect tab.texts(titles) == ["Letter"]
  tab.click("Undo")
  expect tab.texts(titles) == ["Letter", "Catalog", "Sale", "Invoice"]

  open_form_of(tab, "Catalog")
  tab.click("Remove: Invoice (1985)")
  tab.click("Save")
  press_remove(tab, "Invoice")
  expect tab.texts(titles) == ["Letter", "Catalog", "Sale"]
}

test "the example's spring sale no longer corroborates the register once it relied on it" {
  tab = open_tab("/")
  expect figures(tab) == [99, 64, 23, 4]
  link(tab, "Marlowe's spring sale", ["Lindqvist accession register (2010)"])
  expect figures(tab) == [99, 64, 8, 4]
  expect tally_of(tab, "Lindqvist Foundation") == "3 sources, 1 independent witness"
  expect tab.texts(css(".source-card li")).last()
    == "Lindqvist Foundation, 1996–2011 Goes back to Lindqvist accession register adds 2011"
  expect tab.texts(css(".leads li"))
    .has("Lindqvist accession register It alone supports 15 years. Repeated by 2 sources.")
  tab.click("Doubt Lindqvist accession register")
  expect figures(tab) == [99, 49, 8, 4]
}

// The last has 2^38 routes to the first, so this ends only if nothing follows them one by one.
test "forty sources that each relied on all before them are one witness, and fit the page" {
  tab = open_with(
    List.filled_by(
      40,
      id => document(
        id,
        "{1971 + id}",
        [held("Baron", 1950, 1968)],
        under: if id == 0 { none } else { id - 1 },
        also: List.filled_by(max(id - 1, 0), earlier => earlier),
        title: "Auction catalog {id + 1}",
      ),
    )
  )
  width = each(1360, 390)
  tab.resize(width, 3600)
  expect figures(tab) == [19, 19, 0, 0]
  expect tally_of(tab, "Baron") == "40 sources, 1 independent witness"
  expect tab.texts(css(".leads p")) == ["It alone supports 19 years. Repeated by 39 sources."]
  tab.click("Doubt Auction catalog 1")
  expect figures(tab) == [19, 0, 0, 0]

  expect titles_at(tab, 40) == ["Auction catalog 40"]
  expect not tab.overflows_horizontally(css("[aria-level='40'] :is(.title, .also)"))
  tab.click(row("Auction catalog 40"))
  expect tab.count(css(".source-card > .descent button")) == 39
  expect not tab.overflows_horizontally(css("html, .source-card"))
  tab.resize(width, 900)
  tab.click("Edit")
  expect not tab.overflows_horizontally(css("html, .editor"))
  box = tab.bounding_box(css(".editor"))
  expect box.x >= 0.0 and box.x + box.width <= F64(width)
}
