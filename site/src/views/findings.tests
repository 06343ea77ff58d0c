import test_tabs { css, open_tab }
import ../helpers/acting { add_original, copy_from_report, start_object, type_source }
import ../helpers/reading { figures, letter }
import ../helpers/storing { open_with }
import ../rules/dates { Year }
import ../rules/samples { document, held }
import ../rules/source { Source }

with test_tabs

test "the findings name the gaps, the contradictions and what to check" {
  tab = open_tab("/")
  expect tab.texts(css(".leads li")) == [
    "{letter} It alone supports 21 years. Others dispute 4 of its years. Repeated by 6 sources.",
    "Our draft for lot 42 It alone supports 15 years.",
    "Restorer's daybook, Naples Others dispute 4 of its years.",
  ]
  expect tab.texts(css(".contradictions li :is(strong, p)")) == [
    "1963–1966",
    "Caruso workshop, according to", "Restorer's daybook, Naples",
    "Baron von Aldenhoven, according to", letter,
  ]
  expect tab.texts(css(".gaps li")) == [
    "1921–1949 Only in retellings 29 yr",
    "1975–1980 Only in retellings 6 yr",
    "1989–1995 No source 7 yr",
  ]
}

test "doubting a source redraws the findings" {
  tab = open_tab("/")
  tab.click("Doubt {letter}")
  expect tab.texts(css(".leads li p")) == [
    "Clearing it would restore 21 years. Others dispute 4 of its years. Repeated by 6 sources.",
    "It alone supports 15 years.",
    "It alone supports 4 years.",
  ]
  expect tab.texts(css(".contradictions p")) == ["None among the sources that you don't doubt."]
  expect tab.texts(css(".gaps strong")) == ["1921–1962", "1967–1973", "1974–1980", "1989–1995"]
}

test "a likely copy is nested with one press, and what it copied then stands alone" {
  tab = open_tab("/")
  expect tab.texts(css(".lookalikes p"))
    == ["Online collectors' database has the very dates of Harcourt & Vane sale"]
  tab.click("Nest it there: Online collectors' database")
  expect figures(tab) == [99, 64, 15, 4] and not tab.is_visible(css(".lookalikes"))
  expect tab.texts(css(".leads li"))[2]
    == "Harcourt & Vane sale It alone supports 8 years. Repeated by 4 sources."
  tab.click("Show 1 more")
  expect tab.count(css(".leads li")) == 4
}

test "a new witness contradicts years that were only added in the retelling, and takes them" {
  tab = open_tab("/")
  add_original(tab, "Excavation diary", "1930", "The excavator", "1928", "1930")
  expect tab.texts(css(".contradictions li:first-child :is(strong, p)")) == [
    "1928–1930",
    "The excavator, according to",
    "Excavation diary",
    "Baron von Aldenhoven, according to",
    "Our draft for lot 42 (in the retelling)",
  ]
  expect figures(tab) == [99, 67, 23, 4]
}

test "a copy that runs on past a one-year owner is listed against that owner" {
  tab = open_tab("/")
  start_object(tab, "Vase")
  add_original(tab, "Letter", "1974", "Baron", "1950", "1960")
  add_original(tab, "Invoice", "1975", "Dealer", "1960", "1960")
  expect tab.count(css(".contradictions li")) == 0

  type_source(tab, "Catalog", "1988", "Baron", "1950", "1965")
  tab.type("Relied on", "Letter (1974)")
  tab.click("Save")
  expect tab.texts(css(".contradictions li :is(strong, p)")) == [
    "1960",
    "Baron, according to",
    "Catalog (in the retelling)",
    "Dealer, according to",
    "Invoice",
  ]
  expect figures(tab) == [16, 11, 0, 0]
}

test "contradictions fold after three, and the report has them all" {
  years: List<Year> = [1951, 1953, 1955, 1957, 1959]
  count = each(3, 5)
  tab = open_with([
    document(1, "1974", [held("Baron", 1950, 1968)]),
    document(2, "1975", years[..count].map(year => held("Dealer", year, year))),
  ])
  expect tab.texts(css(".contradictions strong")) == ["1951", "1953", "1955"]
  expect copy_from_report(tab, "Contradictions")?.size == count
  expect tab.is_visible(css(".contradictions .more")) == (count > 3)
  if count == 3 { return }

  tab.click("Show 2 more")
  expect tab.texts(css(".contradictions strong")) == ["1951", "1953", "1955", "1957", "1959"]
  tab.click("Show fewer")
  expect tab.count(css(".contradictions li")) == 3
}

// The catalog is under the letter, and also has the invoice's owner.
fn with_two_lines(marsh_until: Year) -> List<Source> {
  (baron, marsh) = (held("Baron", 1950, 1968), held("Marsh", 1975, marsh_until))
  [
    document(1, "1974", [baron], title: "Letter"),
    document(2, "1985", [held("Marsh", 1975, 1985)], title: "Invoice"),
    document(3, "1990", [baron, marsh], under: 1, title: "Catalog"),
    document(4, "2000", [baron, marsh], under: 3, title: "Sale"),
  ]
}

test "a copy with the very dates of a source in another line is pointed out, and left there" {
  tab = open_with(with_two_lines(1985))
  expect tab.texts(css(".lookalikes li"))
    == ["Catalog has the very dates of Invoice It relied on that too"]
  expect copy_from_report(tab, "Possibly a copy")
    == ["- Catalog (1990) has the very dates of Invoice (1985)"]
  expect figures(tab) == [30, 30, 11, 0]
}

test "a copy whose dates differ by a year isn't pointed out" {
  tab = open_with(with_two_lines(1986))
  expect not tab.is_visible(css(".lookalikes")) and copy_from_report(tab, "Possibly a copy") is none
}

test "a letter that was entered twice is pointed out, and can be nested" {
  tab = open_tab("/")
  start_object(tab, "Vase")
  add_original(tab, "Letter", "1974", "Baron", "1950", "1968")
  add_original(tab, "Letter again", "1974", "Baron", "1950", "1968")
  expect tab.texts(css(".lookalikes p")) == ["Letter again has the very dates of Letter"]
  expect figures(tab) == [19, 19, 19, 0]
  tab.click("Nest it there: Letter again")
  expect figures(tab) == [19, 19, 0, 0] and not tab.is_visible(css(".lookalikes"))
}

test "the example's report has its one possible copy" {
  expect copy_from_report(open_tab("/"), "Possibly a copy") == [
    "- Online collectors' database (2019) has the very dates of Harcourt & Vane sale (11 Jul 1988)",
  ]
}

// Two sales under one letter each bring in Marsh.
fn with_two_sales() -> List<Source> {
  baron = held("Baron", 1950, 1968)
  [
    document(1, "1974", [baron], title: "Letter"),
    document(2, "1990", [baron, held("Marsh", 1975, 1990)], under: 1, title: "Sale A"),
    document(3, "1995", [held("Marsh", 1980, 1995)], under: 1, title: "Sale B"),
  ]
}

test "two copies that are one witness are ranked together, until one is doubted" {
  tab = open_with(with_two_sales())
  expect copy_from_report(tab, "Most worth checking") == [
    "- Letter (1974). It alone supports 19 years. Repeated by 1 source.",
    "- Sale A (1990) and Sale B (1995). Together they alone support 11 years for Marsh, as one witness.",
    "- Sale A (1990). It alone supports 5 years.",
    "- Sale B (1995). It alone supports 5 years.",
  ]
  tab.click("Show 1 more")
  expect tab.texts(css(".leads li")) == [
    "Letter It alone supports 19 years. Repeated by 1 source.",
    "Sale A and Sale B Together they alone support 11 years for Marsh, as one witness.",
    "Sale A It alone supports 5 years.",
    "Sale B It alone supports 5 years.",
  ]
  expect figures(tab) == [40, 40, 0, 0]

  tab.click("Doubt Sale B")
  expect tab.texts(css(".leads li")) == [
    "Letter It alone supports 19 years. Repeated by 1 source.",
    "Sale A It alone supports 16 years.",
    "Sale B Clearing it would restore 5 years.",
  ]
}

test "two copies aren't ranked by years that another line corroborates, and come last on a tie" {
  register = document(4, "2000", [held("Marsh", 1985, 1990)], title: "Register")
  tab = open_with(with_two_sales() + [register])
  tab.click("Show 1 more")
  expect tab.texts(css(".leads li")) == [
    "Letter It alone supports 19 years. Repeated by 1 source.",
    "Sale A It alone supports 5 years.",
    "Sale B It alone supports 5 years.",
    "Sale A and Sale B Together they alone support 5 years for Marsh, as one witness.",
  ]
}

test "there's something to check when the only witness is two copies" {
  marsh = held("Marsh", 1980, 1980)
  tab = open_with([
    document(1, "1974", title: "Letter"),
    document(2, "1990", [marsh], under: 1, title: "Sale A"),
    document(3, "1995", [marsh], under: 1, title: "Sale B"),
  ])
  expect tab.texts(css(".leads p"))
    == ["Together they alone support 1 year for Marsh, as one witness."]

  add_original(tab, "Register", "2000", "Marsh", "1980", "1980")
  expect tab.texts(css(".leads p")) == ["No year depends on a single source."]
}

test "two entries for the same copies each name their owner, as the rest of the page spells it" {
  tab = open_with([
    document(1, "1974", title: "Letter"),
    document(2, "1990", [held("MARSH", 1981, 1982), held("Cole", 1985, 1986)], under: 1),
    document(3, "1995", [held("Marsh", 1980, 1982), held("Cole", 1985, 1986)], under: 1),
  ])
  expect tab.texts(css(".trail h3")) == ["Marsh", "Cole"]
  expect tab.texts(css(".leads p"))[..2] == [
    "Together they alone support 2 years for Marsh, as one witness.",
    "Together they alone support 2 years for Cole, as one witness.",
  ]
}
