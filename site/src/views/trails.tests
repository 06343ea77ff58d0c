import test_tabs { css, open_tab }
import ../helpers/acting { add_original, start_object }
import ../helpers/reading { letter }

with test_tabs

test "a claim is followed from its first appearance through each step that strengthened it" {
  tab = open_tab("/")
  expect tab.texts(css(".trail:nth-of-type(1) li")) == [
    "1974 {letter} said to be c. 1950–1968 first appears",
    "1975 Reiss Gallery stock list probably c. 1950–1968 “said to be” becomes “probably”",
    "1988 Harcourt & Vane sale c. 1945–1968 drops “probably” adds 1945–1949",
    "1996 Gods and Water exhibition 1932–1968 drops “circa” adds 1932–1944",
    "2026 Our draft for lot 42 1921–1968 adds 1921–1931",
    "Repeated, no more confidently, by 2 other sources",
  ]
}

test "a claim that begins in two places lists the earlier first" {
  tab = open_tab("/")
  expect tab.texts(css(".trail:nth-of-type(5) li.first")) == [
    "2010 Lindqvist accession register 1996–2010 first appears",
    "2011 Marlowe's spring sale 1996–2011 told afresh",
  ]
}

test "each owner's sources are counted against its witnesses" {
  tab = open_tab("/")
  expect tab.texts(css(".trail :is(h3, .tally)")) == [
    "Baron von Aldenhoven", "7 sources, 1 independent witness",
    "Caruso workshop", "1 source, 1 independent witness",
    "Reiss Gallery", "6 sources, 1 independent witness",
    "Ashby Collection", "5 sources, 2 independent witnesses",
    "Lindqvist Foundation", "3 sources, 2 independent witnesses",
    "Geneva collector", "1 source, 1 independent witness",
  ]

  tab.click("Doubt {letter}")
  expect tab.texts(css(".tally"))[0] == "7 sources, 0 independent witnesses"
}

test "a letter of March 1974 isn't said to retell what a catalog of 1974 had first" {
  tab = open_tab("/")
  start_object(tab, "Vase")
  add_original(tab, "Letter", "1974-03", "Baron", "1950", "1968")
  add_original(tab, "Catalog", "1974", "Baron", "1950", "1968")
  expect tab.texts(css(".trail li"))
    == ["1974 Catalog 1950–1968 first appears", "1974 Letter 1950–1968 first appears"]
}
