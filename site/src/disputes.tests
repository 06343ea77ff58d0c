// Which years the page shows as disputed.
import test_tabs { BrowserTab, css, open_tab }
import ./helpers/acting { add_original, start_object, type_source }
import ./helpers/reading { figures, strip }

with test_tabs

fn open_catalog_that_contradicts_itself() -> BrowserTab {
  tab = open_tab("/")
  start_object(tab, "Vase")
  type_source(tab, "Catalog", "1988", "Baron", "1950", "1970")
  tab.click("Add a claim")
  tab.type("Owner 2", "Gallery")
  tab.type("From 2", "1968")
  tab.type("To 2", "1974")
  tab.click("Save")
  tab
}

fn lanes(tab: BrowserTab) -> List<Text> { tab.texts(css(".lane :is(.owner, .run)")) }

test "a source that contradicts only itself is listed, but disputes no year" {
  tab = open_catalog_that_contradicts_itself()
  expect figures(tab) == [25, 25, 0, 0]
  expect strip(tab) == ["1950–1974: One witness", "1975–1988: No source"]
  expect lanes(tab) == ["Baron", "1950–1970: One witness", "Gallery", "1968–1974: One witness"]
  expect tab.texts(css(".contradictions li :is(strong, p)"))
    == ["1968–1970", "Baron, according to", "Catalog", "Gallery, according to", "Catalog"]

  tab.click("Copy as a report")
  lines = (tab.copied() else "").lines()
  expect lines[3..7] == ["Year by year", "- 1950–1974: One witness", "- 1975–1988: No source", ""]
  expect lines.has("- 1968–1970: Baron in Catalog (1988), but Gallery in Catalog (1988)")
}

test "a second source that takes one side makes those years disputed" {
  tab = open_catalog_that_contradicts_itself()
  add_original(tab, "Invoice", "1970", "Baron", "1950", "1970")
  expect figures(tab) == [25, 25, 18, 3]
  expect strip(tab) == [
    "1950–1967: Two or more witnesses",
    "1968–1970: Witnesses disagree",
    "1971–1974: One witness",
    "1975–1988: No source",
  ]
  expect lanes(tab) == [
    "Baron", "1950–1967: Two or more witnesses", "1968–1970: Witnesses disagree",
    "Gallery", "1968–1970: Witnesses disagree", "1971–1974: One witness",
  ]
}

test "a copy can dispute its own original" {
  tab = open_tab("/")
  start_object(tab, "Vase")
  add_original(tab, "Letter", "1974", "Baron", "1950", "1968")
  type_source(tab, "Catalog", "1988", "Workshop", "1963", "1966")
  tab.type("Relied on", "Letter (1974)")
  tab.click("Save")
  expect figures(tab) == [19, 19, 0, 4]
}
