// Which names the page takes for one owner.
import json
import test_tabs { BrowserTab, css, open_tab, role }
import ./helpers/acting { add_original, open_file, start_object, type_source }
import ./helpers/reading { figures, strip }
import ./helpers/storing { open_with_text }

with test_tabs

// Enters a letter about J. P. Morgan, and leaves open the form of a catalog that relied on it.
fn type_catalog_naming(owner: Str) -> BrowserTab {
  tab = open_tab("/")
  start_object(tab, "Vase")
  add_original(tab, "Letter", "1974", "J. P. Morgan", "1950", "1968")
  type_source(tab, "Catalog", "1988", owner, "1930", "1968")
  tab.type("Relied on", "Letter (1974)")
  tab
}

test "a copy that spaces an owner's initials differently is no witness" {
  tab = type_catalog_naming("J.P. Morgan")
  expect tab.texts(css(".lineage")) == ["Repeats a claim from “Letter”, and adds no witness."]
  tab.click("Save")
  expect figures(tab) == [39, 19, 0, 0]
  expect strip(tab)
    == ["1930–1949: Only in retellings", "1950–1968: One witness", "1969–1988: No source"]
  expect tab.texts(css(".trail :is(h3, .tally, li)")) == [
    "J. P. Morgan",
    "2 sources, 1 independent witness",
    "1974 Letter 1950–1968 first appears",
    "1988 Catalog 1930–1968 adds 1930–1949",
  ]
  expect tab.texts(css(".source-card li strong")) == ["J.P. Morgan"]
  expect tab.texts(css(".contradictions p")) == ["None among the sources that you don't doubt."]
}

// The page wrote this while it took the two names for two owners.
const earlier_work = `{"id":5,"title":"Vase","description":"","sources":[{"id":9,"title":"Letter","kind":"catalog","date":"1974","tenures":[{"owner":"J. P. Morgan","years":{"from":1950,"to":1968},"wording":"certain","is_approximate":false}],"note":"","is_doubted":false},{"id":3,"title":"Catalog","kind":"catalog","date":"1988","relied_on":9,"tenures":[{"owner":"J.P. Morgan","years":{"from":1930,"to":1968},"wording":"certain","is_approximate":false}],"note":"","is_doubted":false}]}`

test "two spacings of a name are one owner in a file that was downloaded earlier" {
  tab = open_tab("/")
  open_file(tab, earlier_work.bytes)
  tab.click("Doubt Letter")
  expect figures(tab) == [39, 0, 0, 0]
  expect strip(tab) == ["1930–1968: Only in doubted sources", "1969–1988: No source"]
}

test "two spacings of a name are one owner in work that was saved earlier" {
  tab = open_with_text("\{\"dossiers\":[{earlier_work}]}")
  expect figures(tab) == [39, 19, 0, 0]

  // Each source keeps the name as it wrote it, and only gains an empty list of links.
  tab.click("Download this object")
  now = earlier_work.replace(`"tenures":`, `"also_relied_on":[],"tenures":`)
  expect tab.downloads().map(file => file.text()) == [json.pretty(now)]
}

test "two originals agree on an owner, whether the apostrophe is straight or curly" {
  tab = open_tab("/")
  start_object(tab, "Vase")
  add_original(tab, "Letter", "1974", "Comte d'Este", "1950", "1968")
  add_original(tab, "Invoice", "1968", "comte d’Este", "1960", "1968")
  expect figures(tab) == [19, 19, 9, 0] and tab.texts(css(".lane .owner")) == ["Comte d'Este"]
  expect tab.texts(css(".contradictions p")) == ["None among the sources that you don't doubt."]
}

test "a name that's spelled with other letters is another owner until it's merged" {
  tab = type_catalog_naming("Pierpont Morgan")
  tab.click("Save")
  expect figures(tab) == [39, 39, 0, 19] and tab.count(css(".lane")) == 2
  tab.click("Rename or merge Pierpont Morgan")
  tab.type("Name", each("J. P. Morgan", "j.p.morgan"))
  tab.click("Merge")
  expect figures(tab) == [39, 19, 0, 0] and tab.count(css(".lane")) == 1
}

test "an owner is suggested however the spaces and apostrophes are typed" {
  tab = open_tab("/")
  start_object(tab, "Vase")
  add_original(tab, "Letter", "1974", "J. P. d’Este", "1950", "1968")
  tab.click("Add a source")
  tab.type("Owner 1", each("J.P.", "d'Es"))
  expect tab.texts(css(".floating-panel [role=option]")) == ["J. P. d’Este"]
}

test "a copy whose owner was pasted with a soft hyphen is no witness" {
  tab = type_catalog_naming("J. P. Mor\u{ad}gan")
  tab.click("Save")
  expect figures(tab) == [39, 19, 0, 0] and tab.count(css(".lane")) == 1
}
