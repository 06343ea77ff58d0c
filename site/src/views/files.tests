import test_tabs { css, open_tab }
import ../reading { figures, letter }

with test_tabs

test "a downloaded object opens in another browser, beside what's there" {
  tab = open_tab("/")
  tab.click("Doubt {letter}")
  tab.click("Download this object")
  [saved] = tab.downloads() else panic("expected one download")

  other = open_tab("/", browser: "colleague")
  other.add_file("vase.json", "application/json", saved.body)
  other.type(css("input[type=file]"), "vase.json")
  expect figures(other) == [99, 43, 23, 0]
  other.click("Objects")
  expect other.count(css("[role=menuitemradio]")) == 2
}

test "a file that's damaged or breaks the rules changes nothing" {
  backward = `{"id": 1, "title": "Vase", "sources": [{"id": 1, "title": "A", "date": "1980"}, {"id": 2, "title": "B", "date": "1979", "relied_on": 1}]}`
  tab = open_tab("/")
  tab.add_file("bad.json", "application/json", each(backward, "", "\{}").bytes)
  tab.type(css("input[type=file]"), "bad.json")
  expect tab.has_text(css(".toast"), "“bad.json” isn't a file from this page")
    and tab.is_disabled("Undo")

  tab.add_file("good.json", "application/json", backward.replace("1979", "1981").bytes)
  tab.type(css("input[type=file]"), "good.json")
  expect tab.texts(css(".source .title")) == ["A", "B"]
}

test "the report is of the object as it stands" {
  tab = open_tab("/")
  tab.click("Doubt {letter}")
  tab.click("Copy as a report")
  expect tab.copied()?.lines()[1]
    == "Sources claim 99 years of ownership. 43 have independent support."
}
