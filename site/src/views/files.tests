import test_tabs { BrowserTab, css, open_blank_tab, open_tab }
import ../helpers/acting { open_file }
import ../helpers/reading { figures, letter, object_title }
import ../helpers/storing { open_with_objects, vase }
import ../rules/dates { DocumentDate }
import ../rules/example
import ../rules/form { Form }
import ../rules/samples { document, held }
import ../rules/shelf
import ../rules/source { Source }

with test_tabs

test "a downloaded object opens in another browser, beside what's there" {
  tab = open_tab("/")
  tab.click("Doubt {letter}")
  tab.click("Download this object")
  [download] = tab.downloads() else panic("expected one download")

  other = open_tab("/", browser: "colleague")
  open_file(other, download.body)
  expect figures(other) == [99, 43, 23, 0]
  other.click("Objects")
  expect other.count(css("[role=menuitemradio]")) == 2
}

test "a file that's damaged or breaks the rules changes nothing" {
  backward = `{"id": 1, "title": "Vase", "sources": [{"id": 1, "title": "A", "date": "1980"}, {"id": 2, "title": "B", "date": "1979", "relied_on": 1}]}`
  tab = open_tab("/")
  open_file(tab, each(backward, "", "\{}").bytes, name: "bad.json")
  expect tab.has_text(css(".toast"), "“bad.json” isn't a file from this page")
    and tab.is_disabled("Undo")

  open_file(tab, backward.replace("1979", "1981").bytes, name: "good.json")
  expect tab.texts(css(".source .title")) == ["A", "B"]
}

test "the report is of the object as it stands" {
  tab = open_tab("/")
  tab.click("Doubt {letter}")
  tab.click("Copy as a report")
  expect tab.copied()?.lines()[1]
    == "Sources claim 99 years of ownership. 43 have independent support."
}

fn future_letter() -> Source {
  document(1, "2999", [held("Baron", 1950, 2999)], title: "Letter")
}

test "a file with a date that hasn't come, or a blank title, adds nothing and says why" {
  tab = open_tab("/")
  for (dossier, reason) in [
    (vase([future_letter()]), "The date of “Letter” (2999) hasn't come yet."),
    (vase([document(1, "1974", title: "   ")]), "A source dated 1974 has a blank title."),
    (vase([document(1, "2999", title: "")]), "A source dated 2999 has a blank title."),
    (vase([document(1, "1974")], title: ""), "The object has a blank title."),
  ] {
    open_file(tab, json.encode(dossier).bytes)
    expect tab.has_text(css(".toast", showing: reason), "“vase.json” wasn't opened. {reason}")
    expect tab.is_disabled("Undo") and tab.stored(:local, "shelf") is none
    tab.click("Dismiss")
  }
}

// A test's clock starts at 09:00 UTC on 2027-03-01, which is the evening before in Honolulu.
test "a file that's dated today opens, by the calendar where the person is" {
  (tab, is_in_honolulu) = (open_blank_tab(), each(false, true))
  tab.set_time_zone(if is_in_honolulu { "Pacific/Honolulu" } else { "Europe/London" })
  tab.visit("/")
  open_file(tab, json.encode(vase([document(1, "2027-03-01")])).bytes)
  expect (object_title(tab) == "Vase") == not is_in_honolulu
}

test "work that's already saved opens and can be changed, whatever its dates and titles" {
  untitled = Dossier { ..vase([document(1, "1974", title: " ")], title: ""), id: 8 }
  from_the_future = Dossier { ..vase([future_letter()]), id: 7 }
  tab = open_with_objects([from_the_future, untitled, example.dossier(9)])
  expect tab.texts(css(".whole .run")) == ["1950–2999: One witness"]
  expect not tab.is_visible(css(".alert"))

  tab.click("Doubt Letter")
  tab.reload()
  expect tab.texts(css(".whole .run")) == ["1950–2999: Only in doubted sources"]
  tab.click("Objects")
  expect tab.count(css("[role=menuitemradio]")) == 3
  tab.click("Attic red-figure hydria")
  expect figures(tab) == [99, 64, 23, 4]
}

fn passes_the_form(source: Source) -> Bool {
  _ = Form.of(source).read(DocumentDate { year: 2027, month: 3, day: 1 }) catch _ { return false }
  true
}

// Opens the file, takes it back, and says whether it added anything.
fn is_accepted(tab: BrowserTab, dossier: Dossier) -> Bool {
  open_file(tab, json.encode(dossier).bytes)
  has_added = tab.is_enabled("Undo")
  if has_added { tab.click("Undo") }
  tab.click("Dismiss")
  has_added
}

test "a file opens just when all that's in it could have been typed" {
  set_time_limit(120s)
  titles: List<Text> = ["", " ", "\t\n", "\u{a0}\u{3000}", "\u{feff}", " ? "]
  dates: List<Text> = [
    "2027", "2027-03", "2027-02-28", "2027-03-01", "2027-03-02", "2027-04", "2028",
  ]
  under = each(none, some(1))
  tried = titles.map(title => document(2, "1980", under: under, title: title))
    + dates.map(date => document(2, date, under: under, is_doubted: under is none))

  tab = open_tab("/")
  for source in tried {
    dossier = vase([document(1, "1974"), source, document(3, "1990")])
    expect is_accepted(tab, dossier) == passes_the_form(source)
  }

  for title in titles {
    expect is_accepted(tab, vase([], title: title)) == (title == " ? ")
  }
}
