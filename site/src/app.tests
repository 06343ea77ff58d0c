import test_tabs { css, open_blank_tab, open_tab }
import unicode
import ./helpers/acting { add_original, start_object, type_source }
import ./helpers/reading { figures, letter, row, strip, titles_at }
import ./helpers/storing { open_with }
import ./rules/samples { document, held }
import ./rules/verdict

with test_tabs

test "the first visit shows what the example comes down to" {
  tab = open_tab("/")
  expect tab.texts(css(".headline"))
    == ["Sources claim 99 years of ownership. 64 have independent support."]
  expect tab.texts(css(".figures dd")) == ["99 years", "64 years", "23 years", "4 years"]
}

test "the example in README.md runs as it's shown there" {
  tab = open_tab("/")
  tab.resize(1360, 1000)
  start_object(tab, "Vase")
  type_source(tab, "Letter", "1974", "Baron", "1950", "1968")
  tab.type("Wording 1", "said to be")
  tab.click("Save")
  add_original(tab, "Catalog", "1990", "Baron", "1945", "1968")
  expect figures(tab) == [24, 24, 19, 0]

  tab.drag(row("Catalog"), row("Letter"))
  expect figures(tab) == [24, 19, 0, 0]
  expect tab.texts(css(".trail li")) == [
    "1974 Letter said to be 1950–1968 first appears",
    "1990 Catalog 1945–1968 drops “said to be” adds 1945–1949",
  ]

  tab.click("Doubt Letter")
  expect figures(tab) == [24, 0, 0, 0]
  expect tab.texts(css(".leads li"))
    == ["Letter Clearing it would restore 19 years. Repeated by 1 source."]
}

test "the timeline shows what stands behind each year" {
  tab = open_tab("/")
  expect tab.texts(css(".whole .run")) == [
    "1921–1949: Only in retellings",
    "1950–1962: One witness",
    "1963–1966: Witnesses disagree",
    "1967–1974: One witness",
    "1975–1980: Only in retellings",
    "1981–1988: Two or more witnesses",
    "1989–1995: No source",
    "1996–2010: Two or more witnesses",
    "2011–2026: One witness",
  ]
  expect tab.texts(css(".lane:nth-child(4) :is(.owner, .run)"))
    == ["Ashby Collection", "1974–1980: Only in retellings", "1981–1988: Two or more witnesses"]
}

test "a count of years has a comma, and a calendar year has none" {
  tab = open_with([document(1, "2020", [held("Baron", 1000, 2020)], title: "Letter")])
  expect tab.texts(css(".headline"))
    == ["Sources claim 1,021 years of ownership. 1,021 have independent support."]
  expect tab.texts(css(".figures dd")) == ["1,021 years", "1,021 years", "0 years", "0 years"]
  expect strip(tab) == ["1000–2020: One witness"]
}

test "every kind of count has its comma, all over the page and the report" {
  (agreed, shared) = (held("Agreed", 3010, 4120), held("Shared", 6676, 8119))
  tab = open_with([
    document(1, "9674", [agreed, held("Rival", 4121, 5342)]),
    document(2, "9674", [agreed, held("Other rival", 4121, 5342)]),
    document(3, "9674", [held("Alone", 5343, 6675)]),
    document(4, "9674", [shared], under: 3),
    document(5, "9674", [shared], under: 3),
    document(6, "9674", [held("Doubted", 8120, 9674)], is_doubted: true),
  ])
  tab.click("Show 2 more")
  tab.click("Copy as a report")

  // None of these is a year that's mentioned. Only the page gives the corroborated years.
  counts: List<Text> = ["1,111", "1,222", "1,333", "1,444", "1,555", "5,110", "6,665"]
  for (text, expected) in [(tab.screen(), counts[..]), (tab.copied() else "", counts[1..])] {
    numbers = unicode
      .split_where(text, char => not char.is_digit() and char != ',')
      .map(number => Text(number.strip_suffix(",") else number))
    expect counts.filter(count => numbers.has(count.replace(",", ""))) == []
    expect Set.of(numbers.filter(number => number.has(','))) == Set.of(expected)
  }

  tab.resize(360, 740)
  expect not tab.overflows_horizontally(css("html, .figures"))
}

test "even an unbroken, corroborated history isn't called authentic" {
  tab = open_tab("/")
  start_object(tab, "Marble head")
  add_original(tab, "Inventory", "2020", "The museum", "1820", "2020")
  add_original(tab, "Ledger", "2020", "The museum", "1820", "2020")
  expect figures(tab) == [201, 201, 201, 0] and tab.is_visible(verdict.caveat)

  tab.click("Copy as a report")
  said = (tab.screen() + (tab.copied() else "")).replace(verdict.caveat, "").lower_ascii()
  for word in ["authentic", "genuine", "verified", "proven", "confirmed", "legal", "lawful"] {
    expect not said.contains(word)
  }
}

test "the keys do what the help says" {
  tab = open_tab("/")
  tab.click("How it counts")
  expect tab.has_text(css(".help"), "Alt, Shift and Left or Right changes its nesting")
  tab.click("Done")

  tab.click(row("Lindqvist accession register"))
  tab.press("down")
  tab.press("enter")
  expect tab.texts(css(".source-card h2")) == ["Online collectors' database"]
  tab.press("alt+shift+right")
  expect titles_at(tab, 2).has("Online collectors' database")
  tab.press("alt+shift+left")
  expect titles_at(tab, 1).has("Online collectors' database")
}

test "the page fits a phone" {
  tab = open_blank_tab()
  tab.add_touch_screen()
  tab.resize(360, 740)
  tab.visit("/")
  expect not tab.overflows_horizontally(css("html"))
  tab.tap("Doubt {letter}")
  expect figures(tab) == [99, 43, 23, 0]
  tab.tap(row("Harcourt & Vane sale"))
  tab.tap("Edit")
  expect not tab.overflows_horizontally(css(".editor"))
}

test "nothing that a person does at random breaks the page" {
  set_time_limit(120s)
  open_tab("/").run_random_steps(120)
}

test "the page says so if it can't save, and the work can still be downloaded" {
  tab = open_tab("/")
  tab.set_storage_full(true)
  tab.click("Doubt {letter}")
  tab.click("Doubt Our draft for lot 42")
  expect tab.has_text(css("#notices"), "couldn't be saved") and figures(tab) == [99, 28, 23, 0]
  tab.click("Download this object")
  expect tab.downloads().size == 1 and tab.browser_messages() == []
}

test "the vase shows the timeline's years, with the earliest at its foot" {
  tab = open_tab("/")
  whole = tab.bounding_box(css(".vase .plaster"))
  band = tab.bounding_box(css(".vase .band-disputed"))

  // 1963 to 1966 are 4 of the 106 years, and 60 come after them.
  expect (band.y - whole.y - whole.height * 60.0 / 106.0).abs() < 1.0
  expect (band.height - whole.height * 4.0 / 106.0).abs() < 1.0
}

test "the axis's years are over their places on the strip" {
  tab = open_tab("/")
  expect tab.texts(css(".tick")) == ["1940", "1960", "1980", "2000", "2020"]
  track = tab.bounding_box(css(".whole .track"))
  tick = tab.bounding_box(css(".tick", text: "1960"))
  expect (tick.x + tick.width / 2.0 - track.x - track.width * 39.0 / 106.0).abs() < 1.0
  expect (tab.bounding_box(css(".whole .unesco")).x - track.x - track.width * 49.0 / 106.0).abs()
    < 1.0
}
