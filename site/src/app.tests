import test_tabs { css, open_tab }

with test_tabs

test "the first visit shows what the example comes down to" {
  tab = open_tab("/")
  expect tab.texts(css(".headline"))
    == ["Sources claim 99 years of ownership. 64 have independent support."]
  expect tab.texts(css(".figures dd")) == ["99 years", "64 years", "23 years", "4 years"]
}

test "the timeline shows what stands behind each year" {
  tab = open_tab("/")
  expect tab.texts(css(".whole .run")) == [
    "1921–1949: Only in retellings",
    "1950–1962: One witness",
    "1963–1966: Witnesses disagree",
    "1967–1974: One witness",
    "1975–1980: Only in retellings",
    "1981–1988: Two or more witnesses",
    "1989–1995: No source",
    "1996–2010: Two or more witnesses",
    "2011–2026: One witness",
  ]
  expect tab.texts(css(".lane:nth-child(4) :is(.owner, .run)"))
    == ["Ashby Collection", "1974–1980: Only in retellings", "1981–1988: Two or more witnesses"]
}
