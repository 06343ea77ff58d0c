import ./outline { Outline }
import ./samples { document, held }
import ./source { Source }

fn headline_of(sources: [Source]) -> Text {
  headline(Timeline.of(Outline.of(sources)) else panic("no claims"))
}

test "the headline quotes the claimed and the supported years, even if that's none or one" {
  letter = document(1, "1974", [held("Baron", 1950, 1968)], is_doubted: true)
  invoice = document(2, "1975", [held("Dealer", 1970, 1970)])
  expect headline_of([letter])
    == "Sources claim 19 years of ownership. None has independent support."
  expect headline_of([letter, invoice])
    == "Sources claim 20 years of ownership. 1 has independent support."
  expect headline_of([Source { ..letter, is_doubted: false }, invoice])
    == "Sources claim 20 years of ownership. 20 have independent support."
}

// The other tests and the report's claim go by the constant, so they'd pass whatever it said.
test "the warning says that the page can't show an object to be authentic" {
  expect caveat
    == "This weighs the paperwork only. It can't show that an object is authentic, or that it was lawfully traded."
}
