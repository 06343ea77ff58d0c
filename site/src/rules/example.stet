// The dossier that a first visit opens. The vase and everyone in its history are invented.
import ./dates { DocumentDate, Span, Year }
import ./outline { Outline }
import ./shelf { Dossier }
import ./source { Kind, Owner, Source, SourceId, Tenure, Wording }

const baron = "Baron von Aldenhoven"
const dealer = "Reiss Gallery"
const ashby = "Ashby Collection"
const foundation = "Lindqvist Foundation"

pub fn dossier(id: Int) -> Dossier {
  outline = Outline.of(the_letter_and_its_copies() + the_other_originals()) catch _ {
    panic("the example breaks the rules")
  }

  Dossier {
    id,
    title: "Attic red-figure hydria",
    description: "Lot 42, an invented example",
    outline,
  }
}

fn the_letter_and_its_copies() -> List<Source> {
  gallery = held(dealer, 1968, 1974)
  [
    Source {
      ..cited(1, "Letter from the dealer Anton Reiss", :letter, "1974-03-12", none, [
        roughly(baron, 1950, 1968, :rumored),
        gallery,
      ]),
      note: "“I am told that it was with the old Baron from about 1950, though the family kept no papers.”",
    },
    cited(2, "Reiss Gallery stock list", :catalog, "1975", 1, [
      roughly(baron, 1950, 1968, :probable),
      gallery,
    ]),
    cited(3, "Vases in Private Hands", :catalog, "1983", 2, [
      roughly(baron, 1950, 1968, :probable),
    ]),
    cited(4, "Harcourt & Vane sale", :catalog, "1988-07-11", 2, [
      roughly(baron, 1945, 1968, :certain),
      gallery,
      held(ashby, 1981, 1988),
    ]),
    cited(5, "Gods and Water exhibition", :catalog, "1996", 4, [
      held(baron, 1932, 1968),
      gallery,
      held(ashby, 1974, 1988),
    ]),
    cited(6, "Marlowe's spring sale", :catalog, "2011-04-14", 5, [
      held(baron, 1932, 1968),
      gallery,
      held(ashby, 1974, 1988),
      held(foundation, 1996, 2011),
    ]),
    Source {
      ..cited(7, "Our draft for lot 42", :catalog, "2026-10", 6, [
        held(baron, 1921, 1968),
        gallery,
        held(ashby, 1974, 1988),
        held(foundation, 1996, 2011),
        held("Geneva collector", 2011, 2026),
      ]),
      note: "“From the celebrated collection of Baron von Aldenhoven, formed in 1921.”",
    },
  ]
}

fn the_other_originals() -> List<Source> {
  [
    Source {
      ..cited(8, "Restorer's daybook, Naples", :register, "1966-11", none, [
        held("Caruso workshop", 1963, 1966),
      ]),
      note: "“Hydria, bought in 31 pieces in 1963. Joined, and the foot made new.”",
    },
    cited(9, "Lindqvist accession register", :register, "2010", none, [
      held(foundation, 1996, 2010),
    ]),
    cited(10, "Online collectors' database", :publication, "2019", none, [held(ashby, 1981, 1988)]),
  ]
}

fn cited(
  id: SourceId,
  title: Str,
  kind: Kind,
  date: Str,
  relied_on: SourceId?,
  tenures: List<Tenure>,
) -> Source {
  Source {
    id,
    title,
    kind,
    date: DocumentDate.read(date) else panic("not a date"),
    relied_on,
    tenures,
  }
}

fn held(name: Str, from: Year, to: Year) -> Tenure {
  Tenure { owner: Owner.named(name) else panic("a blank name"), years: Span { from, to } }
}

fn roughly(name: Str, from: Year, to: Year, wording: Wording) -> Tenure {
  Tenure { ..held(name, from, to), wording, is_approximate: true }
}
