import ./drawn { Link, Name, Sketch, all_spells, ancestors, drawn, has_year, is_in_doubt, who }
import ./samples { document, held }
import ./source { Source, Tenure }

fn cited(side: Side) -> Text { side.tellings.map(telling => "{telling.source}").join(", ") }

fn listed(sources: [Source]) -> List<Text> {
  contradictions(tellings(Outline.of(sources)))
    .map(found => "{found.years}: {cited(found.one)} and {cited(found.other)}")
}

test "a contradiction is listed once, however often it's copied" {
  copy_of_letter = document(2, "1980", [held("Baron", 1950, 1968)], under: 1)
  restorer = document(3, "1976", [held("Restorer", 1963, 1966)])
  expect listed([document(1, "1974", [held("Baron", 1950, 1968)]), copy_of_letter, restorer])
    == ["1963–1966: 1 and 3"]
  expect listed([
    document(1, "1974", [held("Baron", 1950, 1968)], is_doubted: true),
    copy_of_letter,
    restorer,
  ]) == []
}

test "a copy that stretches a claim into someone else's years contradicts them" {
  expect listed([
    document(1, "1974", [held("Baron", 1950, 1968)]),
    document(2, "1980", [held("Baron", 1932, 1968)], under: 1),
    document(3, "1990", [held("Baron", 1932, 1968)], under: 2),
    document(4, "1995", [held("Excavator", 1930, 1935)]),
  ]) == ["1932–1935: 2 and 4"]
}

test "witnesses who take the same side of a contradiction are listed together" {
  expect listed([
    document(1, "1974", [held("Baron", 1950, 1968)]),
    document(2, "1975", [held("Restorer", 1963, 1966)]),
    document(3, "1976", [held("Baron", 1960, 1970)]),
    document(4, "1977", [held("Restorer", 1965, 1969)]),
    document(5, "1978", [held("Restorer", 1952, 1953)]),
  ]) == ["1952–1953: 1 and 5", "1963–1969: 1, 3 and 2, 4"]
}

test "a copy that stretches a claim past a one-year owner contradicts that owner" {
  letter = document(1, "1974", [held("Baron", 1950, 1960)])
  invoice = document(2, "1975", [held("Dealer", 1960, 1960)])
  expect listed([letter, invoice]) == []
  expect listed([letter, invoice, document(3, "1980", [held("Baron", 1950, 1965)], under: 1)])
    == ["1960: 3 and 2"]
}

test "a copy that joins two spells contradicts the owner who came between them" {
  expect listed([
    document(1, "1974", [
      held("Baron", 1950, 1960),
      held("Dealer", 1960, 1961),
      held("Baron", 1961, 1970),
    ]),
    document(2, "1980", [held("Baron", 1950, 1970)], under: 1),
  ]) == ["1960–1961: 1 and 2"]
}

test "a copy that still stands takes over the contradiction of a source that's doubted" {
  is_doubted = each(false, true)
  expect listed([
    document(1, "1974", [held("Baron", 1950, 1968)], is_doubted: is_doubted),
    document(2, "1980", [held("Baron", 1960, 1968)]),
    document(3, "1990", [held("Baron", 1950, 1968)], under: 1, also: [2]),
    document(4, "1958", [held("Caruso", 1952, 1956)]),
  ]) == [if is_doubted { "1952–1956: 4 and 3" } else { "1952–1956: 4 and 1" }]
}

// A slow model, which looks at every two claims in every year. `earlier` has the claims about the
// same owner in the sources above, where they aren't in doubt.
data Said { id: Int, name: Name, tenure: Tenure, earlier: List<Tenure> }

fn undoubted(sources: [Source]) -> List<Said> {
  sources.flat_map(source => {
    above = ancestors(sources, source)
      .flat_map(up => up.tenures.filter(tenure => not is_in_doubt(sources, up, who(tenure.owner))))
    source.tenures
      .filter(tenure => not is_in_doubt(sources, source, who(tenure.owner)))
      .map(tenure => Said {
        id: source.id,
        name: who(tenure.owner),
        tenure,
        earlier: above.filter(other => who(other.owner) == who(tenure.owner)),
      })
  })
}

fn meet_in(a: Tenure, b: Tenure, year: Int) -> Bool {
  is_sale = a.years.to == b.years.from or b.years.to == a.years.from
  has_year(a, year) and has_year(b, year) and not is_sale
}

fn is_first_in(a: Said, b: Said, year: Int) -> Bool {
  meet_in(a.tenure, b.tenure, year)
    and not a.earlier.any(up => meet_in(up, b.tenure, year))
    and not b.earlier.any(up => meet_in(a.tenure, up, year))
}

fn has_owners(found: Contradiction, a: Name, b: Name) -> Bool {
  [who(found.one.owner), who(found.other.owner)].all(name => name == a or name == b)
}

fn check(outline: Outline) {
  (all, said) = (contradictions(tellings(outline)), undoubted(outline.sources()))
  expect all.map(found => found.years.from) == all.map(found => found.years.from).sorted()

  // Each year in which two owners overlap is listed once, and no other year is.
  for (a, b) in [(Name.ann, Name.bo), (Name.ann, Name.cy), (Name.bo, Name.cy)] {
    for year in 1989..=1997 {
      do_overlap = said.any(one => said.any(other => {
        one.name == a and other.name == b and meet_in(one.tenure, other.tenure, year)
      }))

      expect all.count(found => has_owners(found, a, b) and found.years.has(year))
        == if do_overlap { 1 } else { 0 }
    }
  }

  // Each side names the sources that brought in one of its years, once each.
  for found in all {
    for (side, rival) in [(found.one, found.other), (found.other, found.one)] {
      expect who(side.owner) != who(rival.owner)
      expect side.tellings.all(telling => who(telling.tenure.owner) == who(side.owner))
      var ids = Set<Int>()
      for one in said.filter(one => one.name == who(side.owner)) {
        for other in said.filter(other => other.name == who(rival.owner)) {
          for year in found.years.from..=found.years.to {
            if is_first_in(one, other, year) { _ = ids.add(one.id) }
          }
        }
      }

      expect side.tellings.size == ids.size
      expect Set.of(side.tellings.map(telling => telling.source)) == ids
    }
  }
}

test "every overlap of two owners is listed once, with those who brought it in" (
  sketches: List<Sketch>,
  links: List<Link>,
) {
  check(drawn(sketches))
  check(drawn(sketches, links: links))
}

// Drawn claims seldom meet in just one year, so this tries every way in which four can meet.
test "every overlap is listed, however a copy joins or stretches two spells" {
  spells = all_spells(:ann, 1993)
  for first in spells {
    for second in spells.filter(spell => spell.years.from >= first.years.from) {
      for retold in spells {
        for rival in all_spells(:bo, 1993) {
          check(Outline.of([
            document(1, "1996", [first, second]),
            document(2, "1997", [retold], under: 1),
            document(3, "1998", [rival]),
          ]))
        }
      }
    }
  }
}

test "copying a source word for word changes no contradiction" (
  sketches: List<Sketch>,
  links: List<Link>,
) {
  sources = drawn(sketches, links: links).sources()
  for source in sources {
    expect listed(sources + [document(99, "2020", source.tenures, under: source.id)])
      == listed(sources)
  }
}
