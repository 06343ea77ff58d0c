import ./drawn { Compiler, Link, Name, Sketch, drawn, drawn_as_compilers, most_apart, testifying }
import ./samples { document, held, owner }
import ./source { Source }

fn witnesses(sources: [Source], name: Str, year: Int) -> Int {
  count_witnesses(testimony(Outline.of(sources)), owner(name), year)
}

test "six catalogs that repeat one letter are one witness" {
  var sources: List<Source> = [document(0, "1974", [held("Baron", 1950, 1968)])]
  for id in 1..=6 {
    sources.push(document(id, "198{id}", [held("BARON", 1950, 1968)], under: id / 2))
  }

  expect witnesses(sources, "Baron", 1960) == 1

  sources.push(document(7, "1962", [held("Baron", 1960, 1962)]))
  expect [1949, 1950, 1959, 1960, 1962, 1963, 1968, 1969].map(
    year => witnesses(sources, "Baron", year)
  ) == [0, 1, 1, 2, 2, 1, 1, 0]
}

test "years that a copy adds to a claim have no witness" {
  letter = document(1, "1974", [held("Baron", 1950, 1968)])
  expect witnesses(
    [letter, document(2, "1980", [held("Baron", 1932, 1968)], under: 1)],
    "Baron",
    1940,
  ) == 0
}

test "a claim is still repeated if a source in between left it out" {
  sources = [
    document(1, "1974", [held("Baron", 1950, 1968)], is_doubted: true),
    document(2, "1980", under: 1),
    document(3, "1990", [held("Baron", 1950, 1968)], under: 2),
  ]
  expect witnesses(sources, "Baron", 1960) == 0
}

test "a copy is a witness to what it adds, even if its original is doubted" {
  sources = [
    document(1, "1974", [held("Baron", 1950, 1968)], is_doubted: true),
    document(2, "1988", [held("Baron", 1950, 1968), held("Ashby", 1979, 1988)], under: 1),
  ]
  expect witnesses(sources, "Baron", 1960) == 0 and witnesses(sources, "Ashby", 1980) == 1
}

test "two copies of one original aren't independent, even on a claim that it didn't make" {
  sources = [
    document(1, "1974"),
    document(2, "1988", [held("Ashby", 1979, 1988)], under: 1),
    document(3, "1989", [held("Ashby", 1979, 1988)], under: 1),
  ]
  expect witnesses(sources, "Ashby", 1980) == 1
}

test "two originals stay independent though a later source cites both" {
  baron: List<Tenure> = [held("Baron", 1950, 1968)]
  sources = [
    document(1, "1974", baron),
    document(2, "1980", baron),
    document(3, "1990", baron, under: 1, also: [2]),
  ]
  expect witnesses(sources, "Baron", 1960) == 2
}

test "each year's witnesses, and each owner's, are counted as a model counts them" (
  sketches: List<Sketch>,
  links: List<Link>,
  compilers: List<Compiler>,
) {
  for outline in [drawn(sketches, links: links), drawn_as_compilers(compilers)] {
    (sources, given) = (outline.sources(), testimony(outline))
    for name in Name.all {
      var ever = Set<Source>()
      for year in 1990..=1996 {
        present = sources.filter(source => testifying(sources, year).has((source, name)))
        expect count_witnesses(given, owner(name.spellings[0]), year)
          == most_apart(sources, present)
        ever.extend(present)
      }

      expect tally_witnesses(given, owner(name.spellings[0])) == most_apart(sources, ever.keys())
    }
  }
}
