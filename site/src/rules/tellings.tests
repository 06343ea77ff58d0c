import ./drawn { Link, Sketch, Spell, beginnings, drawn, has_year, routes, taken_from, who }
import ./samples { document, held }

fn growth_in(sources: [Source]) -> List<List<Text>> {
  tellings(Outline.of(sources)).map(telling => telling.growth.map(change => "{change}"))
}

test "each step of a retelling is blamed for just what it changed" {
  sources = [
    document(1, "1974", [held("Baron", 1950, 1968, wording: :rumored, circa: true)]),
    document(2, "1976", [held("Baron", 1950, 1968, wording: :probable, circa: true)], under: 1),
    document(3, "1988", [held("Baron", 1945, 1968)], under: 2),
    document(4, "1996", [held("Baron", 1932, 1970)], under: 3),
  ]
  expect growth_in(sources) == [
    [],
    ["“said to be” becomes “probably”"],
    ["drops “probably”", "drops “circa”", "adds 1945–1949"],
    ["adds 1932–1944", "adds 1969–1970"],
  ]

  last = tellings(Outline.of(sources))[3]
  expect last.origins == [1]
  expect last.stretch == [Span { from: 1932, to: 1949 }, Span { from: 1969, to: 1970 }]
}

test "a copy that's more careful than its source hasn't grown" {
  expect growth_in([
    document(1, "1974", [held("Baron", 1950, 1968)]),
    document(2, "1976", [held("Baron", 1955, 1960, wording: :rumored, circa: true)], under: 1),
  ]) == [[], []]
}

test "a copy is compared with the right one of two spells" {
  spells = [held("Dealer", 1950, 1952, wording: :rumored), held("Dealer", 1970, 1972)]
  expect growth_in([
    document(1, "1974", spells.list()),
    document(2, "1976", spells.reversed(), under: 1),
  ]) == [[], [], [], []]
}

test "a word-for-word copy of a spell that's partly certain hasn't grown" {
  spells = [held("Baron", 1950, 1968, wording: :rumored, circa: true), held("Baron", 1955, 1960)]
  expect growth_in([
    document(1, "1974", spells.list()),
    document(2, "1976", spells.list(), under: 1),
  ]) == [[], [], [], []]
}

test "a copy that joins a hedged spell to a longer, certain one drops the hedge" {
  spells = [held("Baron", 1945, 1949, wording: :rumored, circa: true), held("Baron", 1950, 1968)]
  expect growth_in([
    document(1, "1974", spells.list()),
    document(2, "1976", [held("Baron", 1945, 1968)], under: 1),
  ]) == [[], [], ["drops “said to be”", "drops “circa”"]]
}

test "a hedge is dropped even if a source in between left its years out" {
  expect growth_in([
    document(1, "1974", [held("Baron", 1945, 1949, wording: :rumored), held("Baron", 1950, 1968)]),
    document(2, "1976", [held("Baron", 1950, 1968)], under: 1),
    document(3, "1980", [held("Baron", 1945, 1968)], under: 2),
  ]) == [[], [], [], ["drops “said to be”"]]
}

test "a copy that moves a spell to other years is compared with the closest one" {
  expect growth_in([
    document(1, "1974", [
      held("Dealer", 1940, 1942),
      held("Dealer", 1950, 1952, wording: :rumored),
    ]),
    document(2, "1976", [held("Dealer", 1953, 1954)], under: 1),
    document(3, "1977", [held("Dealer", 1943, 1944)], under: 1),
  ]) == [[], [], ["drops “said to be”", "adds 1953–1954"], ["adds 1943–1944"]]
}

test "a claim from two sources is compared with both, and goes back to both" {
  sources = [
    document(1, "1974", [held("Baron", 1950, 1968, wording: :rumored)]),
    document(2, "1980", [held("Baron", 1960, 1970)]),
    document(3, "1990", [held("Baron", 1945, 1970)], under: 2, also: [1]),
    document(4, "1991", [held("Baron", 1960, 1968)], under: 1, also: [2]),
  ]
  expect growth_in(sources) == [[], [], [], ["drops “said to be”", "adds 1945–1949"]]
  last = tellings(Outline.of(sources))[3]
  expect last.origins == [1, 2] and last.stretch == [Span { from: 1945, to: 1949 }]
}

const by_confidence = [Wording.rumored, Wording.probable, Wording.certain]

fn rank(wording: Wording) -> Int { by_confidence.find(wording) else panic("not in the list") }

fn spells_like(tenure: Tenure, source: Source) -> List<Tenure> {
  source.tenures.filter(spell => who(spell.owner) == who(tenure.owner))
}

// A slow model of one telling, which looks along every route in every year.
fn check(telling: Telling, sources: [Source], source: Source) {
  (tenure, name) = (telling.tenure, who(telling.tenure.owner))
  firsts = beginnings(sources, source, name)
  expect telling.origins == firsts.map(up => up.id)
  expect telling.is_doubted == drawn.is_in_doubt(sources, source, name)

  var ranks = List<Int>(), was_circa = false
  for year in 1989..=1997 {
    nearest = routes(sources, source).flat_map(route => {
      said = route.map(up => spells_like(tenure, up).filter(spell => has_year(spell, year)))
      said.last_where(spells => not spells.is_empty()) else []
    })

    is_retold = has_year(tenure, year) and not firsts.is_empty()
    expect telling.growth.count(change => change is :added(years) and years.has(year))
      == Int(is_retold and nearest.is_empty())
    was_first = firsts.any(up => spells_like(tenure, up).any(spell => has_year(spell, year)))
    expect telling.stretch.count(years => years.has(year)) == Int(is_retold and not was_first)

    if is_retold and nearest.map(spell => rank(spell.wording)).max() is some(surest) {
      ranks.push(surest)
      if nearest.all(spell => spell.is_approximate) { was_circa = true }
    }
  }

  // A claim whose years are all new is compared with the first of the spells that are closest.
  closest = taken_from(sources, source, name).map(
    up => spells_like(tenure, up)
      .sorted_by(
        spell => max(spell.years.from - tenure.years.to, tenure.years.from - spell.years.to)
      )[0]
  )
  if ranks.is_empty() and closest.map(spell => rank(spell.wording)).max() is some(surest) {
    ranks.push(surest)
    was_circa = closest.all(spell => spell.is_approximate)
  }

  var dropped = List<Growth>()
  if ranks.min() is some(lowest) and lowest < rank(tenure.wording) {
    dropped.push(:firmer(by_confidence[lowest], tenure.wording))
  }

  if was_circa and not tenure.is_approximate { dropped.push(:lost_circa) }
  expect telling.growth.filter(change => change is not :added(_)) == dropped
}

fn check_all(outline: Outline) {
  (sources, all) = (outline.sources(), tellings(outline))
  expect all.map(telling => (telling.source, telling.tenure))
    == sources.flat_map(source => source.tenures.map(tenure => (source.id, tenure)))
  for source in sources {
    for telling in all.filter(telling => telling.source == source.id) {
      check(telling, sources, source)
    }
  }
}

test "every dropped hedge and added year is listed, and nothing else is" (
  sketches: List<Sketch>,
  links: List<Link>,
) {
  check_all(drawn(sketches))
  check_all(drawn(sketches, links: links))
}

// With one owner in one line of descent, nearly every claim is a retelling.
test "every change is listed along a chain of copies" (chain: List<List<Spell>>) {
  check_all(drawn(chain.map(spells => Sketch {
    spells: spells.map(spell => Spell { ..spell, name: :ann }),
    back: 1,
    delay: 0,
    luck: 0,
  })))
}

test "every change is listed where one owner's claim has come by many routes" (
  sketches: List<Sketch>,
  links: List<Link>,
) {
  of_one_owner = sketches.map(sketch => Sketch {
    ..sketch,
    spells: sketch.spells.map(spell => Spell { ..spell, name: :ann }),
    delay: 0,
  })

  check_all(drawn(of_one_owner, links: links))
}

test "a word-for-word copy is never accused of a change" (
  sketches: List<Sketch>,
  links: List<Link>,
) {
  sources = drawn(sketches, links: links).sources()
  for source in sources {
    for parent in sources {
      copied = document(99, "2020", source.tenures, under: parent.id, also: [source.id])
      all = tellings(Outline.of(sources + [copied]))
      expect all.filter(telling => telling.source == 99).all(telling => telling.growth.is_empty())
    }
  }
}
