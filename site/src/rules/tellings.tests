// Compares each telling with a slow model. doubt.tests and growth.tests have cases worked by hand.
import ./drawn { Link, Sketch, Spell, beginnings, drawn, has_year, routes, taken_from, who }
import ./source { Source, Wording }

const by_confidence = [Wording.rumored, Wording.probable, Wording.certain]

fn rank(wording: Wording) -> Int { by_confidence.find(wording) else panic("not in the list") }

fn spells_like(tenure: Tenure, source: Source) -> List<Tenure> {
  source.tenures.filter(spell => who(spell.owner) == who(tenure.owner))
}

// A slow model of one telling, which looks along every route in every year.
fn check(telling: Telling, sources: [Source], source: Source) {
  (tenure, name) = (telling.tenure, who(telling.tenure.owner))
  firsts = beginnings(sources, source, name)
  expect telling.origins == firsts.map(up => up.id)
  expect telling.is_doubted == drawn.is_in_doubt(sources, source, name)

  var ranks = List<Int>(), was_circa = false
  for year in 1989..=1997 {
    nearest = routes(sources, source).flat_map(route => {
      said = route.map(up => spells_like(tenure, up).filter(spell => has_year(spell, year)))
      said.last_where(spells => not spells.is_empty()) else []
    })

    is_retold = has_year(tenure, year) and not firsts.is_empty()
    expect telling.growth.count(change => change is :added(years) and years.has(year))
      == Int(is_retold and nearest.is_empty())
    was_first = firsts.any(up => spells_like(tenure, up).any(spell => has_year(spell, year)))
    expect telling.stretch.count(years => years.has(year)) == Int(is_retold and not was_first)

    if is_retold and nearest.map(spell => rank(spell.wording)).max() is some(surest) {
      ranks.push(surest)
      if nearest.all(spell => spell.is_approximate) { was_circa = true }
    }
  }

  // A claim whose years are all new is compared with the first of the spells that are closest.
  closest = taken_from(sources, source, name).map(
    up => spells_like(tenure, up)
      .sorted_by(
        spell => max(spell.years.from - tenure.years.to, tenure.years.from - spell.years.to)
      )[0]
  )
  if ranks.is_empty() and closest.map(spell => rank(spell.wording)).max() is some(surest) {
    ranks.push(surest)
    was_circa = closest.all(spell => spell.is_approximate)
  }

  var dropped = List<Growth>()
  if ranks.min() is some(lowest) and lowest < rank(tenure.wording) {
    dropped.push(:firmer(by_confidence[lowest], tenure.wording))
  }

  if was_circa and not tenure.is_approximate { dropped.push(:lost_circa) }
  expect telling.growth.filter(change => change is not :added(_)) == dropped
}

fn check_all(outline: Outline) {
  (sources, all) = (outline.sources(), tellings(outline))
  expect all.map(telling => (telling.source, telling.tenure))
    == sources.flat_map(source => source.tenures.map(tenure => (source.id, tenure)))
  for source in sources {
    for telling in all.filter(telling => telling.source == source.id) {
      check(telling, sources, source)
    }
  }
}

test "every dropped hedge and added year is listed, and nothing else is" (
  sketches: List<Sketch>,
  links: List<Link>,
) {
  check_all(drawn(sketches))
  check_all(drawn(sketches, links: links))
}

// With one owner in one line of descent, nearly every claim is a retelling.
test "every change is listed along a chain of copies" (chain: List<List<Spell>>) {
  check_all(drawn(chain.map(spells => Sketch {
    spells: spells.map(spell => Spell { ..spell, name: :ann }),
    back: 1,
    delay: 0,
    luck: 0,
  })))
}

test "every change is listed where one owner's claim has come by many routes" (
  sketches: List<Sketch>,
  links: List<Link>,
) {
  of_one_owner = sketches.map(sketch => Sketch {
    ..sketch,
    spells: sketch.spells.map(spell => Spell { ..spell, name: :ann }),
    delay: 0,
  })

  check_all(drawn(of_one_owner, links: links))
}
