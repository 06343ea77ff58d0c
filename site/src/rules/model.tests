// Compares the rules with a slow model, which is written from the brief and follows `relied_on`
// by itself, over outlines that random edits have built.
import ./changes
import ./drawn {
  Compiler, Early, Link, Name, Sketch, Way, ancestors, drawn, drawn_as_compilers, is_in_doubt,
  mentions, originals, who,
}
import ./leads { leads }
import ./outline { Outline }
import ./samples { document, held, owner }
import ./source { Source }
import ./tellings { tellings }
import ./timeline { Run, Standing, Timeline }
import ./witnesses { count_witnesses, tally_witnesses, testimony }

// With so few ids and dates, random steps often meet.
type Id = Int where 0 <= it <= 5
type When = Int where 0 <= it <= 4

type Step =
  | put(Id, When, List<(Name, Way, Early, Early)>, Id?)
  | nest(Id, Id?)
  | link(Id, Id)
  | doubt(Id, Bool)
  | remove(Id)

const dates: List<Text> = ["1996", "1997-03", "1997", "1997-06", "1998"]

fn apply(outline: Outline, step: Step) -> Outline {
  match step {
    :put(id, when, spells, under) => {
      tenures = spells.first_items(3)
        .map(((name, way, a, b)) => held(name.spellings[way], min(a, b), max(a, b)))
      changes.with_source(
        outline,
        document(id, dates[when], tenures, under: under.map(up => Int(up))),
      )
    }
    :nest(id, under) => changes.with_move(outline, id, under.map(up => Int(up)))
    :link(id, other) => changes.with_link(outline, id, other)
    :doubt(id, is_doubted) => changes.with_doubt(outline, id, is_doubted)
    :remove(id) => changes.without_branch(outline, id)
  }
}

data Said {
  id: Int,
  tops: List<Int>,
  name: Name,
  from: Int,
  to: Int,
  is_copied: Bool,
  is_doubted: Bool,
}

fn said_of(sources: [Source], year: Int) -> List<Said> {
  sources.flat_map(source => {
    line = ancestors(sources, source)
    source.tenures
      .filter(tenure => tenure.years.from <= year <= tenure.years.to)
      .map(tenure => Said {
        id: source.id,
        tops: originals(sources, source),
        name: who(tenure.owner),
        from: tenure.years.from,
        to: tenure.years.to,
        is_copied: line.any(up => mentions(up, who(tenure.owner))),
        is_doubted: is_in_doubt(sources, source, who(tenure.owner)),
      })
  })
}

// The standing of a year for one owner, or with none for the object.
fn model_standing(sources: [Source], year: Int, name: Name?) -> Standing {
  everyone = said_of(sources, year)
  said = everyone.filter(one => name is none or name == one.name)
  witnesses = said.filter(one => not one.is_copied and not one.is_doubted)
  rivals = everyone.filter(one => not one.is_copied and not one.is_doubted)
  if witnesses.any(
    a => rivals.any(b => a.id != b.id and a.name != b.name and a.to > b.from and b.to > a.from)
  ) {
    return :disputed
  }

  if witnesses.any(
    a => witnesses.any(b => a.name == b.name and a.tops.all(id => not b.tops.has(id)))
  ) {
    return :corroborated
  }

  if witnesses.size > 0 { return :single }
  if said.is_empty() {
    :unclaimed
  } else if said.all(one => one.is_doubted) {
    :doubted
  } else {
    :retold
  }
}

fn standing_in(runs: [Run], year: Int) -> Standing {
  runs.first_where(run => run.years.has(year))?.standing else :unclaimed
}

fn supported(outline: Outline) -> Int { Timeline.of(outline)?.supported_years() else 0 }

fn check(outline: Outline) {
  sources = outline.sources()
  for source in sources {
    expect not ancestors(sources, source).any(up => up.date.earliest() > source.date.latest())
  }

  timeline = Timeline.of(outline) else return
  expect timeline.lanes.size
    == Name.all.count(name => sources.any(source => mentions(source, name)))
  for year in 1989..=1999 {
    expect standing_in(timeline.overall, year) == model_standing(sources, year, none)
    for lane in timeline.lanes {
      expect standing_in(lane.runs, year) == model_standing(sources, year, who(lane.owner))
    }
  }

  standings = timeline.overall.flat_map(run => List.filled(run.years.length(), run.standing))
  var modeled = List<Standing>()
  for year in timeline.years.from..=timeline.years.to {
    modeled.push(model_standing(sources, year, none))
  }

  expect standings == modeled
  expect timeline.claimed_years() == modeled.count(standing => standing != :unclaimed)
  expect timeline.supported_years()
    == modeled.count(standing => standing is :single | :corroborated | :disputed)
  for standing in Standing.all {
    expect timeline.years_of(standing) == modeled.count(other => other == standing)
  }

  expect timeline.gaps().sum(gap => gap.years.length()) == modeled.size - timeline.supported_years()

  // What a lead says is at stake is what doubting it, or clearing it, really changes.
  for lead in leads(outline, tellings(outline)) {
    flipped = changes.with_doubt(outline, lead.source.id, not lead.source.is_doubted)
    gain = supported(flipped) - supported(outline)
    expect gain == if lead.source.is_doubted { lead.sole_years.size } else { -lead.sole_years.size }
  }
}

test "the timeline agrees with the model after any edits" (steps: List<Step>) {
  var outline = Outline.of([
    document(0, "1996", [held("Ann Lee", 1990, 1993)]),
    document(1, "1997", [held("Ann Lee", 1990, 1995)], under: 0),
    document(2, "1997-06", [held("B. O. Lee", 1993, 1996)]),
  ])

  for step in steps.first_items(12) {
    outline = apply(outline, step) catch _ { continue }
    check(outline)

    // Saving and loading loses nothing.
    expect Outline.from_stand_in(outline.stand_in()) == outline
  }
}

test "the timeline of any outline agrees with the model" (
  sketches: List<Sketch>,
  links: List<Link>,
) {
  check(drawn(sketches))
  check(drawn(sketches, links: links))
}

test "the timeline agrees with the model when each witness drew on several originals" (
  compilers: List<Compiler>,
) {
  check(drawn_as_compilers(compilers))
}

test "nesting an original never adds a supported or a disputed year" (
  sketches: List<Sketch>,
  links: List<Link>,
) {
  outline = drawn(sketches, links: links)
  before = Timeline.of(outline) else return
  for original in outline.sources().filter(source => source.relied_on is none) {
    for parent in outline.sources() {
      moved = changes.with_move(outline, original.id, parent.id) catch _ { continue }
      after = Timeline.of(moved) else panic("the claims are still there")
      expect after.claimed_years() == before.claimed_years()
      for year in 1990..=1996 {
        (was, now) = (standing_in(before.overall, year), standing_in(after.overall, year))
        expect was.is_supported or not now.is_supported
        expect was == :disputed or now != :disputed
      }
    }
  }
}

// Each owner's witnesses in each year, and last their tally.
fn counts(outline: Outline) -> List<Int> {
  given = testimony(outline)
  Name.all.map(name => owner(name.spellings[0])).flat_map(named => {
    List.filled_by(7, at => count_witnesses(given, named, 1990 + at))
      + [tally_witnesses(given, named)]
  })
}

test "saying that a source also relied on another never gives an owner more witnesses" (
  sketches: List<Sketch>,
  links: List<Link>,
  compilers: List<Compiler>,
) {
  for outline in [drawn(sketches, links: links), drawn_as_compilers(compilers)] {
    before = counts(outline)
    for source in outline.sources() {
      for other in outline.sources() {
        linked = changes.with_link(outline, source.id, other.id) catch _ { continue }
        for at, count in counts(linked) { expect count <= before[at] }
      }
    }
  }
}

// The strip, which has the totals, and then each owner's lane.
fn standings_of(outline: Outline) -> List<List<Run>> {
  timeline = Timeline.of(outline) else return []
  lanes = timeline.lanes.sorted_by(lane => Int(who(lane.owner)))
  [timeline.overall][..] + lanes.map(lane => lane.runs)
}

test "which of its sources a copy is nested under changes no standing and no count" (
  sketches: List<Sketch>,
  links: List<Link>,
  compilers: List<Compiler>,
) {
  for outline in [drawn(sketches, links: links), drawn_as_compilers(compilers)] {
    for source in outline.sources() {
      for other in source.also_relied_on {
        moved = changes.with_move(outline, source.id, other)
        expect standings_of(moved) == standings_of(outline) and counts(moved) == counts(outline)
      }
    }
  }
}
