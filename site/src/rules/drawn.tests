// Outlines for tests to draw, and what the slow models know about them. Nothing here reads an
// entry's `above` or an owner's key, so a slip in those can't be in a model too.
import ./dates { Year }
import ./outline { Outline }
import ./samples { document, held }
import ./source { Owner, Source, SourceId, Tenure, Wording }

// With so few owners and years, drawn claims often meet.
pub type Early = Int where 1990 <= it <= 1996
pub type Way = Int where 0 <= it <= 2

// A model knows an owner by this table.
pub table Name | spellings: List<Text> {
  ann          | ["Ann Lee", "ANN LEE", "annlee"]
  bo           | ["B. O. Lee", "B.O. Lee", "b . o . lee"]
  cy           | ["Cy d'Este", "cy d’este", "Cy D‘ Este"]
}

pub fn who(owner: Owner) -> Name {
  Name.all.first_where(name => name.spellings.has(owner.name)) else panic("not in the table")
}

pub fn mentions(source: Source, name: Name) -> Bool {
  source.tenures.any(tenure => who(tenure.owner) == name)
}

pub fn parents(sources: [Source], source: Source) -> List<Source> {
  sources.filter(other => source.relied_on == other.id or source.also_relied_on.has(other.id))
}

// Each way down from an original to the source, which is left out. An original has one empty route.
pub fn routes(sources: [Source], source: Source) -> List<List<Source>> {
  if source.relied_on is none { return [[]] }
  parents(sources, source)
    .flat_map(parent => routes(sources, parent).map(route => route + [parent]))
}

// All that a source descends from, in the order of `sources`.
pub fn ancestors(sources: [Source], source: Source) -> List<Source> {
  ids = routes(sources, source).flat_map(route => route.map(up => up.id))
  sources.filter(other => ids.has(other.id))
}

pub fn originals(sources: [Source], source: Source) -> List<SourceId> {
  routes(sources, source).map(route => route.first()?.id else source.id)
}

pub fn share_an_original(sources: [Source], one: Source, other: Source) -> Bool {
  originals(sources, one).any(id => originals(sources, other).has(id))
}

// The most of these witnesses of which no two share an original.
pub fn most_apart(sources: [Source], witnesses: [Source]) -> Int {
  first = witnesses.first() else return 0
  apart = witnesses.filter(other => not share_an_original(sources, first, other))
  max(1 + most_apart(sources, apart), most_apart(sources, witnesses[1..]))
}

// A source's claims about the owners that nothing above it names.
pub fn own_claims(sources: [Source], source: Source) -> List<Tenure> {
  source.tenures.filter(
    tenure => not ancestors(sources, source).any(up => mentions(up, who(tenure.owner)))
  )
}

pub fn has_year(tenure: Tenure, year: Int) -> Bool { tenure.years.from <= year <= tenure.years.to }

// The nearest source that names the owner, on each route that has one.
pub fn taken_from(sources: [Source], source: Source, name: Name) -> List<Source> {
  routes(sources, source).filter_map(route => route.last_where(up => mentions(up, name)))
}

pub fn is_in_doubt(sources: [Source], source: Source, name: Name) -> Bool {
  nearest = taken_from(sources, source, name)
  source.is_doubted
    or (not nearest.is_empty() and nearest.all(up => is_in_doubt(sources, up, name)))
}

// The sources above in which a claim about the owner first appears.
pub fn beginnings(sources: [Source], source: Source, name: Name) -> List<Source> {
  ancestors(sources, source)
    .filter(up => mentions(up, name) and taken_from(sources, up, name).is_empty())
}

// Each claim that's testimony for this year, with its source, in the outline's order.
pub fn testifying(sources: [Source], year: Int) -> List<(Source, Name)> {
  sources.filter(source => not source.is_doubted).flat_map(source => {
    own_claims(sources, source)
      .filter(tenure => has_year(tenure, year))
      .map(tenure => (source, who(tenure.owner)))
  })
}

// Whether there's testimony, and it's all for one owner and makes one witness.
pub fn is_one_witness(sources: [Source], present: [(Source, Name)]) -> Bool {
  Set.of(present.map(((_, name)) => name)).size == 1
    and most_apart(sources, Set.of(present.map(((source, _)) => source)).keys()) == 1
}

pub data Spell { name: Name, way: Way, ends: (Early, Early), wording: Wording, circa: Bool }

pub fn Spell.tenure(self) -> Tenure {
  (from, to) = (min(@ends.0, @ends.1), max(@ends.0, @ends.1))
  held(@name.spellings[@way], from, to, wording: @wording, circa: @circa)
}

type Few = Int where 0 <= it <= 4

// A source, which relied on the one `back` places before it if there is one, and came `delay` years
// after that. One in five is doubted.
pub data Sketch { spells: List<Spell>, back: Few, delay: Way, luck: Few }

// Two sources, by their places in the list. The later one also relied on the other, if it can.
type Place = Int where 0 <= it <= 7
pub type Link = (Place, Place)

fn with_links(take unlinked: List<Source>, links: [Link]) -> Outline {
  var sources = unlinked
  for (a, b) in links.first_items(if sources.is_empty() { 0 } else { 10 }) {
    (one, other) = (a % sources.size, b % sources.size)
    (earlier, later) = (min(one, other), max(one, other))
    if earlier != later
        and sources[later].relied_on is some(parent)
        and not (sources[later].also_relied_on + [parent]).has(earlier)
        and sources[earlier].date.year <= sources[later].date.year {
      sources[later].also_relied_on.push(earlier)
    }
  }

  Outline.of(sources) catch _ { panic("a drawn outline keeps the rules") }
}

pub fn drawn(sketches: [Sketch], links: [Link] = []) -> Outline {
  var sources = List<Source>()
  for id, sketch in sketches.first_items(8) {
    parent = sources.get(id - sketch.back)
    sources.push(
      document(
        id,
        "{(parent?.date.year else 1996) + sketch.delay}",
        sketch.spells.first_items(4).map(spell => spell.tenure()),
        under: parent?.id,
        is_doubted: sketch.luck == 3,
      )
    )
  }

  with_links(sources, links)
}

// The sources of `drawn` seldom have a sibling that brings in the same owner. These are mostly
// copies of two originals that name nobody, and each has a claim.
pub fn drawn_as_siblings(sketches: [(Spell, Sketch)], links: [Link] = []) -> Outline {
  var sources: List<Source> = [document(0, "1996"), document(1, "1996", is_doubted: true)]
  for (spell, sketch) in sketches.first_items(6) {
    id = sources.size
    sources.push(
      document(
        id,
        "{1996 + id}",
        [spell.tenure()][..] + sketch.spells.first_items(sketch.delay).map(more => more.tenure()),
        under: [some(0), some(0), some(1), some(id - 1), none][sketch.back],
        is_doubted: sketch.luck == 3,
      )
    )
  }

  with_links(sources, links)
}

type Top = Int where 0 <= it <= 3

// Nor do drawn witnesses often have several originals. Each of these drew on up to three of four
// originals that name nobody, and most give the same owner.
pub data Compiler { spell: Spell, under: Top, also: List<Top>, luck: Few }

pub fn drawn_as_compilers(compilers: [Compiler]) -> Outline {
  var sources = List.filled_by(4, id => document(id, "1996"))
  for at, one in compilers.first_items(6) {
    spell = if one.luck == 4 { one.spell } else { Spell { ..one.spell, name: :ann } }
    others = one.also.first_items(2).map(id => Int(id)).filter(id => id != one.under)
    sources.push(
      document(
        4 + at,
        "{1997 + at}",
        [spell.tenure()],
        under: Int(one.under),
        also: Set.of(others).keys(),
        is_doubted: one.luck == 3,
      )
    )
  }

  Outline.of(sources) catch _ { panic("a drawn outline keeps the rules") }
}

// Every claim that gives this owner some of the years from 1990 to `last`.
pub fn all_spells(name: Name, last: Year) -> List<Tenure> {
  var found = List<Tenure>()
  for from in 1990..=last {
    for to in from..=last { found.push(held(name.spellings[0], Year(from), Year(to))) }
  }

  found
}
