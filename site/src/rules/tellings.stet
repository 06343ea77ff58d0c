// Traces each claim back to where it first appears, and notes how it changed on the way.
import ./dates { Span }
import ./outline { Entry, Outline }
import ./source { NameKey, Owner, Source, SourceId, Tenure, Wording }

// A way in which a copy is more confident than what it copied.
pub type Growth = firmer(from: Wording, to: Wording) | lost_circa | added(years: Span)

pub Growth is Shown {
  fn text(self) -> Text {
    match self {
      :firmer(from, :certain) => "drops “{from.label}”"
      :firmer(from, to) => "“{from.label}” becomes “{to.label}”"
      :lost_circa => "drops “circa”"
      :added(years) => "adds {years}"
    }
  }
}

// One claim, as one source tells it.
pub data Telling {
  source: SourceId,
  tenure: Tenure,
  // The sources above it that name the same owner, beginning with the one where the claim first
  // appears.
  via: List<SourceId>,
  // Whether this source, or one of those, is doubted.
  is_doubted: Bool,
  // The spells that those sources gave the owner.
  inherited: List<Span>,
  // Its years that the claim didn't have when it first appeared.
  stretch: List<Span>,
  growth: List<Growth>,
}

pub fn Telling.is_first(self) -> Bool { @via.is_empty() }

pub fn Telling.first_source(self) -> SourceId { @via.first() else @source }

pub fn count_sources(all: [Telling]) -> Int { Set.of(all.map(telling => telling.source)).size }

// Every claim of every source, in the outline's order.
pub fn tellings(outline: Outline) -> List<Telling> {
  outline.entries.flat_map(
    entry => entry.source.tenures.map(tenure => trace_back(outline, entry, tenure))
  )
}

fn trace_back(outline: Outline, entry: Entry, tenure: Tenure) -> Telling {
  earlier =
    entry.above.map(up => outline.entries[up].source).filter(source => source.names(tenure.owner))
  line = earlier.map(source => tenures_of(source, tenure.owner))
  inherited = line.flat_map(years_of)
  Telling {
    source: entry.source.id,
    tenure,
    via: earlier.map(source => source.id),
    is_doubted: entry.source.is_doubted or earlier.any(source => source.is_doubted),
    inherited,
    stretch: if line.first() is some(first) { tenure.years.without(years_of(first)) } else { [] },
    growth: growth(line, inherited, tenure),
  }
}

fn tenures_of(source: Source, owner: Owner) -> List<Tenure> {
  source.tenures.filter(tenure => tenure.owner.key == owner.key)
}

fn years_of(spells: List<Tenure>) -> List<Span> { spells.map(spell => spell.years) }

// `line` has the spells that each source above gave the owner, with the nearest source last.
fn growth(line: [List<Tenure>], inherited: [Span], tenure: Tenure) -> List<Growth> {
  nearest = line.last() else return []
  added = tenure.years.without(inherited)
  hedges = if added == [tenure.years] {
    closest = closest_spell(nearest, tenure.years)
    dropped_hedges([[closest]], closest.years, tenure)
  } else {
    dropped_hedges(line, tenure.years, tenure)
  }

  hedges + added.map(years => Growth.added(years))
}

// A claim whose years are all new has no year to be compared in, so this spell stands for it.
fn closest_spell(spells: [Tenure], years: Span) -> Tenure {
  spells.min_by(spell => max(spell.years.from - years.to, years.from - spell.years.to))
    else panic("the source names this owner")
}

// How the retelling is surer than `line` was of any of these years.
fn dropped_hedges(line: [List<Tenure>], years: Span, retold: Tenure) -> List<Growth> {
  var found = List<Growth>()
  weakest = Wording.all.first_where(wording => {
    Int(wording) < Int(retold.wording)
      and was_hedged(line, years, spell => Int(spell.wording) <= Int(wording))
  })

  if weakest is some(wording) { found.push(:firmer(wording, retold.wording)) }
  if not retold.is_approximate and was_hedged(line, years, spell => spell.is_approximate) {
    found.push(:lost_circa)
  }

  found
}

// Whether the nearest source to give one of these years gave it only with a hedge. A source may
// have several spells for one owner, so whole spells can't be compared.
fn was_hedged(line: [List<Tenure>], years: Span, is_hedged: fn(Tenure) -> Bool) -> Bool {
  for year in years.from..=years.to {
    nearest = line.last_where(spells => spells.any(spell => spell.years.has(year))) else continue
    if nearest.all(spell => not spell.years.has(year) or is_hedged(spell)) { return true }
  }

  false
}

// Each owner once, in the order in which they're said to have had the object.
pub fn owners(all: [Telling]) -> List<Owner> {
  var found = Map<NameKey, Owner>()
  for telling in all.sorted_by(
    told => (not told.is_first(), told.tenure.years.from, told.tenure.years.to)
  ) {
    _ = found.get_or_insert(telling.tenure.owner.key, telling.tenure.owner)
  }

  found.values()
}
