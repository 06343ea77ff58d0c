// Traces each claim back to where it first appears, and notes how it changed on the way.
import ./dates { Span }
import ./outline { Entry, Outline }
import ./source { NameKey, Owner, Source, SourceId, Tenure, Wording }

// A way in which a copy is more confident than what it copied.
pub type Growth = firmer(from: Wording, to: Wording) | lost_circa | added(years: Span)

pub Growth is Shown {
  fn text(self) -> Text {
    match self {
      :firmer(from, :certain) => "drops “{from.label}”"
      :firmer(from, to) => "“{from.label}” becomes “{to.label}”"
      :lost_circa => "drops “circa”"
      :added(years) => "adds {years}"
    }
  }
}

// One claim, as one source tells it.
pub data Telling {
  source: SourceId,
  tenure: Tenure,
  // The sources above it that name the same owner, beginning with the one where the claim first
  // appears.
  via: List<SourceId>,
  // Whether this source, or one of those, is doubted.
  is_doubted: Bool,
  // The spells that those sources gave the owner.
  inherited: List<Span>,
  // Its years that the claim didn't have when it first appeared.
  stretch: List<Span>,
  growth: List<Growth>,
}

pub fn Telling.is_first(self) -> Bool { @via.is_empty() }

pub fn Telling.first_source(self) -> SourceId { @via.first() else @source }

pub fn count_sources(all: [Telling]) -> Int { Set.of(all.map(telling => telling.source)).size }

// Every claim of every source, in the outline's order.
pub fn tellings(outline: Outline) -> List<Telling> {
  outline.entries.flat_map(
    entry => entry.source.tenures.map(tenure => trace_back(outline, entry, tenure))
  )
}

fn trace_back(outline: Outline, entry: Entry, tenure: Tenure) -> Telling {
  earlier =
    entry.above.map(up => outline.entries[up].source).filter(source => source.names(tenure.owner))
  inherited = earlier.flat_map(source => years_given(source, tenure.owner))
  Telling {
    source: entry.source.id,
    tenure,
    via: earlier.map(source => source.id),
    is_doubted: entry.source.is_doubted or earlier.any(source => source.is_doubted),
    stretch: if earlier.first() is some(first) {
      tenure.years.without(years_given(first, tenure.owner))
    } else {
      []
    },
    growth: if earlier.last() is some(nearest) {
      growth(closest_tenure(nearest, tenure), tenure, tenure.years.without(inherited))
    } else {
      []
    },
    inherited,
  }
}

fn tenures_of(source: Source, owner: Owner) -> List<Tenure> {
  source.tenures.filter(tenure => tenure.owner.key == owner.key)
}

fn years_given(source: Source, owner: Owner) -> List<Span> {
  tenures_of(source, owner).map(tenure => tenure.years)
}

// A dealer may have had the object twice, so a copy is compared with the spell that it overlaps
// most.
fn closest_tenure(source: Source, copied: Tenure) -> Tenure {
  tenures_of(source, copied.owner).max_by(tenure => {
    min(tenure.years.to, copied.years.to) - max(tenure.years.from, copied.years.from)
  }) else panic("the source names this owner")
}

fn growth(before: Tenure, after: Tenure, new_years: [Span]) -> List<Growth> {
  var found = List<Growth>()
  if Int(after.wording) > Int(before.wording) { found.push(:firmer(before.wording, after.wording)) }
  if before.is_approximate and not after.is_approximate { found.push(:lost_circa) }
  for years in new_years { found.push(:added(years)) }
  found
}

// Each owner once, in the order in which they're said to have had the object.
pub fn owners(all: [Telling]) -> List<Owner> {
  var found = Map<NameKey, Owner>()
  for telling in all.sorted_by(
    told => (not told.is_first(), told.tenure.years.from, told.tenure.years.to)
  ) {
    _ = found.get_or_insert(telling.tenure.owner.key, telling.tenure.owner)
  }

  found.values()
}
