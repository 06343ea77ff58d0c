// Traces each claim back to where it first appears, and notes how it changed on the way.
import ./dates { Span }
import ./outline { Entry, Outline }
import ./source { NameKey, Owner, Source, SourceId, Tenure, Wording }

// A way in which a copy is more confident than what it copied.
pub type Growth = firmer(from: Wording, to: Wording) | lost_circa | added(years: Span)

pub Growth is Shown {
  fn text(self) -> Text {
    match self {
      :firmer(from, :certain) => "drops “{from.label}”"
      :firmer(from, to) => "“{from.label}” becomes “{to.label}”"
      :lost_circa => "drops “circa”"
      :added(years) => "adds {years}"
    }
  }
}

// One claim, as one source tells it.
pub data Telling {
  source: SourceId,
  tenure: Tenure,
  // The sources above it that name the same owner, beginning with the one where the claim first
  // appears.
  via: List<SourceId>,
  // Whether this source, or one of those, is doubted.
  is_doubted: Bool,
  // The spells that those sources gave the owner.
  inherited: List<Span>,
  // Its years that the claim didn't have when it first appeared.
  stretch: List<Span>,
  growth: List<Growth>,
}

pub fn Telling.is_first(self) -> Bool { @via.is_empty() }

pub fn Telling.first_source(self) -> SourceId { @via.first() else @source }

pub fn count_sources(all: [Telling]) -> Int { Set.of(all.map(telling => telling.source)).size }

// Every claim of every source, in the outline's order.
pub fn tellings(outline: Outline) -> List<Telling> {
  claim are_all_told(outline, result)

  outline.in_order()
    .flat_map(entry => entry.source.tenures.map(tenure => trace_back(outline, entry, tenure)))
}

pub spec fn are_all_told(outline: Outline, told: [Telling]) -> Bool {
  (every telling in told {
    any entry in outline.entries { tells(outline, entry, telling) }
  })
    and every entry in outline.entries {
      every tenure in entry.source.tenures {
        any telling in told { telling.tenure == tenure and tells(outline, entry, telling) }
      }
    }
}

// The telling is one of this source's claims. It's in doubt just when it passed through a doubted
// source, and it first appears here just when nothing above names its owner.
pub spec fn tells(outline: Outline, entry: Entry, telling: Telling) -> Bool {
  owner = telling.tenure.owner
  telling.source == entry.source.id
    and entry.source.tenures.has(telling.tenure)
    and (every years in telling.inherited { is_spell_above(outline, entry, owner, years) })
    and telling.is_first()
      == (every up in entry.above { not outline.entries[up].source.names(owner) })
    and telling.is_doubted
      == (entry.source.is_doubted or any up in entry.above {
        outline.entries[up].source.is_doubted and outline.entries[up].source.names(owner)
      })
}

spec fn is_spell_above(outline: Outline, entry: Entry, owner: Owner, years: Span) -> Bool {
  any up in entry.above {
    any spell in outline.entries[up].source.tenures {
      spell.owner.key == owner.key and spell.years == years
    }
  }
}

fn trace_back(outline: Outline, entry: Entry, tenure: Tenure) -> Telling {
  proved require outline.entries.has(entry) and entry.source.tenures.has(tenure)
  claim result.tenure == tenure and tells(outline, entry, result)

  // The years that it's said to add are just those of a retelling that no source above it gave.
  claim every year: Int {
    adds(result.growth, year)
      == (not result.is_first()
        and tenure.years.has(year)
        and not is_given_above(outline, entry, tenure.owner, year))
  }

  // One that's surer of a year than the source it relied on is said to have dropped the hedge.
  claim if entry.above.last() is some(up) {
    notes_hedges(result.growth, tenures_of(outline.entries[up].source, tenure.owner), tenure)
  }

  // A source that copies a claim word for word is never accused of changing it.
  claim if entry.above.last() is some(up) and outline.entries[up].source.tenures.has(tenure) {
    result.growth.is_empty()
  }

  earlier = named_above(outline, entry, tenure.owner)
  line = earlier.map(source => tenures_of(source, tenure.owner))
  inherited = all_years(line)
  prove every up in entry.above {
    if outline.entries[up].source.names(tenure.owner) {
      line.has(tenures_of(outline.entries[up].source, tenure.owner))
    }
  }

  prove every spells in line {
    any up in entry.above {
      spells == tenures_of(outline.entries[up].source, tenure.owner)
    }
  }

  prove every year: Int {
    if is_given_above(outline, entry, tenure.owner, year) {
      any spells in line {
        any spell in spells { spell.years.has(year) }
      }
    }
  }

  prove every year: Int {
    (any spell in inherited { spell.has(year) })
      == is_given_above(outline, entry, tenure.owner, year)
  }

  prove every years in inherited { is_spell_above(outline, entry, tenure.owner, years) }

  Telling {
    source: entry.source.id,
    tenure,
    via: earlier.map(source => source.id),
    is_doubted: entry.source.is_doubted or earlier.any(source => source.is_doubted),
    inherited,
    stretch: if line.first() is some(first) { tenure.years.without(years_of(first)) } else { [] },
    growth: growth(line, inherited, tenure),
  }
}

spec fn is_given_above(outline: Outline, entry: Entry, owner: Owner, year: Int) -> Bool {
  any up in entry.above {
    any spell in outline.entries[up].source.tenures {
      spell.owner.key == owner.key and spell.years.has(year)
    }
  }
}

spec fn adds(growth: [Growth], year: Int) -> Bool {
  any change in growth { change is :added(years) and years.has(year) }
}

spec fn notes_hedges(growth: [Growth], copied: [Tenure], retold: Tenure) -> Bool {
  every year in retold.years.from..=retold.years.to {
    if any spell in copied { spell.years.has(year) } {
      was_less_sure = every spell in copied {
        not spell.years.has(year) or Int(spell.wording) < Int(retold.wording)
      }

      was_circa = every spell in copied { not spell.years.has(year) or spell.is_approximate }
      (not was_less_sure or any change in growth { change is :firmer(_, _) })
        and (not was_circa or retold.is_approximate or growth.has(:lost_circa))
    }
  }
}

fn named_above(outline: Outline, entry: Entry, owner: Owner) -> List<Source> {
  proved require outline.entries.has(entry)
  claim every source in result {
    source.names(owner) and any up in entry.above { outline.entries[up].source == source }
  }

  claim every up in entry.above {
    if outline.entries[up].source.names(owner) { result.has(outline.entries[up].source) }
  }

  claim if entry.above.last() is some(up) and outline.entries[up].source.names(owner) {
    result.last() == outline.entries[up].source
  }

  entry.above.map(up => outline.entries[up].source).filter(source => source.names(owner))
}

fn all_years(line: [List<Tenure>]) -> List<Span> {
  claim every spells in line {
    every spell in spells { result.has(spell.years) }
  }

  claim every years in result {
    any spells in line {
      any spell in spells { spell.years == years }
    }
  }

  line.flat_map(years_of)
}

fn tenures_of(source: Source, owner: Owner) -> List<Tenure> {
  claim every tenure: Tenure {
    result.has(tenure) == (source.tenures.has(tenure) and tenure.owner.key == owner.key)
  }

  source.tenures.filter(tenure => tenure.owner.key == owner.key)
}

fn years_of(spells: List<Tenure>) -> List<Span> { spells.map(spell => spell.years) }

// `line` has the spells that each source above gave the owner, with the nearest source last.
fn growth(line: [List<Tenure>], inherited: [Span], tenure: Tenure) -> List<Growth> {
  claim every year: Int {
    adds(result, year)
      == (not line.is_empty()
        and tenure.years.has(year)
        and not any spell in inherited { spell.has(year) })
  }

  claim if line.last() is some(nearest) and nearest.has(tenure) and inherited.has(tenure.years) {
    result.is_empty()
  }

  claim if line.last() is some(nearest) and every spell in nearest { inherited.has(spell.years) } {
    notes_hedges(result, nearest, tenure)
  }

  nearest = line.last() else return []
  added = tenure.years.without(inherited)
  hedges = if added == [tenure.years] {
    closest = closest_spell(nearest, tenure.years)
    dropped_hedges([[closest]], closest.years, tenure)
  } else {
    dropped_hedges(line, tenure.years, tenure)
  }

  hedges + added.map(years => Growth.added(years))
}

// A claim whose years are all new has no year to be compared in, so this spell stands for it.
fn closest_spell(spells: [Tenure], years: Span) -> Tenure {
  spells.min_by(spell => max(spell.years.from - years.to, years.from - spell.years.to))
    else panic("the source names this owner")
}

spec fn is_nearest_to_give(line: [List<Tenure>], at: Size, year: Int) -> Bool {
  at < line.size
    and (any spell in line[at] { spell.years.has(year) })
    and every later in at + 1..line.size {
      every spell in line[later] { not spell.years.has(year) }
    }
}

spec fn is_only_circa(line: [List<Tenure>], year: Int) -> Bool {
  any at, spells in line {
    is_nearest_to_give(line, at, year)
      and every spell in spells { not spell.years.has(year) or spell.is_approximate }
  }
}

spec fn is_less_sure(line: [List<Tenure>], year: Int, wording: Wording) -> Bool {
  any at, spells in line {
    is_nearest_to_give(line, at, year) and every spell in spells {
      not spell.years.has(year) or Int(spell.wording) < Int(wording)
    }
  }
}

// How the retelling is surer than `line` was of any of these years.
fn dropped_hedges(line: [List<Tenure>], years: Span, retold: Tenure) -> List<Growth> {
  claim every change in result { change is not :added(_) }
  claim result.has(:lost_circa)
    == (not retold.is_approximate
      and any year in years.from..=years.to { is_only_circa(line, year) })
  claim (any change in result { change is :firmer(_, _) })
    == any year in years.from..=years.to { is_less_sure(line, year, retold.wording) }

  var found = List<Growth>()
  weakest = Wording.all.first_where(wording => {
    Int(wording) < Int(retold.wording)
      and was_hedged(line, years, spell => Int(spell.wording) <= Int(wording))
  })

  if weakest is some(wording) { found.push(:firmer(wording, retold.wording)) }
  if not retold.is_approximate and was_hedged(line, years, spell => spell.is_approximate) {
    found.push(:lost_circa)
  }

  found
}

// Whether the nearest source to give one of these years gave it only with a hedge. A source may
// have several spells for one owner, so whole spells can't be compared.
fn was_hedged(line: [List<Tenure>], years: Span, is_hedged: fn(Tenure) -> Bool) -> Bool {
  claim result == any year in years.from..=years.to {
    any at, spells in line {
      is_nearest_to_give(line, at, year)
        and every spell in spells { not spell.years.has(year) or is_hedged(spell) }
    }
  }

  for year in years.from..=years.to {
    nearest = line.last_where(spells => spells.any(spell => spell.years.has(year))) else continue
    if nearest.all(spell => not spell.years.has(year) or is_hedged(spell)) { return true }
  }

  false
}

// Each owner once, in the order in which they're said to have had the object.
pub fn owners(all: [Telling]) -> List<Owner> {
  claim result.all_distinct(owner => owner.key)
  claim every telling in all {
    any owner in result { owner.key == telling.tenure.owner.key }
  }

  claim every owner in result {
    any telling in all { owner == telling.tenure.owner }
  }

  var found = Map<NameKey, Owner>()
  for telling in all.sorted_by(
    told => (not told.is_first(), told.tenure.years.from, told.tenure.years.to)
  ) {
    invariant every key, owner in found { owner.key == key }
    invariant every _, owner in found {
      any told in all { owner == told.tenure.owner }
    }

    _ = found.get_or_insert(telling.tenure.owner.key, telling.tenure.owner)
  }

  found.values()
}
