// Traces each claim back to where it first appears, and notes how it changed on the way.
import ./beginnings { began_somewhere, first_told }
import ./dates { Span }
import ./doubt { Doubts, are_right, doubts_in, is_in_doubt }
import ./outline { Entry, Outline, has_all_above }
import ./routes { Sought, is_nearest, nearest }
import ./source { Owner, Source, SourceId, Tenure, Wording }
import ./witnesses { is_named_above }

part proofs/retelling

// A way in which a copy is more confident than what it copied.
pub type Growth = firmer(from: Wording, to: Wording) | lost_circa | added(years: Span)

pub Growth is Shown {
  fn text(self) -> Text {
    match self {
      :firmer(from, :certain) => "drops “{from.label}”"
      :firmer(from, to) => "“{from.label}” becomes “{to.label}”"
      :lost_circa => "drops “circa”"
      :added(years) => "adds {years}"
    }
  }
}

// One claim, as one source tells it.
pub data Telling {
  source: SourceId,
  tenure: Tenure,
  // The sources above it in which the claim first appears, in the outline's order.
  origins: List<SourceId>,
  // Whether this source is doubted, or the claim is in doubt in all that it was taken from.
  is_doubted: Bool,
  // The spells that the sources above gave the owner, where those claims aren't in doubt.
  inherited: List<Span>,
  // Its years that the claim didn't have when it first appeared.
  stretch: List<Span>,
  growth: List<Growth>,
}

pub fn Telling.is_first(self) -> Bool { @origins.is_empty() }

pub fn count_sources(all: [Telling]) -> Int { Set.of(all.map(telling => telling.source)).size }

// Every claim of every source, in the outline's order.
pub fn tellings(outline: Outline) -> List<Telling> {
  claim are_all_told(outline, result)

  doubts = doubts_in(outline)
  var told = List<Telling>()
  positions = outline.positions_in_order()
  for row, at in positions {
    invariant every done in positions[..row] {
      every tenure in outline.entries[done].source.tenures {
        any telling in told { telling.tenure == tenure and tells(outline, done, telling) }
      }
    }

    told.append(tellings_of(outline, at, doubts))
  }

  told
}

fn tellings_of(outline: Outline, at: Size, doubts: Doubts) -> List<Telling> {
  proved require at < outline.entries.size and are_right(doubts, outline, outline.entries.size)
  claim every telling in result { tells(outline, at, telling) }
  claim every tenure in outline.entries[at].source.tenures {
    any telling in result { telling.tenure == tenure }
  }

  outline.entries[at].source.tenures.map(tenure => trace_back(outline, at, tenure, doubts))
}

pub spec fn are_all_told(outline: Outline, told: [Telling]) -> Bool {
  (every telling in told {
    any at, _ in outline.entries { tells(outline, at, telling) }
  })
    and every at, entry in outline.entries {
      every tenure in entry.source.tenures {
        any telling in told { telling.tenure == tenure and tells(outline, at, telling) }
      }
    }
}

// The telling is one of this source's claims. It's in doubt just when it should be, and it first
// appears here just when nothing above names its owner.
pub spec fn tells(outline: Outline, at: Size, telling: Telling) -> Bool {
  at < outline.entries.size and {
    (entry, owner) = (outline.entries[at], telling.tenure.owner)
    telling.source == entry.source.id
      and entry.source.tenures.has(telling.tenure)
      and (every years in telling.inherited { is_undoubted_above(outline, entry, owner, years) })
      and telling.is_first() != is_named_above(outline, entry, owner)
      and telling.is_doubted == is_in_doubt(outline, at, owner.key)
  }
}

spec fn is_undoubted_above(outline: Outline, entry: Entry, owner: Owner, years: Span) -> Bool {
  any up in entry.above {
    not is_in_doubt(outline, up, owner.key) and any spell in outline.entries[up].source.tenures {
      spell.owner.key == owner.key and spell.years == years
    }
  }
}

fn trace_back(outline: Outline, at: Size, tenure: Tenure, doubts: Doubts) -> Telling {
  proved require at < outline.entries.size and outline.entries[at].source.tenures.has(tenure)
  proved require are_right(doubts, outline, outline.entries.size)
  claim result.tenure == tenure and tells(outline, at, result)
  claim result.growth == growth(outline, at, tenure)

  (entry, owner) = (outline.entries[at], tenure.owner)
  origins = first_told(outline, entry.above, owner)
  undoubted = entry.above.filter(up => not doubts.has((up, owner.key)))
  first_years = origins.flat_map(source => tenures_of(source, owner)).map(spell => spell.years)
  inherited = spells_in(outline, undoubted, owner)
  prove every spell in inherited { is_undoubted_above(outline, entry, owner, spell.years) }
  prove every up in entry.above {
    if outline.entries[up].source.names(owner) { not origins.is_empty() }
  } by {
    began_somewhere(outline, up, owner)
    has_all_above(outline, at)
  }

  prove origins.is_empty() != is_named_above(outline, entry, owner)
  Telling {
    source: entry.source.id,
    tenure,
    origins: origins.map(source => source.id),
    is_doubted: doubts.has((at, owner.key)),
    inherited: inherited.map(spell => spell.years),
    stretch: if origins.is_empty() { [] } else { tenure.years.without(first_years) },
    growth: growth(outline, at, tenure),
  }
}

fn tenures_of(source: Source, owner: Owner) -> List<Tenure> {
  claim every tenure: Tenure {
    result.has(tenure) == (source.tenures.has(tenure) and tenure.owner.key == owner.key)
  }

  source.tenures.filter(tenure => tenure.owner.key == owner.key)
}

// All that the sources at these positions say of the owner.
fn spells_in(outline: Outline, among: [Size], owner: Owner) -> List<Tenure> {
  proved require every at in among { at < outline.entries.size }
  claim every spell: Tenure {
    result.has(spell)
      == (spell.owner.key == owner.key
        and any at in among { outline.entries[at].source.tenures.has(spell) })
  }

  among.flat_map(at => tenures_of(outline.entries[at].source, owner))
}

fn growth(outline: Outline, at: Size, tenure: Tenure) -> List<Growth> {
  proved require at < outline.entries.size

  spec entry = outline.entries[at]
  spec years = tenure.years

  // The years that it's said to add are just those of a retelling that no source above it gave.
  claim every year: Int {
    adds(result, year)
      == (is_named_above(outline, entry, tenure.owner)
        and years.has(year)
        and not is_given_above(outline, entry, tenure.owner, year))
  }

  // Unless all its years are new, it drops a hedge just when it's surer of one on every route.
  claim if any year in years.from..=years.to {
    is_given_above(outline, entry, tenure.owner, year)
  } {
    (any change in result { change is :firmer(_, _) })
        == (tenure.wording != :rumored
          and was_hedged(outline, at, tenure, spell => Int(spell.wording) < Int(tenure.wording)))
      and result.has(:lost_circa)
        == (not tenure.is_approximate
          and was_hedged(outline, at, tenure, spell => spell.is_approximate))
  }

  // A source that copies a claim word for word, from any that it relied on, is never accused.
  claim if any parent in entry.parents { outline.entries[parent].source.tenures.has(tenure) } {
    result.is_empty()
  }

  earlier = spells_in(outline, outline.entries[at].above, tenure.owner)
  prove earlier.is_empty() != is_named_above(outline, entry, tenure.owner)
  prove every year: Int {
    (any spell in earlier { spell.years.has(year) })
      == is_given_above(outline, entry, tenure.owner, year)
  }

  if earlier.is_empty() { return [] }
  added = tenure.years.without(earlier.map(spell => spell.years))
  prove every year: Int {
    (any span in added { span.has(year) })
      == (years.has(year) and not is_given_above(outline, entry, tenure.owner, year))
  }

  compared = nearest_spells(outline, at, tenure, added)
  hedges = if compared.is_empty() {
    dropped_hedges([closest_spells(outline, at, tenure)], tenure)
  } else {
    dropped_hedges(compared, tenure)
  }

  prove if any parent in entry.parents { outline.entries[parent].source.tenures.has(tenure) } {
    added.is_empty() and hedges.is_empty()
  } by {
    prove every year in years.from..=years.to {
      is_given_above(outline, entry, tenure.owner, year)
        and is_nearest_spell(outline, at, tenure.owner, year, tenure)
    }

    prove not compared.is_empty() and every spells in compared { spells.has(tenure) }
    prove every span in added { span.has(span.from) and not years.has(span.from) }
    prove every change in hedges { false }
  }

  prove if any year in years.from..=years.to {
    is_given_above(outline, entry, tenure.owner, year)
  } {
    not compared.is_empty()
  }

  proof compares_each_year(outline, at, tenure, added, compared, spell => spell.is_approximate)
  proof compares_each_year(
    outline,
    at,
    tenure,
    added,
    compared,
    spell => Int(spell.wording) < Int(tenure.wording),
  )

  spec dropped = hedges
  changes = hedges + added.map(span => Growth.added(span))
  prove every year: Int {
    adds(changes, year) == any span in added { span.has(year) }
  }

  prove changes.has(:lost_circa) == dropped.has(:lost_circa)
  prove (any change in changes { change is :firmer(_, _) })
    == any change in dropped { change is :firmer(_, _) }
  changes
}

spec fn is_given_above(outline: Outline, entry: Entry, owner: Owner, year: Int) -> Bool {
  any up in entry.above {
    any spell in outline.entries[up].source.tenures {
      spell.owner.key == owner.key and spell.years.has(year)
    }
  }
}

spec fn adds(growth: [Growth], year: Int) -> Bool {
  any change in growth { change is :added(years) and years.has(year) }
}

// The spell gives the owner this year, in the nearest source that does on some route.
spec fn is_nearest_spell(
  outline: Outline,
  at: Size,
  owner: Owner,
  year: Int,
  spell: Tenure,
) -> Bool {
  spell.owner.key == owner.key and spell.years.has(year) and any up, entry in outline.entries {
    is_nearest(outline, at, up, Sought { owner: owner.key, year })
      and entry.source.tenures.has(spell)
  }
}

// Some year of the retelling was given above, and on every route only with a hedge.
spec fn was_hedged(
  outline: Outline,
  at: Size,
  retold: Tenure,
  is_hedged: fn(Tenure) -> Bool,
) -> Bool {
  at < outline.entries.size and any year in retold.years.from..=retold.years.to {
    is_given_above(outline, outline.entries[at], retold.owner, year) and every spell: Tenure {
      not is_nearest_spell(outline, at, retold.owner, year, spell) or is_hedged(spell)
    }
  }
}

// For each year that the claim didn't add, the spells in which the nearest sources gave it. A
// source may have several spells for one owner, so whole spells can't be compared.
fn nearest_spells(outline: Outline, at: Size, tenure: Tenure, added: [Span]) -> List<List<Tenure>> {
  proved require at < outline.entries.size
  claim has_each_year(outline, at, tenure, added, result)

  var found = List<List<Tenure>>()
  for year in tenure.years.from..=tenure.years.to {
    if added.any(years => years.has(year)) { continue }
    found.push(nearest_in(outline, at, tenure.owner, year))
  }

  found
}

fn nearest_in(outline: Outline, at: Size, owner: Owner, year: Int) -> List<Tenure> {
  proved require at < outline.entries.size
  claim are_nearest(outline, at, owner, year, result)

  givers = nearest(outline, at, Sought { owner: owner.key, year })
  spells_in(outline, givers, owner).filter(spell => spell.years.has(year))
}

// A claim whose years are all new has no year to be compared in. So the closest spell stands for
// it, in each source that it was taken from.
fn closest_spells(outline: Outline, at: Size, tenure: Tenure) -> List<Tenure> {
  years = tenure.years
  nearest(outline, at, Sought { owner: tenure.owner.key }).map(up => {
    tenures_of(outline.entries[up].source, tenure.owner)
        .min_by(spell => max(spell.years.from - years.to, years.from - spell.years.to))
      else panic("the source names this owner")
  })
}

// How the retelling is surer than all the spells in one of these lists.
fn dropped_hedges(compared: [List<Tenure>], retold: Tenure) -> List<Growth> {
  claim every change in result { change is not :added(_) }
  claim result.has(:lost_circa)
    == (not retold.is_approximate and any spells in compared {
      every spell in spells { spell.is_approximate }
    })

  claim (any change in result { change is :firmer(_, _) })
    == (retold.wording != :rumored and any spells in compared {
      every spell in spells { Int(spell.wording) < Int(retold.wording) }
    })

  var found = List<Growth>()
  weakest = Wording.all.first_where(wording => {
    Int(wording) < Int(retold.wording)
      and compared.any(spells => spells.all(spell => Int(spell.wording) <= Int(wording)))
  })

  if weakest is some(wording) { found.push(:firmer(wording, retold.wording)) }
  if not retold.is_approximate
      and compared.any(spells => spells.all(spell => spell.is_approximate)) {
    found.push(:lost_circa)
  }

  found
}
