// Each claim as its source tells it: where it began, whether it's in doubt and how it has grown.
import ./beginnings { began_somewhere, first_told }
import ./dates { Span }
import ./doubt { Doubts, are_right, doubts_in, is_in_doubt }
import ./growth { Growth, growth }
import ./outline { Entry, Outline, has_all_above }
import ./source { Owner, SourceId, Tenure }
import ./witnesses { is_named_above }

// One claim, as one source tells it.
pub data Telling {
  source: SourceId,
  tenure: Tenure,
  // The sources above it in which the claim first appears, in the outline's order.
  origins: List<SourceId>,
  // Whether this source is doubted, or the claim is in doubt in all that it was taken from.
  is_doubted: Bool,
  // The spells that the sources above gave the owner, where those claims aren't in doubt.
  inherited: List<Span>,
  // Its years that the claim didn't have when it first appeared.
  stretch: List<Span>,
  growth: List<Growth>,
}

pub fn Telling.is_first(self) -> Bool { @origins.is_empty() }

pub fn count_sources(all: [Telling]) -> Int { Set.of(all.map(telling => telling.source)).size }

// Every claim of every source, in the outline's order.
pub fn tellings(outline: Outline) -> List<Telling> {
  claim are_all_told(outline, result)

  doubts = doubts_in(outline)
  var told = List<Telling>()
  positions = outline.positions_in_order()
  for row, at in positions {
    invariant every done in positions[..row] {
      every tenure in outline.entries[done].source.tenures {
        any telling in told { telling.tenure == tenure and tells(outline, done, telling) }
      }
    }

    told.append(tellings_of(outline, at, doubts))
  }

  told
}

fn tellings_of(outline: Outline, at: Size, doubts: Doubts) -> List<Telling> {
  proved require at < outline.entries.size and are_right(doubts, outline, outline.entries.size)
  claim every telling in result { tells(outline, at, telling) }
  claim every tenure in outline.entries[at].source.tenures {
    any telling in result { telling.tenure == tenure }
  }

  outline.entries[at].source.tenures.map(tenure => trace_back(outline, at, tenure, doubts))
}

pub spec fn are_all_told(outline: Outline, told: [Telling]) -> Bool {
  (every telling in told {
    any at, _ in outline.entries { tells(outline, at, telling) }
  })
    and every at, entry in outline.entries {
      every tenure in entry.source.tenures {
        any telling in told { telling.tenure == tenure and tells(outline, at, telling) }
      }
    }
}

// The telling is one of this source's claims. It's in doubt just when it should be, and it first
// appears here just when nothing above names its owner.
pub spec fn tells(outline: Outline, at: Size, telling: Telling) -> Bool {
  at < outline.entries.size and {
    (entry, owner) = (outline.entries[at], telling.tenure.owner)
    telling.source == entry.source.id
      and entry.source.tenures.has(telling.tenure)
      and (every years in telling.inherited { is_undoubted_above(outline, entry, owner, years) })
      and telling.is_first() != is_named_above(outline, entry, owner)
      and telling.is_doubted == is_in_doubt(outline, at, owner.key)
  }
}

spec fn is_undoubted_above(outline: Outline, entry: Entry, owner: Owner, years: Span) -> Bool {
  any up in entry.above {
    not is_in_doubt(outline, up, owner.key) and any spell in outline.entries[up].source.tenures {
      spell.owner.key == owner.key and spell.years == years
    }
  }
}

fn trace_back(outline: Outline, at: Size, tenure: Tenure, doubts: Doubts) -> Telling {
  proved require at < outline.entries.size and outline.entries[at].source.tenures.has(tenure)
  proved require are_right(doubts, outline, outline.entries.size)
  claim result.tenure == tenure and tells(outline, at, result)
  claim result.growth == growth(outline, at, tenure)

  (entry, owner) = (outline.entries[at], tenure.owner)
  origins = first_told(outline, entry.above, owner)
  undoubted = entry.above.filter(up => not doubts.has((up, owner.key)))
  first_years = origins.flat_map(source => source.tenures_of(owner)).map(spell => spell.years)
  inherited = outline.spells_in(undoubted, owner)
  prove every spell in inherited { is_undoubted_above(outline, entry, owner, spell.years) }
  prove every up in entry.above {
    if outline.entries[up].source.names(owner) { not origins.is_empty() }
  } by {
    began_somewhere(outline, up, owner)
    has_all_above(outline, at)
  }

  prove origins.is_empty() != is_named_above(outline, entry, owner)
  Telling {
    source: entry.source.id,
    tenure,
    origins: origins.map(source => source.id),
    is_doubted: doubts.has((at, owner.key)),
    inherited: inherited.map(spell => spell.years),
    stretch: if origins.is_empty() { [] } else { tenure.years.without(first_years) },
    growth: growth(outline, at, tenure),
  }
}
