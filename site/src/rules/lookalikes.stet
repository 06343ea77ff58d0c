// Finds the source that one may have copied, though it counts as independent of it.
import ./independence { are_independent }
import ./outline { Entry, Outline }
import ./source { Source, Tenure }
import ./witnesses { is_named_above, is_repeating }

pub fn lookalike(outline: Outline, mine: Entry) -> Source? {
  proved require outline.entries.has(mine)
  claim (result is none) == every theirs in outline.entries { not echoes(outline, mine, theirs) }

  // It's the highest of those that no other is certainly earlier than.
  claim if result is some(found) {
    any chosen in outline.entries {
      chosen.source == found
        and is_earliest_echoed(outline, mine, chosen)
        and every other in outline.entries {
          other.row >= chosen.row or not is_earliest_echoed(outline, mine, other)
        }
    }
  }

  own = mine.source.tenures.filter(tenure => not is_repeating(outline, mine, tenure.owner))
  echoed = outline.entries.filter(theirs => {
    is_before = mine.source.date.is_after(theirs.source.date)
      or (theirs.row < mine.row and not theirs.source.date.is_after(mine.source.date))
    is_before
      and gives_any(theirs.source, own)
      and are_independent(mine.originals, theirs.originals)
  })

  prove every theirs in outline.entries { echoed.has(theirs) == echoes(outline, mine, theirs) }

  // A date that's after any of them is after the one that's over soonest.
  soonest = try echoed.min_by(theirs => theirs.source.date.latest())
  earliest = echoed.filter(theirs => not theirs.source.date.is_after(soonest.source.date))
  prove every theirs in outline.entries {
    earliest.has(theirs) == is_earliest_echoed(outline, mine, theirs)
  }

  highest = try earliest.min_by(theirs => theirs.row)
  prove outline.entries.has(highest) and is_earliest_echoed(outline, mine, highest)
  highest.source
}

fn gives_any(source: Source, claims: [Tenure]) -> Bool {
  claims.any(a => source.tenures.any(b => a.years == b.years and a.owner.key == b.owner.key))
}

// A claim begins in `mine` with just the owner and years of one in `theirs`, which shares no
// original with it, and is certainly earlier or, where the dates can't tell, higher.
pub spec fn echoes(outline: Outline, mine: Entry, theirs: Entry) -> Bool {
  (every id in mine.originals { not theirs.originals.has(id) })
    and (mine.source.date.is_after(theirs.source.date)
      or (theirs.row < mine.row and not theirs.source.date.is_after(mine.source.date)))
    and any a in mine.source.tenures {
      not is_named_above(outline, mine, a.owner)
        and any b in theirs.source.tenures { a.owner.key == b.owner.key and a.years == b.years }
    }
}

spec fn is_earliest_echoed(outline: Outline, mine: Entry, theirs: Entry) -> Bool {
  echoes(outline, mine, theirs) and every rival in outline.entries {
    not (echoes(outline, mine, rival) and theirs.source.date.is_after(rival.source.date))
  }
}
