// Finds the source that one may have copied, though it counts as independent of it.
import ./dates { DocumentDate }
import ./outline { Outline }
import ./source { Source, Tenure }
import ./witnesses { is_repeating }

pub fn lookalike(outline: Outline, at: Size) -> Source? {
  require at < outline.entries.size
  claim (result is none) == every other, _ in outline.entries { not echoes(outline, at, other) }

  // It's the highest of those that no other is certainly earlier than.
  claim if result is some(found) {
    any chosen, entry in outline.entries {
      entry.source == found
        and is_earliest_echoed(outline, at, chosen)
        and every higher in 0..chosen { not is_earliest_echoed(outline, at, higher) }
    }
  }

  mine = outline.entries[at]
  own = mine.source.tenures.filter(tenure => not is_repeating(outline, mine, tenure.owner))
  var echoed = List<Size>()
  for other, theirs in outline.entries {
    invariant every seen: Size {
      echoed.has(seen) == (seen < other and echoes(outline, at, seen))
    }

    invariant every i, later in echoed {
      every earlier in echoed[..i] { earlier < later }
    }

    is_before = mine.source.date.is_after(theirs.source.date)
      or (other < at and not theirs.source.date.is_after(mine.source.date))
    is_apart = (mine.above.first() else at) != (theirs.above.first() else other)
    if is_before and is_apart and gives_any(theirs.source, own) { echoed.push(other) }
  }

  dates = echoed.map(other => outline.entries[other].source.date)
  first = try first_of_earliest(dates)
  prove is_earliest_echoed(outline, at, echoed[first])
  prove every skipped in echoed[..first] { not is_earliest_echoed(outline, at, skipped) }
  prove every higher in 0..echoed[first] { not is_earliest_echoed(outline, at, higher) }
  outline.entries[echoed[first]].source
}

// The position of the first date that no other is certainly earlier than.
fn first_of_earliest(dates: [DocumentDate]) -> Size? {
  claim (result is none) == dates.is_empty()
  claim if result is some(at) {
    at < dates.size
      and (every other in dates { not dates[at].is_after(other) })
      and every skipped in dates[..at] {
        any other in dates { skipped.is_after(other) }
      }
  }

  // A date that's after any of them is after the one that's over soonest.
  soonest = try dates.min_by(date => date.latest())
  dates.find_where(date => not date.is_after(soonest))
}

fn gives_any(source: Source, claims: [Tenure]) -> Bool {
  claims.any(a => source.tenures.any(b => a.years == b.years and a.owner.key == b.owner.key))
}

// A claim begins in the source at `at` with just the owner and years of one at `other`, which is in
// another line of descent, and is certainly earlier or, where the dates can't tell, higher.
pub spec fn echoes(outline: Outline, at: Size, other: Size) -> Bool {
  at < outline.entries.size and other < outline.entries.size and {
    (mine, theirs) = (outline.entries[at], outline.entries[other])
    (mine.above.first() else at) != (theirs.above.first() else other)
      and (mine.source.date.is_after(theirs.source.date)
        or (other < at and not theirs.source.date.is_after(mine.source.date)))
      and any a in mine.source.tenures {
        (every up in mine.above { not outline.entries[up].source.names(a.owner) })
          and any b in theirs.source.tenures { a.owner.key == b.owner.key and a.years == b.years }
      }
  }
}

spec fn is_earliest_echoed(outline: Outline, at: Size, other: Size) -> Bool {
  echoes(outline, at, other) and every rival, entry in outline.entries {
    not (echoes(outline, at, rival)
      and outline.entries[other].source.date.is_after(entry.source.date))
  }
}
