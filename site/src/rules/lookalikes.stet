// Finds the source that one may have copied, though it counts as independent of it.
import ./changes { outside_branch }
import ./outline { Entry, Outline }
import ./source { Source }

pub fn lookalike(outline: Outline, at: Size) -> Source? {
  require at < outline.entries.size
  claim (result is none) == every other, _ in outline.entries { not echoes(outline, at, other) }

  // It's the highest of those that no other is certainly earlier than.
  claim if result is some(found) {
    any chosen, entry in outline.entries {
      entry.source == found
        and is_earliest_echoed(outline, at, chosen)
        and every higher in 0..chosen { not is_earliest_echoed(outline, at, higher) }
    }
  }

  source = outline.entries[at].source
  if source.relied_on is not none { return none }
  outside_branch(outline, source.id)
    .filter(other => source.date.is_after(other.date) and share_a_claim(source, other))
    .min_by(other => other.date.earliest())
}

fn share_a_claim(one: Source, other: Source) -> Bool {
  one.tenures.any(a => other.tenures.any(b => a.owner.key == b.owner.key and a.years == b.years))
}

// A claim begins in the source at `at` with just the owner and years of one at `other`, which is in
// another line of descent, and is certainly earlier or, where the dates can't tell, higher.
pub spec fn echoes(outline: Outline, at: Size, other: Size) -> Bool {
  at < outline.entries.size and other < outline.entries.size and {
    (mine, theirs) = (outline.entries[at], outline.entries[other])
    (mine.above.first() else at) != (theirs.above.first() else other)
      and (mine.source.date.is_after(theirs.source.date)
        or (other < at and not theirs.source.date.is_after(mine.source.date)))
      and any a in mine.source.tenures {
        (every up in mine.above { not outline.entries[up].source.names(a.owner) })
          and any b in theirs.source.tenures { a.owner.key == b.owner.key and a.years == b.years }
      }
  }
}

spec fn is_earliest_echoed(outline: Outline, at: Size, other: Size) -> Bool {
  echoes(outline, at, other) and every rival, entry in outline.entries {
    not (echoes(outline, at, rival)
      and outline.entries[other].source.date.is_after(entry.source.date))
  }
}
