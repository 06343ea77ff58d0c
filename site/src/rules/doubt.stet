// Which claims are in doubt. Doubt reaches a repeat only if every route brought it that way.
import ./outline { Outline, has_all_above }
import ./routes { Sought, is_nearest, nearest }
import ./source { NameKey }

// The source is doubted, or it took the claim from others and it's in doubt in every one of them.
pub spec fn is_in_doubt(outline: Outline, at: Size, owner: NameKey) -> Bool {
  decreases at

  // Doubt only ever comes from the source itself, or from one above it that names the owner.
  claim if result {
    at < outline.entries.size
      and (outline.entries[at].source.is_doubted or any up in 0..at {
        outline.entries[at].above.has(up)
          and outline.entries[up].source.is_doubted
          and Sought { owner }.is_in(outline.entries[up].source)
      })
  }

  proof if at < outline.entries.size { has_all_above(outline, at) }

  sought = Sought { owner }
  at < outline.entries.size
    and (outline.entries[at].source.is_doubted
      or ((any up in 0..at { is_nearest(outline, at, up, sought) }) and every up in 0..at {
        not is_nearest(outline, at, up, sought) or is_in_doubt(outline, up, owner)
      }))
}

// The claims that are in doubt, by their source's position and their owner.
pub type Doubts = Set<(Size, NameKey)>

// It has just the claims that are in doubt, of the sources before `until`.
pub spec fn are_right(doubts: Doubts, outline: Outline, until: Size) -> Bool {
  (every key in doubts { is_in_doubt(outline, key.0, key.1) })
    and every at, entry in outline.entries {
      every tenure in entry.source.tenures {
        if at < until and is_in_doubt(outline, at, tenure.owner.key) {
          doubts.has((at, tenure.owner.key))
        }
      }
    }
}

pub fn doubts_in(outline: Outline) -> Doubts {
  claim are_right(result, outline, outline.entries.size)

  var doubts = Doubts()
  for at, entry in outline.entries {
    for done, tenure in entry.source.tenures {
      invariant are_right(doubts, outline, at)
      invariant every seen in entry.source.tenures[..done] {
        if is_in_doubt(outline, at, seen.owner.key) { doubts.has((at, seen.owner.key)) }
      }

      if comes_in_doubt(outline, at, tenure.owner.key, doubts) {
        doubts.add((at, tenure.owner.key))
      }
    }
  }

  doubts
}

fn comes_in_doubt(outline: Outline, at: Size, owner: NameKey, doubts: Doubts) -> Bool {
  proved require at < outline.entries.size and are_right(doubts, outline, at)
  claim result == is_in_doubt(outline, at, owner)

  if outline.entries[at].source.is_doubted { return true }
  taken_from = nearest(outline, at, Sought { owner })
  prove every up in taken_from {
    up < at and doubts.has((up, owner)) == is_in_doubt(outline, up, owner)
  }

  not taken_from.is_empty() and taken_from.all(up => doubts.has((up, owner)))
}
