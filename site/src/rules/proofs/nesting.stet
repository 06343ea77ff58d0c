// Finding out that a source was a copy can only lower the support, and so can removing one.
part of witnesses

pub proof fn nesting_adds_no_support(
  before: Outline,
  id: SourceId,
  parent: SourceId,
  owner: Owner,
  year: Int,
) {
  require every entry in before.entries { entry.source.id != id or entry.source.relied_on is none }
  claim if changes.with_move(before, id, parent) returns after {
    has_no_more_support(before, after, owner, year)
  }

  if changes.with_move(before, id, parent) returns after {
    adds_no_support(before, after, owner, year)
  }
}

pub proof fn removing_adds_no_support(before: Outline, id: SourceId, owner: Owner, year: Int) {
  claim if changes.without_branch(before, id) returns after {
    has_no_more_support(before, after, owner, year)
  }

  if changes.without_branch(before, id) returns after {
    adds_no_support(before, after, owner, year)
  }
}

// No source has become a witness to anything, and the owner has no more independent ones.
spec fn has_no_more_support(before: Outline, after: Outline, owner: Owner, year: Int) -> Bool {
  (was, now) = (testimony(before), testimony(after))
  (every given in now {
    any earlier in was {
      earlier.witness == given.witness and earlier.tenure == given.tenure
    }
  })
    and count_witnesses(now, owner, year) <= count_witnesses(was, owner, year)
    and tally_witnesses(now, owner) <= tally_witnesses(was, owner)
}

// Each source was there before and says the same, and no copy has left the source it relied on.
spec fn keeps_descent(before: Outline, after: Outline) -> Bool {
  every now in after.entries {
    any was in before.entries { is_kept(was.source, now.source) }
  }
}

spec fn is_kept(was: Source, now: Source) -> Bool {
  was.id == now.id
    and was.tenures == now.tenures
    and was.is_doubted == now.is_doubted
    and (was.relied_on is none or was.relied_on == now.relied_on)
}

// The original that the source with this id descends from.
spec fn top_of(outline: Outline, id: SourceId) -> SourceId {
  at = outline.position_of(id) else return id
  original_of(outline, outline.entries[at])
}

// All that was above a source still is, so it goes wherever its original went.
proof fn keeps_its_line(before: Outline, after: Outline, was_at: Size, now_at: Size) {
  decreases was_at
  require keeps_descent(before, after)
    and was_at < before.entries.size
    and now_at < after.entries.size

  spec was = before.entries[was_at]
  spec now = after.entries[now_at]

  require was.source.id == now.source.id

  claim every up in was.above {
    any still in now.above {
      after.entries[still].source.tenures == before.entries[up].source.tenures
    }
  }

  claim original_of(after, now) == top_of(after, original_of(before, was))

  if was.above.last() is some(parent) and now.above.last() is some(new_parent) {
    keeps_its_line(before, after, parent, new_parent)
  }
}

proof fn testified_before(before: Outline, after: Outline, given: Testimony) {
  require keeps_descent(before, after) and any entry in after.entries { gives(after, entry, given) }
  claim any was in before.entries {
    original = original_of(before, was)
    gives(before, was, Testimony { ..given, original })
      and top_of(after, original) == given.original
  }

  if after.position_of(given.witness) is some(now_at)
      and before.position_of(given.witness) is some(was_at) {
    keeps_its_line(before, after, was_at, now_at)
  }
}

proof fn adds_no_support(before: Outline, after: Outline, owner: Owner, year: Int) {
  require keeps_descent(before, after)
  claim has_no_more_support(before, after, owner, year)

  spec was = testimony(before)
  spec now = testimony(after)
  prove every given in now {
    any earlier in was {
      earlier.witness == given.witness
        and earlier.tenure == given.tenure
        and top_of(after, earlier.original) == given.original
    }
  } by {
    testified_before(before, after, given)
  }

  // So each original that counts now is where one that counted before has gone.
  if originals_for(was, owner, year) returns earlier
      and originals_for(now, owner, year) returns later {
    prove every given in now {
      if given.covers(owner, year) {
        any id in earlier { top_of(after, id) == given.original }
      }
    }

    no_more(after, earlier, later)
  }

  if originals_ever(was, owner) returns earlier and originals_ever(now, owner) returns later {
    prove every given in now {
      if given.is_for(owner) {
        any id in earlier { top_of(after, id) == given.original }
      }
    }

    no_more(after, earlier, later)
  }
}

proof fn no_more(after: Outline, was: Set<SourceId>, now: Set<SourceId>) {
  require every id in now {
    any earlier in was { top_of(after, earlier) == id }
  }

  claim now.size <= was.size

  pigeonhole(now.keys(), id => id, was.keys().map(id => top_of(after, id)))
}
