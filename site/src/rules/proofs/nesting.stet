// Finding out that a source was a copy can only lower the support, and so can removing one.
part of witnesses

pub proof fn nesting_adds_no_support(
  before: Outline,
  id: SourceId,
  parent: SourceId,
  owner: Owner,
  year: Int,
) {
  require every entry in before.entries { entry.source.id != id or entry.source.relied_on is none }
  claim if changes.with_move(before, id, parent) returns after {
    has_no_more_support(before, after, owner, year)
  }

  if changes.with_move(before, id, parent) returns after {
    adds_no_support(before, after, owner, year)
  }
}

pub proof fn removing_adds_no_support(before: Outline, id: SourceId, owner: Owner, year: Int) {
  claim if changes.without_branch(before, id) returns after {
    has_no_more_support(before, after, owner, year)
  }

  if changes.without_branch(before, id) returns after {
    adds_no_support(before, after, owner, year)
  }
}

// No source has become a witness to anything, and the owner has no more independent ones.
spec fn has_no_more_support(before: Outline, after: Outline, owner: Owner, year: Int) -> Bool {
  (was, now) = (testimony(before), testimony(after))
  (every given in now {
    any earlier in was {
      earlier.witness == given.witness and earlier.tenure == given.tenure
    }
  })
    and count_witnesses(now, owner, year) <= count_witnesses(was, owner, year)
    and tally_witnesses(now, owner) <= tally_witnesses(was, owner)
}

// Each source was there before and says the same, and no copy has left the source it relied on.
spec fn keeps_descent(before: Outline, after: Outline) -> Bool {
  every now in after.entries {
    any was in before.entries { is_kept(was.source, now.source) }
  }
}

spec fn is_kept(was: Source, now: Source) -> Bool {
  was.id == now.id
    and was.tenures == now.tenures
    and was.is_doubted == now.is_doubted
    and (was.relied_on is none or was.relied_on == now.relied_on)
}

proof fn adds_no_support(before: Outline, after: Outline, owner: Owner, year: Int) {
  require keeps_descent(before, after)
  claim has_no_more_support(before, after, owner, year)
}
