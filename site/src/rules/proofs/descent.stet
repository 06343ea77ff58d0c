// Removing one source takes it out of the others' descent, and changes that in no other way.
part of removal

pub proof fn removing_one_keeps_descent(
  before: Outline,
  id: SourceId,
  kept: SourceId,
  other: SourceId,
) {
  require kept != id
  claim if without_only_this_one(before, id) returns after {
    descends_from(after, kept, other) == (other != id and descends_from(before, kept, other))
  }

  if without_only_this_one(before, id) returns after
      and before.find(id) is some(removed)
      and before.position_of(kept) is some(was_at)
      and after.position_of(kept) is some(now_at) {
    if other != id and has_above(before, was_at, other) {
      loses_no_ancestor(before, after, removed, was_at, now_at, other)
    }

    if has_above(after, now_at, other) {
      gains_no_ancestor(before, after, removed, was_at, now_at, other)
    }
  }
}

spec fn descends_from(outline: Outline, id: SourceId, other: SourceId) -> Bool {
  outline.position_of(id) is some(at) and has_above(outline, at, other)
}

// The parent by way of which a source descends from `other`.
spec fn parent_toward(outline: Outline, at: Size, other: SourceId) -> Size? {
  claim if has_above(outline, at, other) { result is not none }
  claim if result is some(parent) { parent < at and outline.entries[at].parents.has(parent) }

  entry = try outline.entries.get(at)
  entry.parents.first_where(
    parent => outline.entries[parent].source.id == other or has_above(outline, parent, other)
  )
}

proof fn has_its_parent_above(outline: Outline, at: Size, id: SourceId) {
  require at < outline.entries.size and outline.entries[at].source.relies_on(id)
  claim has_above(outline, at, id)
}

proof fn inherits_ancestor(outline: Outline, at: Size, up: Size, id: SourceId) {
  require at < outline.entries.size
    and outline.entries[at].above.has(up)
    and has_above(outline, up, id)
  claim has_above(outline, at, id)

  has_all_above(outline, at)
}

proof fn loses_no_ancestor(
  before: Outline,
  after: Outline,
  removed: Source,
  was_at: Size,
  now_at: Size,
  other: SourceId,
) {
  decreases was_at
  require before.holds(removed) and lacks_only(before, after, removed)
  require is_same_source(before, after, was_at, now_at)
  require other != removed.id and has_above(before, was_at, other)
  claim has_above(after, now_at, other)

  if parent_toward(before, was_at, other) is some(parent)
      and (if before.entries[parent].source.id == removed.id {
        parent_toward(before, parent, other)
      } else {
        some(parent)
      }) is some(through) {
    spec id = before.entries[through].source.id
    prove after.entries[now_at].source.relies_on(id)
    if after.entries[now_at].parents.first_where(up => after.entries[up].source.id == id)
          is some(still)
        and id != other {
      loses_no_ancestor(before, after, removed, through, still, other)
      inherits_ancestor(after, now_at, still, other)
    }
  }
}

proof fn gains_no_ancestor(
  before: Outline,
  after: Outline,
  removed: Source,
  was_at: Size,
  now_at: Size,
  other: SourceId,
) {
  decreases now_at
  require before.holds(removed) and lacks_only(before, after, removed)
  require is_same_source(before, after, was_at, now_at) and has_above(after, now_at, other)
  claim has_above(before, was_at, other)

  prove is_relinked(before.entries[was_at].source, after.entries[now_at].source, removed)

  if parent_toward(after, now_at, other) is some(parent) {
    spec id = after.entries[parent].source.id
    prove after.entries[now_at].source.relies_on(id)
    if before.entries[was_at].source.relies_on(id) {
      has_its_parent_above(before, was_at, id)
    } else if before.entries[was_at].parents.first_where(
      up => before.entries[up].source.id == removed.id
    ) is some(gone) {
      inherits_ancestor(before, was_at, gone, id)
    }

    prove has_above(before, was_at, id)
    if before.entries[was_at].above.first_where(up => before.entries[up].source.id == id)
          is some(through)
        and id != other {
      gains_no_ancestor(before, after, removed, through, parent, other)
    }
  }
}
