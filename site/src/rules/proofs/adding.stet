// The page adds a source by building its outline again, so the others may all change places.
part of witnesses

// Saving a source that repeats an owner leaves that owner's witnesses as they were, in every year
// and in the tally, wherever in the outline it goes.
pub proof fn saving_a_repeat_adds_no_witness(
  before: Outline,
  added: Source,
  parent_at: Size,
  owner: Owner,
  year: Int,
) {
  require before.position_of(added.id) is none and parent_at < before.entries.size

  spec parent = before.entries[parent_at]

  require added.relied_on == parent.source.id
  require parent.source.names(owner) or is_named_above(before, parent, owner)

  claim if changes.with_source(before, added) returns after {
    count_witnesses(testimony(after), owner, year)
        == count_witnesses(testimony(before), owner, year)
      and tally_witnesses(testimony(after), owner) == tally_witnesses(testimony(before), owner)
  }

  if changes.with_source(before, added) returns after {
    prove every now in after.entries {
      if now.source == added { is_named_above(after, now, owner) }
    } by {
      if now.source == added and now.above.last() is some(now_at) {
        is_under_the_same(before, after, parent_at, now_at)
      }
    }

    has_the_same_witnesses(before, after, owner, year)
  }
}

spec fn is_named_above(outline: Outline, entry: Entry, owner: Owner) -> Bool {
  any up in entry.above { outline.entries[up].source.names(owner) }
}

spec fn has_all_of(after: Outline, before: Outline) -> Bool {
  every was in before.entries { after.holds(was.source) }
}

// A source has the same sources above it, whatever their positions now are.
proof fn is_under_the_same(before: Outline, after: Outline, was_at: Size, now_at: Size) {
  decreases was_at
  require has_all_of(after, before) and was_at < before.entries.size and now_at < after.entries.size

  spec was = before.entries[was_at]
  spec now = after.entries[now_at]

  require was.source.id == now.source.id

  claim was.source == now.source
  claim every id: SourceId {
    originals_of(after, now).has(id) == originals_of(before, was).has(id)
  }

  claim every owner: Owner {
    is_named_above(after, now, owner) == is_named_above(before, was, owner)
  }

  prove was.source == now.source
  if was.above.last() is some(parent) and now.above.last() is some(new_parent) {
    is_under_the_same(before, after, parent, new_parent)
  }
}

proof fn gives_the_same(before: Outline, after: Outline, given: Testimony) {
  require has_all_of(after, before) and before.position_of(given.witness) is not none
  claim (any now in after.entries { gives(after, now, given) })
    == any was in before.entries { gives(before, was, given) }

  if before.position_of(given.witness) is some(was_at)
      and after.position_of(given.witness) is some(now_at) {
    is_under_the_same(before, after, was_at, now_at)
    prove is_named_above(after, after.entries[now_at], given.tenure.owner)
      == is_named_above(before, before.entries[was_at], given.tenure.owner)
    prove gives(after, after.entries[now_at], given) == gives(before, before.entries[was_at], given)
  }
}

proof fn has_the_same_witnesses(before: Outline, after: Outline, owner: Owner, year: Int) {
  require has_all_of(after, before)
  require every now in after.entries {
    before.holds(now.source) or is_named_above(after, now, owner)
  }

  claim count_witnesses(testimony(after), owner, year)
    == count_witnesses(testimony(before), owner, year)
  claim tally_witnesses(testimony(after), owner) == tally_witnesses(testimony(before), owner)

  // The sources that were there give what they gave, and a new one gives nothing for this owner.
  prove every given: Testimony {
    if given.is_for(owner) { testimony(after).has(given) == testimony(before).has(given) }
  } by {
    if before.position_of(given.witness) is not none { gives_the_same(before, after, given) }
  }
}
