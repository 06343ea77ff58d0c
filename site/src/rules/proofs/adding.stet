// The steps to saving_a_repeat_adds_no_witness. The page adds a source by building its outline
// again, so the others may all change places.
part of witnesses

spec fn has_all_of(after: Outline, before: Outline) -> Bool {
  every was in before.entries { after.holds(was.source) }
}

// An owner who was named in or above a source is named above any that now relies on it.
proof fn inherits_the_name(
  before: Outline,
  after: Outline,
  parent_at: Size,
  now: Entry,
  owner: Owner,
) {
  require keeps_links(before, after) and parent_at < before.entries.size and after.entries.has(now)

  spec parent = before.entries[parent_at]

  require now.source.relies_on(parent.source.id)
  require parent.source.names(owner) or is_named_above(before, parent, owner)

  claim is_named_above(after, now, owner)

  if now.parents.first_where(at => after.entries[at].source.id == parent.source.id)
      is some(now_at) {
    prove now.above.has(now_at) and after.entries[now_at].source.tenures == parent.source.tenures
    if parent.above.first_where(up => before.entries[up].source.names(owner)) is some(up) {
      keeps_its_line(before, after, parent_at, now_at, up)
    }
  }
}

// Sources that only repeat an owner change none of their counts, however they were added.
proof fn has_the_same_witnesses(before: Outline, after: Outline, owner: Owner, year: Int) {
  require has_all_of(after, before)
  require every now in after.entries {
    before.holds(now.source) or is_named_above(after, now, owner)
  }

  claim if testimony(before) returns was and testimony(after) returns now {
    counts_the_same(was, now, owner, year)
  }

  // The sources that were there are as they were, and a new one gives nothing for this owner.
  prove keeps_links(before, after) and keeps_links(after, before)

  if testimony(before) returns was and testimony(after) returns now {
    gains_no_witness(before, after, was, now, owner, year)
    gains_no_witness(after, before, now, was, owner, year)
  }
}
