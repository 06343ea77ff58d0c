// Finding out that a source relied on another can only lower the support, and so can removing one.
part of witnesses

pub proof fn nesting_adds_no_support(
  before: Outline,
  id: SourceId,
  parent: SourceId,
  owner: Owner,
  year: Int,
) {
  require every entry in before.entries { entry.source.id != id or entry.source.relied_on is none }
  claim if changes.with_move(before, id, parent) returns after
      and testimony(before) returns was
      and testimony(after) returns now {
    has_no_more_support(was, now, owner, year)
  }

  if changes.with_move(before, id, parent) returns after {
    adds_no_support(before, after, owner, year)
  }
}

pub proof fn linking_adds_no_support(
  before: Outline,
  id: SourceId,
  other: SourceId,
  owner: Owner,
  year: Int,
) {
  claim if changes.with_link(before, id, other) returns after
      and testimony(before) returns was
      and testimony(after) returns now {
    has_no_more_support(was, now, owner, year)
  }

  if changes.with_link(before, id, other) returns after {
    adds_no_support(before, after, owner, year)
  }
}

// The form adds links by saving the whole source, with any number of them.
pub proof fn saving_links_adds_no_support(before: Outline, saved: Source, owner: Owner, year: Int) {
  require any was in before.entries { is_kept(was.source, saved) }
  claim if changes.with_source(before, saved) returns after
      and testimony(before) returns was
      and testimony(after) returns now {
    has_no_more_support(was, now, owner, year)
  }

  if changes.with_source(before, saved) returns after {
    adds_no_support(before, after, owner, year)
  }
}

pub proof fn removing_adds_no_support(before: Outline, id: SourceId, owner: Owner, year: Int) {
  claim if changes.without_branch(before, id) returns after
      and testimony(before) returns was
      and testimony(after) returns now {
    has_no_more_support(was, now, owner, year)
  }

  if changes.without_branch(before, id) returns after {
    adds_no_support(before, after, owner, year)
  }
}

// No source has become a witness to anything, and the owner has no more independent ones.
pub spec fn has_no_more_support(
  was: [Testimony],
  now: [Testimony],
  owner: Owner,
  year: Int,
) -> Bool {
  (every given in now {
    any earlier in was {
      earlier.witness == given.witness and earlier.tenure == given.tenure
    }
  })
    and most_in_year(now, owner, year) <= most_in_year(was, owner, year)
    and most_ever(now, owner) <= most_ever(was, owner)
}

// Each source was there before and says the same, and no copy has left a source that it relied on.
pub spec fn keeps_descent(before: Outline, after: Outline) -> Bool {
  every now in after.entries {
    any was in before.entries { is_kept(was.source, now.source) }
  }
}

// The same, of just the sources that are in both.
spec fn keeps_links(before: Outline, after: Outline) -> Bool {
  every was in before.entries {
    every now in after.entries {
      was.source.id != now.source.id or is_kept(was.source, now.source)
    }
  }
}

pub spec fn is_kept(was: Source, now: Source) -> Bool {
  was.id == now.id
    and was.tenures == now.tenures
    and was.is_doubted == now.is_doubted
    and every id: SourceId {
      if was.relies_on(id) { now.relies_on(id) }
    }
}

// An original that the source with this id is or descends from.
spec fn top_of(outline: Outline, id: SourceId) -> SourceId {
  at = outline.position_of(id) else return id
  outline.entries[at].originals[0]
}

pub spec fn has_above(outline: Outline, at: Size, id: SourceId) -> Bool {
  at < outline.entries.size
    and any up in outline.entries[at].above { outline.entries[up].source.id == id }
}

// All that was above a source still is.
proof fn keeps_its_line(before: Outline, after: Outline, was_at: Size, now_at: Size, up: Size) {
  decreases was_at
  require keeps_links(before, after)
    and was_at < before.entries.size
    and now_at < after.entries.size

  spec was = before.entries[was_at]
  spec now = after.entries[now_at]

  require was.source.id == now.source.id and was.above.has(up)

  claim has_above(after, now_at, before.entries[up].source.id)

  if was.parents.first_where(parent => parent == up or before.entries[parent].above.has(up))
      is some(through) {
    spec id = before.entries[through].source.id
    prove now.source.relies_on(id)
    if now.parents.first_where(parent => after.entries[parent].source.id == id) is some(still)
        and through != up {
      keeps_its_line(before, after, through, still, up)
    }
  }
}

// What a source descends from, all its copies do.
proof fn shares_its_top(outline: Outline, at: Size, id: SourceId) {
  require at < outline.entries.size
  require outline.entries[at].source.id == id or has_above(outline, at, id)
  claim outline.entries[at].originals.has(top_of(outline, id))

  has_all_above(outline, at)
  if outline.position_of(id) is some(up) {
    prove outline.entries[up].originals.has(top_of(outline, id))
  }
}

spec fn stood_as(after: Outline, earlier: Testimony, given: Testimony) -> Bool {
  earlier.witness == given.witness
    and earlier.tenure == given.tenure
    and every id in earlier.originals { given.originals.has(top_of(after, id)) }
}

proof fn testified_before(before: Outline, after: Outline, was: [Testimony], given: Testimony) {
  require keeps_links(before, after) and before.position_of(given.witness) is not none
  require is_all_testimony(before, was)
    and any entry in after.entries { gives(after, entry, given) }
  claim any earlier in was { stood_as(after, earlier, given) }

  if after.position_of(given.witness) is some(now_at)
      and before.position_of(given.witness) is some(was_at) {
    spec entry = before.entries[was_at]
    prove every up in entry.above { has_above(after, now_at, before.entries[up].source.id) } by {
      keeps_its_line(before, after, was_at, now_at, up)
    }

    spec earlier = Testimony { ..given, originals: entry.originals }
    prove gives(before, entry, earlier)
    prove every id in earlier.originals { given.originals.has(top_of(after, id)) } by {
      shares_its_top(after, now_at, id)
    }
  }
}

// An owner whose witnesses were all there before has no more independent ones.
proof fn gains_no_witness(
  before: Outline,
  after: Outline,
  was: [Testimony],
  now: [Testimony],
  owner: Owner,
  year: Int,
) {
  require keeps_links(before, after)
    and is_all_testimony(before, was)
    and is_all_testimony(after, now)
  require every given in now {
    if given.is_for(owner) { before.position_of(given.witness) is not none }
  }

  claim most_in_year(now, owner, year) <= most_in_year(was, owner, year)
  claim most_ever(now, owner) <= most_ever(was, owner)

  prove every given in now {
    if given.is_for(owner) {
      any earlier in was { stood_as(after, earlier, given) }
    }
  } by {
    testified_before(before, after, was, given)
  }

  has_no_more(
    originals_for(now, owner, year),
    originals_for(was, owner, year),
    id => top_of(after, id),
  )
  has_no_more(originals_ever(now, owner), originals_ever(was, owner), id => top_of(after, id))
}

pub proof fn adds_no_support(before: Outline, after: Outline, owner: Owner, year: Int) {
  require keeps_descent(before, after)
  claim if testimony(before) returns was and testimony(after) returns now {
    has_no_more_support(was, now, owner, year)
  }

  prove keeps_links(before, after)

  if testimony(before) returns was and testimony(after) returns now {
    prove every given in now {
      any earlier in was { stood_as(after, earlier, given) }
    } by {
      testified_before(before, after, was, given)
    }

    gains_no_witness(before, after, was, now, owner, year)
  }
}

// Each two witnesses in `now` said the same in `was`, and were no less independent.
pub spec fn was_all_there(was: [Testimony], now: [Testimony]) -> Bool {
  (every given in now {
    any earlier in was {
      earlier.witness == given.witness and earlier.tenure == given.tenure
    }
  })
    and every a in now {
      every b in now {
        if a.is_independent_of(b) {
          any x in was {
            any y in was {
              x.tenure == a.tenure and y.tenure == b.tenure and x.is_independent_of(y)
            }
          }
        }
      }
    }
}

pub proof fn was_as_independent(
  before: Outline,
  after: Outline,
  was: [Testimony],
  now: [Testimony],
) {
  require keeps_descent(before, after)
    and is_all_testimony(before, was)
    and is_all_testimony(after, now)
  claim was_all_there(was, now)

  prove every given in now {
    any earlier in was { stood_as(after, earlier, given) }
  } by {
    testified_before(before, after, was, given)
  }
}
