// A walk that sees each source once finds just what following every route would.
part of routes

// A route that comes to a source without what's sought goes on to its parents.
proof fn goes_on(outline: Outline, at: Size, up: Size, sought: Sought) {
  decreases at
  require is_reached(outline, at, up, sought) and not sought.is_in(outline.entries[up].source)
  claim every next in outline.entries[up].parents { is_reached(outline, at, next, sought) }

  if outline.entries[at].parents.has(up) {
    prove every next in outline.entries[up].parents { is_reached(outline, up, next, sought) }
  } else if outline.entries[at].parents.first_where(parent => {
    not sought.is_in(outline.entries[parent].source) and is_reached(outline, parent, up, sought)
  }) is some(through) {
    goes_on(outline, through, up, sought)
  }
}

// No route leaves `seen`, except through a source that has what's sought.
spec fn is_closed(outline: Outline, seen: Set<Size>, sought: Sought) -> Bool {
  every up in seen {
    up < outline.entries.size
      and (sought.is_in(outline.entries[up].source)
        or every next in outline.entries[up].parents { seen.has(next) })
  }
}

proof fn has_all_reached(outline: Outline, at: Size, up: Size, seen: Set<Size>, sought: Sought) {
  decreases at
  require is_closed(outline, seen, sought) and is_reached(outline, at, up, sought)
  require every parent in outline.entries[at].parents { seen.has(parent) }
  claim seen.has(up)

  if outline.entries[at].parents.first_where(parent => {
    not sought.is_in(outline.entries[parent].source) and is_reached(outline, parent, up, sought)
  }) is some(through) {
    has_all_reached(outline, through, up, seen, sought)
  }
}

// If a source above has what's sought, it or another is the nearest on some route.
pub proof fn has_a_nearest(outline: Outline, at: Size, up: Size, sought: Sought) {
  decreases at
  require at < outline.entries.size and outline.entries[at].above.has(up)
  require sought.is_in(outline.entries[up].source)
  claim any near in 0..at { is_nearest(outline, at, near, sought) }

  if outline.entries[at].parents.first_where(
    parent => parent == up or outline.entries[parent].above.has(up)
  ) is some(through) {
    if not sought.is_in(outline.entries[through].source) {
      has_a_nearest(outline, through, up, sought)
    }
  }
}
