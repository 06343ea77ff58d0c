// Which of its sources a copy is nested under changes no year's standing, no total and no tally.
part of timeline

pub proof fn swapping_changes_no_count(
  before: Outline,
  id: SourceId,
  parent: SourceId,
  owner: Owner,
  year: Int,
) {
  require every entry in before.entries { entry.source.id != id or entry.source.relies_on(parent) }
  claim if changes.with_move(before, id, parent) returns after
      and testimony(before) returns was
      and testimony(after) returns now {
    counts_the_same(was, now, owner, year)
  }

  if changes.with_move(before, id, parent) returns after {
    if before.find(id) is some(source) { swapping_keeps_links(before, after, source, parent) }
    adds_no_support(before, after, owner, year)
    adds_no_support(after, before, owner, year)
  }
}

pub proof fn swapping_changes_no_year(
  before: Outline,
  id: SourceId,
  parent: SourceId,
  one: Timeline,
  other: Timeline,
) {
  require every entry in before.entries { entry.source.id != id or entry.source.relies_on(parent) }
  claim if changes.with_move(before, id, parent) returns after
      and Timeline.of(before) == one
      and Timeline.of(after) == other {
    are_alike(one, other)
  }

  if changes.with_move(before, id, parent) returns after
      and Timeline.of(before) == one
      and Timeline.of(after) == other {
    if before.find(id) is some(source) { swapping_keeps_links(before, after, source, parent) }
    are_drawn_alike(before, after, one, other)
  }
}

// They have the same years and totals, and agree on each year of the strip and of an owner's lane.
spec fn are_alike(one: Timeline, other: Timeline) -> Bool {
  one.years == other.years
    and one.claimed_years() == other.claimed_years()
    and one.supported_years() == other.supported_years()
    and one.years_of(:corroborated) == other.years_of(:corroborated)
    and one.years_of(:disputed) == other.years_of(:disputed)
    and agree(one.overall, other.overall)
    and (every a in one.lanes {
      every b in other.lanes { a.owner.key != b.owner.key or agree(a.runs, b.runs) }
    })
}

spec fn agree(these: [Run], those: [Run]) -> Bool {
  every a in these {
    every b in those {
      every year in a.years.from..=a.years.to { not b.years.has(year) or a.standing == b.standing }
    }
  }
}

spec fn has_the_same_links(before: Outline, after: Outline) -> Bool {
  keeps_descent(before, after) and keeps_descent(after, before) and every was in before.entries {
    every now in after.entries {
      was.source.id != now.source.id or was.source.date == now.source.date
    }
  }
}

proof fn swapping_keeps_links(before: Outline, after: Outline, source: Source, parent: SourceId) {
  require before.holds(source) and source.relies_on(parent)
  require any now in after.entries {
    changes.is_moved(source, now.source, parent)
      and changes.differs_only_by(before, after, now.source)
  }

  claim has_the_same_links(before, after)

  if after.find(source.id) is some(moved) {
    prove is_kept(source, moved) and is_kept(moved, source) and source.date == moved.date
    prove every now in after.entries {
      now.source == moved or (now.source.id != source.id and before.holds(now.source))
    }

    prove every was in before.entries {
      was.source == source or (was.source.id != source.id and after.holds(was.source))
    }

    prove every was in before.entries { is_kept(was.source, was.source) }
  }
}

proof fn is_still_reached(
  before: Outline,
  after: Outline,
  was_at: Size,
  now_at: Size,
  was_up: Size,
  now_up: Size,
  sought: Sought,
) {
  decreases was_at
  require has_the_same_links(before, after) and is_reached(before, was_at, was_up, sought)
  require is_same_source(before, after, was_at, now_at)
    and is_same_source(before, after, was_up, now_up)
  claim is_reached(after, now_at, now_up, sought)

  if before.entries[was_at].parents.first_where(parent => {
    parent == was_up
      or (not sought.is_in(before.entries[parent].source)
        and is_reached(before, parent, was_up, sought))
  }) is some(through) {
    prove after.entries[now_at].source.relies_on(before.entries[through].source.id)
    if after.entries[now_at].parents.first_where(
      parent => is_same_source(before, after, through, parent)
    ) is some(still) and through != was_up {
      prove after.entries[still].source.tenures == before.entries[through].source.tenures
      is_still_reached(before, after, through, still, was_up, now_up, sought)
    }
  }
}

proof fn is_still_nearest(
  before: Outline,
  after: Outline,
  was_at: Size,
  now_at: Size,
  was_up: Size,
  sought: Sought,
) {
  require has_the_same_links(before, after) and is_same_source(before, after, was_at, now_at)
  require is_nearest(before, was_at, was_up, sought)
  claim any now_up in 0..now_at {
    is_same_source(before, after, was_up, now_up) and is_nearest(after, now_at, now_up, sought)
  }

  if after.position_of(before.entries[was_up].source.id) is some(now_up) {
    is_still_reached(before, after, was_at, now_at, was_up, now_up, sought)
    prove after.entries[now_up].source.tenures == before.entries[was_up].source.tenures
  }
}

proof fn is_still_in_doubt(
  before: Outline,
  after: Outline,
  was_at: Size,
  now_at: Size,
  owner: NameKey,
) {
  decreases was_at
  require has_the_same_links(before, after) and is_same_source(before, after, was_at, now_at)
  require is_in_doubt(before, was_at, owner)
  claim is_in_doubt(after, now_at, owner)

  spec sought = Sought { owner }
  if not before.entries[was_at].source.is_doubted {
    prove every was_up in 0..was_at {
      if is_nearest(before, was_at, was_up, sought) {
        any now_up in 0..now_at { is_nearest(after, now_at, now_up, sought) }
      }
    } by {
      is_still_nearest(before, after, was_at, now_at, was_up, sought)
    }

    prove every now_up in 0..now_at {
      if is_nearest(after, now_at, now_up, sought) { is_in_doubt(after, now_up, owner) }
    } by {
      is_still_nearest(after, before, now_at, was_at, now_up, sought)
      if before.position_of(after.entries[now_up].source.id) is some(was_up) {
        prove was_up < was_at and is_nearest(before, was_at, was_up, sought)
        is_still_in_doubt(before, after, was_up, now_up, owner)
      }
    }
  }
}

spec fn was_all_told(was: [Telling], now: [Telling]) -> Bool {
  every telling in now {
    any earlier in was {
      earlier.tenure == telling.tenure and earlier.is_doubted == telling.is_doubted
    }
  }
}

proof fn is_told_alike(before: Outline, after: Outline, was: [Telling], now: [Telling]) {
  require has_the_same_links(before, after)
    and are_all_told(before, was)
    and are_all_told(after, now)
  claim was_all_told(was, now)

  prove every telling in now {
    any earlier in was {
      earlier.tenure == telling.tenure and earlier.is_doubted == telling.is_doubted
    }
  } by {
    if before.position_of(telling.source) is some(was_at)
        and after.position_of(telling.source) is some(now_at) {
      spec owner = telling.tenure.owner.key
      prove tells(after, now_at, telling)
        and before.entries[was_at].source.tenures.has(telling.tenure)
      if is_in_doubt(before, was_at, owner) {
        is_still_in_doubt(before, after, was_at, now_at, owner)
      }

      if is_in_doubt(after, now_at, owner) {
        is_still_in_doubt(after, before, now_at, was_at, owner)
      }
    }
  }
}

// The two have the same witnesses, as independent of each other, and the same claims in doubt.
spec fn are_the_same_case(
  was: [Testimony],
  now: [Testimony],
  was_told: [Telling],
  now_told: [Telling],
) -> Bool {
  was_all_there(was, now)
    and was_all_there(now, was)
    and was_all_told(was_told, now_told)
    and was_all_told(now_told, was_told)
}

proof fn is_judged_alike(
  was: [Testimony],
  now: [Testimony],
  was_rivals: [Testimony],
  now_rivals: [Testimony],
  was_told: [Telling],
  now_told: [Telling],
  year: Int,
) {
  require are_the_same_case(was, now, was_told, now_told)
  require was_all_there(was_rivals, now_rivals) and was_all_there(now_rivals, was_rivals)
  claim deserved(year, was, was_rivals, was_told) == deserved(year, now, now_rivals, now_told)
}

proof fn has_lanes_alike(
  was: [Testimony],
  now: [Testimony],
  was_told: [Telling],
  now_told: [Telling],
  years: Span,
  a: Lane,
  b: Lane,
) {
  require are_the_same_case(was, now, was_told, now_told) and a.owner.key == b.owner.key
  require shows_its_owner(a, years, was, was_told) and shows_its_owner(b, years, now, now_told)
  claim agree(a.runs, b.runs)

  spec own_was = was.filter(one => one.tenure.owner.key == a.owner.key)
  spec own_now = now.filter(one => one.tenure.owner.key == b.owner.key)
  spec own_was_told = was_told.filter(telling => telling.tenure.owner.key == a.owner.key)
  spec own_now_told = now_told.filter(telling => telling.tenure.owner.key == b.owner.key)
  prove was_all_there(own_was, own_now)
  prove was_all_there(own_now, own_was)
  prove was_all_told(own_was_told, own_now_told) and was_all_told(own_now_told, own_was_told)
  prove every year: Int {
    deserved(year, own_was, was, own_was_told) == deserved(year, own_now, now, own_now_told)
  } by {
    is_judged_alike(own_was, own_now, was, now, own_was_told, own_now_told, year)
  }
}

proof fn are_drawn_alike(before: Outline, after: Outline, one: Timeline, other: Timeline) {
  require has_the_same_links(before, after)
  require Timeline.of(before) == one and Timeline.of(after) == other
  claim are_alike(one, other)

  spec was = testimony(before)
  spec now = testimony(after)
  spec was_told = tellings(before)
  spec now_told = tellings(after)
  was_as_independent(before, after, was, now)
  was_as_independent(after, before, now, was)
  is_told_alike(before, after, was_told, now_told)
  is_told_alike(after, before, now_told, was_told)
  prove every year: Int {
    deserved(year, was, was, was_told) == deserved(year, now, now, now_told)
  } by {
    is_judged_alike(was, now, was, now, was_told, now_told, year)
  }

  prove one.years == other.years
  prove agree(one.overall, other.overall)
  totals_are_right(before, one)
  totals_are_right(after, other)
  prove every year: Int {
    is_claimed(before, year) == is_claimed(after, year)
      and has_witness(was, year) == has_witness(now, year)
      and has_dispute(was, was, year) == has_dispute(now, now, year)
      and has_agreement(was, year) == has_agreement(now, year)
  }

  prove every a in one.lanes {
    every b in other.lanes {
      if a.owner.key == b.owner.key { agree(a.runs, b.runs) }
    }
  } by {
    has_lanes_alike(was, now, was_told, now_told, one.years, a, b)
  }
}
