// Counting only some owners, and only in some years, misses no gain.
part of removal

proof fn has_nothing_new(owner: Owner, was: [Testimony], now: [Testimony]) {
  require every given in now {
    if given.is_for(owner) { was.has(given) }
  }

  claim not has_more(owner, was, now)

  is_part(originals_ever(now, owner), originals_ever(was, owner))
  prove every year: Int {
    most_in_year(now, owner, year) <= most_in_year(was, owner, year)
  } by {
    is_part(originals_for(now, owner, year), originals_for(was, owner, year))
  }
}

// Two spellings of one owner have the same counts.
proof fn counts_by_key(owner: Owner, same: Owner, was: [Testimony], now: [Testimony]) {
  require same.key == owner.key and not has_more(same, was, now)
  claim not has_more(owner, was, now)
}

spec fn has_all_turns(years: [Int], owner: Owner, all: [Testimony]) -> Bool {
  every given in all {
    if given.is_for(owner) {
      years.has(given.tenure.years.from) and years.has(given.tenure.years.to + 1)
    }
  }
}

// A year has the same witnesses as the last turning year up to it.
proof fn rises_at_a_turn(
  owner: Owner,
  was: [Testimony],
  now: [Testimony],
  years: [Int],
  year: Int,
) {
  require has_all_turns(years, owner, was) and has_all_turns(years, owner, now)
  claim most_in_year(now, owner, year) <= most_in_year(was, owner, year) or any turn in years {
    most_in_year(now, owner, turn) > most_in_year(was, owner, turn)
  }

  if years.filter(turn => turn <= year).max() is some(last) {
    prove years.has(last) and last <= year and every turn in years { turn <= last or turn > year }

    prove every given in was {
      if given.covers(owner, last) { given.covers(owner, year) }
    }

    is_part(originals_for(now, owner, year), originals_for(now, owner, last))
    is_part(originals_for(was, owner, last), originals_for(was, owner, year))
  } else {
    is_part(originals_for(now, owner, year), originals_for(was, owner, year))
  }
}

// With no doubt, each claim is either testimony or a repeat. So if there's no new testimony, no
// repeat has stopped being one.
proof fn repeats_stay(
  before: Outline,
  after: Outline,
  cleared_before: Outline,
  cleared_after: Outline,
  was: [Testimony],
  now: [Testimony],
) {
  require is_cleared(before, cleared_before) and is_cleared(after, cleared_after)
  require is_all_testimony(cleared_before, was) and is_all_testimony(cleared_after, now)
  require adds_nothing(was, now)
  claim keeps_every_repeat(before, after)

  prove every at, entry in after.entries {
    every tenure in entry.source.tenures {
      is_named_above(after, entry, tenure.owner)
        or now.has(Testimony { witness: entry.source.id, originals: entry.originals, tenure })
    }
  } by {
    prove cleared_after.entries[at].source.tenures.has(tenure)
  }

  prove every given in now {
    any earlier in was {
      earlier.witness == given.witness and earlier.tenure == given.tenure
    }
  } by {
    prove has_no_more_support(was, now, given.tenure.owner, 0)
  }

  prove every given in was {
    every entry in before.entries {
      entry.source.id != given.witness or not is_named_above(before, entry, given.tenure.owner)
    }
  }
}
