// Counting only some owners, and only in some years, misses no gain.
part of removal

proof fn has_nothing_new(owner: Owner, was: [Testimony], now: [Testimony]) {
  require every given in now {
    if given.is_for(owner) { was.has(given) }
  }

  claim not has_more(owner, was, now)

  is_part(originals_ever(now, owner), originals_ever(was, owner))
  prove every year: Int {
    most_in_year(now, owner, year) <= most_in_year(was, owner, year)
  } by {
    is_part(originals_for(now, owner, year), originals_for(was, owner, year))
  }
}

// Two spellings of one owner have the same counts.
proof fn counts_by_key(owner: Owner, same: Owner, was: [Testimony], now: [Testimony]) {
  require same.key == owner.key and not has_more(same, was, now)
  claim not has_more(owner, was, now)
}

spec fn has_all_turns(years: [Int], owner: Owner, all: [Testimony]) -> Bool {
  every given in all {
    if given.is_for(owner) {
      years.has(given.tenure.years.from) and years.has(given.tenure.years.to + 1)
    }
  }
}

// A year has the same witnesses as the last turning year up to it.
proof fn rises_at_a_turn(
  owner: Owner,
  was: [Testimony],
  now: [Testimony],
  years: [Int],
  year: Int,
) {
  require has_all_turns(years, owner, was) and has_all_turns(years, owner, now)
  claim most_in_year(now, owner, year) <= most_in_year(was, owner, year) or any turn in years {
    most_in_year(now, owner, turn) > most_in_year(was, owner, turn)
  }

  if years.filter(turn => turn <= year).max() is some(last) {
    prove years.has(last) and last <= year and every turn in years { turn <= last or turn > year }

    prove every given in was {
      if given.covers(owner, last) { given.covers(owner, year) }
    }

    is_part(originals_for(now, owner, year), originals_for(now, owner, last))
    is_part(originals_for(was, owner, last), originals_for(was, owner, year))
  } else {
    is_part(originals_for(now, owner, year), originals_for(was, owner, year))
  }
}
