// What's most worth checking: single sources, and copies that are only one witness together.
import ./leads { Lead, has_all_sole_years }
import ./source { NameKey, SourceId }
import ./witnesses { Testimony }

// Copies of one original that are the only testimony in some years, all of it for one owner.
pub data SharedWitness {
  original: SourceId,
  owner: NameKey,
  // Those that testify in these years, in the outline's order.
  copies: List<SourceId>,
  years: Set<Int>,
}

pub type Priority = alone(Lead) | together(SharedWitness)

fn Priority.years_at_stake(self) -> Int {
  match self {
    :alone(lead) => lead.years_at_stake()
    :together(shared) => shared.years.size
  }
}

// The most years at stake come first. The sort is stable, so on a tie the leads keep their order,
// ahead of the shared witnesses.
pub fn worth_checking(ranked: [Lead], given: [Testimony]) -> List<Priority> {
  // A year whose only testimony is for one owner, from one line of descent, counts toward an entry
  // that names each of its sources.
  claim if has_all_sole_years(ranked, given) {
    every one in given {
      every year in one.tenure.years.from..=one.tenure.years.to {
        if is_all_from(given, one.original, one.tenure.owner.key, year) {
          any priority in result { counts_toward(priority, one.witness, year) }
        }
      }
    }
  }

  // No shared witness has a year or a copy that it shouldn't.
  claim every priority in result {
    if priority is :together(shared) { is_exact(shared, given) }
  }

  alone = ranked.filter(lead => lead.years_at_stake() > 0).map(lead => Priority.alone(lead))
  together = shared_witnesses(given).map(shared => Priority.together(shared))
  (alone + together).sorted_by(priority => -priority.years_at_stake())
}

fn line_and_owner(one: Testimony) -> (SourceId, NameKey) { (one.original, one.tenure.owner.key) }

fn shared_witnesses(given: [Testimony]) -> List<SharedWitness> {
  claim every one in given {
    every year in one.tenure.years.from..=one.tenure.years.to {
      if is_shared(given, one.original, one.tenure.owner.key, year) {
        any shared in result { shared.years.has(year) and shared.copies.has(one.witness) }
      }
    }
  }

  claim every shared in result { is_exact(shared, given) }
  claim result.all_distinct(shared => (shared.original, shared.owner))

  var found = List<SharedWitness>()
  for at, one in given {
    invariant every seen in given[..at] {
      every year in seen.tenure.years.from..=seen.tenure.years.to {
        if is_shared(given, seen.original, seen.tenure.owner.key, year) {
          any shared in found { (shared.original, shared.owner) == line_and_owner(seen) }
        }
      }
    }

    is_new = not found.any(shared => (shared.original, shared.owner) == line_and_owner(one))
    if is_new and not shared_years(given, one).is_empty() {
      found.push(shared_witness(given, one.original, one.tenure.owner.key))
    }
  }

  found
}

fn shared_witness(given: [Testimony], original: SourceId, owner: NameKey) -> SharedWitness {
  claim result.original == original and result.owner == owner and is_exact(result, given)

  own = given.filter(one => line_and_owner(one) == (original, owner))
  years = Set.of(own.flat_map(one => shared_years(given, one)))
  prove every year: Int { years.has(year) == is_shared(given, original, owner, year) }

  var copies = List<SourceId>()
  for at, one in own {
    invariant every id: SourceId {
      copies.has(id) == any seen in own[..at] { seen.witness == id and is_in_any(seen, years) }
    }

    if not copies.has(one.witness) and is_in_any(one, years) { copies.push(one.witness) }
  }

  SharedWitness { original, owner, copies, years }
}

fn is_in_any(one: Testimony, years: Set<Int>) -> Bool {
  claim result == any year in years { one.tenure.years.has(year) }

  for year in years {
    if one.tenure.years.has(year) { return true }
  }

  false
}

// Its years in which another source of its line gives its owner, and there's no other testimony.
fn shared_years(given: [Testimony], one: Testimony) -> List<Int> {
  claim if given.has(one) {
    every year: Int {
      result.has(year)
        == (one.tenure.years.has(year)
          and is_shared(given, one.original, one.tenure.owner.key, year))
    }
  }

  fellows = given.filter(
    other => other.witness != one.witness and line_and_owner(other) == line_and_owner(one)
  )
  strangers = given.filter(other => line_and_owner(other) != line_and_owner(one))
  var years = List<Int>()
  for year in one.tenure.years.from..=one.tenure.years.to {
    if fellows.any(other => other.tenure.years.has(year))
        and not strangers.any(other => other.tenure.years.has(year)) {
      years.push(year)
    }
  }

  years
}

// Any testimony for the year is for this owner, and from this original's line of descent.
spec fn is_all_from(given: [Testimony], original: SourceId, owner: NameKey, year: Int) -> Bool {
  every one in given {
    not one.tenure.years.has(year) or (one.original == original and one.tenure.owner.key == owner)
  }
}

spec fn is_shared(given: [Testimony], original: SourceId, owner: NameKey, year: Int) -> Bool {
  is_all_from(given, original, owner, year) and any a in given {
    any b in given {
      a.witness != b.witness and a.tenure.years.has(year) and b.tenure.years.has(year)
    }
  }
}

spec fn is_exact(shared: SharedWitness, given: [Testimony]) -> Bool {
  (every year: Int {
    shared.years.has(year) == is_shared(given, shared.original, shared.owner, year)
  })
    and every id: SourceId {
      shared.copies.has(id) == any one in given {
        one.witness == id and any year in shared.years { one.tenure.years.has(year) }
      }
    }
}

spec fn counts_toward(priority: Priority, witness: SourceId, year: Int) -> Bool {
  match priority {
    :alone(lead) => lead.source.id == witness and lead.sole_years.has(year)
    :together(shared) => shared.copies.has(witness) and shared.years.has(year)
  }
}
