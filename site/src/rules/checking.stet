// What's most worth checking: single sources, and copies that are only one witness together.
import ./leads { Lead, has_all_sole_years }
import ./source { NameKey, SourceId }
import ./witnesses { Testimony }

// Copies that are the only testimony in some years, all of it for one owner. No two of them are
// independent, though they may have no original that's common to all.
pub data SharedWitness {
  owner: NameKey,
  // Those that testify in these years, in the outline's order.
  copies: List<SourceId>,
  years: Set<Int>,
}

pub type Priority = alone(Lead) | together(SharedWitness)

fn Priority.years_at_stake(self) -> Int {
  match self {
    :alone(lead) => lead.years_at_stake()
    :together(shared) => shared.years.size
  }
}

// The most years at stake come first. The sort is stable, so on a tie the leads keep their order,
// ahead of the shared witnesses.
pub fn worth_checking(ranked: [Lead], given: [Testimony]) -> List<Priority> {
  // A year whose only testimony is for one owner, and makes one witness, counts toward an entry
  // that names each of its sources.
  claim if has_all_sole_years(ranked, given) {
    every one in given {
      every year in one.tenure.years.from..=one.tenure.years.to {
        if has_one_witness(given, year) {
          any priority in result { counts_toward(priority, one.witness, year) }
        }
      }
    }
  }

  // No shared witness has a year or a copy that it shouldn't.
  claim every priority in result {
    if priority is :together(shared) { is_exact(shared, given) }
  }

  alone = ranked.filter(lead => lead.years_at_stake() > 0).map(lead => Priority.alone(lead))
  together = shared_witnesses(given).map(shared => Priority.together(shared))
  (alone + together).sorted_by(priority => -priority.years_at_stake())
}

// Some years, and all the testimony for them.
data Pool { years: Set<Int>, testimony: List<Testimony> }

fn shared_witnesses(given: [Testimony]) -> List<SharedWitness> {
  claim every one in given {
    every year in one.tenure.years.from..=one.tenure.years.to {
      if is_shared(given, year) {
        any shared in result { shared.years.has(year) and shared.copies.has(one.witness) }
      }
    }
  }

  claim every shared in result { is_exact(shared, given) }

  // No year is in two of them, and no two of them are one witness.
  claim every year: Int { result.count(shared => shared.years.has(year)) <= 1 }
  claim every a in result {
    every b in result {
      a.years == b.years or not are_one_witness_in(given, a.years, b.years)
    }
  }

  pools(given)
    .sorted_by(pool => given.find_where(one => pool.testimony.has(one)) else panic("it was given"))
    .map(pool => shared_witness(given, pool))
}

// Each shared year joins the first pool with which it still makes one witness.
fn pools(given: [Testimony]) -> List<Pool> {
  first = given.map(one => one.tenure.years.from).min() else return []
  last = given.map(one => one.tenure.years.to).max() else return []
  var found = List<Pool>()
  for year in first..=last {
    present = given.filter(one => one.tenure.years.has(year))
    if present.all(one => one.witness == present[0].witness) { continue }
    if not are_one_witness(present, present) { continue }

    if edit found.first_where(pool => are_one_witness(pool.testimony, present)) is some(pool) {
      pool.years.add(year)
      pool.testimony.append(present.filter(one => not pool.testimony.has(one)))
    } else {
      found.push(Pool { years: Set.of([Int(year)]), testimony: present })
    }
  }

  found
}

fn are_one_witness(these: [Testimony], those: [Testimony]) -> Bool {
  these.all(a => those.all(b => a.is_for(b.tenure.owner) and not a.is_independent_of(b)))
}

fn shared_witness(given: [Testimony], pool: Pool) -> SharedWitness {
  SharedWitness {
    owner: pool.testimony[0].tenure.owner.key,
    copies: Set.of(given.filter(one => pool.testimony.has(one)).map(one => one.witness)).keys(),
    years: pool.years,
  }
}

// Any testimony for the year is for one owner, and no two of its sources are independent.
spec fn has_one_witness(given: [Testimony], year: Int) -> Bool {
  every a in given {
    every b in given {
      if a.tenure.years.has(year) and b.tenure.years.has(year) { are_as_one(a, b) }
    }
  }
}

spec fn are_as_one(a: Testimony, b: Testimony) -> Bool {
  a.tenure.owner.key == b.tenure.owner.key and any id in a.originals { b.originals.has(id) }
}

spec fn is_shared(given: [Testimony], year: Int) -> Bool {
  has_one_witness(given, year) and any a in given {
    any b in given {
      a.witness != b.witness and a.tenure.years.has(year) and b.tenure.years.has(year)
    }
  }
}

spec fn is_in_any(one: Testimony, years: Set<Int>) -> Bool {
  any year in years { one.tenure.years.has(year) }
}

spec fn are_one_witness_in(given: [Testimony], these: Set<Int>, those: Set<Int>) -> Bool {
  every a in given {
    every b in given {
      if is_in_any(a, these) and is_in_any(b, those) { are_as_one(a, b) }
    }
  }
}

spec fn is_exact(shared: SharedWitness, given: [Testimony]) -> Bool {
  (every year in shared.years { is_shared(given, year) })
    and are_one_witness_in(given, shared.years, shared.years)
    and (every one in given {
      if is_in_any(one, shared.years) { one.tenure.owner.key == shared.owner }
    })
    and every id: SourceId {
      shared.copies.has(id)
        == any one in given { one.witness == id and is_in_any(one, shared.years) }
    }
}

spec fn counts_toward(priority: Priority, witness: SourceId, year: Int) -> Bool {
  match priority {
    :alone(lead) => lead.source.id == witness and lead.sole_years.has(year)
    :together(shared) => shared.copies.has(witness) and shared.years.has(year)
  }
}
