// What's most worth checking: single sources, and copies that are only one witness together.
import ./leads { Lead, has_all_sole_years }
import ./source { NameKey, SourceId }
import ./witnesses { Testimony }

part proofs/pools

// Copies that are the only testimony in some years, all of it for one owner. No two of them are
// independent, though they may have no original that's common to all.
pub data SharedWitness {
  owner: NameKey,
  // Those that testify in these years, in the outline's order.
  copies: List<SourceId>,
  years: List<Int>,
}

pub type Priority = alone(Lead) | together(SharedWitness)

fn Priority.years_at_stake(self) -> Int {
  match self {
    :alone(lead) => lead.years_at_stake()
    :together(shared) => shared.years.size
  }
}

// The most years at stake come first. The sort is stable, so on a tie the leads keep their order,
// ahead of the shared witnesses.
pub fn worth_checking(ranked: [Lead], given: [Testimony]) -> List<Priority> {
  // A year whose only testimony is for one owner, and makes one witness, counts toward an entry
  // that names each of its sources.
  claim if has_all_sole_years(ranked, given) {
    every one in given {
      every year in one.tenure.years.from..=one.tenure.years.to {
        if year_has_one_witness(given, year) {
          any priority in result { counts_toward(priority, one.witness, year) }
        }
      }
    }
  }

  // No shared witness has a year or a copy that it shouldn't.
  claim every priority in result {
    if priority is :together(shared) { is_exact(shared, given) }
  }

  alone = ranked.filter(lead => lead.years_at_stake() > 0).map(lead => Priority.alone(lead))
  together = shared_witnesses(given).map(shared => Priority.together(shared))
  (alone + together).sorted_by(priority => -priority.years_at_stake())
}

// Some years, and all the testimony for them.
data Pool { years: List<Int>, testimony: List<Testimony> }

fn shared_witnesses(given: [Testimony]) -> List<SharedWitness> {
  claim every one in given {
    every year in one.tenure.years.from..=one.tenure.years.to {
      if is_shared(given, year) {
        any shared in result { shared.years.has(year) and shared.copies.has(one.witness) }
      }
    }
  }

  claim every shared in result { is_exact(shared, given) }

  // No year is in two of them, and no two of them are one witness.
  claim every year: Int { result.count(shared => shared.years.has(year)) <= 1 }
  claim every i, a in result {
    every j, b in result {
      i == j or not years_share_their_witness(given, a.years, b.years)
    }
  }

  unordered = pools(given)
  spec as_found = unordered
  in_order = unordered.sorted_by(
    pool => given.find_where(one => pool.testimony.has(one)) else panic("it was given")
  )
  prove every pool in in_order { is_sound(pool, given) }
  prove every year: Int {
    in_order.count(pool => pool.years.has(year)) == Int(is_shared(given, year))
  }

  prove are_apart(in_order) by {
    permutation_all_pairs(
      in_order,
      as_found,
      (a, b) => not groups_are_one_witness(a.testimony, b.testimony),
    )
  }

  var found = List<SharedWitness>()
  for at, pool in in_order {
    invariant found.size == at and every done, shared in found {
      shared.years == in_order[done].years and is_exact(shared, given)
    }

    invariant every year: Int {
      found.count(shared => shared.years.has(year))
        == in_order[..at].count(done => done.years.has(year))
    }

    found.push(shared_witness(given, pool))
  }

  prove every a in in_order {
    every b in in_order {
      if years_share_their_witness(given, a.years, b.years) {
        groups_are_one_witness(a.testimony, b.testimony)
      }
    }
  } by {
    prove every one in a.testimony { given.has(one) and is_in_any(one, a.years) }
    prove every one in b.testimony { given.has(one) and is_in_any(one, b.years) }
  }

  prove every year: Int {
    if is_shared(given, year) {
      any shared in found { shared.years.has(year) }
    }
  }

  found
}

// Each shared year joins the first pool with which it still makes one witness.
fn pools(given: [Testimony]) -> List<Pool> {
  claim every pool in result { is_sound(pool, given) }
  claim every year: Int {
    result.count(pool => pool.years.has(year)) == Int(is_shared(given, year))
  }

  claim are_apart(result)

  first = given.map(one => one.tenure.years.from).min() else return []
  last = given.map(one => one.tenure.years.to).max() else return []
  var found = List<Pool>()
  for year in Int(first)..last + 1 {
    invariant every pool in found { is_sound(pool, given) }
    invariant every done: Int {
      found.count(pool => pool.years.has(done)) == Int(done < year and is_shared(given, done))
    }

    present = shared_testimony(given, year) else continue
    add_year(edit found, given, year, present)
  }

  found
}

// The year's testimony, if it's from two or more sources that are one witness.
fn shared_testimony(given: [Testimony], year: Int) -> List<Testimony>? {
  claim (result is not none) == is_shared(given, year)
  claim if result is some(present) { is_all_for(present, given, year) }

  present = given.filter(one => one.tenure.years.has(year))
  has_several = present.any(one => one.witness != present[0].witness)
  if has_several and can_be_pooled(present, present) { present } else { none }
}

fn add_year(edit found: List<Pool>, given: [Testimony], year: Int, present: List<Testimony>) {
  proved require is_shared(given, year) and is_all_for(present, given, year) and are_apart(found)
  proved require every pool in found { is_sound(pool, given) and not pool.years.has(year) }
  claim every pool in found { is_sound(pool, given) }
  claim are_apart(found)
  claim every other: Int {
    found.count(pool => pool.years.has(other))
      == (old found).count(pool => pool.years.has(other)) + Int(other == year)
  }

  if found.find_where(pool => can_be_pooled(pool.testimony, present)) is some(at) {
    found[at].take_in(given, year, present)
  } else {
    found.push(Pool { years: [year], testimony: present })
  }
}

fn Pool.take_in(edit self, given: [Testimony], year: Int, present: [Testimony]) {
  proved require is_sound(self, given)
    and is_shared(given, year)
    and is_all_for(present, given, year)
  proved require groups_are_one_witness(@testimony, present) and not @years.has(year)
  claim is_sound(self, given)
  claim every other: Int {
    @years.has(other) == (other == year or (old @years).has(other))
  }

  claim every one in old @testimony { @testimony.has(one) }

  // Most of it was there for the year before, which is quicker to see.
  latest = @years[@years.size - 1]
  @years.push(year)
  @testimony.append(
    present.filter(one => not (one.tenure.years.has(latest) or @testimony.has(one)))
  )
}

fn can_be_pooled(these: [Testimony], those: [Testimony]) -> Bool {
  claim result == groups_are_one_witness(these, those)

  // Most often one original is common to them all, which saves trying each pair.
  first = these.first() else return true
  first.originals.any(id => {
    these.all(one => one.is_for(first.tenure.owner) and one.originals.has(id))
      and those.all(one => one.is_for(first.tenure.owner) and one.originals.has(id))
  }) or these.all(a => those.all(b => a.is_for(b.tenure.owner) and not a.is_independent_of(b)))
}

fn shared_witness(given: [Testimony], pool: Pool) -> SharedWitness {
  proved require is_sound(pool, given)
  claim result.years == pool.years and is_exact(result, given)

  SharedWitness {
    owner: pool.testimony[0].tenure.owner.key,
    copies: Set.of(given.filter(one => pool.testimony.has(one)).map(one => one.witness)).keys(),
    years: pool.years,
  }
}

// Both are for one owner, and they aren't independent. The next three ask this of many pairs.
spec fn pair_is_one_witness(a: Testimony, b: Testimony) -> Bool {
  a.tenure.owner.key == b.tenure.owner.key and any id in a.originals { b.originals.has(id) }
}

// Each of these is one witness with each of those.
spec fn groups_are_one_witness(these: [Testimony], those: [Testimony]) -> Bool {
  every a in these {
    every b in those { pair_is_one_witness(a, b) }
  }
}

// All the testimony for this year is one witness.
spec fn year_has_one_witness(given: [Testimony], year: Int) -> Bool {
  every a in given {
    every b in given {
      if a.tenure.years.has(year) and b.tenure.years.has(year) { pair_is_one_witness(a, b) }
    }
  }
}

// The testimony for these years is one witness with the testimony for those.
spec fn years_share_their_witness(given: [Testimony], these: [Int], those: [Int]) -> Bool {
  every a in given {
    every b in given {
      if is_in_any(a, these) and is_in_any(b, those) { pair_is_one_witness(a, b) }
    }
  }
}

spec fn is_in_any(one: Testimony, years: [Int]) -> Bool {
  any year in years { one.tenure.years.has(year) }
}

// The year has one witness, which is made of two or more sources.
spec fn is_shared(given: [Testimony], year: Int) -> Bool {
  year_has_one_witness(given, year) and any a in given {
    any b in given {
      a.witness != b.witness and a.tenure.years.has(year) and b.tenure.years.has(year)
    }
  }
}

spec fn is_exact(shared: SharedWitness, given: [Testimony]) -> Bool {
  shared.years.all_distinct(year => year)
    and (every year in shared.years { is_shared(given, year) })
    and years_share_their_witness(given, shared.years, shared.years)
    and (every one in given {
      if is_in_any(one, shared.years) { one.tenure.owner.key == shared.owner }
    })
    and every id: SourceId {
      shared.copies.has(id)
        == any one in given { one.witness == id and is_in_any(one, shared.years) }
    }
}

spec fn counts_toward(priority: Priority, witness: SourceId, year: Int) -> Bool {
  match priority {
    :alone(lead) => lead.source.id == witness and lead.sole_years.has(year)
    :together(shared) => shared.copies.has(witness) and shared.years.has(year)
  }
}
