// What holds of the pools while the shared years are gathered into them.
part of checking

spec fn is_all_for(present: [Testimony], given: [Testimony], year: Int) -> Bool {
  every one: Testimony {
    present.has(one) == (given.has(one) and one.tenure.years.has(year))
  }
}

spec fn is_sound(pool: Pool, given: [Testimony]) -> Bool {
  not pool.testimony.is_empty()
    and pool.years.all_distinct(year => year)
    and (every year in pool.years { is_shared(given, year) })
    and (every one: Testimony {
      pool.testimony.has(one) == (given.has(one) and is_in_any(one, pool.years))
    })
    and groups_are_one_witness(pool.testimony, pool.testimony)
}

spec fn are_apart(all: [Pool]) -> Bool {
  every i, a in all {
    every j, b in all {
      i == j or not groups_are_one_witness(a.testimony, b.testimony)
    }
  }
}
