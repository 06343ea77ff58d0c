// What the search for independent witnesses rests on.
part of independence

// No choice of independent witnesses has more than the best one.
pub proof fn none_is_better(chosen: [Originals], all: [Originals]) {
  decreases all.size
  require is_choice(chosen, all)
  claim chosen.size <= most(all)

  if all.first() is some(first) {
    if chosen.has(first) {
      none_is_better(
        chosen.filter(one => one != first),
        all[1..].filter(other => are_independent(first, other)),
      )
    } else {
      none_is_better(chosen, all[1..])
    }
  }
}

// Each witness in `now` has one in `was` whose originals have all become its own, by `became`. So
// two that are independent now were before.
pub proof fn has_no_more(now: [Originals], was: [Originals], became: fn(SourceId) -> SourceId) {
  require every one in now {
    any earlier in was {
      every id in earlier { one.has(became(id)) }
    }
  }

  claim most(now) <= most(was)

  spec chosen = best_choice(now)
  spec traced =
    chosen.map(one => was.first_where(earlier => earlier.all(id => one.has(became(id)))) else one)
  prove every at in 0..chosen.size {
    was.has(traced[at]) and every id in traced[at] { chosen[at].has(became(id)) }
  }

  prove every i in 0..chosen.size {
    every j in 0..chosen.size { i == j or are_independent(traced[i], traced[j]) }
  }

  prove every at in 0..chosen.size { not are_independent(traced[at], traced[at]) } by {
    prove traced[at].has(traced[at][0])
  }

  none_is_better(traced, was)
}

pub proof fn is_part(part: [Originals], all: [Originals]) {
  require every one in part { all.has(one) }
  claim most(part) <= most(all)

  none_is_better(best_choice(part), all)
}

// Where each witness has one original, as in all earlier work, the count is that of their
// originals.
pub proof fn counts_lone_originals(all: [Originals], distinct: [Originals]) {
  require every one in all { one.size == 1 and distinct.has(one) }
  require distinct.all_distinct(one => one) and every one in distinct { all.has(one) }
  claim most(all) == distinct.size

  none_is_better(distinct, all)
  pigeonhole(best_choice(all), one => one, distinct)
}

// What it takes to have one witness, and to have two.
pub proof fn has_one_or_two(all: [Originals]) {
  claim (most(all) >= 1) == not all.is_empty()
  claim (most(all) >= 2) == any a in all {
    any b in all { are_independent(a, b) }
  }

  prove every a in all {
    every b in all {
      if are_independent(a, b) { most(all) >= 2 }
    }
  } by {
    none_is_better([a, b], all)
  }
}

proof fn taking_adds_one(next: Originals, all: [Originals], rest: [Originals]) {
  require all.has(next) and every one in rest { all.has(one) and are_independent(next, one) }
  claim most(all) >= 1 + most(rest)

  prove next.has(next[0])

  none_is_better(best_choice(rest) + [next], all)
}

// Of those that descend from one original, a choice has only one.
proof fn one_for_an_original(id: SourceId, all: [Originals], rest: [Originals]) {
  require every one in all { one.has(id) or rest.has(one) }
  claim most(all) <= 1 + most(rest)

  spec chosen = best_choice(all)
  if chosen.first_where(one => one.has(id)) is some(holder) {
    none_is_better(chosen.filter(one => one != holder), rest)
  } else {
    none_is_better(chosen, rest)
  }
}

// A choice either has one that could be swapped for `next`, or it doesn't.
proof fn with_it_or_without(
  next: Originals,
  all: [Originals],
  rest: [Originals],
  others: [Originals],
) {
  require all.has(next)
  require rest == all.filter(one => are_independent(next, one))
  require others == all.filter(one => not next.all(id => one.has(id)))
  claim most(all) == max(1 + most(rest), most(others))

  taking_adds_one(next, all, rest)
  none_is_better(best_choice(others), all)
  spec chosen = best_choice(all)
  if chosen.first_where(one => next.all(id => one.has(id))) is some(holder) {
    none_is_better(chosen.filter(one => one != holder), rest)
  } else {
    none_is_better(chosen, others)
  }
}

// Each of those chosen takes at least `fewest` originals out of the pool.
proof fn fits(chosen: [Originals], all: [Originals], pool: [SourceId], fewest: Int) {
  decreases chosen.size
  require is_choice(chosen, all) and every one in chosen { pool.count(id => one.has(id)) >= fewest }

  claim chosen.size * fewest <= pool.size

  if chosen.last() is some(last) {
    spec left = pool.filter(id => not last.has(id))
    spec others = chosen[..chosen.size - 1]

    fits(others, all, left, fewest)
  }
}
