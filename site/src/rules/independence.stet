// Finds the most witnesses of which no two share an original.
import ./source { SourceId }

part proofs/choices

// All that matters here about a witness: the originals that it is or descends from.
pub type Originals = List<SourceId> where not it.is_empty()

pub fn are_independent(one: [SourceId], other: [SourceId]) -> Bool {
  claim result == every id in one { not other.has(id) }

  not one.any(id => other.has(id))
}

// They're some of `all`, and no two of them share an original.
pub spec fn is_choice(chosen: [Originals], all: [Originals]) -> Bool {
  chosen.all_distinct(one => one) and every one in chosen {
    all.has(one) and every other in chosen { one == other or are_independent(one, other) }
  }
}

// Tries every choice, with the first witness and without it.
pub spec fn best_choice(all: [Originals]) -> [Originals] {
  decreases all.size
  claim is_choice(result, all)

  first = all.first() else return []
  beside_it = best_choice(all[1..].filter(other => are_independent(first, other)))
  prove first.has(first[0]) and not beside_it.has(first)
  with_it = beside_it + [first]
  without_it = best_choice(all[1..])
  if with_it.size > without_it.size { with_it } else { without_it }
}

pub spec fn most(all: [Originals]) -> Int { best_choice(all).size }

// Taking them as they come won't do, since one catalog that drew on three originals would shut out
// a witness under each. No quick way is known for every case, so this searches.
pub fn most_independent(witnesses: [Originals]) -> Int {
  claim result == most(witnesses)

  var searched = Searched()
  search(witnesses, 0, edit searched)
}

// For each group of witnesses that has been searched, a number that it can't beat.
type Searched = Map<List<Originals>, Int>

// Returns the most of these that are independent, or `to_beat` if that's more.
fn search(witnesses: List<Originals>, to_beat: Int, edit searched: Searched) -> Int {
  proved require every group, limit in searched { most(group) <= limit }
  claim every group, limit in searched { most(group) <= limit }
  claim result == max(to_beat, most(witnesses))

  if searched.get(witnesses) is some(limit) and limit <= to_beat { return to_beat }

  var left = witnesses, taken = 0, best = to_beat
  while least_entangled(left) is some(next) {
    invariant max(best, taken + most(left)) == max(to_beat, most(witnesses))

    rest = left.filter(other => are_independent(next, other))

    // If all that it shuts out share one original, no other of them could do better.
    if next.first_where(id => left.all(other => other.has(id) or are_independent(next, other)))
        is some(common) {
      proof taking_adds_one(next, left, rest)
      proof one_for_an_original(common, left, rest)
      left = rest
      taken += 1
      continue
    }

    if taken + room_for(left) <= best or taken + originals_to_meet(left) <= best { break }
    best = taken + 1 + search(rest, best - taken - 1, edit searched)

    // One that has all of its originals could have been swapped for it.
    others = left.filter(other => not next.all(id => other.has(id)))
    proof with_it_or_without(next, left, rest, others)
    left = others
  }

  best = max(best, taken)
  searched[witnesses] = best
  best
}

// How many of the witnesses descend from each original.
fn uses(witnesses: [Originals]) -> Map<SourceId, Int> {
  var counts = Map<SourceId, Int>()
  for one in witnesses {
    for id in one { counts.get_or_insert(id, 0) += 1 }
  }

  counts
}

// Any would give the right answer. The search is shortest from one that shares little, apart from
// its busiest original.
fn least_entangled(witnesses: [Originals]) -> Originals? {
  claim if result is some(one) { witnesses.has(one) } else { witnesses.is_empty() }

  counts = uses(witnesses)
  witnesses.min_by(one => {
    shared = one.map(id => (counts.get(id) else panic("it was counted")) - 1).sorted()
    (shared[..shared.size - 1].sum(), one.size)
  })
}

// Each independent witness uses up its originals, so only so many fit.
fn room_for(witnesses: [Originals]) -> Int {
  claim most(witnesses) <= result

  fewest = witnesses.map(one => Set.of(one).size).min() else return 0
  pool = Set.of(witnesses.flat_map(one => one)).keys()
  prove every one in witnesses { pool.count(id => one.has(id)) >= fewest } by {
    prove every id in one { pool.has(id) }
    prove every id in Set.of(one).keys() { pool.filter(other => one.has(other)).has(id) }
    pigeonhole(Set.of(one).keys(), id => id, pool.filter(id => one.has(id)))
  }

  proof fits(best_choice(witnesses), witnesses, pool, fewest)
  pool.size / fewest
}

// Picks originals until every witness descends from one. Each has room for one independent witness.
fn originals_to_meet(witnesses: [Originals]) -> Int {
  claim most(witnesses) <= result

  var left = witnesses.list(), picked = 0
  while not left.is_empty() {
    invariant most(witnesses) <= picked + most(left)

    (_, busiest) =
      uses(left).map((id, count) => (count, id)).max() else panic("each has an original")
    rest = left.filter(one => not one.has(busiest))
    proof one_for_an_original(busiest, left, rest)
    left = rest
    picked += 1
  }

  picked
}
