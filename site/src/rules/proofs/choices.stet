// What the search for independent witnesses rests on.
part of independence

// No choice of independent witnesses has more than the best one.
pub proof fn none_is_better(chosen: [Originals], all: [Originals]) {
  decreases all.size
  require is_choice(chosen, all)
  claim chosen.size <= most(all)

  if all.first() is some(first) {
    if chosen.has(first) {
      none_is_better(
        chosen.filter(one => one != first),
        all[1..].filter(other => are_independent(first, other)),
      )
    } else {
      none_is_better(chosen, all[1..])
    }
  }
}
