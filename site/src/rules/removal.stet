// What "Remove only this one" does: it takes one source, and keeps its copies.
import ./changes { is_cleared, with_no_doubt }
import ./independence { is_part }
import ./outline { Outline, Refusal, has_all_above, is_same_source }
import ./source { Owner, Source, SourceId }
import ./witnesses {
  Testimony, count_witnesses, has_above, has_no_more_support, is_all_testimony, is_named_above,
  most_ever, most_in_year, originals_ever, originals_for, tally_witnesses, testimony,
}

part proofs/descent
part proofs/gains

// What the copies would pass for without the source that they relied on.
pub type FalseSupport =
  | new_witness(removed: Source, copier: Source, owner: Owner)
  | more_witnesses(removed: Source, owner: Owner)

// Repeating a claim never adds an independent witness. Without their source its copies might pass
// for one, now or once their doubt is cleared, and then the removal is refused.
pub fn without_only_this_one(outline: Outline, id: SourceId) -> Outline {
  claim if succeeds {
    outline.find(id) is some(removed) and lacks_only(outline, result, removed)
  }

  claim if succeeds and testimony(outline) returns was and testimony(result) returns now {
    adds_nothing(was, now)
  }

  claim if succeeds
      and testimony(with_no_doubt(outline)) returns was
      and testimony(with_no_doubt(result)) returns now {
    adds_nothing(was, now)
  }

  claim if succeeds { keeps_every_repeat(outline, result) }

  removed = outline.find(id) else fail Refusal.missing
  after = with_others_relinked(outline, removed)
  refuse_any_gain(removed, after, testimony(outline), testimony(after))

  (cleared_before, cleared_after) = (with_no_doubt(outline), with_no_doubt(after))
  (could_be, would_be) = (testimony(cleared_before), testimony(cleared_after))
  refuse_any_gain(removed, after, could_be, would_be)
  proof repeats_stay(outline, after, cleared_before, cleared_after, could_be, would_be)
  after
}

// A claim that was a repeat still is one. Doubt has no part in that, so no later doubt or clearing
// can make it a witness.
spec fn keeps_every_repeat(before: Outline, after: Outline) -> Bool {
  every was in before.entries {
    every now in after.entries {
      now.source.id != was.source.id or every tenure in now.source.tenures {
        if is_named_above(before, was, tenure.owner) { is_named_above(after, now, tenure.owner) }
      }
    }
  }
}

// Every other source is still there, and no more.
spec fn lacks_only(before: Outline, after: Outline, removed: Source) -> Bool {
  (every was in before.entries {
    was.source.id == removed.id
      or any now in after.entries { is_relinked(was.source, now.source, removed) }
  })
    and every now in after.entries {
      now.source.id != removed.id
        and any was in before.entries { is_relinked(was.source, now.source, removed) }
    }
}

// Only its links have changed, and only if it relied on `removed`.
spec fn is_relinked(was: Source, now: Source, removed: Source) -> Bool {
  if not was.relies_on(removed.id) { return now == was }
  now == Source { ..was, relied_on: now.relied_on, also_relied_on: now.also_relied_on }
    and (every id: SourceId {
      now.relies_on(id) == (id != removed.id and (was.relies_on(id) or removed.relies_on(id)))
    })
    and if was.relied_on != removed.id {
      now.relied_on == was.relied_on
    } else {
      removed.relied_on is none or now.relied_on == removed.relied_on
    }
}

fn with_others_relinked(outline: Outline, removed: Source) -> Outline {
  proved require outline.holds(removed)
  claim if succeeds { lacks_only(outline, result, removed) }

  others = outline.sources().filter(source => source.id != removed.id)
  sources = others.map(source => relinked(outline, source, removed))
  prove every was in outline.entries {
    was.source.id == removed.id
      or any source in sources { is_relinked(was.source, source, removed) }
  }

  after = Outline.of(sources)
  prove every source in sources { after.holds(source) }
  prove every now in after.entries { sources.has(now.source) }
  prove every source in sources {
    source.id != removed.id
      and any was in outline.entries { is_relinked(was.source, source, removed) }
  }

  after
}

fn relinked(outline: Outline, source: Source, removed: Source) -> Source {
  claim if outline.holds(source) and outline.holds(removed) { is_relinked(source, result, removed) }

  if not source.relies_on(removed.id) { return source }

  links = (outline.relied_on_by(source.id) + removed.links()).filter(id => id != removed.id)
  prove if outline.holds(source) and outline.holds(removed) {
    every id: SourceId {
      links.has(id) == (id != removed.id and (source.relies_on(id) or removed.relies_on(id)))
    }
  }

  parent = if source.relied_on != removed.id {
    source.relied_on
  } else if removed.relied_on is not none {
    removed.relied_on
  } else {
    links.first()  // The highest in the outline.
  }

  Source {
    ..source,
    relied_on: parent,
    also_relied_on: Set.of(links.filter(id => parent != id)).keys(),
  }
}

spec fn adds_nothing(was: [Testimony], now: [Testimony]) -> Bool {
  every owner: Owner {
    every year: Int { has_no_more_support(was, now, owner, year) }
  }
}

fn refuse_any_gain(removed: Source, after: Outline, was: [Testimony], now: [Testimony]) {
  claim succeeds == adds_nothing(was, now)

  changed = now.filter(given => not was.has(given))
  if changed.first_where(given => is_new(given, was)) is some(given) {
    copier = after.find(given.witness) else panic("a witness is in its outline")
    fail FalseSupport.new_witness(removed, copier, given.tenure.owner)
  }

  // Counting takes a search, so it's only done for owners whose witnesses have other originals now.
  owners = Set.of(changed.map(given => given.tenure.owner)).keys()
  if owners.first_where(owner => gains_a_witness(owner, was, now)) is some(owner) {
    fail FalseSupport.more_witnesses(removed, owner)
  }

  prove every owner: Owner { not has_more(owner, was, now) } by {
    if owners.first_where(one => one.key == owner.key) is some(same) {
      counts_by_key(owner, same, was, now)
    } else {
      has_nothing_new(owner, was, now)
    }
  }
}

fn is_new(given: Testimony, was: [Testimony]) -> Bool {
  not was.any(earlier => earlier.witness == given.witness and earlier.tenure == given.tenure)
}

// The owner's tally has risen, or their count in some year.
spec fn has_more(owner: Owner, was: [Testimony], now: [Testimony]) -> Bool {
  most_ever(now, owner) > most_ever(was, owner) or any year: Int {
    most_in_year(now, owner, year) > most_in_year(was, owner, year)
  }
}

fn gains_a_witness(owner: Owner, was: [Testimony], now: [Testimony]) -> Bool {
  claim result == has_more(owner, was, now)

  years = turning_years(owner, was + now)
  prove every year: Int {
    most_in_year(now, owner, year) <= most_in_year(was, owner, year) or any turn in years {
      most_in_year(now, owner, turn) > most_in_year(was, owner, turn)
    }
  } by {
    rises_at_a_turn(owner, was, now, years, year)
  }

  tally_witnesses(now, owner) > tally_witnesses(was, owner)
    or years.any(year => count_witnesses(now, owner, year) > count_witnesses(was, owner, year))
}

// The years in which the owner's count can differ from the year before's.
fn turning_years(owner: Owner, all: [Testimony]) -> List<Int> {
  claim has_all_turns(result, owner, all)

  var years = Set<Int>()
  for at, given in all {
    invariant has_all_turns(years.keys(), owner, all[..at])

    if given.is_for(owner) {
      years.add(given.tenure.years.from)
      years.add(given.tenure.years.to + 1)
    }
  }

  years.keys()
}

pub fn explain(support: FalseSupport) -> Text {
  match support {
    :new_witness(removed, copier, owner) => "“{removed.title}” can't be removed alone: “{copier.title}” only repeats its claim about {owner.name}, and would pass for a witness. First take that claim out of its copies, or change what they relied on."
    :more_witnesses(removed, owner) => "“{removed.title}” can't be removed alone: its copies share it as an original, and would pass for independent witnesses to {owner.name}. First change what they relied on."
  }
}
