// Who counts as a witness. All the support that the page shows is counted here.
import ./changes
import ./independence {
  Originals, are_independent, has_no_more, has_one_or_two, is_part, most, most_independent,
}
import ./outline { Entry, Outline, differs_only_by_doubt, has_all_above }
import ./source { Owner, Source, SourceId, Tenure }

part proofs/adding
part proofs/nesting

// A claim that `witness` makes about an owner whom nothing above it names, and that isn't in doubt.
pub data Testimony { witness: SourceId, originals: Originals, tenure: Tenure }

pub fn Testimony.is_independent_of(self, other: Testimony) -> Bool {
  are_independent(@originals, other.originals)
}

pub fn Testimony.is_for(self, owner: Owner) -> Bool { @tenure.owner.key == owner.key }

pub fn Testimony.covers(self, owner: Owner, year: Int) -> Bool {
  @tenure.owner.key == owner.key and @tenure.years.has(year)
}

// A source that names an owner whom one above it has named is repeating, whatever dates it gives.
// That holds even if the one above is doubted, so a copy is never promoted to take its place.
pub spec fn is_named_above(outline: Outline, entry: Entry, owner: Owner) -> Bool {
  any up in entry.above {
    any earlier in outline.entries[up].source.tenures { earlier.owner.key == owner.key }
  }
}

pub fn is_repeating(outline: Outline, entry: Entry, owner: Owner) -> Bool {
  claim if outline.entries.has(entry) { result == is_named_above(outline, entry, owner) }

  // The nearest are last, and the likeliest to name the owner.
  entry.above.last_where(up => outline.entries[up].source.names(owner)) is not none
}

fn testimony_of(outline: Outline, entry: Entry) -> List<Testimony> {
  claim if outline.entries.has(entry) {
    every given: Testimony { result.has(given) == gives(outline, entry, given) }
  }

  if entry.source.is_doubted { return [] }
  entry.source.tenures
    .filter(tenure => not is_repeating(outline, entry, tenure.owner))
    .map(tenure => Testimony { witness: entry.source.id, originals: entry.originals, tenure })
}

pub fn testimony(outline: Outline) -> List<Testimony> {
  claim is_all_testimony(outline, result)

  outline.in_order().flat_map(entry => testimony_of(outline, entry))
}

pub spec fn is_all_testimony(outline: Outline, all: [Testimony]) -> Bool {
  every given: Testimony {
    all.has(given) == any entry in outline.entries { gives(outline, entry, given) }
  }
}

spec fn gives(outline: Outline, entry: Entry, given: Testimony) -> Bool {
  given.witness == entry.source.id
    and given.originals == entry.originals
    and entry.source.tenures.has(given.tenure)
    and not entry.source.is_doubted
    and not is_named_above(outline, entry, given.tenure.owner)
}

// How many witnesses say that `owner` had the object in `year`: the most of which no two share an
// original.
pub fn count_witnesses(all: [Testimony], owner: Owner, year: Int) -> Int {
  claim result == most_in_year(all, owner, year)
  claim (result >= 1) == any given in all { given.covers(owner, year) }
  claim (result >= 2) == any a in all {
    any b in all {
      a.covers(owner, year) and b.covers(owner, year) and a.is_independent_of(b)
    }
  }

  proof has_one_or_two(originals_for(all, owner, year))
  most_independent(all.filter(given => given.covers(owner, year)).map(given => given.originals))
}

pub spec fn most_in_year(all: [Testimony], owner: Owner, year: Int) -> Int {
  most(originals_for(all, owner, year))
}

pub spec fn originals_for(all: [Testimony], owner: Owner, year: Int) -> [Originals] {
  claim every ids: Originals {
    result.has(ids) == any given in all { given.covers(owner, year) and given.originals == ids }
  }

  all.filter(given => given.covers(owner, year)).map(given => given.originals)
}

// How many independent witnesses speak for `owner` at all, whichever years they give.
pub fn tally_witnesses(all: [Testimony], owner: Owner) -> Int {
  claim result == most_ever(all, owner)

  // No year has more, and a year that they all speak for has just as many.
  claim every year: Int { count_witnesses(all, owner, year) <= result }
  claim every year: Int {
    if every given in all { given.is_for(owner) == given.covers(owner, year) } {
      count_witnesses(all, owner, year) == result
    }
  }

  claim (result >= 1) == any given in all { given.is_for(owner) }
  claim (result >= 2) == any a in all {
    any b in all {
      a.is_for(owner) and b.is_for(owner) and a.is_independent_of(b)
    }
  }

  spec ever = originals_ever(all, owner)
  proof has_one_or_two(ever)
  prove every year: Int { most(originals_for(all, owner, year)) <= most(ever) } by {
    is_part(originals_for(all, owner, year), ever)
  }

  prove every year: Int {
    if every given in all { given.is_for(owner) == given.covers(owner, year) } {
      most(ever) <= most(originals_for(all, owner, year))
    }
  } by {
    prove every one in ever { originals_for(all, owner, year).has(one) }
    is_part(ever, originals_for(all, owner, year))
  }

  most_independent(all.filter(given => given.is_for(owner)).map(given => given.originals))
}

pub spec fn most_ever(all: [Testimony], owner: Owner) -> Int { most(originals_ever(all, owner)) }

pub spec fn originals_ever(all: [Testimony], owner: Owner) -> [Originals] {
  claim every ids: Originals {
    result.has(ids) == any given in all { given.is_for(owner) and given.originals == ids }
  }

  all.filter(given => given.is_for(owner)).map(given => given.originals)
}

// Repeating a claim never adds an independent witness. When the page saves a new source that
// repeats an owner, anywhere in the outline, that owner's tally and their count in every year stay
// as they were.
pub proof fn saving_a_repeat_adds_no_witness(
  before: Outline,
  added: Source,
  parent_at: Size,
  owner: Owner,
  year: Int,
) {
  require before.position_of(added.id) is none and parent_at < before.entries.size

  spec parent = before.entries[parent_at]

  require added.relies_on(parent.source.id)
  require parent.source.names(owner) or is_named_above(before, parent, owner)

  claim if changes.with_source(before, added) returns after
      and testimony(before) returns was
      and testimony(after) returns now {
    counts_the_same(was, now, owner, year)
  }

  if changes.with_source(before, added) returns after {
    prove keeps_links(before, after)
    prove every now in after.entries {
      if now.source == added { is_named_above(after, now, owner) }
    } by {
      inherits_the_name(before, after, parent_at, now, owner)
    }

    has_the_same_witnesses(before, after, owner, year)
  }
}

pub spec fn counts_the_same(was: [Testimony], now: [Testimony], owner: Owner, year: Int) -> Bool {
  most_in_year(now, owner, year) == most_in_year(was, owner, year)
    and most_ever(now, owner) == most_ever(was, owner)
}

// Doubting a source takes away its own testimony, and neither takes nor adds any other.
pub proof fn doubt_removes_only_its_own(before: Outline, after: Outline, at: Size) {
  require at < before.entries.size and differs_only_by_doubt(before, after, at)
  require after.entries[at].source.is_doubted
  claim every given: Testimony {
    testimony(after).has(given)
      == (testimony(before).has(given) and given.witness != before.entries[at].source.id)
  }

  prove every i, entry in before.entries {
    every given: Testimony {
      gives(after, after.entries[i], given) == (i != at and gives(before, entry, given))
    }
  }
}

// However many copies there are, and whatever they say, one original never yields two witnesses.
pub proof fn copies_never_corroborate(outline: Outline, owner: Owner, year: Int) {
  require every at, entry in outline.entries { at == 0 or entry.source.relied_on is not none }
  claim count_witnesses(testimony(outline), owner, year) <= 1
  claim tally_witnesses(testimony(outline), owner) <= 1

  prove every entry in outline.entries { entry.originals.has(outline.entries[0].source.id) }

  prove every given in testimony(outline) { given.originals.has(outline.entries[0].source.id) }
}
