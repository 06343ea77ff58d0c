// Finds the years in which claims give the object two owners at once. Any two claims can contradict
// each other, while a year is only disputed, in timeline.stet, if they're two sources' testimony.
import ./dates { Span, overlap_in }
import ./outline { Outline }
import ./source { Owner }
import ./tellings { Telling, are_all_told, tellings, tells }

part proofs/overlaps

// An owner, and a telling from each source that speaks for them.
pub data Side { owner: Owner, tellings: List<Telling> }
pub data Contradiction { years: Span, one: Side, other: Side }

data Clash { years: Span, one: Telling, other: Telling }

// Lists each contradiction between two owners once, however many sources take part. It names those
// that brought it in and not their copies, and claims that are in doubt contradict nothing.
pub fn contradictions(told: [Telling]) -> List<Contradiction> {
  // Nothing is listed without cause.
  claim every found in result { has_cause(found, told) }

  // Two claims that overlap are listed in each year that neither inherited the overlap in.
  claim lists_what_is_brought_in(result, told)

  var found = List<Contradiction>()
  in_order = clashes(told).sorted_by(clash => clash.years.from)
  for at, clash in in_order {
    invariant every done in in_order[..at] {
      any known in found { known.takes_in(done) }
    }

    if edit found.last_where(known => known.goes_on_in(clash)) is some(same) {
      same.join(clash)
    } else {
      found.push(Contradiction {
        years: clash.years,
        one: side_of(clash.one),
        other: side_of(clash.other),
      })
    }
  }

  found
}

fn clashes(told: [Telling]) -> List<Clash> {
  claim every clash in result { clash.is_real(told) }
  claim every one in told {
    every other in told { notes(result, one, other) }
  }

  standing = told.filter(telling => not telling.is_doubted and not is_within_its_source(telling))
  var found = List<Clash>()
  for at, one in standing {
    for next in at + 1..standing.size {
      invariant every i in 0..at {
        every j in i + 1..standing.size { notes(found, standing[i], standing[j]) }
      }

      invariant every j in at + 1..next { notes(found, one, standing[j]) }

      other = standing[next]
      if not one.tenure.contradicts(other.tenure) { continue }
      years = one.tenure.years.shared_with(other.tenure.years) else panic("the claims overlap")
      if is_new(years, one, other) { found.push(Clash { years, one, other }) }
    }
  }

  found
}

// Whether the two overlap in a year in which nothing above either of them did.
fn is_new(shared: Span, one: Telling, other: Telling) -> Bool {
  claim every year: Int {
    if shared.has(year) and brings_in(one, other, year) { result }
  }

  var year: Int = shared.from
  while year <= shared.to {
    spell =
      inherited_overlap(one, other, year) else inherited_overlap(other, one, year) else return true
    year = spell.to + 1
  }

  false
}

// Such a claim can contradict nothing that the spell it copied didn't.
fn is_within_its_source(telling: Telling) -> Bool {
  telling.inherited.any(
    spell => spell.has(telling.tenure.years.from) and spell.has(telling.tenure.years.to)
  )
}

// A spell above the claim that already overlapped its rival in this year. One that only met the
// rival in the year of a sale didn't, so a copy that runs on through that year brings the
// contradiction in.
fn inherited_overlap(telling: Telling, rival: Telling, year: Int) -> Span? {
  telling.inherited.first_where(
    spell => spell.has(year) and spell.collides_with(rival.tenure.years)
  )
}

fn side_of(telling: Telling) -> Side { Side { owner: telling.tenure.owner, tellings: [telling] } }

fn Side.is_for(self, telling: Telling) -> Bool { @owner.key == telling.tenure.owner.key }

fn Contradiction.goes_on_in(self, clash: Clash) -> Bool {
  @years.has(clash.years.from)
    and (@one.is_for(clash.one) or @other.is_for(clash.one))
    and (@one.is_for(clash.other) or @other.is_for(clash.other))
}

fn Contradiction.join(edit self, clash: Clash) {
  claim @one.owner == old @one.owner and @other.owner == old @other.owner
  claim @years.from == old @years.from and @years.to == max(old @years.to, clash.years.to)

  @years.to = max(@years.to, clash.years.to)
  for telling in [clash.one, clash.other] {
    edit side = if @one.is_for(telling) { @one } else { @other }
    if not side.tellings.any(known => known.source == telling.source) {
      side.tellings.push(telling)
    }
  }
}

spec fn conflict_in(one: Telling, other: Telling, year: Int) -> Bool {
  not one.is_doubted
    and not other.is_doubted
    and one.tenure.owner.key != other.tenure.owner.key
    and overlap_in(one.tenure.years, other.tenure.years, year)
}

spec fn brings_in(one: Telling, other: Telling, year: Int) -> Bool {
  conflict_in(one, other, year)
    and (every spell in one.inherited { not overlap_in(spell, other.tenure.years, year) })
    and every spell in other.inherited { not overlap_in(spell, one.tenure.years, year) }
}

spec fn Contradiction.is_between(self, a: Owner, b: Owner) -> Bool {
  (@one.owner.key == a.key and @other.owner.key == b.key)
    or (@one.owner.key == b.key and @other.owner.key == a.key)
}

spec fn lists(all: [Contradiction], a: Owner, b: Owner, year: Int) -> Bool {
  any found in all { found.is_between(a, b) and found.years.has(year) }
}

spec fn lists_what_is_brought_in(all: [Contradiction], told: [Telling]) -> Bool {
  every one in told {
    every other in told {
      every year: Int {
        if brings_in(one, other, year) { lists(all, one.tenure.owner, other.tenure.owner, year) }
      }
    }
  }
}

spec fn has_cause(found: Contradiction, told: [Telling]) -> Bool {
  every year in found.years.from..=found.years.to {
    any one in told {
      any other in told {
        found.is_between(one.tenure.owner, other.tenure.owner) and conflict_in(one, other, year)
      }
    }
  }
}
