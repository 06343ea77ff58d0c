// Finds the years in which sources give the object two owners at once.
import ./dates { Span }
import ./source { Owner }
import ./tellings { Telling }

// An owner, and a telling from each source that speaks for them.
pub data Side { owner: Owner, tellings: List<Telling> }
pub data Contradiction { years: Span, one: Side, other: Side }

data Clash { years: Span, one: Telling, other: Telling }

// Lists each dispute between two owners once, however many sources take part. It names those that
// brought it in and not their copies, and claims that are in doubt contradict nothing.
pub fn contradictions(told: [Telling]) -> List<Contradiction> {
  var found = List<Contradiction>()
  for clash in clashes(told).sorted_by(clash => clash.years.from) {
    if edit found.last_where(known => known.goes_on_in(clash)) is some(same) {
      same.join(clash)
    } else {
      found.push(Contradiction {
        years: clash.years,
        one: side_of(clash.one),
        other: side_of(clash.other),
      })
    }
  }

  found
}

fn clashes(told: [Telling]) -> List<Clash> {
  standing = told.filter(telling => not telling.is_doubted and not telling.new_years.is_empty())
  var found = List<Clash>()
  for at, one in standing {
    for other in standing[at + 1..] {
      if not one.tenure.contradicts(other.tenure) or not share_a_new_year(one, other) { continue }
      years = one.tenure.years.shared_with(other.tenure.years) else panic("the claims overlap")
      found.push(Clash { years, one, other })
    }
  }

  found
}

fn share_a_new_year(one: Telling, other: Telling) -> Bool {
  one.new_years.any(a => other.new_years.any(b => a.shared_with(b) is not none))
}

fn side_of(telling: Telling) -> Side { Side { owner: telling.tenure.owner, tellings: [telling] } }

fn Side.is_for(self, telling: Telling) -> Bool { @owner.key == telling.tenure.owner.key }

fn Contradiction.goes_on_in(self, clash: Clash) -> Bool {
  @years.has(clash.years.from)
    and (@one.is_for(clash.one) or @other.is_for(clash.one))
    and (@one.is_for(clash.other) or @other.is_for(clash.other))
}

fn Contradiction.join(edit self, clash: Clash) {
  @years.to = max(@years.to, clash.years.to)
  for telling in [clash.one, clash.other] {
    edit side = if @one.is_for(telling) { @one } else { @other }
    if not side.tellings.any(known => known.source == telling.source) {
      side.tellings.push(telling)
    }
  }
}
