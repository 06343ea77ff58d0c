// Finds the years in which sources give the object two owners at once.
import ./dates { Span }
import ./source { Owner }
import ./tellings { Telling }

// An owner, and a telling from each source that speaks for them.
pub data Side { owner: Owner, tellings: List<Telling> }
pub data Contradiction { years: Span, one: Side, other: Side }

data Clash { years: Span, one: Telling, other: Telling }

// Lists each dispute between two owners once, however many sources take part. It names those that
// brought it in and not their copies, and claims that are in doubt contradict nothing.
pub fn contradictions(told: [Telling]) -> List<Contradiction> {
  var found = List<Contradiction>()
  for clash in clashes(told).sorted_by(clash => clash.years.from) {
    if edit found.last_where(known => known.goes_on_in(clash)) is some(same) {
      same.join(clash)
    } else {
      found.push(Contradiction {
        years: clash.years,
        one: side_of(clash.one),
        other: side_of(clash.other),
      })
    }
  }

  found
}

fn clashes(told: [Telling]) -> List<Clash> {
  standing = told.filter(telling => not telling.is_doubted and not is_within_its_source(telling))
  var found = List<Clash>()
  for at, one in standing {
    for other in standing[at + 1..] {
      if not one.tenure.contradicts(other.tenure) { continue }
      years = one.tenure.years.shared_with(other.tenure.years) else panic("the claims overlap")
      retold = inherited_against(one, other) + inherited_against(other, one)
      if not years.without(retold).is_empty() { found.push(Clash { years, one, other }) }
    }
  }

  found
}

// Such a claim can contradict nothing that the spell it copied didn't.
fn is_within_its_source(telling: Telling) -> Bool {
  telling.inherited.any(
    spell => spell.has(telling.tenure.years.from) and spell.has(telling.tenure.years.to)
  )
}

// The spells above a claim that already overlapped its rival. One that only met the rival in the
// year of a sale didn't, so a copy that runs on through that year brings the contradiction in.
fn inherited_against(telling: Telling, rival: Telling) -> List<Span> {
  telling.inherited.filter(spell => spell.collides_with(rival.tenure.years))
}

fn side_of(telling: Telling) -> Side { Side { owner: telling.tenure.owner, tellings: [telling] } }

fn Side.is_for(self, telling: Telling) -> Bool { @owner.key == telling.tenure.owner.key }

fn Contradiction.goes_on_in(self, clash: Clash) -> Bool {
  @years.has(clash.years.from)
    and (@one.is_for(clash.one) or @other.is_for(clash.one))
    and (@one.is_for(clash.other) or @other.is_for(clash.other))
}

fn Contradiction.join(edit self, clash: Clash) {
  @years.to = max(@years.to, clash.years.to)
  for telling in [clash.one, clash.other] {
    edit side = if @one.is_for(telling) { @one } else { @other }
    if not side.tellings.any(known => known.source == telling.source) {
      side.tellings.push(telling)
    }
  }
}
