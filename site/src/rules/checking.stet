// What's most worth checking: single sources, and copies that are only one witness together.
import ./leads { Lead }
import ./source { NameKey, SourceId }
import ./witnesses { Testimony }

// Copies of one original that are the only testimony in some years, all of it for one owner.
pub data SharedWitness {
  original: SourceId,
  owner: NameKey,
  // Those that testify in these years, in the outline's order.
  copies: List<SourceId>,
  years: Set<Int>,
}

pub type Priority = alone(Lead) | together(SharedWitness)

fn Priority.years_at_stake(self) -> Int {
  match self {
    :alone(lead) => lead.years_at_stake()
    :together(shared) => shared.years.size
  }
}

// The most years at stake come first. The sort is stable, so on a tie the leads keep their order,
// ahead of the shared witnesses.
pub fn worth_checking(ranked: [Lead], given: [Testimony]) -> List<Priority> {
  alone = ranked.filter(lead => lead.years_at_stake() > 0).map(lead => Priority.alone(lead))
  together = shared_witnesses(given).map(shared => Priority.together(shared))
  (alone + together).sorted_by(priority => -priority.years_at_stake())
}

fn line_and_owner(one: Testimony) -> (SourceId, NameKey) { (one.original, one.tenure.owner.key) }

fn shared_witnesses(given: [Testimony]) -> List<SharedWitness> {
  sharing = given.filter(one => not shared_years(given, one).is_empty())
  sharing.group_by(line_and_owner).map(((original, owner), own) => SharedWitness {
    original,
    owner,
    copies: own.group_by(one => one.witness).keys(),
    years: Set.of(own.flat_map(one => shared_years(given, one))),
  })
}

// Its years in which another source of its line gives its owner, and there's no other testimony.
fn shared_years(given: [Testimony], one: Testimony) -> List<Int> {
  fellows = given.filter(
    other => other.witness != one.witness and line_and_owner(other) == line_and_owner(one)
  )
  strangers = given.filter(other => line_and_owner(other) != line_and_owner(one))
  var years = List<Int>()
  for year in one.tenure.years.from..=one.tenure.years.to {
    if fellows.any(other => other.tenure.years.has(year))
        and not strangers.any(other => other.tenure.years.has(year)) {
      years.push(year)
    }
  }

  years
}
