// The order in which the lanes and the trails list the owners.
import ./source { NameKey, Owner }
import ./tellings { Telling }

// Each owner once, in the order in which they're said to have had the object.
pub fn owners(all: [Telling]) -> List<Owner> {
  claim result.all_distinct(owner => owner.key)
  claim every telling in all {
    any owner in result { owner.key == telling.tenure.owner.key }
  }

  claim every owner in result {
    any telling in all { owner == telling.tenure.owner }
  }

  var found = Map<NameKey, Owner>()
  for telling in all.sorted_by(
    told => (not told.is_first(), told.tenure.years.from, told.tenure.years.to)
  ) {
    invariant every key, owner in found { owner.key == key }
    invariant every _, owner in found {
      any told in all { owner == told.tenure.owner }
    }

    _ = found.get_or_insert(telling.tenure.owner.key, telling.tenure.owner)
  }

  found.values()
}
