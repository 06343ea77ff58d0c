// How a retelling has grown: the years that it adds, and the hedges that it drops.
import ./dates { Span }
import ./outline { Entry, Outline }
import ./routes { Sought, is_nearest, nearest }
import ./source { Owner, Tenure, Wording }
import ./witnesses { is_named_above, is_repeating }

part proofs/growing

// A way in which a copy is more confident than what it copied.
pub type Growth = firmer(from: Wording, to: Wording) | lost_circa | added(years: Span)

pub Growth is Shown {
  fn text(self) -> Text {
    match self {
      :firmer(from, :certain) => "drops “{from.label}”"
      :firmer(from, to) => "“{from.label}” becomes “{to.label}”"
      :lost_circa => "drops “circa”"
      :added(years) => "adds {years}"
    }
  }
}

pub fn growth(outline: Outline, at: Size, tenure: Tenure) -> List<Growth> {
  proved require at < outline.entries.size

  spec entry = outline.entries[at]
  spec years = tenure.years

  // The years that it's said to add are just those of a retelling that no source above it gave.
  claim every year: Int {
    adds(result, year)
      == (is_named_above(outline, entry, tenure.owner)
        and years.has(year)
        and not is_given_above(outline, entry, tenure.owner, year))
  }

  // Unless all its years are new, it drops a hedge just when it's surer of one on every route.
  claim notes_each_dropped_hedge(outline, at, tenure, result)

  // A source that copies a claim word for word, from any that it relied on, is never accused.
  claim if is_word_for_word(outline, at, tenure) { result.is_empty() }

  if not is_repeating(outline, outline.entries[at], tenure.owner) { return [] }
  added = added_years(outline, at, tenure)
  dropped_hedges(outline, at, tenure, added) + added.map(span => Growth.added(span))
}

fn added_years(outline: Outline, at: Size, tenure: Tenure) -> List<Span> {
  proved require at < outline.entries.size
  claim are_new_years(outline, at, tenure, result)
  claim if is_word_for_word(outline, at, tenure) { result.is_empty() }

  earlier = outline.spells_in(outline.entries[at].above, tenure.owner)
  added = tenure.years.without(earlier.map(spell => spell.years))
  proof a_copy_adds_nothing(outline, at, tenure, added)
  added
}

fn dropped_hedges(outline: Outline, at: Size, tenure: Tenure, added: [Span]) -> List<Growth> {
  proved require are_new_years(outline, at, tenure, added)
  claim notes_each_dropped_hedge(outline, at, tenure, result)
  claim every change in result { change is not :added(_) }
  claim if is_word_for_word(outline, at, tenure) { result.is_empty() }

  compared = nearest_spells(outline, at, tenure, added)
  proof compares_each_year(outline, at, tenure, added, compared)
  if compared.is_empty() {
    return compare_hedges([closest_spells(outline, at, tenure)], tenure)
  }

  compare_hedges(compared, tenure)
}

// For each year that the claim didn't add, the spells in which the nearest sources gave it. A
// source may have several spells for one owner, so whole spells can't be compared.
fn nearest_spells(outline: Outline, at: Size, tenure: Tenure, added: [Span]) -> List<List<Tenure>> {
  proved require at < outline.entries.size
  claim has_each_year(outline, at, tenure, added, result)

  var found = List<List<Tenure>>()
  for year in tenure.years.from..=tenure.years.to {
    if added.any(years => years.has(year)) { continue }
    found.push(nearest_in(outline, at, tenure.owner, year))
  }

  found
}

fn nearest_in(outline: Outline, at: Size, owner: Owner, year: Int) -> List<Tenure> {
  proved require at < outline.entries.size
  claim are_nearest(outline, at, owner, year, result)

  givers = nearest(outline, at, Sought { owner: owner.key, year })
  outline.spells_in(givers, owner).filter(spell => spell.years.has(year))
}

// A claim whose years are all new has no year to be compared in. So the closest spell stands for
// it, in each source that it was taken from.
fn closest_spells(outline: Outline, at: Size, tenure: Tenure) -> List<Tenure> {
  years = tenure.years
  nearest(outline, at, Sought { owner: tenure.owner.key }).map(up => {
    outline.entries[up].source.tenures_of(tenure.owner)
        .min_by(spell => max(spell.years.from - years.to, years.from - spell.years.to))
      else panic("the source names this owner")
  })
}

// How the retelling is surer than all the spells in one of these lists.
fn compare_hedges(compared: [List<Tenure>], retold: Tenure) -> List<Growth> {
  claim every change in result { change is not :added(_) }
  claim result.has(:lost_circa)
    == (not retold.is_approximate and any spells in compared {
      every spell in spells { spell.is_approximate }
    })

  claim (any change in result { change is :firmer(_, _) })
    == (retold.wording != :rumored and any spells in compared {
      every spell in spells { Int(spell.wording) < Int(retold.wording) }
    })

  var found = List<Growth>()
  weakest = Wording.all.first_where(wording => {
    Int(wording) < Int(retold.wording)
      and compared.any(spells => spells.all(spell => Int(spell.wording) <= Int(wording)))
  })

  if weakest is some(wording) { found.push(:firmer(wording, retold.wording)) }
  if not retold.is_approximate
      and compared.any(spells => spells.all(spell => spell.is_approximate)) {
    found.push(:lost_circa)
  }

  found
}

spec fn adds(growth: [Growth], year: Int) -> Bool {
  any change in growth { change is :added(years) and years.has(year) }
}

spec fn is_given_above(outline: Outline, entry: Entry, owner: Owner, year: Int) -> Bool {
  any up in entry.above {
    any spell in outline.entries[up].source.tenures {
      spell.owner.key == owner.key and spell.years.has(year)
    }
  }
}

spec fn notes_each_dropped_hedge(
  outline: Outline,
  at: Size,
  tenure: Tenure,
  changes: [Growth],
) -> Bool {
  at < outline.entries.size
    and if any year in tenure.years.from..=tenure.years.to {
      is_given_above(outline, outline.entries[at], tenure.owner, year)
    } {
      (any change in changes { change is :firmer(_, _) })
          == (tenure.wording != :rumored
            and was_hedged(outline, at, tenure, spell => Int(spell.wording) < Int(tenure.wording)))
        and changes.has(:lost_circa)
          == (not tenure.is_approximate
            and was_hedged(outline, at, tenure, spell => spell.is_approximate))
    }
}

// Some year of the retelling was given above, and on every route only with a hedge.
spec fn was_hedged(
  outline: Outline,
  at: Size,
  retold: Tenure,
  is_hedged: fn(Tenure) -> Bool,
) -> Bool {
  at < outline.entries.size and any year in retold.years.from..=retold.years.to {
    is_given_above(outline, outline.entries[at], retold.owner, year) and every spell: Tenure {
      not is_nearest_spell(outline, at, retold.owner, year, spell) or is_hedged(spell)
    }
  }
}

// The spell gives the owner this year, in the nearest source that does on some route.
spec fn is_nearest_spell(
  outline: Outline,
  at: Size,
  owner: Owner,
  year: Int,
  spell: Tenure,
) -> Bool {
  spell.owner.key == owner.key and spell.years.has(year) and any up, entry in outline.entries {
    is_nearest(outline, at, up, Sought { owner: owner.key, year })
      and entry.source.tenures.has(spell)
  }
}

spec fn is_word_for_word(outline: Outline, at: Size, tenure: Tenure) -> Bool {
  at < outline.entries.size and any parent in outline.entries[at].parents {
    outline.entries[parent].source.tenures.has(tenure)
  }
}
