// The steps from what the code works out about a retelling to what it claims.
part of growth

spec fn are_nearest(outline: Outline, at: Size, owner: Owner, year: Int, spells: [Tenure]) -> Bool {
  every spell: Tenure {
    spells.has(spell) == is_nearest_spell(outline, at, owner, year, spell)
  }
}

spec fn has_each_year(
  outline: Outline,
  at: Size,
  tenure: Tenure,
  added: [Span],
  compared: [List<Tenure>],
) -> Bool {
  (every spells in compared {
    any year in tenure.years.from..=tenure.years.to {
      (every years in added { not years.has(year) })
        and are_nearest(outline, at, tenure.owner, year, spells)
    }
  })
    and every year in tenure.years.from..=tenure.years.to {
      (any years in added { years.has(year) })
        or any spells in compared { are_nearest(outline, at, tenure.owner, year, spells) }
    }
}

proof fn compares_each_year(
  outline: Outline,
  at: Size,
  tenure: Tenure,
  added: [Span],
  compared: [List<Tenure>],
  is_hedged: fn(Tenure) -> Bool,
) {
  require at < outline.entries.size and has_each_year(outline, at, tenure, added, compared)
  require every year in tenure.years.from..=tenure.years.to {
    (any span in added { span.has(year) })
      != is_given_above(outline, outline.entries[at], tenure.owner, year)
  }

  claim was_hedged(outline, at, tenure, is_hedged) == any spells in compared {
    every spell in spells { is_hedged(spell) }
  }
}
