// The steps from what the code works out about a retelling to what it claims.
part of growth

spec fn are_new_years(outline: Outline, at: Size, tenure: Tenure, added: [Span]) -> Bool {
  at < outline.entries.size and every year: Int {
    (any span in added { span.has(year) })
      == (tenure.years.has(year)
        and not is_given_above(outline, outline.entries[at], tenure.owner, year))
  }
}

proof fn a_copy_adds_nothing(outline: Outline, at: Size, tenure: Tenure, added: [Span]) {
  require are_new_years(outline, at, tenure, added)
  claim if is_word_for_word(outline, at, tenure) { added.is_empty() }

  // Any year that it added would have been given by the source that it copied.
  if is_word_for_word(outline, at, tenure) and added.first() is some(span) {
    prove is_given_above(outline, outline.entries[at], tenure.owner, span.from)
  }
}

spec fn are_nearest(outline: Outline, at: Size, owner: Owner, year: Int, spells: [Tenure]) -> Bool {
  every spell: Tenure {
    spells.has(spell) == is_nearest_spell(outline, at, owner, year, spell)
  }
}

spec fn has_each_year(
  outline: Outline,
  at: Size,
  tenure: Tenure,
  added: [Span],
  compared: [List<Tenure>],
) -> Bool {
  (every spells in compared {
    any year in tenure.years.from..=tenure.years.to {
      (every years in added { not years.has(year) })
        and are_nearest(outline, at, tenure.owner, year, spells)
    }
  })
    and every year in tenure.years.from..=tenure.years.to {
      (any years in added { years.has(year) })
        or any spells in compared { are_nearest(outline, at, tenure.owner, year, spells) }
    }
}

// Comparing a retelling with these lists is the same as following every route in every year.
proof fn compares_each_year(
  outline: Outline,
  at: Size,
  tenure: Tenure,
  added: [Span],
  compared: [List<Tenure>],
) {
  require are_new_years(outline, at, tenure, added)
  require has_each_year(outline, at, tenure, added, compared)

  spec years = tenure.years
  claim compared.is_empty() == every year in years.from..=years.to {
    not is_given_above(outline, outline.entries[at], tenure.owner, year)
  }

  claim was_hedged(outline, at, tenure, spell => spell.is_approximate) == any spells in compared {
    every spell in spells { spell.is_approximate }
  }

  claim was_hedged(outline, at, tenure, spell => Int(spell.wording) < Int(tenure.wording))
    == any spells in compared {
      every spell in spells { Int(spell.wording) < Int(tenure.wording) }
    }

  claim if is_word_for_word(outline, at, tenure) {
    not compared.is_empty() and every spells in compared { spells.has(tenure) }
  }

  compares_one_hedge(outline, at, tenure, added, compared, spell => spell.is_approximate)
  compares_one_hedge(
    outline,
    at,
    tenure,
    added,
    compared,
    spell => Int(spell.wording) < Int(tenure.wording),
  )

  prove if is_word_for_word(outline, at, tenure) {
    every year in years.from..=years.to {
      is_given_above(outline, outline.entries[at], tenure.owner, year)
        and is_nearest_spell(outline, at, tenure.owner, year, tenure)
    }
  }
}

proof fn compares_one_hedge(
  outline: Outline,
  at: Size,
  tenure: Tenure,
  added: [Span],
  compared: [List<Tenure>],
  is_hedged: fn(Tenure) -> Bool,
) {
  require at < outline.entries.size and has_each_year(outline, at, tenure, added, compared)
  require every year in tenure.years.from..=tenure.years.to {
    (any span in added { span.has(year) })
      != is_given_above(outline, outline.entries[at], tenure.owner, year)
  }

  claim was_hedged(outline, at, tenure, is_hedged) == any spells in compared {
    every spell in spells { is_hedged(spell) }
  }
}
