// No overlap of two owners goes unlisted, however the claims were handed down.
part of contradictions

pub proof fn every_overlap_is_listed(outline: Outline) {
  claim if tellings(outline) returns told and contradictions(told) returns all {
    every one in told {
      every other in told {
        every year: Int {
          if conflict_in(one, other, year) {
            lists(all, one.tenure.owner, other.tenure.owner, year)
          }
        }
      }
    }
  }

  if tellings(outline) returns told and contradictions(told) returns all {
    prove every one in told {
      every other in told {
        every year: Int {
          if conflict_in(one, other, year) {
            lists(all, one.tenure.owner, other.tenure.owner, year)
          }
        }
      }
    } by {
      is_listed(outline, told, all, one, other, year)
    }
  }
}

spec fn place(outline: Outline, telling: Telling) -> Size {
  outline.position_of(telling.source) else 0
}

// An overlap that a claim inherited is listed for the claim above, and so on up to where it began.
proof fn is_listed(
  outline: Outline,
  told: [Telling],
  all: [Contradiction],
  one: Telling,
  other: Telling,
  year: Int,
) {
  decreases place(outline, one) + place(outline, other)
  require are_all_told(outline, told) and lists_what_is_brought_in(all, told)
  require told.has(one) and told.has(other) and conflict_in(one, other, year)
  claim lists(all, one.tenure.owner, other.tenure.owner, year)

  if one.inherited.first_where(spell => overlap_in(spell, other.tenure.years, year))
      is some(spell) {
    was_told_above(outline, told, one, spell)
    if told.first_where(earlier => hands_down(outline, earlier, spell, one)) is some(earlier) {
      is_listed(outline, told, all, earlier, other, year)
    }
  } else if other.inherited.first_where(spell => overlap_in(spell, one.tenure.years, year))
      is some(spell) {
    was_told_above(outline, told, other, spell)
    if told.first_where(earlier => hands_down(outline, earlier, spell, other)) is some(earlier) {
      is_listed(outline, told, all, one, earlier, year)
    }
  } else {
    // Neither inherited it, so this is where it began.
    prove brings_in(one, other, year)
  }
}

spec fn hands_down(outline: Outline, earlier: Telling, spell: Span, later: Telling) -> Bool {
  earlier.tenure.years == spell
    and earlier.tenure.owner.key == later.tenure.owner.key
    and not earlier.is_doubted
    and place(outline, earlier) < place(outline, later)
}

proof fn was_told_above(outline: Outline, told: [Telling], later: Telling, spell: Span) {
  require are_all_told(outline, told)
    and told.has(later)
    and not later.is_doubted
    and later.inherited.has(spell)
  claim any earlier in told { hands_down(outline, earlier, spell, later) }

  spec at = place(outline, later)
  prove at < outline.entries.size and tells(outline, at, later)
}

// The rest are for the claims on the way from clashes to contradictions.
spec fn Contradiction.takes_in(self, clash: Clash) -> Bool {
  @is_between(clash.one.tenure.owner, clash.other.tenure.owner)
    and @years.from <= clash.years.from
    and clash.years.to <= @years.to
}

spec fn Clash.is_real(self, told: [Telling]) -> Bool {
  told.has(@one)
    and told.has(@other)
    and @one.tenure.owner.key != @other.tenure.owner.key
    and every year in @years.from..=@years.to { conflict_in(@one, @other, year) }
}

spec fn Clash.is_of(self, one: Telling, other: Telling) -> Bool {
  one.tenure.years.shared_with(other.tenure.years) == @years
    and ((@one == one and @other == other) or (@one == other and @other == one))
}

// The two have their clash, unless they need none.
spec fn notes(all: [Clash], one: Telling, other: Telling) -> Bool {
  (every year: Int { not brings_in(one, other, year) })
    or any clash in all { clash.is_of(one, other) }
}
