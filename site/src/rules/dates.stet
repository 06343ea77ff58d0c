// Runs of years, and the dates that documents carry.
import json { Json }
import time

pub type Year = Int where 1000 <= it <= 9999, "Write a year with four digits."

// A run of years, which includes both of its ends.
pub data Span { from: Year, to: Year } where from <= to
pub Span is Json

pub fn Span.length(self) -> Int { @to - @from + 1 }

pub fn Span.has(self, year: Int) -> Bool { @from <= year <= @to }

// The years that are in both.
pub fn Span.shared_with(self, other: Span) -> Span? {
  claim every year: Int {
    (@has(year) and other.has(year)) == (result is some(shared) and shared.has(year))
  }

  (from, to) = (max(@from, other.from), min(@to, other.to))
  if from <= to { Span { from, to } } else { none }
}

// The runs of these years that none of `others` has.
pub fn Span.without(self, others: [Span]) -> List<Span> {
  claim every year: Int {
    (any part in result { part.has(year) })
      == (@has(year) and not any other in others { other.has(year) })
  }

  var left = List<Span>(), next: Int = @from
  in_order = others.sorted_by(other => other.from)
  for at, other in in_order {
    // All before `next` is settled: no span that's still to come can reach what's been left.
    invariant next >= @from and every done in in_order[..at] { done.to < next }
    invariant every part in left {
      every later in in_order[at..] { part.to < later.from }
    }

    invariant every year: Int {
      (any part in left { part.has(year) })
        == (@has(year) and year < next and not any done in in_order[..at] { done.has(year) })
    }

    if next < other.from and next <= @to {
      left.push(Span { from: Year(next), to: Year(min(@to, other.from - 1)) })
    }

    next = max(next, other.to + 1)
  }

  if next <= @to { left.push(Span { from: Year(next), to: @to }) }
  left
}

// Whether two different owners can't have had these years. An object changes hands during a year,
// so one owner may end in the year when the other begins.
pub fn Span.collides_with(self, other: Span) -> Bool { @from < other.to and other.from < @to }

// Both spans have the year, and not just as that of a sale from one owner to the other.
pub spec fn overlap_in(one: Span, other: Span, year: Int) -> Bool {
  one.has(year) and other.has(year) and one.to != other.from and other.to != one.from
}

pub Span is Shown {
  fn text(self) -> Text {
    if @from == @to { "{@from}" } else { "{@from}–{@to}" }
  }
}

pub type Month = Int where 1 <= it <= 12
pub type Day = Int where 1 <= it <= 31

// A catalog often gives only its year, while a letter has a day.
pub data DocumentDate { year: Year, month: Month? = none, day: Day? = none }
  where day is none or month is not none

// The first and last days that the date could mean, as numbers such as 19740312.
pub fn DocumentDate.earliest(self) -> Int { @year * 10_000 + (@month else 1) * 100 + (@day else 1) }
pub fn DocumentDate.latest(self) -> Int { @year * 10_000 + (@month else 12) * 100 + (@day else 31) }

// Whether this is certainly the later date. 1974 is neither before nor after March 1974.
pub fn DocumentDate.is_after(self, other: DocumentDate) -> Bool {
  claim if @year != other.year { result == (@year > other.year) }
  claim if @year == other.year {
    result == match (@month, other.month, @day, other.day) {
      (some(mine), some(theirs), _, _) if mine != theirs => mine > theirs
      (some(_), some(_), some(mine), some(theirs)) => mine > theirs
      else => false
    }
  }

  @earliest() > other.latest()
}

const month_names: List<Text> = [
  "Jan", "Feb", "Mar", "Apr", "May", "Jun", "Jul", "Aug", "Sep", "Oct", "Nov", "Dec",
]

// The date as a person reads it, such as "12 Mar 1974".
pub fn DocumentDate.in_words(self) -> Text {
  month = @month else return "{@year}"
  day = @day else return "{month_names[month - 1]} {@year}"
  "{day} {month_names[month - 1]} {@year}"
}

pub DocumentDate is Shown {
  fn text(self) -> Text {
    month = @month else return "{@year}"
    day = @day else return "{@year}-{month.zero_pad(2)}"
    "{@year}-{month.zero_pad(2)}-{day.zero_pad(2)}"
  }
}

pub DocumentDate is FromText {
  // Reads 1974, 1974-03 or 1974-03-12.
  fn read(text: Str) -> DocumentDate? {
    var numbers = List<Int>()
    for part in text.trim().split('-') { numbers.push(try Int.of(try part.parse_digits(10))) }
    year = try Year.of(try numbers.first())
    match numbers {
      [_] => DocumentDate { year }
      [_, month] => DocumentDate { year, month: try Month.of(month) }
      [_, month, day] if time.Date.of(year, month, day) is not none => DocumentDate {
        year,
        month: try Month.of(month),
        day: try Day.of(day),
      }
      else => none
    }
  }
}
