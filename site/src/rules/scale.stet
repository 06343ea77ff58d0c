// Places years along the chart's axis.
import ./dates { Span }

const steps = [1, 2, 5, 10, 20, 50, 100, 200, 500, 1000, 2000]
const most_ticks = 7

// The axis runs from the start of `from` to the start of `until`.
pub data Scale { from: Int, until: Int, step: Int }

pub fn Scale.around(years: Span) -> Scale {
  step = steps.first_where(step => years.length() <= step * most_ticks)
    else panic("a year has four digits")
  Scale { from: years.from, until: years.to + 1, step }
}

// How far along the axis a year starts, as a percentage.
pub fn Scale.offset(self, year: Int) -> F64 { F64(year - @from) * 100.0 / F64(@until - @from) }

pub fn Scale.width(self, years: Span) -> F64 { @offset(years.to + 1) - @offset(years.from) }

pub fn Scale.ticks(self) -> List<Int> {
  var ticks = List<Int>()
  for year in @from..@until {
    if year % @step == 0 { ticks.push(year) }
  }

  ticks
}

// The percentage of `bars[at]` that its name can take before the next bar of its row begins. Of
// bars that begin together, only the longest has any room.
pub fn room_for_name(bars: [Span], at: Size) -> F64 {
  own = bars[at]
  var years = own.length()
  for position, other in bars {
    if (other.from, other.to, position) > (own.from, own.to, at) {
      years = min(years, other.from - own.from)
    }
  }

  F64(years) * 100.0 / F64(own.length())
}

test "a name stops where the next bar begins" {
  bars = [(1959, 1959), (1959, 1970), (1950, 1959), (1980, 1990), (1980, 1990)].map(
    ((from, to)) => Span { from, to }
  )
  expect [0, 1, 2, 3, 4].map(at => room_for_name(bars, at)) == [0.0, 100.0, 90.0, 0.0, 100.0]
}

test "the years fill the axis, and it's marked at round numbers" {
  scale = Scale.around(Span { from: 1921, to: 2020 })
  expect scale.ticks() == [1940, 1960, 1980, 2000, 2020]
  expect scale.offset(1946) == 25.0 and scale.width(Span { from: 1971, to: 2020 }) == 50.0
  expect Scale.around(Span { from: 1974, to: 1974 }).ticks() == [1974]
  expect Scale.around(Span { from: 1000, to: 9999 }).ticks().size == 4
}
