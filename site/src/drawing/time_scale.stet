// The stretch of years that the page draws.
import ../rules/years { Span }

// It runs from `first` up to but not including `end`, with a mark every `step` years.
pub data TimeScale { first: Int, end: Int, step: Int }

const steps = [5, 10, 25, 50, 100, 250, 500, 1000]
const most_steps = 5

// It leaves room on both sides, so that an open end can be seen to run on. Returns none if there
// are no years to go by.
pub fn scale_for(spans: [Span]) -> TimeScale? {
  years = spans.filter_map(span => span.from) + spans.filter_map(span => span.to)
  (low, high) = (try years.min(), try years.max())
  step = steps.first_where(it => high - low <= it * most_steps) else 2500
  margin = step / 5 + 1
  TimeScale {
    first: (low - margin) / step * step,
    end: (high + 1 + margin).ceil_div(step) * step,
    step,
  }
}

pub fn TimeScale.marks(self) -> List<Int> {
  List.filled_by((@end - @first) / @step - 1, at => @first + (at + 1) * @step)
}

// How far along the scale a year begins, in percent.
pub fn TimeScale.percent(self, year: Int) -> F64 { F64(year - @first) * 100.0 / F64(@end - @first) }

// Where a span's bar begins and ends. It covers the whole of its last year.
pub fn TimeScale.bar(self, span: Span) -> (F64, F64) {
  (@percent(span.from else @first), if span.to is some(last) { @percent(last + 1) } else { 100.0 })
}

test "a scale has round marks, and its bars cover whole years" {
  scale = scale_for([Span { from: 1861 }, Span { to: 1930 }]) else panic("there are years")
  expect scale == TimeScale { first: 1850, end: 1950, step: 25 }
  expect scale.marks() == [1875, 1900, 1925]
  expect scale.bar(Span { from: 1891, to: 1891 }) == (41.0, 42.0)
  expect scale.bar(Span {}) == (0.0, 100.0)
}

expect scale_for([Span {}]) is none
