// Whole years, and ranges of them that may be open at either end.
import json { Json }

pub type Year = Int where 1000 <= it <= 9999, "Write a year in four figures, such as 1887."

// Both ends are included. An end that's none is open: nothing limits it.
pub data Span { from: Year? = none, to: Year? = none }
  where are_in_order(from, to), "The first year can't be after the last."

pub Span is Json

pub fn are_in_order(from: Year?, to: Year?) -> Bool {
  if from is some(first) and to is some(last) { first <= last } else { true }
}

pub fn Span.has(self, year: Int) -> Bool { (@from else year) <= year <= (@to else year) }

pub fn Span.is_open(self) -> Bool { @from is none and @to is none }

// Whether all of this span is over before the other begins.
pub fn Span.ends_before(self, other: Span) -> Bool { not are_in_order(other.from, @to) }

pub fn Span.overlaps(self, other: Span) -> Bool {
  not @ends_before(other) and not other.ends_before(self)
}

// The years that both spans have.
pub fn Span.within(self, other: Span) -> Span {
  require @overlaps(other)
  claim every year: Int { result.has(year) == (@has(year) and other.has(year)) }

  Span { from: later_start(@from, other.from), to: earlier_end(@to, other.to) }
}

// The narrowest span that has all the years of all of these. It's open if there are none.
pub fn span_around(spans: [Span]) -> Span {
  claim never panics
  claim every span in spans {
    every year: Int {
      if span.has(year) { result.has(year) }
    }
  }

  claim spans.is_empty()
    or ((any span in spans { span.from == result.from })
      and any span in spans { span.to == result.to })

  Span {
    from: if spans.any(it => it.from is none) {
      none
    } else {
      spans.filter_map(it => it.from).min()
    },
    to: if spans.any(it => it.to is none) { none } else { spans.filter_map(it => it.to).max() },
  }
}

fn later_start(a: Year?, b: Year?) -> Year? {
  first = a else return b
  second = b else return a
  if first < second { b } else { a }
}

fn earlier_end(a: Year?, b: Year?) -> Year? {
  first = a else return b
  second = b else return a
  if first < second { a } else { b }
}

pub table Presence | label: Str {
  certainly        | "Certainly there"
  perhaps          | "Perhaps there"
  not_yet          | "Not yet there"
}

// Whether a work that was done within this span had been done by the end of a year.
pub fn Span.presence_after(self, year: Int) -> Presence {
  claim every done: Int {
    if @has(done) and result == :certainly { done <= year }
  }

  claim every done: Int {
    if @has(done) and result == :not_yet { done > year }
  }

  // It's left in doubt only if the span has years on both sides. The largest Int has none after it.
  claim if result == :perhaps and year < Int.max_value() {
    (any done: Int { @has(done) and done <= year }) and any done: Int { @has(done) and done > year }
  }

  if @to is some(last) and last <= year { return :certainly }
  if @from is some(first) and first > year { :not_yet } else { :perhaps }
}

pub fn Span.label(self) -> Text {
  match (@from, @to) {
    (some(first), some(last)) => if first == last { "{first}" } else { "{first}–{last}" }
    (some(first), none) => "{first} or later"
    (none, some(last)) => "{last} or earlier"
    (none, none) => "Undated"
  }
}
