// Spans of dates.
import json { Json }
import time { Date, epoch_day }

// The dates from `first` to `last`, including both.
pub data Span { first: Date, last: Date } where first <= last, "first is after last"

pub Span is Json

// Returns the `count` days that follow `date`.
pub fn after(date: Date, count: Size) -> Span {
  require count > 0
  claim epoch_day(result.first) == epoch_day(date) + 1
  claim epoch_day(result.last) == epoch_day(date) + count

  last = date.plus_days(count) else panic("the days end before the calendar does")
  Span { first: date.plus_days(1) else panic("the first day isn't after the last"), last }
}

pub fn Span.has(self, date: Date) -> Bool {
  claim result == (epoch_day(@first) <= epoch_day(date) <= epoch_day(@last))

  @first <= date <= @last
}

pub spec fn Span.covers(self, other: Span) -> Bool {
  epoch_day(@first) <= epoch_day(other.first) and epoch_day(other.last) <= epoch_day(@last)
}

pub fn Span.day_count(self) -> Int { time.days_between(@first, @last) + 1 }

pub fn Span.text(self) -> Text { "{@first} to {@last}" }

// Returns the shortest span that covers both.
pub fn Span.joined(self, other: Span) -> Span {
  claim result.covers(self) and result.covers(other)

  Span { first: min(@first, other.first), last: max(@last, other.last) }
}

// Returns the part that isn't after `last`, if there is any.
pub fn Span.through(self, last: Date) -> Span? {
  if @first <= last { Span { first: @first, last: min(@last, last) } } else { none }
}

// Adds some dates to those that are wanted of a source.
pub fn widen<K: Key + Copy + Owned>(edit wanted: Map<K, Span>, source: K, span: Span) {
  claim wanted.get(source) is some(now) and now.covers(span)
  claim every key: K {
    if (old wanted).get(key) is some(was) { wanted.get(key) is some(now) and now.covers(was) }
  }

  edit so_far = wanted.get_or_insert(source, span)
  so_far = so_far.joined(span)
}
