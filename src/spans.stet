// Spans of dates.
import json { Json }
import time { Date }

// The dates from `first` to `last`, including both.
pub data Span { first: Date, last: Date } where first <= last, "first is after last"

pub Span is Json

pub fn Span.has(self, date: Date) -> Bool { @first <= date <= @last }

pub fn Span.text(self) -> Text { "{@first} to {@last}" }

// Returns the shortest span that covers both.
pub fn Span.joined(self, other: Span) -> Span {
  Span { first: min(@first, other.first), last: max(@last, other.last) }
}

// Returns the part that isn't after `last`, if there is any.
pub fn Span.through(self, last: Date) -> Span? {
  if @first <= last { Span { first: @first, last: min(@last, last) } } else { none }
}
