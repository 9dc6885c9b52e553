// Spans of dates.
import json { Json }
import time { Date }

// The dates from `first` to `last`, including both.
pub data Span { first: Date, last: Date } where first <= last, "first is after last"

pub Span is Json

pub fn Span.has(self, date: Date) -> Bool { @first <= date <= @last }

pub fn Span.text(self) -> Text { "{@first} to {@last}" }
