// Holds what the services sent, by source.
import time { Date }
import ./gauges { NearGauge }
import ./places { Square }
import ./readings { Answer, History, Settled }

pub type Source = satellite(Square) | gauge(NearGauge)

// A source that couldn't be fetched has no entry.
pub data Fetched { squares: Map<Square, Answer>, gauges: Map<Text, Answer> = Map() }

pub fn Fetched.answer(self, source: Source) -> read Answer? {
  match source {
    :satellite(square) => @squares.get(square)
    :gauge(near) => @gauges.get(near.id)
  }
}

// Returns a source's readings, if it answered a request that had this date.
pub fn Fetched.history(self, source: Source, date: Date) -> read History? {
  // The claims on evidence rely on this one: the readings are that source's own, and it was asked.
  spec sent = match source {
    :satellite(square) => @squares.get(square)
    :gauge(near) => @gauges.get(near.id)
  }

  claim (result is not none) == (sent is some(own) and own.asked.first <= date <= own.asked.last)
  claim if result is some(history) { sent is some(own) and identical(history, own.history) }

  answer = try @answer(source)
  if answer.asked.has(date) { answer.history } else { none }
}

// Returns what a source said of a date that it was asked for. A day that it left out may be late.
pub fn Fetched.settled(self, source: Source, date: Date) -> Settled? {
  history = try @history(source, date)
  history.get(date) else Settled { status: :preliminary, amount: :gap }
}

// ## Terms for claims

// Whether a source was asked for this date, and answered with no amount.
pub spec fn Fetched.lacks(self, source: Source, date: Date) -> Bool {
  history = @history(source, date) else return false
  reading = history.get(date) else return true
  reading.amount is :gap
}

pub spec fn Fetched.disputes(self, source: Source, date: Date) -> Bool {
  @history(source, date) is some(history)
    and history.get(date) is some(reading)
    and reading.amount is :disputed
}

pub spec fn Fetched.is_final(self, source: Source, date: Date) -> Bool {
  @history(source, date) is some(history)
    and history.get(date) is some(reading)
    and reading.status is :final
}

// Whether two runs got the same reading wherever both got an answer. They may have asked for
// different dates, since an outage of the satellite changes what the gauges are asked.
pub spec fn Fetched.agrees_with(self, other: Fetched) -> Bool {
  every source: Source {
    every date: Date {
      if @history(source, date) is some(ours) and other.history(source, date) is some(theirs) {
        ours.get(date) == theirs.get(date)
      }
    }
  }
}

// Whether a later run got the same final readings, wherever both got an answer. A day that had no
// final reading may have become anything.
pub spec fn Fetched.is_revised_by(self, later: Fetched) -> Bool {
  every source: Source {
    every date: Date {
      if @history(source, date) is some(ours) and later.history(source, date) is some(theirs) {
        if @is_final(source, date) { ours.get(date) == theirs.get(date) }
      }
    }
  }
}
