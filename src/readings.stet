// Settles what one source, a satellite square or a gauge, says about each day.
import time { Date }
import ./rain { Mm }
import ./spans { Span }

pub type Status = preliminary | final

// An `mm` of none says that the source has no usable amount for the day.
pub data Reading { date: Date, status: Status, mm: Mm? }

// The one reading that stands for each date.
pub type History = Map<Date, Reading>

// What a source said about the dates that it was asked for. It says nothing of any others.
pub data Answer { asked: Span, history: History }

// Whether a reading is for this date, and no final one replaces it.
spec fn counts_for(date: Date, reading: Reading, all: [Reading]) -> Bool {
  reading.date == date
    and (reading.status is :final
      or every other in all { other.date != date or other.status is :preliminary })
}

pub spec fn disagree(all: [Reading], date: Date) -> Bool {
  any one in all {
    any other in all {
      counts_for(date, one, all) and counts_for(date, other, all) and one.mm != other.mm
    }
  }
}

spec fn stands(kept: Reading, all: [Reading]) -> Bool {
  is_final = any reading in all { reading.date == kept.date and reading.status is :final }
  is_sent = any reading in all { reading.date == kept.date and reading.status == kept.status }
  is_sent and (kept.status is :final) == is_final and every mm: Mm {
    (kept.mm == some(mm)) == every reading in all {
      if reading.date == kept.date and reading.status == kept.status { reading.mm == some(mm) }
    }
  }
}

fn combine(kept: Reading, next: Reading) -> Reading {
  if kept.status != next.status {
    return if next.status is :final { next } else { kept }
  }

  if kept.mm == next.mm { kept } else { Reading { ..kept, mm: none } }
}

pub fn settle(all: [Reading]) -> History {
  claim every reading in all { result.has(reading.date) }

  // A day is final if any of its readings is. It has an amount just when all of its readings with
  // that status agree on one.
  claim every date, kept in result { kept.date == date and stands(kept, all) }

  var history = History()
  for at, reading in all {
    invariant every earlier in all[..at] { history.has(earlier.date) }
    invariant every date, kept in history { kept.date == date and stands(kept, all[..at]) }

    history[reading.date] = if history.get(reading.date) is some(kept) {
      combine(kept, reading)
    } else {
      reading
    }
  }

  history
}
