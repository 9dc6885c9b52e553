// Settles what one source, a satellite square or a gauge, says about each day.
import time { Date }
import ./rain { Mm }
import ./spans { Span }

pub type Status = preliminary | final

// An `mm` of none says that the source has no usable amount for the day.
pub data Reading { date: Date, status: Status, mm: Mm? }

// What a day's readings come to. Another source may fill a gap, but not a day that's disputed.
pub type Amount = agreed(Mm) | gap | disputed
pub data Settled { status: Status, amount: Amount }

pub type History = Map<Date, Settled>

// What a source said about the dates that it was asked for. It says nothing of any others.
pub data Answer { asked: Span, history: History }

// Whether a reading is for this date, and no final one replaces it.
spec fn counts_for(date: Date, reading: Reading, all: [Reading]) -> Bool {
  reading.date == date
    and (reading.status is :final
      or every other in all { other.date != date or other.status is :preliminary })
}

pub spec fn disagree(all: [Reading], date: Date) -> Bool {
  any one in all {
    any other in all {
      counts_for(date, one, all) and counts_for(date, other, all) and one.mm != other.mm
    }
  }
}

spec fn all_say(all: [Reading], date: Date, status: Status, mm: Mm?) -> Bool {
  every reading in all {
    if reading.date == date and reading.status == status { reading.mm == mm }
  }
}

spec fn stands(kept: Settled, date: Date, all: [Reading]) -> Bool {
  is_final = any reading in all { reading.date == date and reading.status is :final }
  is_sent = any reading in all { reading.date == date and reading.status == kept.status }
  is_sent and (kept.status is :final) == is_final and match kept.amount {
    :agreed(mm) => all_say(all, date, kept.status, mm)
    :gap => all_say(all, date, kept.status, none)
    :disputed => every mm: Mm? { not all_say(all, date, kept.status, mm) }
  }
}

fn combine(kept: Settled, next: Settled) -> Settled {
  if kept.status != next.status {
    return if next.status is :final { next } else { kept }
  }

  if kept.amount == next.amount { kept } else { Settled { ..kept, amount: :disputed } }
}

pub fn settle(all: [Reading]) -> History {
  claim every reading in all { result.has(reading.date) }

  // A day is final if any of its readings is. Its readings with that status all have one amount, or
  // all have none, or else it's disputed.
  claim every date, kept in result { stands(kept, date, all) }

  var history = History()
  for at, reading in all {
    invariant every earlier in all[..at] { history.has(earlier.date) }
    invariant every date, kept in history { stands(kept, date, all[..at]) }

    amount: Amount = if reading.mm is some(mm) { :agreed(mm) } else { :gap }
    next = Settled { status: reading.status, amount }
    history[reading.date] = if history.get(reading.date) is some(kept) {
      combine(kept, next)
    } else {
      next
    }
  }

  history
}

spec fn has_the_finals_of(all: [Reading], others: [Reading], date: Date) -> Bool {
  every reading in others {
    if reading.date == date and reading.status is :final { all.has(reading) }
  }
}

// A final day stays as it is while its final readings do, whatever else the source sends.
pub proof fn only_final_readings_change_a_final_day(
  earlier: [Reading],
  later: [Reading],
  date: Date,
) {
  require has_the_finals_of(later, earlier, date), has_the_finals_of(earlier, later, date)

  claim if settle(earlier).get(date) is some(kept) and kept.status is :final {
    settle(later).get(date) == some(kept)
  }
}
