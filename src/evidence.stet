// Chooses the one source for each of a plot's days.
import time { Date, epoch_day }
import ./definitions { Gauges, Season }
import ./fetched { Fetched, Source }
import ./gauges { may_fill_gaps, ranked_gauges }
import ./plots { Plot }
import ./rain { Mm, only_fills_gaps }
import ./readings { Reading, Status }

// `source` is a position in the plot's list of sources. The day is final only if that source and
// every better one sent a final reading, since any of them may yet send an amount otherwise.
pub data Measurement { source: Size, mm: Mm, status: Status }

pub type Day = measured(Measurement) | no_data | not_fetched | to_come

// A plot's sources, best first, and each day of its season.
pub data Evidence { sources: List<Source>, days: List<Day> }

// The satellite comes first, and then the plot's gauges in their order.
pub fn sources_of(plot: Plot, gauges: Gauges?) -> List<Source> {
  spec nearby = ranked_gauges(plot, gauges)
  claim result.size == 1 + nearby.size
  claim result[0] is :satellite(square) and square == plot.location.square()
  claim every at, near in nearby { result[1 + at] is :gauge(listed) and identical(listed, near) }

  // A choice that the plots file accepts is never ignored: it's the first source after the
  // satellite.
  claim if plot.preferred_gauge is some(named) and plot.can_use(named, gauges) {
    result.get(1) is some(:gauge(first)) and first.id == named
  }

  var sources: List<Source> = [:satellite(plot.location.square())]
  for near in ranked_gauges(plot, gauges) { sources.push(:gauge(near)) }
  sources
}

// Takes the first source that has an amount. It doesn't look past one whose readings disagree, or
// one that couldn't be fetched or wasn't asked for this date, which may say otherwise.
fn day_from(fetched: Fetched, sources: [Source], date: Date) -> Day {
  claim if result is :measured(used) {
    used.source < sources.size
      and fetched.history(sources[used.source], date) is some(history)
      and history.get(date) is some(reading)
      and reading.amount == :agreed(used.mm)
      and every better in sources[..used.source] { fetched.lacks(better, date) }
  }

  claim if result is :measured(used) {
    (used.status is :final) == every at in 0..=used.source { fetched.is_final(sources[at], date) }
  }

  spec is_disputed = any at, source in sources {
    fetched.disputes(source, date) and every better in sources[..at] { fetched.lacks(better, date) }
  }

  claim (result is :no_data)
    == (is_disputed or every source in sources { fetched.lacks(source, date) })
  claim if result is not :measured(_) | :no_data {
    result is :not_fetched and any at, source in sources {
      fetched.history(source, date) is none
        and every better in sources[..at] { fetched.lacks(better, date) }
    }
  }

  var status = Status.final
  for position, source in sources {
    invariant (status is :final) == every at in 0..position { fetched.is_final(sources[at], date) }

    reading = fetched.settled(source, date) else return :not_fetched
    if reading.status is :preliminary { status = :preliminary }
    match reading.amount {
      :agreed(mm) => return :measured(Measurement { source: position, mm, status })
      :disputed => return :no_data
      :gap => {}
    }
  }

  :no_data
}

// Whether each of a season's positions has its own date's reading, unless that's after `through`.
pub spec fn Evidence.is_from(self, fetched: Fetched, season: Season, through: Date) -> Bool {
  @days.size == season.terms.days_needed() and every position, day in @days {
    date = season.date_at(position)
    if date > through { day is :to_come } else { day == day_from(fetched, @sources, date) }
  }
}

pub fn evidence_from(fetched: Fetched, plot: Plot, gauges: Gauges?, through: Date) -> Evidence {
  claim identical(result.sources, sources_of(plot, gauges))
  claim result.is_from(fetched, plot.season, through)

  // A gauge is never used without permission, or unless the satellite said that it had no amount.
  claim every position, day in result.days {
    if day is :measured(used) and result.sources[used.source] is :gauge(near) {
      may_fill_gaps(near, plot, gauges)
        and fetched.lacks(:satellite(plot.location.square()), plot.season.date_at(position))
    }
  }

  sources = sources_of(plot, gauges)
  dates = plot.season.dates()
  days =
    dates.map(date => if date > through { Day.to_come } else { day_from(fetched, sources, date) })
  Evidence { sources, days }
}

pub fn Evidence.amounts(self) -> List<Mm?> {
  claim result.size == @days.size
  claim every at, day in @days {
    if day is :measured(used) { result[at] == some(used.mm) } else { result[at] is none }
  }

  @days.map(day => if day is :measured(used) { some(used.mm) } else { none })
}

pub fn Evidence.final_amounts(self) -> List<Mm?> {
  claim result.size == @days.size
  claim every at, day in @days {
    if day is :measured(used) and used.status is :final {
      result[at] == some(used.mm)
    } else {
      result[at] is none
    }
  }

  @days.map(day => if day is :measured(used) and used.status is :final {
    some(used.mm)
  } else {
    none
  })
}

// ## What's proved of the evidence

// If the readings that a source sent disagree, only a better source can measure the day.
pub proof fn nothing_stands_in_for_readings_that_disagree(
  fetched: Fetched,
  sources: [Source],
  position: Size,
  sent: [Reading],
  date: Date,
) {
  require position < sources.size, readings.disagree(sent, date)

  claim if fetched.history(sources[position], date) is some(history)
      and identical(history, readings.settle(sent))
      and day_from(fetched, sources, date) is :measured(used) {
    used.source < position
  }
}

// Losing some answers, and changing no other, can only turn a day to "not fetched". In particular,
// it never lets a later source measure a day that wasn't fetched before.
pub proof fn an_outage_only_hides_days(
  some_down: Fetched,
  all_up: Fetched,
  sources: [Source],
  date: Date,
) {
  require every source in sources {
    some_down.history(source, date) is none
      or identical(some_down.history(source, date), all_up.history(source, date))
  }

  claim day_from(some_down, sources, date) is :not_fetched
    or day_from(some_down, sources, date) == day_from(all_up, sources, date)
}

// The proof above needs one run's answers to be among the other's. In two real runs, each may have
// answers that the other lacks, so this one supposes less, and lets either day be "not fetched".
// It's the one that the proof about verdicts builds on.
proof fn runs_agree_on_a_day_that_both_fetched(
  one: Fetched,
  other: Fetched,
  sources: [Source],
  date: Date,
) {
  require one.agrees_with(other)

  claim day_from(one, sources, date) is :not_fetched
    or day_from(other, sources, date) is :not_fetched
    or day_from(one, sources, date) == day_from(other, sources, date)
}

// A run that fetched every day has each amount that a run with an outage has.
pub proof fn a_complete_run_only_fills_gaps(
  some_down: Fetched,
  partial: Evidence,
  all_up: Fetched,
  complete: Evidence,
  season: Season,
  through: Date,
) {
  require some_down.agrees_with(all_up), identical(partial.sources, complete.sources)
  require partial.is_from(some_down, season, through), complete.is_from(all_up, season, through)
  require not complete.days.has(:not_fetched)

  claim only_fills_gaps(partial.amounts(), complete.amounts())

  prove every position, day in partial.days {
    day is :not_fetched or day == complete.days[position]
  } by {
    runs_agree_on_a_day_that_both_fetched(
      some_down,
      all_up,
      partial.sources,
      season.date_at(position),
    )
  }
}

// A later run measures a final day in just the same way, if it fetches it.
proof fn a_final_day_stands(earlier: Fetched, later: Fetched, sources: [Source], date: Date) {
  require earlier.is_revised_by(later)

  claim if day_from(earlier, sources, date) is :measured(used) and used.status is :final {
    day_from(later, sources, date) is :not_fetched
      or day_from(later, sources, date) == day_from(earlier, sources, date)
  }
}

// So a later run that fetched every day has each final amount of an earlier one.
pub proof fn a_revised_run_keeps_the_final_amounts(
  earlier: Fetched,
  first: Evidence,
  later: Fetched,
  revised: Evidence,
  season: Season,
  through: Date,
  later_through: Date,
) {
  require earlier.is_revised_by(later), identical(first.sources, revised.sources)
  require first.is_from(earlier, season, through), revised.is_from(later, season, later_through)
  require through <= later_through, not revised.days.has(:not_fetched)

  claim only_fills_gaps(first.final_amounts(), revised.amounts())

  prove every position, day in first.days {
    if day is :measured(used) and used.status is :final { day == revised.days[position] }
  } by {
    a_final_day_stands(earlier, later, first.sources, season.date_at(position))
  }
}
