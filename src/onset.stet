// Finds the start of the rains, or every day that it may have been if data is missing.
import ./dry_runs { Window, has_dry_run }
import ./rain { DayCount, Extremes, Mm, is_no_wetter }

const days_in_the_calendar = 3_652_425  // A Date is in the years 0 to 9999.

// The rains start on the first wet day of `search` that begins `over_days` days with `total_mm`
// between them, unless the next `watch_days` days have a dry run of `false_start_dry_days`.
// Each amount lost less than a unit when it was rounded down, and the total allows for that. So
// three thirds of `total_mm` are enough.
pub data Rule {
  search: Window,
  wet_mm: Mm,
  total_mm: Mm,
  over_days: DayCount,
  watch_days: Size,
  false_start_dry_days: DayCount,
} where search.end <= days_in_the_calendar

// Returns how long a record has to be to have every day that the rule looks at.
pub fn Rule.days_needed(self) -> Int { @search.end - 1 + @over_days + @watch_days }

spec fn Rule.is_met(self, rain: [Mm], day: Int) -> Bool {
  watch_from = day + @over_days
  0 <= day
    and watch_from <= rain.size
    and rain[day] >= @wet_mm
    and rain[day..watch_from].sum(mm => mm.units) + @over_days > @total_mm.units
    and not has_dry_run(rain, watch_from, watch_from + @watch_days, @false_start_dry_days, @wet_mm)
}

// Whether the rains started on this day. A `start` of none says that they failed.
pub spec fn Rule.is_start(self, rain: [Mm], start: Size?) -> Bool {
  match start {
    some(day) => @search.first <= day < @search.end
      and @is_met(rain, day)
      and every earlier in @search.first..day { not @is_met(rain, earlier) }
    none => every day in @search.first..@search.end { not @is_met(rain, day) }
  }
}

fn Rule.accepts(self, rain: [Mm], day: Size) -> Bool {
  require day + @over_days + @watch_days <= rain.size
  claim result == @is_met(rain, day)

  watched = Window { first: day + @over_days, end: day + @over_days + @watch_days }
  rain[day] >= @wet_mm
    and rain[day..watched.first].sum(mm => mm.units) + @over_days > @total_mm.units
    and dry_runs.longest(rain, watched, @wet_mm) < @false_start_dry_days
}

proof fn more_rain_still_meets(rule: Rule, drier: [Mm], wetter: [Mm], day: Int) {
  require is_no_wetter(drier, wetter)

  claim if rule.is_met(drier, day) { rule.is_met(wetter, day) }
}

pub spec fn Rule.may_be_start(self, rain: Extremes, start: Size?) -> Bool {
  match start {
    some(day) => @search.first <= day < @search.end
      and @is_met(rain.wettest, day)
      and every earlier in @search.first..day { not @is_met(rain.driest, earlier) }
    none => every day in @search.first..@search.end { not @is_met(rain.driest, day) }
  }
}

// Returns the days on which the rains may have started, in order, and then none if they may have
// failed.
pub fn Rule.possible_starts(self, rain: Extremes) -> List<Size?> {
  require @days_needed() <= rain.driest.size, @days_needed() <= rain.wettest.size
  claim every start: Size? { result.has(start) == @may_be_start(rain, start) }
  claim if is_no_wetter(rain.driest, rain.wettest) { not result.is_empty() }

  var starts = List<Size?>()
  for day in @search.first..@search.end {
    invariant every earlier in @search.first..day { not @is_met(rain.driest, earlier) }
    invariant every start: Size? {
      starts.has(start)
        == (start is some(seen) and @search.first <= seen < day and @is_met(rain.wettest, seen))
    }

    proof if is_no_wetter(rain.driest, rain.wettest) {
      more_rain_still_meets(self, rain.driest, rain.wettest, day)
    }

    if @accepts(rain.wettest, day) { starts.push(day) }
    if @accepts(rain.driest, day) { return starts }
  }

  starts.push(none)
  starts
}

pub proof fn the_true_start_is_possible(rule: Rule, rain: Extremes, truth: [Mm], start: Size?) {
  require rain.surround(truth), rule.days_needed() <= rain.driest.size, rule.is_start(truth, start)

  claim rule.possible_starts(rain).has(start)

  // No earlier day meets the rule in the driest extreme, or it would have in truth.
  prove every day in rule.search.first..rule.search.end {
    if rule.is_met(rain.driest, day) { rule.is_met(truth, day) }
  } by {
    // The truth has at least as much rain.
    more_rain_still_meets(rule, rain.driest, truth, day)
  }

  // The true start meets it in the wettest.
  if start is some(day) { more_rain_still_meets(rule, truth, rain.wettest, day) }
}

pub proof fn narrower_extremes_add_no_start(
  rule: Rule,
  wide: Extremes,
  narrow: Extremes,
  start: Size?,
) {
  require wide.surround(narrow.driest), wide.surround(narrow.wettest)

  claim if rule.may_be_start(narrow, start) { rule.may_be_start(wide, start) }
}
