// Measures runs of dry days. A day is dry if it has less rain than `wet_mm`.
import ./rain { Mm, is_no_wetter }

// The positions of some days in a plot's record, from `first` up to but not including `end`.
pub data Window { first: Size, end: Size } where first <= end

pub fn Window.has(self, day: Size) -> Bool { @first <= day < @end }

spec fn is_dry_throughout(rain: [Mm], first: Int, end: Int, wet_mm: Mm) -> Bool {
  every day in first..end { 0 <= day < rain.size and rain[day] < wet_mm }
}

// Whether `length` dry days in a row lie wholly within first..end.
pub spec fn has_dry_run(rain: [Mm], first: Int, end: Int, length: Int, wet_mm: Mm) -> Bool {
  any start in first..=end - length { is_dry_throughout(rain, start, start + length, wet_mm) }
}

// Returns the length of the longest dry run, counting only days inside the window.
pub fn longest(rain: [Mm], window: Window, wet_mm: Mm) -> Size {
  require window.end <= rain.size
  claim every length: Int {
    if length >= 1 {
      (length <= result) == has_dry_run(rain, window.first, window.end, length, wet_mm)
    }
  }

  var best: Size = 0, run: Size = 0
  spec var best_start: Int = window.first
  for day in window.first..window.end {
    invariant run <= best and run <= day - window.first
    invariant is_dry_throughout(rain, day - run, day, wet_mm)
    invariant day - run == window.first or rain[day - run - 1] >= wet_mm
    invariant window.first <= best_start <= day - best
    invariant is_dry_throughout(rain, best_start, best_start + best, wet_mm)
    invariant every start in window.first..day {
      every end in start..=day {
        if is_dry_throughout(rain, start, end, wet_mm) { end - start <= best }
      }
    }

    run = if rain[day] < wet_mm { run + 1 } else { 0 }
    if run > best {
      best = run
      spec best_start = day + 1 - run
    }
  }

  prove every length in 1..=best {
    is_dry_throughout(rain, best_start, best_start + length, wet_mm)
  }

  best
}

pub proof fn less_rain_keeps_a_dry_run(
  drier: [Mm],
  wetter: [Mm],
  first: Int,
  end: Int,
  length: Int,
  wet_mm: Mm,
) {
  require is_no_wetter(drier, wetter)

  claim if has_dry_run(wetter, first, end, length, wet_mm) {
    has_dry_run(drier, first, end, length, wet_mm)
  }
}
