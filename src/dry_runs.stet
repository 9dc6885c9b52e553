// Measures runs of dry days. A day is dry if it has less rain than `wet_mm`.
import ./rain { Mm, is_no_wetter }

// The positions of some days in a plot's record, from `first` up to but not including `end`.
pub data Window { first: Size, end: Size } where first <= end

pub fn Window.has(self, day: Size) -> Bool { @first <= day < @end }

pub spec fn is_dry_throughout(rain: [Mm], first: Int, end: Int, wet_mm: Mm) -> Bool {
  every day in first..end { 0 <= day < rain.size and rain[day] < wet_mm }
}

// Whether `length` dry days in a row lie wholly within first..end.
pub spec fn has_dry_run(rain: [Mm], first: Int, end: Int, length: Int, wet_mm: Mm) -> Bool {
  any start in first..=end - length { is_dry_throughout(rain, start, start + length, wet_mm) }
}

// Returns the length of the longest dry run, counting only days inside the window.
pub fn longest(rain: [Mm], window: Window, wet_mm: Mm) -> Size {
  require window.end <= rain.size
  claim every length: Int {
    if length >= 1 {
      (length <= result) == has_dry_run(rain, window.first, window.end, length, wet_mm)
    }
  }

  var best: Size = 0, run: Size = 0
  for day in window.first..window.end {
    invariant is_dry_throughout(rain, day - run, day, wet_mm)
    invariant day - run == window.first or rain[day - run - 1] >= wet_mm

    run = if rain[day] < wet_mm { run + 1 } else { 0 }
    best = max(best, run)
  }

  best
}

// Returns the length of the dry run that ends just before `end`.
pub fn ending_before(rain: [Mm], end: Size, wet_mm: Mm) -> Size {
  require end <= rain.size
  claim result <= end
  claim every length: Int {
    if length >= 1 {
      (length <= result) == is_dry_throughout(rain, end - length, end, wet_mm)
    }
  }

  last_wet = rain[..end].find_last_where(mm => mm >= wet_mm) else return end
  end - last_wet - 1
}

pub proof fn less_rain_never_shortens_the_longest(
  drier: [Mm],
  wetter: [Mm],
  window: Window,
  wet_mm: Mm,
) {
  require is_no_wetter(drier, wetter), window.end <= drier.size

  claim longest(wetter, window, wet_mm) <= longest(drier, window, wet_mm)
}
