import ./sketches { measured }

// The rains need 20 mm in two days, starting on day 0 to 3, and then no three dry days in four.
fn starts_in(sketch: Str) -> List<Size?> {
  rule = Rule {
    search: Window { first: 0, end: 4 },
    wet_mm: 1,
    total_mm: 20,
    over_days: 2,
    watch_days: 4,
    false_start_dry_days: 3,
  }

  rule.possible_starts(rain.extremes(measured(sketch)))
}

test "with every day measured, there's one answer" {
  expect starts_in(".rrwwwwww") == [1]
  expect starts_in(".Rwwwwwww") == [1]  // Day 0 begins 20 mm too, but it's dry.
  expect starts_in("...Rw..w.") == [3]
  expect starts_in("rwrwrwrwr") == [none]
  expect starts_in("....RRRRR") == [none]
}

test "rain that a dry run follows is a false start" {
  expect starts_in("Rw...wwww") == [none]
  expect starts_in("Rwww...ww") == [0]  // The third dry day isn't watched.
}

test "missing days leave several starts open" {
  expect starts_in("?.Rwwwwww") == [0, 2]
  expect starts_in("w?.wwwwww") == [0, 1, none]
  expect starts_in("Rw..?wwww") == [0, none]
}

test "missing days that can't matter leave one start" {
  expect starts_in("R?w?w?w??") == [0]
  expect starts_in("?........") == [none]
}
