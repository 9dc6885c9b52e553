// Lets a test draw the weather, with a character for each day.
import ./dry_runs { Window }
import ./onset
import ./rain { Mm }

pub table mm_of(symbol: u8) -> Mm? {
  '.'  => 0
  ','  => 0.99
  'w'  => 1
  'r'  => 10
  'R'  => 20
  '?'  => none
  else => panic("not a symbol for a day")
}

pub fn measured(sketch: Str) -> List<Mm?> { sketch.bytes.map(symbol => mm_of(symbol)) }

pub fn complete(sketch: Str) -> List<Mm> {
  measured(sketch).map(mm => mm else panic("the sketch has a missing day"))
}

// The rains start with an R on one of a sketch's first three days.
pub const one_storm = onset.Rule {
  search: Window { first: 0, end: 3 },
  wet_mm: 1,
  total_mm: 20,
  over_days: 1,
  watch_days: 0,
  false_start_dry_days: 1,
}
