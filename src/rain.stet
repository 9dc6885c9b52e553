// Amounts of rain, and what can be said of a run of days when some of them have no data.

pub type Millionths = Decimal(6)

// Millimetres of rain. The most ever measured in a day is 1,825.
pub type Mm = Millionths where 0 <= it <= 2000

const no_rain: Mm = 0
const most_rain: Mm = 2000

pub const max_days = 3660  // Ten years outlasts any crop's season.

// A number of days in one of the lender's definitions.
pub type DayCount = Int where 1 <= it <= max_days

// Whether `truth` could be the rain that really fell, given what was measured.
pub spec fn could_be(measured: [Mm?], truth: [Mm]) -> Bool {
  truth.size == measured.size and every day in 0..measured.size {
    if measured[day] is some(mm) { truth[day] == mm }
  }
}

// Whether `more` has every amount that `fewer` has.
pub spec fn only_fills_gaps(fewer: [Mm?], more: [Mm?]) -> Bool {
  more.size == fewer.size
    and every day in 0..fewer.size { fewer[day] is none or more[day] == fewer[day] }
}

pub spec fn is_no_wetter(drier: [Mm], wetter: [Mm]) -> Bool {
  drier.size == wetter.size and every day in 0..drier.size { drier[day] <= wetter[day] }
}

// The least and the most rain that each day can have had. Neither is a guess at a missing day: a
// finding is certain only if it holds for both.
pub data Extremes { driest: List<Mm>, wettest: List<Mm> }

pub spec fn Extremes.surround(self, truth: [Mm]) -> Bool {
  is_no_wetter(@driest, truth) and is_no_wetter(truth, @wettest)
}

pub fn extremes(measured: [Mm?]) -> Extremes {
  claim could_be(measured, result.driest) and could_be(measured, result.wettest)

  Extremes {
    driest: measured.map(mm => mm else no_rain),
    wettest: measured.map(mm => mm else most_rain),
  }
}

// Nothing is assumed of a missing day.
pub proof fn extremes_surround_the_truth(measured: [Mm?], truth: [Mm]) {
  require could_be(measured, truth)

  claim extremes(measured).surround(truth)
}
