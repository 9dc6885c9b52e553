// A crop's sensitive stages, as the lender defines them.
import ./dry_runs { Window }
import ./rain { DayCount }

// The day that the crop starts is its day 1. A dry run of `dry_spell_days` within the stage is a
// dry spell.
pub data Stage { name: Text, first_day: DayCount, last_day: DayCount, dry_spell_days: DayCount }
  where first_day <= last_day, "first_day is after last_day",
    dry_spell_days <= last_day - first_day + 1, "dry_spell_days can't fit in the stage"

// Whether a crop starts when it's planted, or its seed waits in the ground for the rains.
pub type CountedFrom = planting | rains

pub data Crop { counted_from: CountedFrom, stages: List<Stage> }
  where stages.size > 0, "needs at least one stage"

pub fn Stage.window(self, crop_start: Size) -> Window {
  Window { first: crop_start + @first_day - 1, end: crop_start + @last_day }
}
