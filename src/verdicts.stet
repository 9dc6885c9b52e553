// Decides whether a plot had a dry spell. Days are positions in the plot's record.
import ./crops { Crop, Stage }
import ./dry_runs { has_dry_run }
import ./onset
import ./rain {
  Extremes, Mm, could_be, extremes, extremes_surround_the_truth, is_no_wetter, only_fills_gaps,
}

// In the order that field officers need them.
pub type Verdict = affected | uncertain | unaffected

// What one plot is judged by.
pub data Terms { rains: onset.Rule, planted: Size, crop: Crop }

// Returns how long a record has to be to have every day that a verdict may look at.
pub fn Terms.days_needed(self) -> Int {
  claim result >= @rains.days_needed()

  // It reaches the end of every stage, however late the crop starts.
  claim every stage in @crop.stages {
    @planted + stage.last_day <= result
      and (@crop.counted_from is :planting or @rains.search.end - 1 + stage.last_day <= result)
  }

  latest_start = match @crop.counted_from {
    :planting => @planted
    :rains => max(@rains.search.end - 1, @planted)
  }

  var needed = @rains.days_needed()
  for stage in @crop.stages { needed = max(needed, latest_start + stage.last_day) }
  needed
}

// ## What "affected" means, to someone who knew every day's rain

spec fn Terms.has_dry_spell(self, truth: [Mm], crop_start: Int) -> Bool {
  any stage in @crop.stages {
    has_dry_run(
      truth,
      crop_start + stage.first_day - 1,
      crop_start + stage.last_day,
      stage.dry_spell_days,
      @rains.wet_mm,
    )
  }
}

pub spec fn Terms.is_affected(self, truth: [Mm], rains_start: Size?) -> Bool {
  if @crop.counted_from is :planting { return @has_dry_spell(truth, @planted) }
  day = rains_start else return true
  @has_dry_spell(truth, max(day, @planted))
}

// ## What can be said with days missing

// How long a dry run, such as a stage's longest, can be.
pub data RunLength { at_least: Size, at_most: Size }

pub fn RunLength.text(self) -> Text {
  if @at_least < @at_most { "{@at_least} to {@at_most}" } else { "{@at_least}" }
}

pub fn Terms.longest_run(self, rain: Extremes, stage: Stage, crop_start: Size) -> RunLength {
  window = stage.window(crop_start)
  RunLength {
    at_least: dry_runs.longest(rain.wettest, window, @rains.wet_mm),
    at_most: dry_runs.longest(rain.driest, window, @rains.wet_mm),
  }
}

// Returns the crop's day 1, or none if it waited for rains that failed.
pub fn Terms.crop_start(self, rains_start: Size?) -> Size? {
  match @crop.counted_from {
    :planting => @planted
    :rains => max(try rains_start, @planted)
  }
}

fn Terms.verdict_given(self, rain: Extremes, rains_start: Size?) -> Verdict {
  claim (result is :affected) == @is_affected(rain.wettest, rains_start)
  claim if result is not :affected {
    (result is :uncertain) == @is_affected(rain.driest, rains_start)
  }

  crop_start = @crop_start(rains_start) else return :affected
  var verdict = Verdict.unaffected
  for stage in @crop.stages {
    run = @longest_run(rain, stage, crop_start)
    if run.at_least >= stage.dry_spell_days { return :affected }
    if run.at_most >= stage.dry_spell_days { verdict = :uncertain }
  }

  verdict
}

// More rain can start a crop sooner and so move a stage onto a dry run. That's why every possible
// start is tried, and not just the starts of the two extremes.
pub fn Terms.verdict(self, measured: [Mm?]) -> Verdict {
  require @days_needed() <= measured.size
  claim never panics
  claim terminates
  claim every start: Size? {
    if @rains.may_be_start(extremes(measured), start) {
      match result {
        :affected => @is_affected(extremes(measured).wettest, start)
        :unaffected => not @is_affected(extremes(measured).driest, start)
        :uncertain => true
      }
    }
  }

  // It's uncertain only if a possible start leaves room for a dry spell, and one for none.
  claim if result is :uncertain {
    any start: Size? {
      @rains.may_be_start(extremes(measured), start)
        and @is_affected(extremes(measured).driest, start)
    }
  }

  claim if result is not :affected {
    any start: Size? {
      @rains.may_be_start(extremes(measured), start)
        and not @is_affected(extremes(measured).wettest, start)
    }
  }

  rain = extremes(measured)
  starts = @rains.possible_starts(rain)
  prove is_no_wetter(rain.driest, rain.wettest)
  if starts.all(start => @verdict_given(rain, start) is :affected) { return :affected }
  if starts.all(start => @verdict_given(rain, start) is :unaffected) { return :unaffected }
  :uncertain
}

// ## What's proved of a verdict

// Whatever fell on the missing days, a plot that had a dry spell is never called unaffected, and
// one that had none is never called affected.
pub proof fn missing_days_cannot_change_a_definite_verdict(
  terms: Terms,
  measured: [Mm?],
  truth: [Mm],
  rains_start: Size?,
) {
  require terms.days_needed() <= measured.size
  require could_be(measured, truth), terms.rains.is_start(truth, rains_start)

  claim terms.verdict(measured) returns _
  claim terms.verdict(measured) is :uncertain
    or (terms.verdict(measured) is :affected) == terms.is_affected(truth, rains_start)

  rain = extremes(measured)

  // The truth lies between the extremes, so its start is among those that were tried.
  extremes_surround_the_truth(measured, truth)
  onset.the_true_start_is_possible(terms.rains, rain, truth, rains_start)

  // From that start, a dry spell in the wettest extreme is real, and a real one is in the driest.
  less_rain_keeps_a_plot_affected(terms, truth, rain.wettest, rains_start)
  less_rain_keeps_a_plot_affected(terms, rain.driest, truth, rains_start)
}

// Readings that arrive for some of the missing days never change a definite verdict, or even put it
// back in doubt.
pub proof fn filling_gaps_keeps_a_definite_verdict(terms: Terms, fewer: [Mm?], more: [Mm?]) {
  require terms.days_needed() <= fewer.size, only_fills_gaps(fewer, more)

  claim terms.verdict(fewer) is :uncertain or terms.verdict(more) == terms.verdict(fewer)

  wide = extremes(fewer)
  narrow = extremes(more)

  // Some start is still possible, so "affected" can't hold just because none is.
  starts = terms.rains.possible_starts(narrow)
  prove starts.has(starts[0])

  // Each start that's left was tried before, and what was certain from it still is.
  prove every start: Size? {
    if terms.rains.may_be_start(narrow, start) {
      terms.rains.may_be_start(wide, start)
        and (terms.is_affected(narrow.wettest, start) or not terms.is_affected(wide.wettest, start))
        and (terms.is_affected(wide.driest, start) or not terms.is_affected(narrow.driest, start))
        and (terms.is_affected(wide.driest, start) or not terms.is_affected(narrow.wettest, start))
    }
  } by {
    onset.narrower_extremes_add_no_start(terms.rains, wide, narrow, start)
    less_rain_keeps_a_plot_affected(terms, narrow.wettest, wide.wettest, start)
  }
}

pub proof fn a_complete_record_gets_a_definite_verdict(terms: Terms, measured: [Mm?]) {
  require terms.days_needed() <= measured.size, every mm in measured { mm is not none }

  claim terms.verdict(measured) is not :uncertain
}

proof fn less_rain_keeps_a_plot_affected(
  terms: Terms,
  drier: [Mm],
  wetter: [Mm],
  rains_start: Size?,
) {
  require is_no_wetter(drier, wetter)

  claim if terms.is_affected(wetter, rains_start) { terms.is_affected(drier, rains_start) }
}
