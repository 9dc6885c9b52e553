import ./crops { CountedFrom }
import ./dry_runs { Window }
import ./sketches { one_storm }

// Three dry days in the crop's days 3 to 6 are a spell.
fn verdict_of(sketch: Str, counted_from: CountedFrom, planted: Size) -> Verdict {
  flowering = Stage { name: "flowering", first_day: 3, last_day: 6, dry_spell_days: 3 }
  terms = Terms { rains: one_storm, planted, crop: Crop { counted_from, stages: [flowering] } }
  terms.verdict(sketches.measured(sketch))
}

test "only dry days inside a stage make a dry spell" {
  expect verdict_of("Rw...www", :planting, 0) == :affected
  expect verdict_of("Rww...ww", :planting, 0) == :affected
  expect verdict_of("R...wwww", :planting, 0) == :unaffected
  expect verdict_of("Rwww....", :planting, 0) == :unaffected
}

test "a missing day neither joins two dry runs nor separates them" {
  expect verdict_of("Rw.?.www", :planting, 0) == :uncertain
  expect verdict_of("????????", each(CountedFrom.all), 0) == :uncertain
}

test "missing days that can't matter leave the verdict definite" {
  expect verdict_of("??...???", :planting, 0) == :affected
  expect verdict_of("????w???", :planting, 0) == :unaffected
}

test "seed waits for the rains, but a crop never starts before it's planted" {
  expect verdict_of("..Rww...", :planting, 0) == :unaffected
  expect verdict_of("..Rww...", :rains, 0) == :affected
  expect verdict_of("Rwwww...", :rains, 2) == :affected
}

test "a crop that waits for rains that fail is affected" {
  expect verdict_of("wwwwwwww", :rains, 0) == :affected
  expect verdict_of("w?wwwwww", :rains, 0) == :uncertain
  expect verdict_of("w?w...ww", :rains, 0) == :affected
  expect verdict_of("wwwwwwww", :planting, 0) == :unaffected
}

test "a missing day matters if it can move a stage onto a dry run" {
  expect verdict_of("?wRww...", :rains, 0) == :uncertain
  expect verdict_of("?wR....w", :rains, 0) == :affected
  expect verdict_of("?wRwwwww", :rains, 0) == :unaffected
}

// ## A model that tries every way of filling in the missing days

fn model_is_affected(terms: Terms, sketch: Str) -> Bool {
  rule = terms.rains
  var start = terms.planted
  if terms.crop.counted_from is :rains {
    var onsets = List<Size>()
    for day in rule.search.first..rule.search.end {
      burst = sketch[day..day + rule.over_days]
      after = sketch[day + rule.over_days..][..rule.watch_days]
      if burst[0] != '.'
          and burst.count("w") + 10 * burst.count("r") + 20 * burst.count("R") >= 20
          and not after.contains(".".repeat(rule.false_start_dry_days)) {
        onsets.push(day)
      }
    }

    start = max(start, onsets.first() else return true)
  }

  terms.crop.stages.any(stage => {
    sketch[start..][stage.first_day - 1..stage.last_day].contains(".".repeat(stage.dry_spell_days))
  })
}

fn model_verdict(terms: Terms, sketch: Str) -> Verdict {
  (before, some(after)) = sketch.cut('?')
    else return if model_is_affected(terms, sketch) { :affected } else { :unaffected }
  found = [".", "w", "R"].map(day => model_verdict(terms, "{before}{day}{after}"))
  if found.all(verdict => verdict == found[0]) { found[0] } else { :uncertain }
}

table Weather | symbol: Str {
  dry         | "."
  wet         | "w"
  shower      | "r"
  storm       | "R"
}

type Few = Int where 1 <= it <= 3
type Position = Int where 0 <= it < 12

test "verdicts agree with the model" (
  weather: [Weather; 12],
  gaps: [Position?; 4],
  counted_from: CountedFrom,
  planted: Few,
  onset_days: (Few, Few, Few),
  stage_days: [(Few, Few, Few); 2],
) {
  rains = onset.Rule {
    search: Window { first: 1, end: 5 },
    wet_mm: 1,
    total_mm: 20,
    over_days: onset_days.0,
    watch_days: onset_days.1,
    false_start_dry_days: onset_days.2,
  }

  stages = stage_days.map(((first_day, more, dry_spell_days)) => {
    Stage { name: "stage", first_day, last_day: first_day + more + 1, dry_spell_days }
  })

  terms = Terms { rains, planted, crop: Crop { counted_from, stages } }
  var sketch = ""
  for at, day in weather {
    sketch.add(
      if gaps.any(gap => gap is some(missing) and missing == at) { "?" } else { day.symbol }
    )
  }

  measured = sketches.measured(sketch)
  verdict = terms.verdict(measured)

  // Where the crop's start is in doubt, "uncertain" may be more cautious than the model.
  is_start_known = counted_from is :planting or rains.possible_starts(extremes(measured)).size == 1
  if is_start_known or verdict is not :uncertain { expect verdict == model_verdict(terms, sketch) }
}
