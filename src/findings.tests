import ./crops { Crop }
import ./evidence { Measurement }
import ./gauges { NearGauge }
import ./places { Square }
import ./samples { date }
import ./sketches { one_storm }

// It begins on 1 October. Each stage lasts three days, and two dry ones are a spell.
fn season() -> Season {
  stages: List<Stage> = [
    Stage { name: "emergence", first_day: 1, last_day: 3, dry_spell_days: 2 },
    Stage { name: "flowering", first_day: 4, last_day: 6, dry_spell_days: 2 },
  ]
  crop = Crop { counted_from: :rains, stages }
  Season { first: date("2026-10-01"), terms: Terms { rains: one_storm, planted: 0, crop } }
}

// The days after the sketch are still to come.
fn evidence_of(sketch: Str) -> Evidence {
  var days = sketches.measured(sketch).map(amount => {
    mm = amount else return Day.no_data
    Day.measured(Measurement { source: 0, mm, status: :final })
  })

  days.grow_to(8, :to_come)
  gauge = NearGauge { id: "katumani", km: 1.0 }
  Evidence { sources: [:satellite(Square { row: 0, column: 0 }), :gauge(gauge)], days }
}

fn finding(sketch: Str) -> Finding { assess(season(), evidence_of(sketch)) }

fn told(sketch: Str) -> Text { "{finding(sketch).verdict.name}: {finding(sketch).reason}" }

test told {
  "Rwwwwwww" => "unaffected: no dry spell in any stage"
  "Rww...ww" => "affected: 3 dry days in a row in flowering"
  "Rww.."    => "affected: at least 2 dry days in a row in flowering"
  "www"      => "affected: the rains failed"
  "?..wwwww" => "affected: at least 2 dry days in a row in emergence, or else the rains failed"
  "?wR..www" => "affected: a dry spell whichever day the rains started"
  "R.?w?.ww" => "uncertain: may have had a dry spell in emergence or flowering"
  "w?wwwwww" => "uncertain: the start of the rains isn't confirmed"
  ""         => "uncertain: the start of the rains isn't confirmed"
  "Rww."     => "uncertain: no dry spell so far, but too early to say"
}

test "the start of the rains and the dry runs are given as ranges if they're in doubt" {
  expect finding("wRwwwwww").rains_started == "2026-10-02"
  expect finding("?wRwwwww").rains_started == "between 2026-10-01 and 2026-10-03"
  expect finding("w?wwwwww").rains_started == "2026-10-02, if at all"
  expect finding("wwwwwwww").rains_started == "failed"
  expect finding("R.w.?.ww").longest_dry_runs() == "emergence 1; flowering 1 to 3"
  expect finding("?wR..w..").longest_dry_runs() == "emergence 0 to 2; flowering 2"
  expect finding("www.....").longest_dry_runs() == ""
}

test "a verdict is marked only if it needs a preliminary reading" {
  day = each(1, 4)
  var evidence = evidence_of("R.w..?")
  evidence.days[day] = :measured(Measurement { source: 1, mm: 0, status: :preliminary })
  found = assess(season(), evidence)
  expect found.verdict == :affected and found.rests_on_preliminary == (day == 4)
  expect found.counts == DayCounts { no_data: 1, not_fetched: 0, from_gauges: 1, preliminary: 1 }
}

test "an unaffected plot is marked too, and an uncertain one never is" {
  (sketch, verdict) = each(("Rww?w?ww", Verdict.unaffected), ("R??.w?ww", Verdict.uncertain))
  var evidence = evidence_of(sketch)
  evidence.days[4] = :measured(Measurement { source: 0, mm: 1, status: :preliminary })
  found = assess(season(), evidence)
  expect found.verdict == verdict and found.rests_on_preliminary == (verdict is :unaffected)
}
