import ./samples { date, definitions_json, example_rules, katumani, rules_with_gauges, site }

fn season_of(crop: Str, planted: Str) -> Season {
  example = example_rules()
  example.season(example.crops.get(crop) else panic("no such crop"), date(planted))
}

test "a season has every day that the rains or a stage may need" {
  expect season_of("maize", "2026-10-10").span().text() == "2026-10-01 to 2027-01-28"
  expect season_of("maize", "2026-11-30").span().text() == "2026-10-01 to 2027-02-07"
  expect season_of("beans", "2026-10-10").span().text() == "2026-10-01 to 2026-12-13"
  expect season_of("beans", "2026-11-01").span().text() == "2026-10-01 to 2026-12-20"
}

test "a season begins with the planting if that's before the rains can start" {
  season = season_of("maize", "2026-09-28")
  expect season.first == date("2026-09-28") and season.terms.planted == 0
  expect season.terms.rains.search == Window { first: 3, end: 54 }
}

fn refusal(text: Str) -> Text {
  _ = parse(text) catch Invalid(e) { return e.problems.join("; ") }
  "accepted"
}

fn refusal_after(before: Str, after: Str) -> Text {
  refusal(definitions_json.replace(before, after))
}

test "last year's dates for the rains are refused" {
  expect refusal_after(`"2026-10-01", "last": "2026-11-20"`, `"2025-10-01", "last": "2025-11-20"`)
    == "planting and rains.start_between must all be within 365 days, so check their years"
}

test refusal_after {
  `"gauges"`, `"guages"`                        => `line 27: guages isn't allowed here. Did you mean gauges?`
  `"wet_day_mm": 1`, `"wet_day_mm": 0`          => `"wet_day_mm": must be more than 0`
  `"first_day": 30`, `"first_day": 51`          => `"crops.*.stages[0], line 17": first_day is after last_day`
  `"dry_spell_days": 7`, `"dry_spell_days": 22` => `"crops.*.stages[0], line 17": dry_spell_days can't fit in the stage`
  `"watch_days": 21`, `"watch_days": 9`         => `"rains": false_start_dry_days can't fit in watch_days`
  `"watch_days": 21`, `"watch_days": 0`         => "accepted"
  "2026-11-20", "2026-09-20"                    => `"rains.start_between": first is after last`
  "2026-11-20", "9999-12-31"                    => `"rains.start_between": must be before the year 9900`
  `"max_km": 10`, `"max_km": -1`                => `"gauges.max_km": can't be negative`
}

test "a season's dates can take up 365 days, and no more" {
  expect refusal_after("2026-11-30", "2027-09-30") == "accepted"
  expect refusal_after("2026-11-30", "2027-10-01") != "accepted"
}

type DaysAway = Int where 0 <= it <= 180
type Years = Int where -2000 <= it <= 7000

test "a season's dates are accepted, unless only some of them are in another year" (
  days: [DaysAway; 4],
  years: Years,
  is_moved: [Bool; 4],
) {
  // Both spans have 15 November.
  dates = List.filled_by(4, at => {
    day = date("2026-11-15").plus_days(if at % 2 == 0 { -days[at] } else { days[at] })
    day?.plus_months(if is_moved[at] { 12 * years } else { 0 }) else panic("it's in the calendar")
  })

  text = definitions_json
    .replace(`"2026-10-01", "last": "2026-11-30"`, "\"{dates[0]}\", \"last\": \"{dates[1]}\"")
    .replace(`"2026-10-01", "last": "2026-11-20"`, "\"{dates[2]}\", \"last\": \"{dates[3]}\"")
  is_one_season = years == 0 or is_moved.all(moved => moved == is_moved[0])
  if is_one_season { _ = parse(text) } else { expect parse(text) fails _ }
}

// ## Gauges and the area
// The example's area is from -4.9 to 5.1, and from 33.9 to 42.

test "a gauge may be on the area's edge, and no further" {
  (latitude, is_within_rows) = each((-4.901, false), (-4.9, true), (5.1, true), (5.101, false))
  (longitude, is_within_columns) =
    each((33.899, false), (33.9, true), (42.0, true), (42.001, false))
  rules = rules_with_gauges([katumani, site("border", latitude, longitude)])
  expect refusal(json.encode(rules))
    == if is_within_rows and is_within_columns {
      "accepted"
    } else {
      `gauge "border" is outside the area`
    }
}

test "each gauge outside the area is named, and without an area none is" {
  rules = rules_with_gauges([
    site("katumani", 37.233, -1.583),
    site("border", -1.0, 33.899),
    site("kitui", -1.367, 38.011),
  ])
  expect refusal(json.encode(rules))
    == `gauge "katumani" is outside the area; gauge "border" is outside the area`
  expect refusal(json.encode(Definitions { ..rules, area: none })) == "accepted"
}
