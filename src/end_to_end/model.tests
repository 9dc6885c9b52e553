// A small random season, and a plain model of what the command should say of it. It follows
// README.md and NOTES.md, and uses none of the program's code. Days are numbered from 0.
import random
import time { Date }

const day_count = 12

// The season has a leap day and the end of a month.
pub fn date_of(day: Int) -> Date {
  Date { year: 2024, month: 2, day: 24 }.plus_days(day) else panic("the day is in the calendar")
}

pub const definitions_json = `
  {
    "planting": {"first": "2024-02-24", "last": "2024-02-28"},
    "wet_day_mm": 2,
    "rains": {
      "start_between": {"first": "2024-02-25", "last": "2024-02-27"},
      "total_mm": 20, "over_days": 2, "watch_days": 3, "false_start_dry_days": 3
    },
    "crops": {
      "beans": {"counted_from": "planting", "stages": [
        {"name": "flowering", "first_day": 3, "last_day": 7, "dry_spell_days": 2}
      ]},
      "maize": {"counted_from": "rains", "stages": [
        {"name": "flowering", "first_day": 3, "last_day": 7, "dry_spell_days": 2}
      ]}
    },
    "gauges": {"max_km": 10, "permitted": {
      "south": {"latitude": -0.03, "longitude": 37.01},
      "middle": {"latitude": 0.02, "longitude": 37.01},
      "north": {"latitude": 0.11, "longitude": 37.01}
    }}
  }
  `

table Village | latitude: Str | square: Str {
  lower       | "0.01"        | "0.025:37.025"
  between     | "0.03"        | "0.025:37.025"
  midway      | "0.065"       | "0.075:37.025"
  upper       | "0.09"        | "0.075:37.025"
}

// Each source's id and its name in the evidence, with the gauges nearest first, and by id if
// they're equally far. Only the village between them is near all three.
fn Village.sources(self) -> List<(Text, Text)> {
  satellite: (Text, Text) = (@square, "satellite {@square}")
  match self {
    :lower => [satellite, ("middle", "gauge middle at 1.1 km"), ("south", "gauge south at 4.4 km")]
    :between => [
      satellite,
      ("middle", "gauge middle at 1.1 km"),
      ("south", "gauge south at 6.7 km"),
      ("north", "gauge north at 8.9 km"),
    ]
    :midway => [satellite, ("middle", "gauge middle at 5.0 km"), ("north", "gauge north at 5.0 km")]
    :upper => [satellite, ("north", "gauge north at 2.2 km"), ("middle", "gauge middle at 7.8 km")]
  }
}

pub data Sent { source: Text, day: Int, status: Text, mm: Int }

pub type Farm {
  pub id: Text,
  village: Village,
  crop: Text,
  planted: Int,
  use_gauges: Text,
  pub preferred_gauge: Text = "",
}

// The satellite, then any gauge that the farm names, and then its other gauges.
fn Farm.sources(self) -> List<(Text, Text)> {
  all = @village.sources()
  if @use_gauges == "no" { return [all[0]] }
  named = all[1..].filter(((id, _)) => id == @preferred_gauge)
  others = all[1..].filter(((id, _)) => id != @preferred_gauge)
  all[..1] + named + others
}

// `down` has the gauges whose requests fail, and "satellite" if that one does.
pub data World { farms: List<Farm>, sent: List<Sent>, down: List<Text>, through: Int }

fn pick<T: Copy>(edit rng: random.Rng, choices: [T]) -> T { choices[rng.below(choices.size)] }

fn some_rain(edit rng: random.Rng) -> Int { pick(edit rng, [0, 1, 2, 10, 20]) }

pub fn World.new(edit rng: random.Rng) -> World {
  var world = World { farms: [], sent: [], down: [], through: min(rng.below(24), day_count - 1) }
  for number in 0..5 {
    var farm = Farm {
      id: "p{5 - number}",
      village: pick(edit rng, Village.all),
      crop: pick(edit rng, ["beans", "maize"]),
      planted: rng.below(5),
      use_gauges: pick(edit rng, ["yes", "yes", "no"]),
    }

    usable = farm.sources()[1..].map(((id, _)) => copy id)
    farm.preferred_gauge = pick(edit rng, usable + [""])
    world.farms.push(farm)
  }

  for source in [Village.lower.square, Village.upper.square, "south", "middle", "north"] {
    for day in 0..day_count {
      for _ in 0..pick(edit rng, [0, 1, 1, 1, 1, 2, 3]) {
        mm = if rng.below(10) == 0 { -9999 } else { some_rain(edit rng) }
        world.sent.push(Sent {
          source,
          day,
          status: pick(edit rng, ["final", "final", "preliminary"]),
          mm,
        })
      }
    }
  }

  rng.shuffle(edit world.sent)
  for service in ["satellite", "south", "middle", "north"] {
    if rng.below(8) == 0 { world.down.push(service) }
  }

  world
}

// Returns its cells from "plot" to "use_gauges".
pub fn Farm.csv_row(self) -> Text {
  "{@id},{@village.latitude},37.01,{@crop},{date_of(@planted)},{@use_gauges}"
}

// ## The evidence

// `cells` has the columns of days.csv from "day" to "status".
pub data Seen { cells: Text, mm: Int? = none, is_final: Bool = false }

pub fn World.seen(self, farm: Farm, day: Int) -> Seen {
  if day > @through { return Seen { cells: "" } }
  if @down.has("satellite") { return Seen { cells: "not fetched|||" } }
  var is_final = true
  for (source, name) in farm.sources() {
    if @down.has(source) { return Seen { cells: "not fetched|||" } }
    all = @sent.filter(one => one.source == source and one.day == day)
    finals = all.filter(one => one.status == "final")
    standing = if finals.is_empty() { all } else { finals }
    is_final = is_final and not finals.is_empty()
    if standing.all(one => one.mm < 0) { continue }
    mm = standing[0].mm
    if standing.any(one => one.mm != mm) { break }
    word = if mm < 2 { "dry" } else { "wet" }
    shown = if is_final { "final" } else { "preliminary" }
    return Seen { cells: "{word}|{mm}.00|{name}|{shown}", mm, is_final }
  }

  Seen { cells: "no data|||" }
}

// The rains can start on days 1 to 3, and the last of those is watched until day 7.
pub fn World.days_listed(self, farm: Farm) -> List<Int> {
  latest_start = if farm.crop == "maize" { max(farm.planted, 3) } else { farm.planted }
  last = min(max(latest_start + 6, 7), @through)
  List.filled_by(day_count, day => Int(day)).filter(day => min(farm.planted, 1) <= day <= last)
}

// ## What may really have happened

// `flowering` has that stage's days, and is empty if the crop never started.
pub data Outcome { rains_start: Int?, flowering: List<Int>, longest_dry_run: Int, verdict: Text }

fn begins_the_rains(rain: [Int], day: Int) -> Bool {
  rain[day] >= 2 and rain[day] + rain[day + 1] >= 20 and rain[day + 2..day + 5].any(mm => mm >= 2)
}

fn Farm.outcome(self, rain: [Int]) -> Outcome {
  @outcome_given(rain, [1, 2, 3].first_where(day => begins_the_rains(rain, day)))
}

fn Farm.outcome_given(self, rain: [Int], rains_start: Int?) -> Outcome {
  var start = @planted
  if @crop == "maize" {
    day = rains_start
      else return Outcome { rains_start, flowering: [], longest_dry_run: 0, verdict: "affected" }
    start = max(start, day)
  }

  flowering = List.filled_by(5, day => start + 2 + day)
  runs = flowering.split_where(day => rain[day] >= 2).map(run => run.size)
  longest_dry_run = runs.max() else 0
  verdict = if longest_dry_run >= 2 { "affected" } else { "unaffected" }
  Outcome { rains_start, flowering, longest_dry_run, verdict }
}

fn World.known(self, farm: Farm, trust_preliminary: Bool) -> List<Int?> {
  List.filled_by(day_count, day => {
    seen = @seen(farm, day)
    if seen.is_final or trust_preliminary { seen.mm } else { none }
  })
}

// Fills a farm's gaps with drought, then with storms, and then in some random ways.
pub fn World.outcomes(
  self,
  farm: Farm,
  trust_preliminary: Bool,
  edit rng: random.Rng,
) -> List<Outcome> {
  known = @known(farm, trust_preliminary)
  var outcomes = [0, 20].map(filling => farm.outcome(known.map(mm => mm else filling)))
  for _ in 0..10 {
    outcomes.push(farm.outcome(known.map(mm => mm else some_rain(edit rng))))
  }

  outcomes
}

// ## Warnings

// Returns what happened from each day that the rains may have started, with the gaps filled one
// way.
fn Farm.from_each_start(self, known: [Int?], filling: Int) -> List<Outcome> {
  var starts = List<Int?>()
  for day in [1, 2, 3] {
    if begins_the_rains(known.map(mm => mm else 20), day) { starts.push(day) }
    if begins_the_rains(known.map(mm => mm else 0), day) { break }
    if day == 3 { starts.push(none) }
  }

  starts.map(start => @outcome_given(known.map(mm => mm else filling), start))
}

fn World.is_affected_if_dry(self, farm: Farm, last: Int, trust_preliminary: Bool) -> Bool {
  var known = @known(farm, trust_preliminary)
  for day in 0..day_count {
    if @through < day <= last { known[day] = 0 }
  }

  farm.from_each_start(known, 20).all(outcome => outcome.verdict == "affected")
}

pub data Warned { due: Int?, is_marked: Bool, possible: Int?, dry_days_now: Text }

// Returns an uncertain farm's dates in the next `days` days.
pub fn World.warned(self, farm: Farm, days: Size) -> Warned {
  window = List.filled_by(days, at => @through + 1 + at)
  due = window.first_where(day => @is_affected_if_dry(farm, day, trust_preliminary: true))
  is_marked = due is some(day) and not @is_affected_if_dry(farm, day, trust_preliminary: false)

  known = @known(farm, trust_preliminary: true)
  possible = window.first_where(last => farm.from_each_start(known, 0).any(outcome => {
    [last - 1, last].all(day => outcome.flowering.has(day) and (known[day] else 0) < 2)
  }))

  so_far = @days_listed(farm).map(day => known[day]).reversed()
  at_least = so_far.find_where(mm => (mm else 20) >= 2) else so_far.size
  at_most = so_far.find_where(mm => (mm else 0) >= 2) else so_far.size
  dry_days_now = if at_least == at_most { "{at_least}" } else { "{at_least} to {at_most}" }
  Warned { due, is_marked, possible, dry_days_now }
}

// Returns the readings that the services have once every day after `through` has been rainless.
pub fn World.sent_without_rain(self) -> List<Sent> {
  var sent = @sent.filter(one => one.day <= @through)
  for village in Village.all {
    for day in @through + 1..day_count {
      sent.push(Sent { source: village.square, day, status: "final", mm: 0 })
    }
  }

  sent
}
