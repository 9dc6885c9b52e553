// Whole reports for random seasons, against the model.
import random
import time { Date }
import server/scenarios { CommandResult, Peers, write_file }
import ../samples { choice_header }
import ./fake_services { Amount, Said, Sent, Services }
import ./harness { cells_of, rainfall, rows_of, with_services, write_plots }
import ./model { Farm, Outcome, Warned, World, date_of }

with scenarios
with Peers = Services {}

fn serve(all: [model.Sent]) {
  for one in all {
    said = Said { status: one.status, mm: Amount(one.mm) }
    Peers.readings.get_or_insert(one.source, []).push(Sent { day: date_of(one.day), said })
  }
}

fn write_inputs(world: World) {
  write_file("rules.json", model.definitions_json)
  write_plots(world.farms.map(farm => "{farm.csv_row()},{farm.preferred_gauge}"), choice_header)
}

fn run_through(day: Int, out: Str = "report", warn: Int? = none) -> CommandResult {
  rainfall(through: "{date_of(day)}", out, warn)
}

// ## Verdicts and evidence

// Nothing in a farm's rows may be false of something that may really have happened to it.
fn expect_true_of(outcome: Outcome, listed: [Text], days: [List<Text>]) {
  [_, verdict, reason, _, _, _, started, runs, ..] = listed else panic("a cell is missing")
  expect verdict == "uncertain" or verdict == outcome.verdict
  if reason == "the rains failed" { expect outcome.rains_start is none }

  dates = started.replace(",", "").words().filter_map(word => Date.parse(word))
  match outcome.rains_start {
    some(day) => expect dates[0] <= date_of(day) <= dates[dates.size - 1]
    none => expect started == "failed" or started.ends_with("if at all")
  }

  if not outcome.flowering.is_empty() {
    range = runs.words().filter_map(word => word.to_int())
    expect range[0] <= outcome.longest_dry_run <= range[range.size - 1]
    if reason.cut(' ').0.to_int() is some(length) { expect length == outcome.longest_dry_run }
    if reason.starts_with("at least") { expect reason.starts_with("at least {range[0]} dry") }
  }

  for row in days {
    is_flowering = outcome.flowering.any(day => "{date_of(day)}" == row[1])
    expect row[6] == "perhaps flowering" or row[6] == if is_flowering { "flowering" } else { "" }
  }
}

fn expect_agrees(
  world: World,
  farm: Farm,
  listed: [Text],
  days: [List<Text>],
  edit rng: random.Rng,
) {
  expect days.map(row => row[1..6].join("|"))
    == world.days_listed(farm).map(day => "{date_of(day)}|{world.seen(farm, day).cells}")
  counts = [
    days.count(row => row[3].is_empty()),
    days.count(row => row[4].starts_with("gauge")),
    days.count(row => row[5] == "preliminary"),
  ]
  expect listed[8..] == counts.map(count => "{count}")

  outcomes = world.outcomes(farm, trust_preliminary: true, edit rng)
  for outcome in outcomes { expect_true_of(outcome, listed, days) }

  // Beans count from planting, so their verdict is definite if drought and storms agree on it.
  [_, verdict, _, rests_on_preliminary, crop, ..] = listed else panic("a cell is missing")
  if crop == "beans" {
    expect (verdict == "uncertain") == (outcomes[0].verdict != outcomes[1].verdict)
  }

  if verdict != "uncertain" and rests_on_preliminary == "no" {
    expect world.outcomes(farm, trust_preliminary: false, edit rng)
      .all(one => one.verdict == verdict)
  }
}

test "a random season's report agrees with the model" (seed: u64) {
  set_time_limit(120s)
  var rng = random.new(seed)
  world = World(edit rng)
  serve(world.sent)
  Peers.down = world.down
  with_services(() => {
    write_inputs(world)
    run = run_through(world.through)
    listed = cells_of("report/plots.csv")
    days = cells_of("report/days.csv")
    expect run.exit_code == if days.any(row => row[2] == "not fetched") { 1 } else { 0 }

    var in_file_order = List<List<Text>>()
    for farm in world.farms {
      [own] = listed.filter(row => row[0] == farm.id) else panic("a plot isn't listed once")
      expect_agrees(world, farm, own, days.filter(row => row[0] == farm.id), edit rng)
      in_file_order.push(own)
    }

    var grouped = List<List<Text>>(), printed = "Rainfall through {date_of(world.through)}\n"
    for verdict in ["affected", "uncertain", "unaffected"] {
      group = in_file_order.filter(row => row[1] == verdict)
      printed.add("\n{group.size} {verdict}\n")
      for row in group {
        mark = if row[3] == "yes" { " (on preliminary readings)" } else { "" }
        printed.add("  {row[0]} ({row[4]}): {row[2]}{mark}\n")
      }

      grouped.extend(group)
    }

    expect listed == grouped and run.stdout == printed
  })
}

test "a verdict that a final reading then overturns was marked" {
  (amounts, reason) = each(
    ([-9999, -9999], "the rains failed (on preliminary readings)"),
    ([12, 13], "may have had a dry spell in flowering"),
  )
  for day in 0..12 {
    serve([model.Sent { source: "middle", day, status: "final", mm: 0 }])
    for mm in amounts {
      serve([model.Sent { source: "0.025:37.025", day, status: "preliminary", mm }])
    }
  }

  with_services(() => {
    write_file("rules.json", model.definitions_json)
    write_plots(["a,0.01,37.01,maize,{date_of(0)},yes"])
    expect rainfall().stdout.contains("{reason}\n")

    for day in 0..12 {
      serve([model.Sent { source: "0.025:37.025", day, status: "final", mm: 13 }])
    }

    expect rainfall(out: "later").stdout.contains("1 unaffected")
  })
}

// ## Warnings

// Returns a world that's seen before or in its season, and a number of days to warn of.
fn world_in_season(seed: u64) -> (World, Size) {
  var rng = random.new(seed)
  var world = World(edit rng)
  world.through = rng.below(12) - 2
  (world, 1 + rng.below(8))
}

fn date_cell(day: Int?) -> Text {
  if day is some(own) { "{date_of(own)}" } else { "" }
}

// Leaves out the reason, which the next test checks.
fn model_row(farm: Farm, warned: Warned) -> Text {
  mark = if warned.is_marked { "yes" } else { "no" }
  stages = if warned.possible is none { "" } else { "flowering" }
  "{farm.id}|{date_cell(warned.due)}|{mark}|{date_cell(warned.possible)}|{stages}|{warned.dry_days_now}"
}

test "a random season's warnings agree with the model" (seed: u64) {
  set_time_limit(120s)
  (world, days) = world_in_season(seed)
  serve(world.sent)
  Peers.down = world.down
  with_services(() => {
    write_inputs(world)
    _ = run_through(world.through, warn: days)
    uncertain = cells_of("report/plots.csv").filter(row => row[1] == "uncertain").map(row => row[0])

    var expected = List<Text>()
    for day in world.through + 1..=world.through + days {
      var only_possible = List<Text>()
      for farm in world.farms.filter(one => uncertain.has(one.id)) {
        warned = world.warned(farm, days)
        if [warned.due, warned.possible].filter_map(own => own).min() != some(day) { continue }
        edit rows = if warned.due == some(day) { expected } else { only_possible }
        rows.push(model_row(farm, warned))
      }

      expected.append(only_possible)
    }

    saved = cells_of("report/warnings.csv")
    expect saved.map(row => "{row[0]}|{row[2]}|{row[4..].join("|")}") == expected
  })
}

test "with no rain, later runs call a plot affected on its due date, as it was warned" (seed: u64) {
  set_time_limit(120s)
  (world, days) = world_in_season(seed)
  serve(world.sent_without_rain())
  Peers.down = world.down.filter(service => service != "satellite")
  with_services(() => {
    write_inputs(world)
    _ = run_through(world.through, warn: days)
    var affected =
      cells_of("report/plots.csv").filter(row => row[1] == "affected").map(row => row[0])
    for day in world.through + 1..=world.through + days {
      _ = run_through(day, out: "day{day}")
      newly = cells_of("day{day}/plots.csv")
        .filter(row => row[1] == "affected" and not affected.has(row[0]))
      due = cells_of("report/warnings.csv").filter(row => row[2] == "{date_of(day)}")
      expect due.map(row => "{row[0]}|{row[3]}|{row[4]}").sorted()
        == newly.map(row => "{row[0]}|{row[2]}|{row[3]}").sorted()
      affected.append(newly.map(row => row[0]))
    }
  })
}

// ## Named gauges

// Returns a farm's rows from all three sheets.
fn rows_about(farm: Farm, folder: Str) -> List<Text> {
  ["plots", "days", "warnings"]
    .flat_map(sheet => rows_of("{folder}/{sheet}.csv"))
    .filter(row => row.starts_with("{farm.id}|"))
}

test "in a random season, a plot's rows depend on no choice of gauge but its own" (seed: u64) {
  set_time_limit(120s)
  (world, days) = world_in_season(seed)
  serve(world.sent)
  Peers.down = world.down
  with_services(() => {
    write_inputs(world)
    _ = run_through(world.through, warn: days)

    var only_first = copy world
    for edit farm in only_first.farms[1..] { farm.preferred_gauge = "" }
    write_inputs(only_first)
    _ = run_through(world.through, out: "only_first", warn: days)
    expect rows_about(world.farms[0], "only_first") == rows_about(world.farms[0], "report")

    write_plots(world.farms.map(farm => farm.csv_row()))
    _ = run_through(world.through, out: "no_column", warn: days)
    for farm in world.farms.filter(one => one.preferred_gauge.is_empty()) {
      expect rows_about(farm, "no_column") == rows_about(farm, "report")
    }
  })
}
