// These tests run the real main against fake services. Each begins on 2027-03-01 at 09:00 UTC.
import csv
import random
import tasks
import server/scenarios {
  CommandResult, FakeResponse, PeerRequest, Peers, peer_address, read_file, run_command, set_peer,
  write_file,
}
import ./model { Farm, Outcome, Warned, World, date_of }
import ./samples {
  date, definitions_json, katumani, plots_header, rules_with_gauges, rules_without_gauges, site,
  valley,
}

with scenarios

// ## The fake services
// The rains come on 15 October, except in Makueni. From 1 to 10 December, Kitui is dry and the
// satellite misses Machakos. It also misses Kitui on the 5th.

const machakos = "-1.575:37.225"
const kitui = "-1.375:38.025"
const makueni = "-2.275:37.825"

// Kitui's gauge has a preliminary 0 for every day, and `kitui_final_mm` once that's set.
shared type Services { asked: List<Text> = [], kitui_final_mm: Int? = none }

fn reading(day: Date, mm: Int, status: Str = "final") -> Text {
  "\{\"date\": \"{day}\", \"mm\": {mm}, \"status\": \"{status}\"\}"
}

fn satellite_mm(square: Str, day: Date) -> Int {
  if square == makueni or day < date("2026-10-15") { return 0 }
  if day.month != 12 or day.day > 10 { return 8 }
  if square == machakos or day.day == 5 { -9999 } else { 0 }
}

fn satellite_reply(squares: Str, days: [Date]) -> Text {
  members = squares.split(',').map(square => {
    "\"{square}\": [{days.map(day => reading(day, satellite_mm(square, day))).join(",")}]"
  })

  "\{\"squares\": \{{members.join(",")}\}\}"
}

fn gauge_reply(gauge: Str, days: [Date], kitui_final_mm: Int?) -> Text {
  var sent = List<Text>()
  for day in days {
    if gauge == "kitui" and kitui_final_mm is some(mm) { sent.push(reading(day, mm)) }
    sent.push(if gauge == "kitui" { reading(day, 0, "preliminary") } else { reading(day, 5) })
  }

  "\{\"readings\": [{sent.join(",")}]\}"
}

Services is Peers {
  fn respond(edit self, request: PeerRequest) -> FakeResponse {
    [subject, first, last] = request.query.values() else return FakeResponse { status: 400 }
    @asked.push("{subject} {first} {last}")
    days = date(first).through(date(last))
    match (request.peer[..], request.route.join(" "), request.query.keys().join(" ")) {
      ("satellite", "GET rainfall", "squares from to") => FakeResponse {
        body: satellite_reply(subject, days),
      }
      ("gauges", "GET readings", "gauge from to") => FakeResponse {
        body: gauge_reply(subject, days, @kitui_final_mm),
      }
      else => FakeResponse { status: 404 }
    }
  }
}

with Peers = Services {}

// ## Running the tool

const example_plots: Str = embed "../example/plots.csv"
const command = "plots.csv --definitions rules.json --out report --through 2026-12-31"

fn with_services(story: fn()) {
  variables: [Str] = [
    "SATELLITE_URL={peer_address("satellite")}",
    "GAUGE_URL={peer_address("gauges")}",
  ]
  scenarios.run(
    main,
    autostart: false,
    settings: variables,
    files: [("plots.csv", example_plots), ("rules.json", definitions_json)],
    story,
  )
}

test "a day ends at midnight in Kenya" {
  midnight = date("2026-12-10").start_of_day() + 21h
  expect last_day(none, midnight - 1s) == date("2026-12-09")
  expect last_day(none, midnight) == date("2026-12-10")
}

fn rows_of(file: Str) -> List<Text> {
  text = read_file(file) else panic("the file wasn't saved")
  csv.rows(text, ',').map(row => row.join("|"))
}

// ## Random seasons, against a model

// Like real services, these send only the dates that they're asked for.
shared type ModelServices { sent: List<model.Sent> = [], down: List<Text> = [] }

ModelServices is Peers {
  fn respond(edit self, request: PeerRequest) -> FakeResponse {
    [subject, first, last] = request.query.values() else return FakeResponse { status: 400 }
    if @down.has(request.peer) or @down.has(subject) { return FakeResponse { status: 503 } }
    asked = @sent.filter(one => date(first) <= date_of(one.day) <= date(last))
    if request.peer == "gauges" {
      return FakeResponse { body: "\{\"readings\": {readings_from(subject, asked)}\}" }
    }

    members = subject.split(',').map(square => "\"{square}\": {readings_from(square, asked)}")
    FakeResponse { body: "\{\"squares\": \{{members.join(",")}\}\}" }
  }
}

fn readings_from(source: Str, sent: [model.Sent]) -> Text {
  own = sent.filter(one => one.source == source)
  "[{own.map(one => reading(date_of(one.day), one.mm, one.status)).join(",")}]"
}

fn cells_of(file: Str) -> List<List<Text>> {
  rows_of(file)[1..].map(row => row.split('|').map(cell => copy cell))
}

// Nothing in a farm's rows may be false of something that may really have happened to it.
fn expect_true_of(outcome: Outcome, listed: [Text], days: [List<Text>]) {
  [_, verdict, reason, _, _, _, started, runs, ..] = listed else panic("a cell is missing")
  expect verdict == "uncertain" or verdict == outcome.verdict
  if reason == "the rains failed" { expect outcome.rains_start is none }

  dates = started.replace(",", "").words().filter_map(word => Date.parse(word))
  match outcome.rains_start {
    some(day) => expect dates[0] <= date_of(day) <= dates[dates.size - 1]
    none => expect started == "failed" or started.ends_with("if at all")
  }

  if not outcome.flowering.is_empty() {
    range = runs.words().filter_map(word => word.to_int())
    expect range[0] <= outcome.longest_dry_run <= range[range.size - 1]
    if reason.cut(' ').0.to_int() is some(length) { expect length == outcome.longest_dry_run }
    if reason.starts_with("at least") { expect reason.starts_with("at least {range[0]} dry") }
  }

  for row in days {
    is_flowering = outcome.flowering.any(day => "{date_of(day)}" == row[1])
    expect row[6] == "perhaps flowering" or row[6] == if is_flowering { "flowering" } else { "" }
  }
}

fn write_inputs(world: World) {
  write_file("rules.json", model.definitions_json)
  rows = world.farms.map(farm => farm.csv_row())
  write_file("plots.csv", "{plots_header},preferred_gauge\n{rows.join("\n")}")
}

fn command_through(day: Int) -> Text { command.replace("2026-12-31", "{date_of(day)}") }

fn expect_agrees(
  world: World,
  farm: Farm,
  listed: [Text],
  days: [List<Text>],
  edit rng: random.Rng,
) {
  expect days.map(row => row[1..6].join("|"))
    == world.days_listed(farm).map(day => "{date_of(day)}|{world.seen(farm, day).cells}")
  counts = [
    days.count(row => row[3].is_empty()),
    days.count(row => row[4].starts_with("gauge")),
    days.count(row => row[5] == "preliminary"),
  ]
  expect listed[8..] == counts.map(count => "{count}")

  outcomes = world.outcomes(farm, trust_preliminary: true, edit rng)
  for outcome in outcomes { expect_true_of(outcome, listed, days) }

  // Beans count from planting, so their verdict is definite if drought and storms agree on it.
  [_, verdict, _, rests_on_preliminary, crop, ..] = listed else panic("a cell is missing")
  if crop == "beans" {
    expect (verdict == "uncertain") == (outcomes[0].verdict != outcomes[1].verdict)
  }

  if verdict != "uncertain" and rests_on_preliminary == "no" {
    expect world.outcomes(farm, trust_preliminary: false, edit rng)
      .all(one => one.verdict == verdict)
  }
}

test "a random season's report agrees with the model" (seed: u64) with Peers = ModelServices {} {
  set_time_limit(120s)
  var rng = random.new(seed)
  world = World(edit rng)
  Peers.sent = world.sent
  Peers.down = world.down
  with_services(() => {
    write_inputs(world)
    run = run_command(command_through(world.through))
    listed = cells_of("report/plots.csv")
    days = cells_of("report/days.csv")
    expect run.exit_code == if days.any(row => row[2] == "not fetched") { 1 } else { 0 }

    var in_file_order = List<List<Text>>()
    for farm in world.farms {
      [own] = listed.filter(row => row[0] == farm.id) else panic("a plot isn't listed once")
      expect_agrees(world, farm, own, days.filter(row => row[0] == farm.id), edit rng)
      in_file_order.push(own)
    }

    var grouped = List<List<Text>>(), printed = "Rainfall through {date_of(world.through)}\n"
    for verdict in ["affected", "uncertain", "unaffected"] {
      group = in_file_order.filter(row => row[1] == verdict)
      printed.add("\n{group.size} {verdict}\n")
      for row in group {
        mark = if row[3] == "yes" { " (on preliminary readings)" } else { "" }
        printed.add("  {row[0]} ({row[4]}): {row[2]}{mark}\n")
      }

      grouped.extend(group)
    }

    expect listed == grouped and run.stdout == printed
  })
}

// Returns a world that's seen before or in its season, and a number of days to warn of.
fn world_in_season(seed: u64) -> (World, Size) {
  var rng = random.new(seed)
  var world = World(edit rng)
  world.through = rng.below(12) - 2
  (world, 1 + rng.below(8))
}

fn date_cell(day: Int?) -> Text {
  if day is some(own) { "{date_of(own)}" } else { "" }
}

// Leaves out the reason, which the next test checks.
fn model_row(farm: Farm, warned: Warned) -> Text {
  mark = if warned.is_marked { "yes" } else { "no" }
  stages = if warned.possible is none { "" } else { "flowering" }
  "{farm.id}|{date_cell(warned.due)}|{mark}|{date_cell(warned.possible)}|{stages}|{warned.dry_days_now}"
}

test "a random season's warnings agree with the model" (seed: u64) with Peers = ModelServices {} {
  set_time_limit(120s)
  (world, days) = world_in_season(seed)
  Peers.sent = world.sent
  Peers.down = world.down
  with_services(() => {
    write_inputs(world)
    _ = run_command("{command_through(world.through)} --warn {days}")
    uncertain = cells_of("report/plots.csv").filter(row => row[1] == "uncertain").map(row => row[0])

    var expected = List<Text>()
    for day in world.through + 1..=world.through + days {
      var only_possible = List<Text>()
      for farm in world.farms.filter(one => uncertain.has(one.id)) {
        warned = world.warned(farm, days)
        if [warned.due, warned.possible].filter_map(own => own).min() != some(day) { continue }
        edit rows = if warned.due == some(day) { expected } else { only_possible }
        rows.push(model_row(farm, warned))
      }

      expected.append(only_possible)
    }

    saved = cells_of("report/warnings.csv")
    expect saved.map(row => "{row[0]}|{row[2]}|{row[4..].join("|")}") == expected
  })
}

test "with no rain, later runs call a plot affected on its due date, as it was warned" (seed: u64)
    with Peers = ModelServices {} {
  set_time_limit(120s)
  (world, days) = world_in_season(seed)
  Peers.sent = world.sent_without_rain()
  Peers.down = world.down.filter(service => service != "satellite")
  with_services(() => {
    write_inputs(world)
    _ = run_command("{command_through(world.through)} --warn {days}")
    var affected =
      cells_of("report/plots.csv").filter(row => row[1] == "affected").map(row => row[0])
    for day in world.through + 1..=world.through + days {
      _ = run_command(command_through(day).replace("report", "day{day}"))
      newly = cells_of("day{day}/plots.csv")
        .filter(row => row[1] == "affected" and not affected.has(row[0]))
      due = cells_of("report/warnings.csv").filter(row => row[2] == "{date_of(day)}")
      expect due.map(row => "{row[0]}|{row[3]}|{row[4]}").sorted()
        == newly.map(row => "{row[0]}|{row[2]}|{row[3]}").sorted()
      affected.append(newly.map(row => row[0]))
    }
  })
}

// Returns a farm's rows from all three sheets.
fn rows_about(farm: Farm, folder: Str) -> List<Text> {
  ["plots", "days", "warnings"]
    .flat_map(sheet => rows_of("{folder}/{sheet}.csv"))
    .filter(row => row.starts_with("{farm.id}|"))
}

test "in a random season, a plot's rows depend on no choice of gauge but its own" (seed: u64)
    with Peers = ModelServices {} {
  set_time_limit(120s)
  (world, days) = world_in_season(seed)
  Peers.sent = world.sent
  Peers.down = world.down
  warn = "{command_through(world.through)} --warn {days}"
  with_services(() => {
    write_inputs(world)
    _ = run_command(warn)

    var only_first = copy world
    for edit farm in only_first.farms[1..] { farm.preferred_gauge = "" }
    write_inputs(only_first)
    _ = run_command(warn.replace("report", "only_first"))
    expect rows_about(world.farms[0], "only_first") == rows_about(world.farms[0], "report")

    rows = world.farms.map(farm => copy farm.csv_row().cut_last(',').0)
    write_file("plots.csv", "{plots_header}\n{rows.join("\n")}")
    _ = run_command(warn.replace("report", "no_column"))
    for farm in world.farms.filter(one => one.preferred_gauge.is_empty()) {
      expect rows_about(farm, "no_column") == rows_about(farm, "report")
    }
  })
}

test "a verdict that a final reading then overturns was marked" with Peers = ModelServices {} {
  (amounts, reason) = each(
    ([-9999, -9999], "the rains failed (on preliminary readings)"),
    ([12, 13], "may have had a dry spell in flowering"),
  )
  for day in 0..12 {
    Peers.sent.push(model.Sent { source: "middle", day, status: "final", mm: 0 })
    for mm in amounts {
      Peers.sent.push(model.Sent { source: "0.025:37.025", day, status: "preliminary", mm })
    }
  }

  with_services(() => {
    write_file("rules.json", model.definitions_json)
    write_file("plots.csv", "{plots_header}\na,0.01,37.01,maize,{date_of(0)},yes")
    expect run_command(command).stdout.contains("{reason}\n")

    for day in 0..12 {
      Peers.sent.push(model.Sent { source: "0.025:37.025", day, status: "final", mm: 13 })
    }

    expect run_command(command.replace("report", "later")).stdout.contains("1 unaffected")
  })
}
