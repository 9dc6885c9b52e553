// These tests run the real main against fake services. Each begins on 2027-03-01 at 09:00 UTC.
import csv
import random
import tasks
import server/scenarios {
  CommandResult, FakeResponse, PeerRequest, Peers, peer_address, read_file, run_command, set_peer,
  write_file,
}
import ./model { Farm, Outcome, Warned, World, date_of }
import ./samples {
  date, definitions_json, katumani, plots_header, rules_with_gauges, rules_without_gauges, site,
  valley,
}

with scenarios

// ## The fake services
// The rains come on 15 October, except in Makueni. From 1 to 10 December, Kitui is dry and the
// satellite misses Machakos. It also misses Kitui on the 5th.

const machakos = "-1.575:37.225"
const kitui = "-1.375:38.025"
const makueni = "-2.275:37.825"

// Kitui's gauge has a preliminary 0 for every day, and `kitui_final_mm` once that's set.
shared type Services { asked: List<Text> = [], kitui_final_mm: Int? = none }

fn reading(day: Date, mm: Int, status: Str = "final") -> Text {
  "\{\"date\": \"{day}\", \"mm\": {mm}, \"status\": \"{status}\"\}"
}

fn satellite_mm(square: Str, day: Date) -> Int {
  if square == makueni or day < date("2026-10-15") { return 0 }
  if day.month != 12 or day.day > 10 { return 8 }
  if square == machakos or day.day == 5 { -9999 } else { 0 }
}

fn satellite_reply(squares: Str, days: [Date]) -> Text {
  members = squares.split(',').map(square => {
    "\"{square}\": [{days.map(day => reading(day, satellite_mm(square, day))).join(",")}]"
  })

  "\{\"squares\": \{{members.join(",")}\}\}"
}

fn gauge_reply(gauge: Str, days: [Date], kitui_final_mm: Int?) -> Text {
  var sent = List<Text>()
  for day in days {
    if gauge == "kitui" and kitui_final_mm is some(mm) { sent.push(reading(day, mm)) }
    sent.push(if gauge == "kitui" { reading(day, 0, "preliminary") } else { reading(day, 5) })
  }

  "\{\"readings\": [{sent.join(",")}]\}"
}

Services is Peers {
  fn respond(edit self, request: PeerRequest) -> FakeResponse {
    [subject, first, last] = request.query.values() else return FakeResponse { status: 400 }
    @asked.push("{subject} {first} {last}")
    days = date(first).through(date(last))
    match (request.peer[..], request.route.join(" "), request.query.keys().join(" ")) {
      ("satellite", "GET rainfall", "squares from to") => FakeResponse {
        body: satellite_reply(subject, days),
      }
      ("gauges", "GET readings", "gauge from to") => FakeResponse {
        body: gauge_reply(subject, days, @kitui_final_mm),
      }
      else => FakeResponse { status: 404 }
    }
  }
}

with Peers = Services {}

// ## Running the tool

const example_plots: Str = embed "../example/plots.csv"
const command = "plots.csv --definitions rules.json --out report --through 2026-12-31"

fn with_services(story: fn()) {
  variables: [Str] = [
    "SATELLITE_URL={peer_address("satellite")}",
    "GAUGE_URL={peer_address("gauges")}",
  ]
  scenarios.run(
    main,
    autostart: false,
    settings: variables,
    files: [("plots.csv", example_plots), ("rules.json", definitions_json)],
    story,
  )
}

// ## Tests

fn refusal(message: Str) -> CommandResult {
  CommandResult { exit_code: 2, stderr: "rainfall: {message}\n" }
}

test "a plot's id can't add a line to the list, or a formula to a sheet" {
  with_services(() => {
    write_file("plots.csv", "{plots_header}\n\"=a\n  b\",-2.28,37.82,maize,2026-10-10,yes")
    expect run_command(command) == refusal("in the plots, a cell has a line break, on line 2")

    // A terminal also moves down a line for a vertical tab.
    write_file("plots.csv", "{plots_header}\n\"=a\u{b}  b\",-2.28,37.82,maize,2026-10-10,yes")
    printed = run_command(command).stdout.replace("\u{b}", "\n")
    expect printed.lines().count(line => line.starts_with("  ")) == 1
    expect rows_of("report/plots.csv").size == 2
    for file in ["report/plots.csv", "report/days.csv"] {
      expect rows_of(file)[1..].all(row => row.starts_with("'=a\u{b}  b|"))
    }
  })
}

test "a day ends at midnight in Kenya" {
  midnight = date("2026-12-10").start_of_day() + 21h
  expect last_day(none, midnight - 1s) == date("2026-12-09")
  expect last_day(none, midnight) == date("2026-12-10")
}

fn rows_of(file: Str) -> List<Text> {
  text = read_file(file) else panic("the file wasn't saved")
  csv.rows(text, ',').map(row => row.join("|"))
}

// ## Warnings
// Plot A is planted on 5 October, so as beans it flowers from 3 to 23 November.

// The satellite has 0 mm from `dry.0` to `dry.1`, and otherwise 8, but sends `odd_readings` for
// 11 November if they're set. The gauges have 0 for that day.
shared type DryServices { dry: (Text, Text) = ("11-10", "11-13"), odd_readings: List<Text>? = none }

const odd_day = "2026-11-11"

DryServices is Peers {
  fn respond(edit self, request: PeerRequest) -> FakeResponse {
    [subject, first, last] = request.query.values() else return FakeResponse { status: 400 }
    if request.peer == "gauges" {
      return FakeResponse { body: "\{\"readings\": [{reading(date(odd_day), 0)}]\}" }
    }

    var sent = List<Text>()
    for day in date(first).through(date(last)) {
      if day == date(odd_day) and @odd_readings is some(own) {
        sent.extend(own)
      } else {
        is_dry = date("2026-{@dry.0}") <= day <= date("2026-{@dry.1}")
        sent.push(reading(day, if is_dry { 0 } else { 8 }))
      }
    }

    FakeResponse { body: "\{\"squares\": \{\"{subject}\": [{sent.join(",")}]\}\}" }
  }
}

const beans_a = "A,-1.57,37.24,beans,2026-10-05,no"
const beans_b = "B,-1.57,37.24,beans,2026-10-13,no"
const maize_a = "A,-1.57,37.24,maize,2026-10-05,no"
const seven_dry = "at least 7 dry days in a row in flowering"

fn run_warning(rows: Str, through: Str, days: Int) -> CommandResult {
  write_file("plots.csv", "{plots_header}\n{rows}")
  run_command("{command.replace("12-31", through)} --warn {days}")
}

fn has_warning_rows(rows: [Text]) -> Bool {
  header = "plot,crop,due,reason,rests_on_preliminary,possible,stages,dry_days_now"
  read_file("report/warnings.csv")
    == some("\u{feff}{header}\r\n{rows.map(row => "{row}\r\n").join("")}")
}

// Runs one plot that's warned of, and checks its line and its row.
fn expect_warning(plot: Str, through: Str, days: Int, line: Str, row: Str, exit_code: Int = 0) {
  run = run_warning(plot, through, days)
  last = date("2026-{through}").plus_days(days) else panic("the day is in the calendar")
  expect run.exit_code == exit_code
  expect run.stdout.contains("0 affected\n\n1 warning through {last}\n  {line}\n\n1 uncertain\n")
  expect has_warning_rows([row])
}

test "warnings are listed by date, before the uncertain plots" with Peers = DryServices {} {
  printed = """
    Rainfall through 2026-11-13

    0 affected

    2 warnings through 2026-11-17
      A (beans): affected on 2026-11-16 if no rain falls: {seven_dry}
      B (beans): affected on 2026-11-17 if no rain falls: {seven_dry}

    2 uncertain
      B (beans): no dry spell so far, but too early to say
      A (beans): no dry spell so far, but too early to say

    0 unaffected

    """
  with_services(() => {
    expect run_warning("{beans_b}\n{beans_a}", "11-13", 4) == CommandResult { stdout: printed }
    expect has_warning_rows([
      "A,beans,2026-11-16,{seven_dry},no,2026-11-16,flowering,4",
      "B,beans,2026-11-17,{seven_dry},no,2026-11-17,flowering,4",
    ])
  })
}

test "a date after the window gives no warning" with Peers = DryServices {} {
  with_services(() => {
    run = run_warning("{beans_b}\n{beans_a}", "11-13", 2)
    expect run.exit_code == 0 and has_warning_rows([])
    expect run.stdout.contains("0 affected\n\n0 warnings through 2026-11-15\n\n2 uncertain\n")
  })
}

test "a warning is marked if the verdict would be" with Peers = DryServices {} {
  Peers.odd_readings = []
  with_services(
    () => expect_warning(
      beans_a.replace("no", "yes"),
      "11-13",
      3,
      "A (beans): affected on 2026-11-16 if no rain falls: {seven_dry} (on preliminary readings)",
      "A,beans,2026-11-16,{seven_dry},yes,2026-11-16,flowering,4",
    )
  )
}

test "dry days before a stage don't bring a warning's date forward" with Peers = DryServices {} {
  Peers.dry = ("10-25", "11-04")
  with_services(
    () => expect_warning(
      beans_a,
      "11-04",
      5,
      "A (beans): affected on 2026-11-09 if no rain falls: {seven_dry}",
      "A,beans,2026-11-09,{seven_dry},no,2026-11-09,flowering,11",
    )
  )
}

test "rains that are about to fail get a warning" with Peers = DryServices {} {
  Peers.dry = ("10-01", "11-17")
  with_services(
    () => expect_warning(
      maize_a,
      "11-17",
      3,
      "A (maize): affected on 2026-11-20 if no rain falls: the rains failed",
      "A,maize,2026-11-20,the rains failed,no,,,48",
    )
  )
}

const final_null: List<Text> = [`{"date": "2026-11-11", "mm": null, "status": "final"}`]

test "a gap can hide a dry spell that ends before the due date" with Peers = DryServices {} {
  Peers.odd_readings = final_null
  possible = "A (beans): may complete a dry spell in flowering on 2026-11-16"
  (days, line, row) = each(
    (3, possible, "A,beans,,,no,2026-11-16,flowering,2 to 4"),
    (
      5,
      "{possible}; affected on 2026-11-18 if no rain falls: {seven_dry}",
      "A,beans,2026-11-18,{seven_dry},no,2026-11-16,flowering,2 to 4",
    ),
  )
  with_services(() => expect_warning(beans_a, "11-13", days, line, row))
}

test "nothing is due if the dry days would make a false start" with Peers = DryServices {} {
  Peers.dry = ("10-11", "10-17")
  line = "A (maize): may complete a dry spell in emergence on 2026-10-20"
  row = "A,maize,,,no,2026-10-20,emergence,7"
  with_services(() => expect_warning(maize_a, "10-17", 3, line, row))
}

test "with the satellite down, a dry spell is possible at once" with Peers = DryServices {} {
  line = "A (beans): may complete a dry spell in flowering on 2026-11-14"
  with_services(() => {
    set_peer("satellite", :status(503))
    expect_warning(
      beans_a,
      "11-13",
      3,
      line,
      "A,beans,,,no,2026-11-14,flowering,0 to 44",
      exit_code: 1,
    )
  })
}

test "on one date, due plots come first, and then the file's order holds"
    with Peers = DryServices {} {
  Peers.odd_readings = final_null
  plots = [("z", "no"), ("y", "yes"), ("x", "no"), ("w", "yes")].map(
    ((id, use_gauges)) => "{id},-1.57,37.24,beans,2026-10-05,{use_gauges}"
  )
  with_services(() => {
    lines = run_warning(plots.join("\n"), "11-13", each(3, 5)).stdout.lines()
    expect lines[4].starts_with("4 warnings")
    expect lines[5..9].map(line => line.trim().first_bytes(1)).join("") == "ywzx"
  })
}

test "a warning names every stage that its possible date could end a spell in"
    with Peers = DryServices {} {
  stages = [("podding", 36, 7), ("filling", 38, 7), ("budding", 30, 7), ("setting", 30, 8)].map(
    ((name, first, dry)) => {
      "\{\"name\": \"{name}\", \"first_day\": {first}, \"last_day\": 50, \"dry_spell_days\": {dry}\}"
    }
  )
  flowering = `{ "name": "flowering", "first_day": 30, "last_day": 50, "dry_spell_days": 7 }`
  Peers.odd_readings = final_null
  line = "A (beans): may complete a dry spell in podding or budding on 2026-11-16"
  with_services(() => {
    write_file("rules.json", definitions_json.replace(flowering, stages.join(",")))
    expect_warning(beans_a, "11-13", 3, line, "A,beans,,,no,2026-11-16,podding or budding,2 to 4")
  })
}

test "a plot can get a warning before its evidence begins" with Peers = DryServices {} {
  line = "A (maize): may complete a dry spell in emergence on 2026-10-14"
  row = "A,maize,,,no,2026-10-14,emergence,0"
  with_services(() => expect_warning(maize_a, each("09-14", "09-30"), 30, line, row))
}

test "a plot's id can't add a warning's line, or a formula to its sheet"
    with Peers = DryServices {} {
  id = each("=a\u{b}  b", "007")
  with_services(() => {
    printed = run_warning(beans_a.replace("A", id), "11-13", 3).stdout.replace("\u{b}", "\n")
    expect printed.lines().count(line => line.starts_with("  ")) == 2
    expect cells_of("report/warnings.csv").map(row => row[0]) == ["'{id}"]
  })
}

test "asking for warnings changes nothing else" {
  (peer, exit_code) = each(("", 0), ("gauges", 1))
  plain = command.replace("12-31", "12-06").replace("report", "plain")
  with_services(() => {
    if not peer.is_empty() { set_peer(peer, :status(503)) }
    without = run_command(plain)
    asked = replace(edit Peers.asked, [])
    run = run_command("{plain.replace("plain", "report")} --warn 30")
    expect run.exit_code == exit_code and without.exit_code == exit_code
    expect Peers.asked.sorted() == asked.sorted()

    var sections = run.stdout.split_text("\n\n").list()
    expect sections.remove(2).contains("if no rain falls")
    expect sections.join("\n\n") == without.stdout and read_file("plain/warnings.csv") is none
    for file in ["plots.csv", "days.csv"] {
      expect rows_of("report/{file}") == rows_of("plain/{file}")
    }
  })
}

test "whatever fails, the warnings are saved just when the other sheets are"
    with Peers = DryServices {} {
  set_time_limit(120s)
  with_services(() => {
    write_file("plots.csv", "{plots_header}\n{beans_a}")
    run = simulate(() => run_command("{command.replace("12-31", "11-13")} --warn 3"))
    if read_file("report/plots.csv") is none {
      expect run.exit_code > 1 and read_file("report/warnings.csv") is none
    } else if rows_of("report/days.csv")[1].contains("not fetched") {
      expect has_warning_rows(["A,beans,,,no,2026-11-14,flowering,0 to 44"])
    } else {
      expect has_warning_rows(["A,beans,2026-11-16,{seven_dry},no,2026-11-16,flowering,4"])
    }
  })
}

// ## Ids in the sheets

// Runs a plot for each id, and expects its rows in all three sheets to begin with its `written`.
fn expect_written(ids: [Text], written: [Text]) {
  rows = ids.map(id => beans_a.replace("A", "\"{id}\""))
  run = run_warning(rows.join("\n"), "11-01", 30)
  expect run.exit_code == 0
  for sheet in ["plots", "days", "warnings"] {
    var firsts = cells_of("report/{sheet}.csv").map(row => row[0])
    firsts.dedup()
    expect firsts == written
  }

  for id in ids { expect run.stdout.count("\n  {id} (beans): ") == 2 }
}

test "an id that looks like a date gets a ' in the sheets, and not in the printed list"
    with Peers = DryServices {} {
  marked: List<Text> = [
    "MAR-14", "MAR14", "SEP2", "14-MAR", "mar 14", "SEPT-2", "2-SEP-26", "March/2026", "007", "1-2",
    "TRUE",
  ]
  bare: List<Text> = ["MKS-001", "MARSABIT-14", "MKS-MAR-14", "MAR", "12"]
  with_services(() => expect_written(marked + bare, marked.map(id => "'{id}") + bare))
}

const month_words = "january jan february feb march mar april apr may june jun july jul august aug"
  + " september sept sep october oct november nov december dec"

// A # stands for a month, and a _ for a join.
table IdShape   | text: Str  | is_date: Bool {
  day_first     | "7_#"      | true
  day_last      | "#_14"     | true
  whole_date    | "2_#_2026" | true
  formula       | "=#_0"     | true
  no_digit      | "#_."      | false
  longer_word   | "#x_14"    | false
  accented_word | "14_é#"    | false
  two_words     | "MKS-#_14" | false
  two_months    | "#-1_#"    | false
}

table IdJoin | text: Str {
  nothing    | ""
  hyphen     | "-"
  slash      | "/"
  space      | " "
  comma      | ", "
  no_break   | "\u{a0}"
}

test "any month beside a number gets one ', and other ids get none for it" (
  shape: IdShape,
  join: IdJoin,
  capitals: [Bool; 9],
) with Peers = DryServices {} {
  set_time_limit(120s)
  ids = month_words.words().map(word => {
    var month = ""
    for at, letter in word.bytes {
      month.push_char(Char(if capitals[at] { letter.upper_ascii() } else { letter }))
    }

    shape.text.replace("_", join.text).replace("#", month)
  })

  with_services(() => expect_written(ids, ids.map(id => if shape.is_date { "'{id}" } else { id })))
}

// ## Random seasons, against a model

// Like real services, these send only the dates that they're asked for.
shared type ModelServices { sent: List<model.Sent> = [], down: List<Text> = [] }

ModelServices is Peers {
  fn respond(edit self, request: PeerRequest) -> FakeResponse {
    [subject, first, last] = request.query.values() else return FakeResponse { status: 400 }
    if @down.has(request.peer) or @down.has(subject) { return FakeResponse { status: 503 } }
    asked = @sent.filter(one => date(first) <= date_of(one.day) <= date(last))
    if request.peer == "gauges" {
      return FakeResponse { body: "\{\"readings\": {readings_from(subject, asked)}\}" }
    }

    members = subject.split(',').map(square => "\"{square}\": {readings_from(square, asked)}")
    FakeResponse { body: "\{\"squares\": \{{members.join(",")}\}\}" }
  }
}

fn readings_from(source: Str, sent: [model.Sent]) -> Text {
  own = sent.filter(one => one.source == source)
  "[{own.map(one => reading(date_of(one.day), one.mm, one.status)).join(",")}]"
}

fn cells_of(file: Str) -> List<List<Text>> {
  rows_of(file)[1..].map(row => row.split('|').map(cell => copy cell))
}

// Nothing in a farm's rows may be false of something that may really have happened to it.
fn expect_true_of(outcome: Outcome, listed: [Text], days: [List<Text>]) {
  [_, verdict, reason, _, _, _, started, runs, ..] = listed else panic("a cell is missing")
  expect verdict == "uncertain" or verdict == outcome.verdict
  if reason == "the rains failed" { expect outcome.rains_start is none }

  dates = started.replace(",", "").words().filter_map(word => Date.parse(word))
  match outcome.rains_start {
    some(day) => expect dates[0] <= date_of(day) <= dates[dates.size - 1]
    none => expect started == "failed" or started.ends_with("if at all")
  }

  if not outcome.flowering.is_empty() {
    range = runs.words().filter_map(word => word.to_int())
    expect range[0] <= outcome.longest_dry_run <= range[range.size - 1]
    if reason.cut(' ').0.to_int() is some(length) { expect length == outcome.longest_dry_run }
    if reason.starts_with("at least") { expect reason.starts_with("at least {range[0]} dry") }
  }

  for row in days {
    is_flowering = outcome.flowering.any(day => "{date_of(day)}" == row[1])
    expect row[6] == "perhaps flowering" or row[6] == if is_flowering { "flowering" } else { "" }
  }
}

fn write_inputs(world: World) {
  write_file("rules.json", model.definitions_json)
  rows = world.farms.map(farm => farm.csv_row())
  write_file("plots.csv", "{plots_header},preferred_gauge\n{rows.join("\n")}")
}

fn command_through(day: Int) -> Text { command.replace("2026-12-31", "{date_of(day)}") }

fn expect_agrees(
  world: World,
  farm: Farm,
  listed: [Text],
  days: [List<Text>],
  edit rng: random.Rng,
) {
  expect days.map(row => row[1..6].join("|"))
    == world.days_listed(farm).map(day => "{date_of(day)}|{world.seen(farm, day).cells}")
  counts = [
    days.count(row => row[3].is_empty()),
    days.count(row => row[4].starts_with("gauge")),
    days.count(row => row[5] == "preliminary"),
  ]
  expect listed[8..] == counts.map(count => "{count}")

  outcomes = world.outcomes(farm, trust_preliminary: true, edit rng)
  for outcome in outcomes { expect_true_of(outcome, listed, days) }

  // Beans count from planting, so their verdict is definite if drought and storms agree on it.
  [_, verdict, _, rests_on_preliminary, crop, ..] = listed else panic("a cell is missing")
  if crop == "beans" {
    expect (verdict == "uncertain") == (outcomes[0].verdict != outcomes[1].verdict)
  }

  if verdict != "uncertain" and rests_on_preliminary == "no" {
    expect world.outcomes(farm, trust_preliminary: false, edit rng)
      .all(one => one.verdict == verdict)
  }
}

test "a random season's report agrees with the model" (seed: u64) with Peers = ModelServices {} {
  set_time_limit(120s)
  var rng = random.new(seed)
  world = World(edit rng)
  Peers.sent = world.sent
  Peers.down = world.down
  with_services(() => {
    write_inputs(world)
    run = run_command(command_through(world.through))
    listed = cells_of("report/plots.csv")
    days = cells_of("report/days.csv")
    expect run.exit_code == if days.any(row => row[2] == "not fetched") { 1 } else { 0 }

    var in_file_order = List<List<Text>>()
    for farm in world.farms {
      [own] = listed.filter(row => row[0] == farm.id) else panic("a plot isn't listed once")
      expect_agrees(world, farm, own, days.filter(row => row[0] == farm.id), edit rng)
      in_file_order.push(own)
    }

    var grouped = List<List<Text>>(), printed = "Rainfall through {date_of(world.through)}\n"
    for verdict in ["affected", "uncertain", "unaffected"] {
      group = in_file_order.filter(row => row[1] == verdict)
      printed.add("\n{group.size} {verdict}\n")
      for row in group {
        mark = if row[3] == "yes" { " (on preliminary readings)" } else { "" }
        printed.add("  {row[0]} ({row[4]}): {row[2]}{mark}\n")
      }

      grouped.extend(group)
    }

    expect listed == grouped and run.stdout == printed
  })
}

// Returns a world that's seen before or in its season, and a number of days to warn of.
fn world_in_season(seed: u64) -> (World, Size) {
  var rng = random.new(seed)
  var world = World(edit rng)
  world.through = rng.below(12) - 2
  (world, 1 + rng.below(8))
}

fn date_cell(day: Int?) -> Text {
  if day is some(own) { "{date_of(own)}" } else { "" }
}

// Leaves out the reason, which the next test checks.
fn model_row(farm: Farm, warned: Warned) -> Text {
  mark = if warned.is_marked { "yes" } else { "no" }
  stages = if warned.possible is none { "" } else { "flowering" }
  "{farm.id}|{date_cell(warned.due)}|{mark}|{date_cell(warned.possible)}|{stages}|{warned.dry_days_now}"
}

test "a random season's warnings agree with the model" (seed: u64) with Peers = ModelServices {} {
  set_time_limit(120s)
  (world, days) = world_in_season(seed)
  Peers.sent = world.sent
  Peers.down = world.down
  with_services(() => {
    write_inputs(world)
    _ = run_command("{command_through(world.through)} --warn {days}")
    uncertain = cells_of("report/plots.csv").filter(row => row[1] == "uncertain").map(row => row[0])

    var expected = List<Text>()
    for day in world.through + 1..=world.through + days {
      var only_possible = List<Text>()
      for farm in world.farms.filter(one => uncertain.has(one.id)) {
        warned = world.warned(farm, days)
        if [warned.due, warned.possible].filter_map(own => own).min() != some(day) { continue }
        edit rows = if warned.due == some(day) { expected } else { only_possible }
        rows.push(model_row(farm, warned))
      }

      expected.append(only_possible)
    }

    saved = cells_of("report/warnings.csv")
    expect saved.map(row => "{row[0]}|{row[2]}|{row[4..].join("|")}") == expected
  })
}

test "with no rain, later runs call a plot affected on its due date, as it was warned" (seed: u64)
    with Peers = ModelServices {} {
  set_time_limit(120s)
  (world, days) = world_in_season(seed)
  Peers.sent = world.sent_without_rain()
  Peers.down = world.down.filter(service => service != "satellite")
  with_services(() => {
    write_inputs(world)
    _ = run_command("{command_through(world.through)} --warn {days}")
    var affected =
      cells_of("report/plots.csv").filter(row => row[1] == "affected").map(row => row[0])
    for day in world.through + 1..=world.through + days {
      _ = run_command(command_through(day).replace("report", "day{day}"))
      newly = cells_of("day{day}/plots.csv")
        .filter(row => row[1] == "affected" and not affected.has(row[0]))
      due = cells_of("report/warnings.csv").filter(row => row[2] == "{date_of(day)}")
      expect due.map(row => "{row[0]}|{row[3]}|{row[4]}").sorted()
        == newly.map(row => "{row[0]}|{row[2]}|{row[3]}").sorted()
      affected.append(newly.map(row => row[0]))
    }
  })
}

// Returns a farm's rows from all three sheets.
fn rows_about(farm: Farm, folder: Str) -> List<Text> {
  ["plots", "days", "warnings"]
    .flat_map(sheet => rows_of("{folder}/{sheet}.csv"))
    .filter(row => row.starts_with("{farm.id}|"))
}

test "in a random season, a plot's rows depend on no choice of gauge but its own" (seed: u64)
    with Peers = ModelServices {} {
  set_time_limit(120s)
  (world, days) = world_in_season(seed)
  Peers.sent = world.sent
  Peers.down = world.down
  warn = "{command_through(world.through)} --warn {days}"
  with_services(() => {
    write_inputs(world)
    _ = run_command(warn)

    var only_first = copy world
    for edit farm in only_first.farms[1..] { farm.preferred_gauge = "" }
    write_inputs(only_first)
    _ = run_command(warn.replace("report", "only_first"))
    expect rows_about(world.farms[0], "only_first") == rows_about(world.farms[0], "report")

    rows = world.farms.map(farm => copy farm.csv_row().cut_last(',').0)
    write_file("plots.csv", "{plots_header}\n{rows.join("\n")}")
    _ = run_command(warn.replace("report", "no_column"))
    for farm in world.farms.filter(one => one.preferred_gauge.is_empty()) {
      expect rows_about(farm, "no_column") == rows_about(farm, "report")
    }
  })
}

test "a verdict that a final reading then overturns was marked" with Peers = ModelServices {} {
  (amounts, reason) = each(
    ([-9999, -9999], "the rains failed (on preliminary readings)"),
    ([12, 13], "may have had a dry spell in flowering"),
  )
  for day in 0..12 {
    Peers.sent.push(model.Sent { source: "middle", day, status: "final", mm: 0 })
    for mm in amounts {
      Peers.sent.push(model.Sent { source: "0.025:37.025", day, status: "preliminary", mm })
    }
  }

  with_services(() => {
    write_file("rules.json", model.definitions_json)
    write_file("plots.csv", "{plots_header}\na,0.01,37.01,maize,{date_of(0)},yes")
    expect run_command(command).stdout.contains("{reason}\n")

    for day in 0..12 {
      Peers.sent.push(model.Sent { source: "0.025:37.025", day, status: "final", mm: 13 })
    }

    expect run_command(command.replace("report", "later")).stdout.contains("1 unaffected")
  })
}
