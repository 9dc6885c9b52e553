// These tests run the real main against fake services. Each begins on 2027-03-01 at 09:00 UTC.
import server/scenarios {
  CommandResult, FakeResponse, PeerRequest, Peers, peer_address, run_command, set_peer, write_file,
}
import ./samples { date, definitions_json, plots_header }

with scenarios

// ## The fake services
// The rains come on 15 October, except in Makueni. From 1 to 10 December, Kitui is dry and the
// satellite misses Machakos. It also misses Kitui on the 5th.

const machakos = "-1.575:37.225"
const kitui = "-1.375:38.025"
const makueni = "-2.275:37.825"

// Kitui's gauge has a preliminary 0 for every day, and `kitui_final_mm` once that's set.
shared type Services { asked: List<Text> = [], kitui_final_mm: Int? = none }

fn reading(day: Date, mm: Int, status: Str = "final") -> Text {
  "\{\"date\": \"{day}\", \"mm\": {mm}, \"status\": \"{status}\"\}"
}

fn satellite_mm(square: Str, day: Date) -> Int {
  if square == makueni or day < date("2026-10-15") { return 0 }
  if day.month != 12 or day.day > 10 { return 8 }
  if square == machakos or day.day == 5 { -9999 } else { 0 }
}

fn satellite_reply(squares: Str, days: [Date]) -> Text {
  members = squares.split(',').map(square => {
    "\"{square}\": [{days.map(day => reading(day, satellite_mm(square, day))).join(",")}]"
  })

  "\{\"squares\": \{{members.join(",")}\}\}"
}

fn gauge_reply(gauge: Str, days: [Date], kitui_final_mm: Int?) -> Text {
  var sent = List<Text>()
  for day in days {
    if gauge == "kitui" and kitui_final_mm is some(mm) { sent.push(reading(day, mm)) }
    sent.push(if gauge == "kitui" { reading(day, 0, "preliminary") } else { reading(day, 5) })
  }

  "\{\"readings\": [{sent.join(",")}]\}"
}

Services is Peers {
  fn respond(edit self, request: PeerRequest) -> FakeResponse {
    [subject, first, last] = request.query.values() else return FakeResponse { status: 400 }
    @asked.push("{subject} {first} {last}")
    days = date(first).through(date(last))
    match (request.peer[..], request.route.join(" "), request.query.keys().join(" ")) {
      ("satellite", "GET rainfall", "squares from to") => FakeResponse {
        body: satellite_reply(subject, days),
      }
      ("gauges", "GET readings", "gauge from to") => FakeResponse {
        body: gauge_reply(subject, days, @kitui_final_mm),
      }
      else => FakeResponse { status: 404 }
    }
  }
}

with Peers = Services {}

// ## Running the tool

const example_plots: Str = embed "../example/plots.csv"
const command = "plots.csv --definitions rules.json --through 2026-12-31"

fn with_services(story: fn()) {
  variables: [Str] = [
    "SATELLITE_URL={peer_address("satellite")}",
    "GAUGE_URL={peer_address("gauges")}",
  ]
  scenarios.run(
    main,
    autostart: false,
    settings: variables,
    files: [("plots.csv", example_plots), ("rules.json", definitions_json)],
    story,
  )
}

const full_list = """
  Rainfall through 2026-12-31

  2 affected
    KTI-014 (maize): 10 dry days in a row in flowering (on preliminary readings)
    MKN-203 (maize): the rains failed

  1 uncertain
    MKS-002 (maize): may have had a dry spell in flowering

  2 unaffected
    MKS-001 (maize): no dry spell in any stage
    KTI-015 (beans): no dry spell in any stage

  """

// ## Tests

test "every plot is listed under its verdict, from one request for each source" {
  with_services(() => {
    expect run_command(command) == CommandResult { stdout: full_list }
    expect Peers.asked.sorted() == [
      "{makueni},{machakos},{kitui} 2026-10-01 2026-12-31",
      "katumani 2026-12-01 2026-12-10",
      "kitui 2026-12-05 2026-12-05",
    ]
  })
}

test "a final reading overturns a verdict that rested on a preliminary one" {
  with_services(() => {
    Peers.kitui_final_mm = 4
    expect run_command(command).stdout.contains("KTI-014 (maize): no dry spell in any stage\n")
  })
}

test "a dry spell is reported on the day that it becomes one" {
  (day, reason) = each(
    ("07", "no dry spell so far, but too early to say"),
    ("08", "at least 8 dry days in a row in flowering"),
  )
  with_services(() => {
    expect run_command(command.replace("31", day)).stdout.contains("KTI-014 (maize): {reason}")
  })
}

test "no gauge is asked unless the definitions permit it" {
  with_services(() => {
    write_file("rules.json", definitions_json.cut_text(",\n  \"gauges\"").0 + "\}")
    expect run_command(command).stdout.contains("3 uncertain") and Peers.asked.size == 1
  })
}

test "with the satellite down, every plot is uncertain and no gauge stands in" {
  with_services(() => {
    set_peer("satellite", :status(503))
    run = run_command(command)
    expect run.exit_code == 1 and run.stdout.contains("5 uncertain") and Peers.asked.is_empty()
    expect run.stderr.contains("readings for 5 plots couldn't be fetched")
  })
}

test "with the gauges down, the plots that don't need them keep their verdicts" {
  with_services(() => {
    set_peer("gauges", :status(503))
    run = run_command(command)
    expect run.exit_code == 1 and run.stderr.contains("no readings from gauge kitui")
    expect run.stdout.contains("1 affected\n  MKN-203")
      and run.stdout.contains("1 unaffected\n  KTI-015")
  })
}

fn refusal(message: Str) -> CommandResult {
  CommandResult { exit_code: 2, stderr: "rainfall: {message}\n" }
}

test "bad input is refused before anything is fetched" {
  with_services(() => {
    expect run_command("no{command}") == refusal(`"noplots.csv": no such file or folder`)
    expect run_command(command.replace("2026-12-31", "2027-03-01"))
      == refusal("--through can't be after yesterday, 2027-02-28")

    write_file("plots.csv", "{plots_header}\na,0,37,tea,2026-10-05,yes")
    expect run_command(command) == refusal(`in the plots, crop: "tea" isn't defined, on line 2`)

    write_file("rules.json", definitions_json.replace(`"wet_day_mm": 1`, `"wet_day_mm": 0`))
    expect run_command(command) == refusal(`in the definitions, "wet_day_mm": must be more than 0`)
    expect Peers.asked.is_empty()
  })
}

test "a day ends at midnight in Kenya" {
  midnight = date("2026-12-10").start_of_day() + 21h
  expect last_day(none, midnight - 1s) == date("2026-12-09")
  expect last_day(none, midnight) == date("2026-12-10")
}
