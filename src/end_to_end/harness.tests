// Runs the real main on a simulated machine, for the other tests in this folder. Each of them
// begins on 2027-03-01 at 09:00 UTC.
import csv
import json
import server/scenarios { CommandResult, peer_address, read_file, run_command, write_file }
import ../definitions { Definitions }
import ../main
import ../samples { definitions_json, plots_header }

// ## The machine

const example_plots: Str = embed "../../example/plots.csv"

// The machine starts with the example's plots and definitions.
pub fn with_variables(variables: [Str], story: fn()) {
  scenarios.run(
    main.main,
    autostart: false,
    settings: variables,
    files: [("plots.csv", example_plots), ("rules.json", definitions_json)],
    story,
  )
}

pub fn with_services(story: fn()) {
  with_variables(
    ["SATELLITE_URL={peer_address("satellite")}", "GAUGE_URL={peer_address("gauges")}"],
    story,
  )
}

// ## The inputs

pub fn write_rules(rules: Definitions) { write_file("rules.json", json.encode(rules)) }

pub fn write_plots(rows: [Text], header: Str = plots_header) {
  write_file("plots.csv", "{header}\n{rows.join("\n")}\n")
}

// Returns the row for a plot in Machakos. By default, it flowers from 3 to 23 November.
pub fn plot(
  id: Str = "A",
  crop: Str = "beans",
  planted: Str = "2026-10-05",
  use_gauges: Str = "yes",
) -> Text {
  "{id},-1.57,37.24,{crop},{planted},{use_gauges}"
}

// ## Running the command

pub fn rainfall(
  through: Str = "2026-12-31",
  out: Str = "report",
  warn: Int? = none,
) -> CommandResult {
  var line = "plots.csv --definitions rules.json --out {out} --through {through}"
  if warn is some(days) { line.add(" --warn {days}") }
  run_command(line)
}

pub fn refusal(message: Str) -> CommandResult {
  CommandResult { exit_code: 2, stderr: "rainfall: {message}\n" }
}

// ## The saved sheets

// Returns the cells of each row below the header.
pub fn cells_of(file: Str) -> List<List<Text>> {
  text = read_file(file) else panic("the file wasn't saved")
  copy csv.rows(text, ',')[1..]
}

// Returns each row below the header, with a | between its cells.
pub fn rows_of(file: Str) -> List<Text> { cells_of(file).map(cells => cells.join("|")) }

pub fn expect_same_plots_and_days(folder: Str, other: Str) {
  for file in ["plots.csv", "days.csv"] {
    text = read_file("{folder}/{file}") else panic("the file wasn't saved")
    expect read_file("{other}/{file}") == some(text)
  }
}
