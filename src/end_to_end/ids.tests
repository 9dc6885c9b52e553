// Plots' ids that a terminal or a spreadsheet would take for something else.
import server/scenarios { Peers }
import ./harness { cells_of, plot, rainfall, refusal, rows_of, with_services, write_plots }
import ./weather { dry_between }

with scenarios
with Peers = dry_between("2026-11-10", "2026-11-13")

fn write_ids(ids: [Text]) {
  write_plots(ids.map(id => plot("\"{id}\"", use_gauges: "no")))
}

// ## Lines and formulas

// A terminal also moves down a line for a vertical tab.
fn plot_lines_shown(printed: Str) -> Size {
  printed.replace("\u{b}", "\n").lines().count(line => line.starts_with("  "))
}

test "a plot's id can't add a line to the list, or a formula to a sheet" {
  with_services(() => {
    write_ids(["=a\n  b"])
    expect rainfall() == refusal("in the plots, a cell has a line break, on line 2")

    write_ids(["=a\u{b}  b"])
    expect plot_lines_shown(rainfall().stdout) == 1
    expect rows_of("report/plots.csv").size == 1
    for file in ["report/plots.csv", "report/days.csv"] {
      expect rows_of(file).all(row => row.starts_with("'=a\u{b}  b|"))
    }
  })
}

test "a plot's id can't add a warning's line, or a formula to its sheet" {
  id = each("=a\u{b}  b", "007")
  with_services(() => {
    write_ids([id])
    expect plot_lines_shown(rainfall(through: "2026-11-13", warn: 3).stdout) == 2
    expect cells_of("report/warnings.csv").map(row => row[0]) == ["'{id}"]
  })
}

// ## Dates

// Runs a plot for each id, and expects its rows in all three sheets to begin with its `written`.
fn expect_written(ids: [Text], written: [Text]) {
  write_ids(ids)
  run = rainfall(through: "2026-11-01", warn: 30)
  expect run.exit_code == 0
  for sheet in ["plots", "days", "warnings"] {
    var firsts = cells_of("report/{sheet}.csv").map(row => row[0])
    firsts.dedup()
    expect firsts == written
  }

  for id in ids { expect run.stdout.count("\n  {id} (beans): ") == 2 }
}

test "an id that looks like a date gets a ' in the sheets, and not in the printed list" {
  marked: List<Text> = [
    "MAR-14", "MAR14", "SEP2", "14-MAR", "mar 14", "SEPT-2", "2-SEP-26", "March/2026", "007", "1-2",
    "TRUE",
  ]
  bare: List<Text> = ["MKS-001", "MARSABIT-14", "MKS-MAR-14", "MAR", "12"]
  with_services(() => expect_written(marked + bare, marked.map(id => "'{id}") + bare))
}

const month_words = "january jan february feb march mar april apr may june jun july jul august aug"
  + " september sept sep october oct november nov december dec"

// A # stands for a month, and a _ for a join.
table IdShape   | text: Str  | is_date: Bool {
  day_first     | "7_#"      | true
  day_last      | "#_14"     | true
  whole_date    | "2_#_2026" | true
  formula       | "=#_0"     | true
  no_digit      | "#_."      | false
  longer_word   | "#x_14"    | false
  accented_word | "14_é#"    | false
  two_words     | "MKS-#_14" | false
  two_months    | "#-1_#"    | false
}

table IdJoin | text: Str {
  nothing    | ""
  hyphen     | "-"
  slash      | "/"
  space      | " "
  comma      | ", "
  no_break   | "\u{a0}"
}

test "any month beside a number gets one ', and other ids get none for it" (
  shape: IdShape,
  join: IdJoin,
  capitals: [Bool; 9],
) {
  set_time_limit(120s)
  ids = month_words.words().map(word => {
    var month = ""
    for at, letter in word.bytes {
      month.push_char(Char(if capitals[at] { letter.upper_ascii() } else { letter }))
    }

    shape.text.replace("_", join.text).replace("#", month)
  })

  with_services(() => expect_written(ids, ids.map(id => if shape.is_date { "'{id}" } else { id })))
}
