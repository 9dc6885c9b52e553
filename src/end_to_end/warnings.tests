// The lines and the sheet that --warn adds.
import server/scenarios { CommandResult, Peers, read_file, set_peer }
import ../crops { Crop, Stage }
import ../samples { date, example_rules }
import ./fake_services { final }
import ./harness {
  expect_same_plots_and_days, plot, rainfall, rows_of, with_services, write_plots, write_rules,
}
import ./weather { dry_between, example_season, machakos }

with scenarios
with Peers = dry_between("2026-11-10", "2026-11-13")

// A flowers from 3 to 23 November, and B from the 11th.
const beans_a = plot("A", use_gauges: "no")
const beans_b = plot("B", planted: "2026-10-13", use_gauges: "no")
const maize_a = plot("A", crop: "maize", use_gauges: "no")

const seven_dry = "at least 7 dry days in a row in flowering"

fn has_warning_rows(rows: [Text]) -> Bool {
  header = "plot,crop,due,reason,rests_on_preliminary,possible,stages,dry_days_now"
  read_file("report/warnings.csv")
    == some("\u{feff}{header}\r\n{rows.map(row => "{row}\r\n").join("")}")
}

// Runs one plot that's warned of, and checks its line and its row.
fn expect_warning(
  only_plot: Str,
  through: Str,
  warn: Int,
  line: Str,
  row: Str,
  exit_code: Int = 0,
) {
  write_plots([only_plot])
  run = rainfall(through, warn: warn)
  last = date(through).plus_days(warn) else panic("the day is in the calendar")
  expect run.exit_code == exit_code
  expect run.stdout.contains("0 affected\n\n1 warning through {last}\n  {line}\n\n1 uncertain\n")
  expect has_warning_rows([row])
}

// ## Due dates

test "warnings are listed by date, before the uncertain plots" {
  printed = """
    Rainfall through 2026-11-13

    0 affected

    2 warnings through 2026-11-17
      A (beans): affected on 2026-11-16 if no rain falls: {seven_dry}
      B (beans): affected on 2026-11-17 if no rain falls: {seven_dry}

    2 uncertain
      B (beans): no dry spell so far, but too early to say
      A (beans): no dry spell so far, but too early to say

    0 unaffected

    """
  with_services(() => {
    write_plots([beans_b, beans_a])
    expect rainfall(through: "2026-11-13", warn: 4) == CommandResult { stdout: printed }
    expect has_warning_rows([
      "A,beans,2026-11-16,{seven_dry},no,2026-11-16,flowering,4",
      "B,beans,2026-11-17,{seven_dry},no,2026-11-17,flowering,4",
    ])
  })
}

test "a date after the window gives no warning" {
  with_services(() => {
    write_plots([beans_b, beans_a])
    run = rainfall(through: "2026-11-13", warn: 2)
    expect run.exit_code == 0 and has_warning_rows([])
    expect run.stdout.contains("0 affected\n\n0 warnings through 2026-11-15\n\n2 uncertain\n")
  })
}

test "a warning is marked if the verdict would be" {
  Peers.set_day(machakos, "2026-11-11", [])
  Peers.set_day("katumani", "2026-11-11", [final(0)])
  line = "A (beans): affected on 2026-11-16 if no rain falls: {seven_dry} (on preliminary readings)"
  row = "A,beans,2026-11-16,{seven_dry},yes,2026-11-16,flowering,4"
  with_services(() => expect_warning(plot(use_gauges: "yes"), "2026-11-13", warn: 3, line, row))
}

test "dry days before a stage don't bring a warning's date forward"
    with Peers = dry_between("2026-10-25", "2026-11-04") {
  line = "A (beans): affected on 2026-11-09 if no rain falls: {seven_dry}"
  row = "A,beans,2026-11-09,{seven_dry},no,2026-11-09,flowering,11"
  with_services(() => expect_warning(beans_a, "2026-11-04", warn: 5, line, row))
}

test "rains that are about to fail get a warning"
    with Peers = dry_between("2026-10-01", "2026-11-17") {
  line = "A (maize): affected on 2026-11-20 if no rain falls: the rains failed"
  row = "A,maize,2026-11-20,the rains failed,no,,,48"
  with_services(() => expect_warning(maize_a, "2026-11-17", warn: 3, line, row))
}

// ## Possible dates

test "a gap can hide a dry spell that ends before the due date" {
  Peers.set_day(machakos, "2026-11-11", [final(none)])
  possible = "A (beans): may complete a dry spell in flowering on 2026-11-16"
  (warn, line, row) = each(
    (3, possible, "A,beans,,,no,2026-11-16,flowering,2 to 4"),
    (
      5,
      "{possible}; affected on 2026-11-18 if no rain falls: {seven_dry}",
      "A,beans,2026-11-18,{seven_dry},no,2026-11-16,flowering,2 to 4",
    ),
  )
  with_services(() => expect_warning(beans_a, "2026-11-13", warn, line, row))
}

test "nothing is due if the dry days would make a false start"
    with Peers = dry_between("2026-10-11", "2026-10-17") {
  line = "A (maize): may complete a dry spell in emergence on 2026-10-20"
  row = "A,maize,,,no,2026-10-20,emergence,7"
  with_services(() => expect_warning(maize_a, "2026-10-17", warn: 3, line, row))
}

test "with the satellite down, a dry spell is possible at once" {
  line = "A (beans): may complete a dry spell in flowering on 2026-11-14"
  row = "A,beans,,,no,2026-11-14,flowering,0 to 44"
  with_services(() => {
    set_peer("satellite", :status(503))
    expect_warning(beans_a, "2026-11-13", warn: 3, line, row, exit_code: 1)
  })
}

test "on one date, due plots come first, and then the file's order holds" {
  Peers.set_day(machakos, "2026-11-11", [final(none)])
  Peers.set_day("katumani", "2026-11-11", [final(0)])
  with_services(() => {
    write_plots([
      plot("z", use_gauges: "no"),
      plot("y", use_gauges: "yes"),
      plot("x", use_gauges: "no"),
      plot("w", use_gauges: "yes"),
    ])
    lines = rainfall(through: "2026-11-13", warn: each(3, 5)).stdout.lines()
    expect lines[4].starts_with("4 warnings")
    expect lines[5..9].map(line => line.trim().first_bytes(1)).join("") == "ywzx"
  })
}

test "a warning names every stage that its possible date could end a spell in" {
  var rules = example_rules()
  rules.crops["beans"] = Crop {
    counted_from: :planting,
    stages: [
      Stage { name: "podding", first_day: 36, last_day: 50, dry_spell_days: 7 },
      Stage { name: "filling", first_day: 38, last_day: 50, dry_spell_days: 7 },
      Stage { name: "budding", first_day: 30, last_day: 50, dry_spell_days: 7 },
      Stage { name: "setting", first_day: 30, last_day: 50, dry_spell_days: 8 },
    ],
  }

  Peers.set_day(machakos, "2026-11-11", [final(none)])
  line = "A (beans): may complete a dry spell in podding or budding on 2026-11-16"
  row = "A,beans,,,no,2026-11-16,podding or budding,2 to 4"
  with_services(() => {
    write_rules(rules)
    expect_warning(beans_a, "2026-11-13", warn: 3, line, row)
  })
}

test "a plot can get a warning before its evidence begins" {
  line = "A (maize): may complete a dry spell in emergence on 2026-10-14"
  row = "A,maize,,,no,2026-10-14,emergence,0"
  through = each("2026-09-14", "2026-09-30")
  with_services(() => expect_warning(maize_a, through, warn: 30, line, row))
}

// ## Beside the rest of the report

test "asking for warnings changes nothing else" with Peers = example_season() {
  (peer, exit_code) = each(("", 0), ("gauges", 1))
  with_services(() => {
    if not peer.is_empty() { set_peer(peer, :status(503)) }
    without = rainfall(through: "2026-12-06", out: "plain")
    asked = replace(edit Peers.asked, [])
    run = rainfall(through: "2026-12-06", warn: 30)
    expect run.exit_code == exit_code and without.exit_code == exit_code
    expect Peers.asked.sorted() == asked.sorted()

    var sections = run.stdout.split_text("\n\n").list()
    expect sections.remove(2).contains("if no rain falls")
    expect sections.join("\n\n") == without.stdout and read_file("plain/warnings.csv") is none
    expect_same_plots_and_days("report", "plain")
  })
}

test "whatever fails, the warnings are saved just when the other sheets are" {
  set_time_limit(120s)
  with_services(() => {
    write_plots([beans_a])
    run = simulate(() => rainfall(through: "2026-11-13", warn: 3))
    if read_file("report/plots.csv") is none {
      expect run.exit_code > 1 and read_file("report/warnings.csv") is none
    } else if rows_of("report/days.csv")[0].contains("not fetched") {
      expect has_warning_rows(["A,beans,,,no,2026-11-14,flowering,0 to 44"])
    } else {
      expect has_warning_rows(["A,beans,2026-11-16,{seven_dry},no,2026-11-16,flowering,4"])
    }
  })
}
