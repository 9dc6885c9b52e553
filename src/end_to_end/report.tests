// The list and the sheets for the example's plots, on a good day and when things fail.
import tasks
import server/scenarios { CommandResult, Peers, read_file, set_peer }
import ../samples { rules_without_gauges }
import ./fake_services { daily, final, preliminary }
import ./harness { cells_of, rainfall, refusal, rows_of, with_services, write_rules }
import ./weather { example_season, kitui, machakos, makueni }

with scenarios
with Peers = example_season()

const full_list = """
  Rainfall through 2026-12-31

  2 affected
    KTI-014 (maize): 10 dry days in a row in flowering (on preliminary readings)
    MKN-203 (maize): the rains failed

  1 uncertain
    MKS-002 (maize): may have had a dry spell in flowering

  2 unaffected
    MKS-001 (maize): no dry spell in any stage
    KTI-015 (beans): no dry spell in any stage

  """

// The season of four plots lasts past 31 December, and the other's ends on the 13th.
const day_count = 4 * 92 + 74

// ## The list

test "every plot is listed under its verdict, from one request for each source" {
  with_services(() => {
    expect rainfall() == CommandResult { stdout: full_list }
    expect Peers.asked.sorted() == [
      "{makueni},{machakos},{kitui} 2026-10-01 2026-12-31",
      "katumani 2026-12-01 2026-12-10",
      "kitui 2026-12-05 2026-12-05",
    ]
  })
}

test "a final reading overturns a verdict that rested on a preliminary one" {
  with_services(() => {
    Peers.readings["kitui"] = daily(_ => final(4)) + daily(_ => preliminary(0))
    expect rainfall().stdout.contains("KTI-014 (maize): no dry spell in any stage\n")
  })
}

test "a dry spell is reported on the day that it becomes one" {
  (through, reason) = each(
    ("2026-12-07", "no dry spell so far, but too early to say"),
    ("2026-12-08", "at least 8 dry days in a row in flowering"),
  )
  with_services(() => {
    expect rainfall(through).stdout.contains("KTI-014 (maize): {reason}")
  })
}

test "no gauge is asked unless the definitions permit it" {
  with_services(() => {
    write_rules(rules_without_gauges())
    expect rainfall().stdout.contains("3 uncertain") and Peers.asked.size == 1
  })
}

// ## The saved report

test "the list is saved, with the evidence for each day" {
  with_services(() => {
    expect rainfall().exit_code == 0
    expect rows_of("report/plots.csv") == [
      "KTI-014|affected|10 dry days in a row in flowering|yes|maize|2026-10-12|2026-10-15|emergence 0; flowering 10|0|1|1",
      "MKN-203|affected|the rains failed|no|maize|2026-10-10|failed||0|0|0",
      "MKS-002|uncertain|may have had a dry spell in flowering|no|maize|2026-10-08|2026-10-15|emergence 0; flowering 0 to 10|10|0|0",
      "MKS-001|unaffected|no dry spell in any stage|no|maize|2026-10-05|2026-10-15|emergence 0; flowering 0|0|10|0",
      "KTI-015|unaffected|no dry spell in any stage|no|beans|2026-10-16|2026-10-15|flowering 4|0|1|1",
    ]

    days = rows_of("report/days.csv")
    expect days.size == day_count
    expect days.has("KTI-014|2026-11-27|wet|8.00|satellite {kitui}|final|")
    expect days.has("KTI-014|2026-11-28|wet|8.00|satellite {kitui}|final|flowering")
    expect days.has("KTI-014|2026-12-05|dry|0.00|gauge kitui at 0.8 km|preliminary|flowering")
    expect days.has("KTI-014|2026-12-24|wet|8.00|satellite {kitui}|final|")
    expect days.has("MKS-002|2026-12-05|no data||||flowering")
  })
}

test "a stage's days are in doubt until the start of the rains is confirmed" {
  with_services(() => {
    expect rainfall(through: "2026-10-20").exit_code == 0
    expect rows_of("report/days.csv")
      .has("KTI-014|2026-10-20|wet|8.00|satellite {kitui}|final|perhaps emergence")
  })
}

test "a report is never overwritten, even by a run at the same time" {
  with_services(() => {
    days = ["2026-12-30", "2026-12-31"]
    runs = simulate(only: [], () => tasks.map(days, day => rainfall(through: day)))
    expect runs.count(run => run.exit_code == 0) == 1
    saved = rows_of("report/days.csv")
    expect saved.any(row => row.contains("2026-12-31")) == (runs[1].exit_code == 0)
    expect rainfall() == refusal("--out has to be a new folder, so that no report is overwritten")
  })
}

// ## When things fail

test "with the satellite down, every plot is uncertain and no gauge stands in" {
  with_services(() => {
    set_peer("satellite", :status(503))
    run = rainfall()
    expect run.exit_code == 1 and run.stdout.contains("5 uncertain") and Peers.asked.is_empty()
    expect run.stderr.contains("readings for 5 plots couldn't be fetched")
  })
}

test "with the gauges down, the plots that don't need them keep their verdicts" {
  with_services(() => {
    set_peer("gauges", :status(503))
    run = rainfall()
    expect run.exit_code == 1 and run.stderr.contains("no readings from gauge kitui")
    expect run.stdout.contains("1 affected\n  MKN-203")
      and run.stdout.contains("1 unaffected\n  KTI-015")
  })
}

test "whatever fails, a report is whole or absent, and no definite verdict changes" {
  set_time_limit(120s)
  with_services(() => {
    run = simulate(() => rainfall())
    if read_file("report/plots.csv") is none {
      expect run.exit_code > 1 and read_file("report/days.csv") is none
      return
    }

    listed = cells_of("report/plots.csv").map(row => row[..2].join(" "))
    definite: List<Text> = [
      "KTI-014 affected", "MKN-203 affected", "MKS-001 unaffected", "KTI-015 unaffected",
    ]
    expect listed.size == 5 and listed.all(row => row.ends_with("uncertain") or definite.has(row))
    expect rows_of("report/days.csv").size == day_count
    if run.exit_code == 0 { expect run.stdout == full_list }
  })
}
