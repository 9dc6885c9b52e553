// Inputs and settings that are refused before anything is fetched.
import server/scenarios { Peers, peer_address, read_file, run_command, write_file }
import ../samples {
  choice_header, definitions_json, katumani, plots_header, required_header, rules_with_gauges,
  rules_without_gauges, site, valley,
}
import ./deciding_day { decided, deciding_day, dry_at, dry_week }
import ./fake_services { final }
import ./harness {
  plot, rainfall, refusal, with_services, with_variables, write_plots, write_rules,
}

with scenarios
with Peers = dry_week()

// Takes the lines of standard error.
fn expect_refused(messages: [Text]) {
  expect rainfall() == refusal(messages.join("\nrainfall: "))
  expect Peers.asked.is_empty() and read_file("report/plots.csv") is none
}

// The inputs are accepted if it gets as far as looking for the services.
const accepted_without_services = refusal("SATELLITE_URL isn't set")

test "bad input is refused before anything is fetched" {
  with_services(() => {
    expect run_command("noplots.csv --definitions rules.json --out report")
      == refusal(`"noplots.csv": no such file or folder`)
    expect rainfall(through: "2027-03-01")
      == refusal("--through can't be after yesterday, 2027-02-28")

    write_plots([plot(crop: "tea")])
    expect_refused([`in the plots, crop: "tea" isn't defined, on line 2`])

    write_file("rules.json", `{"wet_day_mm": 0}`)
    expect_refused([`in the definitions, "wet_day_mm": must be more than 0`])
  })
}

// ## Options and settings

test "a service whose address isn't set is refused, and not skipped" {
  (set, unset) = each(("SATELLITE_URL", "GAUGE_URL"), ("GAUGE_URL", "SATELLITE_URL"))
  with_variables(["{set}={peer_address("satellite")}"], () => expect_refused(["{unset} isn't set"]))
}

test "--through can't be in the future" {
  with_services(() => {
    expect rainfall(through: "2999-12-31")
      == refusal("--through can't be after yesterday, 2027-02-28")
  })
}

test "--warn takes only a whole number from 1 to 30" {
  value = each("0", "31", "-1", "99999999999999999999", "2.5", "soon")
  with_services(() => {
    expect run_command("plots.csv --definitions rules.json --out report --warn {value}")
      == refusal("--warn must be a whole number from 1 to 30 (see --help)")
    expect Peers.asked.is_empty()
  })
}

test "--warn accepts 1 and 30" {
  with_variables([], () => {
    expect rainfall(warn: each(1, 30)) == accepted_without_services
  })
}

// ## The plots' header

const no_permission_column = "in the plots, there's no column named use_gauges, which is needed if there are other columns, in case it's misspelled"

fn misspelled(heading: Str) -> Text {
  "in the plots, there's no column named preferred_gauge, and \"{heading}\" may be a misspelling of it"
}

test "a misspelled use_gauges heading is refused, and doesn't let the gauges in" {
  with_services(() => {
    write_plots(
      [plot("A", use_gauges: "yes"), plot("B", use_gauges: "no")],
      "{required_header},use_guages",
    )
    expect_refused([no_permission_column])
  })
}

test "a misspelled preferred_gauge heading is refused, and doesn't lose the officer's choice" {
  heading = each(
    "prefered_gauge",
    "preferred-gauge",
    "PreferredGauge",
    "preferred_guage",
    "Preferred  Gauge",
    "Preferred\u{a0}\u{a0}Gauge",
    "Preferred Gauge\u{a0}",
  )
  with_services(() => {
    write_rules(rules_with_gauges([katumani, valley]))
    write_plots(["{plot()},valley"], "{plots_header},{heading}")
    expect_refused([misspelled(heading)])
  })
}

test "a missing use_gauges is named before a misspelled preferred_gauge" {
  with_services(() => {
    write_plots(
      ["A,-1.57,37.24,beans,2026-10-05,katumani,no"],
      "{required_header},prefered_gauge,use_guages",
    )
    expect_refused([no_permission_column])
  })
}

test "a line break or a repeated name is named before a misspelled preferred_gauge" {
  with_services(() => {
    write_plots(["{plot()},katumani"], "{plots_header},\"Preferred\nGauge\"")
    expect_refused(["in the plots, a cell has a line break, on line 1"])

    write_plots(["{plot()},hill,river"], "{plots_header},Gauge Notes,gauge_notes")
    expect_refused(["in the plots, two columns have the same name, on line 1"])
  })
}

test "the guage in language isn't a misspelling, but another beside it is" {
  with_services(() => {
    write_plots(["{plot()},Kamba,"], "{plots_header},LANGUAGE,language_or_guage")
    expect_refused([misspelled("language_or_guage")])
  })
}

// ## The plots' rows

test "a row's line break is named even if a column is missing" {
  with_services(() => {
    write_plots(
      ["A,-1.57,37.24,beans,2026-10-05", "\"B\nC\",-1.57,37.24,beans,2026-10-05"],
      "plot,lat,longitude,crop,planted",
    )
    expect_refused([
      "in the plots, there's no column named latitude",
      "in the plots, a cell has a line break, on line 3",
    ])
  })
}

test "a repeated plot doesn't hide a gauge that's too far" {
  with_services(() => {
    write_plots(["{plot("A")},", "{plot("A")},", "{plot("B")},kitui"], choice_header)
    expect_refused([
      "in the plots, plot: repeats line 2, on line 3",
      `in the plots, preferred_gauge: "kitui" is more than 10 km away (max_km), on line 4`,
    ])
  })
}

test "two ditto marks are refused, and don't swallow the plots between them" {
  notes = [("A", "by the river"), ("B", `"`), ("C", "hill"), ("D", `"`), ("E", "")]
  with_services(() => {
    write_plots(notes.map(((id, note)) => "{plot(id)},{note}"), "{plots_header},notes")
    expect_refused(["in the plots, a cell has a line break, on line 3"])
  })
}

test "a gauge that isn't defined is refused before anything is fetched" {
  with_services(() => {
    write_rules(rules_with_gauges([katumani, valley]))
    write_plots(["{plot()},valey"], choice_header)
    expect_refused([`in the plots, preferred_gauge: "valey" isn't defined, on line 2`])

    write_plots(["{plot("A")},valley", "{plot("B")},Valley"], "{plots_header},Preferred Gauge")
    expect_refused([`in the plots, preferred_gauge: "Valley" isn't defined, on line 3`])

    write_rules(rules_without_gauges())
    write_plots(
      ["A,-1.57,37.24,beans,2026-10-05,", "B,-1.57,37.24,beans,2026-10-05,valley"],
      "{required_header},preferred_gauge",
    )
    expect_refused([`in the plots, preferred_gauge: "valley" isn't defined, on line 3`])
  })
}

test "plots with and without a preferred gauge are accepted together" {
  rows: List<Text> = [
    "{plot("A")}, valley ",
    "{plot("B")},",
    "{plot("C")},katumani",
    "{plot("D", use_gauges: "no")},",
  ]
  with_variables([], () => {
    write_rules(rules_with_gauges([katumani, valley]))
    write_plots(rows, choice_header)
    expect rainfall() == accepted_without_services
  })
}

// ## The definitions

test "a misspelled name in the definitions is refused by its line" {
  with_services(() => {
    write_file("rules.json", definitions_json.replace(`"gauges":`, `"guages":`))
    expect_refused(["in the definitions, line 27: guages isn't allowed here. Did you mean gauges?"])
  })
}

test "a gauge with swapped coordinates is refused, and not left out" {
  Peers.set_day("valley", deciding_day, [final(5)])
  with_services(() => {
    write_plots([plot()])
    write_rules(rules_with_gauges([site("katumani", 37.233, -1.583), valley]))
    expect_refused([`in the definitions, gauge "katumani" is outside the area`])

    // Left out, it would have let valley's rain reverse this verdict.
    write_rules(rules_with_gauges([katumani, valley]))
    expect decided() == [dry_at("katumani at 1.6 km")]
  })
}
