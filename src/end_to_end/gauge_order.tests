// Which of a plot's gauges is tried first, for a day that the satellite missed.
import server/scenarios { Peers }
import ../samples { choice_header, katumani, rules_with_gauges, site, valley }
import ./deciding_day {
  Decided, decided, deciding_day, dry_at, dry_for_now_at, dry_week, missing_as, wet_at,
}
import ./fake_services { Said, final, preliminary }
import ./harness { plot, rainfall, with_services, write_plots, write_rules }
import ./weather { example_season }

with scenarios
with Peers = dry_week()

// ## A preferred gauge

const at_katumani = "katumani at 1.6 km"
const at_valley = "valley at 3.3 km"

// Plot A names valley, and plot B's cell is blank.
fn with_one_choice(story: fn()) {
  with_services(() => {
    write_rules(rules_with_gauges([katumani, valley]))
    write_plots(["{plot("A")},valley", "{plot("B")},"], choice_header)
    story()
  })
}

test "naming a gauge changes no request" with Peers = example_season() {
  with_one_choice(() => {
    expect rainfall().exit_code == 0
    asked = replace(edit Peers.asked, [])

    write_plots(["{plot("A")},", "{plot("B")},"], choice_header)
    expect rainfall(out: "plain").exit_code == 0
    expect Peers.asked.sorted() == asked.sorted() and asked.size == 3
  })
}

test "the named gauge's reading beats a nearer gauge's final one" {
  (said, a) = each((final(0), dry_at(at_valley)), (preliminary(0), dry_for_now_at(at_valley)))
  Peers.set_day("valley", deciding_day, [said])
  Peers.set_day("katumani", deciding_day, [final(5)])
  with_one_choice(() => { expect decided() == [a, wet_at(at_katumani)] })
}

test "another gauge fills a day that the named one missed, and is marked if that may be late" {
  is_late = each(true, false)
  Peers.set_day("valley", deciding_day, if is_late { [] } else { [final(none)] })
  a = if is_late { dry_for_now_at(at_katumani) } else { dry_at(at_katumani) }
  with_one_choice(() => { expect decided() == [a, dry_at(at_katumani)] })
}

test "no gauge stands in for the named one if its readings disagree" {
  Peers.set_day("valley", deciding_day, [final(0), final(5)])
  Peers.set_day("katumani", deciding_day, [final(5)])
  with_one_choice(() => {
    expect decided() == [missing_as("no data"), wet_at(at_katumani)]
  })
}

test "no gauge stands in for the named one if its request fails" {
  Peers.down = ["valley"]
  Peers.set_day("katumani", deciding_day, [final(5)])
  with_one_choice(() => {
    expect decided(exit_code: 1) == [missing_as("not fetched"), wet_at(at_katumani)]
  })
}

// ## Gauges equally far

// The only gauges are a, which is dry, and b, which is wet. They're due east or west of the plot.
fn with_gauges_at(a_longitude: F64, b_longitude: F64, named: Str, story: fn()) {
  Peers.set_day("a", deciding_day, [final(0)])
  Peers.set_day("b", deciding_day, [final(5)])
  with_services(() => {
    write_rules(rules_with_gauges([site("a", -1.57, a_longitude), site("b", -1.57, b_longitude)]))
    write_plots(["{plot()},{named}"], choice_header)
    story()
  })
}

test "a plot midway between two gauges uses the first by id" {
  (a, b) = each((37.23, 37.25), (37.25, 37.23))
  with_gauges_at(a, b, named: "", () => { expect decided() == [dry_at("a at 1.1 km")] })
}

test "a gauge that's 11 metres nearer, or is named, comes before the first by id" {
  (b, named) = each((37.2499, ""), (37.25, "b"))
  with_gauges_at(37.23, b, named, () => { expect decided() == [wet_at("b at 1.1 km")] })
}
