// Which source measures a day, and when a verdict that needs that day is marked.
import server/scenarios { Peers }
import ../samples { katumani, rules_with_gauges, valley }
import ./deciding_day {
  decided, deciding_day, dry_at, dry_for_now_at, dry_week, missing_as, wet_by_satellite,
}
import ./fake_services { Said, final, preliminary }
import ./harness { plot, with_services, write_plots, write_rules }
import ./weather { machakos }

with scenarios
with Peers = dry_week()

fn with_plot_near_two_gauges(story: fn()) {
  with_services(() => {
    write_rules(rules_with_gauges([katumani, valley]))
    write_plots([plot()])
    story()
  })
}

// ## Readings that disagree

test "a gauge's 0 doesn't make a day dry if the satellite's readings disagree" {
  sent = each([final(12), final(13)], [preliminary(12), preliminary(13)], [final(12), final(none)])
  Peers.set_day(machakos, deciding_day, sent)
  with_plot_near_two_gauges(() => { expect decided() == [missing_as("no data")] })
}

test "a farther gauge doesn't stand in for one whose readings disagree" {
  Peers.set_day("katumani", deciding_day, [final(12), final(13)])
  with_plot_near_two_gauges(() => { expect decided() == [missing_as("no data")] })
}

test "a final amount settles preliminary ones that disagree" {
  var sent: List<Said> = [preliminary(12), preliminary(13)]
  sent.insert(each(0..3), final(5))
  Peers.set_day(machakos, deciding_day, sent)
  with_plot_near_two_gauges(() => { expect decided() == [wet_by_satellite] })
}

// ## Gaps

test "a gauge fills a day whose final readings all lack an amount" {
  sent: List<Said> = each(
    [final(none)],
    [final(none), final(-9999)],
    [preliminary(12), preliminary(13), final(none)],
  )
  Peers.set_day(machakos, deciding_day, sent)
  with_plot_near_two_gauges(() => { expect decided() == [dry_at("katumani at 1.6 km")] })
}

test "a verdict that a late satellite reading overturns was marked" {
  Peers.set_day(machakos, deciding_day, [])
  with_plot_near_two_gauges(() => {
    expect decided() == [dry_for_now_at("katumani at 1.6 km")]

    Peers.set_day(machakos, deciding_day, [final(5)])
    expect decided(out: "later") == [wet_by_satellite]
  })
}

test "a verdict is marked if a nearer gauge's reading may be late" {
  Peers.set_day("katumani", deciding_day, [])
  with_plot_near_two_gauges(() => { expect decided() == [dry_for_now_at("valley at 3.3 km")] })
}
