// Replies that don't follow README.md's format, or say that they're incomplete.
import json
import server/scenarios { Peers, set_peer }
import ../samples { date }
import ./deciding_day { decided, deciding_day, dry_at, dry_week }
import ./fake_services { Member, Quirks, daily, final }
import ./harness {
  cells_of, expect_same_plots_and_days, plot, rainfall, with_services, write_plots,
}
import ./weather { example_season, machakos }

with scenarios
with Peers = dry_week()

// ## They count as an outage

table Service | list: Str {
  satellite   | "squares"
  gauges      | "readings"
}

// Expects a run to give the report that it gives with `service` down, and returns its messages.
fn expect_as_if_down(service: Service) -> Text {
  run = rainfall()
  set_peer(service.name, :status(503))
  outage = rainfall(out: "outage")
  expect run.exit_code == 1 and run.stdout == outage.stdout
  expect_same_plots_and_days("report", "outage")
  run.stderr
}

test "a reply that lacks any of its fields counts as an outage" with Peers = example_season() {
  service = each(Service.all)
  field = each(service.list, "date", "mm", "status")
  Peers.quirks[service.name] = Quirks { renamed: field }
  with_services(() => { _ = expect_as_if_down(service) })
}

type Position = first | last | both

test "a reply with any other name at its top counts as an outage, and the name is given" (
  service: Service,
  drawn: Text,
  value: json.Sample,
  position: Position,
) with Peers = example_season() {
  set_time_limit(120s)
  name = if drawn == service.list { drawn.upper_ascii() } else { drawn }
  member = Member { name, json: value.tree().json() }
  Peers.quirks[service.name] = match position {
    :first => Quirks { before: [member] }
    :last => Quirks { after: [member] }
    :both => Quirks { before: [member], after: [member] }
  }

  message: LogLine = "the reply has an unknown name at its top: {name}"
  with_services(() => { expect expect_as_if_down(service).contains("{message}\n") })
}

// ## What they leave out isn't taken for missed days

// Runs one plot, expects it to be uncertain for a reply that had `name`, and returns its days.
fn days_after_unknown(name: Str) -> List<List<Text>> {
  write_plots([plot()])
  run = rainfall()
  expect run.stdout.contains("1 uncertain\n  A (beans): may have had a dry spell in flowering\n")
  expect run.exit_code == 1 and run.stderr.contains(name)
  cells_of("report/days.csv")
}

test "no gauge stands in for a satellite that says its reply is incomplete" {
  (last_sent, member) = each(
    ("2026-09-30", Member { name: "error", json: `"archive offline"` }),
    ("2026-10-31", Member { name: "next", json: `"/rainfall?page=2"` }),
    ("2026-12-31", Member { name: "next", json: "null" }),
  )
  Peers.readings.get_or_insert(machakos, []).retain(sent => sent.day <= date(last_sent))
  Peers.readings["katumani"] = daily(_ => final(8))
  Peers.quirks["satellite"] = Quirks { after: [member] }
  with_services(() => {
    expect days_after_unknown(member.name).map(row => row[2]) == List.filled(74, "not fetched")
    expect Peers.asked == ["{machakos} 2026-10-01 2026-12-13"]
  })
}

test "a gauge's reply with an error isn't taken for a day that it missed" {
  Peers.quirks["gauges"] = Quirks { body: `{"readings": [], "error": "logger offline"}` }
  with_services(() => {
    expect days_after_unknown("error").filter(row => row[2] == "not fetched").map(row => row[1])
      == [deciding_day]
  })
}

test "an unknown name is given even if the reply has no readings" {
  body = each(`{"error": "offline"}`, `{"squares": null, "error": "offline"}`)
  Peers.quirks["satellite"] = Quirks { body }
  with_services(() => { _ = days_after_unknown("error") })
}

// ## Harmless extras

test "an extra name inside a reading is ignored, and so is a date that wasn't asked for" {
  quality = Member { name: "quality", json: `"good"` }
  for service in Service.all {
    Peers.quirks[service.name] = Quirks { in_readings: [quality], sends_every_date: true }
  }

  with_services(() => {
    write_plots([plot()])
    expect decided() == [dry_at("katumani at 1.6 km")]
  })
}
