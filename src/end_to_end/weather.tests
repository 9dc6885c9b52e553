// The made-up seasons that the tests run in.
import time { Date }
import ../samples { date }
import ./fake_services { Said, Sent, Services, daily, final, preliminary }

// The squares of the example's plots.
pub const machakos = "-1.575:37.225"
pub const kitui = "-1.375:38.025"
pub const makueni = "-2.275:37.825"

// ## The example's season

fn is_early_december(day: Date) -> Bool { day.month == 12 and day.day <= 10 }

fn usual_rain(day: Date) -> Said {
  final(if day < date("2026-10-15") { 0 } else { 8 })
}

// The rains come on 15 October, except in Makueni. From 1 to 10 December, Kitui is dry and the
// satellite misses Machakos. It also misses Kitui on the 5th.
pub fn example_season() -> Services {
  missed = final(-9999)
  readings = Map<Text, List<Sent>>.of_pairs([
    (makueni, daily(_ => final(0))),
    (machakos, daily(day => if is_early_december(day) { missed } else { usual_rain(day) })),
    (
      kitui,
      daily(day => {
        if day == date("2026-12-05") { return missed }
        if is_early_december(day) { final(0) } else { usual_rain(day) }
      }),
    ),
    ("katumani", daily(_ => final(5))),
    ("valley", daily(_ => final(5))),
    ("kitui", daily(_ => preliminary(0))),
  ])
  Services { readings }
}

// ## One dry run

// The satellite has 0 mm for Machakos from `first` to `last`, and otherwise 8. The gauges have no
// readings.
pub fn dry_between(first: Str, last: Str) -> Services {
  var services = Services {}
  services.readings[machakos] =
    daily(day => final(if date(first) <= day <= date(last) { 0 } else { 8 }))
  services
}
