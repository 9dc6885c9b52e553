// One day that decides the verdict for `plot()`, for tests of where that day's reading comes from.
// The satellite has three dry days on each side of it, and seven make a spell.
import server/scenarios { read_file }
import ./fake_services { Services, final }
import ./harness { cells_of, rainfall }
import ./weather { dry_between, machakos }

pub const deciding_day = "2026-11-13"

// The satellite has no amount for the day, and both gauges have 0 mm.
pub fn dry_week() -> Services {
  var services = dry_between("2026-11-10", "2026-11-16")
  services.set_day(machakos, deciding_day, [final(none)])
  services.set_day("katumani", deciding_day, [final(0)])
  services.set_day("valley", deciding_day, [final(0)])
  services
}

// What a report says of one plot.
pub data Decided {
  verdict: Text,
  reason: Text,  // as it's printed, with any mark
  day: Text,     // the rest of the deciding day's line in days.csv, after its date
  counts: Text,  // its missing, gauge and preliminary days
}

// Runs the command, and returns what it says of each plot, in the order of their ids.
pub fn decided(out: Str = "report", exit_code: Int = 0) -> List<Decided> {
  run = rainfall(out: out)
  expect run.exit_code == exit_code and run.stderr.is_empty() == (exit_code == 0)
  days = read_file("{out}/days.csv") else panic("the file wasn't saved")
  cells_of("{out}/plots.csv").sorted().map(row => Decided {
    verdict: row[1],
    reason: rest_of_line(run.stdout, "  {row[0]} (beans): "),
    day: rest_of_line(days, "{row[0]},{deciding_day},"),
    counts: row[8..].join(" "),
  })
}

fn rest_of_line(text: Str, start: Str) -> Text {
  [rest] =
    text.lines().filter_map(line => line.strip_prefix(start)) else panic("expected one such line")
  rest
}

// ## What the day can come to

pub fn dry_at(gauge: Str) -> Decided {
  Decided {
    verdict: "affected",
    reason: "7 dry days in a row in flowering",
    day: "dry,0.00,gauge {gauge},final,flowering",
    counts: "0 1 0",
  }
}

pub fn dry_for_now_at(gauge: Str) -> Decided {
  Decided {
    verdict: "affected",
    reason: "7 dry days in a row in flowering (on preliminary readings)",
    day: "dry,0.00,gauge {gauge},preliminary,flowering",
    counts: "0 1 1",
  }
}

pub fn wet_at(gauge: Str) -> Decided {
  Decided {
    verdict: "unaffected",
    reason: "no dry spell in any stage",
    day: "wet,5.00,gauge {gauge},final,flowering",
    counts: "0 1 0",
  }
}

// The CSV writer adds the quotes, for the minus sign in the square's name.
pub const wet_by_satellite = Decided {
  verdict: "unaffected",
  reason: "no dry spell in any stage",
  day: "wet,5.00,\"satellite {machakos}\",\"final\",\"flowering\"",
  counts: "0 0 0",
}

pub fn missing_as(word: Str) -> Decided {
  Decided {
    verdict: "uncertain",
    reason: "may have had a dry spell in flowering",
    day: "{word},,,,flowering",
    counts: "1 0 0",
  }
}
