// Amounts with more places than the program keeps.
import server/scenarios { Peers }
import ./fake_services { Amount, Services, daily, final }
import ./harness { cells_of, plot, rainfall, with_services, write_plots }
import ./weather { machakos }

with scenarios
with Peers = Services {}

// The satellite has `burst` from 1 October, and 1 mm on each day after it.
fn rains_started_after(burst: [Amount]) -> Text {
  Peers.readings[machakos] =
    daily(day => final(if day.month == 10 { burst.get(day.day - 1) else 1 } else { 1 }))
  write_plots([plot(crop: "maize", planted: "2026-10-01", use_gauges: "no")])
  expect rainfall().exit_code == 0
  cells_of("report/plots.csv")[0][6]
}

test "three days of 6.667 mm start rains that need 20" {
  with_services(() => {
    expect rains_started_after([6.667, 6.667, 6.667]) == "2026-10-01"
  })
}

type Share = Int where 1 <= it <= 1000

test "the rains start just when the amounts as sent have the total" (
  shares: [Share; 3],
  is_short: Bool,
) {
  // Each day has 2 mm and its share of the rest.
  rest: Amount = if is_short { 13.99999 } else { 14 }
  parts = rest.split_by_weights(shares.map(share => Int(share))) else panic("there are shares")
  burst = parts.map(part => part + 2)
  with_services(() => {
    expect rains_started_after(burst) == if is_short { "failed" } else { "2026-10-01" }

    // An officer can check that from the evidence.
    for at, row in cells_of("report/days.csv")[..3] {
      shown = Amount.read(row[3]) else panic("the day has an amount")
      expect 0 <= burst[at] - shown < 0.000001
    }
  })
}
