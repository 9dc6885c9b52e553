import ./evidence { Day, Measurement }
import ./samples { plots_of }

// The example's wet day has 1 mm, and its season begins on 1 October.
fn second_day(day: Day) -> Text {
  plot = plots_of("a,0,37,beans,2026-10-10,yes")[0]
  evidence = Evidence { sources: [], days: [:no_data, day] }
  cells = day_cells(plot.season, evidence, ["satellite", "gauge"], 1) else return "no row"
  cells.join("|")
}

fn from_gauge(mm: Mm) -> Day { :measured(Measurement { source: 1, mm, status: :final }) }

test second_day {
  from_gauge(0.99) => "2026-10-02|dry|0.99|gauge|final"
  from_gauge(1)    => "2026-10-02|wet|1.00|gauge|final"
  :no_data         => "2026-10-02|no data|||"
  :not_fetched     => "2026-10-02|not fetched|||"
  :to_come         => "no row"
}

test mm_text {
  0        => "0.00"
  2000     => "2000.00"
  4.5      => "4.50"
  6.667    => "6.667"
  0.000001 => "0.000001"
}
