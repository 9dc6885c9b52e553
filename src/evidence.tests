import ./gauges { four_gauges, plot }
import ./readings { Answer }
import ./samples { date }
import ./sketches
import ./spans { Span }

fn answer_of(sketch: Str) -> Answer {
  dates = date("2026-10-01").through(date("2026-10-31"))
  var all = List<Reading>()
  for day, mm in sketches.measured(sketch) {
    all.push(Reading { date: dates[day], status: :final, mm })
  }

  Answer {
    asked: Span { first: dates[0], last: dates[sketch.size - 1] },
    history: readings.settle(all),
  }
}

fn all_up() -> Fetched {
  var fetched = Fetched { squares: Map() }
  fetched.squares[plot().location.square()] = answer_of(".???R")
  fetched.gauges["near a"] = answer_of("rr??r")
  fetched.gauges["near b"] = answer_of("ww??w")
  fetched.gauges["far"] = answer_of("RRR?R")
  fetched.gauges["too far"] = answer_of("RRRRR")
  fetched
}

fn first_days(fetched: Fetched, of: Plot = plot()) -> List<Day> {
  copy evidence_from(fetched, of, four_gauges(), date("2026-10-04")).days[..5]
}

fn from_source(source: Size, mm: Mm) -> Day {
  :measured(Measurement { source, mm, status: :final })
}

test "a day comes from the satellite, or else from the nearest gauge that has it" {
  expect first_days(all_up())
    == [from_source(0, 0), from_source(1, 10), from_source(3, 20), :no_data, :to_come]
  expect first_days(all_up(), plot("no"))
    == [from_source(0, 0), :no_data, :no_data, :no_data, :to_come]
}

test "nothing stands in for a source that couldn't be fetched" {
  var fetched = all_up()
  _ = fetched.gauges.swap_remove("near b")
  expect first_days(fetched)
    == [from_source(0, 0), from_source(1, 10), :not_fetched, :not_fetched, :to_come]

  fetched.squares = Map()
  expect first_days(fetched)[..4].all(day => day is :not_fetched)
}

test "nothing stands in for a source on a date that it wasn't asked for" {
  var fetched = all_up()
  fetched.gauges["near a"] = answer_of("rr")
  expect first_days(fetched)
    == [from_source(0, 0), from_source(1, 10), :not_fetched, :not_fetched, :to_come]

  // A reading that was sent unasked may have come without the final one that replaces it.
  second = Span { first: date("2026-10-02"), last: date("2026-10-02") }
  fetched.squares[plot().location.square()] = Answer { ..answer_of("www"), asked: second }
  expect first_days(fetched)
    == [:not_fetched, from_source(0, 1), :not_fetched, :not_fetched, :to_come]
}
