// Chooses the one source for each of a plot's days.
import time { Date }
import ./definitions { Gauges }
import ./places { Square }
import ./plots { Plot }
import ./rain { Mm }
import ./readings { History, Status }

pub type Source = satellite(Square) | gauge(NearGauge)
pub data NearGauge { id: Text, km: F64 }

// Returns the gauges that may fill a plot's gaps, nearest first. A tie goes by id.
pub fn near_gauges(plot: Plot, gauges: Gauges?) -> List<NearGauge> {
  claim every near in result {
    plot.may_use_gauges
      and gauges is some(rule)
      and rule.permitted.get(near.id) is some(place)
      and plot.location.km_to(place) <= rule.max_km
  }

  if not plot.may_use_gauges { return [] }
  rule = gauges else return []
  var found = List<NearGauge>()
  for id, place in rule.permitted {
    km = plot.location.km_to(place)
    if km <= rule.max_km { found.push(NearGauge { id, km }) }
  }

  found.sort_by(near => (near.km, near.id[..]))
  found
}

// What the services sent. A source that couldn't be fetched has no entry.
pub data Fetched { squares: Map<Square, History>, gauges: Map<Text, History> = Map() }

fn Fetched.history(self, source: Source) -> read History? {
  match source {
    :satellite(square) => @squares.get(square)
    :gauge(near) => @gauges.get(near.id)
  }
}

// `source` is a position in the plot's list of sources.
pub data Measurement { source: Size, mm: Mm, status: Status }

pub type Day = measured(Measurement) | no_data | not_fetched | to_come

spec fn Fetched.lacks(self, source: Source, date: Date) -> Bool {
  history = @history(source) else return false
  reading = history.get(date) else return true
  reading.mm is none
}

// Takes the first source that has an amount. It doesn't look past one that couldn't be fetched,
// which may have an amount that says otherwise.
fn Fetched.day(self, sources: [Source], date: Date) -> Day {
  claim if result is :measured(used) {
    used.source < sources.size
      and @history(sources[used.source]) is some(history)
      and history.get(date) is some(reading)
      and reading.mm == some(used.mm)
      and reading.status == used.status
      and every better in sources[..used.source] { @lacks(better, date) }
  }

  claim (result is :no_data) == every source in sources { @lacks(source, date) }
  claim if result is not :measured(_) | :no_data {
    result is :not_fetched and any at, source in sources {
      @history(source) is none and every better in sources[..at] { @lacks(better, date) }
    }
  }

  for position, source in sources {
    history = @history(source) else return :not_fetched
    if history.get(date) is some(reading) and reading.mm is some(mm) {
      return :measured(Measurement { source: position, mm, status: reading.status })
    }
  }

  :no_data
}

pub proof fn an_outage_only_hides_days(
  some_down: Fetched,
  all_up: Fetched,
  sources: [Source],
  date: Date,
) {
  require every source in sources {
    some_down.history(source) is none
      or identical(some_down.history(source), all_up.history(source))
  }

  claim some_down.day(sources, date) is :not_fetched
    or some_down.day(sources, date) == all_up.day(sources, date)
}

// A plot's sources, best first, and each day of its season.
pub data Evidence { sources: List<Source>, days: List<Day> }

pub fn Fetched.evidence(self, plot: Plot, gauges: Gauges?, through: Date) -> Evidence {
  var sources: List<Source> = [:satellite(plot.location.square())]
  for near in near_gauges(plot, gauges) { sources.push(:gauge(near)) }

  span = plot.season.span()
  days = span.first.through(span.last).map(date => {
    if date > through { Day.to_come } else { @day(sources, date) }
  })

  Evidence { sources, days }
}

pub fn Evidence.amounts(self) -> List<Mm?> {
  claim result.size == @days.size
  claim every at, day in @days {
    if day is :measured(used) { result[at] == some(used.mm) } else { result[at] is none }
  }

  @days.map(day => if day is :measured(used) { some(used.mm) } else { none })
}
