// Reads the lender's plots from CSV.
import csv
import time { Date }
import ./definitions { Definitions, Gauges, Season }
import ./headers { Header, optional_columns }
import ./inputs { Invalid }
import ./places { Latitude, Location, Longitude }
import ./raw_rows { RawRow }

pub data Plot {
  id: Text,
  location: Location,
  crop: Text,
  planted: Date,
  may_use_gauges: Bool,
  preferred_gauge: Text?,
  season: Season,
}

// Whether the plot and the definitions both permit this gauge, and it's in reach.
pub spec fn Plot.can_use(self, id: Text, gauges: Gauges?) -> Bool {
  @may_use_gauges
    and gauges is some(rule)
    and rule.permitted.get(id) is some(place)
    and @location.km_to(place) <= rule.max_km
}

type Permission = yes | no

data Row {
  plot: PlotId,
  latitude: Latitude,
  longitude: Longitude,
  crop: Text,
  planted: Date,
  use_gauges: Permission = :yes,
  preferred_gauge: Text?,
}

Row is csv.Csv

type PlotId = Text where not it.is_empty(), "can't be blank"

data BadRow { reason: Text }

// A gauge that the plot can't use is refused, or an officer would think that it had been tried.
fn Row.check_preferred_gauge(self, location: Location, gauges: Gauges?) {
  claim succeeds
    == if @preferred_gauge is some(named) {
      @use_gauges is :yes
        and gauges is some(given)
        and given.permitted.get(named) is some(site)
        and location.km_to(site) <= given.max_km
    } else {
      true
    }

  id = @preferred_gauge else return
  cell = "preferred_gauge: \"{id}\""
  undefined = BadRow { reason: "{cell} isn't defined" }
  rule = gauges else fail undefined
  place = rule.permitted.get(id) else fail undefined
  if @use_gauges is :no {
    fail BadRow { reason: "{cell} can't be used, since use_gauges is no" }
  }

  is_near = location.km_to(place) <= rule.max_km
  if not is_near {
    fail BadRow { reason: "{cell} is more than {rule.max_km} km away (max_km)" }
  }
}

fn Row.to_plot(self, rules: Definitions) -> Plot {
  // A plot has its own row's place, permission and choice of gauge, and is judged by its own crop
  // and planting date.
  claim if succeeds {
    result.id == @plot
      and result.location.latitude == @latitude
      and result.location.longitude == @longitude
      and result.may_use_gauges == (@use_gauges is :yes)
      and result.preferred_gauge == @preferred_gauge
      and rules.crops.get(@crop) is some(crop)
      and result.season == rules.season(crop, @planted)
  }

  // It names only a gauge that it can use.
  claim if succeeds and @preferred_gauge is some(named) { result.can_use(named, rules.gauges) }

  crop = rules.crops.get(@crop) else fail BadRow { reason: "crop: \"{@crop}\" isn't defined" }
  if not rules.planting.has(@planted) {
    fail BadRow { reason: "planted: must be from {rules.planting.text()}" }
  }

  location = Location { latitude: @latitude, longitude: @longitude }
  if rules.area is some(area) and not area.has(location) {
    fail BadRow { reason: "the location is outside the area" }
  }

  @check_preferred_gauge(location, rules.gauges)
  Plot {
    id: @plot,
    location,
    crop: @crop,
    planted: @planted,
    may_use_gauges: @use_gauges is :yes,
    preferred_gauge: @preferred_gauge,
    season: rules.season(crop, @planted),
  }
}

// A LineReader can go on after a bad row, but can't rename its columns, so it gets a new header.
fn reader_for(names: [Text]) -> csv.LineReader {
  var header = csv.Writer.for_programs(','), reader = csv.named_line_reader(',')
  header.write_row(names)
  reader.max_row_bytes = Size.largest()
  for line in header.take_text().lines() { _ = reader.add_line(line) }
  reader
}

fn decode(edit reader: csv.LineReader, line: Str) -> Row {
  match reader.add_line(line) {
    :row =>
      reader.decode<Row>(csv.RecordOptions { allow_missing: optional_columns, trim_cells: true })
    :invalid(kind) => fail BadRow { reason: "{kind.message()}" }
    :need_input => panic("the line is a whole row")
  }
}

// Takes the rows below the header.
fn read_rows(header: Header, rows: [RawRow], rules: Definitions) -> List<Plot> {
  // Each row gives one plot.
  claim if succeeds { header.problems.is_empty() and result.size == rows.size }
  claim if succeeds {
    every raw in rows { not raw.has_line_break() }
  }

  claim if succeeds { result.all_distinct(plot => plot.id) }

  var reader = reader_for(header.names)
  var plots = List<Plot>(), problems = copy header.problems, lines = Map<Text, Int>()
  for at, raw in rows {
    invariant if problems.is_empty() {
      header.problems.is_empty()
        and plots.size == at
        and every done in rows[..at] { not done.has_line_break() }
    }

    invariant plots.all_distinct(plot => plot.id) and every plot in plots { lines.has(plot.id) }

    malformed = raw.problems()
    problems.extend(malformed)
    if not malformed.is_empty() { continue }

    {
      row = decode(edit reader, raw.text)
      if lines.get(row.plot) is some(line) { fail BadRow { reason: "plot: repeats line {line}" } }

      lines[row.plot] = raw.line
      plots.push(row.to_plot(rules))
    } catch e {
      problems.push(match e {
        BadRow(bad) => "{bad.reason}, on line {raw.line}"
        csv.RecordError(bad) => "{csv.RecordError { ..bad, line: raw.line }}"
      })
    }
  }

  if not problems.is_empty() { fail Invalid { problems } }
  plots
}

// One bad row refuses the whole file, since skipping it would leave a farmer off the list.
pub fn parse(text: Str, rules: Definitions) -> List<Plot> {
  claim if succeeds { last read_rows returned all and identical(all, result) }

  // There's a plot for each line that isn't empty, apart from the header.
  claim if succeeds {
    result.size == text.lines().count(line => not line.is_empty()) - 1
  }

  rows = raw_rows.split(text.lines())
  header = headers.check(text, rows, has_gauges: rules.gauges is not none)
  read_rows(header, rows[1..], rules)
}
