// Reads the lender's plots from CSV.
import csv
import time { Date }
import ./definitions { Definitions, Season }
import ./places { Latitude, Location, Longitude }

pub data Plot {
  id: Text,
  location: Location,
  crop: Text,
  planted: Date,
  may_use_gauges: Bool,
  season: Season,
}

// Has a line for each bad row, so that they can all be mended at once.
pub data Invalid { problems: List<Text> }

type Answer = yes | no

data Row {
  plot: PlotId,
  latitude: Latitude,
  longitude: Longitude,
  crop: Text,
  planted: Date,
  use_gauges: Answer = :yes,
}

Row is csv.Csv

const required_columns: List<Text> = ["plot", "latitude", "longitude", "crop", "planted"]

const no_permission_column = "there's no column named use_gauges, which is needed if there are other columns, in case it's misspelled"

type PlotId = Text where not it.is_empty(), "can't be blank"

data BadRow { reason: Text }

fn Row.to_plot(self, rules: Definitions) -> Plot {
  // A plot has its own row's place and permission, and is judged by its own crop and planting date.
  claim if succeeds {
    result.id == @plot
      and result.location.latitude == @latitude
      and result.location.longitude == @longitude
      and result.may_use_gauges == (@use_gauges is :yes)
      and rules.crops.get(@crop) is some(crop)
      and result.season == rules.season(crop, @planted)
  }

  crop = rules.crops.get(@crop) else fail BadRow { reason: "crop: \"{@crop}\" isn't defined" }
  if not rules.planting.has(@planted) {
    fail BadRow { reason: "planted: must be from {rules.planting.text()}" }
  }

  location = Location { latitude: @latitude, longitude: @longitude }
  if rules.area is some(area) and not area.has(location) {
    fail BadRow { reason: "the location is outside the area" }
  }

  Plot {
    id: @plot,
    location,
    crop: @crop,
    planted: @planted,
    may_use_gauges: @use_gauges is :yes,
    season: rules.season(crop, @planted),
  }
}

fn open(text: Str, rules: Definitions) -> csv.Reader {
  var reader = csv.named_reader(text, ',')
  reader.rename_columns(name => name.trim().lower_ascii().replace(" ", "_"))
  missing = required_columns.filter(name => not reader.names.has(name))
  if not missing.is_empty() {
    fail Invalid { problems: missing.map(name => "there's no column named {name}") }
  }

  // Any other column may be the plots' permissions under a wrong name.
  has_others = reader.names.any(name => not required_columns.has(name))
  if rules.gauges is not none and has_others and not reader.names.has("use_gauges") {
    fail Invalid { problems: [no_permission_column] }
  }

  reader
}

fn read_rows(take reader: csv.Reader, rules: Definitions) -> List<Plot> {
  // Each row that's read gives one plot. Only the last call of `next` finds no row.
  claim if succeeds {
    result.size == csv.Reader.next.calls.size - 1 and last csv.Reader.next returned false
  }

  claim if succeeds { result.all_distinct(plot => plot.id) }

  var plots = List<Plot>(), problems = List<Text>(), lines = Map<Text, Int>()
  while reader.next() {
    invariant plots.size + problems.size == csv.Reader.next.calls.size
    invariant plots.all_distinct(plot => plot.id) and every plot in plots { lines.has(plot.id) }

    {
      row = reader.decode<Row>(csv.RecordOptions {
        allow_missing: ["use_gauges"],
        trim_cells: true,
      })

      if lines.get(row.plot) is some(line) { fail BadRow { reason: "plot: repeats line {line}" } }

      lines[row.plot] = reader.line
      plots.push(row.to_plot(rules))
    } catch e {
      problems.push(match e {
        BadRow(bad) => "{bad.reason}, on line {reader.line}"
        csv.RecordError(bad) => "{bad}"
      })
    }
  }

  if not problems.is_empty() { fail Invalid { problems } }
  plots
}

// One bad row refuses the whole file, since skipping it would leave a farmer off the list.
pub fn parse(text: Str, rules: Definitions) -> List<Plot> {
  claim if succeeds { last read_rows returned all and identical(all, result) }

  // There's a plot for each line that isn't empty, apart from the header.
  claim if succeeds {
    result.size == text.lines().count(line => not line.is_empty()) - 1
  }

  read_rows(open(text, rules), rules) catch csv.ParseError(e) { fail Invalid { problems: ["{e}"] } }
}
