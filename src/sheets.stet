// Saves a report as two spreadsheets: the list of plots, and the evidence for each of their days.
import csv
import error
import file_trees
import system
import ./evidence { Day, Source }
import ./rain { Mm }
import ./report { Entry, Report }

const byte_order_mark = "\u{feff}"  // Excel needs this to read UTF-8.

const plot_columns: List<Text> = [
  "plot", "verdict", "reason", "rests_on_preliminary", "crop", "planted", "rains_started",
  "longest_dry_runs", "missing_days", "gauge_days", "preliminary_days",
]

fn plot_row(entry: Entry) -> List<Text> {
  Entry { plot, finding } = entry
  [
    plot.id,
    finding.verdict.name,
    finding.reason,
    if finding.rests_on_preliminary { "yes" } else { "no" },
    plot.crop,
    "{plot.planted}",
    finding.rains_started,
    finding.longest_dry_runs(),
    "{finding.counts.no_data + finding.counts.not_fetched}",
    "{finding.counts.from_gauges}",
    "{finding.counts.preliminary}",
  ]
}

const day_columns: List<Text> = ["plot", "date", "day", "mm", "source", "status", "stage"]

fn source_name(source: Source) -> Text {
  match source {
    :satellite(square) => "satellite {square.name()}"
    :gauge(near) => "gauge {near.id} at {near.km.to_fixed(1)} km"
  }
}

// Returns the cells from "day" to "status". A day that's still to come has no row.
fn reading_cells(day: Day, source_names: [Text], wet_mm: Mm) -> List<Text>? {
  match day {
    :measured(used) => [
      if used.mm < wet_mm { "dry" } else { "wet" },
      "{used.mm}",
      source_names[used.source],
      used.status.name,
    ]
    :no_data => ["no data", "", "", ""]
    :not_fetched => ["not fetched", "", "", ""]
    :to_come => none
  }
}

fn stages_on(entry: Entry, position: Size) -> Text {
  starts = entry.finding.crop_starts
  names = entry.plot.season.terms.crop.stages.filter_map(stage => {
    inside = starts.days.count(start => stage.window(start).has(position))
    if inside == 0 { return none }
    is_sure = inside == starts.days.size and not starts.may_have_failed
    some(if is_sure { stage.name } else { "perhaps {stage.name}" })
  })

  names.join("; ")
}

// The first column has the plot's id, and a spreadsheet mustn't turn 007 into 7.
fn new_sheet() -> csv.Writer { csv.Writer.for_people(',', [:words]) }

fn write_plots(found: Report, add: fn([u8]) fails error.Error) {
  var sheet = new_sheet()
  sheet.write_row(plot_columns)
  for entry in found.entries { sheet.write_row(plot_row(entry)) }
  add(byte_order_mark + sheet.take_text())
}

fn write_days(found: Report, add: fn([u8]) fails error.Error) {
  var sheet = new_sheet()
  sheet.write_row(day_columns)
  add(byte_order_mark + sheet.take_text())
  for entry in found.entries {
    season = entry.plot.season
    evidence = found.evidence(entry.plot)
    source_names = evidence.sources.map(source_name)
    for position, day in evidence.days {
      cells = reading_cells(day, source_names, season.terms.rains.wet_mm) else continue
      sheet.write_cell(entry.plot.id)
      sheet.write_cell("{season.date(position)}")
      for cell in cells { sheet.write_cell(cell) }
      sheet.write_cell(stages_on(entry, position))
      sheet.end_row()
    }

    add(sheet.take_text())
  }
}

// The folder appears whole or not at all, so a list is never beside another run's evidence.
pub fn save(found: Report, folder: Path) {
  options = system.TreeOptions { max_total_bytes: Size.largest(), mode: 0o666 }
  file_trees.save_tree_with(folder, options, (edit tree) => {
    tree.add_file("plots.csv", fill: add => write_plots(found, add))
    tree.add_file("days.csv", fill: add => write_days(found, add))
  })
}
