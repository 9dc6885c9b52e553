// Saves a report as spreadsheets: the list of plots, the evidence for their days, and any warnings.
import csv
import error
import file_trees
import system
import time
import unicode
import ./definitions { Season }
import ./dry_runs { has_dry_run }
import ./evidence { Evidence }
import ./fetched { Source }
import ./rain { Mm, extremes }
import ./report { Entry, Report, Warnings }
import ./warnings { Warning }

const byte_order_mark = "\u{feff}"  // Excel needs this to read UTF-8.

const plot_columns: List<Text> = [
  "plot", "verdict", "reason", "rests_on_preliminary", "crop", "planted", "rains_started",
  "longest_dry_runs", "missing_days", "gauge_days", "preliminary_days",
]

fn plot_row(entry: Entry) -> List<Text> {
  claim result.size == plot_columns.size
  claim result[0] == entry.plot.id and result[1] == entry.finding.verdict.name
  claim (result[3] == "yes") == entry.finding.rests_on_preliminary

  Entry { plot, finding } = entry
  [
    plot.id,
    finding.verdict.name,
    finding.reason,
    if finding.rests_on_preliminary { "yes" } else { "no" },
    plot.crop,
    "{plot.planted}",
    finding.rains_started,
    finding.longest_dry_runs(),
    "{finding.counts.no_data + finding.counts.not_fetched}",
    "{finding.counts.from_gauges}",
    "{finding.counts.preliminary}",
  ]
}

const day_columns: List<Text> = ["plot", "date", "day", "mm", "source", "status", "stage"]

fn source_name(source: Source) -> Text {
  match source {
    :satellite(square) => "satellite {square.name()}"
    :gauge(near) => "gauge {near.id} at {near.km.to_fixed(1)} km"
  }
}

// Shows two places, and any more that the amount has.
fn mm_text(mm: Mm) -> Text {
  all_places = "{mm}"
  all_places.first_bytes(max(all_places.size - 4, all_places.without_trailing_zeros().size))
}

// Whether a day would count toward a dry spell.
spec fn counts_as_dry(rain: [Mm], position: Int, wet_mm: Mm) -> Bool {
  has_dry_run(rain, position, position + 1, 1, wet_mm)
}

// Returns the cells from "date" to "status". A day that's still to come has no row.
fn day_cells(
  season: Season,
  evidence: Evidence,
  source_names: [Text],
  position: Size,
) -> List<Text>? {
  require position < evidence.days.size
  spec day = evidence.days[position]
  claim (result is none) == (day is :to_come)
  claim if result is some(cells) { cells.size == 5 and cells[0] == "{season.date_at(position)}" }

  // A day is called dry or wet just when it's measured and the verdict counts it that way.
  claim if result is some(cells) {
    is_dry = counts_as_dry(extremes(evidence.amounts()).driest, position, season.terms.rains.wet_mm)
    (cells[1] == "dry") == (day is :measured(_) and is_dry)
      and (cells[1] == "wet") == (day is :measured(_) and not is_dry)
  }

  // A measured day has its one source's reading, and any other has no amount or source.
  claim if result is some(cells) {
    if day is :measured(used) {
      cells[2] == mm_text(used.mm)
        and cells[3] == source_names[used.source]
        and cells[4] == used.status.name
    } else {
      every cell in cells[2..] { cell.is_empty() }
    }
  }

  date = "{season.date(position)}"
  match evidence.days[position] {
    :measured(used) => [
      date,
      if used.mm < season.terms.rains.wet_mm { "dry" } else { "wet" },
      mm_text(used.mm),
      source_names[used.source],
      used.status.name,
    ]
    :no_data => [date, "no data", "", "", ""]
    :not_fetched => [date, "not fetched", "", "", ""]
    :to_come => none
  }
}

fn stages_on(entry: Entry, position: Size) -> Text {
  starts = entry.finding.crop_starts
  names = entry.plot.season.terms.crop.stages.filter_map(stage => {
    inside = starts.days.count(start => stage.window(start).has(position))
    if inside == 0 { return none }
    is_sure = inside == starts.days.size and not starts.may_have_failed
    some(if is_sure { stage.name } else { "perhaps {stage.name}" })
  })

  names.join("; ")
}

const warning_columns: List<Text> = [
  "plot", "crop", "due", "reason", "rests_on_preliminary", "possible", "stages", "dry_days_now",
]

fn warning_row(warning: Warning) -> List<Text> {
  Warning { id, crop, due, possible, dry_days_now } = warning
  [
    id,
    crop,
    if due is some(own) { "{own.date}" } else { "" },
    due?.reason else "",
    if warning.rests_on_preliminary() { "yes" } else { "no" },
    if possible is some(own) { "{own.date}" } else { "" },
    if possible is some(own) { own.stages_text() } else { "" },
    dry_days_now.text(),
  ]
}

// Whether an id has a digit and one run of letters, which is a month, as in MAR-14.
fn looks_like_a_date(id: Str) -> Bool {
  runs = unicode.split_where(id, c => not unicode.is_letter(c)).filter(run => not run.is_empty())
  [word] = runs else return false
  is_month = word.equals_no_case_ascii("Sept")
    or time.month_names.any(
      name => word.equals_no_case_ascii(name) or word.equals_no_case_ascii(name.first_bytes(3))
    )
  is_month and id.bytes.any(byte => byte.is_digit())
}

// Returns a writer for rows that begin with `id`. A spreadsheet mustn't turn 007 into 7, or MAR-14
// into a date. Only :codes marks the second, but it would mark MKS-001 too.
fn writer_for(id: Str) -> csv.Writer {
  csv.Writer.for_people(',', [if looks_like_a_date(id) { :codes } else { :words }])
}

fn header_text(columns: [Text]) -> Text {
  var writer = csv.Writer.for_people(',')
  writer.write_row(columns)
  byte_order_mark + writer.take_text()
}

// Writes a sheet with a row for each item. Each row begins with a plot's id.
fn write_sheet<T>(
  columns: [Text],
  items: [T],
  row_of: fn(T) -> List<Text>,
  add: fn([u8]) fails error.Error,
) {
  var text = header_text(columns)
  for item in items {
    cells = row_of(item)
    var writer = writer_for(cells[0])
    writer.write_row(cells)
    text.add(writer.take_text())
  }

  add(text)
}

fn write_days(found: Report, add: fn([u8]) fails error.Error) {
  add(header_text(day_columns))
  for entry in found.entries {
    var sheet = writer_for(entry.plot.id)
    evidence = found.evidence(entry.plot)
    source_names = evidence.sources.map(source_name)
    for position in 0..evidence.days.size {
      cells = day_cells(entry.plot.season, evidence, source_names, position) else continue
      sheet.write_cell(entry.plot.id)
      for cell in cells { sheet.write_cell(cell) }
      sheet.write_cell(stages_on(entry, position))
      sheet.end_row()
    }

    add(sheet.take_text())
  }
}

// The folder appears whole or not at all, so a list is never beside another run's evidence.
pub fn save(found: Report, warned: Warnings?, folder: Path) {
  options = system.TreeOptions { max_total_bytes: Size.largest(), mode: 0o666 }
  file_trees.save_tree_with(folder, options, (edit tree) => {
    tree.add_file("plots.csv", fill: add => write_sheet(plot_columns, found.entries, plot_row, add))
    tree.add_file("days.csv", fill: add => write_days(found, add))
    if warned is some(own) {
      tree.add_file(
        "warnings.csv",
        fill: add => write_sheet(warning_columns, own.listed, warning_row, add),
      )
    }
  })
}
