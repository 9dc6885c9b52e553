// Checks the header of the plots file, and finds the names of its columns.
import csv
import ./inputs { Invalid }
import ./raw_rows { RawRow }

const required_columns: List<Text> = ["plot", "latitude", "longitude", "crop", "planted"]
pub const optional_columns: [Str] = ["use_gauges", "preferred_gauge"]

const no_permission_column = "there's no column named use_gauges, which is needed if there are other columns, in case it's misspelled"

// A header whose columns are right. It has `problems` if it's on more than one line.
pub data Header { names: List<Text>, problems: List<Text> }

// Takes the file's text and its rows. Of the five faults below, the first that applies is named.
pub fn check(text: Str, rows: [RawRow], has_gauges: Bool) -> Header {
  claim if succeeds and result.problems.is_empty() {
    rows.size > 0 and not rows[0].has_line_break()
  }

  // 1. It isn't valid CSV, or repeats a name. A malformed row names its own error.
  columns = read_columns(text) catch e {
    fail refusal(if rows.any(raw => raw.error == some(e)) { [] } else { ["{e}"] }, rows)
  }

  // 2. It lacks a column that every file needs.
  missing = required_columns.filter(name => not columns.names.has(name))
  if not missing.is_empty() {
    fail refusal(missing.map(name => "there's no column named {name}"), rows)
  }

  // 3. It may have use_gauges under another name.
  if has_gauges and columns.may_hide_permissions() { fail refusal([no_permission_column], rows) }

  // 4. It has a line break. The rows can still be read, so their problems will follow this one.
  if rows[0].has_line_break() {
    return Header { names: columns.names, problems: rows[0].problems() }
  }

  // 5. It may have preferred_gauge under another name.
  if has_gauges and columns.misspelled_choice() is some(heading) {
    problem =
      "there's no column named preferred_gauge, and \"{heading}\" may be a misspelling of it"
    fail refusal([problem], rows)
  }

  Header { names: columns.names, problems: [] }
}

// Without the right columns, only the malformed rows can be named. The header may be one of them.
fn refusal(problems: [Text], rows: [RawRow]) -> Invalid {
  Invalid { problems: problems + rows.flat_map(raw => raw.problems()) }
}

// The headings as they were written, and the names that they stand for.
data Columns { headings: List<Text>, names: List<Text> }

fn column_name(heading: Str) -> Text { heading.trim().lower_ascii().replace(" ", "_") }

fn read_columns(text: Str) -> Columns {
  var reader = csv.named_reader(text, ',')
  headings = copy reader.names
  reader.rename_columns(column_name)
  Columns { headings, names: reader.names }
}

// Without use_gauges, any other column may be the plots' permissions.
fn Columns.may_hide_permissions(self) -> Bool {
  not @names.has("use_gauges") and @names.any(name => not required_columns.has(name))
}

// Returns the first heading that may be meant for preferred_gauge, if there's no such column.
fn Columns.misspelled_choice(self) -> Str? {
  if @names.has("preferred_gauge") { return none }
  heading = try @headings.first_where(may_mean_preferred_gauge)
  heading.trim()
}

// The "guage" in "language" isn't a misspelling.
fn may_mean_preferred_gauge(heading: Str) -> Bool {
  name = column_name(heading)
  name != "use_gauges" and (name.contains("gauge") or name.count("guage") > name.count("language"))
}
