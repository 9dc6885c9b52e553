import ./samples {
  Site, choice_header, date, example_rules, katumani, plots_header, required_header,
  rules_with_gauges, rules_without_gauges, valley,
}

pub fn parsed(text: Str) -> List<Plot> { parse(text, example_rules()) }

pub fn problems_in(text: Str) -> List<Text> {
  _ = parsed(text) catch Invalid(e) { return e.problems }
  []
}

pub fn line_break_on(line: Int) -> Text { "a cell has a line break, on line {line}" }

const noted_header = "{plots_header},notes"

// A good plot's cells, from "latitude" to "use_gauges".
const beans = "-1.57,37.24,beans,2026-10-05,yes"

// A position in `noted_header`.
pub type Column = Size where it < 7

pub fn cells_for(id: Str) -> List<Text> { "{id},{beans},hill".split(',').map(cell => copy cell) }

test "columns are found by name, however a spreadsheet wrote them" {
  plots = parsed(
    "\u{feff}Farmer,Plot,Crop,Planted,Longitude,Latitude,Use gauges\r\n"
      + "\"Mutua, J\", K-1 ,maize,2026-10-10,37.26341234,-1.5,no\r\n"
  )
  expect plots.size == 1
  expect plots[0].id == "K-1" and plots[0].planted == date("2026-10-10")
  expect plots[0].location == Location { latitude: -1.5, longitude: 37.26341234 }
  expect not plots[0].may_use_gauges
  expect parsed("{required_header}\na,0,37,maize,2026-10-10")[0].may_use_gauges
}

test "every bad row is reported" {
  text = """
    {required_header}
    a,-1.5,37.2,maize,2026-10-10
    a,-1.5,37.2,maize,2026-10-10
    b,37.2,-1.5,maize,2026-10-10
    c,-1.5,37.2,millet,2026-10-10
    d,-1.5,37.2,maize,2062-10-10
    e,NaN,37.2,maize,2026-10-10
    ,-1.5,37.2,maize,2026-10-10
    f,-1.5,37.2,maize,10/11/2026
    """
  expect problems_in(text) == [
    "plot: repeats line 2, on line 3",
    "the location is outside the area, on line 4",
    `crop: "millet" isn't defined, on line 5`,
    "planted: must be from 2026-10-01 to 2026-11-30, on line 6",
    "latitude: must be from -90 to under 90, on line 7",
    "plot: can't be blank, on line 8",
    "planted: must be a date, such as 2026-01-02, on line 9",
  ]
}

test "a blank permission isn't taken for a yes" {
  expect problems_in("{plots_header}\na,0,37,maize,2026-10-10,").size == 1
}

test "a file of the wrong shape is refused" {
  expect problems_in("plot,lat,longitude,crop,planted") == ["there's no column named latitude"]
  expect problems_in("").size == 5
  expect problems_in("{required_header}\na,0,37")
    == ["a row has a different number of cells than the header, on line 2"]
}

// ## A preferred gauge

test "a plot names one gauge or none, and spaces around it are ignored" {
  id = each("valley", "Upper Valley", "007", "none", "null", "NA")
  var text = "{plots_header},{each("preferred_gauge", " Preferred Gauge ")}\n"
  cells: List<Text> = [id, " {id} ", "\" {id} \"", "", "  ", `""`, `" "`]
  for at, cell in cells { text.add("p{at},-1.57,37.24,beans,2026-10-05,yes,{cell}\n") }
  plots = parse(text, rules_with_gauges([katumani, Site { ..valley, id }]))
  expect plots[..3].all(plot => plot.preferred_gauge == some(id))
  expect plots[3..].all(plot => plot.preferred_gauge is none)
  expect parsed("{required_header}\na,0,37,maize,2026-10-10")[0].preferred_gauge is none
}

test "every row that names a gauge that it can't use is reported" {
  // The last two plots are 9.996 and 10.008 km from katumani.
  text = """
    {choice_header}
    a,-1.57,37.24,beans,2026-10-05,yes,"katumani,kitui"
    b,-1.57,37.24,beans,2026-10-05,no,valey
    c,-1.57,37.24,beans,2026-10-05,no,katumani
    d,-1.57,37.24,beans,2026-10-05,no,kitui
    e,-1.57,37.24,beans,2026-10-05,yes,kitui
    f,-1.4931,37.233,beans,2026-10-05,yes,katumani
    g,-1.4930,37.233,beans,2026-10-05,yes,katumani
    """
  expect problems_in(text) == [
    `preferred_gauge: "katumani,kitui" isn't defined, on line 2`,
    `preferred_gauge: "valey" isn't defined, on line 3`,
    `preferred_gauge: "katumani" can't be used, since use_gauges is no, on line 4`,
    `preferred_gauge: "kitui" can't be used, since use_gauges is no, on line 5`,
    `preferred_gauge: "kitui" is more than 10 km away (max_km), on line 6`,
    `preferred_gauge: "katumani" is more than 10 km away (max_km), on line 8`,
  ]
}

test "a gauge at exactly max_km can be named" {
  rules = rules_with_gauges([katumani], max_km: 0.0)
  expect parse("{choice_header}\na,-1.583,37.233,beans,2026-10-05,yes,katumani", rules).size == 1
}

// ## A plot for each line

fn row_with(id: Str, column: Size, cell: Str) -> Text {
  var cells = cells_for(id)
  cells[column] = cell
  cells.join(",")
}

table Note | text: Str {
  plain    | "hill"
  ditto    | `"`
  opening  | `"by the`
  closing  | `a pipe of 2"`
  quoted   | `"by the river, east"`
}

test "each line gives one plot or the file is refused, whatever the notes are" (
  heading: Note,
  notes: List<Note>,
) {
  ids = List.filled_by(notes.size, at => "p{at}")
  var text = "{plots_header},{heading.text}\n"
  for at, note in notes { text.add("{row_with(ids[at], 6, note.text)}\n") }
  plots = parsed(text) catch Invalid(_) { return }
  expect plots.map(plot => plot.id) == ids
}

table LineBreak | text: Str {
  lf            | "\n"
  cr            | "\r"
  crlf          | "\r\n"
  blank_line    | "\n\n"
}

type Edge = start | middle | end

data BrokenCell { column: Column, edge: Edge, line_break: LineBreak }

fn BrokenCell.among(self, take cells: List<Text>) -> Text {
  edit cell = cells[@column]
  cell.insert(
    match @edge {
      :start => 0
      :middle => 1
      :end => cell.size
    },
    @line_break.text,
  )
  cell = "\"{cell}\""
  cells.join(",")
}

type Written = blank | quoted_comma | doubled_quote | unknown_crop | short | broken(BrokenCell)

test "each row with a line break is named by its first line, along with other bad rows" (
  rows: List<Written>,
  is_crlf: Bool,
) {
  ending = if is_crlf { "\r\n" } else { "\n" }
  var text = copy noted_header, ids = List<Text>(), problems = List<Text>()
  for at, row in rows {
    id = "p{at}"
    text.add(ending)
    line = text.count("\n") + 1
    text.add(match row {
      :blank => ""
      :quoted_comma => row_with(id, 6, `"by the river, east"`)
      :doubled_quote => row_with(id, 6, `""""`)
      :unknown_crop => row_with(id, 3, "rice")
      :short => "{id},0,37"
      :broken(cell) => cell.among(cells_for(id))
    })

    match row {
      :blank => {}
      :quoted_comma | :doubled_quote => ids.push(id)
      :unknown_crop => problems.push("crop: \"rice\" isn't defined, on line {line}")
      :short =>
        problems.push("a row has a different number of cells than the header, on line {line}")
      :broken(_) => problems.push(line_break_on(line))
    }
  }

  expect problems_in(text) == problems
  if problems.is_empty() { expect parsed(text).map(plot => plot.id) == ids }
}

test "a heading with a line break is named, and so is a row below it" (
  heading: BrokenCell,
  cell: BrokenCell,
) {
  top = "\n{heading.among(noted_header.split(',').map(name => copy name))}\n"
  expect problems_in(top + cell.among(cells_for("a"))).filter(one => one.contains("line break"))
    == [line_break_on(2), line_break_on(top.count("\n") + 1)]
}

test "a line break is refused in an ignored column, at a cell's edge and in a heading" {
  rice = "B,-1.57,37.24,rice,2026-10-05,yes,"
  expect problems_in(
    "{noted_header}\nA,{beans},\"by the\nriver\"\n{rice}\nC,{beans},\"on the\nhill\"\n"
  ) == [line_break_on(2), `crop: "rice" isn't defined, on line 4`, line_break_on(5)]
  expect problems_in("{noted_header}\r\n\"A\r\n\",{beans},\r\n") == [line_break_on(2)]
  expect problems_in("{plots_header},\"notes\nA,{beans},\"\nB,{beans},\n") == [line_break_on(1)]
  expect problems_in("{plots_header},\"notes\nA,{beans},\"\n{rice}\n")
    == [line_break_on(1), `crop: "rice" isn't defined, on line 3`]
}

test "a line break is named even if its row is malformed" {
  expect problems_in("{plots_header},farmer,notes\nA,{beans},\",hill\nB,{beans},Mutua,\"\n")
    == [line_break_on(2)]
  expect problems_in("{noted_header}\nA,{beans},\"\nB,{beans},\n")
    == [line_break_on(2), "a quote isn't closed, on line 2"]
  expect problems_in("{noted_header}\nA,{beans},by the\rriver\nB,{beans},\"on the\nhill\"") == [
    line_break_on(2),
    "a CR isn't followed by an LF, on line 2 (a line has to end in LF or CRLF)",
    line_break_on(3),
  ]
}

test "quoted commas, doubled quotes, blank lines and CRLF endings are accepted" {
  file = "{noted_header}\r\nA,{beans},\"by the river, east\"\r\n\r\nB,{beans},\"\"\"\"\r\nC,{beans},\"a 2\"\" pipe\"\r\n"
  expect problems_in(file).is_empty()
}
