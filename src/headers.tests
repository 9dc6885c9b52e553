import ./plots { Column, cells_for, line_break_on, parse, parsed, problems_in }
import ./samples { plots_header, required_header, rules_without_gauges }

test "a header that isn't valid CSV has each of its errors named once" {
  unclosed = "a quote isn't closed, on line 1"
  expect problems_in(`plot,"notes`) == [unclosed]
  expect problems_in(`plot",notes,"`) == [
    "an unquoted cell contains a quote, on line 1 (put the whole cell in quotes, and double any quote inside it)",
    unclosed,
  ]
}

// ## A misspelled use_gauges

test "a plot's no is obeyed or refused, whatever its column is called" (
  drawn: Text?,
  is_first: Bool,
) {
  heading = drawn else "use_gauges"
  quoted = "\"{heading.replace(`"`, `""`)}\""
  row = "a,0,37,maize,2026-10-10"
  text = if is_first {
    "{quoted},{required_header}\nno,{row}"
  } else {
    "{required_header},{quoted}\n{row},no"
  }

  all = parsed(text) catch Invalid(_) { return }
  expect not all[0].may_use_gauges
}

test "other columns are ignored if no permission can be hiding in them" {
  expect parsed(
    "{required_header},farmer,use_gauges\na,0,37,maize,2026-10-10,Mutua,yes"
  )[0].may_use_gauges

  expect parse(
    "{required_header},farmer\na,0,37,maize,2026-10-10,Mutua",
    rules_without_gauges(),
  ).size == 1
}

test "preferred_gauge needs use_gauges beside it, like any other column" {
  text = "{required_header},preferred_gauge\na,-1.57,37.24,beans,2026-10-05,"
  expect problems_in(text + each("", "katumani")) == [no_permission_column]

  expect parse(text, rules_without_gauges()).size == 1
}

// ## A misspelled preferred_gauge

fn misspelling_refused(heading: Str) -> List<Text> {
  ["there's no column named preferred_gauge, and \"{heading}\" may be a misspelling of it"]
}

table Affix | text: Str {
  nothing   | ""
  preferred | "preferred"
  prefered  | "Prefered"
  notes     | "notes"
  hyphen    | "-"
  low_line  | "_"
  no_break  | "\u{a0}"
  comma     | ","
}

// A heading that mentions a gauge.
data GaugeHeading { before: [Affix; 2], is_guage: Bool, capitals: [Bool; 5], after: Affix }

fn GaugeHeading.text(self) -> Text {
  var text = @before[0].text + @before[1].text
  for at, letter in (if @is_guage { "guage" } else { "gauge" }).bytes {
    text.push_char(Char(if @capitals[at] { letter.upper_ascii() } else { letter }))
  }

  text + @after.text
}

test "under any heading that mentions a gauge, a plot's choice is obeyed or the heading is named" (
  drawn: GaugeHeading?,
  column: Column,
) {
  heading = drawn?.text() else "preferred_gauge"
  var headings = "{plots_header}".split(',').map(name => copy name)
  var cells = copy cells_for("a")[..6]
  headings.insert(column, "\"{heading}\"")
  cells.insert(column, "katumani")
  text = "{headings.join(",")}\n{cells.join(",")}"
  if heading.lower_ascii() == "preferred_gauge" {
    expect parsed(text)[0].preferred_gauge == some("katumani")
  } else {
    expect problems_in(text) == misspelling_refused(heading)
  }
}

test "the first heading that mentions a gauge is named, unless preferred_gauge is there too" {
  (others, problems) = each(
    ("Use Gauges,farmer,Preferred-GUAGE", misspelling_refused("Preferred-GUAGE")),
    ("use_gauges, Gauge Notes ,prefered_gauge", misspelling_refused("Gauge Notes")),
    ("use_gauges,gauge_notes,preferred_gauge", []),
    ("Use Gauges,preferred_language,mortgage", []),
    ("use_gauges,LANGUAGE,language_or_guage", misspelling_refused("language_or_guage")),
  )
  expect problems_in("{required_header},{others}") == problems
}

test "the header's other faults come before a misspelled preferred_gauge" {
  expect problems_in("{required_header},prefered_gauge") == [no_permission_column]
  expect problems_in("{plots_header},gauge,Gauge") == problems_in("{plots_header},farmer,Farmer")
  expect problems_in("{plots_header},\"Preferred\nGauge\"") == [line_break_on(1)]
  expect problems_in("plot,lat,longitude,crop,planted,use_gauges,prefered_gauge")
    == ["there's no column named latitude"]
}

test "without gauges in the definitions, a heading may mention one" {
  text = "{required_header},prefered_gauge\nA,-1.57,37.24,beans,2026-10-05,valley"
  expect parse(text, rules_without_gauges()).size == 1
}
