import ./samples { date, definitions_json }

const header = "plot,latitude,longitude,crop,planted"

fn parsed(text: Str) -> List<Plot> { parse(text, definitions.parse(definitions_json)) }

fn problems_in(text: Str) -> List<Text> {
  _ = parsed(text) catch Invalid(e) { return e.problems }
  []
}

test "columns are found by name, however a spreadsheet wrote them" {
  plots = parsed(
    "\u{feff}Farmer,Plot,Crop,Planted,Longitude,Latitude,Use gauges\r\n"
      + "\"Mutua, J\", K-1 ,maize,2026-10-10,37.26341234,-1.5,no\r\n"
  )
  expect plots.size == 1
  expect plots[0].id == "K-1" and plots[0].planted == date("2026-10-10")
  expect plots[0].location == Location { latitude: -1.5, longitude: 37.26341234 }
  expect not plots[0].may_use_gauges
  expect parsed("{header}\na,0,37,maize,2026-10-10")[0].may_use_gauges
}

test "every bad row is reported" {
  text = """
    {header}
    a,-1.5,37.2,maize,2026-10-10
    a,-1.5,37.2,maize,2026-10-10
    b,37.2,-1.5,maize,2026-10-10
    c,-1.5,37.2,millet,2026-10-10
    d,-1.5,37.2,maize,2062-10-10
    e,NaN,37.2,maize,2026-10-10
    ,-1.5,37.2,maize,2026-10-10
    f,-1.5,37.2,maize,10/11/2026
    """
  expect problems_in(text) == [
    "plot: repeats line 2, on line 3",
    "the location is outside the area, on line 4",
    `crop: "millet" isn't defined, on line 5`,
    "planted: must be from 2026-10-01 to 2026-11-30, on line 6",
    "latitude: must be from -90 to under 90, on line 7",
    "plot: can't be blank, on line 8",
    "planted: must be a date, such as 2026-01-02, on line 9",
  ]
}

test "a blank permission isn't taken for a yes" {
  expect problems_in("{header},use_gauges\na,0,37,maize,2026-10-10,").size == 1
}

test "a plot's no is obeyed or refused, whatever its column is called" (
  heading: Text,
  is_first: Bool,
) {
  quoted = "\"{heading.replace(`"`, `""`)}\""
  row = "a,0,37,maize,2026-10-10"
  text = if is_first { "{quoted},{header}\nno,{row}" } else { "{header},{quoted}\n{row},no" }
  plots = parsed(text) catch Invalid(_) { return }
  expect not plots[0].may_use_gauges
}

test "other columns are ignored if no permission can be hiding in them" {
  expect parsed("{header},farmer,use_gauges\na,0,37,maize,2026-10-10,Mutua,yes")[0].may_use_gauges

  no_gauges = Definitions { ..definitions.parse(definitions_json), gauges: none }
  expect parse("{header},farmer\na,0,37,maize,2026-10-10,Mutua", no_gauges).size == 1
}

test "a file of the wrong shape is refused" {
  expect problems_in("plot,lat,longitude,crop,planted") == ["there's no column named latitude"]
  expect problems_in("").size == 5
  expect problems_in("{header}\na,0,37")
    == ["a row has a different number of cells than the header, on line 2"]
}
