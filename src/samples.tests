// Sample inputs that several modules' tests share.
import time { Date }
import ./definitions { Definitions }
import ./plots { Plot }

pub const definitions_json: Str = embed "../example/definitions.json"

pub fn date(text: Str) -> Date { Date.parse(text) else panic("not a date") }

pub fn example_rules() -> Definitions { definitions.parse(definitions_json) }

// The example's definitions, with a gauge that's 3.3 km from -1.57, 37.24. Katumani is 1.6 km away.
pub fn definitions_with_gauge(id: Str) -> Text {
  place = `{"latitude": -1.60, "longitude": 37.24}`
  definitions_json.replace(`"kitui"`, "\"{id}\": {place}, \"kitui\"")
}

pub const plots_header = "plot,latitude,longitude,crop,planted,use_gauges"

pub fn plots_of(rows: Str) -> List<Plot> { plots.parse("{plots_header}\n{rows}", example_rules()) }
