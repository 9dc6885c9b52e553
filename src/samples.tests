// Sample inputs that several modules' tests share.
import time { Date }
import ./definitions { Definitions }
import ./plots { Plot }

pub const definitions_json: Str = embed "../example/definitions.json"

pub fn date(text: Str) -> Date { Date.parse(text) else panic("not a date") }

pub fn example_rules() -> Definitions { definitions.parse(definitions_json) }

pub const plots_header = "plot,latitude,longitude,crop,planted,use_gauges"

pub fn plots_of(rows: Str) -> List<Plot> { plots.parse("{plots_header}\n{rows}", example_rules()) }
