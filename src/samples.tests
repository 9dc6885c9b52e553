// Sample inputs that several modules' tests share.
import time { Date }
import ./definitions { Definitions, GaugeId, Gauges, Km }
import ./places { Latitude, Location, Longitude }
import ./plots { Plot }

pub fn date(text: Str) -> Date { Date.parse(text) else panic("not a date") }

// ## Definitions

pub const definitions_json: Str = embed "../example/definitions.json"

pub fn example_rules() -> Definitions { definitions.parse(definitions_json) }

pub fn rules_without_gauges() -> Definitions { Definitions { ..example_rules(), gauges: none } }

pub data Site { id: GaugeId, location: Location }

pub fn site(id: Str, latitude: Latitude, longitude: Longitude) -> Site {
  Site { id, location: Location { latitude, longitude } }
}

// From the plots at -1.57, 37.24, katumani is 1.6 km away and valley is 3.3 km.
pub const katumani = site("katumani", -1.583, 37.233)
pub const valley = site("valley", -1.60, 37.24)

// The example's definitions, with these gauges in place of its own.
pub fn rules_with_gauges(sites: [Site], max_km: Km = 10.0) -> Definitions {
  permitted = Map.of(sites, one => (one.id, one.location))
  Definitions { ..example_rules(), gauges: Gauges { max_km, permitted } }
}

// ## Plots

pub const required_header = "plot,latitude,longitude,crop,planted"
pub const plots_header = "{required_header},use_gauges"
pub const choice_header = "{plots_header},preferred_gauge"

pub fn plots_of(rows: Str) -> List<Plot> { plots.parse("{plots_header}\n{rows}", example_rules()) }
