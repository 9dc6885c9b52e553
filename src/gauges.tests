import ./places { Latitude, Location }
import ./samples { plots_of }

fn at(latitude: Latitude) -> Location { Location { latitude, longitude: 37.0 } }

// A hundredth of a degree is 1.1 km.
pub fn four_gauges() -> Gauges {
  var rule = Gauges { max_km: 10.0, permitted: Map() }
  rule.permitted["too far"] = at(0.09)
  rule.permitted["far"] = at(0.089)
  rule.permitted["near b"] = at(0.01)
  rule.permitted["near a"] = at(-0.01)
  rule
}

pub fn plot(use_gauges: Str = "yes") -> Plot { plots_of("a,0,37,beans,2026-10-01,{use_gauges}")[0] }

test "only permitted gauges within reach are used, nearest first" {
  expect near_gauges(plot(), four_gauges()).map(near => near.id) == ["near a", "near b", "far"]
  expect near_gauges(plot("no"), four_gauges()).is_empty()
  expect near_gauges(plot(), none).is_empty()
}

// Returns the place that's reached by going along a great circle.
fn place_from(start: Location, metres: F64, bearing_degrees: Int) -> Location {
  arc = metres / 6_371_000.0
  bearing = F64(bearing_degrees).to_radians()
  from = start.latitude.to_radians()
  to = (from.sin() * arc.cos() + from.cos() * arc.sin() * bearing.cos()).asin()
  east = (bearing.sin() * arc.sin() * from.cos()).atan2(arc.cos() - from.sin() * to.sin())
  Location { latitude: to.to_degrees(), longitude: start.longitude + east.to_degrees() }
}

type Hundredths = Int where -500 <= it <= 500
type Metres = Int where 1 <= it <= 9990
type Step = Int where 0 <= it <= 2
type Centimetres = Int where -49 <= it <= 49
type Bearing = Int where 0 <= it < 360

// A gauge that's `step` metres beyond the nearest, give or take less than half a metre.
data Sited { number: u8, step: Step, off_by: Centimetres, bearing: Bearing }

test "gauges go by the metre and then by id, whatever their direction or order" (
  north: Hundredths,
  east: Hundredths,
  nearest: Metres,
  drawn: List<Sited>,
) {
  location = Location { latitude: F64(north) / 100.0, longitude: 37.0 + F64(east) / 100.0 }
  sited = Map.of(drawn, one => ("g{one.number}", one))
  var rule = Gauges { max_km: 10.0, permitted: Map() }
  for id, one in sited {
    metres = F64(nearest + one.step) + F64(one.off_by) / 100.0
    rule.permitted[id] = place_from(location, metres, one.bearing)
  }

  expect ranked_gauges(Plot { ..plot(), location }, rule).map(near => near.id)
    == sited.map((id, one) => (one.step, id)).sorted().map(((_, id)) => id)
}

test "max_km isn't rounded to the metre" {
  var rule = Gauges { max_km: 10.0, permitted: Map() }
  rule.permitted["beyond"] = place_from(plot().location, 10_000.1, 90)
  rule.permitted["within"] = place_from(plot().location, 9_999.9, 90)
  expect near_gauges(plot(), rule).map(near => "{near.id} {near.km.to_fixed(4)}")
    == ["within 9.9999"]
}

fn order_if_named(id: Str, use_gauges: Str) -> Text {
  chooser = Plot { ..plot(use_gauges), preferred_gauge: id }
  ranked_gauges(chooser, four_gauges()).map(near => near.id).join(", ")
}

test "the named gauge comes first, and the others keep their order" {
  expect order_if_named("near a", "yes") == "near a, near b, far"
  expect order_if_named("near b", "yes") == "near b, near a, far"
  expect order_if_named("far", "yes") == "far, near a, near b"
}

test "naming a gauge doesn't bring it within reach, or permit it" {
  expect order_if_named("too far", "yes") == "near a, near b, far"
  expect order_if_named("far", "no") == ""
}
