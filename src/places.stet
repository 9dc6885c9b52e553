// Places on the ground, and the satellite's squares that cover them.

pub type Latitude = F64 where -90.0 <= it < 90.0, "must be from -90 to under 90"
pub type Longitude = F64 where -180.0 <= it < 180.0, "must be from -180 to under 180"

pub data Location { latitude: Latitude, longitude: Longitude }

pub data Area { south: Latitude, north: Latitude, west: Longitude, east: Longitude }
  where south <= north and west <= east, "has its sides swapped"

pub fn Area.has(self, place: Location) -> Bool {
  @south <= place.latitude <= @north and @west <= place.longitude <= @east
}

const earth_radius_km = 6371.0

// The great-circle distance, by the haversine formula.
pub fn Location.km_to(self, other: Location) -> F64 {
  north = (other.latitude - @latitude).to_radians()
  east = (other.longitude - @longitude).to_radians()
  narrowing = @latitude.to_radians().cos() * other.latitude.to_radians().cos()
  haversine = (north / 2.0).sin().powi(2) + narrowing * (east / 2.0).sin().powi(2)

  // Rounding can take this just past 1 for places on opposite sides of the earth.
  2.0 * earth_radius_km * haversine.clamp(0.0, 1.0).sqrt().asin()
}

// A square of the satellite's 0.05° grid, counted north from the equator and east from Greenwich.
pub data Square { row: Int, column: Int }

Square is Ordered

type Degrees = Decimal(3)
const square_side: Degrees = 0.05

// Dividing as floats would put some places on an edge, such as 0.15, in the wrong square.
fn grid_index(degrees: F64) -> Int {
  exact = Degrees.from_float(degrees, :floor) else panic("a coordinate is at most 180")
  exact.units.floor_div(square_side.units)
}

fn grid_centre(index: Int) -> Degrees { square_side * index + square_side.div(2, :down) }

// A place on an edge belongs to the square to its north or east.
pub fn Location.square(self) -> Square {
  Square { row: grid_index(@latitude), column: grid_index(@longitude) }
}

// A square is named for its centre, as in "-1.525:37.275".
pub fn Square.name(self) -> Text { "{grid_centre(@row)}:{grid_centre(@column)}" }
