fn square_at(latitude: Latitude, longitude: Longitude) -> Text {
  Location { latitude, longitude }.square().name()
}

test square_at {
  -1.5177, 37.2634       => "-1.525:37.275"
  0.0, 36.0              => "0.025:36.025"
  -0.0000001, 35.9999999 => "-0.025:35.975"
  0.15, 36.15            => "0.175:36.175"
  -0.15, -180.0          => "-0.125:-179.975"
}

test "distances match known ones" {
  nairobi = Location { latitude: -1.2921, longitude: 36.8219 }
  expect nairobi.km_to(nairobi) == 0.0
  expect nairobi.km_to(Location { latitude: -4.0435, longitude: 39.6682 }).round() == 440.0
  expect nairobi.km_to(Location { latitude: 1.2921, longitude: -143.1781 }).round() == 20015.0

  north = Location { latitude: 60.0, longitude: 0.0 }
  expect north.km_to(Location { ..north, longitude: 1.0 }).to_fixed(1) == "55.6"
}
