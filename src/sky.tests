fn tilted(tilt: Tilt) -> Planet { Planet { name: "P", tilt, year: 360.0 } }
fn is_near(a: Vector, b: Vector) -> Bool { (a - b).length() < 1e-9 }

test "the Sun is over the equator at the equinoxes, whatever the tilt" (degrees: u8) {
  world = tilted(F64(degrees % 181))
  expect is_edge_on(toward_sun(world, each(0.0, 180.0, 360.0, 900.0)))
}

test "on a planet that lies on its side, the Sun stands over each pole in turn" {
  expect is_near(toward_sun(tilted(90.0), 90.0), vec3(0.0, 0.0, 1.0))
  expect is_near(toward_sun(tilted(90.0), 270.0), vec3(0.0, 0.0, -1.0))
}

test "a moon goes round once in its period, from its phase" {
  moon = Moon { name: "M", radius: 0.1, orbit: 3.0, period: 8.0, phase: 90.0 }
  expect is_near(moon_position(moon, each(0.0, 8.0, 8e9)), vec3(0.0, 3.0, 0.0))
  expect is_near(moon_position(moon, 2.0), vec3(-3.0, 0.0, 0.0))
}

test "an inclined moon crosses the equator at its node, going north" {
  moon = Moon { name: "M", radius: 0.1, orbit: 2.0, period: 4.0, inclination: 30.0, node: 90.0 }
  expect is_near(moon_position(moon, 0.0), vec3(0.0, 2.0, 0.0))
  expect is_near(moon_position(moon, 1.0), vec3(-(3.0.sqrt()), 0.0, 1.0))
}
