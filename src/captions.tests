import ./planet { Moon, Ring }

const sideways = Planet { name: "P", tilt: 98.0, year: 360.0 }

expect season(sideways, 0.0) == "Northern spring equinox"
expect season(sideways, 89.0) == "Northern spring"
expect season(sideways, 90.0) == "Northern summer solstice"
expect season(sideways, 181.0) == "Northern autumn"
expect season(sideways, 359.9) == "Northern winter"
expect season(sideways, 360.0.nextafter(0.0)) == "Northern spring equinox"
expect season(Planet { ..sideways, tilt: each(0.0, 180.0) }, 90.0) == "No seasons"

expect sunlight(sideways, Occasion { day: 180.0 }) == "Day 180: Sun over the equator"
expect sunlight(sideways, Occasion { day: 90.0 }) == "Day 90: Sun over 82°N, never sets beyond 8°N"

expect sunlight(Planet { ..sideways, tilt: 23.4 }, Occasion { day: 270.0 })
  == "Day 270: Sun over 23.4°S, never sets beyond 66.6°S"

fn listing(world: Planet, day: Day, azimuth: F64, sightings: [Sighting] = []) -> Text {
  view = Scene(world, Viewpoint { azimuth, elevation: 0.0, field: 3.0 }, day)
  Caption(0, world, Occasion { day }, view, sightings).listing()
}

const ringed = Planet {
  ..sideways,
  rings: [Ring { inner: 1.5, outer: 2.0, opacity: 0.5 }],
  moons: [
    Moon { name: "Io", radius: 0.1, orbit: 3.0, period: 1.0 },
    Moon { name: "Pan", radius: 0.2, orbit: 4.0, period: 2.0 },
  ],
}

expect listing(sideways, 0.0, 0.0)
  == "1. Northern spring equinox\n  Day 0: Sun over the equator\n  No eclipse is visible\n"

expect listing(ringed, 270.0, 40.0).contains("Rings: unlit face")
expect listing(ringed, 90.0, 0.0).contains("Rings: edge-on, so out of sight")
expect listing(ringed, 180.0, 40.0).contains("Rings: edge-on to the Sun")

test "each eclipse gets a line, with those of moons first and then the largest" {
  sightings = [
    Sighting { eclipse: Eclipse { caster: :globe, receiver: :rings }, pixel_count: 900 },
    Sighting { eclipse: Eclipse { caster: :moon(0), receiver: :globe }, pixel_count: 1 },
    Sighting { eclipse: Eclipse { caster: :rings, receiver: :moon(1) }, pixel_count: 30 },
  ]
  expect listing(ringed, 90.0, 40.0, sightings) == """
    1. Northern summer solstice
      Day 90: Sun over 82°N, never sets beyond 8°N
      Rings: lit face
      * Shadow of the rings on Pan (30 pixels)
      * Shadow of Io on the globe (1 pixel)
      * Shadow of the globe on the rings (900 pixels)

    """
}
