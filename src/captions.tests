import random
import ./planet { Moon, Ring }

const sideways = Planet { name: "P", tilt: 98.0, year: 360.0 }

expect season(sideways, 0.0) == "Northern spring equinox"
expect season(sideways, 89.0) == "Northern spring"
expect season(sideways, 90.0) == "Northern summer solstice"
expect season(sideways, 181.0) == "Northern autumn"
expect season(sideways, 359.9) == "Northern winter"
expect season(sideways, 360.0.nextafter(0.0)) == "Northern spring equinox"
expect season(Planet { ..sideways, tilt: each(0.0, 180.0) }, 90.0) == "No seasons"

expect sunlight(sideways, 180.0) == "Day 180: Sun over the equator"
expect sunlight(sideways, 90.0) == "Day 90: Sun over 82°N, never sets beyond 8°N"

expect sunlight(Planet { ..sideways, tilt: 23.4 }, 270.0)
  == "Day 270: Sun over 23.4°S, never sets beyond 66.6°S"

test "a day is printed as a plain decimal that reads back the same" (day: Day) {
  printed = sunlight(sideways, day).trim_prefix("Day ").cut(':').0 + ""
  expect printed.to_float() == day and printed.chars.all(c => c is '0'..='9' | '.')
}

test "a view at a quarter of any year is an equinox or a solstice" (digits: u64, scale: u8) {
  world = Planet { ..sideways, year: (1.0 + F64(digits)) * 10.0.powi(Int(scale % 40) - 25) }
  (views_per_season, quarter) = (each(1, 3, 7), each(0..4))
  day = span.days_around_year(world.year, 4 * views_per_season)[quarter * views_per_season]
  expect season(world, day) == turning_points[quarter]
  expect sunlight(world, day).ends_with(": Sun over the equator") == (quarter % 2 == 0)
}

test "a caption gives two latitudes that make sense, or says that the Sun is by the equator" (
  seed: u32,
) {
  // At a solstice the Sun's latitude is the tilt, so some of these are on the edge of rounding.
  var rng = random.new(seed)
  lean = each(90.0 * rng.float() * 0.1.powi(rng.below(8)), 0.05 + 1e-15 * F64(rng.below(41) - 20))
  world = Planet { ..sideways, tilt: each(lean, 180.0 - lean) }
  day = each(90.0, 180.0, 270.0, 360.0 * rng.float())
  overhead = (lean.to_radians().sin() * day.to_radians().sin()).asin().to_degrees()
  side = if overhead > 0.0 { "°N" } else { "°S" }
  match sunlight(world, day).words().list()[2..] {
    ["Sun", "over", "the", "equator"] => { expect overhead.abs() < 1e-10 }
    ["Sun", "almost", "over", "the", "equator"] => { expect 1e-11 < overhead.abs() < 0.050001 }
    ["Sun", "over", first, "never", "sets", "beyond", second] => {
      tropic = first.trim_suffix("{side},").to_float() else panic("a latitude")
      polar = second.trim_suffix(side).to_float() else panic("a latitude")
      expect tropic > 0.0 and polar < 90.0
      expect tropic.is_near(overhead.abs(), 0.050001)
      expect polar.is_near(90.0 - overhead.abs(), 0.050001)
    }
    else => panic("a caption has no other wording")
  }
}

fn listing(world: Planet, day: Day, azimuth: F64, sightings: [Sighting] = []) -> Text {
  view = Scene(world, Viewpoint { azimuth, elevation: 0.0, field: 3.0 }, day)
  Caption(0, world, Occasion { day }, view, sightings).listing()
}

const ringed = Planet {
  ..sideways,
  rings: [Ring { inner: 1.5, outer: 2.0, opacity: 0.5 }],
  moons: [
    Moon { name: "Io", radius: 0.1, orbit: 3.0, period: 1.0 },
    Moon { name: "Pan", radius: 0.2, orbit: 4.0, period: 2.0 },
  ],
}

expect listing(sideways, 0.0, 0.0)
  == "1. Northern spring equinox\n  Day 0: Sun over the equator\n  No eclipse is visible\n"

expect listing(ringed, 270.0, 40.0).contains("Rings: unlit face")
expect listing(ringed, 90.0, 0.0).contains("Rings: edge-on, so out of sight")
expect listing(ringed, 180.0, 40.0).contains("Rings: edge-on to the Sun")

test "each eclipse gets a line, with those of moons first and then the largest" {
  sightings = [
    Sighting { eclipse: Eclipse { caster: :globe, receiver: :rings }, pixel_count: 900 },
    Sighting { eclipse: Eclipse { caster: :moon(0), receiver: :globe }, pixel_count: 1 },
    Sighting { eclipse: Eclipse { caster: :rings, receiver: :moon(1) }, pixel_count: 30 },
  ]
  expect listing(ringed, 90.0, 40.0, sightings) == """
    1. Northern summer solstice
      Day 90: Sun over 82°N, never sets beyond 8°N
      Rings: lit face
      * Shadow of the rings on Pan (30 pixels)
      * Shadow of Io on the globe (1 pixel)
      * Shadow of the globe on the rings (900 pixels)

    """
}
