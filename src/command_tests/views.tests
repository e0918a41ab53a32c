// What a run draws in a view, and the shadows that it lists there.
import server/scenarios
import ../camera { Viewpoint }
import ../drawing { draw_panels }
import ../listing { list_captions }
import ../main {
  BandEntry, MoonEntry, PlanetFile, RingEntry, far_moon, from_sun, list_for, sample, saved_picture,
  thin_ring, with_tool,
}
import ../occasions { Occasion }
import ../plate
import ../sky { Day }

test "the plate and the list are of the planet, days and viewpoint that were given" with scenarios {
  world = sample().parsed()
  (options, viewpoint, days): (Str, Viewpoint, List<Day>) = each(
    ("-n 2", Viewpoint { azimuth: 40.0, elevation: 35.0, field: 1.06 * 2.83 }, [0.0, 1800.0]),
    (
      "-d 2000 -d 300 --azimuth -20 --elevation 10 --follow-sun --field 2",
      Viewpoint { azimuth: -20.0, elevation: 10.0, follows_sun: true, field: 2.0 },
      [2000.0, 300.0],
    ),
  )
  panels = draw_panels(world, viewpoint, days.map(day => Occasion { day }), 20)
  viewer = if viewpoint.follows_sun { "goes round with the Sun" } else { "is fixed in space" }
  subtitle = "Its axis is tilted by 98°, and its year is 3600 days long. The viewer {viewer}."
  with_tool(() => {
    expect list_for(sample(), "-s 20 {options}")
      == list_captions(panels.map(panel => panel.caption))
    expect saved_picture() == plate.compose("Seasons of Thalia", subtitle, panels, 20).ppm()
  })
}

test "a planet without rings lists its moon's shadow to the pixel" with scenarios {
  given = PlanetFile { tilt: 98.0, moons: [MoonEntry { ..far_moon, orbit: 30.0 }] }
  with_tool(() => {
    expect list_for(given, "-d 0 --field 1.5") == """
      1. Northern spring equinox
        Day 0: Sun over the equator
        * Shadow of Far on the globe (542 pixels)

      """
  })
}

test "a shadow of a single pixel is listed" with scenarios {
  speck = MoonEntry {
    name: "Speck",
    radius: 0.02,
    orbit: 9.0,
    period: 360.0,
    phase: -0.3,
    inclination: 90.0,
    node: 0.3,
  }

  given = PlanetFile { tilt: 0.0, moons: [speck] }
  with_tool(() => {
    expect list_for(given, "--day 0 --azimuth 0 --elevation 6.7 --field 3 --size 60") == """
      1. No seasons
        Day 0: Sun over the equator
        * Shadow of Speck on the globe (1 pixel)

      """
  })
}

test "a moon's shadow that's lost in an opaque ring's isn't listed" with scenarios {
  ring = RingEntry { inner: 1.0, outer: 5.0, opacity: 1.0 }
  moon = MoonEntry { name: "M", radius: 0.05, orbit: 100.0, period: 360.0, inclination: 29.504 }
  given = PlanetFile { tilt: 30.0, rings: [ring], moons: [moon] }
  with_tool(() => {
    expect list_for(given, "--day 90 --azimuth 90 --elevation -60 --field 0.2 --size 16") == """
      1. Northern summer solstice
        Day 90: Sun over 30°N, never sets beyond 60°N
        Rings: unlit face
        * Shadow of the rings on the globe (256 pixels)

      """
  })
}

// What's listed for a view of the rings' lit face that has no eclipse.
fn uneclipsed(title: Str, sunlight: Str) -> Text {
  "{title}\n  {sunlight}\n  Rings: lit face\n  No eclipse is visible\n"
}

const opaque_ring = RingEntry { ..thin_ring, opacity: 1.0 }

test "from the Sun, the globe and an opaque ring hide their own shadows" with scenarios {
  ringed = PlanetFile { tilt: 30.0, rings: [opaque_ring] }
  spring = "Day 30: Sun over 14.5°N, never sets beyond 75.5°N"
  summer = "Day 90: Sun over 30°N, never sets beyond 60°N"
  with_tool(() => {
    expect list_for(ringed, "-d 30 -d 90 {from_sun}")
      == uneclipsed("1. Northern spring", spring)
        + "\n"
        + uneclipsed("2. Northern summer solstice", summer)

    // This viewer is fixed in space, and has the Sun straight behind him.
    expect list_for(ringed, "-d 90 --azimuth 90 --elevation 0")
      == uneclipsed("1. Northern summer solstice", summer)
  })
}

test "from the Sun, a flattened planet with nearly closed rings has no eclipse" with scenarios {
  flattened = PlanetFile { tilt: 98.0, flattening: 0.1, rings: [opaque_ring] }
  with_tool(() => {
    expect list_for(flattened, "-d 10 -d 350 {from_sun}")
      == uneclipsed("1. Northern spring", "Day 10: Sun over 9.9°N, never sets beyond 80.1°N")
        + "\n"
        + uneclipsed("2. Northern winter", "Day 350: Sun over 9.9°S, never sets beyond 80.1°S")
  })
}

test "from the Sun, a moon and the rings show no shadow on each other" with scenarios {
  (ring, phase, inclination) = each(
    (RingEntry { inner: 1.6, outer: 2.5, opacity: 0.5 }, 30.0, 20.0),
    (RingEntry { inner: 1.5, outer: 2.5, opacity: 1.0 }, 120.0, 30.0),
  )
  pip = MoonEntry { name: "Pip", radius: 0.3, orbit: 3.0, period: 360.0, phase, inclination }
  with_tool(() => {
    expect list_for(PlanetFile { tilt: 45.0, rings: [ring], moons: [pip] }, "-d 90 {from_sun}")
      == uneclipsed("1. Northern summer solstice", "Day 90: Sun over 45°N, never sets beyond 45°N")
  })
}

test "a narrow ring that's face-on has no eclipse" with scenarios {
  given = PlanetFile { tilt: 90.0, rings: [RingEntry { inner: 2.0, outer: 2.001, opacity: 0.8 }] }
  with_tool(() => {
    expect list_for(given, "-d 90 --azimuth 90 --elevation 0 --field 2.2")
      == uneclipsed("1. Northern summer solstice", "Day 90: Sun over 90°N, never sets beyond 0°N")
  })
}

// The file of a dome picture that has an upright planet's equator across its middle.
fn globe_picture(color: Text?, bands: List<BandEntry>) -> List<u8> {
  expect list_for(
    PlanetFile { tilt: 0.0, color, bands },
    "--dome --size 201 --azimuth 0 --elevation 0",
  ) == "1. No seasons\n  Day 0: Sun over the equator\n  No eclipse is visible\n"
  saved_picture() else panic("the picture was saved")
}

const brown = "#8b4513"

fn band(from: Int, to: Int, color: Str = brown) -> BandEntry {
  BandEntry { from: F64(from), to: F64(to), color }
}

test "a globe that's brown at every latitude has no stripes" with scenarios {
  (color, bands): (Text?, List<BandEntry>) = each(
    (none, [band(-90, 0), band(0, 90)]),
    (none, List.filled_by(180, index => band(index - 90, index - 89))),
    (brown, [band(0, 30, "white"), band(0, 30)]),
  )
  with_tool(() => {
    drawn = globe_picture(color, bands)
    middle = "P6\n201 201\n255\n".size + 3 * (99 * 201 + 100)
    expect drawn[middle..middle + 3] == [133, 66, 18]
    expect drawn == globe_picture(color, [band(-90, 90)])
  })
}
