// Runs with --find.
import server/scenarios { CommandResult, read_file, write_file }
import ../camera { Viewpoint }
import ../captions
import ../drawing { draw_panels }
import ../eclipses { Eclipse }
import ../main {
  MoonEntry, PlanetFile, RingEntry, from_sun, list_for, plain, printed_days, run_on, sample,
  saved_picture, with_far_moon, with_tool, with_two_rings_and_pip,
}
import ../model { Model }
import ../occasions { Occasion }
import ../plate

test "a search names each eclipse that it shows, and counts those that it passed over"
    with scenarios {
  with_tool(() => {
    expect list_for(with_far_moon, "--find -n 2 --field 1.5") == """
      1. No seasons
        Found: Far on the globe, day 0 to 0.0647
        Day 0.0323: Sun over the equator
        * Shadow of Far on the globe (834 pixels)

      2. No seasons
        Found: Far on the globe, day 9.1661 to 9.2954
        Day 9.2308: Sun over the equator
        * Shadow of Far on the globe (611 pixels)

      Shown: 2. Passed over: 1.

      """
  })
}

test "a search times the rings as one sheet, and gives each eclipse its own view" with scenarios {
  with_tool(() => {
    expect list_for(with_two_rings_and_pip, "--find --from 200 --to 202.3") == """
      1. Northern spring
        Found: the rings on Pip, day 200 to 200.1526
        Day 200.0763: Sun over 19.8°N, never sets beyond 70.2°N
        Rings: lit face
        * Shadow of the rings on Pip (116 pixels)
        * Shadow of the globe on the rings (2,313 pixels)
        * Shadow of the rings on the globe (1,595 pixels)

      2. Northern spring
        Found: Pip on the rings, day 200.6527 to 201.3019
        Day 200.9773: Sun over 19.9°N, never sets beyond 70.1°N
        Rings: lit face
        * Shadow of Pip on the globe (211 pixels)
        * Shadow of Pip on the rings (205 pixels)
        * Shadow of the globe on the rings (2,303 pixels)
        * Shadow of the rings on the globe (1,601 pixels)

      3. Northern spring
        Found: Pip on the globe, day 200.8865 to 201.1467
        Day 201.0166: Sun over 19.9°N, never sets beyond 70.1°N
        Rings: lit face
        * Shadow of Pip on the rings (195 pixels)
        * Shadow of Pip on the globe (157 pixels)
        * Shadow of the globe on the rings (2,303 pixels)
        * Shadow of the rings on the globe (1,598 pixels)

      4. Northern spring
        Found: the rings on Pip, day 201.8028 to 202.3
        Day 202.0514: Sun over 20°N, never sets beyond 70°N
        Rings: lit face
        * Shadow of the globe on Pip (111 pixels)
        * Shadow of the rings on Pip (52 pixels)
        * Shadow of the globe on the rings (2,287 pixels)
        * Shadow of the rings on the globe (1,591 pixels)

      5. Northern spring
        Found: the globe on Pip, day 202.0368 to 202.296
        Day 202.1664: Sun over 20°N, never sets beyond 70°N
        Rings: lit face
        * Shadow of the globe on Pip (201 pixels)
        * Shadow of the globe on the rings (2,286 pixels)
        * Shadow of the rings on the globe (1,590 pixels)

      Shown: 5. Passed over: 0.

      """
  })
}

test "a search that shows nothing prints just its counts, and leaves the plate alone"
    with scenarios {
  with_tool(() => {
    expect run_on(with_far_moon, "--find --from 1 --to 100 {from_sun}")
      == CommandResult { exit_code: 1, stdout: "Shown: 0. Passed over: 21.\n" }
    expect saved_picture() is none

    write_file("p.ppm", "old")
    expect run_on(plain, "-s 16 --find")
      == CommandResult { exit_code: 1, stdout: "Shown: 0. Passed over: 0.\n" }
    expect read_file("p.ppm") == "old"
  })
}

test "a found view is the one that --day draws for its printed day, with one more line"
    with scenarios {
  world = sample().parsed()
  viewpoint = Viewpoint { azimuth: -20.0, elevation: 10.0, follows_sun: true, field: 2.9 }
  view = "-s 32 --azimuth -20 --elevation 10 --follow-sun --field 2.9"
  with_tool(() => {
    list = list_for(sample(), "{view} --find -n 1 --from {each(0.0, 333.3, 987654.321)}")
    (lines, day, found_plate) = (list.lines(), printed_days(list)[0], saved_picture())
    again = list_for(sample(), "{view} -d {day}")
    expect again.lines() == lines[..1] + lines[2..lines.size - 2]

    var panels =
      draw_panels(world, viewpoint, [Occasion { day: day.to_float() else panic("a day") }], 32)
    subtitle = captions.subtitle(world, viewpoint)
    expect saved_picture() == plate.compose("Seasons of Thalia", subtitle, panels, 32).ppm()

    panels[0].caption.facts = lines[1..4].map(line => "{line.trim()}")
    expect found_plate == plate.compose("Seasons of Thalia", subtitle, panels, 32).ppm()
  })
}

test "Titania's shadow is found on Uranus, 14,000 days into the span" with scenarios {
  uranus = PlanetFile {
    name: "Uranus",
    tilt: 97.77,
    year: 30687.0,
    flattening: 0.0229,
    rings: [RingEntry { inner: 2.0, outer: 2.0023, opacity: 0.8 }],
    moons: [
      MoonEntry { name: "Ariel", radius: 0.0227, orbit: 7.47, period: 2.52, phase: 70.0 },
      MoonEntry { name: "Titania", radius: 0.0309, orbit: 17.07, period: 8.706, phase: 200.0 },
    ],
  }

  options = `--find --of Titania --on "the globe" --from 1000 -n 2 --follow-sun`
  with_tool(() => {
    expect list_for(uranus, options) == """
      1. Northern summer
        Found: Titania on the globe, day 15060.8869 to 15060.9275
        Day 15060.9072: Sun over 3.3°N, never sets beyond 86.7°N
        Rings: unlit face
        * Shadow of Titania on the globe (140 pixels)
        * Shadow of the rings on the globe (245 pixels)
        * Shadow of the globe on the rings (240 pixels)

      2. Northern summer
        Found: Titania on the globe, day 15069.5844 to 15069.6414
        Day 15069.6129: Sun over 3.2°N, never sets beyond 86.8°N
        Rings: unlit face
        * Shadow of Titania on the globe (182 pixels)
        * Shadow of the rings on the globe (246 pixels)
        * Shadow of the globe on the rings (230 pixels)

      Shown: 2. Passed over: 0.

      """
  })
}

test "one moon's shadow is found on another" with scenarios {
  ada = MoonEntry { name: "Ada", radius: 0.2, orbit: 2.0, period: 2.0, phase: 100.0 }
  bo = MoonEntry { name: "Bo", radius: 0.15, orbit: 2.9, period: 3.5, phase: 20.0 }
  given = PlanetFile { tilt: 0.0, moons: [ada, bo] }
  with_tool(() => {
    expect list_for(given, "--find --of Bo --on Ada --to 30 -n 2") == """
      1. No seasons
        Found: Bo on Ada, day 0.0945 to 0.1839
        Day 0.1392: Sun over the equator
        * Shadow of Bo on Ada (255 pixels)

      2. No seasons
        Found: Bo on Ada, day 2.8465 to 3.0013
        Day 2.9239: Sun over the equator
        * Shadow of Bo on Ada (345 pixels)

      Shown: 2. Passed over: 0.

      """
  })
}

test "a shadow that's out of sight midway is shown at a later moment" with scenarios {
  options = `--find --on "the globe" --from 5 --to 12 --azimuth 130 --elevation 0`
  with_tool(() => {
    expect list_for(with_far_moon, options) == """
      1. No seasons
        Found: Far on the globe, day 9.1661 to 9.2954
        Day 9.2566: Sun over the equator
        * Shadow of Far on the globe (22 pixels)

      Shown: 1. Passed over: 0.

      """
  })
}

test "--of keeps one caster, and --on one receiver" with scenarios {
  (option, count) = each(("--of Far", 10), ("--on Far", 11), (`--of "the globe"`, 11))
  with_tool(() => {
    expect run_on(with_far_moon, "-s 16 --find --from 1 --to 100 {from_sun} {option}").stdout
      == "Shown: 0. Passed over: {count}.\n"
  })
}

test "whatever its period, a moon's eclipse is found only if it lasts as long as is said"
    with scenarios {
  period = F64.from_decimal(each(1000, 3700, 9999), each(-11..=-3))
  moon = MoonEntry { name: "M", radius: 0.3, orbit: 2.0, period }
  given = PlanetFile { tilt: 0.0, year: 100.0, moons: [moon] }
  world = given.parsed()
  with_tool(() => {
    result = run_on(given, "-s 16 --find --of M --to 0.02 -n 3")
    found = result.stdout.lines().filter_map(line => line.strip_prefix("  Found: M on the globe, "))
    for days in found {
      [start, end] = days.words().filter_map(word => word.to_float()) else panic("two days")
      for step in 0..=31 {
        // The printed ends are rounded, so this keeps just inside them.
        day = start + 0.0001 + (end - start - 0.0002) * F64(step) / 31.0
        seen = Model(world, Viewpoint { azimuth: 0.0, elevation: 0.0, field: 3.0 }, day)
        expect seen.clearance(Eclipse { caster: :moon(0), receiver: :globe }) < 0.0
      }
    }

    // An eclipse takes 23% of this orbit, and is ignored if that's under a thousandth of a day.
    expect result.exit_code == if period < 0.001 { 2 } else if period < 0.004 { 1 } else { 0 }
    expect found.is_empty() == (result.exit_code != 0)
  })
}
