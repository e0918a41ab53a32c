// Runs with --dome.
import server/scenarios { CommandResult }
import ../camera { Viewpoint }
import ../main {
  MoonEntry, PlanetFile, from_sun, list_for, run_on, saved_picture, with_far_moon, with_thin_ring,
  with_tool, with_two_rings_and_pip,
}
import ../picture
import ../scene { Scene }

test "a dome picture is the round view alone, and its caption is printed" with scenarios {
  world = with_two_rings_and_pip.parsed()
  view =
    Scene(world, Viewpoint { azimuth: 40.0, elevation: 35.0, field: 1.06 * (2.7 + 0.1) }, 200.98)
  pixels = picture.render(view, 200, :round).pixels
  with_tool(() => {
    expect run_on(with_two_rings_and_pip, "--dome --day 200.98 --size 200") == CommandResult {
      exit_code: 0,
      stdout: """
        1. Northern spring
          Day 200.98: Sun over 19.9°N, never sets beyond 70.1°N
          Rings: lit face
          * Shadow of Pip on the rings (45 pixels)
          * Shadow of Pip on the globe (43 pixels)
          * Shadow of the globe on the rings (453 pixels)
          * Shadow of the rings on the globe (335 pixels)

        """,
    }

    rows = pixels.flat_map(pixel => [pixel.red, pixel.green, pixel.blue])
    expect saved_picture() == concat(["P6\n200 200\n255\n", rows])
  })
}

test "a dome picture is of day 0 by default" with scenarios {
  with_tool(() => {
    expect list_for(with_thin_ring, "--dome --size 16") == """
      1. Northern spring equinox
        Day 0: Sun over the equator
        Rings: edge-on to the Sun, so dark
        No eclipse is visible

      """
  })
}

test "a dome picture can have an odd size, and edge-on rings" with scenarios {
  with_tool(() => {
    expect list_for(with_thin_ring, "--dome --day 270 --azimuth 0 --elevation 0 --size 101") == """
      1. Northern winter solstice
        Day 270: Sun over 30°S, never sets beyond 60°S
        Rings: edge-on, so out of sight
        * Shadow of the rings on the globe (152 pixels)

      """
  })
}

test "a dome picture of a span shows its first day" with scenarios {
  with_tool(() => {
    expect list_for(
      with_far_moon,
      "--dome --from 9.2233 --to 10 {each("--views 1", "")} --size 120",
    ) == """
      1. No seasons
        Day 9.2233: Sun over the equator
        * Shadow of Far on the globe (80 pixels)

      """
  })
}

test "a search for a dome stops at one eclipse, and --day draws it again" with scenarios {
  with_tool(() => {
    expect list_for(with_far_moon, "--dome --find --from 1 --size 120") == """
      1. No seasons
        Found: Far on the globe, day 9.1661 to 9.2954
        Day 9.2308: Sun over the equator
        * Shadow of Far on the globe (85 pixels)

      Shown: 1. Passed over: 1.

      """

    found = saved_picture()
    expect list_for(with_far_moon, "--dome --day 9.2308 --size 120").ends_with("(85 pixels)\n")
    expect saved_picture() == found
  })
}

test "a search for a dome that shows nothing saves nothing" with scenarios {
  options = `--dome --find --of Far --on "the globe" --from 1 --to 30`
  with_tool(() => {
    expect run_on(with_far_moon, "{options} {from_sun}")
      == CommandResult { exit_code: 1, stdout: "Shown: 0. Passed over: 3.\n" }
    expect saved_picture() is none
  })
}

test "a shadow in a corner is listed and found for a plate, but not for a dome" with scenarios {
  // From above, the globe's shadow points at a corner, and Pip crosses it outside the circle.
  pip = MoonEntry { name: "Pip", radius: 0.1, orbit: 2.5, period: 9.0, phase: 180.0 }
  given = PlanetFile { tilt: 0.0, moons: [pip] }
  view = "--follow-sun --azimuth 45 --elevation 90 --field 2 -s 64"
  search = "{view} --find --on Pip --to 30 -n 1"
  with_tool(() => {
    expect list_for(given, "{view} -d 0").contains("Shadow of the globe on Pip")
    expect list_for(given, "{view} -d 0 --dome").ends_with("No eclipse is visible\n")
    expect list_for(given, search).ends_with("Shown: 1. Passed over: 0.\n")
    expect run_on(given, "{search} --dome")
      == CommandResult { exit_code: 1, stdout: "Shown: 0. Passed over: 4.\n" }
  })
}
