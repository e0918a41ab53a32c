// Which days a run shows, and what their captions say of the season and the Sun.
import random
import server/scenarios { CommandResult }
import ../main {
  PlanetFile, far_moon, list_for, plain, printed_days, run_on, sample, saved_picture, thin_ring,
  with_far_moon, with_thin_ring, with_tool,
}
import ../planet { Planet }
import ../random_inputs { random_planet, random_rings }

test "the views are spread over the year, or are of the days that were asked for" with scenarios {
  with_tool(() => {
    expect list_for(plain, "-s 16").count("Day") == 12
    expect list_for(plain, "-s 16 --views 2").contains("2. Northern autumn equinox\n")
    expect list_for(plain, "-s 16 --day 90").starts_with("1. Northern summer solstice\n")
  })
}

test "views are spread over a span, and are of the days that are printed" with scenarios {
  with_tool(() => {
    expect list_for(with_far_moon, "--from 9.19 --to 9.29 -n 3 --field 1.5") == """
      1. No seasons
        Day 9.19: Sun over the equator
        * Shadow of Far on the globe (272 pixels)

      2. No seasons
        Day 9.2233: Sun over the equator
        * Shadow of Far on the globe (562 pixels)

      3. No seasons
        Day 9.2567: Sun over the equator
        * Shadow of Far on the globe (781 pixels)

      """
  })
}

test "a span is a year from day 0 by default, and a day that's given isn't rounded" with scenarios {
  (options, days) = each(
    ("--from 100.12345678 -n 2", "100.1235 280.1235"),
    ("--to 1 -n 3", "0 0.3333 0.6667"),
    ("--from -0 -n 1", "0"),
    ("--from 999640 -n 2", "999640 999820"),
    ("-d 100.12345678", "100.12345678"),
    ("-d -0 -d 1e-7 -d 2.50 -d 1e21", "0 0.0000001 2.5 1000000000000000000000"),
    ("-n 7", "0 51.4286 102.8571 154.2857 205.7143 257.1429 308.5714"),
  )
  with_tool(() => {
    expect printed_days(list_for(plain, "-s 16 {options}")).join(" ") == days
  })
}

test "days round the year get four decimals, but its quarters are kept in full" with scenarios {
  with_tool(() => {
    expect list_for(PlanetFile { tilt: 25.19, year: 686.983 }, "--size 64") == """
      1. Northern spring equinox
        Day 0: Sun over the equator
        No eclipse is visible

      2. Northern spring
        Day 57.2486: Sun over 12.3°N, never sets beyond 77.7°N
        No eclipse is visible

      3. Northern spring
        Day 114.4972: Sun over 21.6°N, never sets beyond 68.4°N
        No eclipse is visible

      4. Northern summer solstice
        Day 171.74575: Sun over 25.2°N, never sets beyond 64.8°N
        No eclipse is visible

      5. Northern summer
        Day 228.9943: Sun over 21.6°N, never sets beyond 68.4°N
        No eclipse is visible

      6. Northern summer
        Day 286.2429: Sun over 12.3°N, never sets beyond 77.7°N
        No eclipse is visible

      7. Northern autumn equinox
        Day 343.4915: Sun over the equator
        No eclipse is visible

      8. Northern autumn
        Day 400.7401: Sun over 12.3°S, never sets beyond 77.7°S
        No eclipse is visible

      9. Northern autumn
        Day 457.9887: Sun over 21.6°S, never sets beyond 68.4°S
        No eclipse is visible

      10. Northern winter solstice
        Day 515.23725: Sun over 25.2°S, never sets beyond 64.8°S
        No eclipse is visible

      11. Northern winter
        Day 572.4858: Sun over 21.6°S, never sets beyond 68.4°S
        No eclipse is visible

      12. Northern winter
        Day 629.7344: Sun over 12.3°S, never sets beyond 77.7°S
        No eclipse is visible

      """
  })
}

test "the autumn equinox of a year of 365.25 days comes back from its printed day" with scenarios {
  given = PlanetFile { ..sample(), year: 365.25 }
  with_tool(() => {
    day = printed_days(list_for(given, "-s 16"))[6]
    expect list_for(given, "-s 16 --day {day}") == """
      1. Northern autumn equinox
        Day 182.625: Sun over the equator
        Rings: edge-on to the Sun, so dark
        No eclipse is visible

      """
  })
}

test "any views' printed days draw the same plate again, and print the same list" (seed: u32)
    with scenarios {
  var rng = random.new(seed)
  year = (1.0 + rng.float()).round_to(rng.below(16)) * 10.0.powi(rng.below(10) - 5)
  (count, day) = (1 + rng.below(4), year * rng.float())
  world = Planet { ..random_planet(edit rng, random_rings(edit rng, [0.5])), year }
  options = each(
    "-n {count}",
    "-n {count} --from {day}",
    "-d {day} -d {day * 10.0.powi(rng.below(600) - 300)}",
  )
  given = PlanetFile.of(world)
  with_tool(() => {
    (list, first_plate) = (list_for(given, "-s 16 {options}"), saved_picture())
    days = printed_days(list).map(printed => "-d {printed}").join(" ")
    expect list_for(given, "-s 16 {days}") == list
    expect saved_picture() == first_plate
  })
}

test "just after an equinox, the Sun is almost over the equator" with scenarios {
  given = PlanetFile { ..with_thin_ring, year: 365.25 }
  with_tool(() => {
    expect list_for(given, "--day 182.625 --day 182.63") == """
      1. Northern autumn equinox
        Day 182.625: Sun over the equator
        Rings: edge-on to the Sun, so dark
        No eclipse is visible

      2. Northern autumn
        Day 182.63: Sun almost over the equator
        Rings: unlit face
        * Shadow of the globe on the rings (1,195 pixels)

      """

    expect list_for(PlanetFile { ..plain, moons: [far_moon] }, "--find --dome --size 120") == """
      1. Northern spring
        Found: Far on the globe, day 0 to 0.0644
        Day 0.0322: Sun almost over the equator
        * Shadow of Far on the globe (88 pixels)

      Shown: 1. Passed over: 0.

      """
  })
}

test "the Sun's latitude is given once it rounds to a tenth of a degree" with scenarios {
  days = "--day 0.001 --day 0.099 --day 0.101 --day 359.95 --day 12.3456780"
  expected = [
    "1. Northern spring\n  Day 0.001: Sun almost over the equator",
    "2. Northern spring\n  Day 0.099: Sun almost over the equator",
    "3. Northern spring\n  Day 0.101: Sun over 0.1°N, never sets beyond 89.9°N",
    "4. Northern winter\n  Day 359.95: Sun almost over the equator",
    "5. Northern spring\n  Day 12.345678: Sun over 6.1°N, never sets beyond 83.9°N",
  ]
  with_tool(() => {
    expect list_for(plain, "{days} --size 64")
      == expected.map(view => "{view}\n  No eclipse is visible\n").join("\n")
  })
}

test "a planet that's upside down has no seasons, and its rings are never lit" with scenarios {
  rest = "Sun over the equator\n  Rings: edge-on to the Sun, so dark\n  No eclipse is visible\n"
  given = PlanetFile { tilt: 180.0, year: 100.0, rings: [thin_ring] }
  with_tool(() => {
    expect run_on(given, "--views 3 --size 32") == CommandResult {
      exit_code: 0,
      stdout: "1. No seasons\n  Day 0: {rest}\n"
        + "2. No seasons\n  Day 33.3333: {rest}\n"
        + "3. No seasons\n  Day 66.6667: {rest}",
    }
  })
}
