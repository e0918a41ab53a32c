// The planets and options that are refused, and those that only just aren't.
import random
import server/scenarios { CommandResult, run_command }
import ../main {
  BandEntry, MoonEntry, PlanetFile, RingEntry, expect_refusal, list_for, plain, run_on, sample,
  saved_picture, with_tool,
}
import ../model { Model }
import ../random_inputs { random_planet, random_viewpoint }

test "a missing or impossible planet is refused" with scenarios {
  with_tool(() => {
    expect run_command("x -o p.ppm")
      == CommandResult { exit_code: 2, stderr: "seasons: \"x\": no such file or folder\n" }
    expect run_on(PlanetFile { tilt: 200.0 }, "")
      == CommandResult { exit_code: 2, stderr: "seasons: p.json: \"tilt\": must be 0 to 180\n" }
  })
}

// Each number is at one end of what's allowed, or the other.
test "the most extreme planets and viewpoints can be drawn" (high: [Bool; 14]) with scenarios {
  ends = [
    (0.0, 180.0),
    (5e-324, 1.7e308),
    (0.0, 0.9999999999999999),
    (1.0, 999999.0),
    (0.0, 1.0),
    (5e-324, 1.0),
    (2.000000001, 1e6),
    (5e-324, 1.7e308),
    (-360.0, 360.0),
    (0.0, 180.0),
    (-360.0, 360.0),
    (-90.0, 90.0),
    (0.01, 1e7),
  ]
  v = List.filled_by(13, index => if high[index] { ends[index].1 } else { ends[index].0 })
  days = if high[13] { "-d 1.7e308 -d 5e-324 --follow-sun" } else { "-n 3" }
  extreme = PlanetFile {
    name: "月",
    tilt: v[0],
    year: v[1],
    flattening: v[2],
    bands: [BandEntry { from: -90.0, to: 90.0, color: "black" }],
    rings: [RingEntry { inner: v[3], outer: 1e6, opacity: v[4] }],
    moons: [
      MoonEntry {
        name: "M",
        radius: v[5],
        orbit: v[6],
        period: v[7],
        phase: v[8],
        inclination: v[9],
      },
    ],
  }

  with_tool(() => {
    result = run_on(extreme, "-s 16 --azimuth {v[10]} --elevation {v[11]} --field {v[12]} {days}")
    expect result.exit_code == 0 and result.stderr == "" and not result.stdout.contains("NaN")
  })
}

test "a moon can't have the name of the globe or the rings" with scenarios {
  (name, is_refused) =
    each(("the globe", true), ("the rings", true), ("The Globe", false), ("the ring", false))
  moon = MoonEntry { name, radius: 0.2, orbit: 3.0, period: 9.0 }
  with_tool(() => {
    result = run_on(PlanetFile { ..plain, moons: [moon] }, "-s 16 -d 0")
    expect result.exit_code == if is_refused { 2 } else { 0 }
    expect result.stderr.contains(`a moon can't be named "the globe" or "the rings"`) == is_refused
  })
}

test "a moon that touches the globe is refused" with scenarios {
  (radius, orbit) = each((0.15, 1.15), (0.1, 1.1), (1.0, 2.0))
  moon = MoonEntry { name: "M", radius, orbit, period: 1.0 }
  with_tool(() => {
    result = run_on(PlanetFile { tilt: 0.0, year: 100.0, moons: [moon] }, "--dome --size 120")
    expect_refusal(result, "its orbit must clear the planet")
  })
}

test "two moons in the same place are refused" with scenarios {
  moon = MoonEntry { name: "A", radius: 0.2, orbit: 3.0, period: 9.0 }
  twins = PlanetFile { ..plain, moons: [moon, MoonEntry { ..moon, name: "B" }] }
  with_tool(() => {
    expect run_on(twins, "-s 16 -d 0") == CommandResult {
      exit_code: 2,
      stderr: "seasons: p.json: the moons A and B overlap on day 0\n",
    }
  })
}

test "moons that collide are refused only if that day is shown" with scenarios {
  ada = MoonEntry { name: "Ada", radius: 0.2, orbit: 3.0, period: 8.0, phase: 90.0 }
  bo = MoonEntry { name: "Bo", radius: 0.2, orbit: 3.1, period: 16.0, phase: 90.0 }
  given = PlanetFile { tilt: 0.0, moons: [ada, bo] }
  with_tool(() => {
    expect_refusal(run_on(given, "--day 1 --day 0 --size 32"), "overlap")
    expect list_for(given, "--day 1 --size 32 --field 3.5")
      == "1. No seasons\n  Day 1: Sun over the equator\n  No eclipse is visible\n"
  })
}

test "a planet is refused just when the model has two moons overlap in a view" with scenarios {
  var rng = random.new(16), refused_count = 0
  with_tool(() => {
    for _ in 0..60 {
      // All four of these moons are on orbits that cross.
      var world = random_planet(edit rng, [])
      var moons = world.moons + random_planet(edit rng, []).moons
      for index, edit moon in moons {
        (moon.name, moon.orbit) = ("M{index}", 1.6 + 0.5 * rng.float())
      }

      world.moons = moons
      days = [100.0 * rng.float(), 100.0 * rng.float()]
      var is_impossible = false
      for day in days {
        places = Model(world, random_viewpoint(edit rng, field: 3.0), day).moons
        for one in 0..4 {
          for other in 0..one {
            gap = (places[one] - places[other]).length() - moons[one].radius - moons[other].radius
            if gap < 0.0 { is_impossible = true }
          }
        }
      }

      result = run_on(PlanetFile.of(world), "-s 16 -d {days[0]} -d {days[1]}")
      expect result.exit_code == if is_impossible { 2 } else { 0 }
      if is_impossible { refused_count += 1 }
    }
  })

  expect 10 < refused_count < 50
}

test "a bad day or number of views is refused" with scenarios {
  with_tool(() => {
    expect run_on(plain, "-s 16 {each("-d 1 -n 2", "-d -1", "-d inf", "-n 0")}").exit_code == 2
    expect run_on(plain, "-s 16 " + "-d 1 ".repeat(1001)).stderr.contains("at most 1,000 times")
  })
}

test "a bad span is refused with the reason" with scenarios {
  (options, reason) = each(
    (each("-d 1 --from 0", "-d 1 --to 5"), "--day can't go with"),
    (each("--from -0.001", "--to -1"), "must be 0 or more"),
    (each("--to 0", "--from 5 --to 5", "--from 5 --to 4"), "must end after it starts"),
    (each("--to 1000000.001", "--from 999640.001", "--from 1.7e308"), "past day 1,000,000"),
  )
  with_tool(() => expect_refusal(run_on(plain, "-s 16 {options}" + each("", " --find")), reason))
}

test "a search is refused with --day, or if it asks for too much, whatever it would find"
    with scenarios {
  (options, reason) = each(
    ("-d 1", "--day can't go with --find"),
    ("-n 1001", "1000"),
    ("-s 2887", "100,000,000 pixels"),
  )
  with_tool(() => expect_refusal(run_on(plain, "--find {options}"), reason))
}

test "a bad choice of bodies is refused with the reason" with scenarios {
  (given, options, reason) = each(
    (sample(), each("--of Iris", "--on Iris --to 5", "--on Iris -d 1"), "need --find"),
    (sample(), each("--find --of Puck", "--find --of Iris --on Puck"), `named "Puck"`),
    (sample(), "--find --of iris", `named "iris"`),
    (plain, `--find --on "the rings"`, `named "the rings"`),
    (sample(), "--find --of Iris --on Iris", "the same body"),
    (sample(), `--find --of "the globe" --on "the globe"`, "the same body"),
    (sample(), `--find --of "the globe" --on "the rings"`, "involve a moon"),
    (sample(), `--find --of "the rings" --on "the globe"`, "involve a moon"),
  )
  with_tool(() => expect_refusal(run_on(given, options), reason))
}

test "a search is refused if any moon goes round a million times a day" with scenarios {
  fast = MoonEntry { name: "M", radius: 0.1, orbit: 2.0, period: 1e-6 }
  slow = MoonEntry { name: "Slow", radius: 0.1, orbit: 3.0, period: 9.0 }
  (moons, options): (List<MoonEntry>, Str) =
    each(([fast], each("", "--dome")), ([slow, fast], "--of Slow"))
  given = PlanetFile { tilt: 0.0, year: 100.0, moons }
  with_tool(() => {
    expect run_on(given, "--find --to 1 {options}") == CommandResult {
      exit_code: 2,
      stderr: "seasons: p.json: the moon M has a `period` of 0.000001 day, "
        + "but --find needs at least 0.001\n",
    }

    expect saved_picture() is none
  })
}

test "an unknown name is reported before a moon that's too fast" with scenarios {
  fast = MoonEntry { name: "M", radius: 0.1, orbit: 2.0, period: 0.0001 }
  given = PlanetFile { tilt: 0.0, year: 100.0, moons: [fast] }
  with_tool(() => expect_refusal(run_on(given, "--find --of Puck"), "Puck"))
}

test "without --find, a very fast moon that's just clear of the globe is drawn" with scenarios {
  fast = MoonEntry { name: "M", radius: 0.15, orbit: 1.150001, period: 1e-6 }
  given = PlanetFile { tilt: 0.0, year: 100.0, moons: [fast] }
  with_tool(() => {
    expect list_for(given, "--dome --size 120 {each("", "--to 1")}")
      == "1. No seasons\n  Day 0: Sun over the equator\n  * Shadow of M on the globe (58 pixels)\n"
  })
}

test "several views are refused for a dome, with a reason that names it" with scenarios {
  options = each(
    "--views 2",
    "--day 10 --day 20",
    "-d 10 -d 10",
    "-n 2 --find",
    "-n 2 -s 4096",
    "-n 2 -d 1",
    "-d 1 -d 2 --find",
    "-n 1001",
    "-d 1 ".repeat(1001),
  )
  with_tool(() => expect_refusal(run_on(plain, "--dome {options}"), "--dome"))
}

test "the other refusals are the same with --dome or without" with scenarios {
  (options, reason) = each(
    ("-n 0", "--views must be 1 to 1000"),
    ("-n 1 -d 1", "give --views or --day, but not both"),
    ("-d 1 --find", "--day can't go with"),
    ("--on Far", "need --find"),
    ("--to 0", "must end after it starts"),
    ("-o p.json", "would overwrite"),
  )
  with_tool(() => expect_refusal(run_on(plain, "-s 16 {options}" + each("", " --dome")), reason))
}
