// These tests run the real main on a simulated machine.
import json { Json }
import random
import server/scenarios {
  CommandResult, check_all_or_nothing, read_file, read_file_bytes, run_command, write_file,
}
import ./camera { Viewpoint }
import ./captions
import ./drawing { draw_panels }
import ./eclipses { Eclipse }
import ./listing { list_captions }
import ./model { Model, random_planet, random_viewpoint }
import ./occasions { Occasion }
import ./picture
import ./plate
import ./scene { Scene }
import ./sky { Day }

// What a test puts in a planet's file. Unlike a Planet, it can hold what the program has to refuse.
// A field that's none is left out.
pub data PlanetFile {
  name: Text = "P",
  tilt: F64,
  year: F64 = 360.0,
  flattening: F64? = none,
  color: Text? = none,
  bands: List<BandEntry> = [],
  rings: List<RingEntry> = [],
  moons: List<MoonEntry> = [],
}

pub data BandEntry { from: F64, to: F64, color: Text }
pub data RingEntry { inner: F64, outer: F64, opacity: F64, color: Text? = none }

pub data MoonEntry {
  name: Text,
  radius: F64,
  orbit: F64,
  period: F64,
  phase: F64? = none,
  inclination: F64? = none,
  node: F64? = none,
  color: Text? = none,
}

pub PlanetFile is Json

pub fn PlanetFile.of(world: Planet) -> PlanetFile {
  json.decode_strict<PlanetFile>(json.encode(world))
}

// The planet that the program reads from it.
pub fn PlanetFile.parsed(self) -> Planet { planet.parse(json.encode(self)) }

const sample_text: Str = embed "../planets/sideways.json"

pub fn sample() -> PlanetFile { json.decode_strict<PlanetFile>(sample_text) }

pub const plain = PlanetFile { tilt: 30.0 }

pub const thin_ring = RingEntry { inner: 1.3, outer: 2.2, opacity: 0.6 }
pub const with_thin_ring = PlanetFile { ..plain, rings: [thin_ring] }

pub const far_moon = MoonEntry { name: "Far", radius: 0.1, orbit: 25.0, period: 9.0 }
pub const with_far_moon = PlanetFile { tilt: 0.0, moons: [far_moon] }

pub const with_two_rings_and_pip = PlanetFile {
  tilt: 98.0,
  year: 3600.0,
  flattening: 0.2,
  rings: [
    RingEntry { inner: 1.3, outer: 1.6, opacity: 0.5 },
    RingEntry { inner: 1.9, outer: 2.2, opacity: 0.5 },
  ],
  moons: [
    MoonEntry {
      name: "Pip",
      radius: 0.1,
      orbit: 2.7,
      period: 2.3,
      phase: 332.0,
      inclination: 10.0,
      node: 240.0,
    },
  ],
}

pub const from_sun = "--follow-sun --azimuth 0 --elevation 0"

pub fn with_tool(scene: fn()) { scenarios.run(main, autostart: false, scene) }

// Writes the planet to p.json, and runs the command on that. No run may change that file.
pub fn run_on(given: PlanetFile, options: Str, out: Str = "p.ppm") -> CommandResult {
  source = json.encode(given)
  write_file("p.json", source)
  result = run_command("p.json -o {out} {options}")
  expect read_file("p.json") == source
  result
}

// What a run prints, which has to succeed.
pub fn list_for(given: PlanetFile, options: Str) -> Text {
  result = run_on(given, options)
  expect result.exit_code == 0 and result.stderr == ""
  result.stdout
}

pub fn saved_picture() -> List<u8>? { read_file_bytes("p.ppm") }

pub fn expect_refusal(result: CommandResult, reason: Str) {
  expect result.stderr.contains(reason)
  expect result.exit_code == 2 and result.stdout == "" and saved_picture() is none
}

pub fn printed_days(list: Str) -> List<Text> {
  list.lines().filter_map(line => "{(try line.strip_prefix("  Day ")).cut(':').0}")
}

test "the views are spread over the year, or are of the days that were asked for" with scenarios {
  with_tool(() => {
    expect list_for(plain, "-s 16").count("Day") == 12
    expect list_for(plain, "-s 16 --views 2").contains("2. Northern autumn equinox\n")
    expect list_for(plain, "-s 16 --day 90").starts_with("1. Northern summer solstice\n")
    expect run_on(plain, "-s 16 {each("-d 1 -n 2", "-d -1", "-d inf", "-n 0")}").exit_code == 2
    expect run_on(plain, "-s 16 " + "-d 1 ".repeat(1001)).stderr.contains("at most 1,000 times")
  })
}

test "a missing or impossible planet is refused" with scenarios {
  with_tool(() => {
    expect run_command("x -o p.ppm")
      == CommandResult { exit_code: 2, stderr: "seasons: \"x\": no such file or folder\n" }
    expect run_on(PlanetFile { tilt: 200.0 }, "")
      == CommandResult { exit_code: 2, stderr: "seasons: p.json: \"tilt\": must be 0 to 180\n" }
  })
}

test "a refused run leaves the files alone" with scenarios {
  with_tool(() => {
    expect run_on(plain, "", out: "./p.json") == CommandResult {
      exit_code: 2,
      stderr: "seasons: the plate would overwrite the planet's file\n",
    }

    expect run_on(plain, "-s 4096").stderr.contains("100,000,000 pixels")
    expect saved_picture() is none
  })
}

test "a plate that can't be saved is reported, and nothing is listed" with scenarios {
  with_tool(() => {
    result = run_on(plain, "-s 16 -n 1", out: "nowhere/p.ppm")
    expect result.exit_code == 3 and result.stdout == ""
    expect read_file_bytes("nowhere/p.ppm") is none
  })
}

test "whatever fails, the plate is the old one or the new one" with scenarios {
  with_tool(() => {
    expect run_on(plain, "-s 16 -d 90").exit_code == 0
    check_all_or_nothing("p.json -o p.ppm -s 16 -d 0")
  })
}

// Each number is at one end of what's allowed, or the other.
test "the most extreme planets and viewpoints can be drawn" (high: [Bool; 14]) with scenarios {
  ends = [
    (0.0, 180.0),
    (5e-324, 1.7e308),
    (0.0, 0.9999999999999999),
    (1.0, 999999.0),
    (0.0, 1.0),
    (5e-324, 1.0),
    (2.000000001, 1e6),
    (5e-324, 1.7e308),
    (-360.0, 360.0),
    (0.0, 180.0),
    (-360.0, 360.0),
    (-90.0, 90.0),
    (0.01, 1e7),
  ]
  v = List.filled_by(13, index => if high[index] { ends[index].1 } else { ends[index].0 })
  days = if high[13] { "-d 1.7e308 -d 5e-324 --follow-sun" } else { "-n 3" }
  extreme = PlanetFile {
    name: "月",
    tilt: v[0],
    year: v[1],
    flattening: v[2],
    bands: [BandEntry { from: -90.0, to: 90.0, color: "black" }],
    rings: [RingEntry { inner: v[3], outer: 1e6, opacity: v[4] }],
    moons: [
      MoonEntry {
        name: "M",
        radius: v[5],
        orbit: v[6],
        period: v[7],
        phase: v[8],
        inclination: v[9],
      },
    ],
  }

  with_tool(() => {
    result = run_on(extreme, "-s 16 --azimuth {v[10]} --elevation {v[11]} --field {v[12]} {days}")
    expect result.exit_code == 0 and result.stderr == "" and not result.stdout.contains("NaN")
  })
}

// What's listed for a view of the rings' lit face that has no eclipse.
fn uneclipsed(title: Str, sunlight: Str) -> Text {
  "{title}\n  {sunlight}\n  Rings: lit face\n  No eclipse is visible\n"
}

const opaque_ring = RingEntry { ..thin_ring, opacity: 1.0 }

test "from the Sun, the globe and an opaque ring hide their own shadows" with scenarios {
  ringed = PlanetFile { tilt: 30.0, rings: [opaque_ring] }
  spring = "Day 30: Sun over 14.5°N, never sets beyond 75.5°N"
  summer = "Day 90: Sun over 30°N, never sets beyond 60°N"
  with_tool(() => {
    expect list_for(ringed, "-d 30 -d 90 {from_sun}")
      == uneclipsed("1. Northern spring", spring)
        + "\n"
        + uneclipsed("2. Northern summer solstice", summer)

    // This viewer is fixed in space, and has the Sun straight behind him.
    expect list_for(ringed, "-d 90 --azimuth 90 --elevation 0")
      == uneclipsed("1. Northern summer solstice", summer)
  })
}

test "from the Sun, a flattened planet with nearly closed rings has no eclipse" with scenarios {
  flattened = PlanetFile { tilt: 98.0, flattening: 0.1, rings: [opaque_ring] }
  with_tool(() => {
    expect list_for(flattened, "-d 10 -d 350 {from_sun}")
      == uneclipsed("1. Northern spring", "Day 10: Sun over 9.9°N, never sets beyond 80.1°N")
        + "\n"
        + uneclipsed("2. Northern winter", "Day 350: Sun over 9.9°S, never sets beyond 80.1°S")
  })
}

test "from the Sun, a moon and the rings show no shadow on each other" with scenarios {
  (ring, phase, inclination) = each(
    (RingEntry { inner: 1.6, outer: 2.5, opacity: 0.5 }, 30.0, 20.0),
    (RingEntry { inner: 1.5, outer: 2.5, opacity: 1.0 }, 120.0, 30.0),
  )
  pip = MoonEntry { name: "Pip", radius: 0.3, orbit: 3.0, period: 360.0, phase, inclination }
  with_tool(() => {
    expect list_for(PlanetFile { tilt: 45.0, rings: [ring], moons: [pip] }, "-d 90 {from_sun}")
      == uneclipsed("1. Northern summer solstice", "Day 90: Sun over 45°N, never sets beyond 45°N")
  })
}

test "a planet without rings lists its moon's shadow to the pixel" with scenarios {
  given = PlanetFile { tilt: 98.0, moons: [MoonEntry { ..far_moon, orbit: 30.0 }] }
  with_tool(() => {
    expect list_for(given, "-d 0 --field 1.5") == """
      1. Northern spring equinox
        Day 0: Sun over the equator
        * Shadow of Far on the globe (542 pixels)

      """
  })
}

test "a narrow ring that's face-on has no eclipse" with scenarios {
  given = PlanetFile { tilt: 90.0, rings: [RingEntry { inner: 2.0, outer: 2.001, opacity: 0.8 }] }
  with_tool(() => {
    expect list_for(given, "-d 90 --azimuth 90 --elevation 0 --field 2.2")
      == uneclipsed("1. Northern summer solstice", "Day 90: Sun over 90°N, never sets beyond 0°N")
  })
}

test "the plate and the list are of the planet, days and viewpoint that were given" with scenarios {
  world = sample().parsed()
  (options, viewpoint, days): (Str, Viewpoint, List<Day>) = each(
    ("-n 2", Viewpoint { azimuth: 40.0, elevation: 35.0, field: 1.06 * 2.83 }, [0.0, 1800.0]),
    (
      "-d 2000 -d 300 --azimuth -20 --elevation 10 --follow-sun --field 2",
      Viewpoint { azimuth: -20.0, elevation: 10.0, follows_sun: true, field: 2.0 },
      [2000.0, 300.0],
    ),
  )
  panels = draw_panels(world, viewpoint, days.map(day => Occasion { day }), 20)
  viewer = if viewpoint.follows_sun { "goes round with the Sun" } else { "is fixed in space" }
  subtitle = "Its axis is tilted by 98°, and its year is 3600 days long. The viewer {viewer}."
  with_tool(() => {
    expect list_for(sample(), "-s 20 {options}")
      == list_captions(panels.map(panel => panel.caption))
    expect saved_picture() == plate.compose("Seasons of Thalia", subtitle, panels, 20).ppm()
  })
}

test "two moons in the same place are refused" with scenarios {
  moon = MoonEntry { name: "A", radius: 0.2, orbit: 3.0, period: 9.0 }
  twins = PlanetFile { ..plain, moons: [moon, MoonEntry { ..moon, name: "B" }] }
  with_tool(() => {
    expect run_on(twins, "-s 16 -d 0") == CommandResult {
      exit_code: 2,
      stderr: "seasons: p.json: the moons A and B overlap on day 0\n",
    }
  })
}

test "a planet is refused just when the model has two moons overlap in a view" with scenarios {
  var rng = random.new(16), refused_count = 0
  with_tool(() => {
    for _ in 0..60 {
      // All four of these moons are on orbits that cross.
      var world = random_planet(edit rng, [])
      var moons = world.moons + random_planet(edit rng, []).moons
      for index, edit moon in moons {
        (moon.name, moon.orbit) = ("M{index}", 1.6 + 0.5 * rng.float())
      }

      world.moons = moons
      days = [100.0 * rng.float(), 100.0 * rng.float()]
      var is_impossible = false
      for day in days {
        places = Model(world, random_viewpoint(edit rng, field: 3.0), day).moons
        for one in 0..4 {
          for other in 0..one {
            gap = (places[one] - places[other]).length() - moons[one].radius - moons[other].radius
            if gap < 0.0 { is_impossible = true }
          }
        }
      }

      result = run_on(PlanetFile.of(world), "-s 16 -d {days[0]} -d {days[1]}")
      expect result.exit_code == if is_impossible { 2 } else { 0 }
      if is_impossible { refused_count += 1 }
    }
  })

  expect 10 < refused_count < 50
}

test "a moon can't have the name of the globe or the rings" with scenarios {
  (name, is_refused) =
    each(("the globe", true), ("the rings", true), ("The Globe", false), ("the ring", false))
  moon = MoonEntry { name, radius: 0.2, orbit: 3.0, period: 9.0 }
  with_tool(() => {
    result = run_on(PlanetFile { ..plain, moons: [moon] }, "-s 16 -d 0")
    expect result.exit_code == if is_refused { 2 } else { 0 }
    expect result.stderr.contains(`a moon can't be named "the globe" or "the rings"`) == is_refused
  })
}

test "views are spread over a span, and are of the days that are printed" with scenarios {
  with_tool(() => {
    expect list_for(with_far_moon, "--from 9.19 --to 9.29 -n 3 --field 1.5") == """
      1. No seasons
        Day 9.19: Sun over the equator
        * Shadow of Far on the globe (272 pixels)

      2. No seasons
        Day 9.2233: Sun over the equator
        * Shadow of Far on the globe (562 pixels)

      3. No seasons
        Day 9.2567: Sun over the equator
        * Shadow of Far on the globe (781 pixels)

      """
  })
}

test "a span is a year from day 0 by default, and a day that's given isn't rounded" with scenarios {
  (options, days) = each(
    ("--from 100.12345678 -n 2", "100.1235 280.1235"),
    ("--to 1 -n 3", "0 0.3333 0.6667"),
    ("--from -0 -n 1", "0"),
    ("--from 999640 -n 2", "999640 999820"),
    ("-d 100.12345678", "100.12345678"),
    ("-d -0 -d 1e-7 -d 2.50 -d 1e21", "0 0.0000001 2.5 1000000000000000000000"),
    ("-n 7", "0 51.4286 102.8571 154.2857 205.7143 257.1429 308.5714"),
  )
  with_tool(() => {
    expect printed_days(list_for(plain, "-s 16 {options}")).join(" ") == days
  })
}

test "a bad span is refused with the reason" with scenarios {
  (options, reason) = each(
    (each("-d 1 --from 0", "-d 1 --to 5"), "--day can't go with"),
    (each("--from -0.001", "--to -1"), "must be 0 or more"),
    (each("--to 0", "--from 5 --to 5", "--from 5 --to 4"), "must end after it starts"),
    (each("--to 1000000.001", "--from 999640.001", "--from 1.7e308"), "past day 1,000,000"),
  )
  with_tool(() => expect_refusal(run_on(plain, "-s 16 {options}" + each("", " --find")), reason))
}

test "a search names each eclipse that it shows, and counts those that it passed over"
    with scenarios {
  with_tool(() => {
    expect list_for(with_far_moon, "--find -n 2 --field 1.5") == """
      1. No seasons
        Found: Far on the globe, day 0 to 0.0647
        Day 0.0323: Sun over the equator
        * Shadow of Far on the globe (834 pixels)

      2. No seasons
        Found: Far on the globe, day 9.1661 to 9.2954
        Day 9.2308: Sun over the equator
        * Shadow of Far on the globe (611 pixels)

      Shown: 2. Passed over: 1.

      """
  })
}

test "a search times the rings as one sheet, and gives each eclipse its own view" with scenarios {
  with_tool(() => {
    expect list_for(with_two_rings_and_pip, "--find --from 200 --to 202.3") == """
      1. Northern spring
        Found: the rings on Pip, day 200 to 200.1526
        Day 200.0763: Sun over 19.8°N, never sets beyond 70.2°N
        Rings: lit face
        * Shadow of the rings on Pip (116 pixels)
        * Shadow of the globe on the rings (2,313 pixels)
        * Shadow of the rings on the globe (1,595 pixels)

      2. Northern spring
        Found: Pip on the rings, day 200.6527 to 201.3019
        Day 200.9773: Sun over 19.9°N, never sets beyond 70.1°N
        Rings: lit face
        * Shadow of Pip on the globe (211 pixels)
        * Shadow of Pip on the rings (205 pixels)
        * Shadow of the globe on the rings (2,303 pixels)
        * Shadow of the rings on the globe (1,601 pixels)

      3. Northern spring
        Found: Pip on the globe, day 200.8865 to 201.1467
        Day 201.0166: Sun over 19.9°N, never sets beyond 70.1°N
        Rings: lit face
        * Shadow of Pip on the rings (195 pixels)
        * Shadow of Pip on the globe (157 pixels)
        * Shadow of the globe on the rings (2,303 pixels)
        * Shadow of the rings on the globe (1,598 pixels)

      4. Northern spring
        Found: the rings on Pip, day 201.8028 to 202.3
        Day 202.0514: Sun over 20°N, never sets beyond 70°N
        Rings: lit face
        * Shadow of the globe on Pip (111 pixels)
        * Shadow of the rings on Pip (52 pixels)
        * Shadow of the globe on the rings (2,287 pixels)
        * Shadow of the rings on the globe (1,591 pixels)

      5. Northern spring
        Found: the globe on Pip, day 202.0368 to 202.296
        Day 202.1664: Sun over 20°N, never sets beyond 70°N
        Rings: lit face
        * Shadow of the globe on Pip (201 pixels)
        * Shadow of the globe on the rings (2,286 pixels)
        * Shadow of the rings on the globe (1,590 pixels)

      Shown: 5. Passed over: 0.

      """
  })
}

test "a search that shows nothing prints just its counts, and leaves the plate alone"
    with scenarios {
  with_tool(() => {
    expect run_on(with_far_moon, "--find --from 1 --to 100 {from_sun}")
      == CommandResult { exit_code: 1, stdout: "Shown: 0. Passed over: 21.\n" }
    expect saved_picture() is none

    write_file("p.ppm", "old")
    expect run_on(plain, "-s 16 --find")
      == CommandResult { exit_code: 1, stdout: "Shown: 0. Passed over: 0.\n" }
    expect read_file("p.ppm") == "old"
  })
}

test "a search is refused with --day, or if it asks for too much, whatever it would find"
    with scenarios {
  (options, reason) = each(
    ("-d 1", "--day can't go with --find"),
    ("-n 1001", "1000"),
    ("-s 2887", "100,000,000 pixels"),
  )
  with_tool(() => expect_refusal(run_on(plain, "--find {options}"), reason))
}

test "a found view is the one that --day draws for its printed day, with one more line"
    with scenarios {
  world = sample().parsed()
  viewpoint = Viewpoint { azimuth: -20.0, elevation: 10.0, follows_sun: true, field: 2.9 }
  view = "-s 32 --azimuth -20 --elevation 10 --follow-sun --field 2.9"
  with_tool(() => {
    list = list_for(sample(), "{view} --find -n 1 --from {each(0.0, 333.3, 987654.321)}")
    (lines, day, found_plate) = (list.lines(), printed_days(list)[0], saved_picture())
    again = list_for(sample(), "{view} -d {day}")
    expect again.lines() == lines[..1] + lines[2..lines.size - 2]

    var panels =
      draw_panels(world, viewpoint, [Occasion { day: day.to_float() else panic("a day") }], 32)
    subtitle = captions.subtitle(world, viewpoint)
    expect saved_picture() == plate.compose("Seasons of Thalia", subtitle, panels, 32).ppm()

    panels[0].caption.facts = lines[1..4].map(line => "{line.trim()}")
    expect found_plate == plate.compose("Seasons of Thalia", subtitle, panels, 32).ppm()
  })
}

test "Titania's shadow is found on Uranus, 14,000 days into the span" with scenarios {
  uranus = PlanetFile {
    name: "Uranus",
    tilt: 97.77,
    year: 30687.0,
    flattening: 0.0229,
    rings: [RingEntry { inner: 2.0, outer: 2.0023, opacity: 0.8 }],
    moons: [
      MoonEntry { name: "Ariel", radius: 0.0227, orbit: 7.47, period: 2.52, phase: 70.0 },
      MoonEntry { name: "Titania", radius: 0.0309, orbit: 17.07, period: 8.706, phase: 200.0 },
    ],
  }

  options = `--find --of Titania --on "the globe" --from 1000 -n 2 --follow-sun`
  with_tool(() => {
    expect list_for(uranus, options) == """
      1. Northern summer
        Found: Titania on the globe, day 15060.8869 to 15060.9275
        Day 15060.9072: Sun over 3.3°N, never sets beyond 86.7°N
        Rings: unlit face
        * Shadow of Titania on the globe (140 pixels)
        * Shadow of the rings on the globe (245 pixels)
        * Shadow of the globe on the rings (240 pixels)

      2. Northern summer
        Found: Titania on the globe, day 15069.5844 to 15069.6414
        Day 15069.6129: Sun over 3.2°N, never sets beyond 86.8°N
        Rings: unlit face
        * Shadow of Titania on the globe (182 pixels)
        * Shadow of the rings on the globe (246 pixels)
        * Shadow of the globe on the rings (230 pixels)

      Shown: 2. Passed over: 0.

      """
  })
}

test "one moon's shadow is found on another" with scenarios {
  ada = MoonEntry { name: "Ada", radius: 0.2, orbit: 2.0, period: 2.0, phase: 100.0 }
  bo = MoonEntry { name: "Bo", radius: 0.15, orbit: 2.9, period: 3.5, phase: 20.0 }
  given = PlanetFile { tilt: 0.0, moons: [ada, bo] }
  with_tool(() => {
    expect list_for(given, "--find --of Bo --on Ada --to 30 -n 2") == """
      1. No seasons
        Found: Bo on Ada, day 0.0945 to 0.1839
        Day 0.1392: Sun over the equator
        * Shadow of Bo on Ada (255 pixels)

      2. No seasons
        Found: Bo on Ada, day 2.8465 to 3.0013
        Day 2.9239: Sun over the equator
        * Shadow of Bo on Ada (345 pixels)

      Shown: 2. Passed over: 0.

      """
  })
}

test "a shadow that's out of sight midway is shown at a later moment" with scenarios {
  options = `--find --on "the globe" --from 5 --to 12 --azimuth 130 --elevation 0`
  with_tool(() => {
    expect list_for(with_far_moon, options) == """
      1. No seasons
        Found: Far on the globe, day 9.1661 to 9.2954
        Day 9.2566: Sun over the equator
        * Shadow of Far on the globe (22 pixels)

      Shown: 1. Passed over: 0.

      """
  })
}

test "--of keeps one caster, and --on one receiver" with scenarios {
  (option, count) = each(("--of Far", 10), ("--on Far", 11), (`--of "the globe"`, 11))
  with_tool(() => {
    expect run_on(with_far_moon, "-s 16 --find --from 1 --to 100 {from_sun} {option}").stdout
      == "Shown: 0. Passed over: {count}.\n"
  })
}

test "a bad choice of bodies is refused with the reason" with scenarios {
  (given, options, reason) = each(
    (sample(), each("--of Iris", "--on Iris --to 5", "--on Iris -d 1"), "need --find"),
    (sample(), each("--find --of Puck", "--find --of Iris --on Puck"), `named "Puck"`),
    (sample(), "--find --of iris", `named "iris"`),
    (plain, `--find --on "the rings"`, `named "the rings"`),
    (sample(), "--find --of Iris --on Iris", "the same body"),
    (sample(), `--find --of "the globe" --on "the globe"`, "the same body"),
    (sample(), `--find --of "the globe" --on "the rings"`, "involve a moon"),
    (sample(), `--find --of "the rings" --on "the globe"`, "involve a moon"),
  )
  with_tool(() => expect_refusal(run_on(given, options), reason))
}

test "a dome picture is the round view alone, and its caption is printed" with scenarios {
  world = with_two_rings_and_pip.parsed()
  view =
    Scene(world, Viewpoint { azimuth: 40.0, elevation: 35.0, field: 1.06 * (2.7 + 0.1) }, 200.98)
  pixels = picture.render(view, 200, :round).pixels
  with_tool(() => {
    expect run_on(with_two_rings_and_pip, "--dome --day 200.98 --size 200") == CommandResult {
      exit_code: 0,
      stdout: """
        1. Northern spring
          Day 200.98: Sun over 19.9°N, never sets beyond 70.1°N
          Rings: lit face
          * Shadow of Pip on the rings (45 pixels)
          * Shadow of Pip on the globe (43 pixels)
          * Shadow of the globe on the rings (453 pixels)
          * Shadow of the rings on the globe (335 pixels)

        """,
    }

    rows = pixels.flat_map(pixel => [pixel.red, pixel.green, pixel.blue])
    expect saved_picture() == concat(["P6\n200 200\n255\n", rows])
  })
}

test "a dome picture is of day 0 by default" with scenarios {
  with_tool(() => {
    expect list_for(with_thin_ring, "--dome --size 16") == """
      1. Northern spring equinox
        Day 0: Sun over the equator
        Rings: edge-on to the Sun, so dark
        No eclipse is visible

      """
  })
}

test "a dome picture can have an odd size, and edge-on rings" with scenarios {
  with_tool(() => {
    expect list_for(with_thin_ring, "--dome --day 270 --azimuth 0 --elevation 0 --size 101") == """
      1. Northern winter solstice
        Day 270: Sun over 30°S, never sets beyond 60°S
        Rings: edge-on, so out of sight
        * Shadow of the rings on the globe (152 pixels)

      """
  })
}

test "a dome picture of a span shows its first day" with scenarios {
  with_tool(() => {
    expect list_for(
      with_far_moon,
      "--dome --from 9.2233 --to 10 {each("--views 1", "")} --size 120",
    ) == """
      1. No seasons
        Day 9.2233: Sun over the equator
        * Shadow of Far on the globe (80 pixels)

      """
  })
}

test "a search for a dome stops at one eclipse, and --day draws it again" with scenarios {
  with_tool(() => {
    expect list_for(with_far_moon, "--dome --find --from 1 --size 120") == """
      1. No seasons
        Found: Far on the globe, day 9.1661 to 9.2954
        Day 9.2308: Sun over the equator
        * Shadow of Far on the globe (85 pixels)

      Shown: 1. Passed over: 1.

      """

    found = saved_picture()
    expect list_for(with_far_moon, "--dome --day 9.2308 --size 120").ends_with("(85 pixels)\n")
    expect saved_picture() == found
  })
}

test "a search for a dome that shows nothing saves nothing" with scenarios {
  options = `--dome --find --of Far --on "the globe" --from 1 --to 30`
  with_tool(() => {
    expect run_on(with_far_moon, "{options} {from_sun}")
      == CommandResult { exit_code: 1, stdout: "Shown: 0. Passed over: 3.\n" }
    expect saved_picture() is none
  })
}

test "a shadow in a corner is listed and found for a plate, but not for a dome" with scenarios {
  // From above, the globe's shadow points at a corner, and Pip crosses it outside the circle.
  pip = MoonEntry { name: "Pip", radius: 0.1, orbit: 2.5, period: 9.0, phase: 180.0 }
  given = PlanetFile { tilt: 0.0, moons: [pip] }
  view = "--follow-sun --azimuth 45 --elevation 90 --field 2 -s 64"
  search = "{view} --find --on Pip --to 30 -n 1"
  with_tool(() => {
    expect list_for(given, "{view} -d 0").contains("Shadow of the globe on Pip")
    expect list_for(given, "{view} -d 0 --dome").ends_with("No eclipse is visible\n")
    expect list_for(given, search).ends_with("Shown: 1. Passed over: 0.\n")
    expect run_on(given, "{search} --dome")
      == CommandResult { exit_code: 1, stdout: "Shown: 0. Passed over: 4.\n" }
  })
}

test "several views are refused for a dome, with a reason that names it" with scenarios {
  options = each(
    "--views 2",
    "--day 10 --day 20",
    "-d 10 -d 10",
    "-n 2 --find",
    "-n 2 -s 4096",
    "-n 2 -d 1",
    "-d 1 -d 2 --find",
    "-n 1001",
    "-d 1 ".repeat(1001),
  )
  with_tool(() => expect_refusal(run_on(plain, "--dome {options}"), "--dome"))
}

test "the other refusals are the same with --dome or without" with scenarios {
  (options, reason) = each(
    ("-n 0", "--views must be 1 to 1000"),
    ("-n 1 -d 1", "give --views or --day, but not both"),
    ("-d 1 --find", "--day can't go with"),
    ("--on Far", "need --find"),
    ("--to 0", "must end after it starts"),
    ("-o p.json", "would overwrite"),
  )
  with_tool(() => expect_refusal(run_on(plain, "-s 16 {options}" + each("", " --dome")), reason))
}

// The file of a dome picture that has an upright planet's equator across its middle.
fn globe_picture(color: Text?, bands: List<BandEntry>) -> List<u8> {
  expect list_for(
    PlanetFile { tilt: 0.0, color, bands },
    "--dome --size 201 --azimuth 0 --elevation 0",
  ) == "1. No seasons\n  Day 0: Sun over the equator\n  No eclipse is visible\n"
  saved_picture() else panic("the picture was saved")
}

const brown = "#8b4513"

fn band(from: Int, to: Int, color: Str = brown) -> BandEntry {
  BandEntry { from: F64(from), to: F64(to), color }
}

test "a globe that's brown at every latitude has no stripes" with scenarios {
  (color, bands): (Text?, List<BandEntry>) = each(
    (none, [band(-90, 0), band(0, 90)]),
    (none, List.filled_by(180, index => band(index - 90, index - 89))),
    (brown, [band(0, 30, "white"), band(0, 30)]),
  )
  with_tool(() => {
    drawn = globe_picture(color, bands)
    middle = "P6\n201 201\n255\n".size + 3 * (99 * 201 + 100)
    expect drawn[middle..middle + 3] == [133, 66, 18]
    expect drawn == globe_picture(color, [band(-90, 90)])
  })
}

test "the autumn equinox of a year of 365.25 days comes back from its printed day" with scenarios {
  given = PlanetFile { ..sample(), year: 365.25 }
  with_tool(() => {
    day = printed_days(list_for(given, "-s 16"))[6]
    expect list_for(given, "-s 16 --day {day}") == """
      1. Northern autumn equinox
        Day 182.625: Sun over the equator
        Rings: edge-on to the Sun, so dark
        No eclipse is visible

      """
  })
}

test "any views' printed days draw the same plate again, and print the same list" (seed: u32)
    with scenarios {
  var rng = random.new(seed)
  year = (1.0 + rng.float()).round_to(rng.below(16)) * 10.0.powi(rng.below(10) - 5)
  (count, day) = (1 + rng.below(4), year * rng.float())
  world = Planet { ..random_planet(edit rng, model.random_rings(edit rng, [0.5])), year }
  options = each(
    "-n {count}",
    "-n {count} --from {day}",
    "-d {day} -d {day * 10.0.powi(rng.below(600) - 300)}",
  )
  given = PlanetFile.of(world)
  with_tool(() => {
    (list, first_plate) = (list_for(given, "-s 16 {options}"), saved_picture())
    days = printed_days(list).map(printed => "-d {printed}").join(" ")
    expect list_for(given, "-s 16 {days}") == list
    expect saved_picture() == first_plate
  })
}

test "days round the year get four decimals, but its quarters are kept in full" with scenarios {
  with_tool(() => {
    expect list_for(PlanetFile { tilt: 25.19, year: 686.983 }, "--size 64") == """
      1. Northern spring equinox
        Day 0: Sun over the equator
        No eclipse is visible

      2. Northern spring
        Day 57.2486: Sun over 12.3°N, never sets beyond 77.7°N
        No eclipse is visible

      3. Northern spring
        Day 114.4972: Sun over 21.6°N, never sets beyond 68.4°N
        No eclipse is visible

      4. Northern summer solstice
        Day 171.74575: Sun over 25.2°N, never sets beyond 64.8°N
        No eclipse is visible

      5. Northern summer
        Day 228.9943: Sun over 21.6°N, never sets beyond 68.4°N
        No eclipse is visible

      6. Northern summer
        Day 286.2429: Sun over 12.3°N, never sets beyond 77.7°N
        No eclipse is visible

      7. Northern autumn equinox
        Day 343.4915: Sun over the equator
        No eclipse is visible

      8. Northern autumn
        Day 400.7401: Sun over 12.3°S, never sets beyond 77.7°S
        No eclipse is visible

      9. Northern autumn
        Day 457.9887: Sun over 21.6°S, never sets beyond 68.4°S
        No eclipse is visible

      10. Northern winter solstice
        Day 515.23725: Sun over 25.2°S, never sets beyond 64.8°S
        No eclipse is visible

      11. Northern winter
        Day 572.4858: Sun over 21.6°S, never sets beyond 68.4°S
        No eclipse is visible

      12. Northern winter
        Day 629.7344: Sun over 12.3°S, never sets beyond 77.7°S
        No eclipse is visible

      """
  })
}

test "just after an equinox, the Sun is almost over the equator" with scenarios {
  given = PlanetFile { ..with_thin_ring, year: 365.25 }
  with_tool(() => {
    expect list_for(given, "--day 182.625 --day 182.63") == """
      1. Northern autumn equinox
        Day 182.625: Sun over the equator
        Rings: edge-on to the Sun, so dark
        No eclipse is visible

      2. Northern autumn
        Day 182.63: Sun almost over the equator
        Rings: unlit face
        * Shadow of the globe on the rings (1,195 pixels)

      """

    expect list_for(PlanetFile { ..plain, moons: [far_moon] }, "--find --dome --size 120") == """
      1. Northern spring
        Found: Far on the globe, day 0 to 0.0644
        Day 0.0322: Sun almost over the equator
        * Shadow of Far on the globe (88 pixels)

      Shown: 1. Passed over: 0.

      """
  })
}

test "the Sun's latitude is given once it rounds to a tenth of a degree" with scenarios {
  days = "--day 0.001 --day 0.099 --day 0.101 --day 359.95 --day 12.3456780"
  expected = [
    "1. Northern spring\n  Day 0.001: Sun almost over the equator",
    "2. Northern spring\n  Day 0.099: Sun almost over the equator",
    "3. Northern spring\n  Day 0.101: Sun over 0.1°N, never sets beyond 89.9°N",
    "4. Northern winter\n  Day 359.95: Sun almost over the equator",
    "5. Northern spring\n  Day 12.345678: Sun over 6.1°N, never sets beyond 83.9°N",
  ]
  with_tool(() => {
    expect list_for(plain, "{days} --size 64")
      == expected.map(view => "{view}\n  No eclipse is visible\n").join("\n")
  })
}

test "a moon that touches the globe is refused" with scenarios {
  (radius, orbit) = each((0.15, 1.15), (0.1, 1.1), (1.0, 2.0))
  moon = MoonEntry { name: "M", radius, orbit, period: 1.0 }
  with_tool(() => {
    result = run_on(PlanetFile { tilt: 0.0, year: 100.0, moons: [moon] }, "--dome --size 120")
    expect_refusal(result, "its orbit must clear the planet")
  })
}

test "a search is refused if any moon goes round a million times a day" with scenarios {
  fast = MoonEntry { name: "M", radius: 0.1, orbit: 2.0, period: 1e-6 }
  slow = MoonEntry { name: "Slow", radius: 0.1, orbit: 3.0, period: 9.0 }
  (moons, options): (List<MoonEntry>, Str) =
    each(([fast], each("", "--dome")), ([slow, fast], "--of Slow"))
  given = PlanetFile { tilt: 0.0, year: 100.0, moons }
  with_tool(() => {
    expect run_on(given, "--find --to 1 {options}") == CommandResult {
      exit_code: 2,
      stderr: "seasons: p.json: the moon M has a `period` of 0.000001 day, "
        + "but --find needs at least 0.001\n",
    }

    expect saved_picture() is none
  })
}

test "without --find, a very fast moon that's just clear of the globe is drawn" with scenarios {
  fast = MoonEntry { name: "M", radius: 0.15, orbit: 1.150001, period: 1e-6 }
  given = PlanetFile { tilt: 0.0, year: 100.0, moons: [fast] }
  with_tool(() => {
    expect list_for(given, "--dome --size 120 {each("", "--to 1")}")
      == "1. No seasons\n  Day 0: Sun over the equator\n  * Shadow of M on the globe (58 pixels)\n"
  })
}

test "whatever its period, a moon's eclipse is found only if it lasts as long as is said"
    with scenarios {
  period = F64.from_decimal(each(1000, 3700, 9999), each(-11..=-3))
  moon = MoonEntry { name: "M", radius: 0.3, orbit: 2.0, period }
  given = PlanetFile { tilt: 0.0, year: 100.0, moons: [moon] }
  world = given.parsed()
  with_tool(() => {
    result = run_on(given, "-s 16 --find --of M --to 0.02 -n 3")
    found = result.stdout.lines().filter_map(line => line.strip_prefix("  Found: M on the globe, "))
    for days in found {
      [start, end] = days.words().filter_map(word => word.to_float()) else panic("two days")
      for step in 0..=31 {
        // The printed ends are rounded, so this keeps just inside them.
        day = start + 0.0001 + (end - start - 0.0002) * F64(step) / 31.0
        seen = Model(world, Viewpoint { azimuth: 0.0, elevation: 0.0, field: 3.0 }, day)
        expect seen.clearance(Eclipse { caster: :moon(0), receiver: :globe }) < 0.0
      }
    }

    // An eclipse takes 23% of this orbit, and is ignored if that's under a thousandth of a day.
    expect result.exit_code == if period < 0.001 { 2 } else if period < 0.004 { 1 } else { 0 }
    expect found.is_empty() == (result.exit_code != 0)
  })
}

test "a planet that's upside down has no seasons, and its rings are never lit" with scenarios {
  rest = "Sun over the equator\n  Rings: edge-on to the Sun, so dark\n  No eclipse is visible\n"
  given = PlanetFile { tilt: 180.0, year: 100.0, rings: [thin_ring] }
  with_tool(() => {
    expect run_on(given, "--views 3 --size 32") == CommandResult {
      exit_code: 0,
      stdout: "1. No seasons\n  Day 0: {rest}\n"
        + "2. No seasons\n  Day 33.3333: {rest}\n"
        + "3. No seasons\n  Day 66.6667: {rest}",
    }
  })
}

test "a moon's shadow that's lost in an opaque ring's isn't listed" with scenarios {
  ring = RingEntry { inner: 1.0, outer: 5.0, opacity: 1.0 }
  moon = MoonEntry { name: "M", radius: 0.05, orbit: 100.0, period: 360.0, inclination: 29.504 }
  given = PlanetFile { tilt: 30.0, rings: [ring], moons: [moon] }
  with_tool(() => {
    expect list_for(given, "--day 90 --azimuth 90 --elevation -60 --field 0.2 --size 16") == """
      1. Northern summer solstice
        Day 90: Sun over 30°N, never sets beyond 60°N
        Rings: unlit face
        * Shadow of the rings on the globe (256 pixels)

      """
  })
}

test "a shadow of a single pixel is listed" with scenarios {
  speck = MoonEntry {
    name: "Speck",
    radius: 0.02,
    orbit: 9.0,
    period: 360.0,
    phase: -0.3,
    inclination: 90.0,
    node: 0.3,
  }

  given = PlanetFile { tilt: 0.0, moons: [speck] }
  with_tool(() => {
    expect list_for(given, "--day 0 --azimuth 0 --elevation 6.7 --field 3 --size 60") == """
      1. No seasons
        Day 0: Sun over the equator
        * Shadow of Speck on the globe (1 pixel)

      """
  })
}

test "moons that collide are refused only if that day is shown" with scenarios {
  ada = MoonEntry { name: "Ada", radius: 0.2, orbit: 3.0, period: 8.0, phase: 90.0 }
  bo = MoonEntry { name: "Bo", radius: 0.2, orbit: 3.1, period: 16.0, phase: 90.0 }
  given = PlanetFile { tilt: 0.0, moons: [ada, bo] }
  with_tool(() => {
    expect_refusal(run_on(given, "--day 1 --day 0 --size 32"), "overlap")
    expect list_for(given, "--day 1 --size 32 --field 3.5")
      == "1. No seasons\n  Day 1: Sun over the equator\n  No eclipse is visible\n"
  })
}

test "an unknown name is reported before a moon that's too fast" with scenarios {
  fast = MoonEntry { name: "M", radius: 0.1, orbit: 2.0, period: 0.0001 }
  given = PlanetFile { tilt: 0.0, year: 100.0, moons: [fast] }
  with_tool(() => expect_refusal(run_on(given, "--find --of Puck"), "Puck"))
}
