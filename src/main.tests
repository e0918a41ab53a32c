// Helpers for the tests in command_tests/, which run the real main on a simulated machine.
import json { Json }
import server/scenarios { CommandResult, read_file, read_file_bytes, run_command, write_file }

// What a test puts in a planet's file. Unlike a Planet, it can hold what the program has to refuse.
// A field that's none is left out.
pub data PlanetFile {
  name: Text = "P",
  tilt: F64,
  year: F64 = 360.0,
  flattening: F64? = none,
  color: Text? = none,
  bands: List<BandEntry> = [],
  rings: List<RingEntry> = [],
  moons: List<MoonEntry> = [],
}

pub data BandEntry { from: F64, to: F64, color: Text }
pub data RingEntry { inner: F64, outer: F64, opacity: F64, color: Text? = none }

pub data MoonEntry {
  name: Text,
  radius: F64,
  orbit: F64,
  period: F64,
  phase: F64? = none,
  inclination: F64? = none,
  node: F64? = none,
  color: Text? = none,
}

pub PlanetFile is Json

pub fn PlanetFile.of(world: Planet) -> PlanetFile {
  json.decode_strict<PlanetFile>(json.encode(world))
}

// The planet that the program reads from it.
pub fn PlanetFile.parsed(self) -> Planet { planet.parse(json.encode(self)) }

const sample_text: Str = embed "../planets/sideways.json"

pub fn sample() -> PlanetFile { json.decode_strict<PlanetFile>(sample_text) }

pub const plain = PlanetFile { tilt: 30.0 }

pub const thin_ring = RingEntry { inner: 1.3, outer: 2.2, opacity: 0.6 }
pub const with_thin_ring = PlanetFile { ..plain, rings: [thin_ring] }

pub const far_moon = MoonEntry { name: "Far", radius: 0.1, orbit: 25.0, period: 9.0 }
pub const with_far_moon = PlanetFile { tilt: 0.0, moons: [far_moon] }

pub const with_two_rings_and_pip = PlanetFile {
  tilt: 98.0,
  year: 3600.0,
  flattening: 0.2,
  rings: [
    RingEntry { inner: 1.3, outer: 1.6, opacity: 0.5 },
    RingEntry { inner: 1.9, outer: 2.2, opacity: 0.5 },
  ],
  moons: [
    MoonEntry {
      name: "Pip",
      radius: 0.1,
      orbit: 2.7,
      period: 2.3,
      phase: 332.0,
      inclination: 10.0,
      node: 240.0,
    },
  ],
}

pub const from_sun = "--follow-sun --azimuth 0 --elevation 0"

pub fn with_tool(scene: fn()) { scenarios.run(main, autostart: false, scene) }

// Writes the planet to p.json, and runs the command on that. No run may change that file.
pub fn run_on(given: PlanetFile, options: Str, out: Str = "p.ppm") -> CommandResult {
  source = json.encode(given)
  write_file("p.json", source)
  result = run_command("p.json -o {out} {options}")
  expect read_file("p.json") == source
  result
}

// What a run prints, which has to succeed.
pub fn list_for(given: PlanetFile, options: Str) -> Text {
  result = run_on(given, options)
  expect result.exit_code == 0 and result.stderr == ""
  result.stdout
}

pub fn saved_picture() -> List<u8>? { read_file_bytes("p.ppm") }

pub fn expect_refusal(result: CommandResult, reason: Str) {
  expect result.stderr.contains(reason)
  expect result.exit_code == 2 and result.stdout == "" and saved_picture() is none
}

pub fn printed_days(list: Str) -> List<Text> {
  list.lines().filter_map(line => "{(try line.strip_prefix("  Day ")).cut(':').0}")
}
