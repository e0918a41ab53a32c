// The words that go with a view.
import ./planet { Planet }
import ./sky { Day }

const turning_points: [Str; 4] = [
  "Northern spring equinox",
  "Northern summer solstice",
  "Northern autumn equinox",
  "Northern winter solstice",
]

const seasons: [Str; 4] = [
  "Northern spring",
  "Northern summer",
  "Northern autumn",
  "Northern winter",
]

pub fn season(world: Planet, day: Day) -> Str {
  if world.tilt == 0.0 or world.tilt == 180.0 { return "No seasons" }

  quarters = 4.0 * sky.lap_fraction(day, world.year)
  is_turning_point = (quarters - quarters.round()).abs() < 1e-13
  quarter = (if is_turning_point { quarters.round() } else { quarters.floor() }).to_int(0, 4)
    else panic("a year has four quarters")
  if is_turning_point { turning_points[quarter % 4] } else { seasons[quarter] }
}

// Says where the Sun is overhead, and where it doesn't set.
pub fn sunlight(world: Planet, day: Day) -> Text {
  sun = sky.toward_sun(world, day)
  if sky.is_edge_on(sun) { return "Day {number(day)}: Sun over the equator" }

  latitude = sun.z.abs().atan2(sun.xy().length()).to_degrees()
  side = if sun.z > 0.0 { "N" } else { "S" }
  overhead = "Sun over {number(latitude, 1)}°{side}"
  "Day {number(day)}: {overhead}, never sets beyond {number(90.0 - latitude, 1)}°{side}"
}

fn number(value: F64, places: Int = 2) -> Text {
  value.to_fixed(places).trim_end_chars("0").trim_suffix(".")
}
