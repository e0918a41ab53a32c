// The words that go with a view.
import ./camera { Viewpoint }
import ./eclipses { Eclipse, Sighting }
import ./occasions { Occasion }
import ./planet { Planet }
import ./rings { Face }
import ./scene { Scene }
import ./sky { Day }
import ./solids { Body }
import ./span
import ./timetable { Event }

pub data Caption { title: Text, facts: List<Text>, eclipses: List<Text> }

// `index` counts the views from 0.
pub fn Caption.new(
  index: Size,
  world: Planet,
  occasion: Occasion,
  view: Scene,
  sightings: [Sighting],
) -> Caption {
  // Each sighting has a line, and there's no other.
  claim is_permutation(
    result.eclipses,
    sightings.map(sighting => describe_sighting(world, sighting)),
  )

  // It says that there's no eclipse just when there's none.
  claim result.facts.has("No eclipse is visible") == sightings.is_empty()

  // An eclipse that the view was chosen for is named right under the title.
  claim if occasion.found is some(event) { result.facts[0] == describe_event(world, event) }

  var facts = List<Text>()
  if occasion.found is some(event) { facts.push(describe_event(world, event)) }
  facts.push(sunlight(world, occasion.day))
  if not world.rings.is_empty() {
    facts.push(describe_face(rings.face(view.camera.toward_viewer, view.toward_sun)))
  }

  if sightings.is_empty() { facts.push("No eclipse is visible") }

  ordered =
    sightings.sorted_by(sighting => (not sighting.eclipse.involves_moon(), -sighting.pixel_count))
  Caption {
    title: "{index + 1}. {season(world, occasion.day)}",
    facts,
    eclipses: ordered.map(sighting => describe_sighting(world, sighting)),
  }
}

pub fn title(world: Planet) -> Text { "Seasons of {world.name}" }

pub fn subtitle(world: Planet, viewpoint: Viewpoint) -> Text {
  viewer = if viewpoint.follows_sun {
    "The viewer goes round with the Sun."
  } else {
    "The viewer is fixed in space."
  }

  "Its axis is tilted by {world.tilt}°, and its year is {world.year} days long. {viewer}"
}

// The caption as it's printed.
pub fn Caption.listing(self) -> Text {
  claim result.bytes
    == "{@title}\n".bytes
      + @facts.flat_map(fact => "  {fact}\n".bytes)
      + @eclipses.flat_map(eclipse => "  * {eclipse}\n".bytes)

  var text = "{@title}\n"
  for fact in @facts { text.add("  {fact}\n") }
  for eclipse in @eclipses { text.add("  * {eclipse}\n") }
  text
}

table describe_face(face: Face) -> Str {
  :lit         => "Rings: lit face"
  :unlit       => "Rings: unlit face"
  :edge_on     => "Rings: edge-on, so out of sight"
  :edge_to_sun => "Rings: edge-on to the Sun, so dark"
}

fn describe_event(world: Planet, event: Event) -> Text {
  Eclipse { caster, receiver } = event.eclipse
  (start, end) = (number(event.days.start, span.decimals), number(event.days.end, span.decimals))
  "Found: {name(world, caster)} on {name(world, receiver)}, day {start} to {end}"
}

fn describe_sighting(world: Planet, sighting: Sighting) -> Text {
  Eclipse { caster, receiver } = sighting.eclipse
  size = sighting.pixel_count.with_noun("pixel", "pixels")
  "Shadow of {name(world, caster)} on {name(world, receiver)} ({size})"
}

pub fn name(world: Planet, body: Body) -> Str {
  match body {
    :globe => planet.globe_name
    :rings => planet.rings_name
    :moon(index) => world.moons[index].name
  }
}

const turning_points: [Str; 4] = [
  "Northern spring equinox",
  "Northern summer solstice",
  "Northern autumn equinox",
  "Northern winter solstice",
]

const seasons: [Str; 4] = [
  "Northern spring",
  "Northern summer",
  "Northern autumn",
  "Northern winter",
]

fn season(world: Planet, day: Day) -> Str {
  if world.tilt == 0.0 or world.tilt == 180.0 { return "No seasons" }

  quarters = 4.0 * sky.lap_fraction(day, world.year)
  is_turning_point = (quarters - quarters.round()).abs() < 1e-13
  quarter = (if is_turning_point { quarters.round() } else { quarters.floor() }).to_int(0, 4)
    else panic("a year has four quarters")
  if is_turning_point { turning_points[quarter % 4] } else { seasons[quarter] }
}

// Says where the Sun is overhead, and where it doesn't set. The day is printed in full, so that
// --day draws the same view again.
fn sunlight(world: Planet, day: Day) -> Text {
  (sun, date) = (sky.toward_sun(world, day), day.without_exponent())
  if sky.is_edge_on(sun) { return "Day {date}: Sun over the equator" }

  latitude = sun.z.abs().atan2(sun.xy().length()).to_degrees()
  (overhead, polar) = (number(latitude, 1), number(90.0 - latitude, 1))
  if overhead == "0" or polar == "90" { return "Day {date}: Sun almost over the equator" }

  side = if sun.z > 0.0 { "N" } else { "S" }
  "Day {date}: Sun over {overhead}°{side}, never sets beyond {polar}°{side}"
}

fn number(value: F64, places: Int) -> Text {
  value.to_fixed(places).trim_end_chars("0").trim_suffix(".")
}
