import colors
import random
import ./model { Model }
import ./planet { Moon }
import ./random_inputs { random_planet, random_viewpoint }

const sideways = Planet { name: "P", tilt: 90.0, year: 360.0 }

fn guides(world: Planet, day: Day, follows_sun: Bool = false) -> Guides {
  viewpoint = Viewpoint { azimuth: 0.0, elevation: 0.0, follows_sun, field: 3.0 }
  Guides(world, viewpoint, Scene(world, viewpoint, day))
}

test "on the map, the planet goes round and its axis stays put" {
  follows_sun = each(false, true)
  (summer, winter) = (guides(sideways, 90.0, follows_sun), guides(sideways, 270.0, follows_sun))
  expect summer.axis == winter.axis and (summer.axis - vec2(1.0, 0.0)).length() < 1e-9

  // The north end points at the Sun in summer, and away from it in winter.
  expect (summer.place + summer.axis).length() < 1e-9
    and (winter.place - winter.axis).length() < 1e-9
}

test "a moon that's behind the globe has no label" {
  near = Moon { name: "Near", radius: 0.1, orbit: 2.0, period: 1.0, phase: 10.0 }
  world = Planet { ..sideways, moons: [near, Moon { ..near, name: "Far", phase: 190.0 }] }
  expect guides(world, 0.0).labels.map(label => label.text).join(" ") == "N S Near"
}

// The globe is dark enough that the shadow of this far moon turns the middle of it black.
const eclipsed = Planet {
  ..sideways,
  color: colors.rgb(12, 12, 12),
  moons: [Moon { name: "M", radius: 0.9, orbit: 100.0, period: 1.0 }],
}

test "a label goes on empty sky, and never on the globe or on a black shadow" {
  viewpoint = Viewpoint { azimuth: 10.0, elevation: 0.0, field: 2.0 }
  view = picture.render(Scene(eclipsed, viewpoint, 0.0), 100)
  expect view.pixels[50 * 100 + 50] == canvas.black
  var written = 0
  for spot in 0..21 * 21 {
    center = vec2(F64(spot % 21 - 10), F64(spot / 21 - 10)) / 9.5
    marks = Guides {
      ..guides(sideways, 0.0),
      labels: [Label { text: "(j$", center, radius: 0.02 }],
    }

    var sheet = Canvas(100, 100)
    marks.label(edit sheet, view, 0, 0, 8.4)
    inked = List
      .filled_by(10_000, at => (at % 100, at / 100))
      .filter(((x, y)) => sheet.at(x, y) != canvas.black)
    expect inked.all(((x, y)) => F64(x - 50).hypot(F64(y - 50)) > 24.0)
    if not inked.is_empty() { written += 1 }
  }

  expect written > 200
}

// Where the model sees a point, with y down.
fn Model.on_page(self, point: Vector) -> Point { vec2(point.dot(@right), -point.dot(@up())) }

// The middle of the ink on a sheet.
fn Canvas.center_of_ink(self) -> Point {
  var total = Point.zero(), weight = 0.0
  for at in 0..@width * @height {
    (x, y) = (at % @width, at / @width)
    total += vec2(F64(x) + 0.5, F64(y) + 0.5) * F64(@at(x, y).green)
    weight += F64(@at(x, y).green)
  }

  total / weight
}

test "on any day and from anywhere, N and S are written at the ends of the model's axis" {
  // The globe is too small to show, so this is all empty sky.
  far_off = Viewpoint { azimuth: 0.0, elevation: 0.0, field: 1e6 }
  blank = picture.render(Scene(sideways, far_off, 0.0), 100)
  var rng = random.new(10)
  for _ in 0..200 {
    world = Planet { ..sideways, tilt: 180.0 * rng.float() }
    (viewpoint, day) = (random_viewpoint(edit rng, field: 3.0), 720.0 * rng.float())
    plain = Model(world, viewpoint, day)
    axis = plain.on_page(plain.axis)
    marks = Guides(world, viewpoint, Scene(world, viewpoint, day))
    expect marks.labels.map(label => label.text).join("")
      == if axis.length() < 0.1 { "" } else { "NS" }

    for label in marks.labels {
      var sheet = Canvas(100, 100)
      Guides { ..marks, labels: [label] }.label(edit sheet, blank, 0, 0, 8.0)
      reach = if label.text == "N" { 40.0 } else { -40.0 }
      expect (sheet.center_of_ink() - (axis * (reach / axis.length()) + 50.0)).length() < 1.0
    }
  }
}

test "each moon's name belongs where the model sees that moon" {
  var rng = random.new(11), named_count = 0
  for _ in 0..100 {
    (world, viewpoint) = (random_planet(edit rng, []), random_viewpoint(edit rng, field: 4.0))
    day = 100.0 * rng.float()
    plain = Model(world, viewpoint, day)
    for label in Guides(world, viewpoint, Scene(world, viewpoint, day)).labels {
      index = world.moons.find_where(moon => moon.name == label.text) else continue
      expect (label.center * 4.0 - plain.on_page(plain.moons[index])).length() < 1e-9
      named_count += 1
    }
  }

  expect named_count > 150
}

fn Canvas.has_ice_at(self, point: Point) -> Bool {
  @at(ink.whole(point.x.floor()), ink.whole(point.y.floor())).blue == ice.blue
}

test "the map draws the planet and its axis where the model has them, with a dot at the north end" {
  var rng = random.new(12)
  for _ in 0..60 {
    world = Planet { ..sideways, tilt: 180.0 * rng.float() }
    (viewpoint, day) = (random_viewpoint(edit rng, field: 3.0), 360.0 * rng.float())
    (center, unit) = (vec2(135.0, 135.0), 30.0)
    var sheet = Canvas(270, 270)
    Guides(world, viewpoint, Scene(world, viewpoint, day)).draw_map(edit sheet, center, unit)

    elevation = if viewpoint.elevation.abs() < 25.0 { 25.0 } else { viewpoint.elevation }
    plain = Model(world, Viewpoint { ..viewpoint, elevation, follows_sun: false }, day)
    (place, axis) = (center - plain.on_page(plain.sun) * (3.0 * unit), plain.on_page(plain.axis))
    (north_end, south_end) = (place + axis * (1.25 * unit), place - axis * (1.25 * unit))
    expect [place, north_end, south_end].all(point => sheet.has_ice_at(point))

    // The dot is wider than the line, though the planet covers both if the axis is too short.
    if axis.length() > 0.4 {
      aside = vec2(axis.y, -axis.x) * (3.5 / axis.length())
      expect sheet.has_ice_at(north_end + aside) and not sheet.has_ice_at(south_end + aside)
    }
  }
}
