import colors
import ./planet { Moon }

const sideways = Planet { name: "P", tilt: 90.0, year: 360.0 }

fn guides(world: Planet, day: Day, follows_sun: Bool = false) -> Guides {
  viewpoint = Viewpoint { azimuth: 0.0, elevation: 0.0, follows_sun, field: 3.0 }
  Guides(world, viewpoint, day, Scene(world, viewpoint, day))
}

test "on the map, the planet goes round and its axis stays put" {
  follows_sun = each(false, true)
  (summer, winter) = (guides(sideways, 90.0, follows_sun), guides(sideways, 270.0, follows_sun))
  expect summer.axis == winter.axis and (summer.axis - vec2(1.0, 0.0)).length() < 1e-9

  // The north end points at the Sun in summer, and away from it in winter.
  expect (summer.place + summer.axis).length() < 1e-9
    and (winter.place - winter.axis).length() < 1e-9
}

test "a moon that's behind the globe has no label" {
  near = Moon { name: "Near", radius: 0.1, orbit: 2.0, period: 1.0, phase: 10.0 }
  world = Planet { ..sideways, moons: [near, Moon { ..near, name: "Far", phase: 190.0 }] }
  expect guides(world, 0.0).labels.map(label => label.text).join(" ") == "N S Near"
}

// The globe is dark enough that the shadow of this far moon turns the middle of it black.
const eclipsed = Planet {
  ..sideways,
  color: colors.rgb(12, 12, 12),
  moons: [Moon { name: "M", radius: 0.9, orbit: 100.0, period: 1.0 }],
}

test "a label goes on empty sky, and never on the globe or on a black shadow" {
  viewpoint = Viewpoint { azimuth: 10.0, elevation: 0.0, field: 2.0 }
  view = picture.render(Scene(eclipsed, viewpoint, 0.0), 100)
  expect view.pixels[50 * 100 + 50] == canvas.black
  var written = 0
  for spot in 0..21 * 21 {
    center = vec2(F64(spot % 21 - 10), F64(spot / 21 - 10)) / 9.5
    marks = Guides {
      ..guides(sideways, 0.0),
      labels: [Label { text: "(j$", center, radius: 0.02 }],
    }

    var sheet = Canvas(100, 100)
    marks.label(edit sheet, view, 0, 0, 8.4)
    inked = List
      .filled_by(10_000, at => (at % 100, at / 100))
      .filter(((x, y)) => sheet.at(x, y) != canvas.black)
    expect inked.all(((x, y)) => F64(x - 50).hypot(F64(y - 50)) > 24.0)
    if not inked.is_empty() { written += 1 }
  }

  expect written > 200
}
