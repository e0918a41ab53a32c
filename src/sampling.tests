// Compares pixels with slow sums of single rays, which scene.tests checks against the model.
import colors
import math { tau }
import random
import vectors { vec3 }
import ./camera { Viewpoint }
import ./canvas { Pixel }
import ./measures { difference, green_light, one_level }
import ./planet { Moon, Planet, Ring }
import ./random_inputs { any_scale, colorful_planet, random_viewpoint }

// Walks round a ring in small patches, and gives each patch's light to the pixel that it's in.
fn walked(view: Scene, ring: Ring, side: Int) -> List<Pixel> {
  (around, across) = (12_000, 8)
  (width, step) = (2.0 * view.field / F64(side), (ring.outer - ring.inner) / F64(across))
  var exposures = List.filled_by(side * side, _ => Exposure())
  for at in 0..around * across {
    radius = ring.inner + step * (F64(at % across) + 0.5)
    angle = tau * F64(at) / F64(around * across)
    seen = view.camera.project(vec3(angle.cos(), angle.sin(), 0.0) * radius)
    area = step * radius * tau / F64(around) * view.camera.toward_viewer.z.abs()
    column = ((view.field + seen.x) / width).floor().to_int() else panic("finite")
    row = ((view.field - seen.y) / width).floor().to_int() else panic("finite")
    ray = view.ray(view.camera.point_at(seen.x, seen.y))
    view.trace(ray, area / (width * width), edit exposures[row * side + column])
  }

  exposures.map(exposure => exposure.develop(1.0).pixel)
}

test "at any width, opening and slope, a ring gives each pixel the light of the part that's in it" {
  var rng = random.new(4)
  for _ in 0..120 {
    // The Sun is over the pole, so there's no shadow. The ring is from 0.001 to 1 pixel wide.
    ring = Ring { inner: 3.0, outer: 3.0 + any_scale(edit rng, 0.0001, 0.1), opacity: 0.9 }

    // The globe is black, so the ring can be followed right up to its outline, and across it.
    world = Planet { name: "P", tilt: 90.0, year: 360.0, color: colors.rgb(0, 0, 0), rings: [ring] }
    (opening, slope) = (any_scale(edit rng, 0.2, 90.0).to_radians(), tau * rng.float())
    viewpoint = Viewpoint {
      azimuth: opening.sin().atan2(opening.cos() * slope.cos()).to_degrees(),
      elevation: (opening.cos() * slope.sin()).asin().to_degrees(),
      field: 3.3 + 0.1 * rng.float(),
    }

    (view, side) = (Scene(world, viewpoint, 90.0), 60 + rng.below(2))
    expected = walked(view, ring, side)
    for row in 1..side - 1 {
      for column in 1..side - 1 {
        // A little of the light may go to the next pixel along the ring.
        nearby = List.filled_by(9, at => expected[(row + at / 3 - 1) * side + column + at % 3 - 1])
        leeway = 0.1 * (nearby.map(pixel => green_light(pixel)).max() else 0.0)
        (drawn, wanted) = (expose(view, side, column, row).pixel, expected[row * side + column])
        expect (green_light(drawn) - green_light(wanted)).abs() <= leeway + one_level(wanted)
      }
    }
  }
}

// A pixel from 987 evenly spread rays.
fn finely(view: Scene, side: Int, column: Int, row: Int) -> Pixel {
  width = 2.0 * view.field / F64(side)
  var exposure = Exposure()
  for at in 0..987 {
    x = (F64(column) + (F64(at) + 0.5) / 987.0) * width - view.field
    y = view.field - (F64(row) + (F64(at * 610 % 987) + 0.5) / 987.0) * width
    view.trace(view.ray(view.camera.point_at(x, y)), 1.0, edit exposure)
  }

  exposure.develop(1.0 / 987.0).pixel
}

// Expects each pixel to be within the light of one of its 13 samples, and returns how many are
// shaded. The globe fills the view, so its outline isn't compared.
fn compare_on_globe(spans: [(F64, F64)], tilt: F64, azimuth: F64, elevation: F64, day: F64) -> Int {
  rings = spans.map(((inner, outer)) => Ring { inner, outer, opacity: 0.9 })
  viewpoint = Viewpoint { azimuth, elevation, follows_sun: true, field: 0.7 }
  view = Scene(Planet { name: "P", tilt, year: 360.0, rings }, viewpoint, day)
  var shaded = 0
  for at in 0..16 * 16 {
    spot = expose(view, 16, at % 16, at / 16)
    expect (green_light(spot.pixel) - green_light(finely(view, 16, at % 16, at / 16))).abs()
      <= 0.5 / 13.0
    shaded += spot.eclipses.size
  }

  shaded
}

test "a narrow ring or gap, and its shadow, are even lines across the globe" {
  set_time_limit(120s)
  var rng = random.new(5), shaded = 0
  for _ in 0..60 {
    (inner, outer) = (1.1, 1.1 + any_scale(edit rng, 0.004, 0.04))
    spans: List<(F64, F64)> = if rng.below(2) == 0 {
      [(inner, outer)]
    } else {
      [(1.0, inner), (outer, 2.0)]
    }

    (tilt, azimuth, elevation) =
      (180.0 * rng.float(), 120.0 * rng.float() - 60.0, 120.0 * rng.float() - 60.0)
    shaded += compare_on_globe(spans, tilt, azimuth, elevation, day: 140.0 + 80.0 * rng.float())
  }

  expect shaded > 1000
}

test "a shadow stays even where it turns from rows to columns, and over a ring that's hidden" {
  (outer, tilt, azimuth, elevation, day) = each(
    (1.1218, 15.322, 31.534, -53.629, 162.013),
    (1.10473, 159.019, -38.175, -22.579, 209.404),
    (1.10691, 79.701, -34.171, 16.547, 214.837),
  )
  expect compare_on_globe([(1.0, 1.1), (outer, 2.0)], tilt, azimuth, elevation, day) > 0
}

test "the rings' shadow on one body doesn't depend on the color of another" {
  black = colors.rgb(0, 0, 0)
  var rng = random.new(17)
  for _ in 0..100 {
    (world, viewpoint) = (colorful_planet(edit rng), random_viewpoint(edit rng, field: 1.5))
    day = 100.0 * rng.float()
    globe_alone = Planet {
      ..world,
      rings: world.rings.map(ring => Ring { ..ring, color: black }),
      moons: world.moons.map(moon => Moon { ..moon, color: black }),
    }

    views = [world, globe_alone, Planet { ..world, color: black, bands: [] }].map(
      painted => Scene(painted, viewpoint, day)
    )
    for at in 0..16 * 16 {
      lights = views.map(view => gather_pixel(view, 16, at % 16, at / 16).light)
      expect difference(lights[0], lights[1] + lights[2]) < 1e-4
    }
  }
}

test "a shadow that ends partway across nearly closed rings takes its share of each pixel" {
  set_time_limit(120s)
  rings: List<Ring> = [Ring { inner: 1.2, outer: 3.0, opacity: 0.9 }]
  var rng = random.new(18), error = 0.0, total = 0.0
  for _ in 0..60 {
    // The globe is black, and the rings are from a tenth of a pixel to a whole one across.
    world = Planet {
      name: "P",
      tilt: 5.0 + 40.0 * rng.float(),
      year: 360.0,
      color: colors.rgb(0, 0, 0),
      rings,
    }

    viewpoint = Viewpoint { azimuth: 0.0, elevation: any_scale(edit rng, 0.4, 4.0), field: 3.2 }
    view = Scene(world, viewpoint, 20.0 + 140.0 * rng.float())
    for at in 0..16 * 16 {
      spot = expose(view, 16, at % 16, at / 16)
      if spot.eclipses.is_empty() { continue }

      wanted = green_light(finely(view, 16, at % 16, at / 16))
      error += (green_light(spot.pixel) - wanted).abs()
      total += wanted
    }
  }

  // With one ray for each piece of a line, it's out by 9%.
  expect error < 0.06 * total
}

test "a narrow shadow takes its share of a narrow ring, even where it runs along it" {
  set_time_limit(120s)
  var rng = random.new(19), shaded_count = 0
  for _ in 0..150 {
    // The Sun is low, and the shadow is less than a pixel wide. It grazes the side of the ring.
    ring = Ring { inner: 3.0, outer: 3.0 + any_scale(edit rng, 0.002, 0.02), opacity: 0.9 }
    bare = Planet { name: "P", tilt: 3.0, year: 360.0, color: colors.rgb(0, 0, 0), rings: [ring] }
    far = Moon {
      name: "M",
      radius: 0.05 + 0.04 * rng.float(),
      orbit: 1000.0,
      period: 360.0,
      phase: (0.00297 + 0.00006 * rng.float()).to_degrees(),
      inclination: 3.0,
    }

    viewpoint = Viewpoint {
      azimuth: 20.0 * rng.float() - 10.0,
      elevation: any_scale(edit rng, 3.0, 20.0),
      field: 3.3,
    }

    views = [bare, Planet { ..bare, moons: [far] }].map(world => Scene(world, viewpoint, 90.0))
    wanted = views.map(view => walked(view, ring, 32).sum(pixel => green_light(pixel)))
    drawn = views.map(view => {
      List.filled_by(32 * 32, at => green_light(expose(view, 32, at % 32, at / 32).pixel)).sum()
    })

    (lost, taken) = (wanted[0] - wanted[1], drawn[0] - drawn[1])
    expect (taken - lost).abs() <= lost / 5.0 + 2.0 * one_level(canvas.black)
    if lost > 4.0 * one_level(canvas.black) { shaded_count += 1 }
  }

  expect shaded_count > 20
}
