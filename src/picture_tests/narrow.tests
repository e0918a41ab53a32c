// Rings, bodies and shadows that are narrower than a pixel.
import random
import shading
import ../camera { Viewpoint }
import ../canvas { Pixel }
import ../measures { average_of, green_light, levels_apart, one_level }
import ../model { Model }
import ../picture { listed, moon, only, render, ringed, spots_of, upright, view_from, with_moons }
import ../planet { Moon, Planet, Ring }
import ../random_inputs { any_scale, colorful_planet, random_viewpoint }
import ../scene { Scene }
import ../solids { Body }

test "each 3° of a narrow ring has within a quarter of the average light" {
  ring = Ring { inner: 2.0, outer: 2.0 + each(0.001, 0.0003), opacity: 0.8 }
  viewpoint = Viewpoint { azimuth: 90.0, elevation: 0.0, field: 2.2 }
  view = render(Scene(Planet { ..upright, tilt: 90.0, rings: [ring] }, viewpoint, 90.0), 480)
  var stretches = List.filled(120, 0.0)
  for at, pixel in view.pixels {
    (x, y) = (F64(at % 480) - 239.5, F64(at / 480) - 239.5)
    if x.hypot(y) < 150.0 { continue }  // the globe
    stretch = (y.atan2(x).to_degrees().floor_mod(360.0) / 3.0).floor().to_int() else panic("finite")
    stretches[stretch] += green_light(pixel)
  }

  average = stretches.sum() / 120.0
  expect average > 0.0
  for light in stretches { expect 0.75 <= light / average <= 1.25 }
}

test "a shadow on a ring that's narrower than a pixel is counted all along it" {
  ring = Ring { inner: 2.08, outer: 2.08 + each(0.01, 0.001), opacity: 0.9 }

  // The Sun is 5° up, so the globe shades just under 2 radii of the ring, which is 20 rows. The
  // ring's curve takes it into another column twice on each side.
  view = view_from(Planet { ..upright, tilt: 5.0, rings: [ring] }, 90.0, 85.0, day: 90.0)
  shadow = view.sightings.first_where(seen => seen.eclipse.receiver == :rings)
  expect shadow?.pixel_count == 24
}

test "a real shadow of a single pixel is listed, even where the edge of a ring crosses it" {
  // The shadow is in the pixel at (30, 31), and so is an edge of each of these rings.
  speck = Moon { ..moon(9.0, -0.3, radius: 0.02), inclination: 90.0, node: 0.3 }
  (inner, outer) = each((1.2, 1.4), (1.4, 1.401), (1.4, 2.6), (1.0, 2.9))
  world = Planet { ..upright, rings: [Ring { inner, outer, opacity: 0.01 }], moons: [speck] }
  expect view_from(world, 0.0, 6.7).sightings.map(seen => seen.pixel_count) == [1]
}

test "a round shadow an eighth of a pixel in area is listed wherever in a pixel it falls" {
  // The moon is out of the view. Its shadow moves by a twentieth of a pixel at each step.
  step = (0.005 / 9.0).to_degrees()
  for at in 0..20 * 20 {
    speck = Moon {
      ..moon(9.0, step * F64(at / 20), radius: 0.02),
      inclination: 90.0,
      node: step * F64(at % 20),
    }

    viewpoint = Viewpoint { azimuth: 0.0, elevation: 7.0, field: 0.8 }
    expect listed(render(Scene(with_moons([speck]), viewpoint, 0.0), 16))
      == only([(:moon(0), :globe)])
  }
}

test "a small moon's long, thin shadow on the rings is listed whichever way it lies" {
  // The Sun is so low that the shadow is 66 pixels long, though only a quarter of a pixel wide.
  small = Moon { ..moon(2.4, each(1.0, 3.0), radius: 0.0012), inclination: 0.05 }
  rings: List<Ring> = [Ring { inner: 1.2, outer: 2.3, opacity: 0.9 }]
  viewpoint = Viewpoint { azimuth: each(0.0, 56.31), elevation: 90.0, field: 2.5 }
  view = render(Scene(Planet { ..upright, tilt: 0.2, rings, moons: [small] }, viewpoint, 90.0), 480)
  expect view.sightings.any(seen => seen.eclipse.caster == :moon(0) and seen.pixel_count >= 60)
}

test "however narrow a moon's shadow is, it takes from each pixel what the model says" {
  set_time_limit(120s)
  var rng = random.new(14), receivers = Map<Body, Int>()
  for _ in 0..200 {
    // The moon is from a fiftieth of a pixel wide to a whole one, and it's out of the view. Its
    // shadow is a speck on the globe, or a streak on the rings that's longer the lower the Sun is.
    tilt = any_scale(edit rng, 0.5, 30.0)
    far = Moon {
      ..moon(1000.0, 0.14 * rng.float(), radius: any_scale(edit rng, 0.125, 0.0025)),
      inclination: tilt,
    }

    bare = ringed(tilt, 0.9)
    world = Planet { ..bare, moons: [far] }
    (azimuth, elevation) = (360.0 * rng.float(), 50.0 + 40.0 * rng.float())
    viewpoint = Viewpoint { azimuth, elevation, field: 3.0 }
    (plain, view) = (Model(world, viewpoint, 90.0), Scene(world, viewpoint, 90.0))
    spots = spots_of(view, 24)
    for at, unshaded in render(Scene(bare, viewpoint, 90.0), 24).pixels {
      // Only a pixel by the line from the Sun through the moon needs the model's many rays.
      center = plain.right * (F64(at % 24) - 11.5) + plain.up() * (11.5 - F64(at / 24))
      aside = (center - plain.moons[0] * 4.0).dot(plain.sun.cross(plain.way).normalize_or_zero())
      if aside.abs() > 1.25 {
        expect spots[at].pixel == unshaded
        continue
      }

      lost = plain.rays_in(3.0, 24, at, count: 4181).sum(ray => {
        ray.withheld
          .map((eclipse, light) => {
            if eclipse.caster == :moon(0) { F64(light.g) } else { 0.0 }
          })
          .sum()
      }) / 4181.0

      taken = green_light(unshaded) - green_light(spots[at].pixel)
      expect (taken - lost).abs() <= one_level(unshaded) + lost / 4.0

      counted = spots[at].eclipses.filter(eclipse => eclipse.caster == :moon(0))
      expect counted.is_empty() == (spots[at].pixel == unshaded)
      for eclipse in counted { receivers.increment(eclipse.receiver) }
    }
  }

  expect receivers[:globe] > 20 and receivers[:rings] > 100
}

test "a globe or a moon that's smaller than a pixel has the model's light, and its eclipses" {
  set_time_limit(120s)
  var rng = random.new(15), eclipse_count = 0
  for _ in 0..100 {
    // The globe is from a tenth of a pixel wide to a whole one, and its moons keep close by it.
    world = Planet { ..colorful_planet(edit rng), rings: [] }
    (day, side) = (100.0 * rng.float(), 16 + rng.below(2))
    field = any_scale(edit rng, F64(side), F64(10 * side))
    viewpoint = random_viewpoint(edit rng, field)
    plain = Model(world, viewpoint, day)
    for at, spot in spots_of(Scene(world, viewpoint, day), side) {
      if not (6 <= at % side <= 10 and 6 <= at / side <= 10) {
        expect spot.pixel == canvas.black
        continue
      }

      rays = plain.rays_in(field, side, at, count: 10_946)
      light = average_of(rays.map(ray => ray.arriving))
      expect levels_apart(spot.pixel, Pixel.of(light)) <= 2

      for eclipse in Set.of(rays.flat_map(ray => ray.withheld.keys())) {
        lost = average_of(rays.map(ray => ray.withheld.get(eclipse) else shading.black))
        if levels_apart(Pixel.of(light), Pixel.of(light + lost)) > 2 {
          expect spot.eclipses.has(eclipse)
          eclipse_count += 1
        }
      }
    }
  }

  expect eclipse_count > 10
}
