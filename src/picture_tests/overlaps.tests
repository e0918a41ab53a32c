// Shadows that fall on one another.
import colors
import random
import ../camera { Viewpoint }
import ../measures { is_no_brighter_than }
import ../picture { listed, moon, only, render, ringed, spots_of, upright, view_from, with_moons }
import ../planet { Moon, Planet, Ring }
import ../random_inputs { colorful_planet }
import ../scene { Scene }
import ../sky

// Its shadow is two pixels wide, and `south` is how far below the middle of the globe it falls.
fn far_moon_at_midsummer(south: F64) -> Moon {
  Moon { ..moon(1000.0, 0.0, radius: 0.1), inclination: 20.0 - (south / 1000.0).to_degrees() }
}

fn compare_with_moon_shadow(tilt: u8, day: u8, azimuth: u8, elevation: i8) {
  world = ringed(F64(tilt % 181), 0.5)

  // This moon keeps between the Sun and the planet, out of the view.
  far = Moon { ..moon(1000.0, 0.05, radius: 1.0), inclination: world.tilt }
  (around, above) = (F64(azimuth) + 0.5, F64(elevation) / 2.0)
  bare = view_from(world, around, above, F64(day))
  shaded = view_from(Planet { ..world, moons: [far] }, around, above, F64(day))
  expect sky.toward_sun(world, F64(day)).dot(sky.moon_position(far, F64(day))) > 999.0
  for at, pixel in shaded.pixels { expect is_no_brighter_than(pixel, bare.pixels[at]) }
}

test "a shadow that's lost in a larger one isn't listed" {
  behind = with_moons([moon(1.8, 180.0), moon(2.6, 180.0)])
  expect listed(view_from(behind, 0.0, 90.0)) == only([(:globe, :moon(0)), (:globe, :moon(1))])

  ahead = with_moons([moon(20.0, 0.0, radius: 0.1), moon(9.0, 0.0)])
  expect listed(view_from(ahead, 40.0, 20.0)) == only([(:moon(1), :globe)])
}

test "a moon's shadow that's lost in an opaque ring's is neither drawn nor listed" {
  // The ring's shadow is from 0.479 to 0.889 below the middle.
  world = ringed(20.0, 1.0)
  far = far_moon_at_midsummer(each(0.585, 0.59, 0.6, 0.77, 0.78))
  view = view_from(Planet { ..world, moons: [far] }, 90.0, -20.0, day: 90.0)
  expect listed(view) == only([(:rings, :globe)])
  expect view.pixels == view_from(world, 90.0, -20.0, day: 90.0).pixels
}

test "two shadows that only show together are not passed off as no eclipse" {
  // The globe is one level above black. The ring takes half its sunlight, and the moon the rest.
  bare = Planet { ..upright, tilt: 30.0, color: colors.rgb(1, 1, 1) }
  world = Planet {
    ..bare,
    rings: [Ring { inner: 1.0, outer: 5.0, opacity: 0.3 }],
    moons: [Moon { ..moon(9.0, 0.0, radius: 1.0), inclination: 30.0 }],
  }

  viewpoint = Viewpoint { azimuth: 90.0, elevation: -45.0, field: 0.05 }
  shaded = render(Scene(world, viewpoint, 90.0), 16)
  expect shaded.pixels != render(Scene(bare, viewpoint, 90.0), 16).pixels
  expect listed(shaded) == only([(:rings, :globe)])
}

test "no shadow makes anything brighter" (tilt: u8, day: u8, azimuth: u8, elevation: i8) {
  compare_with_moon_shadow(tilt, day, azimuth, elevation)
}

test "a moon's shadow makes nothing brighter where its edge meets that of the rings' shadow" {
  compare_with_moon_shadow(tilt: 204, day: 187, azimuth: 92, elevation: 6)
}

test "among the rings' shadows, a far moon only darkens pixels, and only those that count for it" {
  set_time_limit(120s)
  var rng = random.new(13), shared_count = 0
  for _ in 0..400 {
    world = Planet { ..colorful_planet(edit rng), moons: [] }

    // This moon keeps between the Sun and the planet, and the viewer keeps to one side of it.
    far = Moon {
      ..moon(1000.0, 0.05 * rng.float(), radius: 0.1 + 0.7 * rng.float()),
      period: world.year,
      inclination: world.tilt,
    }

    (azimuth, elevation) = (5.0 + 60.0 * rng.float(), 120.0 * rng.float() - 60.0)
    viewpoint = Viewpoint { azimuth, elevation, follows_sun: true, field: 1.2 }
    day = 40.0 + 20.0 * rng.float()
    bare = render(Scene(world, viewpoint, day), 16)
    view = Scene(Planet { ..world, moons: [far] }, viewpoint, day)
    for at, spot in spots_of(view, 16) {
      if spot.eclipses.any(eclipse => eclipse.caster == :moon(0)) {
        expect is_no_brighter_than(spot.pixel, bare.pixels[at])
        if spot.eclipses.any(eclipse => eclipse.caster == :rings) { shared_count += 1 }
      } else {
        expect spot.pixel == bare.pixels[at]
      }
    }
  }

  expect shared_count > 1000
}

test "as a moon's shadow slides through a ring's, neither makes a pixel brighter" {
  (world, elevation) = (ringed(20.0, each(0.6, 1.0)), -20.0)
  moonless = view_from(world, 90.0, elevation, day: 90.0)
  for step in 0..150 {
    moons: List<Moon> = [far_moon_at_midsummer(0.37 + 0.004 * F64(step))]
    ringless = view_from(Planet { ..world, rings: [], moons }, 90.0, elevation, day: 90.0)
    for at, pixel in view_from(Planet { ..world, moons }, 90.0, elevation, day: 90.0).pixels {
      expect is_no_brighter_than(pixel, moonless.pixels[at])
      expect is_no_brighter_than(pixel, ringless.pixels[at])
    }
  }
}
