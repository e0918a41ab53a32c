// How the globe, the rings and the moons are lit, shaded and hidden.
import random
import shading
import ../camera { Viewpoint }
import ../canvas { Pixel }
import ../measures { average_of, difference, levels_apart }
import ../model { Model }
import ../picture { extent, green_level, moon, render, ringed, upright, view_from, with_moons }
import ../planet { Moon, Planet, Ring }
import ../random_inputs { colorful_planet, random_viewpoint }
import ../scene { Scene }

// Whether a pixel is within a level of the model's average. By an edge, it may instead be out by a
// quarter of the contrast there. On the rings, a pixel's own rays go up to a sixth of a pixel
// outside it, so an edge that's so near counts too.
fn Model.agrees_on(self, pixel: Pixel, field: F64, side: Int, at: Int, ray_count: Size) -> Bool {
  wanted = average_of(@rays_in(field, side, at, ray_count).map(ray => ray.arriving))
  if levels_apart(pixel, Pixel.of(wanted)) <= 1 { return true }

  var darkest = wanted, brightest = wanted
  for ray in @rays_in(field, side, at, ray_count, span: 8.0 / 6.0) {
    (darkest, brightest) = (darkest.min(ray.arriving), brightest.max(ray.arriving))
  }

  shown = shading.srgb((u32(pixel.red) << 16) | (u32(pixel.green) << 8) | u32(pixel.blue))
  difference(shown, wanted) <= difference(darkest, brightest) / 4.0
}

test "the globe is flattened along its axis" {
  expect extent(view_from(upright, 0.0, 0.0)) == (20, 20)
  expect extent(view_from(Planet { ..upright, flattening: 0.3 }, 0.0, 0.0)) == (20, 14)
  expect extent(view_from(Planet { ..upright, flattening: 0.3, tilt: 90.0 }, 0.0, 0.0)) == (14, 20)
}

test "the side that faces the Sun is lit, and the other is dim but not black" {
  spring = view_from(upright, -90.0, 0.0)
  expect green_level(spring, 36, 30) > 140 and 0 < green_level(spring, 24, 30) < 40

  autumn = view_from(upright, -90.0, 0.0, day: 180.0)
  expect green_level(autumn, 24, 30) > 140 and 0 < green_level(autumn, 36, 30) < 40
}

test "the globe's shadow falls on the rings, away from the Sun" {
  // At midsummer, from above, the Sun is to the right.
  view = view_from(ringed(20.0, 0.8), 0.0, 90.0, day: 90.0)
  expect green_level(view, 48, 30) > 110
    and green_level(view, 30, 12) > 110
    and 0 < green_level(view, 12, 30) < 40
}

test "the rings' shadow falls on the winter hemisphere, and is darker for a denser ring" {
  // From the equator's plane the rings are out of sight, but their shadow isn't.
  [bare, thin, dense] = [0.0, 0.2, 0.9].map(opacity => {
    view_from(ringed(20.0, opacity), 90.0, -20.0, day: 90.0)
  }) else panic("three views")

  expect green_level(bare, 30, 33) > green_level(thin, 30, 33) > green_level(dense, 30, 33)
  expect bare.pixels[..30 * 60] == dense.pixels[..30 * 60]
}

test "the unlit face is drawn darker than the lit one, and has no sunlight if it's opaque" (
  day: u8,
  azimuth: u8,
) {
  opacity = each(0.1, 0.6, 1.0)
  (world, around) = (ringed(90.0, opacity), 20.0 + F64(azimuth % 141))

  // The Sun is as far behind the rings on one day as it's in front on the other, so the globe's
  // shadow on them is the same. At the equinox they get no sunlight.
  summer = 20.0 + F64(day % 141)
  lit = view_from(world, around, 0.0, summer)
  unlit = view_from(world, around, 0.0, 360.0 - summer)
  sunless = view_from(world, around, 0.0)
  var darker_count = 0
  for at in 0..60 * 60 {
    (x, y) = (at % 60, at / 60)
    if F64(x - 30).hypot(F64(y - 30)) < 12.0 { continue }  // the globe

    expect green_level(sunless, x, y) <= green_level(unlit, x, y) <= green_level(lit, x, y)
    if opacity == 1.0 { expect unlit.pixels[at] == sunless.pixels[at] }
    if green_level(unlit, x, y) < green_level(lit, x, y) { darker_count += 1 }
  }

  expect darker_count > 0
  expect (green_level(unlit, 30, 10) > green_level(sunless, 30, 10)) == (opacity < 1.0)
}

test "an opaque ring lets no sunlight through to the globe" {
  // This view is all of the winter hemisphere, and all within the ring's shadow.
  viewpoint = Viewpoint { azimuth: 90.0, elevation: -60.0, field: 0.2 }
  wide = Planet { ..upright, tilt: 30.0, rings: [Ring { inner: 1.0, outer: 5.0, opacity: 1.0 }] }
  shaded = render(Scene(wide, viewpoint, 90.0), 16)

  // A moon as large as the planet shows what no sunlight looks like.
  blocker = Moon { ..moon(9.0, 0.0, radius: 1.0), inclination: 30.0 }
  dark = render(Scene(Planet { ..wide, rings: [], moons: [blocker] }, viewpoint, 90.0), 16)
  expect shaded.pixels == dark.pixels and green_level(shaded, 8, 8) < 40
  expect shaded.sightings.map(seen => seen.pixel_count) == [16 * 16]
}

test "the globe shows through a thin ring, and hides the far side of a dense one" {
  (bare, dense) = (view_from(upright, 0.0, 15.0), view_from(ringed(0.0, 1.0), 0.0, 15.0))
  expect green_level(bare, 30, 35)
    > green_level(view_from(ringed(0.0, 0.2), 0.0, 15.0), 30, 35)
    > 100
  expect green_level(dense, 30, 35) < 40 and green_level(dense, 30, 25) == green_level(bare, 30, 25)
}

test "a moon is drawn in front of the globe, and hidden behind it" {
  bare = view_from(upright, 90.0, 0.0)
  expect view_from(with_moons([moon(2.0, 90.0)]), 90.0, 0.0).pixels != bare.pixels
  expect view_from(with_moons([moon(2.0, -90.0)]), 90.0, 0.0).pixels == bare.pixels
}

test "a moon's shadow falls on the globe" {
  expect green_level(view_from(upright, 0.0, 45.0), 30, 37) > 150
  expect green_level(view_from(with_moons([moon(9.0, 0.0)]), 0.0, 45.0), 30, 37) < 40
}

test "a moon goes dark in the shadow of the globe, or of another moon" {
  // From above, with the Sun at the bottom. These pixels are on the moon's sunward side.
  expect green_level(view_from(with_moons([moon(2.0, 180.0)]), 0.0, 90.0), 30, 11) < 40
  expect green_level(view_from(with_moons([moon(2.0, 0.0)]), 0.0, 90.0), 30, 51) > 100
  expect green_level(view_from(with_moons([moon(2.0, 0.0), moon(9.0, 0.0)]), 0.0, 90.0), 30, 51)
    < 40
}

// The model's axis is one direction in space that takes no day. So this also checks that the
// outline, the bands and the rings are drawn about that axis, whether or not the viewer goes round.
test "on any day and from anywhere, each pixel has the light that the model gives it" {
  set_time_limit(120s)
  var rng = random.new(8)
  for _ in 0..150 {
    (world, field) = (colorful_planet(edit rng), 0.5 + 3.5 * rng.float())
    viewpoint = random_viewpoint(edit rng, field)
    (day, side) = (200.0 * rng.float(), 16 + rng.below(9))
    plain = Model(world, viewpoint, day)
    for at, pixel in render(Scene(world, viewpoint, day), side).pixels {
      // It takes the model more rays to find a narrow ring.
      expect [89, 28_657].any(count => plain.agrees_on(pixel, field, side, at, count))
    }
  }
}
