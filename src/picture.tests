import colors
import random
import shading { Rgb }
import ./camera { Viewpoint }
import ./canvas { Pixel }
import ./eclipses { Eclipse }
import ./measures { difference, green_light, is_no_brighter_than, levels_apart, one_level }
import ./model { Light, Model }
import ./planet { Moon, Planet, Ring }
import ./random_inputs { any_scale, colorful_planet, random_planet, random_rings, random_viewpoint }
import ./sky
import ./solids { Body }
import ./span

const upright = Planet { name: "P", tilt: 0.0, year: 360.0 }

// Each pixel is a tenth of a planet radius wide, and the planet's center is at (30, 30).
fn view_from(world: Planet, azimuth: F64, elevation: F64, day: F64 = 0.0) -> Picture {
  render(Scene(world, Viewpoint { azimuth, elevation, field: 3.0 }, day), 60)
}

fn Picture.green_level(self, x: Int, y: Int) -> u8 { @pixels[y * @side + x].green }

// The width and the height of what isn't sky.
fn Picture.extent(self) -> (Int, Int) {
  shown = List.filled_by(@pixels.size, at => at).filter(at => @pixels[at] != canvas.black)
  (Set.of(shown.map(at => at % @side)).size, Set.of(shown.map(at => at / @side)).size)
}

test "the globe is flattened along its axis" {
  expect view_from(upright, 0.0, 0.0).extent() == (20, 20)
  expect view_from(Planet { ..upright, flattening: 0.3 }, 0.0, 0.0).extent() == (20, 14)
  expect view_from(Planet { ..upright, flattening: 0.3, tilt: 90.0 }, 0.0, 0.0).extent() == (14, 20)
}

test "the side that faces the Sun is lit, and the other is dim but not black" {
  spring = view_from(upright, -90.0, 0.0)
  expect spring.green_level(36, 30) > 140 and 0 < spring.green_level(24, 30) < 40

  autumn = view_from(upright, -90.0, 0.0, day: 180.0)
  expect autumn.green_level(24, 30) > 140 and 0 < autumn.green_level(36, 30) < 40
}

fn ringed(tilt: F64, opacity: F64) -> Planet {
  Planet { ..upright, tilt, rings: [Ring { inner: 1.4, outer: 2.6, opacity }] }
}

test "the globe's shadow falls on the rings, away from the Sun" {
  // At midsummer, from above, the Sun is to the right.
  view = view_from(ringed(20.0, 0.8), 0.0, 90.0, day: 90.0)
  expect view.green_level(48, 30) > 110
    and view.green_level(30, 12) > 110
    and 0 < view.green_level(12, 30) < 40
}

test "the rings' shadow falls on the winter hemisphere, and is darker for a denser ring" {
  // From the equator's plane the rings are out of sight, but their shadow isn't.
  [bare, thin, dense] = [0.0, 0.2, 0.9].map(opacity => {
    view_from(ringed(20.0, opacity), 90.0, -20.0, day: 90.0)
  }) else panic("three views")

  expect bare.green_level(30, 33) > thin.green_level(30, 33) > dense.green_level(30, 33)
  expect bare.pixels[..30 * 60] == dense.pixels[..30 * 60]
}

test "the unlit face is drawn darker than the lit one, and has no sunlight if it's opaque" (
  day: u8,
  azimuth: u8,
) {
  opacity = each(0.1, 0.6, 1.0)
  (world, around) = (ringed(90.0, opacity), 20.0 + F64(azimuth % 141))

  // The Sun is as far behind the rings on one day as it's in front on the other, so the globe's
  // shadow on them is the same. At the equinox they get no sunlight.
  summer = 20.0 + F64(day % 141)
  lit = view_from(world, around, 0.0, summer)
  unlit = view_from(world, around, 0.0, 360.0 - summer)
  sunless = view_from(world, around, 0.0)
  var darker_count = 0
  for at in 0..60 * 60 {
    (x, y) = (at % 60, at / 60)
    if F64(x - 30).hypot(F64(y - 30)) < 12.0 { continue }  // the globe

    expect sunless.green_level(x, y) <= unlit.green_level(x, y) <= lit.green_level(x, y)
    if opacity == 1.0 { expect unlit.pixels[at] == sunless.pixels[at] }
    if unlit.green_level(x, y) < lit.green_level(x, y) { darker_count += 1 }
  }

  expect darker_count > 0
  expect (unlit.green_level(30, 10) > sunless.green_level(30, 10)) == (opacity < 1.0)
}

test "an opaque ring lets no sunlight through to the globe" {
  // This view is all of the winter hemisphere, and all within the ring's shadow.
  viewpoint = Viewpoint { azimuth: 90.0, elevation: -60.0, field: 0.2 }
  wide = Planet { ..upright, tilt: 30.0, rings: [Ring { inner: 1.0, outer: 5.0, opacity: 1.0 }] }
  shaded = render(Scene(wide, viewpoint, 90.0), 16)

  // A moon as large as the planet shows what no sunlight looks like.
  blocker = Moon { ..moon(9.0, 0.0, radius: 1.0), inclination: 30.0 }
  dark = render(Scene(Planet { ..wide, rings: [], moons: [blocker] }, viewpoint, 90.0), 16)
  expect shaded.pixels == dark.pixels and shaded.green_level(8, 8) < 40
  expect shaded.sightings.map(seen => seen.pixel_count) == [16 * 16]
}

test "the globe shows through a thin ring, and hides the far side of a dense one" {
  (bare, dense) = (view_from(upright, 0.0, 15.0), view_from(ringed(0.0, 1.0), 0.0, 15.0))
  expect bare.green_level(30, 35) > view_from(ringed(0.0, 0.2), 0.0, 15.0).green_level(30, 35) > 100
  expect dense.green_level(30, 35) < 40 and dense.green_level(30, 25) == bare.green_level(30, 25)
}

test "at an equinox, edge-on rings leave exactly the picture of a planet with none" (degrees: u8) {
  tilt = F64(degrees % 181)

  // These look along the line where the equator meets the orbit, and square to that line.
  (azimuth, elevation) =
    each((0.0, 0.0), (180.0, 0.0), (90.0, if tilt <= 90.0 { -tilt } else { 180.0 - tilt }))
  day = each(0.0, 180.0)
  view = view_from(ringed(tilt, 1.0), azimuth, elevation, day)
  expect view.pixels == view_from(Planet { ..upright, tilt }, azimuth, elevation, day).pixels
  expect view.extent() == (20, 20)
}

test "edge-on rings leave the sky black when the Sun lights them" {
  view = view_from(ringed(each(30.0, 45.0, 90.0, 98.0), 1.0), each(0.0, 180.0), 0.0, day: 70.0)
  expect view.extent() == (20, 20)
}

test "from anywhere in their plane, the rings only darken pixels, and only those in their shadow" {
  var rng = random.new(9), shaded_count = 0
  for _ in 0..300 {
    (world, day) = (colorful_planet(edit rng), 100.0 * rng.float())

    // Stands over a point of the equator, which is `around` from where that crosses the orbit.
    (around, tilt) = ((360.0 * rng.float()).to_radians(), world.tilt.to_radians())
    (azimuth, follows_sun) = ((around.sin() * tilt.cos()).atan2(around.cos()), rng.below(2) == 0)
    viewpoint = Viewpoint {
      azimuth: (azimuth.to_degrees() - if follows_sun { 3.6 * day } else { 0.0 }).floor_mod(360.0),
      elevation: (-around.sin() * tilt.sin()).asin().to_degrees(),
      follows_sun,
      field: 1.0 + 3.0 * rng.float(),
    }

    (view, side) = (Scene(world, viewpoint, day), 16 + rng.below(20))
    bare = render(Scene(Planet { ..world, rings: [] }, viewpoint, day), side)
    drawn = render(view, side)
    for at, pixel in drawn.pixels {
      expect is_no_brighter_than(pixel, bare.pixels[at])

      spot = sampling.expose(view, side, at % side, at / side)
      if spot.eclipses.any(eclipse => eclipse.caster == :rings) {
        // The rings are counted for light that a moon would have stopped anyway.
        expect pixel != bare.pixels[at]
          or bare.sightings.any(sighting => sighting.eclipse.caster is :moon(_))
        shaded_count += 1
      } else {
        expect pixel == bare.pixels[at]
      }
    }

    expect drawn.pixels[side / 2 * side + side / 2] != canvas.black
  }

  expect shaded_count > 1000
}

test "the shadow of edge-on rings is listed with just the pixels that they change" {
  world = Planet {
    ..ringed(20.0, each(0.3, 1.0)),
    color: each(upright.color, colors.rgb(0, 200, 0)),
  }

  bare = view_from(Planet { ..world, rings: [] }, 0.0, 0.0, day: 50.0)
  view = view_from(world, 0.0, 0.0, day: 50.0)
  changed = List.filled_by(3600, at => at).count(at => bare.pixels[at] != view.pixels[at])
  expect view.sightings.map(sighting => sighting.pixel_count) == [changed]
}

test "nearly closed rings are an unbroken line, and not a row of dots" {
  view = view_from(ringed(each(10.0, 26.7, 45.0), 1.0), each(0.05, 0.2, 1.0), 0.0, day: 90.0)
  columns = List.filled_by(60, x => List.filled_by(60, y => view.green_level(x, y)).max() else 0)

  // The sunlit arm is on the right.
  tip = columns.find_last_where(level => level > 0) else panic("a blank picture")
  expect tip > 45 and columns[30..tip].all(level => level > 0)

  // The other arm ends in the globe's shadow, and fades until it rounds to black.
  for x in 1..30 { expect columns[x] > 0 or columns[x - 1] <= 1 }
}

// On day 0, a moon whose phase is 0 is between the planet and the Sun.
fn moon(orbit: F64, phase: F64, radius: F64 = 0.3) -> Moon {
  Moon { name: "{orbit} {phase}", radius, orbit, period: 360.0, phase }
}

fn with_moons(moons: List<Moon>) -> Planet { Planet { ..upright, moons } }

test "a moon is drawn in front of the globe, and hidden behind it" {
  bare = view_from(upright, 90.0, 0.0)
  expect view_from(with_moons([moon(2.0, 90.0)]), 90.0, 0.0).pixels != bare.pixels
  expect view_from(with_moons([moon(2.0, -90.0)]), 90.0, 0.0).pixels == bare.pixels
}

test "a moon's shadow falls on the globe" {
  expect view_from(upright, 0.0, 45.0).green_level(30, 37) > 150
  expect view_from(with_moons([moon(9.0, 0.0)]), 0.0, 45.0).green_level(30, 37) < 40
}

test "a moon goes dark in the shadow of the globe, or of another moon" {
  // From above, with the Sun at the bottom. These pixels are on the moon's sunward side.
  expect view_from(with_moons([moon(2.0, 180.0)]), 0.0, 90.0).green_level(30, 11) < 40
  expect view_from(with_moons([moon(2.0, 0.0)]), 0.0, 90.0).green_level(30, 51) > 100
  expect view_from(with_moons([moon(2.0, 0.0), moon(9.0, 0.0)]), 0.0, 90.0).green_level(30, 51) < 40
}

// Each eclipse that's listed, as its caster and its receiver.
fn Picture.listed(self) -> Set<(Body, Body)> {
  Set.of(@sightings.map(sighting => (sighting.eclipse.caster, sighting.eclipse.receiver)))
}

fn only(pairs: [(Body, Body)]) -> Set<(Body, Body)> { Set.of(pairs) }

test "an eclipse is listed from where it can be seen, and not from the other side" {
  world = with_moons([moon(9.0, 0.0)])
  expect view_from(world, 40.0, 20.0).listed() == only([(:moon(0), :globe)])
  expect view_from(world, 140.0, 20.0).listed() == only([])
}

test "an eclipse isn't listed if the moon hides its own shadow, or the moon is out of the view" {
  expect view_from(with_moons([moon(9.0, 0.0)]), 0.0, 0.0).listed() == only([])
  expect view_from(with_moons([moon(2.0, 180.0)]), 0.0, 90.0).listed() == only([(:globe, :moon(0))])
  expect view_from(with_moons([moon(9.0, 180.0)]), 0.0, 90.0).listed() == only([])
}

test "an eclipse is listed through a thin ring, but not behind an opaque one" {
  (opacity, is_seen) = each((0.3, true), (1.0, false))

  // The shadow falls south of the equator, where the rings pass in front of the globe.
  south = Moon { ..moon(9.0, -2.5, radius: 0.1), inclination: 90.0 }
  expect view_from(Planet { ..ringed(0.0, opacity), moons: [south] }, 0.0, 25.0)
      .listed()
      .has((:moon(0), :globe))
    == is_seen
}

test "a shadow that's lost in a larger one isn't listed" {
  behind = with_moons([moon(1.8, 180.0), moon(2.6, 180.0)])
  expect view_from(behind, 0.0, 90.0).listed() == only([(:globe, :moon(0)), (:globe, :moon(1))])

  ahead = with_moons([moon(20.0, 0.0, radius: 0.1), moon(9.0, 0.0)])
  expect view_from(ahead, 40.0, 20.0).listed() == only([(:moon(1), :globe)])
}

test "rings cast no shadow at an equinox, and clear rings never do" {
  expect view_from(ringed(20.0, 0.8), 40.0, 0.0, day: 90.0).listed()
    == only([(:rings, :globe), (:globe, :rings)])
  expect view_from(ringed(20.0, 0.8), 40.0, 0.0, day: each(0.0, 180.0)).listed() == only([])
  expect view_from(ringed(20.0, 0.0), 40.0, 0.0, day: 90.0).listed() == only([])
}

// The moon is out of the view, so its shadow is all that it changes.
test "a far moon's eclipse is listed with just the pixels that the moon changes" (
  azimuth: u8,
  elevation: i8,
  offset: i8,
  thousandths: u8,
) {
  far = moon(1000.0, F64(offset) / 2000.0, radius: (F64(thousandths) + 1.0) / 1000.0)
  (around, above) = (F64(azimuth) + 1.0, F64(elevation) / 2.0)
  (bare, view) = (view_from(upright, around, above), view_from(with_moons([far]), around, above))
  changed = List.filled_by(3600, at => at).count(at => bare.pixels[at] != view.pixels[at])
  expect view.sightings.map(sighting => sighting.pixel_count)
    == if changed == 0 { [] } else { [changed] }
}

test "no shadow makes anything brighter" (tilt: u8, day: u8, azimuth: u8, elevation: i8) {
  compare_with_moon_shadow(tilt, day, azimuth, elevation)
}

test "a moon's shadow makes nothing brighter where its edge meets that of the rings' shadow" {
  compare_with_moon_shadow(tilt: 204, day: 187, azimuth: 92, elevation: 6)
}

fn compare_with_moon_shadow(tilt: u8, day: u8, azimuth: u8, elevation: i8) {
  world = ringed(F64(tilt % 181), 0.5)

  // This moon keeps between the Sun and the planet, out of the view.
  far = Moon { ..moon(1000.0, 0.05, radius: 1.0), inclination: world.tilt }
  (around, above) = (F64(azimuth) + 0.5, F64(elevation) / 2.0)
  bare = view_from(world, around, above, F64(day))
  shaded = view_from(Planet { ..world, moons: [far] }, around, above, F64(day))
  expect sky.toward_sun(world, F64(day)).dot(sky.moon_position(far, F64(day))) > 999.0
  for at, pixel in shaded.pixels { expect is_no_brighter_than(pixel, bare.pixels[at]) }
}

test "from the Sun, only a translucent ring's shadow is ever seen" {
  var rng = random.new(2), seen = Set<(Body, Body)>()
  (opacities, expected) = each(
    ([1.0, 1.0], only([])),
    ([1.0, 0.4], only([(:rings, :globe), (:rings, :moon(0)), (:rings, :moon(1))])),
  )
  for _ in 0..300 {
    world = random_planet(edit rng, random_rings(edit rng, opacities))
    day = 100.0 * rng.float()

    // He goes round with the Sun, or it passes behind him, or he's a hair to one side of it.
    (azimuth, follows_sun) = [(0.0, true), (3.6 * day, false), (1e-9, true)][rng.below(3)]
    viewpoint = Viewpoint { azimuth, elevation: 0.0, follows_sun, field: 1.0 + 3.0 * rng.float() }
    seen.add_all(render(Scene(world, viewpoint, day), 16 + rng.below(50)).listed())
  }

  expect seen == expected
}

// Whether the model sees a shadow in a pixel, or within a sixth of a pixel of it. A sliver takes a
// finer search.
fn Model.sees(self, eclipse: Eclipse, field: F64, side: Int, column: Int, row: Int) -> Bool {
  pixel_width = 2.0 * field / F64(side)
  for steps in [5, 41, 401, 2001] {
    for at in 0..steps * steps {
      across = F64(column) + (F64(at % steps) / F64(steps - 1) * 8.0 - 1.0) / 6.0
      down = F64(row) + (F64(at / steps) / F64(steps - 1) * 8.0 - 1.0) / 6.0
      if @shadows(across * pixel_width - field, field - down * pixel_width).has(eclipse) {
        return true
      }
    }
  }

  false
}

test "from anywhere, a pixel counts toward an eclipse only if the model sees that shadow there" {
  var rng = random.new(3), kinds = Set<Eclipse>()
  for _ in 0..300 {
    world = random_planet(edit rng, random_rings(edit rng, [1.0, 0.4]))

    // The nearer the viewer is to the Sun, the more of each shadow is hidden.
    spread = [1.0, 0.1, 0.01][rng.below(3)]
    viewpoint = Viewpoint {
      azimuth: spread * (360.0 * rng.float() - 180.0),
      elevation: spread * (180.0 * rng.float() - 90.0),
      follows_sun: true,
      field: 3.0,
    }

    (day, side) = (100.0 * rng.float(), 16 + rng.below(30))
    (view, plain) = (Scene(world, viewpoint, day), Model(world, viewpoint, day))
    for at in 0..side * side {
      for eclipse in sampling.expose(view, side, at % side, at / side).eclipses {
        expect plain.sees(eclipse, viewpoint.field, side, at % side, at / side)
        kinds.add(eclipse)
      }
    }
  }

  expect kinds.size == 12
}

test "a real shadow of a single pixel is listed, even where the edge of a ring crosses it" {
  // The shadow is in the pixel at (30, 31), and so is an edge of each of these rings.
  speck = Moon { ..moon(9.0, -0.3, radius: 0.02), inclination: 90.0, node: 0.3 }
  (inner, outer) = each((1.2, 1.4), (1.4, 1.401), (1.4, 2.6), (1.0, 2.9))
  world = Planet { ..upright, rings: [Ring { inner, outer, opacity: 0.01 }], moons: [speck] }
  expect view_from(world, 0.0, 6.7).sightings.map(seen => seen.pixel_count) == [1]
}

// At this size and field, some rays graze the outline of a moon, or of the globe, exactly.
test "from the Sun, rounding at an outline makes no eclipse" {
  rings: List<Ring> = [Ring { inner: 1.0, outer: 2.2, opacity: 1.0 }]
  world = each(with_moons([moon(3.0, 0.0, radius: each(0.05, 0.25, 0.5, 0.85))]), Planet {
    ..upright,
    tilt: each(65.0, 75.0),
    rings,
  })

  viewpoint = Viewpoint { azimuth: 0.0, elevation: 0.0, follows_sun: true, field: 1.625 }
  for day in span.days_around_year(world.year, 12) {
    expect render(Scene(world, viewpoint, day), 25).listed() == only([])
  }
}

test "each 3° of a narrow ring has within a quarter of the average light" {
  ring = Ring { inner: 2.0, outer: 2.0 + each(0.001, 0.0003), opacity: 0.8 }
  viewpoint = Viewpoint { azimuth: 90.0, elevation: 0.0, field: 2.2 }
  view = render(Scene(Planet { ..upright, tilt: 90.0, rings: [ring] }, viewpoint, 90.0), 480)
  var stretches = List.filled(120, 0.0)
  for at, pixel in view.pixels {
    (x, y) = (F64(at % 480) - 239.5, F64(at / 480) - 239.5)
    if x.hypot(y) < 150.0 { continue }  // the globe
    stretch = (y.atan2(x).to_degrees().floor_mod(360.0) / 3.0).floor().to_int() else panic("finite")
    stretches[stretch] += green_light(pixel)
  }

  average = stretches.sum() / 120.0
  expect average > 0.0
  for light in stretches { expect 0.75 <= light / average <= 1.25 }
}

// The model's light along rays that are evenly spread over a square about the middle of a pixel.
// It's `span` pixels wide.
fn Model.rays_in(
  self,
  field: F64,
  side: Int,
  at: Int,
  count: Size,
  span: F64 = 1.0,
) -> List<Light> {
  pixel_width = 2.0 * field / F64(side)
  List.filled_by(count, ray => {
    across = F64(at % side) + 0.5 + span * ((F64(ray) + 0.5) / F64(count) - 0.5)
    down = F64(at / side) + 0.5 + span * ((0.5 + F64(ray) * golden_ratio).floor_mod(1.0) - 0.5)
    @light(across * pixel_width - field, field - down * pixel_width)
  })
}

const golden_ratio = 1.618033988749895

fn average_of(lights: [Rgb]) -> Rgb {
  var total = shading.black
  for light in lights { total += light }
  total / F32(lights.size)
}

// The shadows that darken a pixel by two levels or more, and do so over at least a seventh of it.
fn plainly_seen(rays: [Light]) -> List<Eclipse> {
  light = average_of(rays.map(ray => ray.arriving))
  Set.of(rays.flat_map(ray => ray.withheld.keys())).keys().filter(eclipse => {
    losses = rays.map(ray => ray.withheld.get(eclipse) else shading.black)
    lost = average_of(losses)
    levels_apart(Pixel.of(light), Pixel.of(light + lost)) >= 2
      and losses.all(loss => loss.g <= 7.0 * lost.g)
  })
}

test "a shadow that the model plainly sees in a pixel is counted there, and listed" {
  set_time_limit(120s)
  var rng = random.new(7), kinds = Set<Eclipse>()
  for _ in 0..500 {
    (world, field) = (colorful_planet(edit rng), 1.0 + 3.0 * rng.float())
    viewpoint = random_viewpoint(edit rng, field)
    (day, side) = (100.0 * rng.float(), 16 + rng.below(9))
    (view, plain) = (Scene(world, viewpoint, day), Model(world, viewpoint, day))
    var counts = Map<Eclipse, Int>()
    for at in 0..side * side {
      for eclipse in plainly_seen(plain.rays_in(field, side, at, count: 144)) {
        expect sampling.expose(view, side, at % side, at / side).eclipses.has(eclipse)
        counts.increment(eclipse)
      }
    }

    listed = render(view, side).sightings
    for eclipse, count in counts {
      expect listed.any(sighting => sighting.eclipse == eclipse and sighting.pixel_count >= count)
      kinds.add(eclipse)
    }
  }

  expect kinds.size == 12
}

// Whether a pixel is within a level of the model's average. By an edge, it may instead be out by a
// quarter of the contrast there. On the rings, a pixel's own rays go up to a sixth of a pixel
// outside it, so an edge that's so near counts too.
fn Model.agrees_on(self, pixel: Pixel, field: F64, side: Int, at: Int, ray_count: Size) -> Bool {
  wanted = average_of(@rays_in(field, side, at, ray_count).map(ray => ray.arriving))
  if levels_apart(pixel, Pixel.of(wanted)) <= 1 { return true }

  var darkest = wanted, brightest = wanted
  for ray in @rays_in(field, side, at, ray_count, span: 8.0 / 6.0) {
    (darkest, brightest) = (darkest.min(ray.arriving), brightest.max(ray.arriving))
  }

  shown = shading.srgb((u32(pixel.red) << 16) | (u32(pixel.green) << 8) | u32(pixel.blue))
  difference(shown, wanted) <= difference(darkest, brightest) / 4.0
}

// The model's axis is one direction in space that takes no day. So this also checks that the
// outline, the bands and the rings are drawn about that axis, whether or not the viewer goes round.
test "on any day and from anywhere, each pixel has the light that the model gives it" {
  set_time_limit(120s)
  var rng = random.new(8)
  for _ in 0..150 {
    (world, field) = (colorful_planet(edit rng), 0.5 + 3.5 * rng.float())
    viewpoint = random_viewpoint(edit rng, field)
    (day, side) = (200.0 * rng.float(), 16 + rng.below(9))
    plain = Model(world, viewpoint, day)
    for at, pixel in render(Scene(world, viewpoint, day), side).pixels {
      // It takes the model more rays to find a narrow ring.
      expect [89, 28_657].any(count => plain.agrees_on(pixel, field, side, at, count))
    }
  }
}

test "a round shadow an eighth of a pixel in area is listed wherever in a pixel it falls" {
  // The moon is out of the view. Its shadow moves by a twentieth of a pixel at each step.
  step = (0.005 / 9.0).to_degrees()
  for at in 0..20 * 20 {
    speck = Moon {
      ..moon(9.0, step * F64(at / 20), radius: 0.02),
      inclination: 90.0,
      node: step * F64(at % 20),
    }

    viewpoint = Viewpoint { azimuth: 0.0, elevation: 7.0, field: 0.8 }
    expect render(Scene(with_moons([speck]), viewpoint, 0.0), 16).listed()
      == only([(:moon(0), :globe)])
  }
}

test "a shadow on a ring that's narrower than a pixel is counted all along it" {
  ring = Ring { inner: 2.08, outer: 2.08 + each(0.01, 0.001), opacity: 0.9 }

  // The Sun is 5° up, so the globe shades just under 2 radii of the ring, which is 20 rows. The
  // ring's curve takes it into another column twice on each side.
  view = view_from(Planet { ..upright, tilt: 5.0, rings: [ring] }, 90.0, 85.0, day: 90.0)
  shadow = view.sightings.first_where(seen => seen.eclipse.receiver == :rings)
  expect shadow?.pixel_count == 24
}

test "two shadows that only show together are not passed off as no eclipse" {
  // The globe is one level above black. The ring takes half its sunlight, and the moon the rest.
  bare = Planet { ..upright, tilt: 30.0, color: colors.rgb(1, 1, 1) }
  world = Planet {
    ..bare,
    rings: [Ring { inner: 1.0, outer: 5.0, opacity: 0.3 }],
    moons: [Moon { ..moon(9.0, 0.0, radius: 1.0), inclination: 30.0 }],
  }

  viewpoint = Viewpoint { azimuth: 90.0, elevation: -45.0, field: 0.05 }
  shaded = render(Scene(world, viewpoint, 90.0), 16)
  expect shaded.pixels != render(Scene(bare, viewpoint, 90.0), 16).pixels
  expect shaded.listed() == only([(:rings, :globe)])
}

// Its shadow is two pixels wide, and `south` is how far below the middle of the globe it falls.
fn far_moon_at_midsummer(south: F64) -> Moon {
  Moon { ..moon(1000.0, 0.0, radius: 0.1), inclination: 20.0 - (south / 1000.0).to_degrees() }
}

test "a moon's shadow that's lost in an opaque ring's is neither drawn nor listed" {
  // The ring's shadow is from 0.479 to 0.889 below the middle.
  world = ringed(20.0, 1.0)
  far = far_moon_at_midsummer(each(0.585, 0.59, 0.6, 0.77, 0.78))
  view = view_from(Planet { ..world, moons: [far] }, 90.0, -20.0, day: 90.0)
  expect view.listed() == only([(:rings, :globe)])
  expect view.pixels == view_from(world, 90.0, -20.0, day: 90.0).pixels
}

test "among the rings' shadows, a far moon only darkens pixels, and only those that count for it" {
  set_time_limit(120s)
  var rng = random.new(13), shared_count = 0
  for _ in 0..400 {
    world = Planet { ..colorful_planet(edit rng), moons: [] }

    // This moon keeps between the Sun and the planet, and the viewer keeps to one side of it.
    far = Moon {
      ..moon(1000.0, 0.05 * rng.float(), radius: 0.1 + 0.7 * rng.float()),
      period: world.year,
      inclination: world.tilt,
    }

    (azimuth, elevation) = (5.0 + 60.0 * rng.float(), 120.0 * rng.float() - 60.0)
    viewpoint = Viewpoint { azimuth, elevation, follows_sun: true, field: 1.2 }
    day = 40.0 + 20.0 * rng.float()
    bare = render(Scene(world, viewpoint, day), 16)
    view = Scene(Planet { ..world, moons: [far] }, viewpoint, day)
    for at, spot in expose_all(view, 16, :square) {
      if spot.eclipses.any(eclipse => eclipse.caster == :moon(0)) {
        expect is_no_brighter_than(spot.pixel, bare.pixels[at])
        if spot.eclipses.any(eclipse => eclipse.caster == :rings) { shared_count += 1 }
      } else {
        expect spot.pixel == bare.pixels[at]
      }
    }
  }

  expect shared_count > 1000
}

test "as a moon's shadow slides through a ring's, neither makes a pixel brighter" {
  (world, elevation) = (ringed(20.0, each(0.6, 1.0)), -20.0)
  moonless = view_from(world, 90.0, elevation, day: 90.0)
  for step in 0..150 {
    moons: List<Moon> = [far_moon_at_midsummer(0.37 + 0.004 * F64(step))]
    ringless = view_from(Planet { ..world, rings: [], moons }, 90.0, elevation, day: 90.0)
    for at, pixel in view_from(Planet { ..world, moons }, 90.0, elevation, day: 90.0).pixels {
      expect is_no_brighter_than(pixel, moonless.pixels[at])
      expect is_no_brighter_than(pixel, ringless.pixels[at])
    }
  }
}

test "a small moon's long, thin shadow on the rings is listed whichever way it lies" {
  // The Sun is so low that the shadow is 66 pixels long, though only a quarter of a pixel wide.
  small = Moon { ..moon(2.4, each(1.0, 3.0), radius: 0.0012), inclination: 0.05 }
  rings: List<Ring> = [Ring { inner: 1.2, outer: 2.3, opacity: 0.9 }]
  viewpoint = Viewpoint { azimuth: each(0.0, 56.31), elevation: 90.0, field: 2.5 }
  view = render(Scene(Planet { ..upright, tilt: 0.2, rings, moons: [small] }, viewpoint, 90.0), 480)
  expect view.sightings.any(seen => seen.eclipse.caster == :moon(0) and seen.pixel_count >= 60)
}

test "however narrow a moon's shadow is, it takes from each pixel what the model says" {
  set_time_limit(120s)
  var rng = random.new(14), receivers = Map<Body, Int>()
  for _ in 0..200 {
    // The moon is from a fiftieth of a pixel wide to a whole one, and it's out of the view. Its
    // shadow is a speck on the globe, or a streak on the rings that's longer the lower the Sun is.
    tilt = any_scale(edit rng, 0.5, 30.0)
    far = Moon {
      ..moon(1000.0, 0.14 * rng.float(), radius: any_scale(edit rng, 0.125, 0.0025)),
      inclination: tilt,
    }

    bare = ringed(tilt, 0.9)
    world = Planet { ..bare, moons: [far] }
    (azimuth, elevation) = (360.0 * rng.float(), 50.0 + 40.0 * rng.float())
    viewpoint = Viewpoint { azimuth, elevation, field: 3.0 }
    (plain, view) = (Model(world, viewpoint, 90.0), Scene(world, viewpoint, 90.0))
    spots = expose_all(view, 24, :square)
    for at, unshaded in render(Scene(bare, viewpoint, 90.0), 24).pixels {
      // Only a pixel by the line from the Sun through the moon needs the model's many rays.
      center = plain.right * (F64(at % 24) - 11.5) + plain.up() * (11.5 - F64(at / 24))
      aside = (center - plain.moons[0] * 4.0).dot(plain.sun.cross(plain.way).normalize_or_zero())
      if aside.abs() > 1.25 {
        expect spots[at].pixel == unshaded
        continue
      }

      lost = plain.rays_in(3.0, 24, at, count: 4181).sum(ray => {
        ray.withheld
          .map((eclipse, light) => {
            if eclipse.caster == :moon(0) { F64(light.g) } else { 0.0 }
          })
          .sum()
      }) / 4181.0

      taken = green_light(unshaded) - green_light(spots[at].pixel)
      expect (taken - lost).abs() <= one_level(unshaded) + lost / 4.0

      counted = spots[at].eclipses.filter(eclipse => eclipse.caster == :moon(0))
      expect counted.is_empty() == (spots[at].pixel == unshaded)
      for eclipse in counted { receivers.increment(eclipse.receiver) }
    }
  }

  expect receivers[:globe] > 20 and receivers[:rings] > 100
}

test "wide rings that are edge-on don't leave a blank picture" {
  (outer, side) = each((60.0, 17), (500.0, 101), (2000.0, 481))
  world = Planet { ..upright, rings: [Ring { inner: 2.0, outer, opacity: 0.9 }] }
  viewpoint = Viewpoint { azimuth: 0.0, elevation: 0.0, field: camera.fitting_field(world) }
  expect render(Scene(world, viewpoint, 0.0), side).extent() == (1, 1)
}

test "a globe or a moon that's smaller than a pixel has the model's light, and its eclipses" {
  set_time_limit(120s)
  var rng = random.new(15), eclipse_count = 0
  for _ in 0..100 {
    // The globe is from a tenth of a pixel wide to a whole one, and its moons keep close by it.
    world = Planet { ..colorful_planet(edit rng), rings: [] }
    (day, side) = (100.0 * rng.float(), 16 + rng.below(2))
    field = any_scale(edit rng, F64(side), F64(10 * side))
    viewpoint = random_viewpoint(edit rng, field)
    plain = Model(world, viewpoint, day)
    for at, spot in expose_all(Scene(world, viewpoint, day), side, :square) {
      if not (6 <= at % side <= 10 and 6 <= at / side <= 10) {
        expect spot.pixel == canvas.black
        continue
      }

      rays = plain.rays_in(field, side, at, count: 10_946)
      light = average_of(rays.map(ray => ray.arriving))
      expect levels_apart(spot.pixel, Pixel.of(light)) <= 2

      for eclipse in Set.of(rays.flat_map(ray => ray.withheld.keys())) {
        lost = average_of(rays.map(ray => ray.withheld.get(eclipse) else shading.black))
        if levels_apart(Pixel.of(light), Pixel.of(light + lost)) > 2 {
          expect spot.eclipses.has(eclipse)
          eclipse_count += 1
        }
      }
    }
  }

  expect eclipse_count > 10
}

test "a round picture of size 16 keeps the middle six pixels of its top row" {
  // The globe fills this view.
  view = Scene(upright, Viewpoint { azimuth: 0.0, elevation: 0.0, field: 0.5 }, 0.0)
  rows = render(view, 16, :round).pixels.chunks(16).map(row => {
    row.map(pixel => if pixel == canvas.black { "." } else { "#" }).join("")
  })

  expect rows[..8].join("\n") == """
    .....######.....
    ...##########...
    ..############..
    .##############.
    .##############.
    ################
    ################
    ################
    """
  expect rows == rows.reversed()
}

test "a round picture is the square one with black corners, and lists just the shadows that are left" {
  var rng = random.new(31), lost_count = 0, kept_count = 0
  for _ in 0..200 {
    world = colorful_planet(edit rng)
    viewpoint = random_viewpoint(edit rng, field: 0.3 + 2.0 * rng.float())
    (view, side) = (Scene(world, viewpoint, 100.0 * rng.float()), 16 + rng.below(20))
    (square, round) = (render(view, side), render(view, side, :round))
    var counts = Map<Eclipse, Int>()
    for at, pixel in round.pixels {
      (column, row, half) = (at % side, at / side, F64(side) / 2.0)
      if (F64(column) + 0.5 - half).hypot(F64(row) + 0.5 - half) > half {
        expect pixel == canvas.black
      } else {
        expect pixel == square.pixels[at]
        for eclipse in sampling.expose(view, side, column, row).eclipses {
          counts.increment(eclipse)
        }
      }
    }

    expect round.pixels.size == side * side
    expect Map.of(round.sightings, seen => (seen.eclipse, Int(seen.pixel_count))) == counts
    kept_count += counts.size
    lost_count += square.sightings.size - counts.size
  }

  expect kept_count > 100 and lost_count > 5
}
