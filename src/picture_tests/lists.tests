// Which eclipses a picture lists, and with how many pixels.
import colors
import random
import shading
import ../camera { Viewpoint }
import ../canvas { Pixel }
import ../eclipses { Eclipse }
import ../measures { average_of, levels_apart }
import ../model { Light, Model }
import ../picture { Picture, listed, moon, only, render, ringed, upright, view_from, with_moons }
import ../planet { Moon, Planet, Ring }
import ../random_inputs { colorful_planet, random_planet, random_rings, random_viewpoint }
import ../sampling
import ../scene { Scene }
import ../solids { Body }
import ../span

fn changed_count(one: Picture, other: Picture) -> Int {
  List.filled_by(one.pixels.size, at => at).count(at => one.pixels[at] != other.pixels[at])
}

// Whether the model sees a shadow in a pixel, or within a sixth of a pixel of it. A sliver takes a
// finer search.
fn Model.sees(self, eclipse: Eclipse, field: F64, side: Int, column: Int, row: Int) -> Bool {
  pixel_width = 2.0 * field / F64(side)
  for steps in [5, 41, 401, 2001] {
    for at in 0..steps * steps {
      across = F64(column) + (F64(at % steps) / F64(steps - 1) * 8.0 - 1.0) / 6.0
      down = F64(row) + (F64(at / steps) / F64(steps - 1) * 8.0 - 1.0) / 6.0
      if @shadows(across * pixel_width - field, field - down * pixel_width).has(eclipse) {
        return true
      }
    }
  }

  false
}

// The shadows that darken a pixel by two levels or more, and do so over at least a seventh of it.
fn plainly_seen(rays: [Light]) -> List<Eclipse> {
  light = average_of(rays.map(ray => ray.arriving))
  Set.of(rays.flat_map(ray => ray.withheld.keys())).keys().filter(eclipse => {
    losses = rays.map(ray => ray.withheld.get(eclipse) else shading.black)
    lost = average_of(losses)
    levels_apart(Pixel.of(light), Pixel.of(light + lost)) >= 2
      and losses.all(loss => loss.g <= 7.0 * lost.g)
  })
}

test "an eclipse is listed from where it can be seen, and not from the other side" {
  world = with_moons([moon(9.0, 0.0)])
  expect listed(view_from(world, 40.0, 20.0)) == only([(:moon(0), :globe)])
  expect listed(view_from(world, 140.0, 20.0)) == only([])
}

test "an eclipse isn't listed if the moon hides its own shadow, or the moon is out of the view" {
  expect listed(view_from(with_moons([moon(9.0, 0.0)]), 0.0, 0.0)) == only([])
  expect listed(view_from(with_moons([moon(2.0, 180.0)]), 0.0, 90.0)) == only([(:globe, :moon(0))])
  expect listed(view_from(with_moons([moon(9.0, 180.0)]), 0.0, 90.0)) == only([])
}

test "an eclipse is listed through a thin ring, but not behind an opaque one" {
  (opacity, is_seen) = each((0.3, true), (1.0, false))

  // The shadow falls south of the equator, where the rings pass in front of the globe.
  south = Moon { ..moon(9.0, -2.5, radius: 0.1), inclination: 90.0 }
  expect listed(view_from(Planet { ..ringed(0.0, opacity), moons: [south] }, 0.0, 25.0))
      .has((:moon(0), :globe))
    == is_seen
}

test "rings cast no shadow at an equinox, and clear rings never do" {
  expect listed(view_from(ringed(20.0, 0.8), 40.0, 0.0, day: 90.0))
    == only([(:rings, :globe), (:globe, :rings)])
  expect listed(view_from(ringed(20.0, 0.8), 40.0, 0.0, day: each(0.0, 180.0))) == only([])
  expect listed(view_from(ringed(20.0, 0.0), 40.0, 0.0, day: 90.0)) == only([])
}

// The moon is out of the view, so its shadow is all that it changes.
test "a far moon's eclipse is listed with just the pixels that the moon changes" (
  azimuth: u8,
  elevation: i8,
  offset: i8,
  thousandths: u8,
) {
  far = moon(1000.0, F64(offset) / 2000.0, radius: (F64(thousandths) + 1.0) / 1000.0)
  (around, above) = (F64(azimuth) + 1.0, F64(elevation) / 2.0)
  (bare, view) = (view_from(upright, around, above), view_from(with_moons([far]), around, above))
  changed = changed_count(bare, view)
  expect view.sightings.map(sighting => sighting.pixel_count)
    == if changed == 0 { [] } else { [changed] }
}

test "the shadow of edge-on rings is listed with just the pixels that they change" {
  world = Planet {
    ..ringed(20.0, each(0.3, 1.0)),
    color: each(upright.color, colors.rgb(0, 200, 0)),
  }

  bare = view_from(Planet { ..world, rings: [] }, 0.0, 0.0, day: 50.0)
  view = view_from(world, 0.0, 0.0, day: 50.0)
  changed = changed_count(bare, view)
  expect view.sightings.map(sighting => sighting.pixel_count) == [changed]
}

test "from the Sun, only a translucent ring's shadow is ever seen" {
  var rng = random.new(2), seen = Set<(Body, Body)>()
  (opacities, expected) = each(
    ([1.0, 1.0], only([])),
    ([1.0, 0.4], only([(:rings, :globe), (:rings, :moon(0)), (:rings, :moon(1))])),
  )
  for _ in 0..300 {
    world = random_planet(edit rng, random_rings(edit rng, opacities))
    day = 100.0 * rng.float()

    // He goes round with the Sun, or it passes behind him, or he's a hair to one side of it.
    (azimuth, follows_sun) = [(0.0, true), (3.6 * day, false), (1e-9, true)][rng.below(3)]
    viewpoint = Viewpoint { azimuth, elevation: 0.0, follows_sun, field: 1.0 + 3.0 * rng.float() }
    seen.add_all(listed(render(Scene(world, viewpoint, day), 16 + rng.below(50))))
  }

  expect seen == expected
}

// At this size and field, some rays graze the outline of a moon, or of the globe, exactly.
test "from the Sun, rounding at an outline makes no eclipse" {
  rings: List<Ring> = [Ring { inner: 1.0, outer: 2.2, opacity: 1.0 }]
  world = each(with_moons([moon(3.0, 0.0, radius: each(0.05, 0.25, 0.5, 0.85))]), Planet {
    ..upright,
    tilt: each(65.0, 75.0),
    rings,
  })

  viewpoint = Viewpoint { azimuth: 0.0, elevation: 0.0, follows_sun: true, field: 1.625 }
  for day in span.days_around_year(world.year, 12) {
    expect listed(render(Scene(world, viewpoint, day), 25)) == only([])
  }
}

test "from anywhere, a pixel counts toward an eclipse only if the model sees that shadow there" {
  var rng = random.new(3), kinds = Set<Eclipse>()
  for _ in 0..300 {
    world = random_planet(edit rng, random_rings(edit rng, [1.0, 0.4]))

    // The nearer the viewer is to the Sun, the more of each shadow is hidden.
    spread = [1.0, 0.1, 0.01][rng.below(3)]
    viewpoint = Viewpoint {
      azimuth: spread * (360.0 * rng.float() - 180.0),
      elevation: spread * (180.0 * rng.float() - 90.0),
      follows_sun: true,
      field: 3.0,
    }

    (day, side) = (100.0 * rng.float(), 16 + rng.below(30))
    (view, plain) = (Scene(world, viewpoint, day), Model(world, viewpoint, day))
    for at in 0..side * side {
      for eclipse in sampling.expose(view, side, at % side, at / side).eclipses {
        expect plain.sees(eclipse, viewpoint.field, side, at % side, at / side)
        kinds.add(eclipse)
      }
    }
  }

  expect kinds.size == 12
}

test "a shadow that the model plainly sees in a pixel is counted there, and listed" {
  set_time_limit(120s)
  var rng = random.new(7), kinds = Set<Eclipse>()
  for _ in 0..500 {
    (world, field) = (colorful_planet(edit rng), 1.0 + 3.0 * rng.float())
    viewpoint = random_viewpoint(edit rng, field)
    (day, side) = (100.0 * rng.float(), 16 + rng.below(9))
    (view, plain) = (Scene(world, viewpoint, day), Model(world, viewpoint, day))
    var counts = Map<Eclipse, Int>()
    for at in 0..side * side {
      for eclipse in plainly_seen(plain.rays_in(field, side, at, count: 144)) {
        expect sampling.expose(view, side, at % side, at / side).eclipses.has(eclipse)
        counts.increment(eclipse)
      }
    }

    sightings = render(view, side).sightings
    for eclipse, count in counts {
      expect sightings.any(
        sighting => sighting.eclipse == eclipse and sighting.pixel_count >= count
      )
      kinds.add(eclipse)
    }
  }

  expect kinds.size == 12
}
