// Rings that are edge-on to the viewer, or nearly so.
import random
import ../camera { Viewpoint }
import ../canvas
import ../measures { is_no_brighter_than }
import ../picture { extent, green_level, moon, render, ringed, upright, view_from }
import ../planet { Planet, Ring }
import ../random_inputs { colorful_planet }
import ../sampling
import ../scene { Scene }

test "at an equinox, edge-on rings leave exactly the picture of a planet with none" (degrees: u8) {
  tilt = F64(degrees % 181)

  // These look along the line where the equator meets the orbit, and square to that line.
  (azimuth, elevation) =
    each((0.0, 0.0), (180.0, 0.0), (90.0, if tilt <= 90.0 { -tilt } else { 180.0 - tilt }))
  day = each(0.0, 180.0)
  view = view_from(ringed(tilt, 1.0), azimuth, elevation, day)
  expect view.pixels == view_from(Planet { ..upright, tilt }, azimuth, elevation, day).pixels
  expect extent(view) == (20, 20)
}

test "edge-on rings leave the sky black when the Sun lights them" {
  view = view_from(ringed(each(30.0, 45.0, 90.0, 98.0), 1.0), each(0.0, 180.0), 0.0, day: 70.0)
  expect extent(view) == (20, 20)
}

test "wide rings that are edge-on don't leave a blank picture" {
  (outer, side) = each((60.0, 17), (500.0, 101), (2000.0, 481))
  world = Planet { ..upright, rings: [Ring { inner: 2.0, outer, opacity: 0.9 }] }
  viewpoint = Viewpoint { azimuth: 0.0, elevation: 0.0, field: camera.fitting_field(world) }
  expect extent(render(Scene(world, viewpoint, 0.0), side)) == (1, 1)
}

test "from anywhere in their plane, the rings only darken pixels, and only those in their shadow" {
  var rng = random.new(9), shaded_count = 0
  for _ in 0..300 {
    (world, day) = (colorful_planet(edit rng), 100.0 * rng.float())

    // Stands over a point of the equator, which is `around` from where that crosses the orbit.
    (around, tilt) = ((360.0 * rng.float()).to_radians(), world.tilt.to_radians())
    (azimuth, follows_sun) = ((around.sin() * tilt.cos()).atan2(around.cos()), rng.below(2) == 0)
    viewpoint = Viewpoint {
      azimuth: (azimuth.to_degrees() - if follows_sun { 3.6 * day } else { 0.0 }).floor_mod(360.0),
      elevation: (-around.sin() * tilt.sin()).asin().to_degrees(),
      follows_sun,
      field: 1.0 + 3.0 * rng.float(),
    }

    (view, side) = (Scene(world, viewpoint, day), 16 + rng.below(20))
    bare = render(Scene(Planet { ..world, rings: [] }, viewpoint, day), side)
    drawn = render(view, side)
    for at, pixel in drawn.pixels {
      expect is_no_brighter_than(pixel, bare.pixels[at])

      spot = sampling.expose(view, side, at % side, at / side)
      if spot.eclipses.any(eclipse => eclipse.caster == :rings) {
        // The rings are counted for light that a moon would have stopped anyway.
        expect pixel != bare.pixels[at]
          or bare.sightings.any(sighting => sighting.eclipse.caster is :moon(_))
        shaded_count += 1
      } else {
        expect pixel == bare.pixels[at]
      }
    }

    expect drawn.pixels[side / 2 * side + side / 2] != canvas.black
  }

  expect shaded_count > 1000
}

test "nearly closed rings are an unbroken line, and not a row of dots" {
  view = view_from(ringed(each(10.0, 26.7, 45.0), 1.0), each(0.05, 0.2, 1.0), 0.0, day: 90.0)
  columns = List.filled_by(60, x => List.filled_by(60, y => green_level(view, x, y)).max() else 0)

  // The sunlit arm is on the right.
  tip = columns.find_last_where(level => level > 0) else panic("a blank picture")
  expect tip > 45 and columns[30..tip].all(level => level > 0)

  // The other arm ends in the globe's shadow, and fades until it rounds to black.
  for x in 1..30 { expect columns[x] > 0 or columns[x - 1] <= 1 }
}
