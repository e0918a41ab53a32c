import random
import ./camera { Viewpoint }
import ./random_inputs { random_viewpoint, wandering_planet }
import ./sampling
import ./span { Span }
import ./timetable { Timetable }

// A view during some eclipse. It's often from nearly behind the Sun, or has nearly closed rings.
fn eventful_view(edit rng: random.Rng) -> (Scene, List<Eclipse>) {
  world = wandering_planet(edit rng)
  (sought, start) = (timetable.moon_eclipses(world), 100.0 * rng.float())
  var table = Timetable(world, sought, Span { start, end: start + 2.0 })
  days = rng.choice(table.take_until(start + 2.0))?.days else Span { start, end: start }
  field = [0.5, 2.0, 4.0, 4.0, 4.0, 30.0][rng.below(6)]
  slight = 0.1.powi(rng.below(12))
  viewpoint = match rng.below(5) {
    0 => Viewpoint { azimuth: slight, elevation: 0.0, follows_sun: true, field }
    1 => Viewpoint { azimuth: 0.0, elevation: 3.0 * rng.float(), field }
    else => random_viewpoint(edit rng, field)
  }

  (Scene(world, viewpoint, days.moment(rng.below(11), 10)), sought)
}

test "an eclipse is spotted just when the whole picture lists it" {
  set_time_limit(120s)
  shape = each(Shape.all)
  var rng = random.new(24), listed_count = 0
  for _ in 0..150 {
    ((view, sought), side) = (eventful_view(edit rng), 16 + rng.below(20))
    sightings = picture.render(view, side, shape).sightings
    for eclipse in sought {
      expected = sightings.any(sighting => sighting.eclipse == eclipse)
      expect is_listed(view, side, shape, eclipse) == expected
      if expected { listed_count += 1 }
    }
  }

  expect listed_count > 50
}

test "a tile is cut off just when the picture has none of its pixels" {
  shape = each(Shape.all)
  for side in 16..=40 {
    for size in [1, 2, 4, 8, 16, 32, 64] {
      var kept = Set<(Int, Int)>()
      for at in 0..side * side {
        (column, row) = (at % side, at / side)
        if shape.keeps(side, column, row) { kept.add((column / size, row / size)) }
      }

      for at in 0..(64 / size).pow(2) {
        (across, down) = (at % (64 / size), at / (64 / size))
        tile = Tile { column: across * size, row: down * size, side: size }
        expect tile.is_cut_off(side, shape) == not kept.has((across, down))
      }
    }
  }
}

test "no tile is dropped that has a pixel which counts toward the eclipse" (seed: u32) {
  var rng = random.new(seed)
  ((view, _), side) = (eventful_view(edit rng), 16 + rng.below(30))
  for at in 0..side * side {
    (column, row) = (at % side, at / side)
    for eclipse in sampling.expose(view, side, column, row).eclipses {
      for size in [1, 2, 4, 8, 16, 32, 64] {
        corners = square.bounds(view, side, column - column % size, row - row % size, size)
        expect may_show(view, corners, eclipse)
      }
    }
  }
}
