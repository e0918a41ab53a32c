// The round picture for a dome.
import random
import ../camera { Viewpoint }
import ../canvas
import ../eclipses { Eclipse }
import ../picture { render, upright }
import ../random_inputs { colorful_planet, random_viewpoint }
import ../sampling
import ../scene { Scene }

test "a round picture of size 16 keeps the middle six pixels of its top row" {
  // The globe fills this view.
  view = Scene(upright, Viewpoint { azimuth: 0.0, elevation: 0.0, field: 0.5 }, 0.0)
  rows = render(view, 16, :round).pixels.chunks(16).map(row => {
    row.map(pixel => if pixel == canvas.black { "." } else { "#" }).join("")
  })

  expect rows[..8].join("\n") == """
    .....######.....
    ...##########...
    ..############..
    .##############.
    .##############.
    ################
    ################
    ################
    """
  expect rows == rows.reversed()
}

test "a round picture is the square one with black corners, and lists just the shadows that are left" {
  var rng = random.new(31), lost_count = 0, kept_count = 0
  for _ in 0..200 {
    world = colorful_planet(edit rng)
    viewpoint = random_viewpoint(edit rng, field: 0.3 + 2.0 * rng.float())
    (view, side) = (Scene(world, viewpoint, 100.0 * rng.float()), 16 + rng.below(20))
    (square, round) = (render(view, side), render(view, side, :round))
    var counts = Map<Eclipse, Int>()
    for at, pixel in round.pixels {
      (column, row, half) = (at % side, at / side, F64(side) / 2.0)
      if (F64(column) + 0.5 - half).hypot(F64(row) + 0.5 - half) > half {
        expect pixel == canvas.black
      } else {
        expect pixel == square.pixels[at]
        for eclipse in sampling.expose(view, side, column, row).eclipses {
          counts.increment(eclipse)
        }
      }
    }

    expect round.pixels.size == side * side
    expect Map.of(round.sightings, seen => (seen.eclipse, Int(seen.pixel_count))) == counts
    kept_count += counts.size
    lost_count += square.sightings.size - counts.size
  }

  expect kept_count > 100 and lost_count > 5
}
