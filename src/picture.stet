// One square view of a scene.
import parallel
import ./canvas { Pixel }
import ./eclipses { Eclipse, Sighting, Spot }
import ./sampling
import ./scene { Scene }

pub type Side = Int where 16 <= it <= 4096

// The part of a view that's shown. A round one touches all four sides, and has black corners.
pub type Shape = square | round

// Whether a pixel's center is more than half the side from the picture's center. It's worked out
// from the top left corner, in half pixels.
pub spec fn is_outside_circle(side: Int, column: Int, row: Int) -> Bool {
  (x, y) = (2 * column + 1, 2 * row + 1)
  x * x + y * y + side * side > 2 * side * (x + y)
}

pub fn Shape.keeps(self, side: Side, column: Int, row: Int) -> Bool {
  claim result == (self == :square or not is_outside_circle(side, column, row))

  // These are in half pixels, from the picture's center to the pixel's.
  (across, down) = (2 * column + 1 - side, 2 * row + 1 - side)
  self == :square or across * across + down * down <= side * side
}

pub type Picture {
  pub readonly side: Side,
  pub readonly pixels: List<Pixel>,  // row by row, from the top
  pub readonly sightings: List<Sighting>,
  is_blank: List<Bool>,  // for each pixel
}

// A pixel that's cut off can't be seen, so it counts toward no eclipse.
fn expose(view: Scene, side: Side, shape: Shape, column: Int, row: Int) -> Spot {
  if not shape.keeps(side, column, row) { return Spot { pixel: canvas.black, eclipses: [] } }

  sampling.expose(view, side, column, row)
}

// Every pixel of a view, with the eclipses that darken it.
fn expose_all(view: Scene, side: Side, shape: Shape) -> List<Spot> {
  claim result.size == side * side
  claim every at, spot in result {
    if shape == :round and is_outside_circle(side, at % side, at / side) {
      spot.pixel == canvas.black and spot.eclipses.is_empty()
    } else {
      spot == sampling.expose(view, side, at % side, at / side)
    }
  }

  parallel.filled_by(side * side, at => expose(view, side, shape, at % side, at / side))
}

pub fn render(view: Scene, side: Side, shape: Shape = :square) -> Picture {
  // The eclipses are counted on the very pixels that are shown.
  claim result.pixels == expose_all(view, side, shape).map(spot => spot.pixel)
  claim result.sightings == eclipses.sightings(expose_all(view, side, shape))
  claim every eclipse: Eclipse {
    if shows(view, side, shape, eclipse) {
      result.sightings.any(sighting => sighting.eclipse == eclipse)
    }
  }

  // A round picture is black outside its circle, and no other pixel depends on the shape.
  claim result.pixels.size == side * side
  claim every at, pixel in result.pixels {
    if shape == :round and is_outside_circle(side, at % side, at / side) {
      pixel == Pixel { red: 0, green: 0, blue: 0 }
    } else {
      pixel == sampling.expose(view, side, at % side, at / side).pixel
    }
  }

  // Every eclipse that it lists can be seen in the part that's shown.
  claim every sighting in result.sightings { shows(view, side, shape, sighting.eclipse) }

  spots = expose_all(view, side, shape)
  Picture {
    side,
    pixels: spots.map(spot => spot.pixel),
    sightings: eclipses.sightings(spots),
    is_blank: spots.map(spot => spot.pixel == canvas.black and spot.eclipses.is_empty()),
  }
}

// Whether some pixel of the view's picture counts toward the eclipse.
pub spec fn shows(view: Scene, side: Side, shape: Shape, eclipse: Eclipse) -> Bool {
  any at in 0..side * side {
    (shape == :square or not is_outside_circle(side, at % side, at / side))
      and sampling.expose(view, side, at % side, at / side).eclipses.has(eclipse)
  }
}

// Traces just one pixel, and says whether it counts toward an eclipse.
pub fn counts_toward(
  view: Scene,
  side: Side,
  shape: Shape,
  column: Size,
  row: Size,
  eclipse: Eclipse,
) -> Bool {
  require column < side, row < side

  claim if result { shows(view, side, shape, eclipse) }

  spec at = row * side + column
  prove at < side * side and at % side == column and at / side == row
  expose(view, side, shape, column, row).eclipses.has(eclipse)
}

// Whether there's nothing to see at a pixel. One that an eclipse has turned black isn't empty.
pub fn Picture.is_empty_at(self, x: Int, y: Int) -> Bool {
  require 0 <= x < @side, 0 <= y < @side

  @is_blank[y * @side + x]
}
