// One square view of a scene.
import parallel
import ./canvas { Pixel }
import ./eclipses { Eclipse, Sighting, Spot }
import ./sampling
import ./scene { Scene }

pub type Side = Int where 16 <= it <= 4096

pub type Picture {
  pub readonly side: Side,
  pub readonly pixels: List<Pixel>,  // row by row, from the top
  pub readonly sightings: List<Sighting>,
  is_blank: List<Bool>,  // for each pixel
}

// Every pixel of a view, with the eclipses that darken it.
fn expose_all(view: Scene, side: Side) -> List<Spot> {
  claim result.size == side * side
  claim every at, spot in result { spot == sampling.expose(view, side, at % side, at / side) }

  parallel.filled_by(side * side, at => sampling.expose(view, side, at % side, at / side))
}

pub fn render(view: Scene, side: Side) -> Picture {
  // The eclipses are counted on the very pixels that are shown.
  claim result.pixels == expose_all(view, side).map(spot => spot.pixel)
  claim result.sightings == eclipses.sightings(expose_all(view, side))
  claim every eclipse: Eclipse {
    if shows(view, side, eclipse) {
      result.sightings.any(sighting => sighting.eclipse == eclipse)
    }
  }

  spots = expose_all(view, side)
  Picture {
    side,
    pixels: spots.map(spot => spot.pixel),
    sightings: eclipses.sightings(spots),
    is_blank: spots.map(spot => spot.pixel == canvas.black and spot.eclipses.is_empty()),
  }
}

// Whether some pixel of the view's picture counts toward the eclipse.
pub spec fn shows(view: Scene, side: Side, eclipse: Eclipse) -> Bool {
  any at in 0..side * side {
    sampling.expose(view, side, at % side, at / side).eclipses.has(eclipse)
  }
}

// Traces just one pixel, and says whether it counts toward an eclipse.
pub fn counts_toward(view: Scene, side: Side, column: Size, row: Size, eclipse: Eclipse) -> Bool {
  require column < side, row < side

  claim if result { shows(view, side, eclipse) }

  spec at = row * side + column
  prove at < side * side and at % side == column and at / side == row
  sampling.expose(view, side, column, row).eclipses.has(eclipse)
}

// Whether there's nothing to see at a pixel. One that an eclipse has turned black isn't empty.
pub fn Picture.is_empty_at(self, x: Int, y: Int) -> Bool {
  require 0 <= x < @side, 0 <= y < @side

  @is_blank[y * @side + x]
}
