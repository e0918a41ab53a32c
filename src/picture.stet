// One square view of a scene.
import parallel
import ./canvas { Pixel }
import ./eclipses { Exposure, Sighting, Spot }
import ./scene { Scene }

// Each pixel is sampled on a Fibonacci lattice, which is evenly spread in every direction.
const sample_count = 13
const lattice_step = 8

// In pixels. It's a little more than the samples are apart, so nothing slips between them.
const beam_width = 4.0 / 13.0

pub type Side = Int where 16 <= it <= 4096

pub type Picture {
  pub readonly side: Side,
  pub readonly pixels: List<Pixel>,  // row by row, from the top
  pub readonly sightings: List<Sighting>,
  is_blank: List<Bool>,  // for each pixel
}

pub fn render(view: Scene, side: Side) -> Picture {
  spots = parallel.filled_by(side * side, at => expose(view, side, at % side, at / side))
  Picture {
    side,
    pixels: spots.map(spot => spot.pixel),
    sightings: eclipses.sightings(spots),
    is_blank: spots.map(spot => spot.pixel == canvas.black and spot.eclipses.is_empty()),
  }
}

// Whether there's nothing to see at a pixel. One that an eclipse has turned black isn't empty.
pub fn Picture.is_empty_at(self, x: Int, y: Int) -> Bool {
  require 0 <= x < @side, 0 <= y < @side

  @is_blank[y * @side + x]
}

fn expose(view: Scene, side: Side, column: Int, row: Int) -> Spot {
  pixel_width = 2.0 * view.field / F64(side)
  var exposure = Exposure()
  for sample in 0..sample_count {
    across = F64(column) + (F64(sample) + 0.5) / F64(sample_count)
    down = F64(row) + (F64(sample * lattice_step % sample_count) + 0.5) / F64(sample_count)
    (x, y) = (across * pixel_width - view.field, view.field - down * pixel_width)
    view.trace(x, y, beam_width * pixel_width, edit exposure)
  }

  exposure.develop(1.0 / F32(sample_count))
}
