// Chooses how many samples a pixel gets. They're on a Fibonacci lattice, which is evenly spread in
// every direction.
import math { pi }
import ../scene { Scene }
import ../sky { Vector }

pub data Lattice { count: Int, step: Int }

// Most pixels have this many samples. The weights of any pixel's samples add up to the same.
pub const sample_count = 13
pub const usual_lattice = Lattice { count: sample_count, step: 8 }

// A pixel with a small body in it has enough samples to put this many on the body. But it has no
// more once each one stands for less light than the darkest level of a screen.
const samples_on_small_body = 600.0
const max_samples = 4181

// The lattice for the pixel that has this center and width.
pub fn Lattice.new(view: Scene, center: Vector, width: F64) -> Lattice {
  var lattice = usual_lattice
  for solid in view.solids {
    if not solid.is_narrower_than(width) { continue }

    offset = view.camera.project(solid.center - center).max_abs_component()
    if offset >= width / 2.0 + solid.radius { continue }

    // One that's behind a large body mustn't change how that looks.
    if view.ray(solid.center).hit is some(front) and not front.solid.is_narrower_than(width) {
      continue
    }

    share = pi * (solid.radius / width).powi(2)
    while lattice.count < max_samples and share * F64(lattice.count) < samples_on_small_body {
      lattice = Lattice { count: lattice.count + lattice.step, step: lattice.count }
    }
  }

  lattice
}

// How much each sample counts.
pub fn Lattice.weight(self) -> F64 { F64(sample_count) / F64(@count) }

// Passes how far across and down the pixel each sample is, from 0 to 1.
pub fn Lattice.each_sample(self, visit: fn(F64, F64)) {
  for sample in 0..@count {
    across = (F64(sample) + 0.5) / F64(@count)
    down = (F64(sample * @step % @count) + 0.5) / F64(@count)
    visit(across, down)
  }
}
