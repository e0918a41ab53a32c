// Works out one pixel's color, and the eclipses that darken it.
//
// A pixel is the sum of samples that are evenly spread over it. Anything that's narrower than a
// pixel could slip between those, so each kind has a module in sampling/:
// - lattice gives more samples to a pixel that has a small body in it.
// - ring_edges sends a ray to each ring and each gap that a sample stands for.
// - ring_shadow does the same for the rings' shadow on a body.
// - narrow_shadow follows the shadow of a small body.
import shading
import ./eclipses { Exposure, Spot }
import ./sampling/lattice { Lattice, sample_count, usual_lattice }
import ./sampling/narrow_shadow
import ./sampling/ring_edges { Strips, gather_line, gather_point, gather_strip }
import ./sampling/square { Square }
import ./scene { Scene }
import ./solids { Body }

pub fn expose(view: Scene, side: Int, column: Int, row: Int) -> Spot {
  Attempt { spot, lost_moon } = attempt(view, side, column, row)
  if lost_moon is some(moon) { darkest_apart(view, moon, side, column, row) } else { spot }
}

// One try at a pixel.
data Attempt {
  spot: Spot,
  // A moon whose shadow shares the pixel with the rings', and doesn't show there. It may only have
  // been noted, by the rays that measure the rings' shadow.
  lost_moon: Body?,
}

fn attempt(view: Scene, side: Int, column: Int, row: Int) -> Attempt {
  exposure = gather_pixel(view, side, column, row)
  spot = exposure.develop(1.0 / F32(sample_count))
  Attempt {
    spot,
    lost_moon: if exposure.has_shadow_of(:rings) { exposure.unseen_moon(spot) } else { none },
  }
}

// A lost moon may still have dimmed rays that stand for sunlight beside the rings' shadow. One
// shadow is inside the other, so the pixel is tried again without each, and gets whichever is
// darker. That can be the moon's where their edges all but touch, since its edge is sampled more
// coarsely. Leaving one moon's shadow out may show that another is lost too.
fn darkest_apart(view: Scene, moon: Body, side: Int, column: Int, row: Int) -> Spot {
  var left_out = List<Body>(), lost = moon
  var spots = List<Spot>()  // The latest is first, so that it wins a tie.
  loop {
    without_rings = attempt(view.without_shadows_of(copy left_out + [:rings]), side, column, row)
    spots.insert(0, without_rings.spot)

    left_out.push(lost)
    without_moon = attempt(view.without_shadows_of(left_out), side, column, row)
    lost = without_moon.lost_moon else {
      spots.insert(0, without_moon.spot)
      return spots.min_by(spot => spot.pixel.brightness()) else panic("there are two spots or more")
    }
  }
}

// Gathers a pixel's samples, but measures each shadow that's too narrow for them by itself.
fn gather_pixel(view: Scene, side: Int, column: Int, row: Int) -> Exposure {
  square = Square(view, side, column, row)
  lattice = Lattice(view, square.center, square.width)
  sampled = gather_samples(square, lattice)

  // Empty sky has no light to lose, and a finer lattice finds narrow shadows by itself.
  if sampled.light == shading.black or lattice != usual_lattice { return sampled }

  narrow =
    view.casters.filter_map(caster => (caster.body, try narrow_shadow.measure(square, caster)))
  if narrow.is_empty() { return sampled }

  rest = view.without_shadows_of(narrow.map(((caster, _)) => caster))
  var exposure = gather_samples(Square { ..square, view: rest }, lattice)
  for (caster, measured) in narrow { exposure.cast_shadow(caster, measured) }
  exposure
}

fn gather_samples(square: Square, lattice: Lattice) -> Exposure {
  weight = lattice.weight()
  var exposure = Exposure()
  match square.cover {
    :no_ring => lattice.each_sample((across, down) => {
      gather_point(square, square.point_at(across, down), weight, edit exposure)
    })
    :one_ring => lattice.each_sample((across, down) => {
      gather_line(square, square.beam(square.point_at(across, down)), weight, edit exposure)
    })
    :edges => {
      strips = Strips(square, lattice.count)
      lattice.each_sample((across, down) => {
        gather_strip(square, strips, square.point_at(across, down), weight, edit exposure)
      })
    }
  }

  exposure
}
