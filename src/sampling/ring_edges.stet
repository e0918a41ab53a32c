// Gathers the light that a sample stands for, with care at the edges of the rings.
//
// A ring can be far narrower than a pixel, and evenly spread rays would hit it at some pixels and
// miss it at the next. So near an edge, each sample stands for a row or a column of its pixel,
// whichever crosses the edge more squarely. That line is cut at every edge, and each piece gets a
// ray of its own, which counts by the piece's length.
import ../eclipses { Exposure }
import ../sky { Vector, north }
import ./line { Line }
import ./ring_shadow
import ./square { Square }

// A piece of a ring is split until its parts are this many times as long as their line looks, or
// there are this many.
const part_length = 4.0
const max_parts = 32

// Gathers the light at a point.
pub fn gather_point(square: Square, point: Vector, weight: F64, edit exposure: Exposure) {
  ray = square.view.ray(point)
  ring_shade = ring_shadow.average_shade(square, ray, edit exposure)
  square.view.trace(ray, weight, edit exposure, ring_shade)
}

// Gathers the light along a line, with a ray for each ring and each gap that it crosses.
pub fn gather_line(square: Square, line: Line, weight: F64, edit exposure: Exposure) {
  slant = square.slant()
  stretch = slant.landing(line.way).length()
  line.each_piece(line.cuts(slant), (from, to, offset) => {
    share = (to - from) / line.length()

    // Nearly closed rings pack a long strip into one piece. A shadow may end partway along it, so
    // one ray can't speak for all of it.
    wanted = (share * stretch / part_length).ceil().to_int_clamped(1, max_parts)
    is_split = wanted > 1 and slant.crossing(line.at((from + to) / 2.0)) is not none
    parts = if is_split { wanted } else { 1 }
    for part in 0..parts {
      point = line.at(from + (to - from) * (F64(part) + offset) / F64(parts))
      gather_point(square, point, weight * share / F64(parts), edit exposure)
    }
  })
}

// A pixel that shows an edge is divided into a strip for each sample.
pub data Strips {
  way: Vector,  // along the pixel's rows or its columns, across the edges
  half_width: F64,
}

pub fn Strips.new(square: Square, count: Int) -> Strips {
  slant = square.slant()
  Strips {
    way: square.steeper_way(slant.landing(square.center), step => slant.landing(step)),
    half_width: square.width / F64(2 * count),
  }
}

// Gathers the light in a sample's own strip of the pixel.
//
// At the tip of a nearly closed ring, a line can graze the ring and run along inside it. So the
// strip is split lengthwise wherever a line would just touch an edge, and such a line counts only
// for as much as the ring is wide.
pub fn gather_strip(
  square: Square,
  strips: Strips,
  point: Vector,
  weight: F64,
  edit exposure: Exposure,
) {
  slant = square.slant()
  Strips { way, half_width: half } = strips
  across = Line { point, way: way.cross(square.view.camera.toward_viewer), low: -half, high: half }

  // A line can only touch an edge where it comes closest to the planet, in the direction `aside`.
  (start, along) = (slant.landing(point), slant.landing(way))
  aside = along.cross(north).normalize_or_zero()
  touches: List<F64> = if start.dot(along).abs() < 2.0 * square.width * along.length_squared() {
    step = slant.landing(across.way)
    slant.cuts(aside * start.dot(aside), aside * step.dot(aside), -half, half)
  } else {
    []  // That's more than two pixels away.
  }

  across.each_piece(touches, (from, to, _) => {
    line = square.line(across.at((from + to) / 2.0), way)
    gather_line(square, line, weight * (to - from) / across.length(), edit exposure)
  })
}

// Gathers the light in a rectangle that two lines span. A narrow ring could lie beside either of
// them, so this takes the one that crosses the rings more squarely.
pub fn gather_patch(square: Square, one: Line, other: Line, weight: F64, edit exposure: Exposure) {
  if square.cover is :no_ring {
    return gather_point(square, one.point, weight, edit exposure)
  }

  slant = square.slant()
  is_steeper =
    square.is_steeper(one.way, other.way, slant.landing(square.center), step => slant.landing(step))
  gather_line(square, if is_steeper { one } else { other }, weight, edit exposure)
}
