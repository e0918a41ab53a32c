// The rings: flat sheets of particles in the plane of the equator, with no thickness.
import shading { Rgb }
import vectors { vec3 }
import ./planet { Opacity, Ring }
import ./sky { Vector }

// What the viewer sees of the rings.
pub type Face = lit | unlit | edge_on | edge_to_sun

pub fn face(toward_viewer: Vector, toward_sun: Vector) -> Face {
  if sky.is_edge_on(toward_viewer) { return :edge_on }
  if sky.is_edge_on(toward_sun) { return :edge_to_sun }
  if (toward_viewer.z > 0.0) == (toward_sun.z > 0.0) { :lit } else { :unlit }
}

// The share of light that gets through a ring. `sine` is that of the light's angle to the ring, and
// the lower it is, the more particles the light has to pass.
fn transmission(opacity: Opacity, sine: F64) -> F64 { (1.0 - opacity).pow(1.0 / sine) }

// How bright a white ring looks, counting light that one particle scatters. The lit face reflects,
// so it's brighter the denser it is. The unlit face only glows with what gets through, so it's dark
// both where it's empty and where it's dense.
fn brightness(opacity: Opacity, toward_viewer: Vector, toward_sun: Vector) -> F64 {
  (view, sun) = (toward_viewer.z.abs(), toward_sun.z.abs())
  match face(toward_viewer, toward_sun) {
    :edge_on | :edge_to_sun => 0.0
    :lit => sun / (view + sun) * (1.0 - transmission(opacity, view) * transmission(opacity, sun))
    :unlit => {
      through = transmission(opacity, view)
      if (view - sun).abs() > 1e-6 * view {
        sun / (view - sun) * (through - transmission(opacity, sun))
      } else if through > 0.0 {
        -through * through.ln()  // The limit of the line above, which would divide 0 by 0.
      } else {
        0.0
      }
    }
  }
}

// Ice throws light back better than clouds do.
const ring_gain = 1.3

// How one ring looks on one day.
pub data Look { color: Rgb, brightness: F32 }

pub fn Look.new(ring: Ring, toward_viewer: Vector, toward_sun: Vector) -> Look {
  Look {
    color: planet.reflectance(ring.color),
    brightness: F32(ring_gain * brightness(ring.opacity, toward_viewer, toward_sun)),
  }
}

// Fine ringlets vary the color, but never the opacity.
pub fn Look.color_at(self, point: Vector) -> Rgb {
  radius = F32(point.length())
  @color * (
    0.7 + 0.18 * shading.noise(shading.vec2(radius * 22.0, 0.5))
      + 0.12 * shading.noise(shading.vec2(radius * 70.0, 7.5))
  )
}

// Where a ray meets a ring.
pub data Crossing {
  ring: Size,
  point: Vector,
  stops: F64,  // the share of the ray's light that the ring stops
}

data Sheet { ring: Size, inner_squared: F64, outer_squared: F64, stops: F64 }

// The rings as they're met from one direction, which isn't edge-on. Clear rings are left out.
pub type Slant {
  direction: Vector,
  sheets: List<Sheet>,  // from the innermost
  edges: List<F64>,     // the squares of their radii, in order
}

// Returns none for rings that are edge-on, which no light can meet.
pub fn Slant.of(rings: [Ring], direction: Vector) -> Slant? {
  claim (result is none) == sky.is_edge_on(direction)

  if sky.is_edge_on(direction) { return none }

  var sheets = List<Sheet>(), edges = List<F64>()
  for index, ring in rings {
    if ring.opacity == 0.0 { continue }
    sheets.push(Sheet {
      ring: index,
      inner_squared: ring.inner * ring.inner,
      outer_squared: ring.outer * ring.outer,
      stops: 1.0 - transmission(ring.opacity, direction.z.abs()),
    })
  }

  sheets.sort_by(sheet => sheet.inner_squared)
  for sheet in sheets { edges.extend([sheet.inner_squared, sheet.outer_squared]) }
  edges.dedup()
  Slant { direction, sheets, edges }
}

pub fn Slant.is_clear(self) -> Bool { @sheets.is_empty() }

// Where the ray through `point` meets the plane of the rings, ahead of the point or behind it.
// Given a step from one ray to another, it returns the step in that plane.
pub fn Slant.landing(self, point: Vector) -> Vector {
  flat = point.xy() - @direction.xy() * (point.z / @direction.z)
  vec3(flat.x, flat.y, 0.0)
}

pub fn Slant.crossing(self, through: Vector) -> Crossing? {
  point = @landing(through)
  squared = point.length_squared()
  sheet = try @sheets.get(@sheets.partition_point(other => other.outer_squared <= squared))
  if squared < sheet.inner_squared { return none }
  Crossing { ring: sheet.ring, point, stops: sheet.stops }
}

// The rings' edges that lie between two radii. The radii and the edges are all squared.
pub fn Slant.edges_between(self, near: F64, far: F64) -> [F64] {
  beyond = @edges[@edges.partition_point(edge => edge <= near)..]
  beyond[..beyond.partition_point(edge => edge < far)]
}

// What there may be of the rings in some part of their plane.
pub type Cover = no_ring | one_ring | edges

// What lies between some points in the plane of the rings. `middle` is their center.
pub fn Slant.cover(self, landings: [Vector], middle: Vector) -> Cover {
  (near, far) = sky.distance_range(landings, middle)
  if not @edges_between(near * near, far * far).is_empty() { return :edges }

  if @crossing(middle) is none { :no_ring } else { :one_ring }
}

// Each t between `low` and `high` at which `start + step * t`, in the plane of the rings, is on the
// edge of one. They're in order.
pub fn Slant.cuts(self, start: Vector, step: Vector, low: F64, high: F64) -> List<F64> {
  closest = -start.dot(step) / step.length_squared()
  near = (start + step * min(max(closest, low), high)).length_squared()
  far = max((start + step * low).length_squared(), (start + step * high).length_squared())
  var cuts = List<F64>()
  for edge in @edges_between(near, far) {
    reach = ((edge - (start + step * closest).length_squared()) / step.length_squared()).sqrt()
    for cut in [closest - reach, closest + reach] {
      if low < cut < high { cuts.push(cut) }
    }
  }

  cuts.sort_by(cut => cut)
  cuts
}
