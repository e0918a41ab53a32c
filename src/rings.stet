// The rings: flat sheets of particles in the plane of the equator, with no thickness.
import shading { Rgb }
import vectors { vec2, vec3 }
import ./clouds
import ./planet { Opacity, Ring }
import ./sky { Vector }

// What the viewer sees of the rings.
pub type Face = lit | unlit | edge_on | edge_to_sun

pub fn face(toward_viewer: Vector, toward_sun: Vector) -> Face {
  if sky.is_edge_on(toward_viewer) { return :edge_on }
  if sky.is_edge_on(toward_sun) { return :edge_to_sun }
  if (toward_viewer.z > 0.0) == (toward_sun.z > 0.0) { :lit } else { :unlit }
}

// The share of light that gets through a ring. `sine` is that of the light's angle to the ring, and
// the lower it is, the more particles the light has to pass.
fn transmission(opacity: Opacity, sine: F64) -> F64 { (1.0 - opacity).pow(1.0 / sine) }

// How bright a white ring looks, counting light that one particle scatters. The lit face reflects,
// so it's brighter the denser it is. The unlit face only glows with what gets through, so it's dark
// both where it's empty and where it's dense.
fn brightness(opacity: Opacity, toward_viewer: Vector, toward_sun: Vector) -> F64 {
  (view, sun) = (toward_viewer.z.abs(), toward_sun.z.abs())
  match face(toward_viewer, toward_sun) {
    :edge_on | :edge_to_sun => 0.0
    :lit => sun / (view + sun) * (1.0 - transmission(opacity, view) * transmission(opacity, sun))
    :unlit => {
      through = transmission(opacity, view)
      if (view - sun).abs() > 1e-6 * view {
        sun / (view - sun) * (through - transmission(opacity, sun))
      } else if through > 0.0 {
        -through * through.ln()  // The limit of the line above, which would divide 0 by 0.
      } else {
        0.0
      }
    }
  }
}

// Ice throws light back better than clouds do.
const ring_gain = 1.3

// How one ring looks on one day.
pub data Look { color: Rgb, brightness: F32 }

pub fn Look.new(ring: Ring, toward_viewer: Vector, toward_sun: Vector) -> Look {
  Look {
    color: clouds.reflectance(ring.color),
    brightness: F32(ring_gain * brightness(ring.opacity, toward_viewer, toward_sun)),
  }
}

// Fine ringlets vary the color, but never the opacity.
pub fn Look.color_at(self, point: Vector) -> Rgb {
  radius = F32(point.length())
  @color * (
    0.7 + 0.18 * shading.noise(shading.vec2(radius * 22.0, 0.5))
      + 0.12 * shading.noise(shading.vec2(radius * 70.0, 7.5))
  )
}

// The part of a beam that meets one ring.
pub data Crossing {
  ring: Size,
  point: Vector,
  share: F64,  // of the beam
  stops: F64,  // the share of the light in that part that the ring stops
}

// A crossing is split until its parts are this many beam widths long, or there are this many.
const part_length = 4.0
const max_parts = 32

data Sheet { inner_squared: F64, outer_squared: F64, stops: F64 }

// The rings as they're met from one direction, which isn't edge-on.
pub type Slant {
  along: Vector,   // the direction, flattened into the plane of the rings
  across: Vector,  // square to that, in the same plane
  run: F64,        // how far the direction goes along the plane as it rises by 1
  sine: F64,
  sheets: List<Sheet>,
}

// Returns none for rings that are edge-on, which no light can meet.
pub fn Slant.of(rings: [Ring], direction: Vector) -> Slant? {
  claim (result is none) == sky.is_edge_on(direction)

  if sky.is_edge_on(direction) { return none }

  // From straight above, any heading will do.
  heading = direction.xy().normalize() else vec2(1.0, 0.0)
  sine = direction.z.abs()
  Slant {
    along: vec3(heading.x, heading.y, 0.0),
    across: vec3(-heading.y, heading.x, 0.0),
    run: direction.xy().length() / direction.z,
    sine,
    sheets: rings.map(ring => Sheet {
      inner_squared: ring.inner * ring.inner,
      outer_squared: ring.outer * ring.outer,
      stops: 1.0 - transmission(ring.opacity, sine),
    }),
  }
}

// Finds where a beam through `point` meets the rings, both ahead of the point and behind it.
//
// A ray with no width would hit nearly closed rings at some pixels and miss them at the next, and
// leave a dotted line. A beam lands on a strip of the plane, which grows longer as the rings close,
// and each ring gets exactly its share of that strip. So closing rings fade evenly to nothing.
pub fn Slant.each_crossing(self, point: Vector, width: F64, visit: fn(Crossing)) {
  sideways = point.dot(@across)
  middle = point.dot(@along) - point.z * @run
  length = width / @sine
  (start, end) = (middle - length / 2.0, middle + length / 2.0)
  nearest = sideways * sideways + max(middle.abs() - length / 2.0, 0.0).powi(2)
  farthest = sideways * sideways + (middle.abs() + length / 2.0).powi(2)

  for ring, sheet in @sheets {
    if sheet.outer_squared <= nearest or farthest <= sheet.inner_squared { continue }

    outer = (sheet.outer_squared - sideways * sideways).sqrt()
    inner = max(sheet.inner_squared - sideways * sideways, 0.0).sqrt()
    for (low, high) in [(-outer, -inner), (inner, outer)] {
      (from, to) = (max(low, start), min(high, end))
      if from >= to { continue }

      // A shadow may end partway along a long strip, so one point can't speak for all of it.
      parts = ((to - from) / (part_length * width)).ceil().to_int_clamped(1, max_parts)
      step = (to - from) / F64(parts)
      for part in 0..parts {
        visit(Crossing {
          ring,
          point: @across * sideways + @along * (from + step * (F64(part) + 0.5)),
          share: step / length,
          stops: sheet.stops,
        })
      }
    }
  }
}
