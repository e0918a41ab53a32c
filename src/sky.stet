// Where everything is on a given day.
//
// Two sets of coordinates are used, both centered on the planet. In *space*, z is square to the
// planet's orbit, and x points at the Sun on day 0. In *planet* coordinates, x is the same, and z
// is the planet's axis, so the rings lie in z = 0. Everything is traced in planet coordinates.
import math { tau }
import vectors { vec3 }
import ./planet { Moon, Planet, Tilt }

pub type Vector = vectors.Vec3<F64>
pub type Day = F64 where it >= 0.0 and it.is_finite(), "must be 0 or more"

// The planet's axis, in planet coordinates.
pub const north = vec3(0.0, 0.0, 1.0)

// Turns a direction in space into planet coordinates. It takes no day, which is what keeps the axis
// pointing the same way all year.
pub fn from_space(direction: Vector, tilt: Tilt) -> Vector {
  (sine, cosine) = (tilt.to_radians().sin(), tilt.to_radians().cos())
  vec3(
    direction.x,
    direction.y * cosine - direction.z * sine,
    direction.y * sine + direction.z * cosine,
  )
}

// How much of its current lap something has done, from 0 to 1.
pub fn lap_fraction(day: Day, period: F64) -> F64 { day.floor_mod(period) / period }

// The direction of the Sun, which is far enough away to be the same for every body.
pub fn toward_sun(world: Planet, day: Day) -> Vector {
  angle = tau * lap_fraction(day, world.year)
  from_space(vec3(angle.cos(), angle.sin(), 0.0), world.tilt)
}

pub fn moon_position(moon: Moon, day: Day) -> Vector {
  (node, inclination) = (moon.node.to_radians(), moon.inclination.to_radians())
  at_node = vec3(node.cos(), node.sin(), 0.0)
  at_top = vec3(-node.sin() * inclination.cos(), node.cos() * inclination.cos(), inclination.sin())
  angle = moon.phase.to_radians() + tau * lap_fraction(day, moon.period)
  (at_node * angle.cos() + at_top * angle.sin()) * moon.orbit
}

// The places in the list of two moons that overlap on a day, if any do.
pub fn overlapping_moons(moons: [Moon], day: Day) -> (Size, Size)? {
  centers = moons.map(moon => moon_position(moon, day))
  for later in 0..moons.size {
    for earlier in 0..later {
      apart = (centers[later] - centers[earlier]).length()
      if apart < moons[earlier].radius + moons[later].radius { return (earlier, later) }
    }
  }

  none
}

// Whether a unit direction lies in the plane of the equator and the rings. The allowance is for
// rounding: the sine of 180° isn't quite 0.
pub fn is_edge_on(direction: Vector) -> Bool { direction.z.abs() < 1e-12 }

// Whether two unit directions are the same, with that allowance.
pub fn is_same_way(one: Vector, other: Vector) -> Bool { (one - other).length() < 1e-12 }

// All that's between these points is within this range of distances from the origin. The range is
// tightest if `middle` is in the direction of their center.
pub fn distance_range(points: [Vector], middle: Vector) -> (F64, F64) {
  outward = middle.normalize_or_zero()
  var near = F64.infinity(), far = 0.0
  for point in points {
    near = min(near, max(point.dot(outward), 0.0))
    far = max(far, point.length())
  }

  (near, far)
}
