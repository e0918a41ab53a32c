// Says whether some line of sunlight passes through one body and then another, and how soon that
// could change.
//
// One of the two is a moon, which is a ball. So there's such a line just when the other body comes
// within the moon's radius of a ray from its center. That ray leads away from the Sun if the moon
// casts the shadow, and toward the Sun if the moon receives it.
import math { tau }
import vectors { vec3 }
import ./eclipses { Eclipse }
import ./planet { Moon, Planet }
import ./sky { Day, Vector }

// Whether there's an eclipse on a day. That stays so for at least `steady_days` more.
pub data Outlook { is_eclipsed: Bool, steady_days: F64 }

pub fn outlook(world: Planet, eclipse: Eclipse, day: Day) -> Outlook {
  toward_sun = sky.toward_sun(world, day)
  (index, other, way) = match (eclipse.caster, eclipse.receiver) {
    (:moon(caster), receiver) => (caster, receiver, -toward_sun)
    (caster, :moon(receiver)) => (receiver, caster, toward_sun)
    else => panic("only a moon's eclipses are timed")
  }

  moon = world.moons[index]
  ray = Ray { moon, start: sky.moon_position(moon, day), way, turning: tau / world.year }
  match other {
    :globe => ray.to_globe(1.0 - world.flattening)
    :rings => panic("the rings aren't timed")
    :moon(second) => ray.to_moon(world.moons[second], day)
  }
}

// `way` is a unit direction, and turns with the Sun by `turning` radians a day.
type Ray { moon: read Moon, start: Vector, way: Vector, turning: F64 }

fn orbital_speed(moon: Moon) -> F64 { moon.orbit * tau / moon.period }

// The fastest that the ray can move past anything that's within `radius` of the planet's center.
fn Ray.top_speed(self, radius: F64) -> F64 {
  orbital_speed(@moon) + (@moon.orbit + radius) * @turning
}

// How near the ray comes to something, and how far `along` itself that is.
data Approach { distance: F64, along: F64 }

fn Ray.approach(self, point: Vector) -> Approach {
  along = max((point - @start).dot(@way), 0.0)
  Approach { distance: (point - @start - @way * along).length(), along }
}

// The outlook for a body whose distance from the ray changes no faster than `speed`.
fn Ray.outlook_at(self, distance: F64, speed: F64) -> Outlook {
  Outlook {
    is_eclipsed: distance < @moon.radius,
    steady_days: (distance - @moon.radius).abs() / speed,
  }
}

fn Ray.to_moon(self, other: Moon, day: Day) -> Outlook {
  distance = @approach(sky.moon_position(other, day)).distance - other.radius
  @outlook_at(distance, @top_speed(other.orbit) + orbital_speed(other))
}

// A unit direction that's square to the ray and to the planet's axis.
fn Ray.sideways(self) -> Vector {
  vec3(@way.y, -@way.x, 0.0).normalize() else vec3(1.0, 0.0, 0.0)
}

// Seen along the ray, the globe is an ellipse. Distances inside that count as negative.
fn Ray.to_globe(self, polar_radius: F64) -> Outlook {
  sideways = @sideways()
  place = vectors.vec2(@start.dot(sideways), @start.dot(sideways.cross(@way)).abs())
  height = @way.z.hypot(polar_radius * @way.xy().length())
  (across, up) = nearest_on_arch(1.0, height, place.x, place.y)
  to_limb = (place - vectors.vec2(across, height * up)).length()
  is_inside = place.x.hypot(place.y / height) < 1.0
  in_line = @outlook_at(if is_inside { -to_limb } else { to_limb }, @top_speed(1.0))

  // A moon has to get out of line with the globe before it can get to the other side of it.
  Outlook { ..in_line, is_eclipsed: in_line.is_eclipsed and @start.dot(@way) < 0.0 }
}

// An arch is the half of an ellipse whose points are `(width * across, height * up)`, where
// `(across, up)` is a unit direction and `up` isn't negative. It's no higher than `width`.
//
// This goes down from its top for as long as that leads nearer to `(x, y)`, and returns the
// direction where it stops.
fn nearest_on_arch(width: F64, height: F64, x: F64, y: F64) -> (F64, F64) {
  // `ratio` is across / up. The distance is least where `pull` first falls to 0. That's a convex
  // function of the ratio, so Newton's method never overshoots.
  focus_squared = width * width - height * height
  var ratio = 0.0
  while ratio < 1.0 / F64.epsilon() {
    up = 1.0 / (1.0 + ratio * ratio).sqrt()
    pull = width * x.abs() - (focus_squared * up + height * y) * ratio
    easing = focus_squared * up * up * up + height * y
    if easing <= 0.0 { break }

    next = ratio + pull / easing
    if next <= ratio { return ((ratio * up).copysign(x), up) }

    ratio = next
  }

  (1.0.copysign(x), 0.0)
}
