// Says whether some line of sunlight passes through one body and then another, and how soon that
// could change.
//
// One of the two is a moon, which is a ball. So there's such a line just when the other body comes
// within the moon's radius of a ray from its center. That ray leads away from the Sun if the moon
// casts the shadow, and toward the Sun if the moon receives it.
import math { tau }
import vectors { vec3 }
import ./eclipses { Eclipse }
import ./planet { Moon, Planet }
import ./sky { Day, Vector }

// Whether there's an eclipse on a day. That stays so for at least `steady_days` more.
pub data Outlook { is_eclipsed: Bool, steady_days: F64 }

pub fn outlook(world: Planet, eclipse: Eclipse, day: Day) -> Outlook {
  toward_sun = sky.toward_sun(world, day)
  (index, other, way) = match (eclipse.caster, eclipse.receiver) {
    (:moon(caster), receiver) => (caster, receiver, -toward_sun)
    (caster, :moon(receiver)) => (receiver, caster, toward_sun)
    else => panic("only a moon's eclipses are timed")
  }

  moon = world.moons[index]
  ray = Ray { moon, start: sky.moon_position(moon, day), way, turning: tau / world.year }
  match other {
    :globe => ray.to_globe(1.0 - world.flattening)
    :rings => ray.to_rings(world)
    :moon(second) => ray.to_moon(world.moons[second], day)
  }
}

// `way` is a unit direction, and turns with the Sun by `turning` radians a day.
type Ray { moon: read Moon, start: Vector, way: Vector, turning: F64 }

fn orbital_speed(moon: Moon) -> F64 { moon.orbit * tau / moon.period }

// The fastest that the ray can move past anything that's within `radius` of the planet's center.
fn Ray.top_speed(self, radius: F64) -> F64 {
  orbital_speed(@moon) + (@moon.orbit + radius) * @turning
}

// How near the ray comes to something, and how far `along` itself that is.
data Approach { distance: F64, along: F64 }

fn Approach.or_nearer(self, other: Approach) -> Approach {
  if other.distance < @distance { other } else { self }
}

fn Ray.approach(self, point: Vector) -> Approach {
  along = max((point - @start).dot(@way), 0.0)
  Approach { distance: (point - @start - @way * along).length(), along }
}

// The outlook for a body whose distance from the ray changes no faster than `speed`.
fn Ray.outlook_at(self, distance: F64, speed: F64) -> Outlook {
  Outlook {
    is_eclipsed: distance < @moon.radius,
    steady_days: (distance - @moon.radius).abs() / speed,
  }
}

fn Ray.to_moon(self, other: Moon, day: Day) -> Outlook {
  distance = @approach(sky.moon_position(other, day)).distance - other.radius
  @outlook_at(distance, @top_speed(other.orbit) + orbital_speed(other))
}

// A unit direction that's square to the ray and to the planet's axis.
fn Ray.sideways(self) -> Vector {
  vec3(@way.y, -@way.x, 0.0).normalize() else vec3(1.0, 0.0, 0.0)
}

// Seen along the ray, the globe is an ellipse. Distances inside that count as negative.
fn Ray.to_globe(self, polar_radius: F64) -> Outlook {
  sideways = @sideways()
  place = vectors.vec2(@start.dot(sideways), @start.dot(sideways.cross(@way)).abs())
  height = @way.z.hypot(polar_radius * @way.xy().length())
  (across, up) = nearest_on_arch(1.0, height, place.x, place.y)
  to_limb = (place - vectors.vec2(across, height * up)).length()
  is_inside = place.x.hypot(place.y / height) < 1.0
  in_line = @outlook_at(if is_inside { -to_limb } else { to_limb }, @top_speed(1.0))

  // A moon has to get out of line with the globe before it can get to the other side of it.
  Outlook { ..in_line, is_eclipsed: in_line.is_eclipsed and @start.dot(@way) < 0.0 }
}

// The rings count as one sheet. A ray that doesn't go through that comes nearest to it at one of
// its edges, or else at the ray's own start.
fn Ray.to_rings(self, world: Planet) -> Outlook {
  // With no tilt, the Sun is in their plane all year, where no light can meet them.
  if sky.is_edge_on(sky.from_space(vec3(0.0, 1.0, 0.0), world.tilt)) {
    return Outlook { is_eclipsed: false, steady_days: F64.infinity() }
  }

  inner = world.rings.min_by(ring => ring.inner)?.inner else panic("the planet has rings")
  outer = world.rings.max_by(ring => ring.outer)?.outer else panic("the planet has rings")
  edge = @approach_circle(inner).or_nearer(@approach_circle(outer))
  from_axis = @start.xy().length()
  from_start = @start.z.hypot(from_axis - from_axis.clamp(inner, outer))
  landing = @start - @way * (@start.z / @way.z)
  goes_through = @start.z * @way.z < 0.0 and inner < landing.length() < outer
  (distance, speed) = (min(edge.distance, from_start), @top_speed(outer))
  if not goes_through and distance >= @moon.radius { return @outlook_at(distance, speed) }

  // The sheet is the same all the way round, so it may as well turn with the moon, which then
  // moves only because its orbit is inclined. This lets a small moon in the rings take long steps.
  lean = min(@moon.inclination, 180.0 - @moon.inclination).to_radians()
  drift = lean * orbital_speed(@moon)
  past_edge = min(drift + edge.along * (tau / @moon.period + @turning), speed)

  // The eclipse lasts as long as any reason for it does.
  on_edge = (@moon.radius - edge.distance) / past_edge
  in_sheet = (@moon.radius - from_start) / drift
  through = if goes_through { min(edge.distance / speed, from_start / drift) } else { 0.0 }
  Outlook {
    is_eclipsed: true,
    steady_days: on_edge.max_ignoring_nan(in_sheet).max_ignoring_nan(through),
  }
}

// Seen along the ray, a circle in the plane of the rings is an ellipse. Either half of that may be
// behind the ray's start, so this tries both, and the point that's nearest to the start.
fn Ray.approach_circle(self, radius: F64) -> Approach {
  sideways = @sideways()
  (upward, forward) = (sideways.cross(@way), vec3(-sideways.y, sideways.x, 0.0))
  outward = vec3(@start.x, @start.y, 0.0).normalize() else sideways
  var nearest = @approach(outward * radius)
  for top in [forward * radius, -forward * radius] {
    (across, up) =
      nearest_on_arch(radius, top.dot(upward), @start.dot(sideways), @start.dot(upward))
    nearest = nearest.or_nearer(@approach(sideways * (radius * across) + top * up))
  }

  nearest
}

// An arch is the half of an ellipse whose points are `(width * across, height * up)`, where
// `(across, up)` is a unit direction and `up` isn't negative. `height` may be, but is no
// larger than `width`.
//
// This goes down from its top for as long as that leads nearer to `(x, y)`, and returns the
// direction where it stops.
fn nearest_on_arch(width: F64, height: F64, x: F64, y: F64) -> (F64, F64) {
  // `ratio` is across / up. The distance is least where `pull` first falls to 0. That's a convex
  // function of the ratio, so Newton's method never overshoots.
  focus_squared = width * width - height * height
  var ratio = 0.0
  while ratio < 1.0 / F64.epsilon() {
    up = 1.0 / (1.0 + ratio * ratio).sqrt()
    pull = width * x.abs() - (focus_squared * up + height * y) * ratio
    easing = focus_squared * up * up * up + height * y
    if easing <= 0.0 { break }

    next = ratio + pull / easing
    if next <= ratio { return ((ratio * up).copysign(x), up) }

    ratio = next
  }

  (1.0.copysign(x), 0.0)
}
