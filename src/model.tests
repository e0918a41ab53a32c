// A plain model to compare the tracer with. It works in space and not in the planet's coordinates,
// follows single rays, and calls nothing of the program's.
import random
import vectors { vec3 }
import ./camera { Viewpoint }
import ./eclipses { Eclipse }
import ./planet { Moon, Planet, Ring }
import ./sky { Vector }
import ./solids { Body }

fn sin(degrees: F64) -> F64 { degrees.to_radians().sin() }
fn cos(degrees: F64) -> F64 { degrees.to_radians().cos() }

// Turns `v` counterclockwise about a unit axis.
fn turned(v: Vector, axis: Vector, degrees: F64) -> Vector {
  v * cos(degrees) + axis.cross(v) * sin(degrees) + axis * (axis.dot(v) * (1.0 - cos(degrees)))
}

pub data Model {
  world: Planet,
  axis: Vector,
  sun: Vector,
  moons: List<Vector>,
  right: Vector,  // in the view
  way: Vector,    // that the viewer looks
}

pub fn Model.new(world: Planet, viewpoint: Viewpoint, day: F64) -> Model {
  (x, z) = (vec3(1.0, 0.0, 0.0), vec3(0.0, 0.0, 1.0))
  axis = turned(z, x, -world.tilt)
  moons = world.moons.map(moon => {
    node = turned(x, axis, moon.node)
    pole = turned(axis, node, moon.inclination)
    turned(node, pole, moon.phase + 360.0 * day / moon.period) * moon.orbit
  })

  season = 360.0 * day / world.year
  around = viewpoint.azimuth + if viewpoint.follows_sun { season } else { 0.0 }
  above = viewpoint.elevation
  Model {
    world,
    axis,
    sun: turned(x, z, season),
    moons,
    right: vec3(-sin(around), cos(around), 0.0),
    way: -vec3(cos(around) * cos(above), sin(around) * cos(above), sin(above)),
  }
}

// The least t above 0 at which a·t² + 2b·t + c is 0.
fn first_root(a: F64, b: F64, c: F64) -> F64? {
  if b * b < a * c { return none }
  t = (-b - (b * b - a * c).sqrt()) / a
  if t > 0.0 { t } else { none }
}

// The globe is where this is 1 for `a` and `b` both the point.
fn Model.form(self, a: Vector, b: Vector) -> F64 {
  a.dot(b) + a.dot(@axis) * b.dot(@axis) * ((1.0 - @world.flattening).powi(-2) - 1.0)
}

fn Model.ring_at(self, point: Vector) -> Ring? {
  @world.rings.first_where(ring => ring.inner < point.length() < ring.outer)
}

// Every body that a ray meets, with the nearest first.
fn Model.met(self, from: Vector, way: Vector) -> List<(F64, Body)> {
  var met = List<(F64, Body)>()
  if first_root(@form(way, way), @form(from, way), @form(from, from) - 1.0) is some(t) {
    met.push((t, :globe))
  }

  for index, center in @moons {
    (offset, radius) = (from - center, @world.moons[index].radius)
    t = first_root(1.0, offset.dot(way), offset.dot(offset) - radius * radius) else continue
    met.push((t, :moon(index)))
  }

  t = -from.dot(@axis) / way.dot(@axis)
  if t > 0.0 and @ring_at(from + way * t) is not none { met.push((t, :rings)) }

  met.sorted_by(((distance, _)) => distance)
}

// The shadows that can be seen `x` right of and `y` above the middle of the view. Moons are listed
// from the largest.
pub fn Model.shadows(self, x: F64, y: F64) -> Set<Eclipse> {
  from = @right * x + @right.cross(@way) * y - @way * 10.0
  var found = Set<Eclipse>()
  for (t, receiver) in @met(from, @way) {
    point = from + @way * t
    is_day = match receiver {
      :globe => @form(point, @sun) > 0.0
      :moon(index) => (point - @moons[index]).dot(@sun) > 0.0
      :rings => true
    }

    casters = @met(point, @sun).map(((_, body)) => body).filter(body => is_day and body != receiver)
    for caster in [Body.globe, Body.rings, Body.moon(0), Body.moon(1)] {
      if casters.has(caster) {
        found.add(Eclipse { caster, receiver })
        if caster != :rings { break }
      }
    }

    if receiver != :rings or @ring_at(point)?.opacity == some(1.0) { break }
  }

  found
}

// It has two moons that are clear of any rings from 2.2 to 2.5, or beyond 3.4.
pub fn random_planet(edit rng: random.Rng, rings: List<Ring>) -> Planet {
  moons = [(0.5, 1.55), (0.35, 2.9)].map(((radius, orbit)) => Moon {
    name: "{orbit}",
    radius,
    orbit: orbit + 0.1 * rng.float(),
    period: 1.0 + rng.float(),
    phase: 360.0 * rng.float(),
    inclination: 180.0 * rng.float(),
    node: 360.0 * rng.float(),
  })

  Planet {
    name: "P",
    tilt: 180.0 * rng.float(),
    year: 100.0,
    flattening: 0.5 * rng.float(),
    rings,
    moons,
  }
}
