// Compares the tracer with a plain model. The model works in space and not in the planet's
// coordinates, follows single rays, and calls nothing of the program's.
import random
import vectors { vec3 }
import ./planet { Moon, Ring }

fn sin(degrees: F64) -> F64 { degrees.to_radians().sin() }
fn cos(degrees: F64) -> F64 { degrees.to_radians().cos() }

// Turns `v` counterclockwise about a unit axis.
fn turned(v: Vector, axis: Vector, degrees: F64) -> Vector {
  v * cos(degrees) + axis.cross(v) * sin(degrees) + axis * (axis.dot(v) * (1.0 - cos(degrees)))
}

data Model { world: Planet, axis: Vector, sun: Vector, moons: List<Vector> }

fn Model.new(world: Planet, day: F64) -> Model {
  (x, z) = (vec3(1.0, 0.0, 0.0), vec3(0.0, 0.0, 1.0))
  axis = turned(z, x, -world.tilt)
  moons = world.moons.map(moon => {
    node = turned(x, axis, moon.node)
    pole = turned(axis, node, moon.inclination)
    turned(node, pole, moon.phase + 360.0 * day / moon.period) * moon.orbit
  })

  Model { world, axis, sun: turned(x, z, 360.0 * day / world.year), moons }
}

// The least t above 0 at which a·t² + 2b·t + c is 0.
fn first_root(a: F64, b: F64, c: F64) -> F64? {
  if b * b < a * c { return none }
  t = (-b - (b * b - a * c).sqrt()) / a
  if t > 0.0 { t } else { none }
}

// The globe is where this is 1 for `a` and `b` both the point.
fn Model.form(self, a: Vector, b: Vector) -> F64 {
  a.dot(b) + a.dot(@axis) * b.dot(@axis) * ((1.0 - @world.flattening).powi(-2) - 1.0)
}

// Every body that a ray meets, with the nearest first.
fn Model.met(self, from: Vector, way: Vector) -> List<(F64, Body)> {
  var met = List<(F64, Body)>()
  if first_root(@form(way, way), @form(from, way), @form(from, from) - 1.0) is some(t) {
    met.push((t, :globe))
  }

  for index, center in @moons {
    (offset, radius) = (from - center, @world.moons[index].radius)
    t = first_root(1.0, offset.dot(way), offset.dot(offset) - radius * radius) else continue
    met.push((t, :moon(index)))
  }

  t = -from.dot(@axis) / way.dot(@axis)
  radius = (from + way * t).length()
  if t > 0.0 and @world.rings.any(ring => ring.inner < radius < ring.outer) {
    met.push((t, :rings))
  }

  met.sorted_by(((distance, _)) => distance)
}

// The shadows that lie along a line of sight. Moons are listed from the largest.
fn Model.shadows(self, from: Vector, way: Vector) -> Set<Eclipse> {
  var found = Set<Eclipse>()
  for (t, receiver) in @met(from, way) {
    point = from + way * t
    is_day = match receiver {
      :globe => @form(point, @sun) > 0.0
      :moon(index) => (point - @moons[index]).dot(@sun) > 0.0
      :rings => true
    }

    casters = @met(point, @sun).map(((_, body)) => body).filter(body => is_day and body != receiver)
    for caster in [Body.globe, Body.rings, Body.moon(0), Body.moon(1)] {
      if casters.has(caster) {
        found.add(Eclipse { caster, receiver })
        if caster != :rings { break }
      }
    }

    if receiver != :rings { break }
  }

  found
}

fn random_planet(edit rng: random.Rng) -> Planet {
  moons = [(0.5, 1.55), (0.35, 2.9)].map(((radius, orbit)) => Moon {
    name: "{orbit}",
    radius,
    orbit: orbit + 0.1 * rng.float(),
    period: 1.0 + rng.float(),
    phase: 360.0 * rng.float(),
    inclination: 180.0 * rng.float(),
    node: 360.0 * rng.float(),
  })

  rings = [
    Ring { inner: 2.2, outer: 2.5, opacity: 0.05 },
    Ring { inner: 3.4, outer: 3.8, opacity: 0.03 },
  ]
  Planet {
    name: "P",
    tilt: 180.0 * rng.float(),
    year: 100.0,
    flattening: 0.5 * rng.float(),
    rings,
    moons,
  }
}

test "every shadow is where the model puts it" {
  var rng = random.new(1), kinds = Set<Eclipse>()
  for _ in 0..400 {
    world = random_planet(edit rng)
    (day, azimuth, elevation) =
      (200.0 * rng.float(), 360.0 * rng.float(), 180.0 * rng.float() - 90.0)
    follows_sun = rng.below(2) == 0
    view = Scene(world, Viewpoint { azimuth, elevation, follows_sun, field: 4.0 }, day)
    model = Model(world, day)
    around = azimuth + if follows_sun { 3.6 * day } else { 0.0 }
    way = -vec3(cos(around) * cos(elevation), sin(around) * cos(elevation), sin(elevation))
    right = vec3(-sin(around), cos(around), 0.0)
    for _ in 0..1000 {
      (x, y) = (8.0 * rng.float() - 4.0, 8.0 * rng.float() - 4.0)
      var exposure = Exposure()
      view.trace(x, y, 1e-7, edit exposure)
      expected = model.shadows(right * x + right.cross(way) * y - way * 10.0, way)
      expect Set.of(exposure.losses.map(loss => loss.eclipse)) == expected
      kinds.add_all(expected)
    }
  }

  expect kinds.size == 12  // Each of the four bodies has shaded each of the others.
}
