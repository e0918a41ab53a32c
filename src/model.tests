// A plain model to compare the tracer with. It works in space and not in the planet's coordinates,
// and follows single rays. All that it takes from the program is the clouds' waves and streaks, and
// the ringlets.
import colors { Color }
import shading { Rgb }
import vectors { vec3 }
import ./camera { Viewpoint }
import ./clouds { Pattern }
import ./eclipses { Eclipse }
import ./planet { Planet, Ring }
import ./rings { Look }
import ./sky { Vector }
import ./solids { Body }

fn sin(degrees: F64) -> F64 { degrees.to_radians().sin() }
fn cos(degrees: F64) -> F64 { degrees.to_radians().cos() }

// Turns `v` counterclockwise about a unit axis.
fn turned(v: Vector, axis: Vector, degrees: F64) -> Vector {
  v * cos(degrees) + axis.cross(v) * sin(degrees) + axis * (axis.dot(v) * (1.0 - cos(degrees)))
}

pub data Model {
  world: Planet,
  axis: Vector,
  sun: Vector,
  moons: List<Vector>,
  right: Vector,          // in the view
  way: Vector,            // that the viewer looks
  ring_glows: List<F64>,  // the share of full sunlight that each ring sends to the viewer
}

pub fn Model.new(world: Planet, viewpoint: Viewpoint, day: F64) -> Model {
  (x, z) = (vec3(1.0, 0.0, 0.0), vec3(0.0, 0.0, 1.0))
  axis = turned(z, x, -world.tilt)
  moons = world.moons.map(moon => {
    node = turned(x, axis, moon.node)
    pole = turned(axis, node, moon.inclination)
    turned(node, pole, moon.phase + 360.0 * day / moon.period) * moon.orbit
  })

  season = 360.0 * day / world.year
  around = viewpoint.azimuth + if viewpoint.follows_sun { season } else { 0.0 }
  above = viewpoint.elevation
  sun = turned(x, z, season)
  way = -vec3(cos(around) * cos(above), sin(around) * cos(above), sin(above))
  Model {
    world,
    axis,
    sun,
    moons,
    right: vec3(-sin(around), cos(around), 0.0),
    way,
    ring_glows: world.rings.map(ring => 1.3 * scattered(ring, -way.dot(axis), sun.dot(axis))),
  }
}

// A ring's optical depth, which is infinite if it's opaque.
fn depth(ring: Ring) -> F64 { -(1.0 - ring.opacity).ln() }

// The share of a ray that gets so deep. `sine` is that of its angle to the ring.
fn surviving(deep: F64, sine: F64) -> F64 { (-deep / sine.abs()).exp() }

// The program has a formula for each face. This has none: it follows many lines of sight into the
// ring until each ends on a particle, and adds up the sunlight that gets to those.
fn scattered(ring: Ring, view_sine: F64, sun_sine: F64) -> F64 {
  count = 4000
  var total = 0.0
  for line in 0..count {
    from_viewer = -view_sine.abs() * ((F64(line) + 0.5) / F64(count)).ln()
    if from_viewer >= depth(ring) { continue }  // This one goes right through.

    from_sun = if view_sine * sun_sine > 0.0 { from_viewer } else { depth(ring) - from_viewer }
    total += surviving(from_sun, sun_sine)
  }

  total / F64(count)
}

// The least t above 0 at which a·t² + 2b·t + c is 0.
fn first_root(a: F64, b: F64, c: F64) -> F64? {
  if b * b < a * c { return none }
  t = (-b - (b * b - a * c).sqrt()) / a
  if t > 0.0 { t } else { none }
}

// The globe is where this is 1 for `a` and `b` both the point.
fn Model.form(self, a: Vector, b: Vector) -> F64 {
  a.dot(b) + a.dot(@axis) * b.dot(@axis) * ((1.0 - @world.flattening).powi(-2) - 1.0)
}

fn Model.ring_at(self, point: Vector) -> Size? {
  @world.rings.find_where(ring => ring.opacity > 0.0 and ring.inner < point.length() < ring.outer)
}

// Every body that a ray meets, with the nearest first.
fn Model.met(self, from: Vector, way: Vector) -> List<(F64, Body)> {
  var met = List<(F64, Body)>()
  if first_root(@form(way, way), @form(from, way), @form(from, from) - 1.0) is some(t) {
    met.push((t, :globe))
  }

  for index, center in @moons {
    (offset, radius) = (from - center, @world.moons[index].radius)
    t = first_root(1.0, offset.dot(way), offset.dot(offset) - radius * radius) else continue
    met.push((t, :moon(index)))
  }

  t = -from.dot(@axis) / way.dot(@axis)
  if t > 0.0 and @ring_at(from + way * t) is not none { met.push((t, :rings)) }

  met.sorted_by(((distance, _)) => distance)
}

pub fn Model.up(self) -> Vector { @right.cross(@way) }

// A place that's in sight. `unhidden` is the share of its light that any ring in front lets by.
data Place { body: Body, point: Vector, unhidden: F64 }

// What's seen `x` right of and `y` above the middle of the view, with the nearest first.
fn Model.places(self, x: F64, y: F64) -> List<Place> {
  from = @right * x + @up() * y - @way * 10.0
  var places = List<Place>(), unhidden = 1.0
  for (t, body) in @met(from, @way) {
    point = from + @way * t
    places.push(Place { body, point, unhidden })
    if body != :rings { break }

    ring = @world.rings[@ring_at(point) else panic("it met a ring")]
    if ring.opacity == 1.0 { break }
    unhidden = surviving(depth(ring), @way.dot(@axis))
  }

  places
}

// Which way is up on the globe or a moon. A ring has no such way, since either face can be lit.
fn Model.normal(self, place: Place) -> Vector? {
  match place.body {
    :globe => {
      extra = place.point.dot(@axis) * ((1.0 - @world.flattening).powi(-2) - 1.0)
      (place.point + @axis * extra).normalize()
    }
    :moon(index) => (place.point - @moons[index]).normalize()
    :rings => none
  }
}

// The bodies that take a place's sunlight, in the order in which it's put down to them.
fn Model.casters(self, place: Place) -> List<Body> {
  if @normal(place) is some(up) and up.dot(@sun) <= 0.0 { return [] }

  var casters = @met(place.point, @sun).map(((_, body)) => body).filter(body => body != place.body)
  casters.sort_by(body => match body {
    :globe => (0, 0.0)
    :rings => (1, 0.0)
    :moon(index) => (2, -@world.moons[index].radius)
  })

  if casters.find_where(body => body != :rings) is some(solid) { casters.truncate(solid + 1) }
  casters
}

// The shadows that can be seen `x` right of and `y` above the middle of the view.
pub fn Model.shadows(self, x: F64, y: F64) -> Set<Eclipse> {
  var found = Set<Eclipse>()
  for place in @places(x, y) {
    for caster in @casters(place) { found.add(Eclipse { caster, receiver: place.body }) }
  }

  found
}

// How a place looks. It sends the viewer these shares of full sunlight, and of his own faint light.
data Surface { color: Rgb, sunlit: F64, filled: F64 }

fn paint(color: Color) -> Rgb { shading.srgb(color.rgba >> 8) }

// The color that the planet's description gives to a latitude, or just north of it at an edge.
pub fn given_color(world: Planet, latitude: F64) -> Color {
  world.bands.last_where(band => band.from <= latitude < band.to)?.color else world.color
}

// The average of the colors that were given within 1.5° of a place's wavy latitude, with the
// nearest counting most. A pole's color goes on past the pole. `up` is in planet coordinates.
pub fn cloud_color(world: Planet, up: Vector) -> Rgb {
  pattern = Pattern.at(up)
  middle = F64(pattern.latitude)
  var cuts: List<F64> = [middle - 1.5, middle + 1.5]
  for band in world.bands {
    for edge in [band.from, band.to] {
      if (edge - middle).abs() < 1.5 { cuts.push(edge) }
    }
  }

  cuts.sort_by(cut => cut)
  var total = shading.black
  for at in 1..cuts.size {
    // This is the area under a parabola, whose whole area from -1 to 1 is 1.
    (south, north) = ((cuts[at - 1] - middle) / 1.5, (cuts[at] - middle) / 1.5)
    weight = 0.75 * (north - south) - 0.25 * (north.powi(3) - south.powi(3))
    color = given_color(world, cuts[at - 1].clamp(-90.0, 90.0.nextafter(0.0)))
    total += paint(color) * F32(weight)
  }

  total * pattern.brightness
}

fn Model.surface(self, place: Place) -> Surface {
  up = @normal(place) else {
    index = @ring_at(place.point) else panic("it met a ring")
    ring = @world.rings[index]
    return Surface {
      color: Look { color: paint(ring.color), brightness: 0.0 }.color_at(place.point),
      sunlit: @ring_glows[index],
      filled: 1.0 - surviving(depth(ring), @way.dot(@axis)),
    }
  }

  color = if place.body is :moon(index) {
    paint(@world.moons[index].color)
  } else {
    cloud_color(@world, turned(up, vec3(1.0, 0.0, 0.0), @world.tilt))
  }

  Surface { color, sunlit: max(up.dot(@sun), 0.0), filled: (1.0 - up.dot(@way)) / 2.0 }
}

// The share of the sunlight on its way to a point that gets past a body which is in the way.
fn Model.let_through(self, caster: Body, point: Vector) -> F64 {
  if caster != :rings { return 0.0 }

  sine = @sun.dot(@axis)
  index = @ring_at(point + @sun * (-point.dot(@axis) / sine)) else panic("a ring is in the way")
  surviving(depth(@world.rings[index]), sine)
}

// The light that gets to the viewer, and what each shadow keeps from him.
pub data Light { arriving: Rgb = shading.black, withheld: Map<Eclipse, Rgb> = Map() }

// The light from `x` right of and `y` above the middle of the view.
pub fn Model.light(self, x: F64, y: F64) -> Light {
  var light = Light {}
  for place in @places(x, y) {
    Surface { color, sunlit, filled } = @surface(place)
    var sunlight = color * F32(sunlit * place.unhidden)
    for caster in @casters(place) {
      rest = sunlight * F32(@let_through(caster, place.point))
      light.withheld[Eclipse { caster, receiver: place.body }] = sunlight - rest
      sunlight = rest
    }

    fill = shading.rgb(0.012, 0.016, 0.026) * F32(filled * place.unhidden)
    light.arriving += sunlight + color * fill
  }

  light
}

const golden_ratio = 1.618033988749895

// The model's light along rays that are evenly spread over a square about the middle of a pixel.
// It's `span` pixels wide.
pub fn Model.rays_in(
  self,
  field: F64,
  side: Int,
  at: Int,
  count: Size,
  span: F64 = 1.0,
) -> List<Light> {
  pixel_width = 2.0 * field / F64(side)
  List.filled_by(count, ray => {
    across = F64(at % side) + 0.5 + span * ((F64(ray) + 0.5) / F64(count) - 0.5)
    down = F64(at / side) + 0.5 + span * ((0.5 + F64(ray) * golden_ratio).floor_mod(1.0) - 0.5)
    @light(across * pixel_width - field, field - down * pixel_width)
  })
}

// How much larger an eclipse's moon would have to be, for a line of sunlight to pass through the
// caster and then the receiver. It's negative if one does.
pub fn Model.clearance(self, eclipse: Eclipse) -> F64 {
  (index, other, way) = match (eclipse.caster, eclipse.receiver) {
    (caster, :moon(receiver)) => (receiver, caster, @sun)
    (:moon(caster), receiver) => (caster, receiver, -@sun)
    else => panic("it has no moon")
  }

  @distance_to(other, @moons[index], way) - @world.moons[index].radius
}

// How near a ray comes to a body. If it misses, it comes nearest on the body's outline, or where
// it starts.
fn Model.distance_to(self, body: Body, from: Vector, way: Vector) -> F64 {
  match body {
    :moon(index) => ray_distance(from, way, @moons[index]) - @world.moons[index].radius
    :globe => {
      if first_root(@form(way, way), @form(from, way), @form(from, from) - 1.0) is not none {
        return 0.0
      }

      // The outline is a ball's, flattened.
      pole = (
        way + @axis * (way.dot(@axis) * (1.0 / (1.0 - @world.flattening) - 1.0))
      ).normalize_or_zero()
      first = pole.unit_perpendicular() else panic("the pole is a direction")
      least_around(degrees => {
        point = turned(first, pole, degrees)
        ray_distance(from, way, point - @axis * (point.dot(@axis) * @world.flattening))
      })
    }
    :rings => {
      edges = @world.rings.flat_map(ring => [ring.inner, ring.outer]).sorted_by(edge => edge)
      (inner, outer) = (edges[0], edges[edges.size - 1])
      t = -from.dot(@axis) / way.dot(@axis)
      if t > 0.0 and inner < (from + way * t).length() < outer { return 0.0 }

      is_over_them = inner < from.cross(@axis).length() < outer
      var least = if is_over_them { from.dot(@axis).abs() } else { F64.infinity() }
      for edge in [inner, outer] {
        least = min(
          least,
          least_around(
            degrees => ray_distance(from, way, turned(vec3(edge, 0.0, 0.0), @axis, degrees))
          ),
        )
      }

      least
    }
  }
}

fn ray_distance(from: Vector, way: Vector, point: Vector) -> F64 {
  offset = point - from
  if offset.dot(way) > 0.0 { offset.cross(way).length() } else { offset.length() }
}

// The least value of a function of an angle. It tries every other degree, and narrows each dip
// down.
fn least_around(value: fn(F64) -> F64) -> F64 {
  values = List.filled_by(180, at => value(2.0 * F64(at)))
  var least = F64.infinity()
  for at in 0..180 {
    if values[at] > min(values[(at + 1) % 180], values[(at + 179) % 180]) { continue }

    var low = 2.0 * F64(at - 1), high = 2.0 * F64(at + 1)
    for _ in 0..70 {
      third = (high - low) / 3.0
      if value(low + third) < value(high - third) { high -= third } else { low += third }
    }

    least = min(least, value(low))
  }

  least
}
