// Traces the light that reaches the viewer on one day, along rays that have no width.
import shading { Rgb }
import ./camera { Camera, Field, Viewpoint }
import ./clouds { Clouds }
import ./eclipses { Eclipse, Exposure }
import ./planet { Planet }
import ./rings { Crossing, Look, Slant }
import ./sky { Day, Vector }
import ./solids { Body, Solid }

// A faint light from the viewer, so that the night side stands out from the sky. It casts no
// shadows.
const fill_light = shading.rgb(0.012, 0.016, 0.026)

pub type Scene {
  pub readonly camera: Camera,
  pub readonly field: Field,
  pub readonly toward_sun: Vector,
  is_from_sun: Bool,  // whether the Sun is straight behind the viewer
  pub readonly solids: List<Solid>,
  pub readonly casters: List<Solid>,  // those whose shadows are traced
  clouds: Clouds,
  moon_colors: List<Rgb>,
  ring_looks: List<Look>,
  pub readonly rings_from_viewer: Slant?,
  pub readonly rings_from_sun: Slant?,
}
  claim (@rings_from_viewer is none) == sky.is_edge_on(@camera.toward_viewer)

pub fn Scene.new(world: Planet, viewpoint: Viewpoint, day: Day) -> Scene {
  eye = Camera(world, viewpoint, day)
  toward_sun = sky.toward_sun(world, day)
  bodies = solids.on_day(world, day)
  Scene {
    camera: eye,
    field: viewpoint.field,
    toward_sun,
    is_from_sun: sky.is_same_way(eye.toward_viewer, toward_sun),
    solids: bodies,
    casters: bodies,
    clouds: Clouds(world),
    moon_colors: world.moons.map(moon => planet.reflectance(moon.color)),
    ring_looks: world.rings.map(ring => Look(ring, eye.toward_viewer, toward_sun)),
    rings_from_viewer: Slant.of(world.rings, eye.toward_viewer),
    rings_from_sun: Slant.of(world.rings, toward_sun),
  }
}

// The bodies are still there to be seen.
pub fn Scene.without_shadows_of(self, bodies: [Body]) -> Scene {
  Scene {
    ..self,
    casters: @casters.filter(solid => not bodies.has(solid.body)),
    rings_from_sun: if bodies.has(:rings) { none } else { @rings_from_sun },
  }
}

// A scene is in the planet's own coordinates. So if a viewer who is fixed in space has the same
// camera on any two days, then the axis and the rings haven't turned.
pub proof fn axis_stays_put(world: Planet, viewpoint: Viewpoint, one_day: Day, another_day: Day) {
  require not viewpoint.follows_sun

  claim identical(
    Scene(world, viewpoint, one_day).camera,
    Scene(world, viewpoint, another_day).camera,
  )

  claim have_same_planet(Scene(world, viewpoint, one_day), Scene(world, viewpoint, another_day))
}

// All else that shows the axis: the scale, the globe's shape, its bands, and the rings as the
// viewer meets them.
spec fn have_same_planet(one: Scene, another: Scene) -> Bool {
  identical(one.field, another.field)
    and identical(one.clouds, another.clouds)
    and identical(one.rings_from_viewer, another.rings_from_viewer)
    and every solid in one.solids {
      every other in another.solids {
        if solid.body == :globe and other.body == :globe { identical(solid, other) }
      }
    }
}

// Where a line of sight ends on a solid body. `depth` is toward the viewer from the planet's
// center.
pub data Hit { solid: Solid, depth: F64 }

// A line of sight. `start` is as far from the viewer as the planet's center is.
pub type Ray { pub readonly start: Vector, pub readonly hit: Hit? }

pub fn Scene.ray(self, start: Vector) -> Ray { Ray { start, hit: @nearest_hit(start) } }

// Gathers the light along a ray, and counts it `weight` times.
//
// What's in sight and what's in shadow are both decided on this one line. If either were taken from
// beside it, a shadow could show through the body that hides it. But a ray may stand for a stretch
// that's partly in the rings' shadow. Then `ring_shade` is the share of that stretch's sunlight
// which other rays have seen the rings stop.
pub fn Scene.trace(self, ray: Ray, weight: F64, edit exposure: Exposure, ring_shade: Rgb? = none) {
  // From the Sun, no shadow of the globe or of a moon is ever recorded.
  claim before Exposure.withhold(_, eclipse, _) { not @is_from_sun or eclipse.caster == :rings }

  // Rings that are edge-on put no light in the empty sky, and no shadow is recorded on them.
  claim if sky.is_edge_on(@camera.toward_viewer) and ray.hit is none {
    identical(exposure, old exposure)
  }

  claim before Exposure.withhold(_, eclipse, _) {
    not sky.is_edge_on(@camera.toward_viewer)
      or (ray.hit is some(hit) and eclipse.receiver == hit.solid.body)
  }

  unhidden = @trace_rings(ray, weight, edit exposure)
  Hit { solid, depth } = ray.hit else return
  point = ray.start + @camera.toward_viewer * depth
  normal = solid.normal(point)
  color = @color_of(solid.body, normal) * F32(weight * unhidden)
  exposure.add(color * fill_light * F32(0.5 + 0.5 * normal.dot(@camera.toward_viewer)))
  sun_height = normal.dot(@toward_sun)
  if sun_height > 0.0 {
    var shade = @shade(solid.body, point, unhidden)
    if ring_shade is some(stopped) { shade.stopped = stopped }
    shade.share_out(color * F32(sun_height), solid.body, edit exposure)
  }
}

fn Scene.color_of(self, body: Body, normal: Vector) -> Rgb {
  if body is :moon(index) { @moon_colors[index] } else { @clouds.color(normal) }
}

// A place on a solid body's day side. `light` is what it would send to the viewer in full sun.
pub data Daylight { body: Body, light: Rgb, shade: Shade }

// The place where a ray ends. Returns none if it's night there, or an opaque ring hides it.
pub fn Scene.daylight(self, ray: Ray) -> Daylight? {
  Hit { solid, depth } = try ray.hit
  point = ray.start + @camera.toward_viewer * depth
  normal = solid.normal(point)
  sun_height = normal.dot(@toward_sun)
  unhidden = 1.0 - (@ring_in_front(ray)?.stops else 0.0)
  if unhidden == 0.0 or sun_height <= 0.0 { return none }

  Daylight {
    body: solid.body,
    light: @color_of(solid.body, normal) * F32(unhidden * sun_height),
    shade: @shade(solid.body, point, unhidden),
  }
}

// Where a ray meets a ring before it gets to what it hits.
fn Scene.ring_in_front(self, ray: Ray) -> Crossing? {
  slant = try @rings_from_viewer
  crossing = try slant.crossing(ray.start)
  if ray.hit is some(front) and crossing.point.dot(@camera.toward_viewer) <= front.depth {
    return none
  }

  crossing
}

// Gathers the light of a ring that's in front of what the ray hits. Returns the share of the ray
// that gets past it.
fn Scene.trace_rings(self, ray: Ray, weight: F64, edit exposure: Exposure) -> F64 {
  // Rings that are edge-on add nothing to a pixel, and hide nothing.
  claim if sky.is_edge_on(@camera.toward_viewer) {
    identical(exposure, old exposure) and result == 1.0
  }

  crossing = @ring_in_front(ray) else return 1.0
  look = @ring_looks[crossing.ring]
  color = look.color_at(crossing.point) * F32(weight)
  exposure.add(color * fill_light * F32(crossing.stops))
  @shade(:rings, crossing.point, 1.0).share_out(color * look.brightness, :rings, edit exposure)
  1.0 - crossing.stops
}

// Whether one solid body is in front of all of these points, and so of all that's between them.
pub fn Scene.hides(self, points: [Vector]) -> Bool {
  @solids.any(solid => points.all(point => solid.shades(point, @camera.toward_viewer)))
}

// The solid bodies whose middles aren't behind another.
pub fn Scene.solids_in_sight(self) -> List<Solid> {
  @solids.filter(solid => @nearest_hit(solid.center) is some(hit) and hit.solid.body == solid.body)
}

fn Scene.nearest_hit(self, start: Vector) -> Hit? {
  var nearest: Hit? = none
  for solid in @solids {
    depth = solid.exit(start, @camera.toward_viewer) else continue
    if nearest is some(other) and depth <= other.depth { continue }
    nearest = Hit { solid, depth }
  }

  nearest
}

// What's between a point and the Sun.
pub data Shade {
  blocker: Body?,  // the largest solid body
  stopped: Rgb,    // the share of the sunlight that's put down to the rings
}

// `light` is what the point would send to the viewer in full sun. This shares it out between the
// pixel and the shadows that fall there.
fn Shade.share_out(self, light: Rgb, receiver: Body, edit exposure: Exposure) {
  if @stopped != shading.black {
    exposure.withhold(Eclipse { caster: :rings, receiver }, light.times(@stopped))
  }

  rest = light.times(shading.gray(1.0) - @stopped)
  if @blocker is some(caster) {
    exposure.withhold(Eclipse { caster, receiver }, rest)
  } else {
    exposure.add(rest)
  }
}

// `unhidden` is the share of the point's light that any ring in front lets through to the viewer.
// Where shadows overlap, the globe's takes its share first, then the rings', and then the largest
// moon's, so a shadow that's lost in a larger one gets nothing.
fn Scene.shade(self, receiver: Body, point: Vector, unhidden: F64) -> Shade {
  // From the Sun, the sunlight came down the line of sight. Tracing that line again could round the
  // other way where it grazes an edge.
  if @is_from_sun {
    stopped = if @rings_from_sun is none { 0.0 } else { 1.0 - unhidden }
    return Shade { blocker: none, stopped: shading.gray(F32(stopped)) }
  }

  blocker =
    @casters.first_where(solid => solid.body != receiver and solid.shades(point, @toward_sun))?.body
  rings_count = receiver != :rings and blocker != some(Body.globe)
  stopped = if rings_count { @stopped_by_rings(point) } else { 0.0 }
  Shade { blocker, stopped: shading.gray(F32(stopped)) }
}

// The share of the sunlight on its way to a point that the rings stop.
fn Scene.stopped_by_rings(self, point: Vector) -> F64 {
  slant = @rings_from_sun else return 0.0
  crossing = slant.crossing(point) else return 0.0
  if @is_beyond_rings(point) { crossing.stops } else { 0.0 }
}

// Whether sunlight passes the plane of the rings before it gets to a point.
pub fn Scene.is_beyond_rings(self, point: Vector) -> Bool { point.z * @toward_sun.z < 0.0 }
