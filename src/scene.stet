// Traces the light that reaches the viewer on one day.
import shading { Rgb }
import ./camera { Camera, Field, Viewpoint }
import ./clouds { Clouds }
import ./eclipses { Eclipse, Exposure }
import ./planet { Planet }
import ./rings { Look, Slant }
import ./sky { Day, Vector }
import ./solids { Body, Solid }

// A faint light from the viewer, so that the night side stands out from the sky. It casts no
// shadows.
const fill_light = shading.rgb(0.012, 0.016, 0.026)

pub type Scene {
  pub readonly camera: Camera,
  pub readonly field: Field,
  pub readonly toward_sun: Vector,
  solids: List<Solid>,
  clouds: Clouds,
  moon_colors: List<Rgb>,
  ring_looks: List<Look>,
  rings_from_viewer: Slant?,
  rings_from_sun: Slant?,
}
  claim (@rings_from_viewer is none) == sky.is_edge_on(@camera.toward_viewer)

pub fn Scene.new(world: Planet, viewpoint: Viewpoint, day: Day) -> Scene {
  eye = Camera(world, viewpoint, day)
  toward_sun = sky.toward_sun(world, day)
  Scene {
    camera: eye,
    field: viewpoint.field,
    toward_sun,
    solids: solids.on_day(world, day),
    clouds: Clouds(world),
    moon_colors: world.moons.map(moon => clouds.reflectance(moon.color)),
    ring_looks: world.rings.map(ring => Look(ring, eye.toward_viewer, toward_sun)),
    rings_from_viewer: Slant.of(world.rings, eye.toward_viewer),
    rings_from_sun: Slant.of(world.rings, toward_sun),
  }
}

// A scene is in the planet's own coordinates. So if a viewer who is fixed in space has the same
// camera on any two days, then the axis and the rings haven't turned.
pub proof fn axis_stays_put(world: Planet, viewpoint: Viewpoint, one_day: Day, another_day: Day) {
  require not viewpoint.follows_sun

  claim identical(
    Scene(world, viewpoint, one_day).camera,
    Scene(world, viewpoint, another_day).camera,
  )
}

// Where a line of sight ends on a solid body. `depth` is toward the viewer from the planet's
// center.
data Hit { solid: Solid, depth: F64 }

// Gathers the light along one narrow beam, `x` right of and `y` above the middle of the view.
pub fn Scene.trace(self, x: F64, y: F64, width: F64, edit exposure: Exposure) {
  start = @camera.right * x + @camera.up * y
  hit = @nearest_hit(start)
  unhidden = @trace_rings(start, hit, width, edit exposure)
  Hit { solid, depth } = hit else return
  point = start + @camera.toward_viewer * depth
  normal = solid.normal(point)
  surface = if solid.body is :moon(index) { @moon_colors[index] } else { @clouds.color(normal) }
  color = surface * F32(unhidden)
  exposure.add(color * fill_light * F32(0.5 + 0.5 * normal.dot(@camera.toward_viewer)))
  sun_height = normal.dot(@toward_sun)
  if sun_height > 0.0 {
    @add_sunlight(color * F32(sun_height), solid.body, point, width, edit exposure)
  }
}

// Gathers the light of the rings that are in front of `hit`. Returns the share of the beam that
// gets past them.
fn Scene.trace_rings(self, start: Vector, hit: Hit?, width: F64, edit exposure: Exposure) -> F64 {
  // Rings that are edge-on add nothing to a pixel, and hide nothing.
  claim if sky.is_edge_on(@camera.toward_viewer) {
    identical(exposure, old exposure) and result == 1.0
  }

  slant = @rings_from_viewer else return 1.0
  var unhidden = 1.0
  slant.each_crossing(start, width, crossing => {
    if hit is some(front) and crossing.point.dot(@camera.toward_viewer) <= front.depth { return }

    look = @ring_looks[crossing.ring]
    color = look.color_at(crossing.point) * F32(crossing.share)
    exposure.add(color * fill_light * F32(crossing.stops))
    @add_sunlight(color * look.brightness, :rings, crossing.point, width, edit exposure)
    unhidden -= crossing.share * crossing.stops
  })

  unhidden
}

// The solid bodies whose middles aren't behind another.
pub fn Scene.solids_in_sight(self) -> List<Solid> {
  @solids.filter(solid => @nearest_hit(solid.center) is some(hit) and hit.solid.body == solid.body)
}

fn Scene.nearest_hit(self, start: Vector) -> Hit? {
  var nearest: Hit? = none
  for solid in @solids {
    depth = solid.exit(start, @camera.toward_viewer) else continue
    if nearest is some(other) and depth <= other.depth { continue }
    nearest = Hit { solid, depth }
  }

  nearest
}

// `light` is what the point would send to the viewer in full sun. This shares it out between the
// pixel and the shadows that fall there. Where those overlap, the globe's takes its share first,
// then the rings', and then the largest moon's, so a shadow that's lost in a larger one gets
// nothing.
fn Scene.add_sunlight(
  self,
  light: Rgb,
  receiver: Body,
  point: Vector,
  width: F64,
  edit exposure: Exposure,
) {
  blocker =
    @solids.first_where(solid => solid.body != receiver and solid.shades(point, @toward_sun))?.body
  rings_count = receiver != :rings and blocker != some(Body.globe)
  stopped = if rings_count { F32(@stopped_by_rings(point, width)) } else { 0.0 }
  if stopped > 0.0 {
    exposure.withhold(Eclipse { caster: :rings, receiver }, light * stopped)
  }

  rest = light * (1.0 - stopped)
  if blocker is some(caster) {
    exposure.withhold(Eclipse { caster, receiver }, rest)
  } else {
    exposure.add(rest)
  }
}

// The share of the sunlight on its way to a point that the rings stop.
fn Scene.stopped_by_rings(self, point: Vector, width: F64) -> F64 {
  slant = @rings_from_sun else return 0.0
  var stopped = 0.0
  slant.each_crossing(point, width, crossing => {
    if (crossing.point - point).dot(@toward_sun) > 0.0 {
      stopped += crossing.share * crossing.stops
    }
  })

  stopped
}
