// Traces the light that reaches the viewer on one day.
import shading { Rgb }
import ./camera { Camera, Field, Viewpoint }
import ./clouds { Clouds }
import ./planet { Planet }
import ./rings { Look, Slant }
import ./sky { Day, Vector }
import ./solids { Solid }

// A faint light from the viewer, so that the night side stands out from the sky. It casts no
// shadows.
const fill_light = shading.rgb(0.012, 0.016, 0.026)

pub type Scene {
  pub readonly camera: Camera,
  pub readonly field: Field,
  pub readonly toward_sun: Vector,
  globe: Solid,
  clouds: Clouds,
  ring_looks: List<Look>,
  rings_from_viewer: Slant?,
  rings_from_sun: Slant?,
}

pub fn Scene.new(world: Planet, viewpoint: Viewpoint, day: Day) -> Scene {
  eye = Camera(world, viewpoint, day)
  toward_sun = sky.toward_sun(world, day)
  Scene {
    camera: eye,
    field: viewpoint.field,
    toward_sun,
    globe: solids.globe(world),
    clouds: Clouds(world),
    ring_looks: world.rings.map(ring => Look(ring, eye.toward_viewer, toward_sun)),
    rings_from_viewer: Slant.of(world.rings, eye.toward_viewer),
    rings_from_sun: Slant.of(world.rings, toward_sun),
  }
}

// The light that comes along one narrow beam, `x` right of and `y` above the middle of the view.
pub fn Scene.trace(self, x: F64, y: F64, width: F64) -> Rgb {
  start = @camera.right * x + @camera.up * y
  depth = @globe.exit(start, @camera.toward_viewer)
  var light = shading.black, unhidden = 1.0
  if @rings_from_viewer is some(slant) {
    slant.each_crossing(start, width, crossing => {
      if depth is some(front) and crossing.point.dot(@camera.toward_viewer) <= front { return }

      look = @ring_looks[crossing.ring]
      color = look.color_at(crossing.point) * F32(crossing.share)
      light += color * fill_light * F32(crossing.stops)
      if not @globe.shades(crossing.point, @toward_sun) { light += color * look.brightness }
      unhidden -= crossing.share * crossing.stops
    })
  }

  front = depth else return light
  point = start + @camera.toward_viewer * front
  normal = @globe.normal(point)
  color = @clouds.color(normal) * F32(unhidden)
  light += color * fill_light * F32(0.5 + 0.5 * normal.dot(@camera.toward_viewer))
  sunlit = max(normal.dot(@toward_sun), 0.0) * (1.0 - @stopped_by_rings(point, width))
  light + color * F32(sunlit)
}

// The share of the sunlight on its way to a point that the rings stop.
fn Scene.stopped_by_rings(self, point: Vector, width: F64) -> F64 {
  slant = @rings_from_sun else return 0.0
  var stopped = 0.0
  slant.each_crossing(point, width, crossing => {
    if (crossing.point - point).dot(@toward_sun) > 0.0 {
      stopped += crossing.share * crossing.stops
    }
  })

  stopped
}
