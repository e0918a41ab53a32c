// Traces the light that reaches the viewer on one day.
import shading { Rgb }
import ./camera { Camera, Field, Viewpoint }
import ./clouds { Clouds }
import ./planet { Planet }
import ./sky { Day, Vector }
import ./solids { Solid }

// A faint light from the viewer, so that the night side stands out from the sky. It casts no
// shadows.
const fill_light = shading.rgb(0.012, 0.016, 0.026)

pub type Scene {
  pub readonly camera: Camera,
  pub readonly field: Field,
  pub readonly toward_sun: Vector,
  globe: Solid,
  clouds: Clouds,
}

pub fn Scene.new(world: Planet, viewpoint: Viewpoint, day: Day) -> Scene {
  Scene {
    camera: Camera(world, viewpoint, day),
    field: viewpoint.field,
    toward_sun: sky.toward_sun(world, day),
    globe: solids.globe(world),
    clouds: Clouds(world),
  }
}

// The light that comes along one line of sight, `x` right of and `y` above the middle of the view.
pub fn Scene.trace(self, x: F64, y: F64) -> Rgb {
  start = @camera.right * x + @camera.up * y
  depth = @globe.exit(start, @camera.toward_viewer) else return shading.black
  normal = @globe.normal(start + @camera.toward_viewer * depth)
  color = @clouds.color(normal)
  facing = F32(normal.dot(@camera.toward_viewer))
  color * fill_light * (0.5 + 0.5 * facing) + color * F32(max(normal.dot(@toward_sun), 0.0))
}
