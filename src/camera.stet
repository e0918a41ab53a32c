// Where the viewer stands. He's far away, so all of his lines of sight are parallel.
import math { tau }
import vectors { vec3 }
import ./planet { Angle, Latitude, Planet }
import ./sky { Day, Vector }

pub type Field = F64 where 0.01 <= it <= 1e7, "must be 0.01 to 10,000,000"

pub data Viewpoint {
  azimuth: Angle,             // along the Sun's path, from its place on day 0
  elevation: Latitude,        // above the plane of the planet's orbit
  follows_sun: Bool = false,  // counts the azimuth from the Sun's place on each day instead
  field: Field,               // from the middle of a view to its edge, in planet radii
}

// Three unit directions, in planet coordinates.
pub data Camera { right: Vector, up: Vector, toward_viewer: Vector }

pub fn Camera.new(world: Planet, viewpoint: Viewpoint, day: Day) -> Camera {
  turned = if viewpoint.follows_sun { tau * sky.lap_fraction(day, world.year) } else { 0.0 }
  azimuth = viewpoint.azimuth.to_radians() + turned
  elevation = viewpoint.elevation.to_radians()
  level = vec3(azimuth.cos(), azimuth.sin(), 0.0)
  top = vec3(0.0, 0.0, 1.0)
  Camera {
    right: sky.from_space(top.cross(level), world.tilt),
    up: sky.from_space(top * elevation.cos() - level * elevation.sin(), world.tilt),
    toward_viewer: sky.from_space(level * elevation.cos() + top * elevation.sin(), world.tilt),
  }
}

// Where a point appears, as a distance right of and above the middle of the view.
pub fn Camera.project(self, point: Vector) -> vectors.Vec2<F64> {
  vectors.vec2(point.dot(@right), point.dot(@up))
}

// The point that appears `x` right of and `y` above the middle of the view, and is as far from the
// viewer as the planet's center is.
pub fn Camera.point_at(self, x: F64, y: F64) -> Vector { @right * x + @up * y }

// A field that takes in the globe, the rings and the nearer moons. A far moon would shrink the
// planet to a dot, so it's left outside, though its shadows still count.
pub fn fitting_field(world: Planet) -> Field {
  core = world.rings.map(ring => ring.outer).max() else 1.0
  near_moons = world.moons.filter(moon => moon.orbit <= core + 2.0)
  1.06 * max(core, near_moons.map(moon => moon.orbit + moon.radius).max() else core)
}
