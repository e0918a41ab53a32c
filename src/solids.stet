// The bodies that stop all light: the globe and the moons.
import vectors { vec3 }
import ./planet { Planet }
import ./sky { Day, Vector }

// Anything that casts a shadow or can be in one. A moon goes by its place in the planet's list.
pub type Body = globe | rings | moon(Size)

// A ball that may be flattened along the planet's axis.
pub data Solid {
  body: Body,
  center: Vector,
  radius: F64,
  stretch: F64,  // what heights are multiplied by to make it a sphere
}

fn globe(world: Planet) -> Solid {
  Solid {
    body: :globe,
    center: Vector.zero(),
    radius: 1.0,
    stretch: 1.0 / (1.0 - world.flattening),
  }
}

// The globe, and then the moons from the largest to the smallest.
pub fn on_day(world: Planet, day: Day) -> List<Solid> {
  claim result.size == world.moons.size + 1
  claim result.any(solid => solid.body == :globe)
  claim every solid in result {
    if solid.body == :globe { identical(solid, globe(world)) }
  }

  var all: List<Solid> = [globe(world)]
  for index, moon in world.moons {
    center = sky.moon_position(moon, day)
    all.push(Solid { body: :moon(index), center, radius: moon.radius, stretch: 1.0 })
  }

  all.sorted_by(solid => -solid.radius)
}

fn Solid.stretched(self, v: Vector) -> Vector { vec3(v.x, v.y, v.z * @stretch) }

// Where a line passes nearest to a body's center, once heights are stretched to make it a sphere.
pub data Pass {
  along: F64,      // how far along the line that is
  offset: Vector,  // from the center, stretched
}

pub fn Solid.pass(self, point: Vector, direction: Vector) -> Pass {
  (offset, step) = (@stretched(point - @center), @stretched(direction))
  along = -offset.dot(step) / step.length_squared()
  Pass { along, offset: offset + step * along }
}

// How much further a line goes inside the body, given the squared length of its pass's offset.
pub fn Solid.half_chord(self, offset_squared: F64, direction: Vector) -> F64 {
  ((@radius * @radius - offset_squared) / @stretched(direction).length_squared()).sqrt()
}

// How far from `point`, along a unit direction, the line through it leaves this body. That's
// negative if the body is behind the point, and none if the line misses it.
pub fn Solid.exit(self, point: Vector, direction: Vector) -> F64? {
  // Working from the closest approach stays accurate for a small moon that's far away.
  Pass { along, offset } = @pass(point, direction)
  squared = offset.length_squared()
  if squared < @radius * @radius { along + @half_chord(squared, direction) } else { none }
}

// The point where that line leaves it, which is the one that's seen from that direction.
pub fn Solid.facing_point(self, point: Vector, direction: Vector) -> Vector? {
  point + direction * try @exit(point, direction)
}

pub fn Solid.shades(self, point: Vector, toward_sun: Vector) -> Bool {
  @exit(point, toward_sun) is some(distance) and distance > 0.0
}

pub fn Solid.is_narrower_than(self, width: F64) -> Bool { 2.0 * @radius < width }

// Which way is up, at a point on its surface.
pub fn Solid.normal(self, point: Vector) -> Vector {
  @stretched(@stretched(point - @center)).normalize_or_zero()
}

test "a flattened globe is shorter from pole to pole" {
  solid = globe(Planet { name: "P", tilt: 0.0, year: 1.0, flattening: 0.5 })
  east = vec3(1.0, 0.0, 0.0)
  expect solid.exit(Vector.zero(), east) == 1.0 and solid.exit(Vector.zero(), sky.north) == 0.5
  expect solid.exit(east * 3.0, east) == -2.0
  expect solid.exit(sky.north * 0.6, east) is none
}
