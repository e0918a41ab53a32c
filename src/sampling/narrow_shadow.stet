// Measures the shadow of a body that's narrower than a pixel, which can slip between the samples.
import vectors { Vec2 }
import ../eclipses { Exposure }
import ../solids { Solid }
import ./lattice { sample_count }
import ./line { Line }
import ./ring_edges { gather_patch }
import ./square { Square }

// The shadow is followed along this many lanes, of this many steps each.
const lane_count = 8
const lane_steps = 16

// Wherever a small body's shadow falls, it's seen in a narrow band that leads away from the Sun.
// This gathers the light in the pixel's part of that band. Returns none if it has no such part, or
// the body isn't small.
pub fn measure(square: Square, caster: Solid) -> Exposure? {
  if not caster.is_narrower_than(square.width) { return none }

  eye = square.view.camera
  along = eye.project(-square.view.toward_sun).normalize() else vectors.vec2(1.0, 0.0)
  (aside, source) = (along.perpendicular(), eye.project(caster.center - square.center))
  to_corner = (along.x.abs() + along.y.abs()) * square.width / 2.0
  left = max(source.dot(aside) - caster.radius, -to_corner)
  right = min(source.dot(aside) + caster.radius, to_corner)
  if left >= right or source.dot(along) - caster.radius >= to_corner { return none }

  lane_width = (right - left) / F64(lane_count)
  (way, sideways) = (eye.point_at(along.x, along.y), eye.point_at(aside.x, aside.y))
  var exposure = Exposure()
  for lane in 0..lane_count {
    start = aside * (left + lane_width * (F64(lane) + 0.5))
    (low, high) = (-distance_out(square, start, -along), distance_out(square, start, along))
    if low >= high { continue }

    step = (high - low) / F64(lane_steps)
    weight = F64(sample_count) * step * lane_width / (square.width * square.width)

    // The lanes are staggered, so that a speck can't fall between two ranks of rays.
    lead = step * (F64(lane * 5 % lane_count) + 0.5) / F64(lane_count)
    for index in 0..lane_steps {
      point =
        square.center + eye.point_at(start.x, start.y) + way * (low + step * F64(index) + lead)
      lengthwise = Line { point, way, low: -lead, high: step - lead }
      crosswise = Line { point, way: sideways, low: -lane_width / 2.0, high: lane_width / 2.0 }
      gather_patch(square, lengthwise, crosswise, weight, edit exposure)
    }
  }

  exposure
}

// How far a line goes before it leaves the pixel. It starts at `start` from the pixel's center.
fn distance_out(square: Square, start: Vec2<F64>, way: Vec2<F64>) -> F64 {
  min(
    (square.width / 2.0 - if way.x < 0.0 { -start.x } else { start.x }) / way.x.abs(),
    (square.width / 2.0 - if way.y < 0.0 { -start.y } else { start.y }) / way.y.abs(),
  )
}
