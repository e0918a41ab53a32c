type Degrees = Int where 1 <= it <= 90
type Percent = Int where 0 <= it <= 100

fn raised(degrees: Int) -> Vector {
  vec3(F64(degrees).to_radians().cos(), 0.0, F64(degrees).to_radians().sin())
}

expect face(raised(20), raised(50)) == :lit and face(raised(-20), raised(-50)) == :lit
expect face(raised(20), raised(-50)) == :unlit
expect face(raised(180), raised(each(0, 50))) == :edge_on
expect face(raised(20), raised(180)) == :edge_to_sun

test "the unlit face is never brighter than the lit one" (
  percent: Percent,
  view: Degrees,
  sun: Degrees,
) {
  opacity = F64(percent) / 100.0
  lit = brightness(opacity, raised(view), raised(sun))
  expect 0.0 <= brightness(opacity, raised(view), raised(-sun)) <= lit <= 1.0
}

test "a dense ring is the brighter on the lit face, and the darker on the unlit one" {
  (view, sun) = (raised(30), raised(each(20, 30, 60)))
  expect brightness(0.95, view, sun) > brightness(0.3, view, sun)
  expect brightness(0.95, -view, sun) < brightness(0.3, -view, sun)
  expect brightness(1.0, -view, sun) == 0.0 and brightness(0.0, each(view, -view), sun) == 0.0
}

test "the unlit face doesn't jump where the viewer and the Sun are at the same angle" {
  near = vec3(0.866, 0.0, -0.50001)
  expect brightness(0.4, raised(30), raised(-30)).is_near(brightness(0.4, raised(30), near), 1e-4)
}

fn slant_from(direction: Vector) -> Slant {
  Slant.of([Ring { inner: 2.0, outer: 3.0, opacity: 0.5 }], direction) else panic("edge-on")
}

test "slanting light is stopped more than light that comes squarely" {
  (degrees, stops) = each((90, 0.5), (30, 0.75), (-30, 0.75))
  on_ring = vec3(1.5, 2.0, 0.0)
  crossing =
    slant_from(raised(degrees)).crossing(on_ring + raised(degrees) * 4.0) else panic("it missed")
  expect crossing.stops.is_near(stops, 1e-9) and (crossing.point - on_ring).length() < 1e-9
}

test "a line across nearly closed rings meets their near and far sides, with a small share each" {
  slant = slant_from(vec3(1.0, 0.0, 1e-4))
  step = slant.landing(vec3(-1e-4, 0.0, 1.0) * 0.01)
  [a, b, c, d] = slant.cuts(Vector.zero(), step, -0.5, 0.5) else panic("not four edges")
  (from, to, side) = each((a, b, 1.0), (c, d, -1.0))
  expect (to - from).is_near(0.01, 1e-9)
  crossing = slant.crossing(step * ((from + to) / 2.0)) else panic("it missed")
  expect 2.0 < side * crossing.point.x < 3.0
}

test "a ray meets the ring that it's on, whatever their order" {
  rings = [(3.0, 4.0), (1.0, 1.5), (2.0, 3.0)].map(((inner, outer)) => {
    Ring { inner, outer, opacity: 0.5 }
  })

  slant = Slant.of(rings, raised(90)) else panic("edge-on")
  expect [0.5, 1.2, 1.7, 2.5, 3.5, 4.5].map(x => slant.crossing(vec3(x, 0.0, 0.0))?.ring)
    == [none, 1, none, 2, 0, none]
}

test "ringlets never dim a ring enough to pass for a gap" (thousandths: u16) {
  look = Look { color: shading.gray(1.0), brightness: 1.0 }
  radius = 1.0 + F64(thousandths) / 1000.0
  color = look.color_at(vec3(radius, 0.0, 0.0))
  expect 0.7 <= color.g <= 1.0 and color == look.color_at(vec3(0.0, -radius, 0.0))
}
