// Chooses the rays that make up a pixel, and how much each one counts.
//
// A ring or its shadow can be far narrower than a pixel, and evenly spread rays would hit it at
// some pixels and miss it at the next. So near an edge, each sample stands for a row or a column of
// its pixel, whichever crosses the edge more squarely. That line is cut at every edge, and each
// piece gets a ray of its own, which counts by the piece's length.
import shading { Rgb }
import vectors { Vec2 }
import ./eclipses { Eclipse, Exposure, Spot }
import ./rings { Slant }
import ./sampling/lattice { Lattice, sample_count, usual_lattice }
import ./sampling/line { Line }
import ./sampling/track { Track }
import ./scene { Ray, Scene }
import ./sky { Vector, north }
import ./solids { Body, Solid }

// In pixels. Away from their edges, nearly closed rings are sampled along a beam this wide. It's a
// little more than the samples are apart, so nothing slips between them.
const beam_width = 4.0 / F64(sample_count)

// In pixels. No ray is this far from its pixel's center, either across or down.
const reach = 0.5 + beam_width / 2.0

// A piece of a ring is split until its parts are this many times as long as their line looks, or
// there are this many.
const part_length = 4.0
const max_parts = 32

// A shadow that's narrower than a pixel is followed along this many lanes, of this many steps each.
const lane_count = 8
const lane_steps = 16

// One pixel of a view.
type Square {
  view: read Scene,
  center: Vector,
  width: F64,
  cover: Cover = :no_ring,
  lattice: Lattice = usual_lattice,
}

// What a pixel may show of the rings. `way` is along its rows or its columns, across their edges.
type Cover = no_ring | no_edge | edges(way: Vector)

pub fn expose(view: Scene, side: Int, column: Int, row: Int) -> Spot {
  Attempt { spot, lost_moon } = attempt(view, side, column, row)
  if lost_moon is some(moon) { darkest_apart(view, moon, side, column, row) } else { spot }
}

// One try at a pixel.
data Attempt {
  spot: Spot,
  // A moon whose shadow shares the pixel with the rings', and doesn't show there. It may only have
  // been noted, by the rays that measure the rings' shadow.
  lost_moon: Body?,
}

fn attempt(view: Scene, side: Int, column: Int, row: Int) -> Attempt {
  exposure = gather_pixel(view, side, column, row)
  spot = exposure.develop(1.0 / F32(sample_count))
  Attempt {
    spot,
    lost_moon: if exposure.has_shadow_of(:rings) { exposure.unseen_moon(spot) } else { none },
  }
}

// A lost moon may still have dimmed rays that stand for sunlight beside the rings' shadow. One
// shadow is inside the other, so the pixel is tried again without each, and gets whichever is
// darker. That can be the moon's where their edges all but touch, since its edge is sampled more
// coarsely. Leaving one moon's shadow out may show that another is lost too.
fn darkest_apart(view: Scene, moon: Body, side: Int, column: Int, row: Int) -> Spot {
  var left_out = List<Body>(), lost = moon
  var spots = List<Spot>()  // The latest is first, so that it wins a tie.
  loop {
    without_rings = attempt(view.without_shadows_of(copy left_out + [:rings]), side, column, row)
    spots.insert(0, without_rings.spot)

    left_out.push(lost)
    without_moon = attempt(view.without_shadows_of(left_out), side, column, row)
    lost = without_moon.lost_moon else {
      spots.insert(0, without_moon.spot)
      return spots.min_by(spot => spot.pixel.brightness()) else panic("there are two spots or more")
    }
  }
}

// Gathers a pixel's samples, but measures each shadow that's too narrow for them by itself.
fn gather_pixel(view: Scene, side: Int, column: Int, row: Int) -> Exposure {
  width = 2.0 * view.field / F64(side)
  square = Square(view, place(view, width, F64(column) + 0.5, F64(row) + 0.5), width)
  sampled = square.gather_samples(column, row)

  // Empty sky has no light to lose, and a finer lattice finds narrow shadows by itself.
  if sampled.light == shading.black or square.lattice != usual_lattice { return sampled }

  narrow = view.casters.filter_map(caster => (caster.body, try square.gather_narrow_shadow(caster)))
  if narrow.is_empty() { return sampled }

  rest = view.without_shadows_of(narrow.map(((caster, _)) => caster))
  var exposure = Square(rest, square.center, width).gather_samples(column, row)
  for (caster, measured) in narrow { exposure.cast_shadow(caster, measured) }
  exposure
}

fn Square.gather_samples(self, column: Int, row: Int) -> Exposure {
  weight = @lattice.weight()
  var exposure = Exposure()
  @lattice.each_sample((across, down) => {
    point = place(@view, @width, F64(column) + across, F64(row) + down)
    match @cover {
      :no_ring => @gather(point, weight, edit exposure)
      :no_edge => @gather_line(@beam(point), weight, edit exposure)
      :edges(way) => @gather_strip(point, way, weight, edit exposure)
    }
  })

  exposure
}

// The point that's so many pixels across and down from the view's top left corner.
fn place(view: Scene, width: F64, across: F64, down: F64) -> Vector {
  view.camera.point_at(across * width - view.field, view.field - down * width)
}

// Four corners that surround every ray of a square of pixels. It's `count` pixels wide, and starts
// at this column and row.
pub fn bounds(view: Scene, side: Int, column: Int, row: Int, count: Int) -> List<Vector> {
  width = 2.0 * view.field / F64(side)
  (low, high) = (0.5 - reach, F64(count) - 0.5 + reach)
  [(low, low), (low, high), (high, low), (high, high)].map(((across, down)) => {
    place(view, width, F64(column) + across, F64(row) + down)
  })
}

fn Square.new(view: Scene, center: Vector, width: F64) -> Square {
  square = Square { view, center, width }
  Square { ..square, cover: square.find_cover(), lattice: Lattice(view, center, width) }
}

fn Square.find_cover(self) -> Cover {
  slant = @view.rings_from_viewer else return :no_ring
  middle = slant.landing(@center)
  rising = slant.landing(@view.camera.point_at(reach, reach) * @width)
  falling = slant.landing(@view.camera.point_at(reach, -reach) * @width)
  corners = [middle + rising, middle - rising, middle + falling, middle - falling]
  match slant.cover(corners, middle) {
    :no_ring => :no_ring
    _ if @view.hides(corners) => :no_ring
    :one_ring => :no_edge
    :edges => :edges(@steeper_way(middle, step => slant.landing(step)))
  }
}

// The rings as the viewer meets them, in a pixel that shows some.
fn Square.slant(self) -> read Slant {
  @view.rings_from_viewer else panic("no pixel shows edge-on rings")
}

// A short line through a sample, in the direction in which the rings are foreshortened.
fn Square.beam(self, point: Vector) -> Line {
  eye = @view.camera
  axis = eye.project(north).normalize() else vectors.vec2(1.0, 0.0)
  half = beam_width * @width / 2.0
  Line { point, way: eye.point_at(axis.x, axis.y), low: -half, high: half }
}

// The line through a point from one side of the pixel to the other, along its rows or its columns.
fn Square.line(self, point: Vector, way: Vector) -> Line {
  middle = (@center - point).dot(way)
  Line { point, way, low: min(middle - @width / 2.0, 0.0), high: max(middle + @width / 2.0, 0.0) }
}

// Whether `one` way in the view crosses the rings' edges more squarely than the `other`. The point
// of interest lands at `start` in the plane of the rings, and `landing` turns a step in the view
// into one in that plane.
fn Square.is_steeper(
  self,
  one: Vector,
  other: Vector,
  start: Vector,
  landing: fn(Vector) -> Vector,
) -> Bool {
  half = @width / 2.0
  radial_change(start, landing(one * half)) > radial_change(start, landing(other * half))
}

// The way along the rows or the columns, whichever is steeper.
fn Square.steeper_way(self, start: Vector, landing: fn(Vector) -> Vector) -> Vector {
  eye = @view.camera
  if @is_steeper(eye.right, eye.up, start, landing) { eye.right } else { eye.up }
}

// The most that the square of the radius changes in a step from `start`, forward or back.
fn radial_change(start: Vector, step: Vector) -> F64 {
  2.0 * start.dot(step).abs() + step.length_squared()
}

// Wherever a small body's shadow falls, it's seen in a narrow band that leads away from the Sun.
// This gathers the light in the pixel's part of that band. Returns none if it has no such part, or
// the body isn't small.
fn Square.gather_narrow_shadow(self, caster: Solid) -> Exposure? {
  if not caster.is_narrower_than(@width) { return none }

  eye = @view.camera
  along = eye.project(-@view.toward_sun).normalize() else vectors.vec2(1.0, 0.0)
  (aside, source) = (along.perpendicular(), eye.project(caster.center - @center))
  to_corner = (along.x.abs() + along.y.abs()) * @width / 2.0
  left = max(source.dot(aside) - caster.radius, -to_corner)
  right = min(source.dot(aside) + caster.radius, to_corner)
  if left >= right or source.dot(along) - caster.radius >= to_corner { return none }

  lane_width = (right - left) / F64(lane_count)
  (way, sideways) = (eye.point_at(along.x, along.y), eye.point_at(aside.x, aside.y))
  var exposure = Exposure()
  for lane in 0..lane_count {
    start = aside * (left + lane_width * (F64(lane) + 0.5))
    (low, high) = (-@distance_out(start, -along), @distance_out(start, along))
    if low >= high { continue }

    step = (high - low) / F64(lane_steps)
    weight = F64(sample_count) * step * lane_width / (@width * @width)

    // The lanes are staggered, so that a speck can't fall between two ranks of rays.
    lead = step * (F64(lane * 5 % lane_count) + 0.5) / F64(lane_count)
    for index in 0..lane_steps {
      point = @center + eye.point_at(start.x, start.y) + way * (low + step * F64(index) + lead)
      lengthwise = Line { point, way, low: -lead, high: step - lead }
      crosswise = Line { point, way: sideways, low: -lane_width / 2.0, high: lane_width / 2.0 }
      @gather_patch(lengthwise, crosswise, weight, edit exposure)
    }
  }

  exposure
}

// Gathers the light in a rectangle that two lines span. A narrow ring could lie beside either of
// them, so this takes the one that crosses the rings more squarely.
fn Square.gather_patch(self, one: Line, other: Line, weight: F64, edit exposure: Exposure) {
  if @cover is :no_ring { return @gather(one.point, weight, edit exposure) }

  slant = @slant()
  is_steeper = @is_steeper(one.way, other.way, slant.landing(@center), step => slant.landing(step))
  @gather_line(if is_steeper { one } else { other }, weight, edit exposure)
}

// How far a line goes before it leaves the pixel. It starts at `start` from the pixel's center.
fn Square.distance_out(self, start: Vec2<F64>, way: Vec2<F64>) -> F64 {
  min(
    (@width / 2.0 - if way.x < 0.0 { -start.x } else { start.x }) / way.x.abs(),
    (@width / 2.0 - if way.y < 0.0 { -start.y } else { start.y }) / way.y.abs(),
  )
}

// Gathers the light in a sample's own strip of the pixel, which runs along `way`.
//
// At the tip of a nearly closed ring, a line can graze the ring and run along inside it. So the
// strip is split lengthwise wherever a line would just touch an edge, and such a line counts only
// for as much as the ring is wide.
fn Square.gather_strip(self, point: Vector, way: Vector, weight: F64, edit exposure: Exposure) {
  slant = @slant()
  half = @width / F64(2 * @lattice.count)
  across = Line { point, way: way.cross(@view.camera.toward_viewer), low: -half, high: half }

  // A line can only touch an edge where it comes closest to the planet, in the direction `aside`.
  (start, along) = (slant.landing(point), slant.landing(way))
  aside = along.cross(north).normalize_or_zero()
  touches: List<F64> = if start.dot(along).abs() < 2.0 * @width * along.length_squared() {
    step = slant.landing(across.way)
    slant.cuts(aside * start.dot(aside), aside * step.dot(aside), -half, half)
  } else {
    []  // That's more than two pixels away.
  }

  across.each_piece(touches, (from, to, _) => {
    line = @line(across.at((from + to) / 2.0), way)
    @gather_line(line, weight * (to - from) / across.length(), edit exposure)
  })
}

// Gathers the light along a line, with a ray for each ring and each gap that it crosses.
fn Square.gather_line(self, line: Line, weight: F64, edit exposure: Exposure) {
  slant = @slant()
  stretch = slant.landing(line.way).length()
  line.each_piece(line.cuts(slant), (from, to, offset) => {
    share = (to - from) / line.length()

    // Nearly closed rings pack a long strip into one piece. A shadow may end partway along it, so
    // one ray can't speak for all of it.
    wanted = (share * stretch / part_length).ceil().to_int_clamped(1, max_parts)
    is_split = wanted > 1 and slant.crossing(line.at((from + to) / 2.0)) is not none
    parts = if is_split { wanted } else { 1 }
    for part in 0..parts {
      point = line.at(from + (to - from) * (F64(part) + offset) / F64(parts))
      @gather(point, weight * share / F64(parts), edit exposure)
    }
  })
}

// Gathers the light at a point.
fn Square.gather(self, point: Vector, weight: F64, edit exposure: Exposure) {
  ray = @view.ray(point)
  ring_shade = @average_ring_shade(ray, edit exposure)
  @view.trace(ray, weight, edit exposure, ring_shade)
}

// If the edges of the rings' shadows fall near a ray, this sends a ray to each side of them, and
// returns the share of all their sunlight that's stopped. Those rays only dim this one. Their own
// light may be from a brighter place, so gathering it could make a shadow brighten the pixel.
//
// Any other shadow that they meet is noted in `exposure`, which is changed in no other way.
fn Square.average_ring_shade(self, ray: Ray, edit exposure: Exposure) -> Rgb? {
  (line, cuts) = try @line_across_shadows(ray)
  here = try @view.daylight(ray)
  if here.shade.blocker == some(Body.globe) { return none }

  var lost = shading.black, total = shading.black
  line.each_piece(cuts, (from, to, offset) => {
    there = @view.daylight(@view.ray(line.at(from + (to - from) * offset))) else return
    if there.body != here.body { return }

    // Light that gets past the rings only to meet another shadow mustn't make this one paler.
    var stopped = there.shade.stopped
    if there.shade.blocker != here.shade.blocker { stopped = stopped.max(here.shade.stopped) }

    // So that shadow bears on the pixel, even if none of the pixel's own rays meets it.
    if there.shade.blocker is some(caster) {
      exposure.note(Eclipse { caster, receiver: there.body })
    }

    light = there.light * F32((to - from) / line.length())
    lost += light.times(stopped)
    total += light
  })

  if total == shading.black { return none }

  // A surface may have no red, green or blue to lose.
  lost.over(total.map(light => if light > 0.0 { light } else { 1.0 }))
}

// A line through the ray, on the body that it hits, and where the edges of the rings' shadows cut
// it. Returns none if they don't.
fn Square.line_across_shadows(self, ray: Ray) -> (Line, List<F64>)? {
  (hit, slant) = (try ray.hit, try @view.rings_from_sun)
  if slant.is_clear() { return none }

  toward_viewer = @view.camera.toward_viewer
  point = ray.start + toward_viewer * hit.depth
  if hit.solid.normal(point).dot(@view.toward_sun) <= 0.0 { return none }

  // A mix of rows and columns wouldn't cover the pixel evenly, so its center decides if it can.
  middle = hit.solid.facing_point(@center, toward_viewer) else point
  normal = hit.solid.normal(middle)
  way = @steeper_way(slant.landing(middle), step => {
    slant.landing(step - toward_viewer * (normal.dot(step) / normal.dot(toward_viewer)))
  })

  // The ray's weight was measured for one ring or one gap, so the line keeps to that.
  var line = @line(ray.start, way)
  if @cover is :edges(_) {
    for cut in line.cuts(@slant()) {
      if cut <= 0.0 { line.low = cut } else { line.high = min(line.high, cut) }
    }
  }

  track = Track { line, solid: hit.solid, toward_viewer, slant }
  (low, high) = (try track.end_toward(line.low), try track.end_toward(line.high))
  if not (@view.is_beyond_rings(low.point) or @view.is_beyond_rings(high.point)) { return none }

  cuts = track.shadow_cuts(low, high)
  if cuts.is_empty() { none } else { (Line { ..line, low: low.along, high: high.along }, cuts) }
}
