// The square of the view that one pixel covers, and the lines that can be drawn across it.
import vectors
import ../rings { Cover, Slant }
import ../scene { Scene }
import ../sky { Vector, north }
import ./lattice { sample_count }
import ./line { Line }

// In pixels. Away from their edges, nearly closed rings are sampled along a beam this wide. It's a
// little more than the samples are apart, so nothing slips between them.
const beam_width = 4.0 / F64(sample_count)

// In pixels. No ray is this far from its pixel's center, either across or down.
const reach = 0.5 + beam_width / 2.0

pub data Square {
  view: read Scene,
  column: Int,
  row: Int,
  center: Vector,
  width: F64,
  cover: Cover,  // what it may show of the rings
}

// The view is `side` pixels wide.
pub fn Square.new(view: Scene, side: Int, column: Int, row: Int) -> Square {
  width = pixel_width(view, side)
  center = place(view, width, F64(column) + 0.5, F64(row) + 0.5)
  Square { view, column, row, center, width, cover: find_cover(view, center, width) }
}

fn pixel_width(view: Scene, side: Int) -> F64 { 2.0 * view.field / F64(side) }

// The point that's so many pixels across and down from the view's top left corner.
fn place(view: Scene, width: F64, across: F64, down: F64) -> Vector {
  view.camera.point_at(across * width - view.field, view.field - down * width)
}

// Four corners that surround every ray of a square of pixels. It's `count` pixels wide, and starts
// at this column and row.
pub fn bounds(view: Scene, side: Int, column: Int, row: Int, count: Int) -> List<Vector> {
  width = pixel_width(view, side)
  (low, high) = (0.5 - reach, F64(count) - 0.5 + reach)
  [(low, low), (low, high), (high, low), (high, high)].map(((across, down)) => {
    place(view, width, F64(column) + across, F64(row) + down)
  })
}

fn find_cover(view: Scene, center: Vector, width: F64) -> Cover {
  slant = view.rings_from_viewer else return :no_ring
  middle = slant.landing(center)
  rising = slant.landing(view.camera.point_at(reach, reach) * width)
  falling = slant.landing(view.camera.point_at(reach, -reach) * width)
  corners = [middle + rising, middle - rising, middle + falling, middle - falling]
  cover = slant.cover(corners, middle)
  if cover is :no_ring or view.hides(corners) { :no_ring } else { cover }
}

// The point that's so far across and down the pixel, from 0 to 1.
pub fn Square.point_at(self, across: F64, down: F64) -> Vector {
  place(@view, @width, F64(@column) + across, F64(@row) + down)
}

// The rings as the viewer meets them, in a pixel that shows some.
pub fn Square.slant(self) -> read Slant {
  @view.rings_from_viewer else panic("no pixel shows edge-on rings")
}

// A short line through a sample, in the direction in which the rings are foreshortened.
pub fn Square.beam(self, point: Vector) -> Line {
  eye = @view.camera
  axis = eye.project(north).normalize() else vectors.vec2(1.0, 0.0)
  half = beam_width * @width / 2.0
  Line { point, way: eye.point_at(axis.x, axis.y), low: -half, high: half }
}

// The line through a point from one side of the pixel to the other, along its rows or its columns.
pub fn Square.line(self, point: Vector, way: Vector) -> Line {
  middle = (@center - point).dot(way)
  Line { point, way, low: min(middle - @width / 2.0, 0.0), high: max(middle + @width / 2.0, 0.0) }
}

// Whether `one` way in the view crosses the rings' edges more squarely than the `other`. The point
// of interest lands at `start` in the plane of the rings, and `landing` turns a step in the view
// into one in that plane.
pub fn Square.is_steeper(
  self,
  one: Vector,
  other: Vector,
  start: Vector,
  landing: fn(Vector) -> Vector,
) -> Bool {
  half = @width / 2.0
  radial_change(start, landing(one * half)) > radial_change(start, landing(other * half))
}

// The way along the rows or the columns, whichever is steeper.
pub fn Square.steeper_way(self, start: Vector, landing: fn(Vector) -> Vector) -> Vector {
  eye = @view.camera
  if @is_steeper(eye.right, eye.up, start, landing) { eye.right } else { eye.up }
}

// The most that the square of the radius changes in a step from `start`, forward or back.
fn radial_change(start: Vector, step: Vector) -> F64 {
  2.0 * start.dot(step).abs() + step.length_squared()
}
