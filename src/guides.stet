// Marks that help an audience to read a view: the poles, the moons' names and a map of the orbit.
import math { tau }
import vectors { vec2, vec3 }
import ./camera { Camera, Viewpoint }
import ./canvas { Canvas, Pixel }
import ./font { Style }
import ./ink { Pen, Point }
import ./picture { Picture }
import ./planet { Planet }
import ./scene { Scene }
import ./sky { Day, Vector, north }

const slate = Pixel { red: 130, green: 146, blue: 172 }
const ice = Pixel { red: 170, green: 220, blue: 240 }
const gold = Pixel { red: 255, green: 214, blue: 90 }

// A round thing in a view. Lengths are shares of the view's half width, from its middle, and y is
// down.
data Label { text: Text, center: Point, radius: F64 }

// Where a label is tried, in order: beside its subject, below or above it, and then at a corner.
const label_places = [
  vec2(1.0, 0.0),
  vec2(-1.0, 0.0),
  vec2(0.0, 1.0),
  vec2(0.0, -1.0),
  vec2(1.0, 1.0),
  vec2(-1.0, 1.0),
  vec2(1.0, -1.0),
  vec2(-1.0, -1.0),
]

pub type Guides {
  labels: List<Label>,
  orbit: List<Point>,  // The map's orbit has a radius of 1, with the Sun in the middle.
  place: Point,
  axis: Point,
}

fn on_page(eye: Camera, point: Vector) -> Point { eye.project(point) * vec2(1.0, -1.0) }

pub fn Guides.new(world: Planet, viewpoint: Viewpoint, view: Scene) -> Guides {
  // The poles come first, so that a moon's name never takes their place.
  claim identical(result.labels.first_items(pole_labels(view).size), pole_labels(view)[..])

  // The map's axis doesn't depend on the day, even if the viewer goes round with the Sun.
  claim identical(result.axis, on_page(map_camera(world, viewpoint), north))

  var labels = List<Label>()
  for solid in view.solids_in_sight() {
    :moon(index) = solid.body else continue
    center = on_page(view.camera, solid.center) / view.field
    labels.push(Label { text: world.moons[index].name, center, radius: solid.radius / view.field })
  }

  eye = map_camera(world, viewpoint)
  Guides {
    labels: pole_labels(view) + labels,
    orbit: List.filled_by(49, step => {
      angle = tau * F64(step) / 48.0
      on_page(eye, sky.from_space(vec3(angle.cos(), angle.sin(), 0.0), world.tilt))
    }),
    place: on_page(eye, -view.toward_sun),
    axis: on_page(eye, north),
  }
}

// The map doesn't follow the Sun, and is raised if need be so that the orbit isn't a flat line.
fn map_camera(world: Planet, viewpoint: Viewpoint) -> Camera {
  elevation = if viewpoint.elevation.abs() < 25.0 { 25.0 } else { viewpoint.elevation }
  Camera(world, Viewpoint { ..viewpoint, elevation, follows_sun: false }, day: 0.0)
}

// The letters go out along the axis, unless that points almost at the viewer.
fn pole_labels(view: Scene) -> List<Label> {
  axis = on_page(view.camera, north)
  if axis.length() < 0.1 { return [] }

  center = axis * (0.8 / axis.length())
  [Label { text: "N", center, radius: 0.0 }, Label { text: "S", center: -center, radius: 0.0 }]
}

// For a viewer who is fixed in space, the N and the S have the same places on every day.
pub proof fn poles_stay_put(world: Planet, viewpoint: Viewpoint, one_day: Day, another_day: Day) {
  require not viewpoint.follows_sun

  claim identical(
    pole_labels(Scene(world, viewpoint, one_day)),
    pole_labels(Scene(world, viewpoint, another_day)),
  )
}

// Writes each label beside its subject, in a view that has been pasted at `left` and `top`.
// A label only goes on empty sky, so it can't cover an eclipse. One that has no room is left out.
pub fn Guides.label(self, edit sheet: Canvas, view: Picture, left: Int, top: Int, unit: F64) {
  (corner, side) = (vec2(F64(left), F64(top)), F64(view.side))
  style = Style { size: unit, color: slate }
  for label in @labels {
    center = (label.center + 1.0) * (side / 2.0)
    if label.center.max_abs_component() > 1.0 { continue }

    half = vec2(style.width(label.text) / 2.0 + 0.3 * unit, unit)
    step = if label.radius > 0.0 {
      half + vec2(1.0, 1.0) * (label.radius * side / 2.0 + 2.0)
    } else {
      Point.zero()
    }

    for way in label_places {
      (low, high) = (center + step * way - half, center + step * way + half)
      if min(low.x, low.y) < 0.0 or max(high.x, high.y) > side { continue }

      // The sheet shows the labels that are there already.
      if every_pixel(
        low,
        high,
        (x, y) => view.is_empty_at(x, y) and sheet.at(left + x, top + y) == canvas.black,
      ) {
        style.write(edit sheet, corner + low + vec2(0.4, 1.5) * unit, label.text)
        break
      }
    }
  }
}

fn every_pixel(low: Point, high: Point, holds: fn(Int, Int) -> Bool) -> Bool {
  for y in ink.whole(low.y.floor())..ink.whole(high.y) {
    for x in ink.whole(low.x.floor())..ink.whole(high.x) {
      if not holds(x, y) { return false }
    }
  }

  true
}

// The map reaches this many units from its center.
pub const map_reach = 4.5

// Draws the planet on its orbit, with a line for its axis that has a dot at the north end.
pub fn Guides.draw_map(self, edit sheet: Canvas, center: Point, unit: F64) {
  (radius, half_axis) = (3.0 * unit, 1.25 * unit)
  Pen { color: slate, width: 0.07 * unit }.path(
    edit sheet,
    @orbit.map(point => center + point * radius),
  )
  Pen { color: gold, width: 1.1 * unit }.dot(edit sheet, center)

  place = center + @place * radius
  Pen { color: ice, width: 0.8 * unit }.dot(edit sheet, place)
  Pen { color: ice, width: 0.12 * unit }.line(
    edit sheet,
    place - @axis * half_axis,
    place + @axis * half_axis,
  )
  Pen { color: ice, width: 0.35 * unit }.dot(edit sheet, place + @axis * half_axis)
}
