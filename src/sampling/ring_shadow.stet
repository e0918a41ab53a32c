// Measures the rings' shadow on a solid body, where its edges are too close for one ray to speak
// for.
import shading { Rgb }
import ../eclipses { Eclipse, Exposure }
import ../scene { Ray }
import ../solids { Body }
import ./line { Line }
import ./square { Square }
import ./track { Track }

// If the edges of the rings' shadows fall near a ray, this sends a ray to each side of them, and
// returns the share of all their sunlight that's stopped. Those rays only dim this one. Their own
// light may be from a brighter place, so gathering it could make a shadow brighten the pixel.
//
// Any other shadow that they meet is noted in `exposure`, which is changed in no other way.
pub fn average_shade(square: Square, ray: Ray, edit exposure: Exposure) -> Rgb? {
  (line, cuts) = try line_across_shadows(square, ray)
  here = try square.view.daylight(ray)
  if here.shade.blocker == some(Body.globe) { return none }

  var lost = shading.black, total = shading.black
  line.each_piece(cuts, (from, to, offset) => {
    there = square.view.daylight(square.view.ray(line.at(from + (to - from) * offset))) else return
    if there.body != here.body { return }

    // Light that gets past the rings only to meet another shadow mustn't make this one paler.
    var stopped = there.shade.stopped
    if there.shade.blocker != here.shade.blocker { stopped = stopped.max(here.shade.stopped) }

    // So that shadow bears on the pixel, even if none of the pixel's own rays meets it.
    if there.shade.blocker is some(caster) {
      exposure.note(Eclipse { caster, receiver: there.body })
    }

    light = there.light * F32((to - from) / line.length())
    lost += light.times(stopped)
    total += light
  })

  if total == shading.black { return none }

  // A surface may have no red, green or blue to lose.
  lost.over(total.map(light => if light > 0.0 { light } else { 1.0 }))
}

// A line through the ray, on the body that it hits, and where the edges of the rings' shadows cut
// it. Returns none if they don't.
fn line_across_shadows(square: Square, ray: Ray) -> (Line, List<F64>)? {
  (hit, slant) = (try ray.hit, try square.view.rings_from_sun)
  if slant.is_clear() { return none }

  toward_viewer = square.view.camera.toward_viewer
  point = ray.start + toward_viewer * hit.depth
  if hit.solid.normal(point).dot(square.view.toward_sun) <= 0.0 { return none }

  // A mix of rows and columns wouldn't cover the pixel evenly, so its center decides if it can.
  middle = hit.solid.facing_point(square.center, toward_viewer) else point
  normal = hit.solid.normal(middle)
  way = square.steeper_way(slant.landing(middle), step => {
    slant.landing(step - toward_viewer * (normal.dot(step) / normal.dot(toward_viewer)))
  })

  // The ray's weight was measured for one ring or one gap, so the line keeps to that.
  var line = square.line(ray.start, way)
  if square.cover is :edges {
    for cut in line.cuts(square.slant()) {
      if cut <= 0.0 { line.low = cut } else { line.high = min(line.high, cut) }
    }
  }

  track = Track { line, solid: hit.solid, toward_viewer, slant }
  (low, high) = (try track.end_toward(line.low), try track.end_toward(line.high))
  if not (square.view.is_beyond_rings(low.point) or square.view.is_beyond_rings(high.point)) {
    return none
  }

  cuts = track.shadow_cuts(low, high)
  if cuts.is_empty() { none } else { (Line { ..line, low: low.along, high: high.along }, cuts) }
}
