// Follows a line in the view across a solid body, to find where the edges of the rings' shadows
// cross it.
import ../rings { Slant }
import ../sky { Vector }
import ../solids { Solid }
import ./line { Line }

// A line in the view, as it lies on a solid body. `slant` is the rings as the sunlight meets them.
pub data Track { line: Line, solid: Solid, toward_viewer: Vector, slant: read Slant }

// A point on the body, and how far along the line it's seen.
pub data Place { along: F64, point: Vector }

// Returns none where the line is off the body.
fn Track.at(self, along: F64) -> Place? {
  Place { along, point: try @solid.facing_point(@line.at(along), @toward_viewer) }
}

// Where a place's sunlight meets the plane of the rings.
fn Track.landing(self, place: Place) -> Vector { @slant.landing(place.point) }

// As far as the line goes toward `end` before it leaves the body.
pub fn Track.end_toward(self, end: F64) -> Place? {
  @at(end) else @at(last_where(0.0, end, along => @at(along) is not none))
}

// Where the edges of the rings' shadows cross the track between two places, in order.
pub fn Track.shadow_cuts(self, low: Place, high: Place) -> List<F64> {
  inmost = @inmost_between(low, high)
  near = @landing(inmost).length_squared()
  var cuts = List<F64>()
  for end in [low, high] {
    for edge in @slant.edges_between(near, @landing(end).length_squared()) {
      cuts.push(last_where(inmost.along, end.along, along => {
        @at(along) is some(place) and @landing(place).length_squared() < edge
      }))
    }
  }

  cuts.sort_by(cut => cut)
  cuts
}

// The place whose landing is nearest to the planet. Along a track, the landing may come closer and
// then go out again.
fn Track.inmost_between(self, low: Place, high: Place) -> Place {
  (first, last) = (@landing(low), @landing(high))
  heading = last - first
  if first.dot(heading) < 0.0 < last.dot(heading) {
    turn = last_where(low.along, high.along, along => {
      @at(along) is some(place) and @landing(place).dot(heading) < 0.0
    })

    if @at(turn) is some(place) { return place }
  }

  if first.dot(heading) < 0.0 { high } else { low }
}

// A search along a line finds its answer to within one of this many steps.
const search_steps = 1 << 28

// The last place on the way from `from` to `to` where `holds` is true, given that it is at `from`.
fn last_where(from: F64, to: F64, holds: fn(F64) -> Bool) -> F64 {
  step = (to - from) / F64(search_steps)
  from + step * F64(search_steps.partition_point(index => holds(from + step * F64(index + 1))))
}
