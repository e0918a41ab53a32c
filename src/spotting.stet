// Says whether a view would list an eclipse, without drawing all of it.
//
// A search may try tens of thousands of views. So each is split into ever smaller tiles, any tile
// in which no ray could see the shadow is dropped, and only the pixels that are left get traced.
import ./eclipses { Eclipse }
import ./picture { Shape, Side }
import ./rings { Slant }
import ./sampling/square
import ./scene { Scene }
import ./sky { Vector }
import ./solids { Body, Solid }

// A square of pixels, from its top left one. Its side is a power of two.
data Tile { column: Size, row: Size, side: Size }

// Whether a picture has none of the tile's pixels. If it has any, it has the one nearest its
// center.
fn Tile.is_cut_off(self, side: Side, shape: Shape) -> Bool {
  if @column >= side or @row >= side { return true }

  (middle, last) = (side / 2, @side - 1)
  not shape.keeps(side, middle.clamp(@column, @column + last), middle.clamp(@row, @row + last))
}

pub fn is_listed(view: Scene, side: Side, shape: Shape, eclipse: Eclipse) -> Bool {
  claim if result { picture.shows(view, side, shape, eclipse) }

  var whole = Tile { column: 0, row: 0, side: 1 }
  while whole.side < side { whole.side *= 2 }

  var tiles: List<Tile> = [whole]
  while tiles.pop() is some(tile) {
    if tile.is_cut_off(side, shape) { continue }
    if not may_show(view, square.bounds(view, side, tile.column, tile.row, tile.side), eclipse) {
      continue
    }

    if tile.side > 1 {
      half = tile.side / 2
      for (across, down) in [(0, 0), (half, 0), (0, half), (half, half)] {
        tiles.push(Tile { column: tile.column + across, row: tile.row + down, side: half })
      }
    } else if picture.counts_toward(view, side, shape, tile.column, tile.row, eclipse) {
      return true
    }
  }

  false
}

// Returns false only if no ray between these corners can record the eclipse. Each region that it
// rules out is convex, so if a few points are in one, then so is all that's between them.
fn may_show(view: Scene, corners: [Vector], eclipse: Eclipse) -> Bool {
  Eclipse { caster, receiver } = eclipse
  points = sunlit_part(view, receiver, corners) else return false
  if not may_shade(view, caster, points) { return false }

  // A solid body may hide the place, and any other shadow is lost in the globe's.
  for solid in view.solids {
    if solid.body == receiver { continue }
    if points.all(point => solid.shades(point, view.camera.toward_viewer)) { return false }
    if solid.body == :globe
        and caster != :globe
        and points.all(point => solid.shades(point, view.toward_sun)) {
      return false
    }
  }

  true
}

fn solid_of(view: Scene, body: Body) -> Solid {
  view.solids.first_where(solid => solid.body == body) else panic("a scene has every solid body")
}

// Points that surround the part of a body which rays between these corners can meet. Returns none
// if they all miss it, or meet its night side.
fn sunlit_part(view: Scene, body: Body, corners: [Vector]) -> List<Vector>? {
  if body == :rings {
    return landings_on_rings(try view.rings_from_viewer, corners)
  }

  (solid, way) = (solid_of(view, body), view.camera.toward_viewer)
  passes = corners.map(corner => solid.pass(corner, way))
  (near, far) = distance_range(passes.map(pass => pass.offset))
  if near >= solid.radius { return none }

  var points = List<Vector>()
  for offset in [near, min(far, solid.radius)] {
    height = solid.half_chord(offset * offset, way)
    for index, corner in corners { points.push(corner + way * (passes[index].along + height)) }
  }

  if points.any(point => solid.normal(point).dot(view.toward_sun) > 0.0) { points } else { none }
}

// Where these points land in the plane of the rings. Returns none if there's no ring between them.
fn landings_on_rings(slant: Slant, points: [Vector]) -> List<Vector>? {
  landings = points.map(point => slant.landing(point))
  if slant.cover(landings, center_of(landings)) is :no_ring { none } else { landings }
}

// Returns false only if the caster's shadow misses all that's between these points.
fn may_shade(view: Scene, caster: Body, points: [Vector]) -> Bool {
  if caster == :rings {
    slant = view.rings_from_sun else return false
    return points.any(point => view.is_beyond_rings(point))
      and landings_on_rings(slant, points) is not none
  }

  solid = solid_of(view, caster)

  // On nearly closed rings, the points are strung out along the line of sight. Then it's only from
  // the side that they can be told from the shadow.
  aside = view.camera.toward_viewer.cross(view.toward_sun).normalize_or_zero()
  for way in [aside, -aside, view.toward_sun] {
    if points.all(point => (point - solid.center).dot(way) > solid.radius) { return false }
  }

  (near, _) = distance_range(points.map(point => solid.pass(point, view.toward_sun).offset))
  near < solid.radius
}

fn distance_range(points: [Vector]) -> (F64, F64) { sky.distance_range(points, center_of(points)) }

fn center_of(points: [Vector]) -> Vector {
  var total = Vector.zero()
  for point in points { total += point }
  total / F64(points.size)
}
