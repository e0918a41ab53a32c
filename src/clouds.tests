import colors { Color }
import random
import vectors
import ./camera { Viewpoint }
import ./canvas { Pixel }
import ./measures { difference, levels_apart }
import ./model { cloud_color, given_color }
import ./picture
import ./scene { Scene }

test "a band colors its own latitudes, and a later one covers it" {
  clouds = Clouds(Planet {
    name: "P",
    tilt: 0.0,
    year: 1.0,
    color: colors.rgb(0, 0, 255),
    bands: [
      Band { from: 20.0, to: 90.0, color: colors.rgb(255, 0, 0) },
      Band { from: 40.0, to: 50.0, color: colors.rgb(0, 255, 0) },
    ],
  })

  at = [-30.0, 15.0, 25.0, 45.0, 90.0].map(latitude => {
    clouds.color(vectors.vec3(latitude.to_radians().cos(), 0.0, latitude.to_radians().sin()))
  })

  expect at.map(color => color.b > 0.8) == [true, true, false, false, false]
  expect at.map(color => color.r > 0.8) == [false, false, true, false, true]
  expect at.map(color => color.g > 0.8) == [false, false, false, true, false]
}

const palette = [
  colors.rgb(0, 0, 0),
  colors.rgb(255, 255, 255),
  colors.rgb(139, 69, 19),
  colors.rgb(0, 255, 0),
]

fn any_color(edit rng: random.Rng) -> Color { palette[rng.below(palette.size)] }

// Its bands share a few edges, so they often meet, cover each other or reach a pole. Some bands and
// gaps are far narrower than the blend.
fn banded_planet(edit rng: random.Rng) -> Planet {
  var edges: List<F64> = [-90.0, 90.0, -89.5, 90.0 - 1e-9]
  for _ in 0..3 {
    edge = 170.0 * rng.float() - 85.0
    edges.extend([edge, edge + 4.0 * 0.1.powi(rng.below(3)) * rng.float()])
  }

  var bands = List<Band>()
  for _ in 0..rng.below(24) {
    (from, to) = (edges[rng.below(edges.size)], edges[rng.below(edges.size)])
    if from < to { bands.push(Band { from, to, color: any_color(edit rng) }) }
  }

  Planet { name: "P", tilt: 60.0, year: 4.0, color: any_color(edit rng), bands }
}

fn edges_of(world: Planet) -> List<F64> {
  world.bands.flat_map(band => [F64(band.from), F64(band.to)]) + [-90.0, 90.0]
}

test "each place blends the colors that were given to the latitudes near it, and no other" (
  seed: u32,
) {
  var rng = random.new(seed)
  world = banded_planet(edit rng)
  clouds = Clouds(world)
  for edge in edges_of(world) {
    for reach in [0.0, 1.0, 2.0, 3.0, 90.0] {
      (north, east) = ((edge + reach * (2.0 * rng.float() - 1.0)).to_radians(), 7.0 * rng.float())
      up = vectors.vec3(north.cos() * east.cos(), north.cos() * east.sin(), north.sin())
      expect difference(clouds.color(up), cloud_color(world, up)) < 0.00002
    }
  }
}

// Gives every latitude the same color as `world` does, by other bands that cover another planet.
fn described_again(edit rng: random.Rng, world: Planet) -> Planet {
  var cuts = edges_of(world)
  for _ in 0..rng.below(200) { cuts.push(180.0 * rng.float() - 90.0) }
  cuts.sort_by(cut => cut)
  cuts.dedup()
  var pieces = List.filled_by(cuts.size - 1, at => {
    Band { from: cuts[at], to: cuts[at + 1], color: given_color(world, cuts[at]) }
  })

  rng.shuffle(edit pieces)
  hidden = banded_planet(edit rng)
  Planet { ..hidden, bands: hidden.bands + pieces }
}

fn pixels_of(world: Planet, day: F64) -> List<Pixel> {
  viewpoint = Viewpoint { azimuth: 20.0, elevation: 0.0, follows_sun: true, field: 1.0 }
  picture.render(Scene(world, viewpoint, day), 24).pixels
}

test "two descriptions that give every latitude the same color draw the same globe" (seed: u32) {
  var rng = random.new(seed)
  (world, day) = (banded_planet(edit rng), 4.0 * rng.float())
  again = pixels_of(described_again(edit rng, world), day)
  for at, pixel in pixels_of(world, day) { expect levels_apart(pixel, again[at]) <= 1 }
}
