// The colors of the globe's cloud tops.
import colors { Color }
import shading { Rgb, noise, smoothstep, vec2 }
import vectors
import ./planet { Latitude, Planet }
import ./sky { Vector }

// Neighboring bands blend over this many degrees on each side of their edge.
const blend: F32 = 1.5

data Band { from: F32, to: F32, color: Rgb }

// These bands don't overlap.
pub type Clouds { base: Rgb, bands: List<Band> }

// The share of each kind of light that a surface of this color gives back.
pub fn reflectance(color: Color) -> Rgb { shading.srgb(color.rgba >> 8) }

pub fn Clouds.new(world: Planet) -> Clouds {
  // A band that reaches a pole has no edge there.
  bands = uncovered_bands(world).map(band => Band {
    from: if band.from == -90.0 { -180.0 } else { F32(band.from) },
    to: if band.to == 90.0 { 180.0 } else { F32(band.to) },
    color: reflectance(band.color),
  })

  Clouds { base: reflectance(world.color), bands }
}

// The clouds have this color from here north to the next edge.
data Edge { latitude: Latitude, color: planet.Paint }

spec fn go_north(edges: [Edge]) -> Bool {
  every at, edge in edges {
    edge.latitude < 90.0 and every south in 0..at { edges[south].latitude < edge.latitude }
  }
}

// What's left in sight once each band has covered the earlier ones, from south to north. Neighbors
// of one color are joined, and what has the planet's own color is left out.
fn uncovered_bands(world: Planet) -> List<planet.Band> {
  // No latitude is in two of them.
  claim every at in 1..result.size { result[at - 1].to <= result[at].from }

  var edges: List<Edge> = [Edge { latitude: -90.0, color: world.color }]
  for band in world.bands {
    invariant edges.size > 0 and edges[0].latitude == -90.0
    invariant go_north(edges)

    first = edges.partition_point(edge => edge.latitude < band.from)
    beyond = edges.partition_point(edge => edge.latitude <= band.to)
    north = Edge { latitude: band.to, color: edges[beyond - 1].color }
    edges.remove_range(first, beyond)
    edges.insert(first, Edge { latitude: band.from, color: band.color })
    if band.to < 90.0 { edges.insert(first + 1, north) }
  }

  edges.dedup_by(edge => edge.color.rgba)
  var bands = List<planet.Band>()
  for at, Edge { latitude: from, color } in edges {
    invariant if at < edges.size {
      every band in bands { band.to <= edges[at].latitude }
    }

    to = edges.get(at + 1)?.latitude else 90.0
    if color != world.color { bands.push(planet.Band { from, to, color }) }
  }

  bands
}

// Waves and streaks keep the bands from looking painted. A place has the color of a latitude near
// its own, and is a little dimmed.
pub data Pattern { latitude: F32, brightness: F32 }

// The pattern where `normal` is straight up.
pub fn Pattern.at(normal: Vector) -> Pattern {
  up = normal.to_f32()
  from_axis = up.xy().length()
  latitude = up.z.atan2(from_axis).to_degrees()
  waves = noise(vec2(up.x * 7.0 + latitude * 0.21, up.y * 7.0 - latitude * 0.17)) - 0.5
  wavy = latitude + 2.0 * waves * from_axis
  Pattern { latitude: wavy, brightness: 0.86 + 0.14 * noise(vec2(wavy * 0.4, up.x + up.y * 0.6)) }
}

// The color where `normal` is straight up.
pub fn Clouds.color(self, normal: Vector) -> Rgb {
  Pattern { latitude: wavy, brightness } = Pattern.at(normal)
  var color = @base
  for band in @bands {
    if band.from - blend < wavy < band.to + blend {
      cover =
        smoothstep(-blend, blend, wavy - band.from) - smoothstep(-blend, blend, wavy - band.to)

      // Each band takes its share from the base, so none of that is left where two bands meet.
      color += (band.color - @base) * cover
    }
  }

  color * brightness
}

test "a band colors its own latitudes, and a later one covers it" {
  clouds = Clouds(Planet {
    name: "P",
    tilt: 0.0,
    year: 1.0,
    color: colors.rgb(0, 0, 255),
    bands: [
      planet.Band { from: 20.0, to: 90.0, color: colors.rgb(255, 0, 0) },
      planet.Band { from: 40.0, to: 50.0, color: colors.rgb(0, 255, 0) },
    ],
  })

  at = [-30.0, 15.0, 25.0, 45.0, 90.0].map(latitude => {
    clouds.color(vectors.vec3(latitude.to_radians().cos(), 0.0, latitude.to_radians().sin()))
  })

  expect at.map(color => color.b > 0.8) == [true, true, false, false, false]
  expect at.map(color => color.r > 0.8) == [false, false, true, false, true]
  expect at.map(color => color.g > 0.8) == [false, false, false, true, false]
}
