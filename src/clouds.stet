// The colors of the globe's cloud tops.
import shading { Rgb, noise, smoothstep, vec2 }
import ./planet { Band, Planet, reflectance }
import ./sky { Vector }

// Neighboring bands blend over this many degrees on each side of their edge.
const blend: F32 = 1.5

// A band, in the numbers that are quickest to draw with.
data Stripe { from: F32, to: F32, color: Rgb }

// A band that reaches a pole has no edge there.
fn Stripe.of(band: Band) -> Stripe {
  Stripe {
    from: if band.from == -90.0 { -180.0 } else { F32(band.from) },
    to: if band.to == 90.0 { 180.0 } else { F32(band.to) },
    color: reflectance(band.color),
  }
}

// The stripes don't overlap.
pub type Clouds { base: Rgb, stripes: List<Stripe> }

pub fn Clouds.new(world: Planet) -> Clouds {
  bands = joined(left_in_sight(world.bands).filter(band => band.color != world.color))
  Clouds { base: reflectance(world.color), stripes: bands.map(band => Stripe.of(band)) }
}

// The bands are in order from south to north, and no latitude is in two of them.
spec fn go_north(bands: [Band]) -> Bool {
  every at, band in bands {
    every south in 0..at { bands[south].to <= band.from }
  }
}

// What's left of these bands once each has covered the earlier ones.
fn left_in_sight(given: [Band]) -> List<Band> {
  claim go_north(result)

  var bands = List<Band>()
  for band in given { cover(edit bands, band) }

  bands
}

// Lays a band over the others.
fn cover(edit bands: List<Band>, band: Band) {
  proved require go_north(bands)

  claim go_north(bands)

  first = bands.partition_point(other => other.to <= band.from)
  beyond = bands.partition_point(other => other.from < band.to)
  if first == beyond { return bands.insert(first, band) }

  // Of those that it overlaps, the two at the ends may stick out.
  (south, north) = (bands[first], bands[beyond - 1])
  bands.remove_range(first + 1, beyond)
  bands[first] = band
  if band.to < north.to { bands.insert(first + 1, Band { ..north, from: band.to }) }
  if south.from < band.from { bands.insert(first, Band { ..south, to: band.from }) }
}

// Makes one band of any that meet and have the same color.
fn joined(pieces: [Band]) -> List<Band> {
  proved require go_north(pieces)

  claim go_north(result)

  var bands = List<Band>()
  for piece in pieces {
    if bands.last() is some(last) and last.to == piece.from and last.color == piece.color {
      bands[bands.size - 1] = Band { ..last, to: piece.to }
    } else {
      bands.push(piece)
    }
  }

  bands
}

// Waves and streaks keep the bands from looking painted. A place has the color of a latitude near
// its own, and is a little dimmed.
pub data Pattern { latitude: F32, brightness: F32 }

// The pattern where `normal` is straight up.
pub fn Pattern.at(normal: Vector) -> Pattern {
  up = normal.to_f32()
  from_axis = up.xy().length()
  latitude = up.z.atan2(from_axis).to_degrees()
  waves = noise(vec2(up.x * 7.0 + latitude * 0.21, up.y * 7.0 - latitude * 0.17)) - 0.5
  wavy = latitude + 2.0 * waves * from_axis
  Pattern { latitude: wavy, brightness: 0.86 + 0.14 * noise(vec2(wavy * 0.4, up.x + up.y * 0.6)) }
}

// The color where `normal` is straight up.
pub fn Clouds.color(self, normal: Vector) -> Rgb {
  Pattern { latitude: wavy, brightness } = Pattern.at(normal)
  var color = @base
  for stripe in @stripes {
    if stripe.from - blend < wavy < stripe.to + blend {
      share =
        smoothstep(-blend, blend, wavy - stripe.from) - smoothstep(-blend, blend, wavy - stripe.to)

      // Each stripe takes its share from the base, so none of that is left where two meet.
      color += (stripe.color - @base) * share
    }
  }

  color * brightness
}
