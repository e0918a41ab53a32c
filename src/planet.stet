// The planet as the presenter describes it. Lengths are in equatorial radii of the planet, angles
// are in degrees and times are in days.
import colors { Color }
import json { Json }
import shading { Rgb }
import unicode

pub type Name = Text where is_printable(it), "can't be blank or hold control characters"
pub type Days = F64 where it > 0.0 and it.is_finite(), "must be more than 0"
pub type Tilt = F64 where 0.0 <= it <= 180.0, "must be 0 to 180"
pub type Angle = F64 where -360.0 <= it <= 360.0, "must be -360 to 360"
pub type Latitude = F64 where -90.0 <= it <= 90.0, "must be -90 to 90"
pub type Flattening = F64 where 0.0 <= it < 1.0, "must be at least 0 and less than 1"
pub type Opacity = F64 where 0.0 <= it <= 1.0, "must be 0 to 1"
pub type Paint = Color where it.alpha() == 255, "can't be transparent"

// The upper limit keeps rounding errors far smaller than a pixel.
pub type Distance = F64 where 1.0 <= it <= 1e6, "must be 1 to 1,000,000 planet radii"
pub type MoonRadius = F64 where 0.0 < it <= 1.0, "must be more than 0 and at most 1 planet radius"

pub data Band { from: Latitude, to: Latitude, color: Paint }
  where from < to, "`from` must be south of `to`"

pub data Ring {
  inner: Distance,
  outer: Distance,
  opacity: Opacity,  // the share of light that it stops when the light meets it squarely
  color: Paint = colors.rgb(222, 208, 184),
} where inner < outer, "`inner` must be less than `outer`"

// Captions, --of and --on use these two names for the planet's own parts.
pub const globe_name = "the globe"
pub const rings_name = "the rings"

pub type MoonName = Name
  where it != globe_name and it != rings_name,
    "a moon can't be named \"the globe\" or \"the rings\""

// A moon that comes any nearer to the globe touches it. The allowance is for rounding, so that a
// gap of just a billionth is enough for a moon of any size.
const least_gap = 1e-9 - 5e-16

pub data Moon {
  name: MoonName,
  radius: MoonRadius,
  orbit: Distance,
  period: Days,
  phase: Angle = 0.0,  // how far past its node it is on day 0
  inclination: Tilt = 0.0,  // of its orbit to the equator
  node: Angle = 0.0,  // where it crosses the equator going north, from the Sun's place on day 0
  color: Paint = colors.rgb(200, 196, 190),
} where orbit - 1.0 - radius >= least_gap, "its orbit must clear the planet"

pub type Rings = List<Ring> where are_apart(it), "can't overlap"
pub type Moons = List<Moon> where have_own_names(it), "must have different names"

pub data Planet {
  name: Name,
  tilt: Tilt,
  year: Days,
  flattening: Flattening = 0.0,
  color: Paint = colors.rgb(168, 208, 220),  // of the clouds that no band covers
  bands: List<Band> = [],
  rings: Rings = [],
  moons: Moons = [],
}

pub Planet is Json

// What the checks on these types guarantee of any planet that was accepted.
pub proof fn can_exist(world: Planet) {
  // No ring is inside the globe, and every moon is clear of it by far more than any rounding.
  claim every ring in world.rings { 1.0 <= ring.inner < ring.outer }
  claim every moon in world.moons { moon.orbit - moon.radius > 1.0 + 0.999e-9 }

  // No two rings overlap.
  claim every at, ring in world.rings {
    every other in world.rings[..at] { other.outer <= ring.inner or ring.outer <= other.inner }
  }
}

pub fn parse(source: [u8]) -> Planet {
  json.decode_strict<Planet>(source, accepts_non_finite: false)
}

// The share of each kind of light that a surface of this color gives back.
pub fn reflectance(color: Paint) -> Rgb { shading.srgb(color.rgba >> 8) }

fn is_printable(name: Str) -> Bool {
  not unicode.trim(name).is_empty() and not name.chars.any(c => c.is_unsafe_to_print())
}

fn are_apart(rings: [Ring]) -> Bool {
  for i, ring in rings {
    if rings[..i].any(other => other.inner < ring.outer and ring.inner < other.outer) {
      return false
    }
  }

  true
}

fn have_own_names(moons: [Moon]) -> Bool {
  Set.of(moons.map(moon => unicode.name_key(moon.name))).size == moons.size
}
