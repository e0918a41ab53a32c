// Makes the planets, viewpoints and sizes that tests draw at random.
import colors { Color }
import random
import ./camera { Viewpoint }
import ./planet { Band, Moon, Planet, Ring }

// Anywhere between two sizes, and as likely to be in one power of ten as in another.
pub fn any_scale(edit rng: random.Rng, from: F64, to: F64) -> F64 {
  from * (to / from).pow(rng.float())
}

// It has two moons that are clear of any rings from 2.2 to 2.5, or beyond 3.4.
pub fn random_planet(edit rng: random.Rng, rings: List<Ring>) -> Planet {
  moons = [(0.5, 1.55), (0.35, 2.9)].map(((radius, orbit)) => Moon {
    name: "{orbit}",
    radius,
    orbit: orbit + 0.1 * rng.float(),
    period: 1.0 + rng.float(),
    phase: 360.0 * rng.float(),
    inclination: 180.0 * rng.float(),
    node: 360.0 * rng.float(),
  })

  Planet {
    name: "P",
    tilt: 180.0 * rng.float(),
    year: 100.0,
    flattening: 0.5 * rng.float(),
    rings,
    moons,
  }
}

// Each ring is wide or narrow, and has one of these opacities. The first may touch the globe.
pub fn random_rings(edit rng: random.Rng, opacities: [F64]) -> List<Ring> {
  var rings = List<Ring>()
  for (inner, room) in [(1.0 + 0.02 * F64(rng.below(2)), 0.02), (2.2, 0.3), (3.4, 0.4)] {
    outer = inner + room * 0.1.powi(rng.below(3))
    rings.push(Ring { inner, outer, opacity: opacities[rng.below(opacities.size)] })
  }

  rings
}

fn random_color(edit rng: random.Rng) -> Color {
  colors.rgb(u8(40 + rng.below(200)), u8(40 + rng.below(200)), u8(40 + rng.below(200)))
}

// Each part of it has its own color, its rings are anything from clear to opaque, and its rings and
// moons come in any order.
pub fn colorful_planet(edit rng: random.Rng) -> Planet {
  world = random_planet(edit rng, [])
  var rings = random_rings(edit rng, [0.0, 0.05, 0.4, 0.9, 1.0]), moons: List<Moon> = world.moons
  rings.push(Ring {
    inner: 1.1,
    outer: 1.1 + 1.1 * rng.float(),
    opacity: min(1.3 * rng.float(), 1.0),
  })

  for edit ring in rings { ring.color = random_color(edit rng) }
  for edit moon in moons { moon.color = random_color(edit rng) }
  rng.shuffle(edit rings)
  rng.shuffle(edit moons)
  bands = [(-50.0, -20.0), (30.0, 90.0)].map(((from, to)) => {
    Band { from, to, color: random_color(edit rng) }
  })

  Planet { ..world, color: random_color(edit rng), bands, rings, moons }
}

// Its two moons are large or tiny, and may pass through its rings and each other. Their orbits and
// its equator are often in nearly one plane, and its year may be as short as a month.
pub fn wandering_planet(edit rng: random.Rng) -> Planet {
  world = random_planet(edit rng, [])
  var moons: List<Moon> = world.moons
  for edit moon in moons {
    moon.orbit = 1.5 + 2.5 * rng.float()
    moon.radius *= [1.0, 1.0, 0.1, 1e-6][rng.below(4)]
    moon.inclination = [0.0, 180.0, 0.03 * moon.inclination, moon.inclination][rng.below(4)]
  }

  var rings: List<Ring> = [
    Ring { inner: 1.0 + rng.float(), outer: 2.1, opacity: 0.5 },
    Ring { inner: 2.3, outer: 2.4 + rng.float(), opacity: 0.9 },
  ]
  rng.shuffle(edit rings)
  Planet {
    ..world,
    tilt: world.tilt * [1.0, 0.03][rng.below(2)],
    year: [100.0, 100.0, 1.0][rng.below(3)],
    flattening: [0.0, world.flattening, 0.9][rng.below(3)],
    rings,
    moons,
  }
}

// He's fixed in space or goes round with the Sun, and one time in eight he has it right behind him.
pub fn random_viewpoint(edit rng: random.Rng, field: F64) -> Viewpoint {
  if rng.below(8) == 0 {
    return Viewpoint { azimuth: 0.0, elevation: 0.0, follows_sun: true, field }
  }

  (azimuth, elevation) = (720.0 * rng.float() - 360.0, 180.0 * rng.float() - 90.0)
  Viewpoint { azimuth, elevation, follows_sun: rng.below(2) == 0, field }
}
