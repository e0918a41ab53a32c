// Helpers for the tests in picture_tests/.
import ./camera { Viewpoint }
import ./planet { Moon, Planet, Ring }
import ./solids { Body }

pub const upright = Planet { name: "P", tilt: 0.0, year: 360.0 }

pub fn ringed(tilt: F64, opacity: F64) -> Planet {
  Planet { ..upright, tilt, rings: [Ring { inner: 1.4, outer: 2.6, opacity }] }
}

// On day 0, a moon whose phase is 0 is between the planet and the Sun.
pub fn moon(orbit: F64, phase: F64, radius: F64 = 0.3) -> Moon {
  Moon { name: "{orbit} {phase}", radius, orbit, period: 360.0, phase }
}

pub fn with_moons(moons: List<Moon>) -> Planet { Planet { ..upright, moons } }

// Each pixel is a tenth of a planet radius wide, and the planet's center is at (30, 30).
pub fn view_from(world: Planet, azimuth: F64, elevation: F64, day: F64 = 0.0) -> Picture {
  render(Scene(world, Viewpoint { azimuth, elevation, field: 3.0 }, day), 60)
}

pub fn green_level(view: Picture, x: Int, y: Int) -> u8 { view.pixels[y * view.side + x].green }

// The width and the height of what isn't sky.
pub fn extent(view: Picture) -> (Int, Int) {
  shown = List.filled_by(view.pixels.size, at => at).filter(at => view.pixels[at] != canvas.black)
  (Set.of(shown.map(at => at % view.side)).size, Set.of(shown.map(at => at / view.side)).size)
}

// Each eclipse that's listed, as its caster and its receiver.
pub fn listed(view: Picture) -> Set<(Body, Body)> {
  Set.of(view.sightings.map(sighting => (sighting.eclipse.caster, sighting.eclipse.receiver)))
}

pub fn only(pairs: [(Body, Body)]) -> Set<(Body, Body)> { Set.of(pairs) }

// Every pixel of a square view, with the eclipses that darken it.
pub fn spots_of(view: Scene, side: Side) -> List<Spot> { expose_all(view, side, :square) }
