import ./camera { Viewpoint }
import ./planet { Planet }

const upright = Planet { name: "P", tilt: 0.0, year: 360.0 }

// Each pixel is a tenth of a planet radius wide, and the planet's center is at (30, 30).
fn view_from(world: Planet, azimuth: F64, elevation: F64, day: F64 = 0.0) -> Picture {
  render(Scene(world, Viewpoint { azimuth, elevation, field: 3.0 }, day), 60)
}

fn Picture.green(self, x: Int, y: Int) -> u8 { @pixels[y * @side + x].green }

// The width and the height of what isn't sky.
fn Picture.extent(self) -> (Int, Int) {
  shown = List.filled_by(@pixels.size, at => at).filter(at => @pixels[at] != canvas.black)
  (Set.of(shown.map(at => at % @side)).size, Set.of(shown.map(at => at / @side)).size)
}

test "the globe is flattened along its axis" {
  expect view_from(upright, 0.0, 0.0).extent() == (20, 20)
  expect view_from(Planet { ..upright, flattening: 0.3 }, 0.0, 0.0).extent() == (20, 14)
  expect view_from(Planet { ..upright, flattening: 0.3, tilt: 90.0 }, 0.0, 0.0).extent() == (14, 20)
}

test "the side that faces the Sun is lit, and the other is dim but not black" {
  spring = view_from(upright, -90.0, 0.0)
  expect spring.green(36, 30) > 140 and 0 < spring.green(24, 30) < 40

  autumn = view_from(upright, -90.0, 0.0, day: 180.0)
  expect autumn.green(24, 30) > 140 and 0 < autumn.green(36, 30) < 40
}
