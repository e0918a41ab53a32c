// Measures and compares pixels and amounts of light, for any test.
import shading { Rgb }
import ./canvas { Pixel }

// The green light that a pixel stands for, before gamma.
pub fn green_light(pixel: Pixel) -> F64 { F64(shading.srgb(u32(pixel.green)).b) }

// How much more light the next level has.
pub fn one_level(pixel: Pixel) -> F64 {
  green_light(Pixel { ..pixel, green: pixel.green + 1 }) - green_light(pixel)
}

// The most that two pixels differ by, in red, green or blue.
pub fn levels_apart(a: Pixel, b: Pixel) -> Int {
  max((Int(a.red) - b.red).abs(), max((Int(a.green) - b.green).abs(), (Int(a.blue) - b.blue).abs()))
}

pub fn is_no_brighter_than(pixel: Pixel, other: Pixel) -> Bool {
  pixel.red <= other.red and pixel.green <= other.green and pixel.blue <= other.blue
}

// The most that two lights differ by, in red, green or blue.
pub fn difference(a: Rgb, b: Rgb) -> F32 {
  max((a.r - b.r).abs(), max((a.g - b.g).abs(), (a.b - b.b).abs()))
}

pub fn average_of(lights: [Rgb]) -> Rgb {
  var total = shading.black
  for light in lights { total += light }
  total / F32(lights.size)
}
