// A rectangle of pixels, and its PPM file.
import shading { Rgb }

pub data Pixel { red: u8, green: u8, blue: u8 }

pub const black = Pixel { red: 0, green: 0, blue: 0 }

// How an amount of light shows on a screen. More than the screen can show comes out as its most.
pub fn Pixel.of(light: Rgb) -> Pixel {
  shown = light.to_srgb()
  Pixel { red: to_byte(shown.r), green: to_byte(shown.g), blue: to_byte(shown.b) }
}

pub fn Pixel.brightness(self) -> Int { Int(@red) + @green + @blue }

fn to_byte(level: F32) -> u8 { u8((level * 255.0 + 0.5).to_int_clamped(0, 255)) }

pub type Canvas {
  pub readonly width: Size,
  pub readonly height: Size,
  pixels: List<Pixel>,  // row by row, from the top
}

pub fn Canvas.new(width: Size, height: Size) -> Canvas {
  Canvas { width, height, pixels: List.filled(width * height, black) }
}

pub fn Canvas.at(self, x: Int, y: Int) -> Pixel {
  require 0 <= x < @width, 0 <= y < @height

  @pixels[y * @width + x]
}

pub fn Canvas.set(edit self, x: Int, y: Int, pixel: Pixel) {
  require 0 <= x < @width, 0 <= y < @height

  @pixels[y * @width + x] = pixel
}

pub fn Canvas.ppm(self) -> List<u8> { ppm(@width, @height, @pixels) }

// The pixels go row by row, from the top.
pub fn ppm(width: Size, height: Size, pixels: [Pixel]) -> List<u8> {
  claim result
    == "P6\n{width} {height}\n255\n".bytes
      + pixels.flat_map(pixel => [pixel.red, pixel.green, pixel.blue])

  var file = copy "P6\n{width} {height}\n255\n".bytes
  file.reserve(3 * pixels.size)
  for pixel in pixels { file.extend([pixel.red, pixel.green, pixel.blue]) }
  file
}

expect Pixel.of(shading.rgb(0.0, 0.5, 7.0)) == Pixel { red: 0, green: 188, blue: 255 }

test "a PPM file has a header, and then each row in turn" {
  var canvas = Canvas(2, 1)
  canvas.set(1, 0, Pixel { red: 'r', green: 'g', blue: 'b' })
  expect canvas.ppm() == "P6\n2 1\n255\n\0\0\0rgb".bytes
}
