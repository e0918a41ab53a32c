// Smooth lines on a dark canvas. Positions are in pixels, from the top left corner.
import vectors
import ./canvas { Canvas, Pixel }

pub type Point = vectors.Vec2<F64>

// Rounds a length on the plate up to whole pixels.
pub fn whole(pixels: F64) -> Int {
  pixels.ceil().to_int() else panic("a length on the plate is finite")
}

pub data Pen { color: Pixel, width: F64 }

// Draws a line with round ends, as far as it's on the canvas. Ink only ever lightens a pixel, so
// lines that join or cross don't leave blots.
pub fn Pen.line(self, edit sheet: Canvas, from: Point, to: Point) {
  reach = @width / 2.0 + 0.5
  (low, high, span) = (from.min(to), from.max(to), to - from)
  for y in (low.y - reach).to_int_clamped(0, sheet.height)..(high.y + reach + 1.0).to_int_clamped(
    0,
    sheet.height,
  ) {
    for x in (low.x - reach).to_int_clamped(0, sheet.width)..(high.x + reach + 1.0).to_int_clamped(
      0,
      sheet.width,
    ) {
      offset = vectors.vec2(F64(x) + 0.5, F64(y) + 0.5) - from
      along = if span == Point.zero() { 0.0 } else { offset.dot(span) / span.length_squared() }
      cover = (reach - (offset - span * along.clamp(0.0, 1.0)).length()).clamp(0.0, 1.0)
      sheet.set(x, y, lightened(sheet.at(x, y), @color, cover))
    }
  }
}

pub fn Pen.dot(self, edit sheet: Canvas, at: Point) { @line(edit sheet, at, at) }

pub fn Pen.path(self, edit sheet: Canvas, points: [Point]) {
  for index in 1..points.size { @line(edit sheet, points[index - 1], points[index]) }
}

fn lightened(paper: Pixel, ink: Pixel, cover: F64) -> Pixel {
  Pixel {
    red: max(paper.red, dimmed(ink.red, cover)),
    green: max(paper.green, dimmed(ink.green, cover)),
    blue: max(paper.blue, dimmed(ink.blue, cover)),
  }
}

// The power makes up for a screen's gamma, which would make thin lines look ropy.
fn dimmed(level: u8, cover: F64) -> u8 { u8((F64(level) * cover.pow(0.75)).to_int_clamped(0, 255)) }

test "a line covers the pixels along it, and may run off the canvas" {
  var sheet = Canvas(4, 3)
  pen = Pen { color: Pixel { red: 200, green: 0, blue: 9 }, width: 1.0 }
  pen.line(edit sheet, vectors.vec2(-50.0, 1.5), vectors.vec2(50.0, 1.5))
  expect sheet.at(each(0..4), 1) == pen.color and sheet.at(2, each(0, 2)) == canvas.black
}
