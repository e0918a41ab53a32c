// Lettering for the plate, drawn with a pen so that it comes in any size.
//
// Each line of font.txt has a character and its strokes, with semicolons between them. A stroke
// passes through points, `x,y`, and arcs of ellipses, `x,y,x radius,y radius,from,to`, in degrees.
// The baseline is at y = 0, and a capital is 10 high.
import unicode
import vectors { vec2 }
import unicode/wrapping
import ./canvas { Canvas, Pixel }
import ./ink { Pen, Point }

const source: Str = embed "font.txt"
const glyphs: Map<Char, Glyph> = Map.of(source.lines(), parse_glyph)
const capital_height = 10.0
const letter_gap = 2.3
const space_width = 3.6

data Glyph { strokes: List<List<Point>>, advance: F64 }

fn parse_glyph(line: Str) -> (Char, Glyph) {
  (name, some(shape)) = line.cut(' ') else panic("font.txt has a glyph with no strokes")
  strokes = shape.split(';').map(stroke => stroke.words().list().flat_map(parse_points))
  width = strokes.flat_map(stroke => stroke.map(point => point.x)).max()
    else panic("font.txt has an empty glyph")
  (name.char_list()[0], Glyph { strokes, advance: width + letter_gap })
}

fn parse_points(word: Str) -> List<Point> {
  match word.split(',').map(number => number.to_float() else panic("font.txt has a bad number")) {
    [x, y] => [vec2(x, y)]
    [x, y, x_radius, y_radius, from, to] => List.filled_by(25, step => {
      angle = (from + (to - from) * F64(step) / 24.0).to_radians()
      vec2(x + x_radius * angle.cos(), y + y_radius * angle.sin())
    })
    else => panic("font.txt has something that's neither a point nor an arc")
  }
}

// Accents are left off, and any other character that the font lacks is a box.
fn each_glyph(text: Str, visit: fn(Glyph)) {
  for c in unicode.nfkd(text).chars {
    if c == ' ' {
      visit(Glyph { strokes: [], advance: space_width })
    } else if unicode.char_width(c) > 0 {
      visit(glyphs.get(c) else glyphs.get('\u{fffd}') else panic("font.txt has no box"))
    }
  }
}

// `size` is the height of a capital, in pixels.
pub data Style { size: F64, color: Pixel }

pub fn Style.width(self, text: Str) -> F64 {
  var width = 0.0
  each_glyph(text, glyph => width += glyph.advance)
  width * @size / capital_height
}

// `start` is the left end of the baseline.
pub fn Style.write(self, edit sheet: Canvas, start: Point, text: Str) {
  scale = @size / capital_height
  pen = Pen { color: @color, width: 0.3 + 0.085 * @size }
  var left = start.x
  each_glyph(text, glyph => {
    for stroke in glyph.strokes {
      pen.path(
        edit sheet,
        stroke.map(point => vec2(left + point.x * scale, start.y - point.y * scale)),
      )
    }

    left += glyph.advance * scale
  })
}

// Breaks text into lines at its spaces, and inside any word that's too wide by itself.
pub fn Style.wrap(self, text: Str, max_width: F64) -> List<Text> {
  var lines = List<Text>()
  for row in wrapping.at_spaces(text, max_width, word => @width(word)) {
    var line = ""
    for c in row.chars {
      if not line.is_empty() and @width("{line}{c}") > max_width {
        lines.push(replace(edit line, ""))
      }

      line.push_char(c)
    }

    lines.push(line)
  }

  lines
}
