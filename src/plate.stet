// Lays the views out on one sheet, with a heading, and a caption below each.
import vectors { vec2 }
import ./canvas { Canvas, Pixel }
import ./captions { Caption }
import ./font { Style }
import ./guides { Guides, map_reach }
import ./ink { whole }
import ./picture { Picture, Side }

pub data Panel { picture: Picture, caption: Caption, guides: Guides }

const white = Pixel { red: 236, green: 240, blue: 246 }
const gray = Pixel { red: 160, green: 172, blue: 190 }
const amber = Pixel { red: 255, green: 196, blue: 110 }

// A column is never narrower than this, so that its caption can be read.
const min_column_width = 400

// Lines of text, one below another.
type Block { width: F64, height: F64 = 0.0, lines: List<Line> = [] }
data Line { text: Text, style: Style, baseline: F64 }

spec fn Block.texts(self) -> [Text] { @lines.map(line => line.text) }

fn Block.add(edit self, text: Str, style: Style) {
  claim @texts() == (old self).texts() + style.wrap(text, @width)
  claim identical(@width, old @width)

  for line in style.wrap(text, @width) {
    @lines.push(Line { text: line, style, baseline: @height + 1.2 * style.size })
    @height += 1.85 * style.size
  }
}

fn Block.draw(self, edit sheet: Canvas, left: Int, top: Int) {
  for line in @lines {
    line.style.write(edit sheet, vec2(F64(left), F64(top) + line.baseline.round() + 0.5), line.text)
  }
}

// The number of views in a row, for a grid that's nearly square.
fn column_count(view_count: Int) -> Int { view_count.ceil_div(view_count.isqrt()) }

// Every panel's picture is `side` pixels wide.
pub fn compose(title: Str, subtitle: Str, panels: [Panel], side: Side) -> Canvas {
  require not panels.is_empty()

  column_width = max(side, min_column_width)
  unit = F64(column_width) / 48.0  // the height of ordinary lettering
  margin = whole(2.0 * unit)
  columns = column_count(panels.size)

  var heading = Block { width: F64(columns * column_width - 2 * margin) }
  heading.add(title, Style { size: 2.6 * unit, color: white })
  heading.add(subtitle, Style { size: 1.2 * unit, color: gray })

  map_side = 2.0 * map_reach * unit
  caption_width = F64(column_width - margin) - map_side
  blocks = panels.map(panel => caption_block(panel.caption, caption_width, unit))
  var tops: List<Int> = [margin + whole(heading.height)]
  for row in blocks.chunks(columns) {
    tallest = row.map(block => block.height).max() else panic("a row has a panel")
    tops.push(tops[tops.size - 1] + side + whole(max(tallest, map_side)) + margin)
  }

  var sheet = Canvas(columns * column_width, tops[tops.size - 1])
  heading.draw(edit sheet, margin, margin)
  for index, panel in panels {
    (left, top) = (index % columns * column_width, tops[index / columns])
    view_left = left + (column_width - side) / 2
    paste(edit sheet, panel.picture, view_left, top)
    panel.guides.label(edit sheet, panel.picture, view_left, top, unit)
    blocks[index].draw(edit sheet, left + margin, top + side)
    map_center = vec2(F64(left + column_width) - map_side / 2.0, F64(top + side) + map_side / 2.0)
    panel.guides.draw_map(edit sheet, map_center, unit)
  }

  sheet
}

fn caption_block(caption: Caption, width: F64, unit: F64) -> Block {
  // The block has the whole caption, in order, and nothing else.
  claim result.texts()
    == Style { size: 1.4 * unit, color: white }.wrap(caption.title, width)
      + caption.facts.flat_map(fact => Style { size: unit, color: gray }.wrap(fact, width))
      + caption.eclipses.flat_map(line => Style { size: unit, color: amber }.wrap(line, width))

  var block = Block { width }
  block.add(caption.title, Style { size: 1.4 * unit, color: white })
  for fact in caption.facts { block.add(fact, Style { size: unit, color: gray }) }
  for eclipse in caption.eclipses { block.add(eclipse, Style { size: unit, color: amber }) }
  block
}

fn paste(edit sheet: Canvas, view: Picture, left: Int, top: Int) {
  for at, pixel in view.pixels {
    sheet.set(left + at % view.side, top + at / view.side, pixel)
  }
}
