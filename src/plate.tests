import ./camera { Viewpoint }
import ./measures { levels_apart }
import ./planet { Moon, Planet }
import ./scene { Scene }

expect [1, 4, 6, 8, 12, 24].map(column_count) == [1, 2, 3, 4, 4, 6]

// The globe fills this view, so lettering that strayed into it would show.
fn close_up(day: F64, eclipses: List<Text>) -> Panel {
  world = Planet { name: "P", tilt: 60.0, year: 360.0 }
  viewpoint = Viewpoint { azimuth: 0.0, elevation: 0.0, field: 0.6 }
  view = Scene(world, viewpoint, day)
  Panel {
    picture: picture.render(view, 32),
    caption: Caption { title: "Title", facts: [], eclipses },
    guides: Guides(world, viewpoint, view),
  }
}

fn Canvas.holds(self, view: Picture) -> Bool {
  for top in 0..=@height - view.side {
    for left in 0..=@width - view.side {
      if @at(left, top) != view.pixels[0] { continue }
      if List.filled_by(view.pixels.size, at => @at(left + at % view.side, top + at / view.side))
          == view.pixels {
        return true
      }
    }
  }

  false
}

test "every view is on the plate whole, however long the captions are" {
  long = List.filled(each(0, 12), "W".repeat(90))
  panels = [0.0, 20.0, 40.0, 60.0, 80.0].map(day => close_up(day, long))
  sheet = compose("W".repeat(90), "Subtitle", panels, 32)
  expect sheet.width == 1200 and panels.all(panel => sheet.holds(panel.picture))
}

test "the plate grows by a line for each eclipse" {
  [five, seven] = [5, 7].map(
    count => compose("P", "", [close_up(0.0, List.filled(count, "a" + ""))], 32).height
  ) else panic("two plates")
  expect seven - five == 31
}

// A pixel that isn't black.
data Mark { x: Int, y: Int, pixel: Pixel }

fn Canvas.marks(self) -> List<Mark> {
  var marks = List<Mark>()
  for y in 0..@height {
    for x in 0..@width {
      if @at(x, y) != canvas.black { marks.push(Mark { x, y, pixel: @at(x, y) }) }
    }
  }

  marks
}

// Rubs out the marks of `piece`, if they're all there with its corner at `left` and `top`.
fn Canvas.rub_out(edit self, piece: [Mark], left: Int, top: Int) -> Bool {
  // The edge of a stroke can round to the next level when it's drawn in another place.
  is_there = piece.all(mark => {
    top + mark.y < @height and levels_apart(mark.pixel, @at(left + mark.x, top + mark.y)) <= 1
  })

  if is_there {
    for mark in piece { @set(left + mark.x, top + mark.y, canvas.black) }
  }

  is_there
}

// Looks down from `top` for `piece`, rubs it out, and returns where its top was.
fn Canvas.rub_out_below(edit self, piece: Canvas, left: Int, top: Int) -> Int? {
  marks = piece.marks()
  for y in top..@height {
    if @rub_out(marks, left, y) { return y }
  }

  none
}

// These are for the narrowest column, of 400 pixels.
const letter_size = 400.0 / 48.0
const indent = 17.0

// Rubs out lines of text that are one below another, in the column that starts at `left`.
fn Canvas.rub_out_lines(edit self, lines: [(Text, F64, Pixel)], left: Int, top: Int) {
  var below = top
  for (text, scale, color) in lines {
    style = Style { size: scale * letter_size, color }
    var piece = Canvas(400, 40)
    style.write(edit piece, vec2(indent, style.size.ceil() + 2.5), text)
    below = whole(style.size) + (@rub_out_below(piece, left, below) else panic("no {text}"))
  }
}

// No two of these have the same picture, labels, map or caption.
fn numbered_panel(number: Size) -> Panel {
  moon = Moon { name: "Pip", radius: 0.2, orbit: 1.6, period: 77.0 }
  world = Planet { name: "P", tilt: 60.0, year: 360.0, moons: [moon] }
  viewpoint = Viewpoint { azimuth: 20.0, elevation: 30.0, follows_sun: true, field: 3.0 }
  day = 50.0 * F64(number)
  view = Scene(world, viewpoint, day)
  Panel {
    picture: picture.render(view, 100),
    caption: Caption {
      title: "Title {number}",
      facts: List.filled_by(3, line => "Fact {line} of {number}"),
      eclipses: List.filled_by(number * 7 % 12, line => "Eclipse {line} of {number}"),
    },
    guides: Guides(world, viewpoint, view),
  }
}

test "the plate has each view in order, with its own labels, caption and map, and nothing else" {
  panels = List.filled_by(5, numbered_panel)
  var sheet = compose("Heading", "Subtitle", panels, 100)
  sheet.rub_out_lines([("Heading", 2.6, white), ("Subtitle", 1.2, gray)], 0, 0)

  var bottoms = [0, 0, 0]  // of the last view in each column
  for index, panel in panels {
    left = 400 * (index % 3)
    var view = Canvas(100, 100)
    for at, pixel in panel.picture.pixels { view.set(at % 100, at / 100, pixel) }
    panel.guides.label(edit view, panel.picture, 0, 0, letter_size)
    top = sheet.rub_out_below(view, left + 150, bottoms[index % 3]) else panic("no view {index}")
    bottoms[index % 3] = top + 100

    Caption { title, facts, eclipses } = panel.caption
    var lines: List<(Text, F64, Pixel)> = [(title, 1.4, white)]
    for fact in facts { lines.push((fact, 1.0, gray)) }
    for eclipse in eclipses { lines.push((eclipse, 1.0, amber)) }
    sheet.rub_out_lines(lines, left, top + 100)

    var map = Canvas(75, 75)
    panel.guides.draw_map(edit map, vec2(37.5, 37.5), letter_size)
    expect sheet.rub_out(map.marks(), left + 325, top + 100)
  }

  expect sheet.marks() == []
}

test "a caption that's too wide goes on to more lines, and loses none of them" {
  caption = Caption { title: "T", facts: [], eclipses: ["mmmm mmmm mmmm (1 pixel)"] }
  expect caption_block(caption, 60.0, 10.0).lines.map(line => line.text).join("/")
    == "T/mmmm/mmmm/mmmm (1/pixel)"
}
