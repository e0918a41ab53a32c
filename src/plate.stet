// Lays the views out on one sheet.
import ./canvas { Canvas }
import ./picture { Picture }

// The number of views in a row, chosen so that the plate is wider than it is tall.
fn column_count(view_count: Int) -> Int {
  rows = max((view_count * 2 / 3).isqrt(), 1)
  view_count.ceil_div(rows)
}

pub fn compose(pictures: [Picture], side: picture.Side) -> Canvas {
  require not pictures.is_empty()

  columns = column_count(pictures.size)
  var sheet = Canvas(columns * side, pictures.size.ceil_div(columns) * side)
  for index, view in pictures {
    paste(edit sheet, view, index % columns * side, index / columns * side)
  }

  sheet
}

fn paste(edit sheet: Canvas, view: Picture, left: Int, top: Int) {
  for at, pixel in view.pixels {
    sheet.set(left + at % view.side, top + at / view.side, pixel)
  }
}

expect [1, 4, 6, 8, 12, 24].map(column_count) == [1, 4, 3, 4, 6, 6]
