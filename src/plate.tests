import ./camera { Viewpoint }
import ./planet { Planet }
import ./scene { Scene }

expect [1, 4, 6, 8, 12, 24].map(column_count) == [1, 2, 3, 4, 4, 6]

// The globe fills this view, so lettering that strayed into it would show.
fn close_up(day: F64, eclipses: List<Text>) -> Panel {
  world = Planet { name: "P", tilt: 60.0, year: 360.0 }
  viewpoint = Viewpoint { azimuth: 0.0, elevation: 0.0, field: 0.6 }
  view = Scene(world, viewpoint, day)
  Panel {
    picture: picture.render(view, 32),
    caption: Caption { title: "Title", facts: [], eclipses },
    guides: Guides(world, viewpoint, day, view),
  }
}

fn Canvas.holds(self, view: Picture) -> Bool {
  for top in 0..=@height - view.side {
    for left in 0..=@width - view.side {
      if @at(left, top) != view.pixels[0] { continue }
      if List.filled_by(view.pixels.size, at => @at(left + at % view.side, top + at / view.side))
          == view.pixels {
        return true
      }
    }
  }

  false
}

test "every view is on the plate whole, however long the captions are" {
  long = List.filled(each(0, 12), "W".repeat(90))
  panels = [0.0, 20.0, 40.0, 60.0, 80.0].map(day => close_up(day, long))
  sheet = compose("W".repeat(90), "Subtitle", panels, 32)
  expect sheet.width == 1200 and panels.all(panel => sheet.holds(panel.picture))
}

test "the plate grows by a line for each eclipse" {
  [five, seven] = [5, 7].map(
    count => compose("P", "", [close_up(0.0, List.filled(count, "a" + ""))], 32).height
  ) else panic("two plates")
  expect seven - five == 31
}
