// Draws what a run saves: a plate of views, or one round view for a dome.
import ./camera { Viewpoint }
import ./canvas
import ./captions { Caption }
import ./guides { Guides }
import ./occasions { Occasion }
import ./picture { Side }
import ./planet { Planet }
import ./plate { Panel }
import ./scene { Scene }

pub data Drawing {
  file: List<u8>,           // a PPM picture
  captions: List<Caption>,  // one for each view in it, in order
}

pub fn draw_dome(world: Planet, viewpoint: Viewpoint, occasion: Occasion, side: Side) -> Drawing {
  // The file is the round view and nothing else, and the caption is made from that same picture.
  claim {
    view = Scene(world, viewpoint, occasion.day)
    drawn = picture.render(view, side, :round)
    result.file == canvas.ppm(side, side, drawn.pixels)
      and result.captions == [Caption(0, world, occasion, view, drawn.sightings)]
  }

  view = Scene(world, viewpoint, occasion.day)
  drawn = picture.render(view, side, :round)
  Drawing {
    file: canvas.ppm(side, side, drawn.pixels),
    captions: [Caption(0, world, occasion, view, drawn.sightings)],
  }
}

pub fn draw_plate(
  world: Planet,
  viewpoint: Viewpoint,
  occasions: [Occasion],
  side: Side,
) -> Drawing {
  // The file and the captions are of the same panels.
  claim {
    panels = draw_panels(world, viewpoint, occasions, side)
    sheet = plate.compose(captions.title(world), captions.subtitle(world, viewpoint), panels, side)
    result.file == sheet.ppm() and result.captions == panels.map(panel => panel.caption)
  }

  panels = draw_panels(world, viewpoint, occasions, side)
  sheet = plate.compose(captions.title(world), captions.subtitle(world, viewpoint), panels, side)
  Drawing { file: sheet.ppm(), captions: panels.map(panel => panel.caption) }
}

pub fn draw_panels(
  world: Planet,
  viewpoint: Viewpoint,
  occasions: [Occasion],
  side: Side,
) -> List<Panel> {
  // Each occasion has a panel, in order, whose caption is made from that panel's own picture.
  claim result.size == occasions.size
  claim every index, panel in result {
    view = Scene(world, viewpoint, occasions[index].day)
    identical(panel.picture, picture.render(view, side, :square))
      and panel.caption == Caption(index, world, occasions[index], view, panel.picture.sightings)
      and identical(panel.guides, Guides(world, viewpoint, view))
  }

  List.filled_by(occasions.size, index => {
    view = Scene(world, viewpoint, occasions[index].day)
    drawn = picture.render(view, side, :square)
    caption = Caption(index, world, occasions[index], view, drawn.sightings)
    Panel { picture: drawn, caption, guides: Guides(world, viewpoint, view) }
  })
}
