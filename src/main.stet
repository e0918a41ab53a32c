// seasons PLANET --out PLATE
//
// Reads a planet, saves a plate of views around its year, and prints what each one shows.
// With --dome, it saves one round view in place of the plate.
import cli
import io
import system
import ./camera { Viewpoint }
import ./canvas
import ./captions { Caption }
import ./failure { Failure }
import ./guides { Guides }
import ./moon_checks
import ./occasions { Occasion }
import ./options { Options }
import ./picture
import ./planet { Planet }
import ./planner
import ./plate { Panel }
import ./scene { Scene }

fn read_planet(file: cli.File) -> Planet {
  source = io.read(file.path()) catch e { fail Failure.bad_input("{e}") }
  planet.parse(source) catch e { fail Failure.bad_input("{file}: {e}") }
}

fn draw_panels(
  world: Planet,
  viewpoint: Viewpoint,
  days: [Occasion],
  side: picture.Side,
  shape: picture.Shape = :square,
) -> List<Panel> {
  // Each day has a panel, in order, whose caption is made from that panel's own picture.
  claim result.size == days.size
  claim every index, panel in result {
    view = Scene(world, viewpoint, days[index].day)
    identical(panel.picture, picture.render(view, side, shape))
      and panel.caption == Caption(index, world, days[index], view, panel.picture.sightings)
      and identical(panel.guides, Guides(world, viewpoint, view))
  }

  List.filled_by(days.size, index => {
    view = Scene(world, viewpoint, days[index].day)
    drawn = picture.render(view, side, shape)
    caption = Caption(index, world, days[index], view, drawn.sightings)
    Panel { picture: drawn, caption, guides: Guides(world, viewpoint, view) }
  })
}

fn list_captions(panels: [Panel]) -> Text {
  claim result == panels.map(panel => panel.caption.listing()).join("\n")

  panels.map(panel => panel.caption.listing()).join("\n")
}

// All that a run prints.
fn full_list(panels: [Panel], passed_over: Size?) -> Text {
  claim if passed_over is none { result == list_captions(panels) }
  claim if passed_over is some(count) and not panels.is_empty() {
    result.bytes
      == list_captions(panels).bytes + "\nShown: {panels.size}. Passed over: {count}.\n".bytes
  }

  count = passed_over else return list_captions(panels)
  counts = "Shown: {panels.size}. Passed over: {count}.\n"
  if panels.is_empty() { counts } else { "{list_captions(panels)}\n{counts}" }
}

fn print_list(list: Str) {
  io.write_stdout(list) catch e { fail Failure.write_failed("the list is incomplete: {e}") }
}

fn run(options: Options) {
  // The panels are of the planet, viewpoint, days, size and shape that were given.
  claim before draw_panels(world, viewpoint, days, side, shape) {
    identical(viewpoint, options.viewpoint(world))
      and (planner.plan_for(options, world) returns plan and identical(days, plan.occasions[..]))
      and side == options.size
      and (shape == :round) == options.dome
      and any read_planet(file) returned given {
        identical(file, options.planet) and identical(world, given)
      }
  }

  // The plate or the dome picture that's saved and the list that's printed are of the same panels.
  claim before plate.compose(_, _, panels, _) {
    any draw_panels returned drawn { identical(panels, drawn) }
  }

  claim before io.save(_, bytes, _) {
    if options.dome {
      any draw_panels returned panels {
        panels.size == 1
          and bytes == canvas.ppm(options.size, options.size, panels[0].picture.pixels)
      }
    } else {
      any plate.compose returned sheet { bytes == sheet.ppm() }
    }
  }

  claim if succeeds {
    io.save returned _ and draw_panels.calls.size == 1 and any draw_panels returned panels {
      any planner.plan_for returned plan {
        io.printed() == full_list(panels, if options.find { plan.passed_over } else { none }).bytes
      }
    }
  }

  // A run that's refused saves nothing, and nor does one that has nothing to show.
  claim if fails Failure.none_shown { io.save never called }
  claim if fails Failure.bad_input(_) { io.save never called }

  world = read_planet(options.planet)
  is_input = io.is_same_file(options.planet.path(), options.out.path()) catch e {
    fail Failure.write_failed("{e}")
  }

  if is_input {
    fail Failure.bad_input("the plate would overwrite the planet's file")
  }

  options.check_pixel_count()
  plan = planner.plan_for(options, world)
  passed_over: Size? = if options.find { plan.passed_over } else { none }
  if plan.occasions.is_empty() {
    print_list(full_list([], passed_over))
    fail Failure.none_shown
  }

  moon_checks.check_apart(options.planet, world, plan.occasions)

  viewpoint = options.viewpoint(world)
  panels = draw_panels(world, viewpoint, plan.occasions, options.size, options.shape())
  file = if options.dome {
    canvas.ppm(options.size, options.size, panels[0].picture.pixels)
  } else {
    subtitle = captions.subtitle(world, viewpoint)
    plate.compose(captions.title(world), subtitle, panels, options.size).ppm()
  }

  io.save(options.out.path(), file) catch e { fail Failure.write_failed("{e}") }

  print_list(full_list(panels, passed_over))
}

fn report_error(exit_code: u8, message: Str) -> u8 {
  io.report(exit_code, "seasons: {system.unquoted_line(message)}")
}

// The only way that a file changes is by one save, which replaces it whole or not at all. That's of
// the file which --out names, once it's been found not to be the planet's.
claim never uses files except [files.read, io.save]

claim before io.save(path, _, durable) {
  durable and io.save never called and any cli.read<Options>(_, _, _, _, _) returned options {
    identical(path, options.out.path())
      and io.is_same_file(options.planet.path(), path) returned false
  }
}

// Nothing is printed but the list, or the help.
claim never uses Stdout except [run, cli.read, cli.report]

fn main() -> u8 {
  // Once the options are accepted, it exits with 0 just when the run succeeded.
  claim run.calls.size <= 1
  claim cli.report called or (result == 0) == (run returned _)

  options = cli.read<Options>("seasons") catch e { return cli.report(e) }
  run(options) catch failure {
    return match failure {
      :none_shown => 1
      :bad_input(message) => report_error(2, message)
      :write_failed(message) => report_error(3, message)
    }
  }

  0
}
