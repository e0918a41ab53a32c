// seasons PLANET --out PLATE
//
// Reads a planet, saves a plate of views around its year, and prints what each one shows.
// With --dome, it saves one round view in place of the plate.
import cli
import io
import system
import ./drawing { Drawing, draw_dome, draw_plate }
import ./failure { Failure }
import ./listing { full_list }
import ./moon_checks
import ./occasions { Plan }
import ./options { Options }
import ./planet { Planet }
import ./planner

fn read_planet(file: cli.File) -> Planet {
  source = io.read(file.path()) catch e { fail Failure.bad_input("{e}") }
  planet.parse(source) catch e { fail Failure.bad_input("{file}: {e}") }
}

// The options refuse several views for a dome, so its plan has just one.
fn draw(options: Options, world: Planet, plan: Plan) -> Drawing {
  proved require not options.dome or plan.occasions.size == 1

  // The drawing is of the viewpoint, size and kind that were given.
  claim result
    == if options.dome {
      draw_dome(world, options.viewpoint(world), plan.occasions[0], options.size)
    } else {
      draw_plate(world, options.viewpoint(world), plan.occasions, options.size)
    }

  viewpoint = options.viewpoint(world)
  if options.dome {
    draw_dome(world, viewpoint, plan.occasions[0], options.size)
  } else {
    draw_plate(world, viewpoint, plan.occasions, options.size)
  }
}

fn print_list(list: Str) {
  io.write_stdout(list) catch e { fail Failure.write_failed("the list is incomplete: {e}") }
}

fn run(options: Options) {
  // The drawing is of the planet that was read, on the days that the options ask for.
  claim before draw(asked, world, plan) {
    identical(asked, options)
      and (planner.plan_for(options, world) returns planned and identical(plan, planned))
      and any read_planet(file) returned given {
        identical(file, options.planet) and identical(world, given)
      }
  }

  // The file that's saved and the list that's printed are of that one drawing.
  claim before io.save(_, bytes, _) {
    any draw returned drawn { bytes == drawn.file }
  }

  claim if succeeds {
    io.save returned _ and draw.calls.size == 1 and any draw(_, _, plan) returned drawn {
      io.printed()
        == full_list(drawn.captions, if options.find { plan.passed_over } else { none }).bytes
    }
  }

  // A run that's refused saves nothing, and nor does one that has nothing to show.
  claim if fails Failure.none_shown { io.save never called }
  claim if fails Failure.bad_input(_) { io.save never called }

  world = read_planet(options.planet)
  is_input = io.is_same_file(options.planet.path(), options.out.path()) catch e {
    fail Failure.write_failed("{e}")
  }

  if is_input {
    fail Failure.bad_input("the plate would overwrite the planet's file")
  }

  options.check_pixel_count()
  plan = planner.plan_for(options, world)
  passed_over: Size? = if options.find { plan.passed_over } else { none }
  if plan.occasions.is_empty() {
    print_list(full_list([], passed_over))
    fail Failure.none_shown
  }

  moon_checks.check_apart(options.planet, world, plan.occasions)

  drawn = draw(options, world, plan)
  io.save(options.out.path(), drawn.file) catch e { fail Failure.write_failed("{e}") }

  print_list(full_list(drawn.captions, passed_over))
}

fn report_error(exit_code: u8, message: Str) -> u8 {
  io.report(exit_code, "seasons: {system.unquoted_line(message)}")
}

// The only way that a file changes is by one save, which replaces it whole or not at all. That's of
// the file which --out names, once it's been found not to be the planet's.
claim never uses files except [files.read, io.save]

claim before io.save(path, _, durable) {
  durable and io.save never called and any cli.read<Options>(_, _, _, _, _) returned options {
    identical(path, options.out.path())
      and io.is_same_file(options.planet.path(), path) returned false
  }
}

// Nothing is printed but the list, or the help.
claim never uses Stdout except [run, cli.read, cli.report]

fn main() -> u8 {
  // Once the options are accepted, it exits with 0 just when the run succeeded.
  claim run.calls.size <= 1
  claim cli.report called or (result == 0) == (run returned _)

  options = cli.read<Options>("seasons") catch e { return cli.report(e) }
  run(options) catch failure {
    return match failure {
      :none_shown => 1
      :bad_input(message) => report_error(2, message)
      :write_failed(message) => report_error(3, message)
    }
  }

  0
}
