// seasons PLANET
import cli
import io
import system
import ./captions
import ./planet { Planet }
import ./sky { Day }

// Shows a ringed planet through its year.
data Options {
  planet: cli.File,   // a JSON file that describes the planet
  views: ViewCount?,  // show N days that are evenly spread over the year (default: 8)
  days: List<Day>,    // show this day, counted from the northern spring equinox
} where views is none or days.is_empty(), "give --views or --day, but not both"

Options is cli.Cli {
  planet as "PLANET", views as "-n --views N", days as "-d --day DAY"
}

type ViewCount = Int where 1 <= it <= 1000

fn Options.days_to_show(self, world: Planet) -> List<Day> {
  if @days.is_empty() { sky.days_around_year(world, @views else 8) } else { @days }
}

// The ways that a run can fail. Each one holds the message for the user.
type Failure = bad_input(Text) | write_failed(Text)

fn read_planet(file: cli.File) -> Planet {
  source = io.read(file.path()) catch e { fail Failure.bad_input("{e}") }
  planet.parse(source) catch e { fail Failure.bad_input("{file}: {e}") }
}

fn run(options: Options) {
  world = read_planet(options.planet)
  var listing = ""
  for index, day in options.days_to_show(world) {
    listing.add("{index + 1}. {captions.season(world, day)}\n  {captions.sunlight(world, day)}\n")
  }

  io.write_stdout(listing) catch e { fail Failure.write_failed("{e}") }
}

fn report_error(exit_code: u8, message: Str) -> u8 {
  io.report(exit_code, "seasons: {system.unquoted_line(message)}")
}

fn main() -> u8 {
  options = cli.read<Options>("seasons") catch e { return cli.report(e) }
  run(options) catch failure {
    return match failure {
      :bad_input(message) => report_error(2, message)
      :write_failed(message) => report_error(3, message)
    }
  }

  0
}
