// seasons PLANET
import cli
import io
import system
import ./planet { Planet }

// Shows a ringed planet through its year.
data Options { planet: cli.File }

Options is cli.Cli { planet as "PLANET" }

// The ways that a run can fail. Each one holds the message for the user.
type Failure = bad_input(Text) | write_failed(Text)

fn read_planet(file: cli.File) -> Planet {
  source = io.read(file.path()) catch e { fail Failure.bad_input("{e}") }
  planet.parse(source) catch e { fail Failure.bad_input("{file}: {e}") }
}

fn run(options: Options) {
  world = read_planet(options.planet)
  io.write_stdout("{world.name}\n") catch e { fail Failure.write_failed("{e}") }
}

fn report_error(exit_code: u8, message: Str) -> u8 {
  io.report(exit_code, "seasons: {system.unquoted_line(message)}")
}

fn main() -> u8 {
  options = cli.read<Options>("seasons") catch e { return cli.report(e) }
  run(options) catch failure {
    return match failure {
      :bad_input(message) => report_error(2, message)
      :write_failed(message) => report_error(3, message)
    }
  }

  0
}
