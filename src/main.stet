// seasons PLANET --out PLATE
//
// Reads a planet, saves a plate of views around its year, and prints what each one shows.
// With --dome, it saves one round view in place of the plate.
import cli
import io
import system
import ./camera { Viewpoint }
import ./canvas
import ./captions { Caption }
import ./eclipses { Eclipse }
import ./finder { Observer }
import ./guides { Guides }
import ./occasions { Occasion, Plan }
import ./picture
import ./planet { Planet }
import ./plate { Panel }
import ./scene { Scene }
import ./sky { Day }
import ./solids { Body }
import ./span { Span }
import ./timetable

// The whole plate is held in memory, and this much of it takes about a minute to trace.
const max_traced_pixels = 100_000_000

// Draws a ringed planet through its year, and lists the eclipses in each view.
data Options {
  planet: cli.File,  // a JSON file that describes the planet
  out: cli.File,     // where to save the plate, as a PPM picture
  dome: Bool,        // save just one view, as a circle with black corners and no lettering
  // show N days, evenly spread over the span (default: 12, or 1 with --dome) (1 to 1000)
  views: Int?,
  days: List<Day>,  // show this day, counted from the northern spring equinox
  from: Day?,  // start the span on this day (default: 0)
  to: Day?,  // end the span on this day (default: a year after its start)
  find: Bool,  // show the first N eclipses of or by moons that can be seen in the span
  of: Text?,  // find only this body's shadow: a moon, "the globe" or "the rings"
  on: Text?,  // find only shadows on this body
  size: picture.Side = 480,  // the width of each view
  azimuth: planet.Angle = 40.0,  // stand this far along the Sun's path from its place on day 0
  elevation: planet.Latitude = 35.0,  // stand this far above the planet's orbit
  follow_sun: Bool,  // count the azimuth from the Sun's place on each day
  // show this far from the planet's center (default: the rings and near moons)
  field: camera.Field?,
}
  // The counts are limited here and not by their types, so that --dome's reason comes first.
  where not dome or ((views else 1) <= 1 and days.size <= 1),
    "--dome holds one view, so it can't go with --views above 1 or with more than one --day",
    1 <= (views else 1) <= max_views, "--views must be 1 to 1000",
    days.size <= max_views, "--day: can be given at most 1,000 times",
    views is none or days.is_empty(), "give --views or --day, but not both",
    days.is_empty() or (not find and from is none and to is none),
    "--day can't go with --find, --from or --to",
    find or (of is none and on is none), "--of and --on need --find"

Options is cli.Cli {
  planet as "PLANET"
  out as "-o --out PLATE"
  views as "-n --views N"
  days as "-d --day DAY"
  from as "--from DAY"
  to as "--to DAY"
  of as "--of NAME"
  on as "--on NAME"
  size as "-s --size PIXELS"
  azimuth as "--azimuth DEGREES"
  elevation as "--elevation DEGREES"
  field as "--field RADII"
}

const max_views = 1000

type ViewCount = Int where 1 <= it <= max_views

fn Options.viewpoint(self, world: Planet) -> Viewpoint {
  Viewpoint {
    azimuth: @azimuth,
    elevation: @elevation,
    follows_sun: @follow_sun,
    field: @field else camera.fitting_field(world),
  }
}

fn Options.view_count(self) -> ViewCount {
  if not @days.is_empty() { return @days.size }

  @views else if @dome { 1 } else { 12 }
}

fn Options.shape(self) -> picture.Shape {
  if @dome { :round } else { :square }
}

// Returns none if no option asks for a span.
fn Options.span(self, world: Planet) -> Span? {
  if not @find and @from is none and @to is none { return none }

  start = (@from else 0.0).abs()  // -0 would be printed with its sign.
  end: F64 = @to else (start + world.year)
  if end > F64(span.last_day) {
    fail Failure.bad_input(
      "the span can't end past day {span.last_day.with_commas()}, but it ends on day {end}"
    )
  }

  if end <= start { fail Failure.bad_input("the span must end after it starts") }

  Span { start, end }
}

// Returns none if no name was given.
fn body_named(world: Planet, given: Text?) -> Body? {
  name = try given
  timetable.bodies(world).first_where(body => captions.name(world, body) == name)
    else fail Failure.bad_input("the planet has nothing that's named \"{name}\"")
}

// The eclipses that --of and --on keep.
fn Options.sought(self, world: Planet) -> List<Eclipse> {
  (of, on) = (body_named(world, @of), body_named(world, @on))
  if of is some(caster) and on is some(receiver) {
    if caster == receiver {
      fail Failure.bad_input("--of and --on can't name the same body")
    }

    if not (Eclipse { caster, receiver }).involves_moon() {
      fail Failure.bad_input("--find looks only for eclipses that involve a moon")
    }
  }

  timetable.moon_eclipses(world).filter(eclipse => {
    (of is none or of == eclipse.caster) and (on is none or on == eclipse.receiver)
  })
}

fn Options.plan(self, world: Planet) -> Plan {
  // A view is named for an eclipse only if its own picture has that shadow.
  claim if succeeds {
    every occasion in result.occasions {
      if occasion.found is some(event) {
        picture.shows(Scene(world, @viewpoint(world), occasion.day), @size, @shape(), event.eclipse)
      }
    }
  }

  within = @span(world) else {
    days = if @days.is_empty() { span.days_around_year(world.year, @view_count()) } else { @days }
    return Plan.of_days(days)
  }

  if not @find { return Plan.of_days(within.spread(@view_count())) }

  sought = @sought(world)
  check_periods(@planet, world)
  observer = Observer { world, viewpoint: @viewpoint(world), side: @size, shape: @shape() }
  observer.find(sought, within, @view_count())
}

// The ways that a run can fail. A text is the message for the user.
type Failure = none_shown | bad_input(Text) | write_failed(Text)

fn read_planet(file: cli.File) -> Planet {
  source = io.read(file.path()) catch e { fail Failure.bad_input("{e}") }
  planet.parse(source) catch e { fail Failure.bad_input("{file}: {e}") }
}

// A search is refused for any moon that's too fast, even one that --of and --on leave out.
fn check_periods(file: cli.File, world: Planet) {
  claim succeeds == every moon in world.moons { moon.period >= 0.001 }

  fast = world.moons.first_where(moon => moon.period < timetable.shortest_period) else return
  fail Failure.bad_input(
    "{file}: the moon {fast.name} has a `period` of {fast.period.without_exponent()} day, "
      + "but --find needs at least {timetable.shortest_period}"
  )
}

// Real moons can have orbits that cross, so only the days that are shown count.
fn check_moons_apart(file: cli.File, world: Planet, days: [Occasion]) {
  for Occasion { day, .. } in days {
    (one, other) = sky.overlapping_moons(world.moons, day) else continue
    names = "{world.moons[one].name} and {world.moons[other].name}"
    fail Failure.bad_input("{file}: the moons {names} overlap on day {day}")
  }
}

fn draw_panels(
  world: Planet,
  viewpoint: Viewpoint,
  days: [Occasion],
  side: picture.Side,
  shape: picture.Shape = :square,
) -> List<Panel> {
  // Each day has a panel, in order, whose caption is made from that panel's own picture.
  claim result.size == days.size
  claim every index, panel in result {
    view = Scene(world, viewpoint, days[index].day)
    identical(panel.picture, picture.render(view, side, shape))
      and panel.caption == Caption(index, world, days[index], view, panel.picture.sightings)
      and identical(panel.guides, Guides(world, viewpoint, view))
  }

  List.filled_by(days.size, index => {
    view = Scene(world, viewpoint, days[index].day)
    drawn = picture.render(view, side, shape)
    caption = Caption(index, world, days[index], view, drawn.sightings)
    Panel { picture: drawn, caption, guides: Guides(world, viewpoint, view) }
  })
}

fn list_captions(panels: [Panel]) -> Text {
  claim result == panels.map(panel => panel.caption.listing()).join("\n")

  panels.map(panel => panel.caption.listing()).join("\n")
}

// All that a run prints.
fn full_list(panels: [Panel], passed_over: Size?) -> Text {
  claim if passed_over is none { result == list_captions(panels) }
  claim if passed_over is some(count) and not panels.is_empty() {
    result.bytes
      == list_captions(panels).bytes + "\nShown: {panels.size}. Passed over: {count}.\n".bytes
  }

  count = passed_over else return list_captions(panels)
  counts = "Shown: {panels.size}. Passed over: {count}.\n"
  if panels.is_empty() { counts } else { "{list_captions(panels)}\n{counts}" }
}

fn print_list(list: Str) {
  io.write_stdout(list) catch e { fail Failure.write_failed("the list is incomplete: {e}") }
}

fn run(options: Options) {
  // The panels are of the planet, viewpoint, days, size and shape that were given.
  claim before draw_panels(world, viewpoint, days, side, shape) {
    identical(viewpoint, options.viewpoint(world))
      and (options.plan(world) returns plan and identical(days, plan.occasions[..]))
      and side == options.size
      and (shape == :round) == options.dome
      and any read_planet(file) returned given {
        identical(file, options.planet) and identical(world, given)
      }
  }

  // The plate or the dome picture that's saved and the list that's printed are of the same panels.
  claim before plate.compose(_, _, panels, _) {
    any draw_panels returned drawn { identical(panels, drawn) }
  }

  claim before io.save(_, bytes, _) {
    if options.dome {
      any draw_panels returned panels {
        panels.size == 1
          and bytes == canvas.ppm(options.size, options.size, panels[0].picture.pixels)
      }
    } else {
      any plate.compose returned sheet { bytes == sheet.ppm() }
    }
  }

  claim if succeeds {
    io.save returned _ and draw_panels.calls.size == 1 and any draw_panels returned panels {
      any Options.plan returned plan {
        io.printed() == full_list(panels, if options.find { plan.passed_over } else { none }).bytes
      }
    }
  }

  // A run that's refused saves nothing, and nor does one that has nothing to show.
  claim if fails Failure.none_shown { io.save never called }
  claim if fails Failure.bad_input(_) { io.save never called }

  world = read_planet(options.planet)
  is_input = io.is_same_file(options.planet.path(), options.out.path()) catch e {
    fail Failure.write_failed("{e}")
  }

  if is_input {
    fail Failure.bad_input("the plate would overwrite the planet's file")
  }

  if options.view_count() * options.size * options.size > max_traced_pixels {
    fail Failure.bad_input(
      "the views can't have more than {max_traced_pixels.with_commas()} pixels in all"
    )
  }

  plan = options.plan(world)
  passed_over: Size? = if options.find { plan.passed_over } else { none }
  if plan.occasions.is_empty() {
    print_list(full_list([], passed_over))
    fail Failure.none_shown
  }

  check_moons_apart(options.planet, world, plan.occasions)

  viewpoint = options.viewpoint(world)
  panels = draw_panels(world, viewpoint, plan.occasions, options.size, options.shape())
  file = if options.dome {
    canvas.ppm(options.size, options.size, panels[0].picture.pixels)
  } else {
    subtitle = captions.subtitle(world, viewpoint)
    plate.compose(captions.title(world), subtitle, panels, options.size).ppm()
  }

  io.save(options.out.path(), file) catch e { fail Failure.write_failed("{e}") }

  print_list(full_list(panels, passed_over))
}

fn report_error(exit_code: u8, message: Str) -> u8 {
  io.report(exit_code, "seasons: {system.unquoted_line(message)}")
}

// The only way that a file changes is by one save, which replaces it whole or not at all. That's of
// the file which --out names, once it's been found not to be the planet's.
claim never uses files except [files.read, io.save]

claim before io.save(path, _, durable) {
  durable and io.save never called and any cli.read<Options>(_, _, _, _, _) returned options {
    identical(path, options.out.path())
      and io.is_same_file(options.planet.path(), path) returned false
  }
}

// Nothing is printed but the list, or the help.
claim never uses Stdout except [run, cli.read, cli.report]

fn main() -> u8 {
  // Once the options are accepted, it exits with 0 just when the run succeeded.
  claim run.calls.size <= 1
  claim cli.report called or (result == 0) == (run returned _)

  options = cli.read<Options>("seasons") catch e { return cli.report(e) }
  run(options) catch failure {
    return match failure {
      :none_shown => 1
      :bad_input(message) => report_error(2, message)
      :write_failed(message) => report_error(3, message)
    }
  }

  0
}
