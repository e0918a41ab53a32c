// The command line. The comments on Options are what --help prints.
import cli
import ./camera { Viewpoint }
import ./failure { Failure }
import ./picture
import ./planet { Planet }
import ./sky { Day }

// The whole plate is held in memory, and this much of it takes about a minute to trace.
const max_traced_pixels = 100_000_000

// Draws a ringed planet through its year, and lists the eclipses in each view.
pub data Options {
  planet: cli.File,  // a JSON file that describes the planet
  out: cli.File,     // where to save the plate, as a PPM picture
  dome: Bool,        // save just one view, as a circle with black corners and no lettering
  // show N days, evenly spread over the span (default: 12, or 1 with --dome) (1 to 1000)
  views: Int?,
  days: List<Day>,  // show this day, counted from the northern spring equinox
  from: Day?,  // start the span on this day (default: 0)
  to: Day?,  // end the span on this day (default: a year after its start)
  find: Bool,  // show the first N eclipses of or by moons that can be seen in the span
  of: Text?,  // find only this body's shadow: a moon, "the globe" or "the rings"
  on: Text?,  // find only shadows on this body
  size: picture.Side = 480,  // the width of each view
  azimuth: planet.Angle = 40.0,  // stand this far along the Sun's path from its place on day 0
  elevation: planet.Latitude = 35.0,  // stand this far above the planet's orbit
  follow_sun: Bool,  // count the azimuth from the Sun's place on each day
  // show this far from the planet's center (default: the rings and near moons)
  field: camera.Field?,
}
  // The counts are limited here and not by their types, so that --dome's reason comes first.
  where not dome or ((views else 1) <= 1 and days.size <= 1),
    "--dome holds one view, so it can't go with --views above 1 or with more than one --day",
    1 <= (views else 1) <= max_views, "--views must be 1 to 1000",
    days.size <= max_views, "--day: can be given at most 1,000 times",
    views is none or days.is_empty(), "give --views or --day, but not both",
    days.is_empty() or (not find and from is none and to is none),
    "--day can't go with --find, --from or --to",
    find or (of is none and on is none), "--of and --on need --find"

pub Options is cli.Cli {
  planet as "PLANET"
  out as "-o --out PLATE"
  views as "-n --views N"
  days as "-d --day DAY"
  from as "--from DAY"
  to as "--to DAY"
  of as "--of NAME"
  on as "--on NAME"
  size as "-s --size PIXELS"
  azimuth as "--azimuth DEGREES"
  elevation as "--elevation DEGREES"
  field as "--field RADII"
}

const max_views = 1000

pub type ViewCount = Int where 1 <= it <= max_views

pub fn Options.viewpoint(self, world: Planet) -> Viewpoint {
  Viewpoint {
    azimuth: @azimuth,
    elevation: @elevation,
    follows_sun: @follow_sun,
    field: @field else camera.fitting_field(world),
  }
}

pub fn Options.view_count(self) -> ViewCount {
  if not @days.is_empty() { return @days.size }

  @views else if @dome { 1 } else { 12 }
}

pub fn Options.shape(self) -> picture.Shape {
  claim (result == :round) == @dome

  if @dome { :round } else { :square }
}

pub fn Options.check_pixel_count(self) {
  if @view_count() * @size * @size > max_traced_pixels {
    fail Failure.bad_input(
      "the views can't have more than {max_traced_pixels.with_commas()} pixels in all"
    )
  }
}
