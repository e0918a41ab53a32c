// Chooses the days of a run's views: those that were given, or some that are evenly spread, or
// those that a search finds.
import ./captions
import ./eclipses { Eclipse }
import ./failure { Failure }
import ./finder { Observer }
import ./moon_checks
import ./occasions { Plan }
import ./options { Options }
import ./picture
import ./planet { Planet }
import ./scene { Scene }
import ./solids { Body }
import ./span { Span }
import ./timetable

pub fn plan_for(options: Options, world: Planet) -> Plan {
  // A view is named for an eclipse only if its own picture has that shadow.
  claim if succeeds {
    every occasion in result.occasions {
      if occasion.found is some(event) {
        picture.shows(
          Scene(world, options.viewpoint(world), occasion.day),
          options.size,
          options.shape(),
          event.eclipse,
        )
      }
    }
  }

  within = span_asked_for(options, world) else {
    days = if options.days.is_empty() {
      span.days_around_year(world.year, options.view_count())
    } else {
      options.days
    }

    return Plan.of_days(days)
  }

  if not options.find { return Plan.of_days(within.spread(options.view_count())) }

  sought = sought_eclipses(options, world)
  moon_checks.check_periods(options.planet, world)
  observer = Observer {
    world,
    viewpoint: options.viewpoint(world),
    side: options.size,
    shape: options.shape(),
  }

  observer.find(sought, within, options.view_count())
}

// Returns none if no option asks for a span.
fn span_asked_for(options: Options, world: Planet) -> Span? {
  if not options.find and options.from is none and options.to is none { return none }

  start = (options.from else 0.0).abs()  // -0 would be printed with its sign.
  end: F64 = options.to else (start + world.year)
  if end > F64(span.last_day) {
    fail Failure.bad_input(
      "the span can't end past day {span.last_day.with_commas()}, but it ends on day {end}"
    )
  }

  if end <= start { fail Failure.bad_input("the span must end after it starts") }

  Span { start, end }
}

// Returns none if no name was given.
fn body_named(world: Planet, given: Text?) -> Body? {
  name = try given
  timetable.bodies(world).first_where(body => captions.name(world, body) == name)
    else fail Failure.bad_input("the planet has nothing that's named \"{name}\"")
}

// The eclipses that --of and --on keep.
fn sought_eclipses(options: Options, world: Planet) -> List<Eclipse> {
  (of, on) = (body_named(world, options.of), body_named(world, options.on))
  if of is some(caster) and on is some(receiver) {
    if caster == receiver {
      fail Failure.bad_input("--of and --on can't name the same body")
    }

    if not (Eclipse { caster, receiver }).involves_moon() {
      fail Failure.bad_input("--find looks only for eclipses that involve a moon")
    }
  }

  timetable.moon_eclipses(world).filter(eclipse => {
    (of is none or of == eclipse.caster) and (on is none or on == eclipse.receiver)
  })
}
