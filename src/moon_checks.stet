// Refuses moons that a planet may have, but that this run can't time or draw.
import cli
import ./failure { Failure }
import ./occasions { Occasion }
import ./planet { Planet }
import ./sky
import ./timetable

// A search is refused for any moon that's too fast, even one that --of and --on leave out.
pub fn check_periods(file: cli.File, world: Planet) {
  claim succeeds == every moon in world.moons { moon.period >= 0.001 }

  fast = world.moons.first_where(moon => moon.period < timetable.shortest_period) else return
  fail Failure.bad_input(
    "{file}: the moon {fast.name} has a `period` of {fast.period.without_exponent()} day, "
      + "but --find needs at least {timetable.shortest_period}"
  )
}

// Real moons can have orbits that cross, so only the days that are shown count.
pub fn check_apart(file: cli.File, world: Planet, occasions: [Occasion]) {
  for Occasion { day, .. } in occasions {
    (one, other) = sky.overlapping_moons(world.moons, day) else continue
    names = "{world.moons[one].name} and {world.moons[other].name}"
    fail Failure.bad_input("{file}: the moons {names} overlap on day {day}")
  }
}
