import random
import ./planet { Moon }
import ./random_inputs { random_viewpoint, wandering_planet }

// Times the whole span first, and draws the whole view for each moment that it tries.
fn plain_find(observer: Observer, days: Span, wanted: Size) -> Plan {
  Observer { world, viewpoint, side, shape } = observer
  var plan = Plan {}, table = Timetable(world, timetable.moon_eclipses(world), days)
  for event in table.take_until(2e6) {
    Span { start, end } = event.days
    moments = [0.5, 0.3, 0.7, 0.1, 0.9].map(share => (start + share * (end - start)).round_to(4))
    chosen = moments.first_where(day => {
      sightings = picture.render(Scene(world, viewpoint, day), side, shape).sightings
      sightings.any(seen => seen.eclipse == event.eclipse)
        and sky.overlapping_moons(world.moons, day) is none
    })

    if chosen is some(day) {
      plan.occasions.push(Occasion { day, found: event })
    } else {
      plan.passed_over += 1
    }

    if plan.occasions.size == wanted { break }
  }

  plan
}

test "a search finds what a plain one does" {
  set_time_limit(120s)
  var rng = random.new(25), shown_count = 0, passed_count = 0
  for _ in 0..12 {
    // Slow moons spread the eclipses over many of the search's stretches.
    world = wandering_planet(edit rng)
    slow = Planet {
      ..world,
      year: 100.0,
      moons: world.moons.map(moon => Moon { ..moon, period: 15.0 * moon.period }),
    }

    observer = Observer { world: slow, viewpoint: random_viewpoint(edit rng, field: 4.0), side: 16 }
    (days, wanted) = (Span { start: 10.0 * rng.float(), end: 35.0 }, 1 + rng.below(9))
    plan = observer.find(timetable.moon_eclipses(slow), days, wanted)
    expect plan == plain_find(observer, days, wanted)
    shown_count += plan.occasions.size
    passed_count += plan.passed_over
  }

  expect shown_count > 20 and passed_count > 10
}

test "a round picture's search takes no moment whose shadow is only in a corner" {
  set_time_limit(120s)
  var rng = random.new(32), changed_count = 0
  for _ in 0..30 {
    // These views are close, so moons and rings often reach the corners.
    world = wandering_planet(edit rng)
    viewpoint = random_viewpoint(edit rng, field: 1.0 + rng.float())
    (square, days) = (Observer { world, viewpoint, side: 16 }, Span { start: 0.0, end: 1.0 })
    round = Observer { ..square, shape: :round }
    plan = round.find(timetable.moon_eclipses(world), days, 3)
    expect plan == plain_find(round, days, 3)
    if plan != square.find(timetable.moon_eclipses(world), days, 3) { changed_count += 1 }
  }

  expect changed_count > 3
}

test "a moment is skipped if any two moons overlap, and the others are tried in order" {
  // Far's shadow is in sight all through this span. Each twin meets Lone at one of its moments.
  moments = [9.23, 9.22, 9.24, 9.21, 9.25]
  skipped = each(0..=5)
  var moons: List<Moon> = [
    Moon { name: "Far", radius: 0.1, orbit: 25.0, period: 9.0 },
    Moon { name: "Lone", radius: 0.01, orbit: 40.0, period: 1e12, phase: 90.0 },
  ]
  for day in moments[..skipped] {
    moons.push(Moon { ..moons[1], name: "Twin {day}", period: 10.0, phase: 90.0 - 36.0 * day })
  }

  world = Planet { name: "P", tilt: 0.0, year: 360.0, moons }
  viewpoint = Viewpoint { azimuth: 20.0, elevation: 0.0, field: 1.5 }
  sought = [Eclipse { caster: :moon(0), receiver: :globe }]
  plan = Observer { world, viewpoint, side: 32 }.find(sought, Span { start: 9.205, end: 9.255 }, 12)
  expect plan.occasions.map(occasion => F64(occasion.day)) == moments[skipped..].first_items(1)
  expect plan.passed_over == skipped / 5
}
