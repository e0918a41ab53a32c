import math { tau }
import random
import ./planet { Moon, Ring }
import ./random_inputs { wandering_planet }

fn all_events(world: Planet, start: Day, end: Day) -> List<Event> {
  var table = Timetable(world, moon_eclipses(world), Span { start, end })
  table.take_until(end + 1.0)
}

fn upright(moon: Moon) -> Planet { Planet { name: "P", tilt: 0.0, year: 360.0, moons: [moon] } }

const far = Moon { name: "Far", radius: 0.1, orbit: 25.0, period: 9.0 }

test "a moon of any size has two eclipses a month, at the times that a formula gives" {
  (radius, from) = (each(1.0, 0.1, 1e-6, 5e-324), each(0.0, 999_000.0))
  month = 1.0 / (1.0 / 9.0 - 1.0 / 360.0)
  half = ((1.0 + radius) / 25.0).asin() / tau * month
  events = all_events(upright(Moon { ..far, radius }), from, from + 360.0)
  expect events.size == 79
  for index, event in events {
    middle = from + F64(index) * month / 2.0
    expect (event.eclipse.receiver == :globe) == (index % 2 == 0)
    expect (event.days.start - max(middle - half, from)).abs() < 1e-9
    expect (event.days.end - min(middle + half, from + 360.0)).abs() < 1e-9
  }
}

test "an eclipse is found if it lasts a thousandth of a day, and not if it's shorter" {
  (length, count) = each((0.001001, 78), (0.000999, 0))
  orbit = 1.1 / (length / 2.0 * tau * (1.0 / 9.0 - 1.0 / 360.0)).sin()
  expect all_events(upright(Moon { ..far, orbit }), 1.0, 361.0).size == count
}

test "an eclipse is cut at the span's ends before its length is judged" {
  world = upright(far)
  expect all_events(world, 9.22, 9.221).map(event => event.days)
    == [Span { start: 9.22, end: 9.221 }]
  expect all_events(world, 9.22, 9.2209).is_empty()
  expect all_events(world, 9.0, 9.167).is_empty() and all_events(world, 9.295, 10.0).is_empty()
}

test "a shadow that grazes the pole by a billionth of a radius is found" {
  // The Sun hardly moves, and this moon is at the top of its orbit as it passes in front.
  (depth, count) = each((1e-9, 1), (-1e-9, 0))
  inclination = ((0.9 - depth) / 3.0).asin().to_degrees()
  moon = Moon { ..far, orbit: 3.0, period: 400.0, inclination, node: -90.0 }
  world = Planet { ..upright(moon), year: 1e15, flattening: 0.2 }
  expect all_events(world, 0.0, 200.0).size == count
}

test "a shadow that only just fits inside the rings makes two eclipses, and otherwise one" {
  // The Sun stands over the pole on day 250,000, when this moon passes over it too.
  (inner, count) = each((1.0001, 2), (1.0, 1))
  moon = Moon { ..far, radius: 1.0, orbit: 4.0, period: 2.0, inclination: 89.9999, phase: 90.0 }
  world = Planet {
    ..upright(moon),
    tilt: 90.0,
    year: 1e6,
    rings: [Ring { inner, outer: 2.0, opacity: 0.5 }],
  }

  expect all_events(world, 249_999.6, 250_000.4).count(event => event.eclipse.receiver == :rings)
    == count
}

test "an equinox doesn't split an eclipse, and those that start together go by caster, then receiver" {
  moons = [Moon { ..far, name: "Z", orbit: 1.7 }, Moon { ..far, name: "A", radius: 0.2 }]
  rings = [Ring { inner: 1.5, outer: 2.0, opacity: 0.5 }]
  events = all_events(Planet { ..upright(far), tilt: 30.0, rings, moons }, 359.99, 360.01)
  expect events.all(event => event.days == Span { start: 359.99, end: 360.01 })
  expect events.map(event => (event.eclipse.caster, event.eclipse.receiver)) == [
    (:rings, :moon(0)),
    (:moon(0), :globe),
    (:moon(0), :rings),
    (:moon(1), :globe),
    (:moon(1), :rings),
    (:moon(1), :moon(0)),
  ]
}

test "the order goes by the printed start, and not by the exact one" {
  moons = [far, Moon { ..far, name: "Early", phase: 0.0001 }]
  events = all_events(Planet { ..upright(far), moons }, 9.0, 10.0)
  [first, second] =
    events.filter(event => event.eclipse.receiver == :globe) else panic("two eclipses")
  expect first.eclipse.caster == :moon(0) and second.days.start < first.days.start
}

// Looks at evenly spread days. Returns the first and the last of each run that has the eclipse.
fn plain_search(world: Planet, eclipse: Eclipse, start: Day, step: F64, count: Int) -> List<Span> {
  var runs = List<Span>(), was_eclipsed = false
  for index in 0..=count {
    day = start + step * F64(index)
    is_eclipsed = alignment.outlook(world, eclipse, day).is_eclipsed
    if is_eclipsed and not was_eclipsed { runs.push(Span { start: day, end: day }) }
    if is_eclipsed { runs[runs.size - 1].end = day }
    was_eclipsed = is_eclipsed
  }

  runs
}

test "the events are those that a search in even steps finds" {
  var rng = random.new(23), event_count = 0
  for _ in 0..30 {
    (world, start, step) = (wandering_planet(edit rng), 100.0 * rng.float(), 0.0004)
    events = all_events(world, start, start + 4000.0 * step)
    for eclipse in moon_eclipses(world) {
      found = events.filter(event => event.eclipse == eclipse)
      expected =
        plain_search(world, eclipse, start, step, 4000).filter(run => run.end - run.start > 0.0007)
      expect found.size == expected.size
      for index, run in expected {
        expect run.start - step < found[index].days.start <= run.start
        expect run.end <= found[index].days.end < run.end + step
      }
    }

    event_count += events.size
  }

  expect event_count > 200
}

test "taking the events a few at a time gives each once, and in the same order" (seed: u32) {
  var rng = random.new(seed)
  world = wandering_planet(edit rng)
  events = all_events(world, 1.0, 4.0)

  // These limits are right on a start, or within its rounding.
  limits = events.flat_map(event => [event.days.start, span.rounded(event.days.start)])
  var table = Timetable(world, moon_eclipses(world), Span { start: 1.0, end: 4.0 })
  var taken = List<Event>()
  for limit in limits.sorted_by(day => day) + [5.0] { taken += table.take_until(limit) }
  expect taken == events
}
