// Finds when the moons' eclipses start and end, and puts them in order.
import ./alignment { Outlook }
import ./eclipses { Eclipse }
import ./planet { Planet }
import ./sky { Day }
import ./solids { Body }
import ./span { Span }

// Shorter eclipses are ignored. The allowance is for rounding: 1.001 - 1 isn't quite 0.001.
const shortest_eclipse = 0.001 - 2e-10

// A search strides over the days on which nothing can change, so it slows down where a shadow is
// about to touch or leave. These are its shortest steps. The first can't pass over an eclipse that
// counts, and the second can pass over only a break that's far too short to print.
const min_step_between = 0.0009
const min_step_during = 1e-6

// Those steps could pass over most of a faster moon's orbit, and join its eclipses into one.
pub const shortest_period = 0.001

pub spec fn can_time(world: Planet) -> Bool {
  every moon in world.moons { moon.period >= shortest_period }
}

// One eclipse, from its start to its end.
pub data Event { eclipse: Eclipse, days: Span }

// The globe, any rings, and then the moons as they were given.
pub fn bodies(world: Planet) -> List<Body> {
  var all: List<Body> = [:globe]
  if not world.rings.is_empty() { all.push(:rings) }
  for index in 0..world.moons.size { all.push(:moon(index)) }
  all
}

// Every eclipse that involves a moon, in order of caster and then receiver.
pub fn moon_eclipses(world: Planet) -> List<Eclipse> {
  all = bodies(world)
  pairs = all.flat_map(caster => all.map(receiver => Eclipse { caster, receiver }))
  pairs.filter(pair => pair.caster != pair.receiver and pair.involves_moon())
}

// Gives out a span's events a few days at a time, so that a search can stop early.
pub type Timetable { watches: List<Watch> }

// Events whose printed starts are the same will be in the order of `sought`.
pub fn Timetable.new(world: Planet, sought: [Eclipse], days: Span) -> Timetable {
  proved require can_time(world)

  Timetable {
    watches: sought.map(eclipse => Watch { world, eclipse, day: days.start, end: days.end }),
  }
}

// The events whose printed starts are before `limit`, apart from those that were taken already.
pub fn Timetable.take_until(edit self, limit: Day) -> List<Event> {
  var events = List<Event>()
  for edit watch in @watches {
    while watch.next_before(limit) is some(event) { events.push(event) }
  }

  events.sorted_by(event => span.rounded(event.days.start))
}

// The search for one caster's shadow on one receiver, which has got as far as `day`.
type Watch { world: read Planet, eclipse: Eclipse, day: Day, end: Day }

fn Watch.outlook(self, day: Day) -> Outlook { alignment.outlook(@world, @eclipse, day) }

fn Watch.next_before(edit self, limit: Day) -> Event? {
  // An event is in the days that this call went over, so it can't be taken again.
  claim @day >= old @day
  claim if result is some(event) { old @day <= event.days.start < event.days.end <= @day }

  var now = @outlook(@day)
  while @day < @end and is_printed_before(@day, limit) {
    if not now.is_eclipsed {
      now = @step(now)
      continue
    }

    start = @day
    while now.is_eclipsed and @day < @end { now = @step(now) }
    if @day - start >= shortest_eclipse {
      return Event { eclipse: @eclipse, days: Span { start, end: @day } }
    }
  }

  none
}

// Rounding is slow, and only matters near the limit.
fn is_printed_before(day: Day, limit: Day) -> Bool {
  day < limit - 0.001 or span.rounded(day) < limit
}

// Takes a step, but stops where an eclipse starts or ends. Returns the outlook from there.
fn Watch.step(edit self, now: Outlook) -> Outlook {
  require @day < @end

  claim old @day <= @day <= @end

  min_step = if now.is_eclipsed { min_step_during } else { min_step_between }
  var unchanged = @day
  @day = min(@day + now.steady_days.max_ignoring_nan(min_step), @end)
  next = @outlook(@day)
  if next.is_eclipsed == now.is_eclipsed { return next }

  loop {
    invariant old @day <= unchanged <= @day <= @end

    middle = (unchanged + @day) / 2.0
    if not unchanged < middle < @day { return @outlook(@day) }

    if @outlook(middle).is_eclipsed == now.is_eclipsed { unchanged = middle } else { @day = middle }
  }
}
