// Chooses the days for --find.
import parallel
import ./camera { Viewpoint }
import ./eclipses { Eclipse }
import ./occasions { Occasion, Plan }
import ./picture { Shape, Side }
import ./planet { Planet }
import ./scene { Scene }
import ./sky { Day }
import ./span { Span }
import ./spotting
import ./timetable { Event, Timetable }

// How many tenths of the way through an eclipse to look, in order.
const tenths_to_try: [Size; 5] = [5, 3, 7, 1, 9]

// A search times this many days' eclipses at once, and looks for this many of them side by side.
const days_at_once = 10.0
const events_at_once = 64

// All that a view depends on, apart from its day.
pub data Observer { world: read Planet, viewpoint: Viewpoint, side: Side, shape: Shape = :square }

// The view is named for an eclipse that it has, and has no moons that overlap.
spec fn Observer.confirms(self, occasion: Occasion) -> Bool {
  occasion.found is some(event)
    and picture.shows(Scene(@world, @viewpoint, occasion.day), @side, @shape, event.eclipse)
    and sky.overlapping_moons(@world.moons, occasion.day) is none
}

// Takes the span's eclipses in order, until `wanted` of them have been shown.
pub fn Observer.find(self, sought: [Eclipse], days: Span, wanted: Size) -> Plan {
  require wanted > 0
  proved require timetable.can_time(@world)

  claim result.occasions.size <= wanted
  claim every occasion in result.occasions { @confirms(occasion) }

  var plan = Plan {}, table = Timetable(@world, sought, days), limit = days.start
  while limit <= days.end + 1.0 {  // A start can round to just past the span's end.
    limit += days_at_once
    events = table.take_until(limit)
    for batch in events.chunks(events_at_once) {
      @look_for(batch, wanted, edit plan)
      if plan.occasions.size == wanted { return plan }
    }
  }

  plan
}

fn Observer.look_for(self, events: [Event], wanted: Size, edit plan: Plan) {
  proved require plan.occasions.size <= wanted
  proved require every occasion in plan.occasions { @confirms(occasion) }

  claim plan.occasions.size <= wanted
  claim every occasion in plan.occasions { @confirms(occasion) }

  moments = parallel.map(events, event => @first_moment(event))
  for index, event in events {
    if plan.occasions.size == wanted { return }

    if moments[index] is some(day) {
      plan.occasions.push(Occasion { day, found: event })
    } else {
      plan.passed_over += 1
    }
  }
}

// The first of an event's five moments whose view shows it.
fn Observer.first_moment(self, event: Event) -> Day? {
  claim if result is some(day) { @confirms(Occasion { day, found: event }) }
  claim identical(
    result,
    @try_moment(event, 5)
      else @try_moment(event, 3)
      else @try_moment(event, 7)
      else @try_moment(event, 1)
      else @try_moment(event, 9),
  )

  for tenths in tenths_to_try {
    if @try_moment(event, tenths) is some(day) { return day }
  }

  none
}

// The day that's so many tenths of the way through an event, if it serves.
fn Observer.try_moment(self, event: Event, tenths: Size) -> Day? {
  day = event.days.moment(tenths, 10)
  if not spotting.is_listed(Scene(@world, @viewpoint, day), @side, @shape, event.eclipse) {
    return none
  }

  if sky.overlapping_moons(@world.moons, day) is none { day } else { none }
}
