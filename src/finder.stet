// Chooses the days for --find.
import parallel
import ./camera { Viewpoint }
import ./eclipses { Eclipse }
import ./picture { Shape, Side }
import ./planet { Planet }
import ./scene { Scene }
import ./sky { Day }
import ./span { Span }
import ./spotting
import ./timetable { Event, Timetable }

// How many tenths of the way through an eclipse to look, in order.
const tenths_to_try: [Size; 5] = [5, 3, 7, 1, 9]

// A search times this many days' eclipses at once, and looks for this many of them side by side.
const days_at_once = 10.0
const events_at_once = 64

// All that a view depends on, apart from its day.
pub data Observer { world: read Planet, viewpoint: Viewpoint, side: Side, shape: Shape = :square }

// An eclipse, and the day of the view that shows it.
pub data Showing { event: Event, day: Day }

pub data Findings { shown: List<Showing> = [], passed_over: Size = 0 }

// The view has the eclipse that it's named for, and no moons that overlap.
spec fn Observer.confirms(self, showing: Showing) -> Bool {
  picture.shows(Scene(@world, @viewpoint, showing.day), @side, @shape, showing.event.eclipse)
    and sky.overlapping_moons(@world.moons, showing.day) is none
}

// Takes the span's eclipses in order, until `wanted` of them have been shown.
pub fn Observer.find(self, sought: [Eclipse], days: Span, wanted: Size) -> Findings {
  require wanted > 0
  proved require timetable.can_time(@world)

  claim result.shown.size <= wanted
  claim every showing in result.shown { @confirms(showing) }

  var findings = Findings {}, table = Timetable(@world, sought, days), limit = days.start
  while limit <= days.end + 1.0 {  // A start can round to just past the span's end.
    limit += days_at_once
    events = table.take_until(limit)
    for batch in events.chunks(events_at_once) {
      @look_for(batch, wanted, edit findings)
      if findings.shown.size == wanted { return findings }
    }
  }

  findings
}

fn Observer.look_for(self, events: [Event], wanted: Size, edit findings: Findings) {
  proved require findings.shown.size <= wanted
  proved require every showing in findings.shown { @confirms(showing) }

  claim findings.shown.size <= wanted
  claim every showing in findings.shown { @confirms(showing) }

  moments = parallel.map(events, event => @first_moment(event))
  for index, event in events {
    if findings.shown.size == wanted { return }

    if moments[index] is some(day) {
      findings.shown.push(Showing { event, day })
    } else {
      findings.passed_over += 1
    }
  }
}

// The first of an event's five moments whose view shows it.
fn Observer.first_moment(self, event: Event) -> Day? {
  claim if result is some(day) { @confirms(Showing { event, day }) }
  claim identical(
    result,
    @try_moment(event, 5)
      else @try_moment(event, 3)
      else @try_moment(event, 7)
      else @try_moment(event, 1)
      else @try_moment(event, 9),
  )

  for tenths in tenths_to_try {
    if @try_moment(event, tenths) is some(day) { return day }
  }

  none
}

// The day that's so many tenths of the way through an event, if it serves.
fn Observer.try_moment(self, event: Event, tenths: Size) -> Day? {
  day = event.days.moment(tenths, 10)
  if not spotting.is_listed(Scene(@world, @viewpoint, day), @side, @shape, event.eclipse) {
    return none
  }

  if sky.overlapping_moons(@world.moons, day) is none { day } else { none }
}
