// Chooses the days for --find.
import parallel
import ./camera { Viewpoint }
import ./eclipses { Eclipse }
import ./picture { Side }
import ./planet { Planet }
import ./scene { Scene }
import ./sky { Day }
import ./span { Span }
import ./spotting
import ./timetable { Event, Timetable }

// How many tenths of the way through an eclipse to look, in order.
const tenths_to_try: [Size; 5] = [5, 3, 7, 1, 9]

// A search times this many days' eclipses at once, and looks for this many of them side by side.
const days_at_once = 10.0
const events_at_once = 64

// All that a view depends on, apart from its day.
pub data Observer { world: read Planet, viewpoint: Viewpoint, side: Side }

// An eclipse, and the day of the view that shows it.
pub data Showing { event: Event, day: Day }

pub data Findings { shown: List<Showing> = [], passed_over: Size = 0 }

// Takes the span's eclipses in order, until `wanted` of them have been shown.
pub fn Observer.find(self, sought: [Eclipse], days: Span, wanted: Size) -> Findings {
  require wanted > 0

  var findings = Findings {}, table = Timetable(@world, sought, days), limit = days.start
  while limit <= days.end + 1.0 {  // A start can round to just past the span's end.
    limit += days_at_once
    events = table.take_until(limit)
    for batch in events.chunks(events_at_once) {
      @look_for(batch, wanted, edit findings)
      if findings.shown.size == wanted { return findings }
    }
  }

  findings
}

fn Observer.look_for(self, events: [Event], wanted: Size, edit findings: Findings) {
  moments = parallel.map(events, event => @first_moment(event))
  for index, event in events {
    if findings.shown.size == wanted { return }

    if moments[index] is some(day) {
      findings.shown.push(Showing { event, day })
    } else {
      findings.passed_over += 1
    }
  }
}

// The first of an event's five moments whose view shows it.
fn Observer.first_moment(self, event: Event) -> Day? {
  for tenths in tenths_to_try {
    day = event.days.moment(tenths, 10)
    if @sees(event.eclipse, day) { return day }
  }

  none
}

fn Observer.sees(self, eclipse: Eclipse, day: Day) -> Bool {
  spotting.is_listed(Scene(@world, @viewpoint, day), @side, eclipse)
    and sky.overlapping_moons(@world.moons, day) is none
}
