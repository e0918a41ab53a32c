// What a run is going to draw.
import ./sky { Day }
import ./timetable { Event }

// The day of a view, and any eclipse that it was chosen for.
pub data Occasion { day: Day, found: Event? = none }

pub data Plan {
  occasions: List<Occasion> = [],  // one for each view, in order
  passed_over: Size = 0,           // the eclipses that a search found no view of
}

pub fn Plan.of_days(days: [Day]) -> Plan { Plan { occasions: days.map(day => Occasion { day }) } }
