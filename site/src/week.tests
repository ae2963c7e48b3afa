// The tests' calendar, which is the week that begins on Monday, March 8, 2027. The kitchen is in
// Tokyo, so that a slip between its clock and UTC shows.
import random
import ./hours { Absence, Hours, usual_absences }
import ./zone { Zone }

const first_day = 20_885

pub const tokyo = Zone { offset: 9 * 60 }

pub fn monday(hour: Int, minute: Int = 0) -> Int {
  (first_day * 24 + hour) * 60 + minute - tokyo.offset
}

pub fn tuesday(hour: Int, minute: Int = 0) -> Int { monday(24 + hour, minute) }
pub fn wednesday(hour: Int, minute: Int = 0) -> Int { monday(2 * 24 + hour, minute) }
pub fn friday(hour: Int, minute: Int = 0) -> Int { monday(4 * 24 + hour, minute) }
pub fn saturday(hour: Int, minute: Int = 0) -> Int { monday(5 * 24 + hour, minute) }
pub fn sunday(hour: Int, minute: Int = 0) -> Int { monday(6 * 24 + hour, minute) }

pub fn hours_of(absences: List<Absence>) -> Hours { Hours { absences, zone: tokyo } }

pub const usual_hours = hours_of(usual_absences)

// Someone with these hours is never free.
pub const gone = Absence { label: "Gone", from: 0, to: 0, days: [0, 1, 2, 3, 4, 5, 6] }

// The usual hours, with each end moved by up to an hour and a half.
pub fn drawn_hours(edit draw: random.Rng) -> Hours {
  var hours = usual_hours
  for edit absence in hours.absences {
    absence.from = absence.from - 90 + draw.below(150)
    absence.to = absence.to - 90 + draw.below(180)
  }

  hours
}
