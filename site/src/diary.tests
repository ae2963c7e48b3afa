import ./hours { Absence, usual_absences }
import ./recipe { WorkMinutes }
import ./week { hours_of, monday, saturday, sunday, tokyo, tuesday }
import ./zone { Shift, Zone }

test "a trip's times are the round ones, and on request the edges of each absence" {
  // She's free for just five minutes at 10:02 PM, and for four at 10:20.
  calls = [
    (21 * 60 + 40, 22 * 60 + 2),
    (22 * 60 + 7, 22 * 60 + 20),
    (22 * 60 + 24, 22 * 60 + 30),
  ].map(((from, to)) => Absence { label: "Call", from, to, days: [0] })
  diary = Diary(hours_of(usual_absences + calls), monday(21), tuesday(8))
  expect diary.trip_times(monday(21, 1), tuesday(7, 29), 30, has_edges: false)
    == [monday(21, 30), monday(22, 30), tuesday(7)]
  expect diary.trip_times(monday(21, 1), tuesday(7, 29), 30, has_edges: true)
    == [monday(21, 30), monday(21, 35), monday(22, 2), monday(22, 30), monday(22, 55), tuesday(7)]
}

test "a diary agrees with the hours, even across a change of the clocks" (
  absences: List<Absence>,
  offset: i8,
  jump: i8,
  first: u8,
  length: u8,
  minutes: WorkMinutes,
) {
  ahead = tokyo.offset + offset
  zone = Zone { offset: ahead, shifts: [Shift { at: sunday(1), offset: ahead + jump }] }
  hours = Hours { absences: usual_absences + absences, zone }
  from = saturday(12, Int(first) * 5)
  to = from + Int(length) * 7
  diary = Diary(hours, from, to)
  for at in from..=to - minutes by 37 {
    expect diary.overrun(at, minutes) == hours.overrun(at, minutes)
  }

  var trips = List<Int>()
  for at in from..=to {
    is_free = hours.clash(at, at + 5) is none
    expect (diary.overrun(at, 5) == 0) == is_free
    if is_free and (at % 15 == 0 or hours.is_away(at - 1) or hours.is_away(at + 5)) {
      trips.push(at)
    }
  }

  expect diary.trip_times(from, to, 15, has_edges: true) == trips
}
