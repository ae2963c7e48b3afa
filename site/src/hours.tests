import ./week { friday, hours_of, monday, saturday, sunday, tokyo, tuesday, usual_hours }
import ./zone { Shift }

test "a step may end as an absence begins, and begin as it ends" {
  expect usual_hours.clash(monday(22, 15), monday(23)) is none
  expect usual_hours.clash(monday(22, 16), monday(23, 1)) == "Sleep"
  expect usual_hours.clash(tuesday(6, 59), tuesday(7, 4)) == "Sleep"
  expect usual_hours.clash(tuesday(7), tuesday(9)) is none
}

test "a step clashes with an absence that's wholly inside it" {
  expect usual_hours.clash(monday(8), monday(18)) == "Work"
  expect usual_hours.clash(saturday(8), saturday(18)) is none
}

test "a night belongs to the day on which it begins" {
  shift = hours_of([Absence { label: "Night shift", from: 22 * 60, to: 6 * 60, days: [4] }])
  expect shift.is_away(friday(22)) and shift.is_away(saturday(5, 59))
  expect not shift.is_away(friday(5)) and not shift.is_away(saturday(22))
}

test "an absence that ends when it begins lasts a whole day" {
  trip = hours_of([Absence { label: "Trip", from: 0, to: 0, days: [5] }])
  expect trip.is_away(saturday(0)) and trip.is_away(saturday(23, 59))
  expect not trip.is_away(friday(23, 59)) and not trip.is_away(sunday(0))
}

test "sleep ends by the kitchen clock on the night that it goes forward" {
  var hours = usual_hours
  hours.zone.shifts = [Shift { at: sunday(1), offset: tokyo.offset + 60 }]
  expect not hours.is_away(saturday(22, 59)) and hours.is_away(saturday(23))
  expect hours.is_away(sunday(5, 59)) and not hours.is_away(sunday(6))
}

test "a step's overrun is its shortest way out of the unavailable hours" {
  expect usual_hours.overrun(tuesday(1, 15), 15) == 150
    and usual_hours.overrun(tuesday(8, 48), 15) == 3
  expect usual_hours.overrun(tuesday(6, 59), 15) == 1
    and usual_hours.overrun(tuesday(8, 45), 15) == 0

  // The two hours before work are too short for this one.
  expect usual_hours.overrun(tuesday(7), 121) == 600
}

test "an overrun is counted up to a day" {
  trip = hours_of([Absence { label: "Trip", from: 0, to: 0, days: [4, 5, 6] }])
  expect trip.overrun(friday(23, 54), 5) == 1439 and trip.overrun(saturday(12), 5) == 1440
}
