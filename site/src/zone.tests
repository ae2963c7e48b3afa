import time

test "weekdays agree with the calendar" (day: time.DayNumber) {
  expect weekday(day) + 1 == time.Date.from_day_number(day).weekday()
}

test "a survey finds the very minute at which the clocks change" {
  zone = survey(0, 100_000, minute => if 12_345 <= minute < 70_001 { 120 } else { 60 })
  expect zone.shifts == [Shift { at: 12_345, offset: 120 }, Shift { at: 70_001, offset: 60 }]
  expect zone.local(12_344) == 12_404
  expect zone.local(12_345) == 12_465
  expect zone.local(70_001) == 70_061
}
