// Every time in the rules is a count of minutes since 1970. A plain one is in UTC. A *local* one
// counts what the kitchen clock shows, so it jumps when the clocks change.

pub const minutes_per_day = 1440

// From `at` on, the clocks are `offset` minutes ahead of UTC.
pub data Shift { at: Int, offset: Int }

// `offset` applies until the first of the shifts, which are in order.
pub data Zone { offset: Int = 0, shifts: List<Shift> = [] }

pub fn Zone.local(self, minute: Int) -> Int {
  minute + (@shifts.last_where(shift => shift.at <= minute)?.offset else @offset)
}

// Learns a zone's clock changes between two times, by asking for its offset once a week.
pub fn survey(from: Int, to: Int, offset_at: fn(Int) -> Int) -> Zone {
  week = 7 * minutes_per_day
  var zone = Zone { offset: offset_at(from) }
  for start in from..to by week {
    before = offset_at(start)
    if offset_at(start + week) == before { continue }
    var low = start, high = start + week
    while high - low > 1 {
      middle = (low + high) / 2
      if offset_at(middle) == before { low = middle } else { high = middle }
    }

    zone.shifts.push(Shift { at: high, offset: offset_at(high) })
  }

  zone
}

pub fn day_of(local: Int) -> Int { local.floor_div(minutes_per_day) }

pub fn minute_of_day(local: Int) -> Int { local.floor_mod(minutes_per_day) }

// Monday is 0. The first day of 1970 was a Thursday.
pub fn weekday(day: Int) -> Int { (day.floor_mod(7) + 3) % 7 }
