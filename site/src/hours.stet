// The hours in which the baker is unavailable, and whether a step runs into them.
import json { Json }
import ./zone { Zone, day_of, minute_of_day, minutes_per_day, weekday }

pub type MinuteOfDay = Int where 0 <= it < minutes_per_day
pub type Weekday = Int where 0 <= it < 7

// A weekly absence, such as sleep or work. It begins on each of `days`, and runs into the next day
// unless `to` is later than `from`.
pub data Absence { label: Text, from: MinuteOfDay, to: MinuteOfDay, days: List<Weekday> }
pub Absence is Json

pub fn Absence.length(self) -> Int {
  claim 1 <= result <= minutes_per_day
  claim (@from + result) % minutes_per_day == @to

  if @from < @to { @to - @from } else { @to - @from + minutes_per_day }
}

fn Absence.begins_on(self, day: Int) -> Bool { @days.any(chosen => chosen == weekday(day)) }

pub fn Absence.covers(self, local: Int) -> Bool {
  claim result == any day: Int {
    @begins_on(day) and 0 <= local - (day * minutes_per_day + @from) < @length()
  }

  claim result == @includes(local)

  (today, minute) = (day_of(local), minute_of_day(local))
  if minute >= @from {
    @begins_on(today) and minute - @from < @length()
  } else {
    @begins_on(today - 1) and minute + minutes_per_day - @from < @length()
  }
}

// It last began on `day`, if that's one of its weekdays. Day 0 was a Thursday.
spec fn Absence.includes(self, local: Int) -> Bool {
  (day, minutes_in) = ((local - @from).floor_div(1440), (local - @from).floor_mod(1440))
  @days.any(chosen => chosen == (day + 3).floor_mod(7))
    and (@from == @to or minutes_in < (@to - @from).floor_mod(1440))
}

// Where the hours that were `seen` at `index` are in the `latest` list. If that has changed,
// they're known by their name, times and days, so they're lost if they've changed or others are
// just alike.
pub fn find_again(seen: [Absence], index: Int, latest: [Absence]) -> Int? {
  if latest == seen { return index }
  sought = seen[index]
  if seen.count(other => other == sought) > 1 or latest.count(other => other == sought) > 1 {
    return none
  }

  latest.find(sought)
}

pub data Hours { absences: List<Absence>, zone: Zone = Zone {} }

// What the claims mean by unavailable. It shares no code with the page, so a slip there can't hide.
pub spec fn Hours.is_unavailable(self, minute: Int) -> Bool {
  opaque
  offset = @zone.shifts.last_where(shift => shift.at <= minute)?.offset else @zone.offset
  @absences.any(absence => absence.includes(minute + offset))
}

pub fn Hours.is_away(self, minute: Int) -> Bool {
  claim result == @is_unavailable(minute)

  local = @zone.local(minute)
  @absences.any(absence => absence.covers(local))
}

// Names the first absence that's met in the minutes from `from` up to, but not including, `to`.
pub fn Hours.clash(self, from: Int, to: Int) -> Text? {
  claim (result is not none) == any minute in from..to { @is_unavailable(minute) }

  for minute in from..to {
    // No absence has been met so far.
    invariant every earlier in from..minute { not @is_unavailable(earlier) }

    local = @zone.local(minute)

    // Without this step, the proof takes a long search.
    prove @is_unavailable(minute) == @absences.any(absence => absence.includes(local))
    if @absences.first_where(absence => absence.covers(local)) is some(met) { return met.label }
  }

  none
}

pub const most_overrun = minutes_per_day

// The fewest minutes that a step would have to move, earlier or later, to be wholly outside the
// unavailable hours, counted up to a day at most.
pub fn Hours.overrun(self, at: Int, minutes: Int) -> Int {
  claim 0 <= result <= minutes_per_day
  claim result == minutes_per_day
    or @is_free(at - result, minutes)
    or @is_free(at + result, minutes)
  claim every other: Int {
    if at - result < other < at + result { not @is_free(other, minutes) }
  }

  claim result == @shortest_way_out(at, minutes)

  for shift in 0..most_overrun {
    if @fits(at - shift, minutes) or @fits(at + shift, minutes) { return shift }
  }

  most_overrun
}

// A step's overrun, for claims that add overruns up.
pub spec fn Hours.shortest_way_out(self, at: Int, minutes: Int) -> Int {
  opaque
  @way_out_from(0, at, minutes)
}

spec fn Hours.way_out_from(self, shift: Int, at: Int, minutes: Int) -> Int {
  if shift >= 1440 { return 1440 }
  if @is_free(at - shift, minutes) or @is_free(at + shift, minutes) { return shift }
  @way_out_from(shift + 1, at, minutes)
}

pub spec fn Hours.is_free(self, at: Int, minutes: Int) -> Bool {
  every minute: Int {
    if at <= minute < at + minutes { not @is_unavailable(minute) }
  }
}

pub fn Hours.fits(self, at: Int, minutes: Int) -> Bool { @clash(at, at + minutes) is none }

pub const usual_absences: List<Absence> = [
  Absence { label: "Sleep", from: 23 * 60, to: 7 * 60, days: [0, 1, 2, 3, 4, 5, 6] },
  Absence { label: "Work", from: 9 * 60, to: 17 * 60, days: [0, 1, 2, 3, 4] },
]

// A stretch of one absence, for drawing.
pub data Spell { label: Text, from: Int, to: Int }

pub fn Hours.spells(self, from: Int, to: Int) -> List<Spell> {
  var spells = List<Spell>()
  for minute in from..to {
    label = @clash(minute, minute + 1) else continue
    if spells.last() is some(last) and last.to == minute and last.label == label {
      spells[spells.size - 1].to += 1
    } else {
      spells.push(Spell { label, from: minute, to: minute + 1 })
    }
  }

  spells
}
