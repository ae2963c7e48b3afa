// The times at which a bake could start, and which of them to offer.
import ./bake { Bake }
import ./hours { Hours }
import ./plan { lay_out }
import ./search { Goal, Search }
import ./timing { Outlook }
import ./zone { minutes_per_day }

// The first half hour in the day from `now` at which a bake could start without any warning.
pub fn clear_start(bake: Bake, hours: Hours, now: Int, uses_fridge: Bool) -> Int? {
  start_times(now).first_where(start => {
    if hours.clash(start, start + bake.recipe.stages[0].work_minutes) is not none { return false }
    Search(Outlook(bake, now), hours, start).has_clear_plan(uses_fridge)
  })
}

// The start that's offered until the baker picks one. It's the first that's clear until the fridge
// could take over, which is cheap enough to work out every minute.
pub fn likely_start(bake: Bake, hours: Hours, now: Int) -> Int {
  if bake.has_begun() { return now }
  outlook = Outlook(bake, now)
  first_cold = bake.recipe.stages.find_where(stage => stage.can_chill) else bake.recipe.stages.size
  start_times(now).first_where(start => {
    lay_out(outlook, hours, start, []).warnings().all(entry => entry.step.stage > first_cold)
  }) else now
}

// The start that best meets a wanted time, from now until then or through the next day.
pub fn pick_start(bake: Bake, hours: Hours, now: Int, uses_fridge: Bool, ready_by: Int) -> Int {
  last = max(ready_by, now + minutes_per_day)
  search = Search(Outlook(bake, now), hours, now, most_delay: last - now)
  search.best_start(Goal { ready_by }, half_hours(now, last, now), uses_fridge)
}

// The starts that can be chosen: now, and each half hour of the next day.
pub fn start_times(now: Int) -> List<Int> { half_hours(now, now + minutes_per_day, now) }

// With a wanted time, they're those within twelve hours of the one that was picked.
pub fn starts_around(pick: Int, now: Int) -> List<Int> {
  half_hours(pick - 12 * 60, pick + 12 * 60, now)
}

// Each half hour from `first` to `last`, with `now` in place of any that have passed.
fn half_hours(first: Int, last: Int, now: Int) -> List<Int> {
  var times: List<Int> = if first <= now { [now] } else { [] }
  for slot in max(first, now + 1).ceil_div(30)..=last.floor_div(30) { times.push(slot * 30) }
  times
}
