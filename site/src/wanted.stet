// The time by which the baker wants her bread, and the plan that goes by it.
import json { Json }
import ./bake { Bake, Step }
import ./hours { Hours }
import ./jar { warm_minutes }
import ./plan { Plan }
import ./promises { does_no_harm, keeps_its_promises, keeps_the_rules, proposes_chills }
import ./search { Goal, Search }
import ./stay
import ./timing { Outlook }
import ./zone { minutes_per_day }

pub data Wanted { ready_by: Int, asked_at: Int }
pub Wanted is Json

// It's none unless the time is in the next seven days.
pub fn Wanted.ask(ready_by: Int, now: Int) -> Wanted? {
  claim (result is not none) == (0 < ready_by - now <= 7 * 24 * 60)
  claim if result is some(wanted) { wanted.ready_by == ready_by }

  if now < ready_by <= now + 7 * minutes_per_day {
    Wanted { ready_by, asked_at: now }
  } else {
    none
  }
}

// How the bread compares with the time, in minutes.
pub type Timeliness = early(Int) | exact | late(Int)

pub fn Wanted.timeliness(self, plan: Plan) -> Timeliness {
  claim plan.timings.last()?.end == match result {
    :early(minutes) => @ready_by - minutes
    :exact => @ready_by
    :late(minutes) => @ready_by + minutes
  }

  // Bread that's planned for after the time is never called anything but late.
  claim (result is :late(_)) == (plan.timings.last() is some(last) and last.end > @ready_by)

  spare = @ready_by - plan.finish()
  if spare > 0 { :early(spare) } else if spare == 0 { :exact } else { :late(-spare) }
}

// When the plan was last made: as she asked for this time, at her last step or reading, or at the
// end of her last absence. It's now if there's no bake yet.
pub fn Wanted.last_planned(self, bake: Bake, hours: Hours, now: Int) -> Int {
  claim result <= now
  claim bake.has_begun() or result == now

  recorded = bake.last_record_by(now) else return now
  var planned = now
  while planned > max(recorded, @asked_at) and not hours.is_away(planned) { planned -= 1 }
  planned
}

// The best plan for a wanted time. `usual` is the plan that she'd have without one, and `due` is a
// step that she has already been asked for.
pub fn timely_plan(
  bake: Bake,
  hours: Hours,
  now: Int,
  start: Int,
  uses_fridge: Bool,
  ready_by: Int,
  usual: Plan,
  due: Step? = none,
) -> Plan {
  proved require keeps_its_promises(usual, bake, hours, start, now)
  claim keeps_its_promises(result, bake, hours, start, now)
  claim result == usual or uses_fridge or not proposes_chills(result)
  claim does_no_harm(result, usual, bake, hours)

  search = Search(Outlook(bake, now), hours, start, due)
  goal = Goal { ready_by, usual_end: usual.timings.get(bake.logs.size - 1)?.end }
  found = search.timely_plan(goal, uses_fridge) else return usual
  is_better = search.rank(goal, found) < search.rank(goal, usual)
  if is_better and is_harmless(found, usual, bake, hours) { found } else { usual }
}

// Whether a plan neither adds to the usual overrun, nor makes chilled dough more over-ripe.
pub fn is_harmless(plan: Plan, usual: Plan, bake: Bake, hours: Hours) -> Bool {
  proved require keeps_the_rules(plan, bake, hours) and keeps_the_rules(usual, bake, hours)
  claim if result { does_no_harm(plan, usual, bake, hours) }

  needs = warm_minutes(bake)
  for stage, timing in plan.timings {
    (minutes, anyway) = (stay.past_ready(timing, needs[stage]), usual.timings[stage])
    if timing.warmth.chill is none or not stay.is_overripe(minutes) { continue }

    // A few more cold minutes count too, though they don't yet add up to a warm one.
    if minutes > stay.past_ready(anyway, needs[stage]) or timing.end > anyway.end { return false }
  }

  plan.overrun(hours) <= usual.overrun(hours)
}
