// The time by which the baker wants her bread, and the plan that goes by it.
import json { Json }
import ./bake { Bake, Step }
import ./fridge { Goal, Search, most_overripe }
import ./hours { Hours }
import ./plan { Plan }
import ./timing { Outlook }

pub data Wanted { ready_by: Int, asked_at: Int }
pub Wanted is Json

// When the plan was last made: as she asked for this time, at her last step or reading, or at the
// end of her last absence. It's now if there's no bake yet.
pub fn Wanted.last_planned(self, bake: Bake, hours: Hours, now: Int) -> Int {
  recorded = bake.last_record_by(now) else return now
  var planned = now
  while planned > max(recorded, @asked_at) and not hours.is_away(planned) { planned -= 1 }
  planned
}

// The best plan for a wanted time. `usual` is the plan that she'd have without one, and `due` is a
// step that she has already been asked for.
pub fn timely_plan(
  outlook: Outlook,
  hours: Hours,
  start: Int,
  uses_fridge: Bool,
  ready_by: Int,
  usual: Plan,
  due: Step? = none,
) -> Plan {
  search = Search(outlook, hours, start)
  goal = Goal { ready_by, usual_end: usual.timings.get(outlook.bake.logs.size - 1)?.end, due }
  found = search.better_plan(goal, search.rank(goal, usual), uses_fridge) else return usual
  if is_harmless(found, usual, outlook, hours) { found } else { usual }
}

// Whether a plan neither adds to the usual overrun, nor makes chilled dough more over-ripe.
pub fn is_harmless(plan: Plan, usual: Plan, outlook: Outlook, hours: Hours) -> Bool {
  for stage, timing in plan.timings {
    (ripeness, anyway) = (timing.warmth.by(timing.end), usual.timings[stage])
    if timing.warmth.chill is none or ripeness <= outlook.needs[stage] + most_overripe { continue }

    // A few more cold minutes count too, though they don't yet add up to a warm one.
    if ripeness > anyway.warmth.by(anyway.end) or timing.end > anyway.end { return false }
  }

  plan.overrun(hours) <= usual.overrun(hours)
}
