// The time by which the baker wants her bread, and the plan that goes by it.
import json { Json }
import ./fridge { Goal, Search, most_overripe }
import ./hours { Hours }
import ./plan { Plan }
import ./timing { Outlook }

pub data Wanted { ready_by: Int }
pub Wanted is Json

// The best plan for a wanted time. `usual` is the plan that she'd have without one.
pub fn timely_plan(
  outlook: Outlook,
  hours: Hours,
  start: Int,
  uses_fridge: Bool,
  ready_by: Int,
  usual: Plan,
) -> Plan {
  search = Search(outlook, hours, start)
  goal = Goal { ready_by, most_overripe: overripe_allowance(usual, outlook) }
  found = search.better_plan(goal, search.rank(goal, usual), uses_fridge) else return usual
  if is_harmless(found, usual, outlook, hours) { found } else { usual }
}

// How far past ready a wanted time may take dough that's in the fridge.
fn overripe_allowance(usual: Plan, outlook: Outlook) -> Int {
  if outlook.bake.logs.last()?.is_in_fridge() != true { return most_overripe }
  stage = outlook.bake.logs.size - 1
  timing = usual.timings[stage]
  max(timing.warmth.by(timing.end) - outlook.needs[stage], most_overripe)
}

// Whether a plan neither adds to the usual overrun, nor over-ripens chilled dough.
fn is_harmless(plan: Plan, usual: Plan, outlook: Outlook, hours: Hours) -> Bool {
  for stage, timing in plan.timings {
    anyway = usual.timings[stage]
    most = max(outlook.needs[stage] + most_overripe, anyway.warmth.by(anyway.end))
    if timing.warmth.chill is not none and timing.warmth.by(timing.end) > most { return false }
  }

  plan.overrun(hours) <= usual.overrun(hours)
}
