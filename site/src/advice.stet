// The plan that the page shows, and what can be said for its chills.
import ./bake { Bake }
import ./hours { Hours }
import ./jar { warm_minutes }
import ./plan { Entry, Plan }
import ./planner { Planner }
import ./promises {
  agrees_with_timings, can_be_followed, chills_within_limits, does_no_harm, ends_its_stay_well,
  follows_the_forecast, is_right_to_ask_for, keeps_the_rules, names_what_is_avoided, rest_of_stay,
  total_overrun, was_last_about, was_last_time_to_plan,
}
import ./wanted { Wanted }

part proofs/advice

// `avoided` has the steps that the plan's chills move out of unavailable hours, as they would
// have landed. `overrun_saved` is the minutes by which those chills lessen the total overrun, and
// `ready_otherwise` is when the bread would be ready without them.
pub data Advice {
  plan: Plan,
  avoided: List<Entry> = [],
  overrun_saved: Int = 0,
  ready_otherwise: Int,
}

// `start` only matters until the bake has begun.
pub fn advise(
  bake: Bake,
  hours: Hours,
  now: Int,
  start: Int,
  uses_fridge: Bool,
  wanted: Wanted? = none,
) -> Advice {
  claim keeps_the_rules(result.plan, bake, hours)
  claim can_be_followed(result.plan.entries, now)
  claim is_right_to_ask_for(result.plan.next()?.step, bake)
  claim agrees_with_timings(result.plan.entries, result.plan.timings)
  claim follows_the_forecast(result.plan.timings, bake, warm_minutes(bake), start, now)
  claim chills_within_limits(result.plan.timings, bake, warm_minutes(bake))
  claim every entry in result.plan.entries { ends_its_stay_well(entry, bake, hours, now) }
  claim result.plan == Planner(bake, hours, start, uses_fridge, wanted).shown_plan(now)

  // What's said of the chills is just what turning the switch off would show, at any hour.
  spec switched_off = Planner(bake, hours, start, false, wanted).shown_plan(now)
  claim result.overrun_saved
    == total_overrun(switched_off, bake, hours) - total_overrun(result.plan, bake, hours)

  claim names_what_is_avoided(result.avoided, switched_off, result.plan)
  claim result.ready_otherwise == switched_off.timings.last()?.end

  plan = Planner(bake, hours, start, uses_fridge, wanted).shown_plan(now)
  plain = if uses_fridge {
    Planner(bake, hours, start, false, wanted).shown_plan(now)
  } else {
    plan
  }

  if plan == plain { return Advice { plan, ready_otherwise: plan.finish() } }
  Advice {
    plan,
    avoided: avoided_by(plan, plain),
    overrun_saved: plain.overrun(hours) - plan.overrun(hours),
    ready_otherwise: plain.finish(),
  }
}

fn avoided_by(chilled: Plan, plain: Plan) -> List<Entry> {
  claim names_what_is_avoided(result, plain, chilled)

  remaining = chilled.warnings()
  plain.warnings().filter(clash => not remaining.any(entry => entry.step == clash.step))
}
