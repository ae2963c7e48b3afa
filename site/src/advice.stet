// Puts the forecast, the search and the schedule together.
import ./bake { Bake, Step }
import ./hours { Hours }
import ./jar { warm_minutes }
import ./plan { Entry, Plan }
import ./promises {
  agrees_with_timings, can_be_followed, chills_within_limits, does_no_harm, ends_its_stay_well,
  follows_the_forecast, is_right_to_ask_for, keeps_its_promises, keeps_the_rules,
  names_what_is_avoided, proposes_chills, rest_of_stay, total_overrun, was_last_about,
  was_last_time_to_plan,
}
import ./search { Search }
import ./timing { Outlook }
import ./wanted { Wanted, is_harmless, timely_plan }

// `avoided` has the steps that the plan's chills move out of unavailable hours, as they would
// have landed. `overrun_saved` is the minutes by which those chills lessen the total overrun, and
// `ready_otherwise` is when the bread would be ready without them.
pub data Advice {
  plan: Plan,
  avoided: List<Entry> = [],
  overrun_saved: Int = 0,
  ready_otherwise: Int,
}

// `start` only matters until the bake has begun.
pub fn advise(
  bake: Bake,
  hours: Hours,
  now: Int,
  start: Int,
  uses_fridge: Bool,
  wanted: Wanted? = none,
) -> Advice {
  claim keeps_the_rules(result.plan, bake, hours)
  claim can_be_followed(result.plan.entries, now)
  claim is_right_to_ask_for(result.plan.next()?.step, bake)
  claim agrees_with_timings(result.plan.entries, result.plan.timings)
  claim follows_the_forecast(result.plan.timings, bake, warm_minutes(bake), start, now)
  claim chills_within_limits(result.plan.timings, bake, warm_minutes(bake))
  claim every entry in result.plan.entries { ends_its_stay_well(entry, bake, hours, now) }
  claim result.plan == standing_plan(bake, hours, now, start, uses_fridge, wanted)

  // What's said of the chills is just what turning the switch off would show, at any hour.
  spec switched_off = standing_plan(bake, hours, now, start, false, wanted)
  claim result.overrun_saved
    == total_overrun(switched_off, bake, hours) - total_overrun(result.plan, bake, hours)

  claim names_what_is_avoided(result.avoided, switched_off, result.plan)
  claim result.ready_otherwise == switched_off.timings.last()?.end

  plan = standing_plan(bake, hours, now, start, uses_fridge, wanted)
  plain = if uses_fridge { standing_plan(bake, hours, now, start, false, wanted) } else { plan }
  if plan == plain { return Advice { plan, ready_otherwise: plan.finish() } }
  Advice {
    plan,
    avoided: avoided_by(plan, plain),
    overrun_saved: plain.overrun(hours) - plan.overrun(hours),
    ready_otherwise: plain.finish(),
  }
}

// While she's unavailable, the plan from when she was last about stands until its next step is due.
fn standing_plan(
  bake: Bake,
  hours: Hours,
  now: Int,
  start: Int,
  uses_fridge: Bool,
  wanted: Wanted?,
) -> Plan {
  claim keeps_its_promises(result, bake, hours, start, now)
  claim uses_fridge or not proposes_chills(result)

  // It's always the best plan for one of those two moments, so it has what's claimed of that too.
  spec origin = bake.logs.first()?.began else start
  spec as_left = plan_at(bake, hours, last_about(bake, hours, now), origin, uses_fridge, wanted)
  claim if not as_left.has_step_due(now) { result == as_left }
  claim if as_left.has_step_due(now) {
    result == plan_at(bake, hours, now, origin, uses_fridge, wanted)
  }

  began = bake.logs.first()?.began else start
  about = last_about(bake, hours, now)
  if about < now {
    left = plan_at(bake, hours, about, began, uses_fridge, wanted)
    if not left.has_step_due(now) {
      proof still_keeps_its_promises(left, bake, hours, began, about, now)
      return left
    }
  }

  plan_at(bake, hours, now, began, uses_fridge, wanted)
}

// A plan that was `made` earlier in a bake is still good while none of its steps is overdue.
proof fn still_keeps_its_promises(
  plan: Plan,
  bake: Bake,
  hours: Hours,
  start: Int,
  made: Int,
  now: Int,
) {
  require keeps_its_promises(plan, bake, hours, start, made)
  require bake.has_begun() and made <= now and plan.overdue_step(now) is none
  claim keeps_its_promises(plan, bake, hours, start, now)

  no_stage_begins_in_the_past(plan, bake, hours, now)
}

proof fn no_stage_begins_in_the_past(plan: Plan, bake: Bake, hours: Hours, now: Int) {
  require keeps_the_rules(plan, bake, hours) and can_be_followed(plan.entries, now)
  require agrees_with_timings(plan.entries, plan.timings)
  claim every index, timing in plan.timings { index < bake.logs.size or timing.begin >= now }

  prove every stage in 0..plan.timings.size {
    promises.is_listed(Step { stage, chore: :begin }, plan.entries)
  }
}

// The later of her last free minute and her last step or reading. It's now if there's no bake yet.
fn last_about(bake: Bake, hours: Hours, now: Int) -> Int {
  claim result <= now
  claim if bake.logs.first() is some(first) and first.began <= now {
    first.began <= result and was_last_about(result, bake, hours, now)
  }

  claim result == now or (bake.has_begun() and was_last_about(result, bake, hours, now))

  recorded = bake.last_record_by(now) else return now
  var about = now
  while about > recorded and hours.is_away(about) { about -= 1 }
  about
}

// The plan for someone who's about at `now`. Each passing minute might come a little nearer to a
// wanted time, so that plan stands until its next step is due, and then the step stays due.
fn plan_at(
  bake: Bake,
  hours: Hours,
  now: Int,
  start: Int,
  uses_fridge: Bool,
  wanted: Wanted?,
) -> Plan {
  claim keeps_its_promises(result, bake, hours, start, now)
  claim uses_fridge or not proposes_chills(result)
  claim wanted is not none or result == usual_plan(bake, hours, now, start, uses_fridge)
  claim does_no_harm(result, usual_plan(bake, hours, now, start, uses_fridge), bake, hours)

  usual = usual_plan(bake, hours, now, start, uses_fridge)
  time = wanted else return usual
  planned = time.last_planned(bake, hours, now)
  var due: Step? = none
  if planned < now {
    before = usual_plan(bake, hours, planned, start, uses_fridge)
    kept = timely_plan(bake, hours, planned, start, uses_fridge, time.ready_by, before)
    if kept.has_step_due(now) {
      due = kept.next()?.step
    } else if is_harmless(kept, usual, bake, hours) {
      proof still_keeps_its_promises(kept, bake, hours, start, planned, now)
      return kept
    }
  }

  timely_plan(bake, hours, now, start, uses_fridge, time.ready_by, usual, due)
}

// The plan when no time is wanted. A new one stands until its next step is due, and that step then
// stays due, unless moving it lessens the overrun or the rules about chills leave no choice.
fn usual_plan(bake: Bake, hours: Hours, now: Int, start: Int, uses_fridge: Bool) -> Plan {
  claim keeps_its_promises(result, bake, hours, start, now)
  claim uses_fridge or not proposes_chills(result)
  spec as_made = plan_afresh(bake, hours, last_time_to_plan(bake, hours, now), start, uses_fridge)
  claim if now <= (as_made.next()?.at else now) { result == as_made }

  planned = last_time_to_plan(bake, hours, now)
  new = plan_afresh(bake, hours, planned, start, uses_fridge)
  due = new.overdue_step(now) else {
    if planned < now {
      proof still_keeps_its_promises(new, bake, hours, start, planned, now)
    }

    return new
  }

  best = plan_afresh(bake, hours, now, start, uses_fridge)
  if best.has_step_due(now) and best.next()?.step == due { return best }
  kept = Search(Outlook(bake, now), hours, start, due).earliest_plan(uses_fridge) else return best
  if best.overrun(hours) < kept.overrun(hours) { best } else { kept }
}

// Her last step or reading, or the end of her last absence if that's later. It's now if there's no
// bake yet.
fn last_time_to_plan(bake: Bake, hours: Hours, now: Int) -> Int {
  claim result <= now
  claim bake.has_begun() or result == now
  claim if bake.logs.first() is some(first) and first.began <= now {
    was_last_time_to_plan(result, bake, hours, now)
  }

  recorded = bake.last_record_by(now) else return now
  var made = now
  while made > recorded and (hours.is_away(made) or not hours.is_away(made - 1)) { made -= 1 }
  made
}

// The best plan from `now` on when no time is wanted, whatever was planned before.
fn plan_afresh(bake: Bake, hours: Hours, now: Int, start: Int, uses_fridge: Bool) -> Plan {
  claim keeps_its_promises(result, bake, hours, start, now)

  // A plan with proposed chills has less total overrun than the plan without them.
  spec plain = Search(Outlook(bake, now), hours, start).earliest_plan(uses_fridge: false)
  claim plain is some(without)
    and not proposes_chills(without)
    and (result == without
      or (uses_fridge and total_overrun(result, bake, hours) < total_overrun(without, bake, hours)))

  Search(Outlook(bake, now), hours, start).earliest_plan(uses_fridge)
    else panic("with no step due, there's always a plan")
}

// Compares the advice that she left, when she was last `about`, with the advice `now`.
pub proof fn lets_her_sleep(
  bake: Bake,
  hours: Hours,
  uses_fridge: Bool,
  wanted: Wanted?,
  about: Int,
  now: Int,
  starts: (Int, Int),
) {
  require bake.logs.first() is some(first) and first.began <= now
  require was_last_about(about, bake, hours, now)
  require advise(bake, hours, about, starts.0, uses_fridge, wanted) returns _
  require advise(bake, hours, about, starts.0, false, wanted) returns _
  require advise(bake, hours, now, starts.1, uses_fridge, wanted) returns _

  spec left = advise(bake, hours, about, starts.0, uses_fridge, wanted)
  spec shown = advise(bake, hours, now, starts.1, uses_fridge, wanted)

  // The plan that she left stands until its next step is due.
  claim if left.plan.next() is some(planned) and now < planned.at { shown.plan == left.plan }

  // So does what's said of its chills, for as long as the plan without them stands too.
  spec plain = advise(bake, hours, about, starts.0, false, wanted).plan
  claim if left.plan.next() is some(planned) and now < planned.at and not plain.has_step_due(now) {
    shown == left
  }

  // From then on it's made afresh, as it is whenever she's about.
  claim if about == now or (left.plan.next() is some(planned) and planned.at <= now) {
    shown.plan == plan_at(bake, hours, now, bake.logs[0].began, uses_fridge, wanted)
  }

  // The clock alone never brings a step due before then.
  claim if shown.plan.next() is some(due) and due.at <= now {
    left.plan.next() is some(planned) and planned.at <= now
  }

  prove last_about(bake, hours, now) == about and last_about(bake, hours, about) == about
  prove left.plan == plan_at(bake, hours, about, bake.logs[0].began, uses_fridge, wanted)
  prove plain == plan_at(bake, hours, about, bake.logs[0].began, false, wanted)
}

// With no wanted time, compares the advice when a new plan was last `made` with the advice `now`.
pub proof fn a_new_plan_stands(
  bake: Bake,
  hours: Hours,
  uses_fridge: Bool,
  made: Int,
  now: Int,
  starts: (Int, Int),
) {
  require bake.logs.first() is some(first) and first.began <= made
  require was_last_time_to_plan(made, bake, hours, now)
  require advise(bake, hours, made, starts.0, uses_fridge, none) returns _
  require advise(bake, hours, now, starts.1, uses_fridge, none) returns _

  spec new = advise(bake, hours, made, starts.0, uses_fridge, none).plan
  spec shown = advise(bake, hours, now, starts.1, uses_fridge, none).plan
  claim new == plan_afresh(bake, hours, made, bake.logs[0].began, uses_fridge)

  // The clock alone never changes it before its next step is due.
  claim if now <= (new.next()?.at else now) { shown == new }
}

// Compares the advice for a wanted time with the advice for none, from the same start.
pub proof fn wanting_does_no_harm(
  bake: Bake,
  hours: Hours,
  now: Int,
  start: Int,
  uses_fridge: Bool,
  wanted: Wanted,
) {
  require advise(bake, hours, now, start, uses_fridge, wanted) returns _
  require advise(bake, hours, now, start, uses_fridge, none) returns _

  spec shown = advise(bake, hours, now, start, uses_fridge, wanted).plan
  spec usual = advise(bake, hours, now, start, uses_fridge, none).plan
  claim if not bake.has_begun() or not hours.is_unavailable(now) {
    does_no_harm(shown, usual, bake, hours)
  }

  // While she's unavailable, it's compared with the usual plan for the moment that it was made for.
  spec origin = bake.logs.first()?.began else start
  spec about = last_about(bake, hours, now)
  claim does_no_harm(shown, usual_plan(bake, hours, now, origin, uses_fridge), bake, hours)
    or does_no_harm(shown, usual_plan(bake, hours, about, origin, uses_fridge), bake, hours)

  prove about == now or (bake.has_begun() and hours.is_unavailable(now))
}

// Whatever the readings, the switch and the wanted time are, the dough comes out at the time that
// she chose, or now once that has come, if she's free then and it's within the limit.
pub proof fn her_time_stands(
  bake: Bake,
  hours: Hours,
  now: Int,
  start: Int,
  uses_fridge: Bool,
  wanted: Wanted?,
) {
  require advise(bake, hours, now, start, uses_fridge, wanted) returns _

  spec next = advise(bake, hours, now, start, uses_fridge, wanted).plan.next()
  claim if bake.left_until is some(chosen) {
    rest_of_stay(bake, bake.logs.size - 1, now) is some((soonest, limit))
      and next?.step.chore == :take_out
      and if max(chosen, soonest) <= limit and hours.is_free(max(chosen, soonest), 5) {
        next?.at == max(chosen, soonest)
      }
  }
}

fn avoided_by(chilled: Plan, plain: Plan) -> List<Entry> {
  claim names_what_is_avoided(result, plain, chilled)

  remaining = chilled.warnings()
  plain.warnings().filter(clash => not remaining.any(entry => entry.step == clash.step))
}
