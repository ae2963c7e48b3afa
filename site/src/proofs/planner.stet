// Why a plan that stands is still a good one.
part of planner

spec fn Planner.can_show(self, plan: Plan, now: Int) -> Bool {
  keeps_its_promises(plan, @bake, @hours, @start, now)
    and (@uses_fridge or not proposes_chills(plan))
}

// A plan that was `made` earlier in a bake is still good while none of its steps is overdue.
proof fn still_keeps_its_promises(
  plan: Plan,
  bake: Bake,
  hours: Hours,
  start: Int,
  made: Int,
  now: Int,
) {
  require keeps_its_promises(plan, bake, hours, start, made)
  require bake.has_begun() and made <= now and now <= (plan.next()?.at else now)
  claim keeps_its_promises(plan, bake, hours, start, now)

  no_stage_begins_in_the_past(plan, bake, hours, now)
}

proof fn no_stage_begins_in_the_past(plan: Plan, bake: Bake, hours: Hours, now: Int) {
  require keeps_the_rules(plan, bake, hours) and can_be_followed(plan.entries, now)
  require agrees_with_timings(plan.entries, plan.timings)
  claim every index, timing in plan.timings { index < bake.logs.size or timing.begin >= now }

  prove every stage in 0..plan.timings.size {
    promises.is_listed(Step { stage, chore: :begin }, plan.entries)
  }
}
