// What holds between the advice at two times, or with and without a choice of hers.
part of advice

// Compares the advice that she left, when she was last `about`, with the advice `now`.
pub proof fn lets_her_sleep(
  bake: Bake,
  hours: Hours,
  uses_fridge: Bool,
  wanted: Wanted?,
  about: Int,
  now: Int,
  starts: (Int, Int),
) {
  require bake.logs.first() is some(first) and first.began <= now
  require was_last_about(about, bake, hours, now)
  require advise(bake, hours, about, starts.0, uses_fridge, wanted) returns _
  require advise(bake, hours, about, starts.0, false, wanted) returns _
  require advise(bake, hours, now, starts.1, uses_fridge, wanted) returns _

  spec left = advise(bake, hours, about, starts.0, uses_fridge, wanted)
  spec shown = advise(bake, hours, now, starts.1, uses_fridge, wanted)

  // The plan that she left stands until its next step is due.
  claim if left.plan.next() is some(planned) and now < planned.at { shown.plan == left.plan }

  // So does what's said of its chills, for as long as the plan without them stands too.
  spec plain = advise(bake, hours, about, starts.0, false, wanted).plan
  claim if left.plan.next() is some(planned) and now < planned.at and not plain.has_step_due(now) {
    shown == left
  }

  // From then on she has the plan that she'd have if she were about.
  spec planner = Planner(bake, hours, starts.1, uses_fridge, wanted)
  claim if about == now or (left.plan.next() is some(planned) and planned.at <= now) {
    shown.plan == planner.plan_while_about(now)
  }

  // The clock alone never brings a step due before then.
  claim if shown.plan.next() is some(due) and due.at <= now {
    left.plan.next() is some(planned) and planned.at <= now
  }

  prove planner.last_about(now) == about and planner.last_about(about) == about
  prove left.plan == planner.plan_while_about(about)
  prove plain == Planner(bake, hours, starts.1, false, wanted).plan_while_about(about)
}

// With no wanted time, compares the advice when a new plan was last `made` with the advice `now`.
pub proof fn a_new_plan_stands(
  bake: Bake,
  hours: Hours,
  uses_fridge: Bool,
  made: Int,
  now: Int,
  starts: (Int, Int),
) {
  require bake.logs.first() is some(first) and first.began <= made
  require was_last_time_to_plan(made, bake, hours, now)
  require advise(bake, hours, made, starts.0, uses_fridge, none) returns _
  require advise(bake, hours, now, starts.1, uses_fridge, none) returns _

  spec new = advise(bake, hours, made, starts.0, uses_fridge, none).plan
  spec shown = advise(bake, hours, now, starts.1, uses_fridge, none).plan
  spec planner = Planner(bake, hours, starts.0, uses_fridge, none)
  claim new == planner.new_earliest(made)

  // The clock alone never changes it before its next step is due.
  claim if now <= (new.next()?.at else now) { shown == new }

  // She was about when it was made, so any plan that she has left since then goes back to it too.
  prove made <= planner.last_about(now) and planner.last_about(made) == made
  prove planner.last_return(now) == made and planner.last_return(planner.last_about(now)) == made
}

// Compares the advice for a wanted time with the advice for none, from the same start.
pub proof fn wanting_does_no_harm(
  bake: Bake,
  hours: Hours,
  now: Int,
  start: Int,
  uses_fridge: Bool,
  wanted: Wanted,
) {
  require advise(bake, hours, now, start, uses_fridge, wanted) returns _
  require advise(bake, hours, now, start, uses_fridge, none) returns _

  spec shown = advise(bake, hours, now, start, uses_fridge, wanted).plan
  spec usual = advise(bake, hours, now, start, uses_fridge, none).plan
  claim if not bake.has_begun() or not hours.is_unavailable(now) {
    does_no_harm(shown, usual, bake, hours)
  }

  // While she's unavailable, it's compared with the usual plan for the moment that it was made for.
  spec planner = Planner(bake, hours, start, uses_fridge, wanted)
  spec about = planner.last_about(now)
  claim does_no_harm(shown, planner.standing_earliest(now), bake, hours)
    or does_no_harm(shown, planner.standing_earliest(about), bake, hours)

  prove about == now or (bake.has_begun() and hours.is_unavailable(now))
}

// Whatever the readings, the switch and the wanted time are, the dough comes out at the time that
// she chose, or now once that has come, if she's free then and it's within the limit.
pub proof fn her_time_stands(
  bake: Bake,
  hours: Hours,
  now: Int,
  start: Int,
  uses_fridge: Bool,
  wanted: Wanted?,
) {
  require advise(bake, hours, now, start, uses_fridge, wanted) returns _

  spec next = advise(bake, hours, now, start, uses_fridge, wanted).plan.next()
  claim if bake.left_until is some(chosen) {
    rest_of_stay(bake, bake.logs.size - 1, now) is some((soonest, limit))
      and next?.step.chore == :take_out
      and if max(chosen, soonest) <= limit and hours.is_free(max(chosen, soonest), 5) {
        next?.at == max(chosen, soonest)
      }
  }
}
