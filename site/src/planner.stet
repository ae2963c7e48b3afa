// Chooses the plan that's shown. A search would find a slightly different one each minute, so a
// plan is made at certain moments, and *stands* until its next step is due. None is saved: the
// planner goes back to the last such moment, and makes that plan again.
//
// Three plans stand, each built on the one before:
// - the *earliest* plan, which goes by no wanted time
// - the *timely* plan, which goes by one
// - whichever of those she left, for as long as she's unavailable
import ./bake { Bake, Step }
import ./hours { Hours }
import ./jar { warm_minutes }
import ./plan { Plan }
import ./promises {
  agrees_with_timings, can_be_followed, does_no_harm, keeps_its_promises, keeps_the_rules,
  proposes_chills, total_overrun, was_last_about, was_last_time_to_plan,
}
import ./search { Goal, Search }
import ./stay { is_overripe, past_ready }
import ./timing { Outlook }
import ./wanted { Wanted }

part proofs/planner

// All that a plan goes by, apart from the clock.
pub type Planner { bake: Bake, hours: Hours, start: Int, uses_fridge: Bool, wanted: Wanted? }

// `start` only matters until the bake has begun.
pub fn Planner.new(
  bake: Bake,
  hours: Hours,
  start: Int,
  uses_fridge: Bool,
  wanted: Wanted?,
) -> Planner {
  Planner { bake, hours, start: bake.logs.first()?.began else start, uses_fridge, wanted }
}

// The plan from when she was last about, for as long as that stands.
pub fn Planner.shown_plan(self, now: Int) -> Plan {
  claim @can_show(result, now)

  // These two give it all that's claimed of `plan_while_about`, for then or for now.
  spec as_left = @plan_while_about(@last_about(now))
  claim if not as_left.has_step_due(now) { result == as_left }
  claim if as_left.has_step_due(now) { result == @plan_while_about(now) }

  made = @last_about(now)
  plan = @plan_while_about(made)
  if @step_that_ends(plan, made, now) is none { plan } else { @plan_while_about(now) }
}

// The timely plan if she wants a time, and otherwise the earliest.
pub fn Planner.plan_while_about(self, now: Int) -> Plan {
  claim @can_show(result, now)
  claim @wanted is not none or result == @standing_earliest(now)
  claim does_no_harm(result, @standing_earliest(now), @bake, @hours)

  earliest = @standing_earliest(now)
  if @wanted is some(wanted) { @standing_timely(wanted, earliest, now) } else { earliest }
}

// Once the earliest plan's step is due, that stays due, unless moving it lessens the overrun or the
// rules about chills leave no choice.
pub fn Planner.standing_earliest(self, now: Int) -> Plan {
  claim @can_show(result, now)
  spec as_made = @new_earliest(@last_return(now))
  claim if now <= (as_made.next()?.at else now) { result == as_made }

  made = @last_return(now)
  plan = @new_earliest(made)
  due = @step_that_ends(plan, made, now) else return plan

  // In the step's own minute, this plan still has it done now.
  if plan.next()?.at == now { return plan }

  best = @new_earliest(now)
  if best.has_step_due(now) and best.next()?.step == due { return best }
  kept = @find_earliest(now, due) else return best
  if best.overrun(@hours) < kept.overrun(@hours) { best } else { kept }
}

// Once the timely plan's step is due, the ranking keeps that due. The plan also gives way if it
// would now do harm, compared with the `earliest` plan.
fn Planner.standing_timely(self, wanted: Wanted, earliest: Plan, now: Int) -> Plan {
  proved require @can_show(earliest, now)
  claim @can_show(result, now) and does_no_harm(result, earliest, @bake, @hours)

  made = @last_away_or_asking(wanted, now)
  if made == now { return @new_timely(wanted, earliest, now) }
  plan = @new_timely(wanted, @standing_earliest(made), made)
  due = @step_that_ends(plan, made, now)
  if due is none and @is_harmless(plan, earliest) { return plan }
  @new_timely(wanted, earliest, now, due)
}

// A plan that was `made` before now stands until its next step is due. This is that step, once it
// is.
fn Planner.step_that_ends(self, plan: Plan, made: Int, now: Int) -> Step? {
  proved require @can_show(plan, made) and (made == now or (made < now and @bake.has_begun()))
  claim if now <= (plan.next()?.at else now) or made == now { @can_show(plan, now) }

  if made == now { return none }
  if now <= (plan.next()?.at else now) {
    proof still_keeps_its_promises(plan, @bake, @hours, @start, made, now)
  }

  if plan.has_step_due(now) { plan.next()?.step } else { none }
}

// The earliest plan from `now` on, whatever was planned before.
pub fn Planner.new_earliest(self, now: Int) -> Plan {
  claim @can_show(result, now)

  // A plan with proposed chills has less total overrun than the plan without them.
  claim @search(now).earliest_plan(uses_fridge: false) is some(without)
    and not proposes_chills(without)
    and (result == without
      or (@uses_fridge
        and total_overrun(result, @bake, @hours) < total_overrun(without, @bake, @hours)))

  @find_earliest(now, due: none) else panic("with no step due, there's always a plan")
}

fn Planner.find_earliest(self, now: Int, due: Step?) -> Plan? {
  claim if result is some(plan) { @can_show(plan, now) } else { due is not none }

  @search(now, due).earliest_plan(@uses_fridge)
}

// The timely plan from `now` on. It's the `earliest` one unless another is better and does no harm.
fn Planner.new_timely(self, wanted: Wanted, earliest: Plan, now: Int, due: Step? = none) -> Plan {
  proved require @can_show(earliest, now)
  claim @can_show(result, now) and does_no_harm(result, earliest, @bake, @hours)

  search = @search(now, due)
  goal = Goal {
    ready_by: wanted.ready_by,
    usual_end: earliest.timings.get(@bake.logs.size - 1)?.end,
  }

  found = search.timely_plan(goal, @uses_fridge) else return earliest
  is_better = search.rank(goal, found) < search.rank(goal, earliest)
  if is_better and @is_harmless(found, earliest) { found } else { earliest }
}

fn Planner.search(self, now: Int, due: Step? = none) -> Search {
  Search(Outlook(@bake, now), @hours, @start, due)
}

// Whether a plan neither adds to the `earliest` one's overrun, nor makes chilled dough more
// over-ripe.
fn Planner.is_harmless(self, plan: Plan, earliest: Plan) -> Bool {
  proved require keeps_the_rules(plan, @bake, @hours) and keeps_the_rules(earliest, @bake, @hours)
  claim if result { does_no_harm(plan, earliest, @bake, @hours) }

  needs = warm_minutes(@bake)
  for stage, timing in plan.timings {
    (minutes, anyway) = (past_ready(timing, needs[stage]), earliest.timings[stage])
    if timing.warmth.chill is none or not is_overripe(minutes) { continue }

    // A few more cold minutes count too, though they don't yet add up to a warm one.
    if minutes > past_ready(anyway, needs[stage]) or timing.end > anyway.end { return false }
  }

  plan.overrun(@hours) <= earliest.overrun(@hours)
}

// The plan that she left is from her last free minute.
pub fn Planner.last_about(self, now: Int) -> Int {
  claim result <= now
  claim if @bake.logs.first() is some(first) and first.began <= now {
    first.began <= result and was_last_about(result, @bake, @hours, now)
  }

  claim result == now or (@bake.has_begun() and was_last_about(result, @bake, @hours, now))

  @go_back(now, minute => not @hours.is_away(minute))
}

// The first free minute after her last absence. The earliest plan is made then, so that the dough
// can come out of the fridge at once, though that isn't a round time.
pub fn Planner.last_return(self, now: Int) -> Int {
  claim result <= now
  claim @bake.has_begun() or result == now
  claim if @bake.logs.first() is some(first) and first.began <= now {
    was_last_time_to_plan(result, @bake, @hours, now)
  }

  @go_back(now, minute => not @hours.is_away(minute) and @hours.is_away(minute - 1))
}

// Her last unavailable minute, or when she asked for this time. The timely plan is made a minute
// before she's back, so that "at once" isn't among its choices. Otherwise it would call her as she
// walks in, just to come a little nearer to her time.
fn Planner.last_away_or_asking(self, wanted: Wanted, now: Int) -> Int {
  claim result <= now
  claim @bake.has_begun() or result == now

  @go_back(now, minute => minute <= wanted.asked_at or @hours.is_away(minute))
}

// The last moment up to `now` at which a plan was made. Every plan is made at a step or a reading,
// and each has other moments of its own. It's now if there's no bake yet.
fn Planner.go_back(self, now: Int, is_own_moment: fn(Int) -> Bool) -> Int {
  recorded = @bake.last_record_by(now) else return now
  var minute = now
  while minute > recorded and not is_own_moment(minute) { minute -= 1 }
  minute
}
