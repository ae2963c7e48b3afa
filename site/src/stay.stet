// Dough in the fridge: how long it may stay there, when it can come out, and how far past ready it
// gets.
import ./bake { Bake }
import ./hours { Hours }
import ./jar { warm_minutes }
import ./plan { Plan }
import ./promises { ends_its_stay_well, is_left_longer, is_right_to_ask_for, keeps_to_her_time }
import ./recipe { Stage }
import ./timing { Timing, quick_minutes }

// No chill is proposed that would leave the dough more warm minutes than this past ready.
const most_overripe = 45

pub const minutes_per_press = 60

// The minutes for which a stage's dough may be chilled.
pub fn longest_stay(stage: Stage) -> Int { stage.max_fridge_hours * 60 }

// A stay that's under way. The dough went in at `chilled`, and should come out by `limit`, which is
// the recipe's `most_hours` later.
pub data Stay { stage: Int, chilled: Int, limit: Int, most_hours: Int }

pub fn current_stay(bake: Bake) -> Stay? {
  if not bake.is_in_fridge() { return none }
  index = bake.logs.size - 1
  (chilled, stage) = (try bake.logs[index].chilled, bake.recipe.stages[index])
  Stay {
    stage: index,
    chilled,
    limit: chilled + longest_stay(stage),
    most_hours: stage.max_fridge_hours,
  }
}

// When the dough would come out if it were left another hour from the time that's `shown`. It's
// none if it isn't in the fridge, or she has no later free time within the limit.
pub fn later_time_out(bake: Bake, hours: Hours, shown: Int) -> Int? {
  free_time_for(shown + minutes_per_press, hours, shown + 1, try current_stay(bake)?.limit)
}

// The first time from `chosen` on at which she's free for a trip to the fridge, or else the last
// one before it. It only looks from `soonest` to `limit`.
pub fn free_time_for(chosen: Int, hours: Hours, soonest: Int, limit: Int) -> Int? {
  claim if result is some(out) {
    soonest <= out <= limit
      and hours.is_free(out, 5)
      and keeps_to_her_time(out, chosen, hours, soonest, limit)
  } else {
    every at: Int {
      if soonest <= at <= limit { not hours.is_free(at, 5) }
    }
  }

  for at in max(chosen, soonest)..=limit {
    if hours.fits(at, quick_minutes) { return at }
  }

  for at in reverse soonest..=min(chosen, limit) {
    if hours.fits(at, quick_minutes) { return at }
  }

  none
}

// The warm minutes that dough has had when its stage ends, beyond those that it needs.
pub fn past_ready(timing: Timing, need: Int) -> Int { max(timing.warmth.by(timing.end) - need, 0) }

pub fn is_overripe(minutes_past_ready: Int) -> Bool { minutes_past_ready > most_overripe }

// How far past ready the plan begins the next stage, if the dough is in the fridge and will be
// over-ripe by then.
pub fn overripening(bake: Bake, plan: Plan) -> Int? {
  stage = try current_stay(bake)?.stage
  if stage + 1 == plan.timings.size { return none }
  minutes = past_ready(plan.timings[stage], warm_minutes(bake)[stage])
  if is_overripe(minutes) { minutes } else { none }
}

// The plan that was `shown` and the one `after` a press both end the stay as any plan promises to.
pub proof fn a_press_leaves_it_longer(
  bake: Bake,
  shown: Plan,
  pressed: Bake,
  after: Plan,
  hours: Hours,
  now: Int,
) {
  require pressed.recipe == bake.recipe and pressed.logs == bake.logs
  require is_right_to_ask_for(shown.next()?.step, bake)
    and is_right_to_ask_for(after.next()?.step, pressed)
  require shown.next() is some(next) and ends_its_stay_well(next, bake, hours, now)
  require if after.next() is some(next) { ends_its_stay_well(next, pressed, hours, now) }
  require shown.next() is some(next) and match later_time_out(bake, hours, next.at) {
    some(later) => pressed.left_until == later
    none => after == shown
  }

  claim if bake.is_in_fridge() { is_left_longer(shown, after, bake, hours, now) }
}
