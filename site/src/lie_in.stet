// Leaving the dough in the fridge for longer than the plan would.
import ./bake { Bake }
import ./hours { Hours }
import ./plan { Plan }
import ./promises { ends_its_stay_well, is_put_off, is_right_to_ask_for, keeps_to_her_time }
import ./timing { quick_minutes }

pub const minutes_per_press = 60

// When the dough would come out if it were left another hour from the time that's `shown`. It's
// none if it isn't in the fridge, or she has no later free time within the stage's limit.
pub fn later_time_out(bake: Bake, hours: Hours, shown: Int) -> Int? {
  if not bake.is_in_fridge() { return none }
  stage = bake.logs.size - 1
  limit = (try bake.logs[stage].chilled) + bake.recipe.stages[stage].max_fridge_hours * 60
  free_time_for(shown + minutes_per_press, hours, shown + 1, limit)
}

// The plan that was `shown` and the one `after` a press both end the stay as any plan promises to.
pub proof fn a_press_puts_it_off(
  bake: Bake,
  shown: Plan,
  pressed: Bake,
  after: Plan,
  hours: Hours,
  now: Int,
) {
  require pressed.recipe == bake.recipe and pressed.logs == bake.logs
  require is_right_to_ask_for(shown.next()?.step, bake)
    and is_right_to_ask_for(after.next()?.step, pressed)
  require shown.next() is some(next) and ends_its_stay_well(next, bake, hours, now)
  require if after.next() is some(next) { ends_its_stay_well(next, pressed, hours, now) }
  require shown.next() is some(next) and match later_time_out(bake, hours, next.at) {
    some(later) => pressed.left_until == later
    none => after == shown
  }

  claim if bake.is_in_fridge() { is_put_off(shown, after, bake, hours, now) }
}

// The first time from `chosen` on at which she's free for a trip to the fridge, or else the last
// one before it. It only looks from `soonest` to `limit`.
pub fn free_time_for(chosen: Int, hours: Hours, soonest: Int, limit: Int) -> Int? {
  claim if result is some(out) {
    soonest <= out <= limit
      and hours.is_free(out, 5)
      and keeps_to_her_time(out, chosen, hours, soonest, limit)
  } else {
    every at: Int {
      if soonest <= at <= limit { not hours.is_free(at, 5) }
    }
  }

  for at in max(chosen, soonest)..=limit {
    if hours.fits(at, quick_minutes) { return at }
  }

  for at in reverse soonest..=min(chosen, limit) {
    if hours.fits(at, quick_minutes) { return at }
  }

  none
}
