// Whether the search finds the least overrun. ranking.stet is tried in wanted.tests.
import random
import ./advice { advise }
import ./bake { Bake, Step }
import ./cookbook { country_loaf, usual_recipes }
import ./handy { expect_none_better, handy_plans, waits_for_her }
import ./hours { Hours }
import ./plan { Plan }
import ./recipe { Stage }
import ./week { drawn_hours, monday, usual_hours }

fn try_a_drawn_bake(seed: u64) {
  var draw = random.new(seed), recipe = country_loaf
  hours = drawn_hours(edit draw)
  cold = draw.below(2)
  recipe.put_stage(Stage { ..recipe.stages[0], wait_minutes: 180 + draw.below(480) })
  recipe.put_stage(Stage { ..recipe.stages[1 - cold], can_chill: false })
  var bake = Bake(recipe), now = monday(24 * draw.below(7) + 14, draw.below(8 * 60))
  expect_none_better(bake, hours, now)

  // She follows the advice until the dough is in the fridge, if it ever is.
  while advise(bake, hours, now, now, uses_fridge: true).plan.next() is some(next) {
    now = next.at
    expect bake.record(next.step, now)
    if next.step.chore == :chill { return expect_none_better(bake, hours, now) }
  }
}

test "with one stage to chill, no handy plan beats the advice, whatever the hours" (seed: u64) {
  set_time_limit(120s)
  try_a_drawn_bake(seed)
}

test "no handy plan beats the advice for three drawn bakes that a cruder search gets wrong" {
  try_a_drawn_bake(each(1381, 3, 1_036_090_355_612_916_554))
}

test "with two stages to chill, no handy plan beats the advice on a Monday evening" {
  set_time_limit(120s)
  expect_none_better(Bake(country_loaf), usual_hours, monday(17, 10 * each(0..36)))
}

// Every handy plan that has `step` due now has more overrun than the one that's `shown`.
fn expect_a_reason_to_move(
  step: Step,
  shown: Plan,
  bake: Bake,
  hours: Hours,
  now: Int,
  uses_fridge: Bool,
) {
  var wishes = List<Chill?>.filled(bake.logs.size - 1, none)
  if bake.logs[wishes.size].chilled is not none { wishes.push(Chill { from: now, to: now }) }
  for plan in handy_plans(bake, hours, now, wishes) {
    is_allowed =
      waits_for_her(plan, bake, hours, now) and (uses_fridge or not plan.has_chill_to_do())
    if is_allowed and plan.next()?.step == step and plan.has_step_due(now) {
      expect shown.overrun(hours) < plan.overrun(hours)
    }
  }
}

// She records a step at `made`, and then nothing, up to the end of her next absence.
fn watch_a_new_plan(bake: Bake, hours: Hours, made: Int, uses_fridge: Bool, edit draw: random.Rng) {
  new = advise(bake, hours, made, made, uses_fridge).plan
  next = new.next() else return
  var back = made + 1
  while hours.is_away(back) or not hours.is_away(back - 1) { back += 1 }
  early = List.filled_by(3, _ => next.at - draw.below(min(next.at - made, 90) + 1))
  late = List.filled_by(4, _ => next.at + 1 + draw.below(75))
  for now in (early + late).filter(at => at < back) {
    shown = advise(bake, hours, now, now, uses_fridge).plan
    if now <= next.at {
      expect shown == new
    } else if shown.next()?.step != next.step or not shown.has_step_due(now) {
      // While she's unavailable, the plan that moved the step may be standing from before.
      if not hours.is_away(now) or advise(bake, hours, now - 1, now, uses_fridge).plan != shown {
        expect_a_reason_to_move(next.step, shown, bake, hours, now, uses_fridge)
      }
    }
  }

  // She comes back to a new plan.
  if back <= next.at { watch_a_new_plan(bake, hours, back, uses_fridge, edit draw) }
}

test "a new plan stands until its next step is due, and that only moves to lessen the overrun" (
  seed: u64,
) {
  set_time_limit(120s)
  var draw = random.new(seed), bake = Bake(usual_recipes[draw.below(3)])
  (hours, uses_fridge) = (drawn_hours(edit draw), draw.below(4) > 0)
  var now = monday(24 * draw.below(7) + 7, draw.below(15 * 60))
  while advise(bake, hours, now, now, uses_fridge).plan.next() is some(next) {
    now = next.at + draw.below(10)
    expect bake.record(next.step, now)
    watch_a_new_plan(bake, hours, now, uses_fridge, edit draw)
  }
}
