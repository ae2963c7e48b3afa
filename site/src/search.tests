// Compares the advice with a slow list of the plans that a baker would think of by herself.
import random
import ./advice { advise }
import ./bake { Bake, Step }
import ./cookbook { country_loaf, usual_recipes }
import ./hours { Absence, Hours, usual_absences }
import ./jar { warm_minutes }
import ./loaves { chilled_loaf, folded_loaf }
import ./plan { Plan, lay_out }
import ./recipe { FridgeHours, Stage }
import ./wanted { Wanted }
import ./week { drawn_hours, hours_of, monday, tuesday, usual_hours }

// She'd go to the fridge on the hour, on her way out, or as soon as she's back.
fn handy_times(hours: Hours, from: Int, to: Int) -> List<Int> {
  List.filled_by(max(to - from + 1, 0), minute => from + minute).filter(at => {
    (at % 60 == 0 or hours.is_away(at + 5) or hours.is_away(at - 1))
      and hours.clash(at, at + 5) is none
  })
}

// Each stay lasts from an hour up to the recipe's limit, and over-ripens by 45 minutes at most.
fn handy_chills(outlook: Outlook, hours: Hours, index: Int, earliest: Int) -> List<Chill> {
  stage = outlook.bake.recipe.stages[index]
  longest = stage.max_fridge_hours * 60
  if not stage.can_chill { return [] }
  if outlook.bake.time_of(Step { stage: index, chore: :chill }) is some(from) {
    return (handy_times(hours, max(from + 5, outlook.now), from + longest) + [from + longest]).map(
      to => Chill { from, to }
    )
  }

  counter = outlook.time_stage(index, earliest, none)
  soonest = max(counter.folded(), outlook.now)
  ([soonest] + handy_times(hours, soonest, counter.end))
    .flat_map(from => handy_times(hours, from + 60, from + longest).map(to => Chill { from, to }))
    .filter(chill => {
      cold = outlook.time_stage(index, earliest, chill)
      cold.warmth.by(cold.end) <= outlook.needs[index] + 45
    })
}

fn handy_plans(bake: Bake, hours: Hours, now: Int, wishes: List<Chill?> = []) -> List<Plan> {
  outlook = Outlook { bake, needs: warm_minutes(bake), now }
  plan = lay_out(outlook, hours, now, wishes)
  var plans: List<Plan> = [plan], earlier = wishes
  for index in wishes.size..plan.timings.size {
    for chill in handy_chills(outlook, hours, index, plan.timings[index].begin) {
      plans.append(handy_plans(bake, hours, now, earlier + [some(chill)]))
    }

    earlier.push(none)
  }

  plans
}

// Dough that's in the fridge comes out at a free time within its limit, or else as late as it may.
// If she has chosen a time, it's the first free one from then on, or else the last.
fn waits_for_her(plan: Plan, bake: Bake, hours: Hours, now: Int) -> Bool {
  log = bake.logs.last() else return true
  (some(chilled), none) = (log.chilled, log.taken_out) else return true
  out = plan.next()?.at else return false
  soonest = max(chilled + 5, now)
  limit = chilled + bake.recipe.stages[bake.logs.size - 1].max_fridge_hours * 60
  if bake.left_until is some(chosen) {
    free = List
      .filled_by(max(limit - soonest + 1, 0), minute => soonest + minute)
      .filter(at => hours.clash(at, at + 5) is none)
    return out == (free.first_where(at => at >= chosen) else (free.last() else max(limit, now)))
  }

  for at in soonest..=limit {
    if hours.clash(at, at + 5) is none {
      return at <= out <= limit and hours.clash(out, out + 5) is none
    }
  }

  out == max(limit, now)
}

fn expect_none_better(bake: Bake, hours: Hours, now: Int) {
  shown = advise(bake, hours, now, now, uses_fridge: true).plan
  overrun = shown.overrun(hours)
  expect shown.warnings().is_empty() == (overrun == 0)
  for plan in handy_plans(bake, hours, now) {
    if waits_for_her(plan, bake, hours, now) { expect overrun <= plan.overrun(hours) }
  }
}

fn try_a_drawn_bake(seed: u64) {
  var draw = random.new(seed), recipe = country_loaf
  hours = drawn_hours(edit draw)
  cold = draw.below(2)
  recipe.put_stage(Stage { ..recipe.stages[0], wait_minutes: 180 + draw.below(480) })
  recipe.put_stage(Stage { ..recipe.stages[1 - cold], can_chill: false })
  var bake = Bake(recipe), now = monday(24 * draw.below(7) + 14, draw.below(8 * 60))
  expect_none_better(bake, hours, now)

  // She follows the advice until the dough is in the fridge, if it ever is.
  while advise(bake, hours, now, now, uses_fridge: true).plan.next() is some(next) {
    now = next.at
    expect bake.record(next.step, now)
    if next.step.chore == :chill { return expect_none_better(bake, hours, now) }
  }
}

test "with one stage to chill, no handy plan beats the advice, whatever the hours" (seed: u64) {
  set_time_limit(120s)
  try_a_drawn_bake(seed)
}

test "no handy plan beats the advice for three drawn bakes that a cruder search gets wrong" {
  try_a_drawn_bake(each(1381, 3, 1_036_090_355_612_916_554))
}

test "with two stages to chill, no handy plan beats the advice on a Monday evening" {
  set_time_limit(120s)
  expect_none_better(Bake(country_loaf), usual_hours, monday(17, 10 * each(0..36)))
}

fn try_a_drawn_stay(hours: Hours, limit: FridgeHours, seed: u64) {
  var draw = random.new(seed)
  chilled = monday(0, draw.below(7 * 24 * 60))
  bake = chilled_loaf(draw.below(2), chilled, limit)
  drawn = List.filled_by(6, _ => draw.below(limit * 60))
  for minutes in drawn + [0, limit * 60, limit * 60 + 1] {
    now = chilled + minutes
    for uses_fridge in [true, false] {
      expect waits_for_her(advise(bake, hours, now, now, uses_fridge).plan, bake, hours, now)
    }

    expect_none_better(bake, hours, now)
  }
}

test "all through a stay, the dough waits for the best of her free times, whatever the hours" (
  absence: Absence,
  limit: FridgeHours,
  seed: u64,
) {
  set_time_limit(120s)
  try_a_drawn_stay(hours_of(usual_absences + [absence]), limit, seed)
}

test "all through a stay, the dough keeps to her time as far as her hours and its limit allow" (
  absence: Absence,
  limit: FridgeHours,
  seed: u64,
) {
  set_time_limit(120s)
  var draw = random.new(seed)
  hours = hours_of(usual_absences + [absence])
  chilled = monday(0, draw.below(7 * 24 * 60))
  chosen = chilled + draw.below(limit * 60 + 60)
  bake = chilled_loaf(draw.below(2), chilled, limit, left_until: chosen)
  wanted = Wanted { ready_by: chilled + draw.below(60 * 60), asked_at: chilled }
  for now in [
    chilled,
    chilled + draw.below(limit * 60),
    chosen,
    chosen + 1,
    chilled + limit * 60 + 1,
  ] {
    uses_fridge = draw.below(2) == 0
    expect waits_for_her(advise(bake, hours, now, now, uses_fridge).plan, bake, hours, now)
    expect waits_for_her(advise(bake, hours, now, now, uses_fridge, wanted).plan, bake, hours, now)
  }
}

test "the rest is planned from her time, and no handy plan from then beats the advice" {
  set_time_limit(120s)
  var bake = folded_loaf(monday(20), chilled: monday(22, 45))
  chosen = tuesday(7, each(0, 25, 60, 115))
  bake.leave_until(chosen)
  (hours, now) = (usual_hours, monday(22, 45))
  shown = advise(bake, hours, now, now, uses_fridge: true).plan
  expect shown.next()?.at == chosen and shown.has_chill_to_do()

  // Dough that came out just then has the same choices left.
  expect bake.record(Step { stage: 0, chore: :take_out }, chosen)
  expect advise(bake, hours, chosen, chosen, uses_fridge: true).plan.timings == shown.timings
  expect_none_better(bake, hours, chosen)
}

test "the dough waits in a drawn stay that a search by overrun alone gets wrong" {
  try_a_drawn_stay(usual_hours, 5, 11_242_827_593_838_759_427)
}

fn time_out(bake: Bake, hours: Hours, now: Int) -> Int? {
  advise(bake, hours, now, now, uses_fridge: true).plan.next()?.at
}

test "dough that has just gone in isn't called straight out again, once she's in bed" {
  (hours, now) = (usual_hours, monday(22, each(51..=59)))
  expect time_out(chilled_loaf(1, now, 16), hours, now) == tuesday(7)
  expect time_out(chilled_loaf(1, now, 8), hours, now) == now + 8 * 60
}

test "five free minutes between two absences are waited for, and four aren't" {
  var hours = usual_hours
  bake = chilled_loaf(0, monday(22, 55), 16)
  hours.absences[0].to = 7 * 60 + 2
  hours.absences[1].from = 7 * 60 + 7
  expect time_out(bake, hours, tuesday(5)) == tuesday(7, 2)
  hours.absences[1].from = 7 * 60 + 6
  expect time_out(bake, hours, tuesday(5)) == tuesday(14, 55)
}

// Every handy plan that has `step` due now has more overrun than the one that's `shown`.
fn expect_a_reason_to_move(
  step: Step,
  shown: Plan,
  bake: Bake,
  hours: Hours,
  now: Int,
  uses_fridge: Bool,
) {
  var wishes = List<Chill?>.filled(bake.logs.size - 1, none)
  if bake.logs[wishes.size].chilled is not none { wishes.push(Chill { from: now, to: now }) }
  for plan in handy_plans(bake, hours, now, wishes) {
    is_allowed =
      waits_for_her(plan, bake, hours, now) and (uses_fridge or not plan.has_chill_to_do())
    if is_allowed and plan.next()?.step == step and plan.has_step_due(now) {
      expect shown.overrun(hours) < plan.overrun(hours)
    }
  }
}

// She records a step at `made`, and then nothing, up to the end of her next absence.
fn watch_a_new_plan(bake: Bake, hours: Hours, made: Int, uses_fridge: Bool, edit draw: random.Rng) {
  new = advise(bake, hours, made, made, uses_fridge).plan
  next = new.next() else return
  var back = made + 1
  while hours.is_away(back) or not hours.is_away(back - 1) { back += 1 }
  early = List.filled_by(3, _ => next.at - draw.below(min(next.at - made, 90) + 1))
  late = List.filled_by(4, _ => next.at + 1 + draw.below(75))
  for now in (early + late).filter(at => at < back) {
    shown = advise(bake, hours, now, now, uses_fridge).plan
    if now <= next.at {
      expect shown == new
    } else if shown.next()?.step != next.step or not shown.has_step_due(now) {
      // While she's unavailable, the plan that moved the step may be standing from before.
      if not hours.is_away(now) or advise(bake, hours, now - 1, now, uses_fridge).plan != shown {
        expect_a_reason_to_move(next.step, shown, bake, hours, now, uses_fridge)
      }
    }
  }

  // She comes back to a new plan.
  if back <= next.at { watch_a_new_plan(bake, hours, back, uses_fridge, edit draw) }
}

test "a new plan stands until its next step is due, and that only moves to lessen the overrun" (
  seed: u64,
) {
  set_time_limit(120s)
  var draw = random.new(seed), bake = Bake(usual_recipes[draw.below(3)])
  (hours, uses_fridge) = (drawn_hours(edit draw), draw.below(4) > 0)
  var now = monday(24 * draw.below(7) + 7, draw.below(15 * 60))
  while advise(bake, hours, now, now, uses_fridge).plan.next() is some(next) {
    now = next.at + draw.below(10)
    expect bake.record(next.step, now)
    watch_a_new_plan(bake, hours, now, uses_fridge, edit draw)
  }
}
