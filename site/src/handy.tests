// A slow list of the plans that a baker would think of by herself, to compare the advice with.
import ./advice { advise }
import ./bake { Bake, Step }
import ./hours { Hours }
import ./jar { warm_minutes }
import ./plan { Plan, lay_out }
import ./timing { Outlook }
import ./warmth { Chill }

// She'd go to the fridge on the hour, on her way out, or as soon as she's back.
fn handy_times(hours: Hours, from: Int, to: Int) -> List<Int> {
  List.filled_by(max(to - from + 1, 0), minute => from + minute).filter(at => {
    (at % 60 == 0 or hours.is_away(at + 5) or hours.is_away(at - 1))
      and hours.clash(at, at + 5) is none
  })
}

// Each stay lasts from an hour up to the recipe's limit, and over-ripens by 45 minutes at most.
fn handy_chills(outlook: Outlook, hours: Hours, index: Int, earliest: Int) -> List<Chill> {
  stage = outlook.bake.recipe.stages[index]
  longest = stage.max_fridge_hours * 60
  if not stage.can_chill { return [] }
  if outlook.bake.time_of(Step { stage: index, chore: :chill }) is some(from) {
    return (handy_times(hours, max(from + 5, outlook.now), from + longest) + [from + longest]).map(
      to => Chill { from, to }
    )
  }

  counter = outlook.time_stage(index, earliest, none)
  soonest = max(counter.folded(), outlook.now)
  ([soonest] + handy_times(hours, soonest, counter.end))
    .flat_map(from => handy_times(hours, from + 60, from + longest).map(to => Chill { from, to }))
    .filter(chill => {
      cold = outlook.time_stage(index, earliest, chill)
      cold.warmth.by(cold.end) <= outlook.needs[index] + 45
    })
}

pub fn handy_plans(bake: Bake, hours: Hours, now: Int, wishes: List<Chill?> = []) -> List<Plan> {
  outlook = Outlook { bake, needs: warm_minutes(bake), now }
  plan = lay_out(outlook, hours, now, wishes)
  var plans: List<Plan> = [plan], earlier = wishes
  for index in wishes.size..plan.timings.size {
    for chill in handy_chills(outlook, hours, index, plan.timings[index].begin) {
      plans.append(handy_plans(bake, hours, now, earlier + [some(chill)]))
    }

    earlier.push(none)
  }

  plans
}

// Dough that's in the fridge comes out at a free time within its limit, or else as late as it may.
// If she has chosen a time, it's the first free one from then on, or else the last.
pub fn waits_for_her(plan: Plan, bake: Bake, hours: Hours, now: Int) -> Bool {
  log = bake.logs.last() else return true
  (some(chilled), none) = (log.chilled, log.taken_out) else return true
  out = plan.next()?.at else return false
  soonest = max(chilled + 5, now)
  limit = chilled + bake.recipe.stages[bake.logs.size - 1].max_fridge_hours * 60
  if bake.left_until is some(chosen) {
    free = List
      .filled_by(max(limit - soonest + 1, 0), minute => soonest + minute)
      .filter(at => hours.clash(at, at + 5) is none)
    return out == (free.first_where(at => at >= chosen) else (free.last() else max(limit, now)))
  }

  for at in soonest..=limit {
    if hours.clash(at, at + 5) is none {
      return at <= out <= limit and hours.clash(out, out + 5) is none
    }
  }

  out == max(limit, now)
}

pub fn expect_none_better(bake: Bake, hours: Hours, now: Int) {
  shown = advise(bake, hours, now, now, uses_fridge: true).plan
  overrun = shown.overrun(hours)
  expect shown.warnings().is_empty() == (overrun == 0)
  for plan in handy_plans(bake, hours, now) {
    if waits_for_her(plan, bake, hours, now) { expect overrun <= plan.overrun(hours) }
  }
}
