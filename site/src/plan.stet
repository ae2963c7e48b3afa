// The schedule that the page shows. The four rules of the spec are claimed here, on `lay_out`.
import ./bake { Bake, Step }
import ./hours { Hours }
import ./timing { Outlook, Timing, hands_on_minutes }
import ./warmth { Chill }

// A step and its time. `warning` names the absence that it runs into.
pub data Entry { step: Step, at: Int, minutes: Int, is_done: Bool, warning: Text? = none }

// There's a timing for each stage, and the entries are in the order in which they're done.
pub data Plan { timings: List<Timing>, entries: List<Entry> }

pub fn Plan.warnings(self) -> List<Entry> { @entries.filter(entry => entry.warning is not none) }

// The total overrun of the steps that are still to do.
pub fn Plan.overrun(self, hours: Hours) -> Int {
  @entries.sum(entry => if entry.is_done { 0 } else { hours.overrun(entry.at, entry.minutes) })
}

pub fn Plan.next(self) -> Entry? { @entries.first_where(entry => not entry.is_done) }

pub fn Plan.finish(self) -> Int { @timings[@timings.size - 1].end }

// Each entry is sound, there are as many folds as the recipe has, and no finished step is left out.
pub spec fn keeps_the_rules(plan: Plan, bake: Bake, hours: Hours) -> Bool {
  plan.entries.all(entry => is_sound(entry, bake, hours))
    and count_folds(plan.entries) == bake.recipe.stages.sum(stage => Int(stage.folds))
    and every step: Step { is_listed_if_recorded(step, plan.entries, bake) }
}

// The rules about one entry. Its length is worked out afresh, so that a slip in the code can't
// hide.
spec fn is_sound(entry: Entry, bake: Bake, hours: Hours) -> Bool {
  stage = bake.recipe.stages.get(entry.step.stage) else return false
  minutes = if entry.step.chore == :begin { stage.work_minutes } else { 5 }
  lands_badly = any minute: Int {
    entry.at <= minute < entry.at + minutes and hours.is_away(minute)
  }

  is_warned_of = (entry.warning is not none) == (lands_badly and not entry.is_done)
  is_allowed = stage.can_chill or entry.step.chore is not :chill | :take_out
  keeps_its_time = bake.time_of(entry.step) == if entry.is_done { some(entry.at) } else { none }
  is_warned_of and is_allowed and keeps_its_time
}

spec fn count_folds(entries: [Entry]) -> Int {
  entries.count(entry => entry.step.chore is :fold(_))
}

spec fn is_listed_if_recorded(step: Step, entries: [Entry], bake: Bake) -> Bool {
  bake.time_of(step) is none or entries.any(entry => entry.step == step)
}

pub spec fn proposes_chills(plan: Plan) -> Bool { plan.entries.any(is_proposed_chill) }

spec fn is_proposed_chill(entry: Entry) -> Bool { entry.step.chore == :chill and not entry.is_done }

// Each wish is for a stay that has already begun.
pub spec fn only_ends_stays(wishes: [Chill?], bake: Bake) -> Bool {
  every index, wish in wishes { wish is none or bake.logs.get(index)?.chilled is not none }
}

// The first and last minutes at which dough that's in the fridge could come out within its limit.
pub spec fn rest_of_stay(bake: Bake, index: Int, now: Int) -> (Int, Int)? {
  (log, stage) = (try bake.logs.get(index), try bake.recipe.stages.get(index))
  if index != bake.logs.size - 1 or log.taken_out is not none { return none }
  chilled = try log.chilled
  (max(chilled + 5, now), chilled + stage.max_fridge_hours * 60)
}

// Dough that's in the fridge comes out at a free time within its limit, or at once if none is left.
pub spec fn ends_its_stay_well(entry: Entry, bake: Bake, hours: Hours, now: Int) -> Bool {
  if entry.step.chore != :take_out { return true }
  (soonest, limit) = rest_of_stay(bake, entry.step.stage, now) else return true
  has_free_time = any at: Int { soonest <= at <= limit and hours.is_free(at, 5) }
  is_in_time = soonest <= entry.at <= max(limit, now)
  is_in_time and if has_free_time { hours.is_free(entry.at, 5) } else { entry.at == soonest }
}

spec fn ends_its_stay_as_wished(entry: Entry, wishes: [Chill?], outlook: Outlook) -> Bool {
  (soonest, _) = rest_of_stay(outlook.bake, entry.step.stage, outlook.now) else return true
  some(some(wish)) = wishes.get(entry.step.stage) else return true
  entry.step.chore != :take_out or entry.at == max(wish.to, soonest)
}

// Lays out a bake that begins at `start`, with a wish for the fridge in each stage. The rules hold
// whatever the wishes and the forecast are.
pub fn lay_out(outlook: Outlook, hours: Hours, start: Int, wishes: [Chill?]) -> Plan {
  claim keeps_the_rules(result, outlook.bake, hours)
  claim if only_ends_stays(wishes, outlook.bake) { not proposes_chills(result) }
  claim result.entries.all(entry => ends_its_stay_as_wished(entry, wishes, outlook))

  bake = outlook.bake
  var timings = List<Timing>(), entries = List<Entry>()
  for index in 0..bake.recipe.stages.size {
    invariant every step: Step {
      step.stage >= index or is_listed_if_recorded(step, entries, bake)
    }

    wish = if index < wishes.size { wishes[index] } else { none }
    timing = outlook.time_stage(index, timings.last()?.end else start, wish)
    entries.append(stage_entries(bake, hours, index, timing))
    timings.push(timing)
  }

  Plan { timings, entries }
}

fn stage_entries(bake: Bake, hours: Hours, stage: Int, timing: Timing) -> List<Entry> {
  proved require 0 <= stage < bake.recipe.stages.size
  proved require timing.suits(bake, stage)
  claim result.all(entry => is_sound(entry, bake, hours))
  claim every step: Step {
    step.stage != stage or is_listed_if_recorded(step, result, bake)
  }

  claim count_folds(result) == bake.recipe.stages[stage].folds
  claim every entry in result {
    entry.step.stage == stage
      and (entry.is_done or entry.step.chore != :take_out or timing.warmth.chill?.to == entry.at)
  }

  var entries: List<Entry> = [entry_for(bake, hours, Step { stage, chore: :begin }, timing.begin)]
  for number, at in timing.folds {
    invariant entries.size == number + 1 and count_folds(entries) == number
    invariant entries.all(entry => entry.step.stage == stage and entry.step.chore != :take_out)
    invariant entries[0].step == Step { stage, chore: :begin }

    entries.push(entry_for(bake, hours, Step { stage, chore: :fold(number) }, at))
  }

  if timing.warmth.chill is some(chill) {
    entries.push(entry_for(bake, hours, Step { stage, chore: :chill }, chill.from))
    entries.push(entry_for(bake, hours, Step { stage, chore: :take_out }, chill.to))
  }

  entries
}

fn entry_for(bake: Bake, hours: Hours, step: Step, forecast: Int) -> Entry {
  proved require 0 <= step.stage < bake.recipe.stages.size
  proved require bake.recipe.stages[step.stage].can_chill or step.chore is not :chill | :take_out
  claim result.step == step and is_sound(result, bake, hours)

  minutes = hands_on_minutes(bake.recipe.stages[step.stage], step.chore)
  if bake.time_of(step) is some(at) { return Entry { step, at, minutes, is_done: true } }
  warning = hours.clash(forecast, forecast + minutes)
  Entry { step, at: forecast, minutes, is_done: false, warning }
}
