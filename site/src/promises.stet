// What a plan promises the baker. Nothing here runs: `lay_out` and `advise` are proved against it.
import ./bake { Bake, Chore, Step }
import ./hours { Hours }
import ./jar { warm_minutes }
import ./plan { Entry, Plan }
import ./recipe { Stage }
import ./timing { Timing }

// All that's promised of any plan that's shown at `now`.
pub spec fn keeps_its_promises(plan: Plan, bake: Bake, hours: Hours, start: Int, now: Int) -> Bool {
  keeps_the_rules(plan, bake, hours)
    and can_be_followed(plan.entries, now)
    and is_right_to_ask_for(plan.next()?.step, bake)
    and agrees_with_timings(plan.entries, plan.timings)
    and follows_the_forecast(plan.timings, bake, warm_minutes(bake), start, now)
    and chills_within_limits(plan.timings, bake, warm_minutes(bake))
    and every entry in plan.entries { ends_its_stay_well(entry, bake, hours, now) }
}

// Each entry is sound, no step is dropped, made up, repeated or out of order, and the bake and each
// of its stages have as many folds as the recipe says.
pub spec fn keeps_the_rules(plan: Plan, bake: Bake, hours: Hours) -> Bool {
  plan.entries.all(entry => is_sound(entry, bake, hours))
    and plan.timings.size == bake.recipe.stages.size
    and every step: Step {
      is_listed(step, plan.entries) == is_called_for(step, plan.timings, bake)
    }
    and every step: Step { is_listed_if_recorded(step, plan.entries, bake) }
    and are_in_order(plan.entries)
    and count_folds(plan.entries) == bake.recipe.stages.sum(stage => Int(stage.folds))
    and every index, stage in bake.recipe.stages {
      count_folds_in(index, plan.entries) == stage.folds
    }
}

// The rules about one entry. Its length is worked out afresh, so that a slip in the code can't
// hide.
pub spec fn is_sound(entry: Entry, bake: Bake, hours: Hours) -> Bool {
  stage = bake.recipe.stages.get(entry.step.stage) else return false
  minutes = length_of(entry.step.chore, stage)
  lands_badly = any minute: Int {
    entry.at <= minute < entry.at + minutes and hours.is_unavailable(minute)
  }

  is_warned_of = (entry.warning is not none) == (lands_badly and not entry.is_done)
  is_allowed = stage.can_chill or entry.step.chore is not :chill | :take_out
  keeps_its_time = bake.time_of(entry.step) == if entry.is_done { some(entry.at) } else { none }
  entry.minutes == minutes and is_warned_of and is_allowed and keeps_its_time
}

spec fn length_of(chore: Chore, stage: Stage) -> Int {
  if chore == :begin { stage.work_minutes } else { 5 }
}

pub spec fn count_folds(entries: [Entry]) -> Int {
  entries.count(entry => entry.step.chore is :fold(_))
}

pub spec fn count_folds_in(stage: Int, entries: [Entry]) -> Int {
  entries.count(entry => entry.step.stage == stage and entry.step.chore is :fold(_))
}

pub spec fn is_listed(step: Step, entries: [Entry]) -> Bool {
  entries.any(entry => entry.step == step)
}

pub spec fn is_listed_if_recorded(step: Step, entries: [Entry], bake: Bake) -> Bool {
  bake.time_of(step) is none or is_listed(step, entries)
}

// Each stage begins and has its folds. If it has a stay in the fridge, it has both of the trips.
pub spec fn is_called_for(step: Step, timings: [Timing], bake: Bake) -> Bool {
  stage = bake.recipe.stages.get(step.stage) else return false
  timing = timings.get(step.stage) else return false
  has_chore(step.chore, stage, timing)
}

pub spec fn has_chore(chore: Chore, stage: Stage, timing: Timing) -> Bool {
  match chore {
    :begin => true
    :fold(number) => 0 <= number < stage.folds
    :chill | :take_out => timing.warmth.chill is not none
  }
}

// No step comes before itself, so this also rules out a repeat.
pub spec fn are_in_order(entries: [Entry]) -> Bool {
  every later, entry in entries {
    every earlier in 0..later { comes_before(entries[earlier].step, entry.step) }
  }
}

pub spec fn comes_before(first: Step, second: Step) -> Bool {
  if first.stage != second.stage { return first.stage < second.stage }
  match (first.chore, second.chore) {
    (:begin, :fold(_) | :chill | :take_out) => true
    (:fold(earlier), :fold(later)) => earlier < later
    (:fold(_), :chill | :take_out) => true
    (:chill, :take_out) => true
    else => false
  }
}

// The baker could carry out the plan: nothing that's still to do is in the past, or begins before
// the step ahead of it is over, and the finished steps come first.
pub spec fn can_be_followed(entries: [Entry], now: Int) -> Bool {
  entries.all(entry => entry.is_done or entry.at >= now)
    and every index in 1..entries.size { can_follow(entries[index - 1], entries[index]) }
}

spec fn can_follow(ahead: Entry, entry: Entry) -> Bool {
  if entry.is_done { ahead.is_done } else { entry.at >= ahead.at + ahead.minutes }
}

// The page asks for a step that it would record, and for none only when the last stage is folded
// and out of the fridge. Dough that's in the fridge is never forgotten there.
pub spec fn is_right_to_ask_for(next: Step?, bake: Bake) -> Bool {
  step = next else return is_all_done(bake)
  bake.is_open(step) and (step.chore == :take_out) == (bake.logs.last()?.is_in_fridge() == true)
}

spec fn is_all_done(bake: Bake) -> Bool {
  every index, stage in bake.recipe.stages {
    bake.logs.get(index) is some(log) and log.folds.size == stage.folds and not log.is_in_fridge()
  }
}

// The schedule is drawn from the entries, and the fridge notice and the chart from the timings.
pub spec fn agrees_with_timings(entries: [Entry], timings: [Timing]) -> Bool {
  every entry in entries {
    timings.get(entry.step.stage) is some(timing) and time_in(timing, entry.step.chore) == entry.at
  }
}

pub spec fn time_in(timing: Timing, chore: Chore) -> Int? {
  match chore {
    :begin => timing.begin
    :fold(number) => timing.folds.get(number)
    :chill => timing.warmth.chill?.from
    :take_out => timing.warmth.chill?.to
  }
}

// Each stage that isn't over lasts until the dough is ready by the forecast, `needs`. It ends as
// soon as the dough is ready and the stage's own steps are over, and then the next one begins.
pub spec fn follows_the_forecast(
  timings: [Timing],
  bake: Bake,
  needs: [Int],
  start: Int,
  now: Int,
) -> Bool {
  every index, timing in timings {
    earliest = if index == 0 { start } else { timings[index - 1].end }
    timing.begin == (bake.logs.get(index)?.began else max(earliest, now))
      and ends_when_ready(timing, index, bake, needs)
  }
}

pub spec fn ends_when_ready(timing: Timing, index: Int, bake: Bake, needs: [Int]) -> Bool {
  stage = bake.recipe.stages.get(index) else return false
  need = needs.get(index) else return false
  if timing.warmth.start != timing.begin + stage.work_minutes { return false }
  if bake.logs.get(index + 1) is some(next) { return timing.end == next.began }
  timing.end >= timing.hands_free()
    and timing.warmth.ripeness(timing.end) >= need
    and (timing.end == timing.hands_free()
      or timing.end == timing.warmth.start
      or timing.warmth.ripeness(timing.end - 1) < need)
}

// A proposed chill lasts from an hour up to its stage's limit, and leaves the dough at most 45 warm
// minutes past ready when the stage ends.
pub spec fn chills_within_limits(timings: [Timing], bake: Bake, needs: [Int]) -> Bool {
  every index, timing in timings { chill_is_within_limits(timing, index, bake, needs) }
}

pub spec fn chill_is_within_limits(timing: Timing, index: Int, bake: Bake, needs: [Int]) -> Bool {
  chill = timing.warmth.chill else return true
  if bake.logs.get(index)?.chilled is not none { return true }
  stage = bake.recipe.stages.get(index) else return false
  need = needs.get(index) else return false
  60 <= chill.to - chill.from <= stage.max_fridge_hours * 60
    and timing.warmth.ripeness(timing.end) <= need + 45
}

// The overruns of the steps that haven't been recorded, with their lengths taken from the recipe.
pub spec fn total_overrun(plan: Plan, bake: Bake, hours: Hours) -> Int {
  plan.entries.sum(entry => overrun_of(entry, bake, hours))
}

spec fn overrun_of(entry: Entry, bake: Bake, hours: Hours) -> Int {
  stage = bake.recipe.stages.get(entry.step.stage) else return 0
  if bake.time_of(entry.step) is not none { return 0 }
  hours.shortest_way_out(entry.at, length_of(entry.step.chore, stage))
}

// Compares a plan for a wanted time with the `usual` one, which goes by none. It has no more
// overrun, and its chilled dough is at most 45 warm minutes past ready, or else no riper.
pub spec fn does_no_harm(plan: Plan, usual: Plan, bake: Bake, hours: Hours) -> Bool {
  total_overrun(plan, bake, hours) <= total_overrun(usual, bake, hours)
    and every index, timing in plan.timings {
      ripens_no_further(timing, usual.timings.get(index), warm_minutes(bake).get(index))
    }
}

pub spec fn ripens_no_further(timing: Timing, usual: Timing?, need: Int?) -> Bool {
  (some(anyway), some(ready)) = (usual, need) else return false
  timing.warmth.chill is none
    or timing.warmth.ripeness(timing.end) <= max(ready + 45, anyway.warmth.ripeness(anyway.end))
}

// The notice names a step as avoided exactly when the chills took its warning away.
pub spec fn names_what_is_avoided(avoided: [Entry], without: Plan, plan: Plan) -> Bool {
  opaque
  avoided.all(entry => without.entries.has(entry) and has_lost_its_warning(entry, plan))
    and without.entries.all(entry => avoided.has(entry) or not has_lost_its_warning(entry, plan))
}

spec fn has_lost_its_warning(entry: Entry, plan: Plan) -> Bool {
  entry.warning is not none
    and plan.entries.all(kept => kept.step != entry.step or kept.warning is none)
}

pub spec fn proposes_chills(plan: Plan) -> Bool { plan.entries.any(is_proposed_chill) }

spec fn is_proposed_chill(entry: Entry) -> Bool { entry.step.chore == :chill and not entry.is_done }

// The first and last minutes at which dough that's in the fridge could come out within its limit.
pub spec fn rest_of_stay(bake: Bake, index: Int, now: Int) -> (Int, Int)? {
  (log, stage) = (try bake.logs.get(index), try bake.recipe.stages.get(index))
  if index != bake.logs.size - 1 or log.taken_out is not none { return none }
  chilled = try log.chilled
  (max(chilled + 5, now), chilled + stage.max_fridge_hours * 60)
}

// Dough that's in the fridge comes out at a free time within its limit. If none is left, it comes
// out at the limit, or now if that has passed. Any time that she chose decides among the free ones.
pub spec fn ends_its_stay_well(entry: Entry, bake: Bake, hours: Hours, now: Int) -> Bool {
  if entry.step.chore != :take_out { return true }
  (soonest, limit) = rest_of_stay(bake, entry.step.stage, now) else return true
  has_free_time = any at: Int { soonest <= at <= limit and hours.is_free(at, 5) }
  is_in_time = soonest <= entry.at <= max(limit, now)
  is_in_time
    and if has_free_time { hours.is_free(entry.at, 5) } else { entry.at == max(limit, now) }
    and if bake.left_until is some(chosen) {
      keeps_to_her_time(entry.at, chosen, hours, soonest, limit)
    }
}

// Of the free times from `soonest` to `limit`, none from the `chosen` one on is passed over, and
// the dough only comes out before that if there's no later one.
pub spec fn keeps_to_her_time(
  out: Int,
  chosen: Int,
  hours: Hours,
  soonest: Int,
  limit: Int,
) -> Bool {
  every at: Int {
    if soonest <= at <= limit and hours.is_free(at, 5) {
      not (chosen <= at < out or out < min(at, chosen))
    }
  }
}

// Compares the plans before and after "Leave it another hour". The dough never comes out sooner. It
// comes out an hour later if she's free then, within the limit, and otherwise keeps to that time as
// it would to any other of hers.
pub spec fn is_left_longer(before: Plan, after: Plan, bake: Bake, hours: Hours, now: Int) -> Bool {
  (some(shown), some(out)) = (before.next(), after.next()) else return false
  (soonest, limit) = rest_of_stay(bake, shown.step.stage, now) else return false
  asked = shown.at + 60
  shown.step.chore == :take_out
    and out.step == shown.step
    and out.at >= shown.at
    and (if asked <= limit and hours.is_free(asked, 5) { out.at == asked })
    and keeps_to_her_time(out.at, asked, hours, soonest, limit)
}

// She's about in each free minute, and in any other in which she recorded a step or a reading.
spec fn is_about(minute: Int, bake: Bake, hours: Hours) -> Bool {
  not hours.is_unavailable(minute) or bake.has_record_at(minute)
}

pub spec fn was_last_about(about: Int, bake: Bake, hours: Hours, now: Int) -> Bool {
  about <= now and is_about(about, bake, hours) and every minute: Int {
    if about < minute <= now { not is_about(minute, bake, hours) }
  }
}

// A new plan is made at each step or reading, and in the first free minute after each absence.
spec fn is_time_to_plan(minute: Int, bake: Bake, hours: Hours) -> Bool {
  bake.has_record_at(minute)
    or (hours.is_unavailable(minute - 1) and not hours.is_unavailable(minute))
}

pub spec fn was_last_time_to_plan(made: Int, bake: Bake, hours: Hours, now: Int) -> Bool {
  made <= now and is_time_to_plan(made, bake, hours) and every minute: Int {
    if made < minute <= now { not is_time_to_plan(minute, bake, hours) }
  }
}
