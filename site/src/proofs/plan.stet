// What `lay_out` knows of its entries while it's still adding to them.
part of plan

// The entries of the stages that have been timed so far.
spec fn lists_stages(
  entries: [Entry],
  timings: [Timing],
  bake: Bake,
  hours: Hours,
  now: Int,
) -> Bool {
  stages = timings.size
  entries.all(entry => entry.step.stage < stages and is_sound(entry, bake, hours))
    and every step: Step {
      promises.is_listed(step, entries) == promises.is_called_for(step, timings, bake)
    }
    and every step: Step {
      step.stage >= stages or promises.is_listed_if_recorded(step, entries, bake)
    }
    and promises.are_in_order(entries)
    and can_be_followed(entries, now)
    and agrees_with_timings(entries, timings)
    and every index, stage in bake.recipe.stages {
      index >= stages or promises.count_folds_in(index, entries) == stage.folds
    }
    and if stages == 0 {
      entries.is_empty()
    } else {
      ends_its_stage(entries, stages - 1, timings[stages - 1], bake)
    }
}

// The entries of one stage.
spec fn lists_stage(
  entries: [Entry],
  index: Int,
  timing: Timing,
  bake: Bake,
  hours: Hours,
  now: Int,
) -> Bool {
  stage = bake.recipe.stages.get(index) else return false
  begins_its_stage(entries, index, timing, bake, hours, now)
    and every step: Step {
      promises.is_listed(step, entries)
        == (step.stage == index and promises.has_chore(step.chore, stage, timing))
    }
    and every step: Step {
      step.stage != index or promises.is_listed_if_recorded(step, entries, bake)
    }
    and promises.are_in_order(entries)
    and promises.count_folds(entries) == stage.folds
    and promises.count_folds_in(index, entries) == stage.folds
    and ends_its_stage(entries, index, timing, bake)
}

// A stage's first work, and so many of its folds.
spec fn lists_first_folds(
  entries: [Entry],
  folds: Int,
  index: Int,
  timing: Timing,
  bake: Bake,
  hours: Hours,
  now: Int,
) -> Bool {
  begins_its_stage(entries, index, timing, bake, hours, now)
    and entries.size == folds + 1
    and every number in 0..folds {
      entries[number + 1].step.chore is :fold(fold) and fold == number
    }
    and promises.count_folds(entries) == folds
    and promises.count_folds_in(index, entries) == folds
}

spec fn begins_its_stage(
  entries: [Entry],
  index: Int,
  timing: Timing,
  bake: Bake,
  hours: Hours,
  now: Int,
) -> Bool {
  entries.first()?.step.chore == :begin
    and can_be_followed(entries, now)
    and every entry in entries {
      entry.step.stage == index
        and is_sound(entry, bake, hours)
        and promises.time_in(timing, entry.step.chore) == entry.at
    }
}

// The next stage's first entry can follow the last of these.
spec fn ends_its_stage(entries: [Entry], index: Int, timing: Timing, bake: Bake) -> Bool {
  last = entries.last() else return false
  if index + 1 < bake.logs.size { last.is_done } else { last.at + last.minutes <= timing.end }
}

spec fn adds_no_chills(timings: [Timing], bake: Bake) -> Bool {
  every index, timing in timings {
    timing.warmth.chill is none or bake.logs.get(index)?.chilled is not none
  }
}

// The steps that have been recorded are just those of the plan that come before its next one.
proof fn next_step_is_open(plan: Plan, bake: Bake, hours: Hours, now: Int) {
  require keeps_the_rules(plan, bake, hours) and can_be_followed(plan.entries, now)
  claim is_right_to_ask_for(plan.next()?.step, bake)

  finished_steps_come_first(plan.entries, now)
  first_unrecorded_step_is_open(bake, plan.timings, plan.next()?.step)
}

spec fn is_before(step: Step, next: Step?) -> Bool {
  if next is some(later) { promises.comes_before(step, later) } else { true }
}

proof fn finished_steps_come_first(entries: [Entry], now: Int) {
  require can_be_followed(entries, now)
  claim every later, entry in entries {
    every earlier in 0..later { entries[earlier].is_done or not entry.is_done }
  }

  if not entries.is_empty() { finished_steps_come_first(entries[..entries.size - 1], now) }
}

proof fn first_unrecorded_step_is_open(bake: Bake, timings: [Timing], next: Step?) {
  require timings.size == bake.recipe.stages.size
  require if next is some(step) {
    promises.is_called_for(step, timings, bake)
      and (step.chore != :chill or bake.recipe.stages[step.stage].can_chill)
  }

  require every step: Step {
    (bake.time_of(step) is not none)
      == (promises.is_called_for(step, timings, bake) and is_before(step, next))
  }

  claim is_right_to_ask_for(next, bake)

  // These are the steps that could be open, and the one that began this stage.
  prove bake.time_of(Step { stage: bake.logs.size, chore: :begin }) is none

  if bake.logs.last() is some(log) {
    stage = bake.logs.size - 1
    prove bake.time_of(Step { stage, chore: :begin }) == log.began
    prove bake.time_of(Step { stage, chore: :fold(log.folds.size) }) is none
    prove bake.time_of(Step { stage, chore: :chill }) == log.chilled
    prove bake.time_of(Step { stage, chore: :take_out }) == log.taken_out
  }
}
