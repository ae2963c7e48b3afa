import ./bake { Reading, Step }
import ./cookbook { country_loaf, usual_recipes }
import ./hours { Absence, usual_absences }
import ./jar { warm_minutes }
import ./recipe { Recipe, Stage }
import ./warmth { Chill }
import ./week { friday, hours_of, monday, saturday, sunday, tuesday, usual_hours }

pub fn advice_at(bake: Bake, now: Int) -> Advice {
  advise(bake, usual_hours, now, now, uses_fridge: true)
}

fn chilled_stages(plan: Plan) -> List<Int> {
  plan.entries.filter(entry => entry.step.chore == :chill).map(entry => entry.step.stage)
}

fn loaf_chilled_in(allowed: [Int]) -> Bake {
  var recipe = country_loaf
  for index in 0..4 {
    recipe.put_stage(Stage { ..recipe.stages[index], can_chill: allowed.has(index) })
  }

  Bake(recipe)
}

test "the fridge is left alone when everything fits" {
  expect chilled_stages(advice_at(Bake(country_loaf), saturday(9)).plan).is_empty()
}

test "an afternoon's dough spends the night in whichever stage allows it" {
  stage = each(0, 1)
  advice = advice_at(loaf_chilled_in([stage]), saturday(16))
  expect chilled_stages(advice.plan) == [stage] and advice.plan.warnings().is_empty()
  expect advice.avoided.map(entry => entry.at) == [saturday(23, 30), sunday(0, 15)]
}

test "with no stage to chill, or the fridge turned down, there are warnings instead" {
  forbidden = advice_at(loaf_chilled_in([]), saturday(16)).plan
  expect chilled_stages(forbidden).is_empty() and forbidden.warnings().size == 2
  expect advise(
    Bake(country_loaf),
    usual_hours,
    saturday(16),
    saturday(16),
    uses_fridge: false,
  ).plan == forbidden
}

test "a chill that would spoil the dough isn't proposed, even to save a night's sleep" {
  var bake = Bake(country_loaf)
  for entry in advice_at(bake, saturday(14)).plan.entries[..6] {
    _ = bake.record(entry.step, entry.at)
  }

  // The proof was over at 9:30 PM, and she's an hour late.
  plan = advice_at(bake, saturday(22, 30)).plan
  expect chilled_stages(plan).is_empty() and plan.warnings().size == 1
}

test "all four folds are fitted in before bed" {
  plan = advice_at(Bake(country_loaf), friday(21, 15)).plan
  expect plan.warnings().is_empty()
  expect plan.timings[0].folds.size == 4 and plan.timings[0].folded() <= friday(22, 55)
}

test "dough that's been forgotten in the fridge comes out now" {
  var bake = loaf_chilled_in([1])
  for entry in advice_at(bake, saturday(16)).plan.entries[..7] {
    _ = bake.record(entry.step, entry.at)
  }

  next = advice_at(bake, sunday(60)).plan.next()
  expect next?.step == Step { stage: 1, chore: :take_out } and next?.at == sunday(60)
}

test "someone who follows a clear plan on time is never warned later" {
  set_time_limit(120s)
  var bake = Bake(usual_recipes[each(0..3)])
  var now =
    each(monday(17), monday(19, 7), monday(20), friday(20, 40), saturday(15, 20), sunday(17, 45))
  loop {
    plan = advice_at(bake, now).plan
    expect plan.warnings().is_empty()
    next = plan.next() else break
    now = next.at
    expect bake.record(next.step, now)
  }
}

type Move = pass(u8) | follow | stray(u8) | measure(bake.Millimeters) | undo

test "whatever the baker does, the plan is one that she could follow" (
  first: Stage,
  second: Stage,
  third: Stage,
  absence: Absence,
  moves: List<Move>,
) {
  set_time_limit(120s)
  var bake = Bake(Recipe { id: 1, name: "Any", stages: [first, second, third] }), now = friday(18)
  for move in moves {
    open = bake.open_steps()
    match move {
      :pass(minutes) => now += minutes
      :follow => _ = bake.record(open.first() else continue, now)
      :stray(choice) => _ = bake.record(open.get(choice % 2) else continue, now)
      :measure(height) => bake.measure(Reading { at: now, height })
      :undo => bake.undo()
    }
  }

  hours = hours_of([usual_absences[0], absence])
  advice = advise(bake, hours, now, now, uses_fridge: true)
  plan = advice.plan
  if plan.next() is some(next) { expect bake.open_steps().has(next.step) }
  var hands_free = now
  for entry in plan.entries {
    if not entry.is_done { expect entry.at >= hands_free }

    // A trip is only in unavailable hours straight after another step, or when it's due now. But
    // dough that's already in stays until its limit.
    if entry.warning is not none and entry.step.chore is :chill | :take_out {
      limit = bake.time_of(Step { ..entry.step, chore: :chill })
        .map(at => at + bake.recipe.stages[entry.step.stage].max_fridge_hours * 60)
      expect entry.at == max(limit else hands_free, hands_free)
    }

    hands_free = max(entry.at + entry.minutes, now)
  }

  for index, timing in plan.timings {
    stage = bake.recipe.stages[index]
    expect plan.entries.count(entry => entry.step.stage == index and entry.step.chore is :fold(_))
      == stage.folds
    chill = timing.warmth.chill else continue
    expect chill.to <= max(chill.from + stage.max_fridge_hours * 60, now)
    if bake.time_of(Step { stage: index, chore: :chill }) is none {
      expect chill.to - chill.from >= 60
      expect timing.warmth.by(timing.end) <= warm_minutes(bake)[index] + 45
    }
  }

  // When the plan is made, chilling saves some overrun exactly when a chill is proposed.
  made = Planner(bake, hours, now, true, none).last_return(now)
  new = advise(bake, hours, made, made, uses_fridge: true)
  is_proposed = new.plan.entries.any(entry => entry.step.chore == :chill and not entry.is_done)
  expect is_proposed == (new.overrun_saved > 0)
}

fn chills(plan: Plan) -> List<Chill> { plan.timings.filter_map(timing => timing.warmth.chill) }

test "a clear plan at round times is kept, though a trip at the edge of an absence would be quicker" {
  var hours = usual_hours
  hours.absences[0].to = 6 * 60 + 40
  plan = advise(Bake(country_loaf), hours, saturday(20), saturday(20), uses_fridge: true).plan
  expect chills(plan) == [Chill { from: saturday(22, 45), to: sunday(7) }]
}

test "five minutes past bedtime are better than ten more past nine, though that's a third warning" {
  plan = advice_at(Bake(country_loaf), monday(20, 40)).plan
  expect plan.warnings().map(entry => entry.at) == [monday(23), tuesday(9, 15), tuesday(9, 30)]
  expect plan.overrun(usual_hours) == 5 + 30 + 35
}

test "no second chill is proposed if taking the dough out as soon as she's home is enough" {
  var hours = usual_hours, bake = Bake(country_loaf)
  hours.absences[1].to = 17 * 60 + 10
  _ = bake.record(Step { stage: 0, chore: :begin }, monday(7))
  for number in 0..4 {
    _ = bake.record(Step { stage: 0, chore: :fold(number) }, monday(7, 30 + 15 * number))
  }

  // Out at 5:30, the bake would end at 11:16 PM unless the loaf were chilled overnight.
  _ = bake.record(Step { stage: 0, chore: :chill }, monday(9, 35))
  plan = advise(bake, hours, monday(10), monday(10), uses_fridge: true).plan
  expect chills(plan) == [Chill { from: monday(9, 35), to: monday(17, 10) }]
  expect plan.warnings().is_empty()
}

test "a chill that leaves the overrun as it was isn't proposed" {
  plan = advice_at(Bake(country_loaf), saturday(6, 50)).plan
  expect plan.overrun(usual_hours) == 10 and chills(plan) == []
}
