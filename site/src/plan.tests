import ./bake { Reading }
import ./cookbook { country_loaf }
import ./jar { warm_minutes }
import ./recipe { Recipe, Stage }
import ./week { saturday, tokyo, usual_hours }

fn plan_at(bake: Bake, now: Int, wishes: [Chill?] = []) -> Plan {
  lay_out(Outlook { bake, needs: warm_minutes(bake), now }, usual_hours, now, wishes)
}

fn clock_times(plan: Plan) -> Text {
  times = plan.entries.map(entry => tokyo.local(entry.at))
  times.map(local => "{local / 60 % 24}:{(local % 60).zero_pad(2)}").join(" ")
}

fn mixed_at_nine() -> Bake {
  var bake = Bake(country_loaf)
  _ = bake.record(Step { stage: 0, chore: :begin }, saturday(9))
  bake.measure(Reading { at: saturday(9, 15), height: 40 })
  bake
}

test "a free day follows the recipe" {
  plan = plan_at(Bake(country_loaf), saturday(9))
  expect clock_times(plan) == "9:00 9:45 10:15 10:45 11:15 14:15 16:30 17:15"
  expect plan.finish() == saturday(19) and plan.warnings().is_empty()
}

test "a step that only ends in the night has a warning too" {
  expect plan_at(Bake(country_loaf), saturday(14)).warnings().is_empty()
  late = plan_at(Bake(country_loaf), saturday(14, 1)).warnings()
  expect late.map(entry => (entry.step.stage, entry.at)) == [(3, saturday(22, 16))]
}

test "a plan's overrun is the sum of its steps', and a finished step has none" {
  var bake = Bake(country_loaf)
  expect plan_at(bake, saturday(6)).overrun(usual_hours) == 60 + 15
  _ = bake.record(Step { stage: 0, chore: :begin }, saturday(6))
  expect plan_at(bake, saturday(6)).overrun(usual_hours) == 15
}

test "an overdue fold is due now, and pushes back the folds after it" {
  plan = plan_at(mixed_at_nine(), saturday(10, 5))
  expect clock_times(plan) == "9:00 10:05 10:35 11:05 11:35 14:15 16:30 17:15"
}

test "dough that races keeps all its folds, closer together, and gets a shorter proof" {
  var bake = mixed_at_nine()
  _ = bake.record(Step { stage: 0, chore: :fold(0) }, saturday(9, 50))
  bake.measure(Reading { at: saturday(10), height: 70 })
  expect clock_times(plan_at(bake, saturday(10))) == "9:00 9:50 10:05 10:20 10:35 10:40 11:55 12:40"
}

test "folds keep the recipe's gap while there's time, and otherwise close up to 15 minutes" (
  stage: Stage,
) {
  plan = plan_at(Bake(Recipe { id: 1, name: "Any", stages: [stage] }), saturday(9))
  has_time = stage.folds * stage.fold_gap + 5 <= stage.wait_minutes
  var previous = saturday(9, stage.work_minutes)
  for fold in plan.entries[1..] {
    expect min(15, stage.fold_gap) <= fold.at - previous <= stage.fold_gap
    if has_time { expect fold.at - previous == stage.fold_gap }
    previous = fold.at
  }
}

test "a wish for the fridge is followed only in a stage that allows it" {
  chill = Chill { from: saturday(15), to: saturday(21) }
  allowed = plan_at(Bake(country_loaf), saturday(9), wishes: [none, chill])
  expect clock_times(allowed).ends_with("14:15 15:00 21:00 22:00 22:45")
  refused = plan_at(Bake(country_loaf), saturday(9), wishes: [none, none, chill])
  expect refused == plan_at(Bake(country_loaf), saturday(9))
}

test "a reading in the fridge doesn't make the dough look slow" {
  var bake = mixed_at_nine()
  for number in 0..4 {
    _ = bake.record(Step { stage: 0, chore: :fold(number) }, saturday(10))
  }

  _ = bake.record(Step { stage: 0, chore: :chill }, saturday(11, 30))

  // That's 180 warm minutes and 600 cold ones, after which the recipe's curve is at 57 mm.
  bake.measure(Reading { at: saturday(22, 15), height: 57 })
  expect (warm_minutes(bake)[0] - 300).abs() <= 6
}
