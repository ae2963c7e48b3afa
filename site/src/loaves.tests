// Recipes, and bakes that are under way, for tests.
import ./bake { Bake, Step }
import ./cookbook { country_loaf }
import ./recipe { FridgeHours, Recipe, Stage }

// The longest recipe that can be entered.
pub const saga = Recipe {
  id: 1,
  name: "Saga",
  stages: List.filled_by(12, id => Stage {
    id,
    name: "Stage {id}",
    work_minutes: 180,
    wait: :rise,
    wait_minutes: 1440,
    folds: 10,
    can_chill: true,
    max_fridge_hours: 48,
  }),
}

// A Country loaf that went into the fridge at `at`, in the only stage that allows it.
pub fn chilled_loaf(
  stage: Int,
  at: Int,
  max_fridge_hours: FridgeHours,
  left_until: Int? = none,
) -> Bake {
  var recipe = country_loaf
  recipe.put_stage(Stage { ..recipe.stages[stage], max_fridge_hours })
  recipe.put_stage(Stage { ..recipe.stages[1 - stage], can_chill: false })
  var bake = Bake(recipe), earlier = at - 210
  while not bake.record(Step { stage, chore: :chill }, at) {
    expect bake.record(bake.open_steps()[0], earlier)
    earlier += 30
  }

  bake.leave_until(left_until)
  bake
}

// A Country loaf that was mixed at `at`, folded on time, and perhaps then `chilled`.
pub fn folded_loaf(at: Int, chilled: Int? = none) -> Bake {
  var bake = Bake(country_loaf)
  for minutes in [0, 45, 75, 105, 135] { expect bake.record(bake.open_steps()[0], at + minutes) }
  if chilled is some(time) { expect bake.record(Step { stage: 0, chore: :chill }, time) }
  bake
}
