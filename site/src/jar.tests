import ./bake { Step }
import ./recipe { Recipe, Stage }

test "each rise has its own jar, and a proof keeps the pace of the last one that was measured" {
  stages: List<Stage> = [
    Stage { id: 1, name: "Levain", wait: :rise, wait_minutes: 400 },
    Stage { id: 2, name: "Mix", wait: :rise, wait_minutes: 300 },
    Stage { id: 3, name: "Shape", wait: :proof, wait_minutes: 120 },
  ]
  var bake = Bake(Recipe { id: 1, name: "Two rises", stages })
  _ = bake.record(Step { stage: 0, chore: :begin }, 0)
  bake.measure(Reading { at: 10, height: 40 })
  bake.measure(Reading { at: 110, height: 70 })
  expect current_jar(bake)?.is_ready() == true

  _ = bake.record(Step { stage: 1, chore: :begin }, 110)
  expect current_jar(bake)?.stage == 1 and current_jar(bake)?.is_ready() == false
  expect warm_minutes(bake) == [100, 300, 60]
}
