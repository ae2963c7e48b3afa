import ./advice { advise }
import ./bake { Step }
import ./recipe { Recipe }
import ./week { saturday, usual_hours }

test "dough that's chilled in the last stage has no next stage to be over-ripe for" {
  var bake =
    Bake(Recipe { id: 1, name: "Any", stages: [Stage { id: 1, name: "Mix", can_chill: true }] })
  expect bake.record(Step { stage: 0, chore: :begin }, saturday(9))
  expect bake.record(Step { stage: 0, chore: :chill }, saturday(12))
  plan = advise(bake, usual_hours, saturday(13), saturday(13), uses_fridge: true).plan
  expect overripening(bake, plan) is none
}
