import ./cookbook { country_loaf }

test "a stage is changed where it stands, and a new one goes last" {
  var recipe = country_loaf
  recipe.put_stage(Stage { id: 2, name: "Laminate", folds: 1 })
  recipe.put_stage(Stage { id: recipe.unused_stage_id(), name: "Slice" })
  expect recipe.stages.map(stage => stage.name) == ["Mix", "Laminate", "Preheat", "Bake", "Slice"]
  expect recipe.stages.map(stage => Int(stage.folds)) == [4, 1, 0, 0, 0]
}

test "a recipe keeps from one to twelve stages" {
  var recipe = country_loaf
  for id in 1..=4 { recipe.remove_stage(id) }
  expect recipe.stages.map(stage => stage.name) == ["Bake"]
  for id in 10..30 { recipe.put_stage(Stage { id, name: "More" }) }
  expect recipe.stages.size == 12
}
