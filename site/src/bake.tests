import ./cookbook { country_loaf }

fn step(stage: Int, chore: Chore) -> Step { Step { stage, chore } }

fn folded() -> Bake {
  var bake = Bake(country_loaf)
  _ = bake.record(step(0, :begin), 0)
  for number in 0..4 { _ = bake.record(step(0, :fold(number)), 45 + 30 * number) }
  bake
}

test "every fold comes before the fridge and the next stage" {
  var bake = folded()
  expect bake.open_steps() == [step(1, :begin), step(0, :chill)]
  bake.undo()
  expect bake.open_steps() == [step(0, :fold(3))]
}

test "dough in the fridge has to come out, and goes in once in a stage" {
  var bake = folded()
  expect bake.record(step(0, :chill), 200)
  expect bake.open_steps() == [step(0, :take_out)]
  expect bake.record(step(0, :take_out), 700)
  expect bake.open_steps() == [step(1, :begin)]
}

test "a stage that the recipe keeps out of the fridge can't be chilled" {
  var bake = folded()
  expect bake.record(step(1, :begin), 300) and bake.record(step(2, :begin), 400)
  expect not bake.record(step(2, :chill), 410)
  expect bake.record(step(3, :begin), 450)
  expect bake.open_steps().is_empty()
}

test "a step can't be recorded twice, or before the one that it follows" {
  var bake = folded()
  expect not bake.record(step(0, :fold(3)), 140)
  expect not bake.record(step(1, :begin), 134)
  expect bake.record(step(1, :begin), 135)
}

test "readings are kept in order, one to a minute, and only during a rise" {
  var bake = folded()
  bake.measure(Reading { at: 15, height: 40 })
  bake.measure(Reading { at: 150, height: 480 })
  bake.measure(Reading { at: 150, height: 48 })
  bake.measure(Reading { at: 149, height: 47 })
  bake.measure(Reading { at: 14, height: 39 })
  expect bake.record(step(1, :begin), 300)
  bake.measure(Reading { at: 310, height: 70 })
  expect bake.logs.flat_map(log => log.readings.map(reading => Int(reading.height))) == [40, 48]
}

test "a saved bake reads back, unless it breaks a rule" {
  saved = json.encode(folded())
  expect json.try_decode<Bake>(saved) == folded()
  expect json.try_decode<Bake>(saved.replace("105,135]", "105,135,165]")) is none
}

test "a saved bake that went on to the next stage with its dough in the fridge isn't read" {
  var bake = folded()
  expect bake.record(step(0, :chill), 200) and bake.record(step(0, :take_out), 700)
  expect bake.record(step(1, :begin), 800)
  saved = json.encode(bake)
  expect json.try_decode<Bake>(saved) == bake
  expect json.try_decode<Bake>(saved.replace("700", "null")) is none
}

fn left_in_the_fridge() -> Bake {
  var bake = folded()
  expect bake.record(step(0, :chill), 200)
  bake.leave_until(700)
  bake
}

test "her time outlasts readings and a refused step, but not the dough's coming out or Undo" {
  var bake = left_in_the_fridge()
  bake.measure(Reading { at: 300, height: 50 })
  bake.remove_reading(0, 300)
  expect not bake.record(step(1, :begin), 400) and bake.left_until == 700

  if each(true, false) {
    expect bake.record(step(0, :take_out), 600)
    bake.undo()
  } else {
    bake.undo()
    bake.leave_until(700)
    expect bake.record(step(0, :chill), 200)
  }

  expect bake.is_in_fridge() and bake.left_until is none
}

test "her time is saved, and a bake that was saved before there was one has none" {
  var bake = left_in_the_fridge()
  saved = json.encode(bake)
  expect json.try_decode<Bake>(saved) == bake
  bake.leave_until(none)
  expect json.try_decode<Bake>(saved.replace(`,"left_until":700`, "")) == bake
}
