import ./bake { Chore, Millimeters, Step }
import ./loaves { folded_loaf }
import ./recipe { Recipe, Stage }

test "each rise has its own jar, and a proof keeps the pace of the last one that was measured" {
  stages: List<Stage> = [
    Stage { id: 1, name: "Levain", wait: :rise, wait_minutes: 400 },
    Stage { id: 2, name: "Mix", wait: :rise, wait_minutes: 300 },
    Stage { id: 3, name: "Shape", wait: :proof, wait_minutes: 120 },
  ]
  var bake = Bake(Recipe { id: 1, name: "Two rises", stages })
  _ = bake.record(Step { stage: 0, chore: :begin }, 0)
  bake.measure(Reading { at: 10, height: 40 })
  bake.measure(Reading { at: 110, height: 70 })
  expect current_jar(bake)?.is_ready() == true

  _ = bake.record(Step { stage: 1, chore: :begin }, 110)
  expect current_jar(bake)?.stage == 1 and current_jar(bake)?.is_ready() == false
  expect warm_minutes(bake) == [100, 300, 60]
}

// Each has the minutes since the last, its height, and whether the dough goes in or out just then.
type FewReadings = List<(u8, Millimeters, Bool)> where it.size <= 4

test "whatever follows the first reading, and in the fridge or out, the marks stay where it put them" (
  first: (u8, Millimeters),
  later: FewReadings,
) {
  set_time_limit(120s)
  var bake = folded_loaf(0), at = 135 + Int(first.0)
  bake.measure(Reading { at, height: first.1 })
  marks = current_jar(bake)?.marks else panic("the jar has been read")
  for (minutes, height, moves_dough) in later {
    at += 1 + Int(minutes)
    chore: Chore = if bake.is_in_fridge() { :take_out } else { :chill }
    if moves_dough { _ = bake.record(Step { stage: 0, chore }, at) }
    bake.measure(Reading { at, height })
    expect current_jar(bake)?.marks == marks
  }
}
