import test_tabs { BrowserTab, css, role, wait }
import ./bake { Step }
import ./baker {
  log_height, open_after_work, open_folded, open_marked, shown, steps, steps_to_do, store_batch,
}
import ./cookbook { usual_recipes }
import ./jar { current_jar }
import ./kitchen { Batch }
import ./recipe { Recipe }
import ./week { monday, saturday }

with test_tabs

test "the jar is asked for after mixing, and then hourly" {
  tab = open_after_work()
  tab.click("Mix now")
  expect shown(tab, ".measure p") == ["Measure the jar at 6:15 PM today."]
  wait(15m)
  expect shown(tab, ".measure.due p") == ["Measure the jar now, to mark the start."]
  log_height(tab, 40)
  expect shown(tab, ".measure p") == ["Measure the jar at 7:15 PM today. It's ready at 70 mm."]
}

test "nobody is asked to measure in the night" {
  tab = open_marked(monday(18))
  wait(90m)
  log_height(tab, 54)
  tab.click("Chill it now")
  expect shown(tab, ".measure strong") == ["Measure the jar at 7:00 AM tomorrow."]
  expect shown(tab, ".fridge strong")[0] == "Leave the dough in the fridge until 7:00 AM tomorrow."
}

test "dough at its mark is shaped once the last fold is over, and finished steps stay put" {
  tab = open_marked(monday(18))
  finished = steps(tab, ".done")
  log_height(tab, 70)
  expect steps(tab)[..6] == finished + ["8:20 PM Shape"]
  expect shown(tab, ".toast").any(text => text.contains("Logged 70 mm. Shape is at 8:20 PM today."))
  expect shown(tab, ".jar figcaption") == ["+75% at 70 mm"]
  mark = tab.attribute(css(".jar .mark"), "y1") else ""
  expect tab.attribute(css(".jar .dough"), "d")?.starts_with("M22 {mark}q") == true
}

test "an unlikely height is questioned, and an impossible one is refused" {
  tab = open_marked(monday(18))
  log_height(tab, 450)
  expect tab.is_visible("Is it really 450 mm?")
  tab.click("Cancel")
  log_height(tab, 0)
  expect shown(tab, ".jar figcaption") == ["+0% at 40 mm"]
  log_height(tab, 45)
  expect shown(tab, ".jar figcaption") == ["+13% at 45 mm"]
}

test "undoing the mix asks before it deletes readings" {
  tab = open_after_work()
  tab.click("Mix now")
  log_height(tab, 40)
  tab.click("Undo “Mix”")
  expect tab.is_visible("That also deletes 1 jar reading.")
  tab.click("Undo it")
  expect shown(tab, ".jar figcaption") == ["Ready at +75%"]
}

test "the page owns up to guessing the start after a late first reading" {
  tab = open_after_work()
  tab.click("Mix now")

  // The recipe's curve is at +15% after two and a half hours.
  wait(165m)
  log_height(tab, 46)
  expect shown(tab, ".measure small")[0].contains("the start of 40 mm is a guess")
}

fn guessed_at(start: Int) -> Text {
  "Your first reading came late, so the start of {start} mm is a guess."
}

test "dough that hardly moves after a late first reading keeps its marks, and is slow" {
  set_time_limit(120s)
  tab = open_folded(saturday(8))
  wait(15m)
  for (height, percent) in [(45, 29), (46, 31), (47, 34), (48, 37), (50, 43)] {
    wait(1h)
    log_height(tab, height)
    expect shown(tab, ".measure p")[0].ends_with(" It's ready at 62 mm.")
    expect shown(tab, ".measure small") == ["{guessed_at(35)} Go by the dough's look too."]
    expect shown(tab, ".jar figcaption") == ["+{percent}% at {height} mm"]
    if height == 47 {
      expect shown(tab, ".verdict")[0].starts_with("Your dough is running slow")
      expect steps_to_do(tab)[0].strip_suffix(" PM Shape") is some(time) and time > "3:00"
    }
  }
}

test "dough that doesn't move at all after a late first reading keeps its marks" {
  set_time_limit(120s)
  tab = open_folded(saturday(8))
  wait(45m)
  for _ in 0..2 {
    wait(1h)
    log_height(tab, 45)
    expect shown(tab, ".measure p")[0].ends_with(" It's ready at 56 mm.")
    expect shown(tab, ".jar figcaption") == ["+41% at 45 mm"]
  }
}

const cannot_show = "A late first reading can't show how far it has risen. Go by the dough's look."

test "a first reading that's only at the mark by a guess isn't said to be, however many follow" {
  set_time_limit(120s)
  tab = open_folded(saturday(8))
  wait(3h + 15m)
  for (height, time) in [(45, "2:00"), (45, "2:30"), (46, "3:00")] {
    wait(30m)
    log_height(tab, height)
    expect shown(tab, ".measure p") == [cannot_show]
    expect shown(tab, ".measure small") == [guessed_at(24)]
    expect shown(tab, ".jar figcaption") == ["{height} mm"]
    expect not tab.screen().contains("reached its mark")
    expect tab.is_visible("Due now") and steps_to_do(tab)[0] == "{time} PM Shape"
  }
}

test "dough that climbs to a mark that was guessed has reached it" {
  set_time_limit(120s)
  tab = open_folded(saturday(8))
  for height in [45, 62] {
    wait(75m)
    log_height(tab, height)
  }

  expect shown(tab, ".measure p") == ["The dough has reached its mark."]
  expect shown(tab, ".measure small") == ["{guessed_at(35)} Go by the dough's look too."]
  expect shown(tab, ".jar figcaption") == ["+77% at 62 mm"]
}

fn try_an_only_reading(tab: BrowserTab, recipe: Recipe, minutes_in: Int, height: Millimeters) {
  var batch = Batch { uses_fridge: false }
  batch.record(recipe, Step { stage: 0, chore: :begin }, monday(18) - minutes_in)
  batch.measure(Reading { at: monday(18), height })
  store_batch(tab, batch)

  (said, caption) = (shown(tab, ".measure strong")[0], shown(tab, ".jar figcaption")[0])
  expect tab.screen().split_text("Go by the dough's look").list().size <= 2
  if current_jar(batch.bake(recipe))?.is_ready() == true {
    expect said == cannot_show and caption == "{height} mm"

    // It's right to call that reading late.
    expect minutes_in > 60
  } else {
    expect said.starts_with("Measure the jar") and caption.ends_with("% at {height} mm")
  }
}

test "no stage's only reading is said to show that the dough has risen enough" {
  set_time_limit(120s)
  (tab, recipe) = (open_after_work(), usual_recipes[each(0, 1)])
  try_an_only_reading(tab, recipe, 307, 6)
  for minutes_in in 0..=720 by 45 {
    for height in [5, 40, 500] { try_an_only_reading(tab, recipe, minutes_in, height) }
  }
}

test "a first reading is removed with no question, and the start is then a guess" {
  tab = open_marked(saturday(8))
  log_height(tab, 44)
  expect shown(tab, ".verdict")
    == ["Your dough is running on time: 4 h 51 min on the counter, where the recipe says 5 h."]
  expect steps_to_do(tab)[..2] == ["1:06 PM Shape", "3:17 PM Preheat"]
  expect shown(tab, ".measure small") == []
  tab.click("2 readings")
  tab.click("Remove the reading of 40 mm")
  expect tab.count(role(:dialog)) == 0
  expect shown(tab, ".measure small")[0].contains("the start of 40 mm is a guess")
  expect steps_to_do(tab)[0] == "1:15 PM Shape"
}
