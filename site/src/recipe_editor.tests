import test_tabs { css }
import ./baker { open_after_work, open_at, shown, steps, steps_to_do }
import ./week { saturday }

with test_tabs

test "an edited stage changes the schedule, and is saved" {
  tab = open_after_work()
  tab.click("Recipe")
  tab.click("Edit Mix")
  tab.type("Folds", "2")
  tab.type("Minutes between folds", "20")
  tab.type("Minutes to wait", "60")
  tab.type("Percent to rise", "50")
  tab.click("Save stage")
  expect shown(tab, ".stage small")[0] == "15 min hands-on, then rises to +50% in about 1 h"
  tab.reload()
  expect steps(tab)[..4]
    == ["6:00 PM Mix", "6:35 PM Fold 1 of 2", "6:55 PM Fold 2 of 2", "7:15 PM Shape"]
}

test "folds close up to fit a wait that's too short for them" {
  tab = open_at(saturday(8))
  tab.click("Recipe")
  tab.click("Edit Mix")
  tab.type("Minutes to wait", "60")
  tab.click("Save stage")
  expect steps_to_do(tab) == [
    "8:00 AM Mix",
    "8:30 AM Fold 1 of 4",
    "8:45 AM Fold 2 of 4",
    "9:00 AM Fold 3 of 4",
    "9:15 AM Fold 4 of 4",
    "9:20 AM Shape",
    "11:35 AM Preheat",
    "12:20 PM Bake",
  ]
}

test "a recipe that forbids the fridge gets warnings in place of chills" {
  tab = open_after_work()
  tab.click("Recipe")
  for stage in ["Mix", "Shape"] {
    tab.click("Edit {stage}")
    tab.click("The dough may be chilled in this stage")
    tab.click("Save stage")
  }

  expect steps(tab, ".step.cold") == [] and tab.count(css(".warnings li")) == 3
}

test "a stage with no name or a wrong number isn't saved, and Cancel drops it" {
  tab = open_after_work()
  tab.click("Recipe")
  tab.click("Add a stage")
  expect tab.is_disabled("Save stage")
  tab.type("Name", "Slice")
  tab.type("Folds", each("99", "", "two"))
  tab.click("Save stage")
  tab.click("Cancel")
  expect tab.count(css(".stage")) == 4
}

test "stages can be added, moved and removed" {
  tab = open_after_work()
  tab.click("Recipe")
  tab.click("Add a stage")
  tab.type("Name", "Score")
  tab.click("Save stage")
  tab.focus("Move Score")
  for key in ["space", "up", "space"] { tab.press(key) }
  tab.click("Remove Mix")
  tab.click("Remove")
  expect shown(tab, ".step strong") == ["Shape", "Preheat", "Score", "Bake", "Ready to eat"]

  // With no rise left, there's no jar to measure.
  tab.click("My bake")
  tab.click("Shape now")
  expect tab.count(css(".jar, .measure, .chart")) == 0
}

test "a bake that's under way keeps its recipe and its folds" {
  tab = open_after_work()
  tab.click("Mix now")
  before = steps(tab)
  tab.click("Recipe")
  tab.click("Edit Mix")
  tab.type("Folds", "1")
  tab.click("Save stage")
  expect steps(tab) == before
  tab.click("Focaccia")
  expect steps(tab) == before
}

test "a recipe can be copied, renamed and deleted" {
  tab = open_after_work()
  tab.click("Recipe")
  tab.click("Focaccia")
  tab.click("Copy recipe")
  tab.type("Recipe name", "Pizza")
  tab.press("enter")
  expect shown(tab, "[aria-label=Recipes] button")
    == ["Country loaf", "Focaccia", "Whole wheat tin loaf", "Pizza"]
  tab.click("Delete recipe")
  tab.click("Delete")
  expect tab.value("Recipe name") == "Country loaf"
    and tab.count(css("[aria-label=Recipes] button")) == 3
}

test "a click on another recipe isn't missed when it also ends a renaming" {
  tab = open_after_work()
  tab.resize(1280, 800)
  tab.click("Recipe")
  tab.type("Recipe name", "Rye")
  before = tab.bounding_box("Focaccia")
  tab.click("Focaccia")
  expect tab.bounding_box("Focaccia") == before
  expect tab.value("Recipe name") == "Focaccia" and tab.is_visible("Rye")
}
