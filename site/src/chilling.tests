// The chills that the page proposes for a Country loaf that's begun in the evening.
import test_tabs { BrowserTab, css, wait }
import ./baker { edit_stage, log_height, open_after_work, shown, steps, store_batch }
import ./kitchen { Batch }
import ./week { monday, saturday }

with test_tabs

fn open_starting_at(planned_start: Int) -> BrowserTab {
  tab = open_after_work()
  store_batch(tab, Batch { planned_start })
  tab
}

fn after_folds(tab: BrowserTab) -> List<Text> { steps(tab)[5..] }

const chilled_at_bedtime: List<Text> = [
  "10:55 PM Into the fridge",
  "7:00 AM Out of the fridge",
  "8:40 AM Shape",
  "8:55 AM Into the fridge",
  "5:00 PM Out of the fridge",
  "6:20 PM Preheat",
  "7:05 PM Bake",
  "8:50 PM Ready to eat",
]

test "dough that's mixed at eight goes into the fridge on the way to bed" {
  tab = open_starting_at(monday(20))
  expect after_folds(tab) == chilled_at_bedtime and tab.count(css(".warnings")) == 0
}

test "a seven-hour rise that's mixed at six goes into the fridge on the way to bed" {
  tab = open_after_work()
  edit_stage(tab, "Mix", [("Minutes to wait", "420")])
  expect steps(tab)[0] == "6:00 PM Mix"
  expect after_folds(tab) == chilled_at_bedtime and tab.count(css(".warnings")) == 0
}

test "someone who gets up at 6:40 takes the dough out then" {
  tab = open_starting_at(monday(20, 15))
  tab.click("My hours")
  tab.type("Sleep until", "06:40")
  tab.press("enter")
  expect after_folds(tab)[1] == "6:40 AM Out of the fridge" and tab.count(css(".warnings")) == 0
}

test "dough that turns out a little slow is still chilled at bedtime" {
  set_time_limit(120s)
  tab = open_after_work()
  wait(90m)
  tab.click("Mix now")
  wait(15m)
  log_height(tab, 40)
  for height in [41, 43] {
    for _ in 0..2 {
      wait(30m)
      tab.click("Fold now")
    }

    log_height(tab, height)
  }

  wait(60m)
  log_height(tab, 47)
  expect after_folds(tab) == [
    "10:55 PM Into the fridge",
    "7:00 AM Out of the fridge",
    "8:48 AM Shape",
    "9:03 AM Into the fridge",
    "5:00 PM Out of the fridge",
    "6:35 PM Preheat",
    "7:20 PM Bake",
    "9:05 PM Ready to eat",
  ]
  expect shown(tab, ".warnings li") == [
    "Shape at 8:48 AM tomorrow runs into Work.",
    "Into the fridge at 9:03 AM tomorrow runs into Work.",
  ]
}

test "a start at 8:30 makes her late for work, and lets her sleep" {
  tab = open_starting_at(monday(20, 30))
  expect after_folds(tab) == [
    "10:55 PM Into the fridge",
    "7:00 AM Out of the fridge",
    "9:10 AM Shape",
    "9:25 AM Into the fridge",
    "5:00 PM Out of the fridge",
    "6:23 PM Preheat",
    "7:08 PM Bake",
    "8:53 PM Ready to eat",
  ]
  expect shown(tab, ".warnings li") == [
    "Shape at 9:10 AM tomorrow runs into Work.",
    "Into the fridge at 9:25 AM tomorrow runs into Work.",
  ]
}

test "a rise that may not be chilled ends in the night, with a warning" {
  tab = open_starting_at(monday(20))
  tab.click("Recipe")
  tab.click("Edit Mix")
  tab.click("The dough may be chilled in this stage")
  tab.click("Save stage")
  expect after_folds(tab)[0] == "1:15 AM Shape" and steps(tab, ".step.clash")[0] == "1:15 AM Shape"
}

test "with the fridge turned down, the last three steps are in the night" {
  tab = open_starting_at(monday(20))
  tab.click("Propose chilling when it helps")
  expect steps(tab, ".step.cold") == []
  expect steps(tab, ".step.clash") == ["1:15 AM Shape", "3:30 AM Preheat", "4:15 AM Bake"]
}

test "a Saturday's dough needs just one chill, at round times" {
  tab = open_starting_at(saturday(20))
  expect after_folds(tab)[..5] == [
    "10:45 PM Into the fridge",
    "7:00 AM Out of the fridge",
    "8:49 AM Shape",
    "11:04 AM Preheat",
    "11:49 AM Bake",
  ]
  expect tab.count(css(".warnings")) == 0
}
