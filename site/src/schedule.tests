// What the page plans for a Country loaf that's begun in the evening.
import json
import test_tabs { BrowserTab, css }
import time
import ./baker { open_after_work, steps }
import ./clock { minute_of }
import ./kitchen { Batch }

with test_tabs

// The days count from Monday.
fn open_starting_at(hour: Int, minute: Int = 0, day: Int = 0) -> BrowserTab {
  midnight = minute_of(time.parse("2027-03-01T00:00:00+09:00") else panic("it's a valid time"))
  tab = open_after_work()
  batch = Batch { planned_start: midnight + (day * 24 + hour) * 60 + minute }
  tab.store(:local, "batch", json.encode(batch))
  tab
}

fn after_folds(tab: BrowserTab) -> List<Text> { steps(tab)[5..] }

test "a rise that may not be chilled ends in the night, with a warning" {
  tab = open_starting_at(20)
  tab.click("Recipe")
  tab.click("Edit Mix")
  tab.click("The dough may be chilled in this stage")
  tab.click("Save stage")
  expect after_folds(tab)[0] == "1:15 AM Shape" and steps(tab, ".step.clash")[0] == "1:15 AM Shape"
}

test "with the fridge turned down, the last three steps are in the night" {
  tab = open_starting_at(20)
  tab.click("Propose chilling when it helps")
  expect steps(tab, ".step.cold") == []
  expect steps(tab, ".step.clash") == ["1:15 AM Shape", "3:30 AM Preheat", "4:15 AM Bake"]
}

test "a Saturday's dough needs just one chill, at round times" {
  tab = open_starting_at(20, day: 5)
  expect after_folds(tab)[..5] == [
    "10:45 PM Into the fridge",
    "7:00 AM Out of the fridge",
    "8:49 AM Shape",
    "11:04 AM Preheat",
    "11:49 AM Bake",
  ]
  expect tab.count(css(".warnings")) == 0
}
