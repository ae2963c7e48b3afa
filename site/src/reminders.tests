import json
import test_tabs { BrowserTab, wait }
import ./baker {
  log_height, mix_and_fold, open_after_work, open_at, open_folded, opened_at, put_to_bed, shown,
  steps, steps_to_do,
}
import ./hours { Absence }
import ./kitchen { Batch, Kitchen }
import ./loaves { chilled_loaf }
import ./week { monday, tuesday }

with test_tabs

test "the tab's title counts down to the next step" {
  tab = open_after_work()
  expect tab.title() == "Sourdough Day Guide"
  tab.click("Mix now")
  wait(5m)
  expect tab.title() == "40 min: Fold 1 of 4"
  wait(10m)
  expect tab.title() == "Now: Measure the jar"
  wait(30m)
  expect tab.title() == "Now: Fold 1 of 4"
}

test "the title, the prompt and the question all count a wait of 48 hours in days" {
  tab = open_after_work()
  gone = Absence { label: "Gone", from: 0, to: 0, days: [0, 1, 2, 3, 4, 5, 6] }
  tab.store(:local, "kitchen", json.encode(Kitchen { absences: [gone] }))
  tab.store(:local, "batch", json.encode(Batch { begun: chilled_loaf(0, opened_at, 48) }))
  expect tab.title() == "2 days: Out of the fridge"
  expect shown(tab, ".when") == ["In 2 days, at 6:00 PM Wednesday"]
  tab.click("Take it out now")
  expect tab.screen().contains("It isn't due for another 2 days.")
  wait(1m)
  expect tab.title() == "47 h 59 min: Out of the fridge"
}

test "each thing that comes due is announced once, if that was asked for" {
  is_asked = each(true, false)
  tab = open_after_work()
  tab.set_allowed(:notifications, true)
  if is_asked { tab.click("Remind me while this page is open") }
  tab.click("Mix now")
  wait(1h)
  expected: List<Text> = ["Measure the jar: Country loaf", "Fold 1 of 4: Country loaf"]
  expect tab.browser_messages() == if is_asked { expected } else { [] }
}

test "dough that's put to bed keeps its plan all night, and lets her sleep until seven" {
  set_time_limit(120s)
  tab = put_to_bed()
  tab.set_allowed(:notifications, true)
  tab.click("Remind me while this page is open")
  for _ in 0..8 * 60 + 5 {
    expect steps_to_do(tab) == [
      "7:00 AM Out of the fridge",
      "9:10 AM Shape",
      "9:25 AM Into the fridge",
      "5:00 PM Out of the fridge",
      "6:23 PM Preheat",
      "7:08 PM Bake",
    ]
    expect steps(tab, ".step.clash") == ["9:10 AM Shape", "9:25 AM Into the fridge"]
    expect tab.browser_messages() == []
    wait(1m)
  }

  expect tab.browser_messages().has("Out of the fridge: Country loaf")
}

// The last fold is at 12:15 AM.
fn open_folded_past_midnight() -> BrowserTab {
  tab = open_at(monday(22, 45))
  mix_and_fold(tab, [30, 15, 15, 30])
  tab
}

test "after a last fold in the night, nothing wakes her until the Shape that was planned" {
  set_time_limit(120s)
  tab = open_folded_past_midnight()
  tab.set_allowed(:notifications, true)
  tab.click("Remind me while this page is open")
  for minute in tuesday(0, 15)..tuesday(4) {
    if minute == tuesday(1) { tab.reload() }
    expect steps_to_do(tab) == ["4:00 AM Shape", "6:15 AM Preheat", "7:00 AM Bake"]
    expect steps(tab, ".step.clash") == ["4:00 AM Shape", "6:15 AM Preheat"]
    expect tab.browser_messages() == []
    wait(1m)
  }

  expect tab.browser_messages() == ["Shape: Country loaf"]
}

test "a reading in the night shows that she's up, so the plan is made afresh" {
  set_time_limit(120s)
  tab = open_folded_past_midnight()
  wait(45m)
  log_height(tab, 50)
  expect steps_to_do(tab) == [
    "1:00 AM Into the fridge",
    "5:00 PM Out of the fridge",
    "6:40 PM Shape",
    "8:55 PM Preheat",
    "9:40 PM Bake",
  ]
  expect steps(tab, ".step.clash") == ["1:00 AM Into the fridge"]
}

test "a fold that's planned for when she gets up doesn't come due before then" {
  set_time_limit(120s)
  tab = open_at(monday(5, 15))
  tab.click("Recipe")
  tab.click("Edit Mix")
  tab.type("Minutes to wait", "600")
  tab.type("Minutes between folds", "45")
  tab.click("Save stage")
  tab.click("My bake")
  mix_and_fold(tab, [60])
  for _ in monday(6, 15)..monday(7) {
    expect steps_to_do(tab)[0] == "7:00 AM Fold 2 of 4"
    expect not steps(tab, ".step.clash").has("7:00 AM Fold 2 of 4")
    wait(1m)
  }
}

test "a chill that she's late for is still offered once she's unavailable" {
  tab = open_folded(monday(20))
  wait(55m)
  expect steps_to_do(tab) == [
    "11:10 PM Into the fridge",
    "7:00 AM Out of the fridge",
    "8:26 AM Shape",
    "8:55 AM Into the fridge",
    "5:00 PM Out of the fridge",
    "6:06 PM Preheat",
    "6:51 PM Bake",
  ]
  expect steps(tab, ".step.clash") == ["11:10 PM Into the fridge"]
}
