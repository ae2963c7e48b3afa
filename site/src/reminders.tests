import test_tabs { BrowserTab, wait }
import ./baker {
  count_reminders, edit_stage, log_height, mix_and_fold, open_after_work, open_at, open_chilled,
  open_folded, put_to_bed, shown, steps, steps_to_do, store_batch, store_kitchen, turn_on_reminders,
  wait_until,
}
import ./kitchen { Batch, Kitchen }
import ./loaves { chilled_loaf }
import ./week { gone, monday, saturday, tuesday }

with test_tabs

test "the tab's title counts down to the next step" {
  tab = open_after_work()
  expect tab.title() == "Sourdough Day Guide"
  tab.click("Mix now")
  wait(5m)
  expect tab.title() == "40 min: Fold 1 of 4"
  wait(10m)
  expect tab.title() == "Now: Measure the jar"
  wait(30m)
  expect tab.title() == "Now: Fold 1 of 4"
}

test "the title, the prompt and the question all count a wait of 48 hours in days" {
  tab = open_after_work()
  store_kitchen(tab, Kitchen { absences: [gone] })
  store_batch(tab, Batch { begun: chilled_loaf(0, monday(18), 48) })
  expect tab.title() == "2 days: Out of the fridge"
  expect shown(tab, ".when") == ["In 2 days, at 6:00 PM Wednesday"]
  tab.click("Take it out now")
  expect tab.screen().contains("It isn't due for another 2 days.")
  wait(1m)
  expect tab.title() == "47 h 59 min: Out of the fridge"
}

test "each thing that comes due is announced once, if that was asked for" {
  is_asked = each(true, false)
  tab = open_after_work()
  if is_asked { turn_on_reminders(tab) } else { tab.set_allowed(:notifications, true) }
  tab.click("Mix now")
  wait(1h)
  expected: List<Text> = ["Measure the jar: Country loaf", "Fold 1 of 4: Country loaf"]
  expect tab.browser_messages() == if is_asked { expected } else { [] }
}

test "a missed chill that's put off comes due again with a second reminder, and is then dropped" {
  set_time_limit(120s)
  tab = open_at(monday(15))
  turn_on_reminders(tab)
  tab.click("Recipe")
  tab.click("Focaccia")
  tab.click("My bake")
  mix_and_fold(tab, [40, 30, 30])
  wait(2h + 4m)
  for minute in monday(18, 44)..=monday(20, 22) {
    (next, reminders) = match minute {
      _ if minute < monday(18, 45) => ("6:45 PM Into the fridge", 0)
      _ if minute < monday(19, 27) => ("now", 1)
      _ if minute < monday(19, 31) => ("7:45 PM Into the fridge", 1)
      _ if minute < monday(20, 22) => ("now", 2)
      else => ("9:10 PM Pan", 2)
    }

    expect tab.is_visible("Due now") == (next == "now")
    expect steps_to_do(tab)[0].ends_with(if next == "now" { "Into the fridge" } else { next })
    expect count_reminders(tab, "Into the fridge: Focaccia") == reminders
    wait(1m)
  }
}

test "dough that's put to bed keeps its plan all night, and lets her sleep until seven" {
  set_time_limit(120s)
  tab = put_to_bed(monday)
  turn_on_reminders(tab)
  for _ in 0..8 * 60 + 5 {
    expect steps_to_do(tab) == [
      "7:00 AM Out of the fridge",
      "9:10 AM Shape",
      "9:25 AM Into the fridge",
      "5:00 PM Out of the fridge",
      "6:23 PM Preheat",
      "7:08 PM Bake",
    ]
    expect steps(tab, ".step.clash") == ["9:10 AM Shape", "9:25 AM Into the fridge"]
    expect tab.browser_messages() == []
    wait(1m)
  }

  expect tab.browser_messages().has("Out of the fridge: Country loaf")
}

// From a Mix at 10:45 PM, the last of these folds is at 12:15 AM.
const until_past_midnight: List<Int> = [30, 15, 15, 30]

test "after a last fold in the night, nothing wakes her until the Shape that was planned" {
  set_time_limit(120s)
  tab = open_folded(monday(22, 45), until_past_midnight)
  turn_on_reminders(tab)
  for minute in tuesday(0, 15)..tuesday(4) {
    if minute == tuesday(1) { tab.reload() }
    expect steps_to_do(tab) == ["4:00 AM Shape", "6:15 AM Preheat", "7:00 AM Bake"]
    expect steps(tab, ".step.clash") == ["4:00 AM Shape", "6:15 AM Preheat"]
    expect tab.browser_messages() == []
    wait(1m)
  }

  expect tab.browser_messages() == ["Shape: Country loaf"]
}

test "a reading in the night shows that she's up, so the plan is made afresh" {
  set_time_limit(120s)
  tab = open_folded(monday(22, 45), until_past_midnight)
  wait(45m)
  log_height(tab, 50)
  expect steps_to_do(tab) == [
    "1:00 AM Into the fridge",
    "5:00 PM Out of the fridge",
    "6:40 PM Shape",
    "8:55 PM Preheat",
    "9:40 PM Bake",
  ]
  expect steps(tab, ".step.clash") == ["1:00 AM Into the fridge"]
}

test "a fold that's planned for when she gets up doesn't come due before then" {
  set_time_limit(120s)
  tab = open_at(monday(5, 15))
  edit_stage(tab, "Mix", [("Minutes to wait", "600"), ("Minutes between folds", "45")])
  mix_and_fold(tab, [60])
  for _ in monday(6, 15)..monday(7) {
    expect steps_to_do(tab)[0] == "7:00 AM Fold 2 of 4"
    expect not steps(tab, ".step.clash").has("7:00 AM Fold 2 of 4")
    wait(1m)
  }
}

test "a chill that she's late for is still offered once she's unavailable" {
  tab = open_folded(monday(20))
  wait(55m)
  expect steps_to_do(tab) == [
    "11:10 PM Into the fridge",
    "7:00 AM Out of the fridge",
    "8:26 AM Shape",
    "8:55 AM Into the fridge",
    "5:00 PM Out of the fridge",
    "6:06 PM Preheat",
    "6:51 PM Bake",
  ]
  expect steps(tab, ".step.clash") == ["11:10 PM Into the fridge"]
}

// Mixes at 7:30 AM on a Monday, hurries the folds, chills the dough at 8:50, and is home at 5:00.
fn come_home_to_cold_dough() -> BrowserTab {
  tab = open_chilled(monday(7, 30), monday(8, 50), [30, 15, 15, 15])
  turn_on_reminders(tab)
  wait_until(monday(17))
  tab
}

test "dough that's due out after work stays due, with one reminder, and after a reload" {
  set_time_limit(120s)
  tab = come_home_to_cold_dough()
  for _ in monday(17)..monday(19) {
    expect shown(tab, ".fridge strong")[0] == "Take the dough out of the fridge now."
    wait(1m)
  }

  expect count_reminders(tab, "Out of the fridge") == 1
  tab.reload()
  expect shown(tab, ".fridge strong")[0] == "Take the dough out of the fridge now."
}

test "she isn't questioned for answering that reminder three minutes late" {
  set_time_limit(120s)
  tab = come_home_to_cold_dough()
  wait(3m)
  tab.click("Take it out now")
  expect steps(tab, ".done").last() == "5:03 PM Out of the fridge"
  expect steps_to_do(tab)[0] == "8:17 PM Shape"
}

test "a chill keeps its time until it comes, and then stays due" {
  set_time_limit(120s)
  tab = open_folded(saturday(16))
  wait(3h)
  tab.click("Shape now")
  for minute in saturday(21, 15)..=saturday(22, 15) {
    expect steps_to_do(tab) == [
      "10:15 PM Into the fridge",
      "7:00 AM Out of the fridge",
      "7:05 AM Preheat",
      "7:50 AM Bake",
    ]
    if minute == saturday(22, 1) {
      expect shown(tab, ".when") == ["In 14 min, at 10:15 PM today"]
    }

    wait(1m)
  }

  wait(4m)
  expect tab.is_visible("Due now") and steps_to_do(tab)[0] == "10:20 PM Into the fridge"
}
