import test_tabs { css, role, wait }
import ./bake { Bake }
import ./baker {
  log_height, open_after_work, open_at, open_folded, shown, steps, steps_to_do, store_batch,
  store_kitchen, type_time, wait_until,
}
import ./cookbook { country_loaf }
import ./hours { Absence }
import ./kitchen { Batch, Kitchen }
import ./recipe { Recipe, Stage }
import ./week { monday, saturday }

with test_tabs

test "a finished step keeps its time, through a late fold and a reload" {
  tab = open_after_work()
  tab.click("Mix now")
  expect shown(tab, ".under-way strong") == ["Mix, until about 6:15 PM."]
  wait(55m)
  expect tab.is_visible("Due now") and tab.count(css(".under-way")) == 0
  tab.click("Fold now")
  wait(3m)
  tab.reload()
  expect steps(tab, ".done") == ["6:00 PM Mix", "6:55 PM Fold 1 of 4"]
  expect shown(tab, ".when") == ["In 27 min, at 7:25 PM today"]
}

test "a double click records one fold, and asks about the second" {
  tab = open_after_work()
  tab.click("Mix now")
  wait(45m)
  tab.click("Fold now")
  tab.click("Fold now")
  expect tab.is_visible("It isn't due for another 30 min.")
  tab.click("Cancel")
  expect tab.count(css(".done")) == 2
  tab.click("Fold now")
  tab.click("Go ahead")
  expect tab.count(css(".done")) == 3
  tab.click("Undo “Fold 2 of 4”")
  expect steps(tab, ".done") == ["6:00 PM Mix", "6:45 PM Fold 1 of 4"]
}

test "a double click on Undo takes back one step" {
  tab = open_after_work()
  tab.click("Mix now")
  wait(45m)
  tab.click("Fold now")
  wait(30m)
  tab.click("Fold now")
  wait(1m)
  tab.double_click("Undo “Fold 2 of 4”")
  expect steps(tab, ".done") == ["6:00 PM Mix", "6:45 PM Fold 1 of 4"]
}

test "after an Undo by the keyboard, the next one is a Tab away" {
  tab = open_after_work()
  tab.click("Mix now")
  wait(45m)
  tab.click("Fold now")
  tab.press_in("Undo “Fold 1 of 4”", "enter")
  tab.press("tab")
  expect tab.is_focused("Undo “Mix”")
}

test "all through a bake and back, a double click records or takes back just one step" {
  set_time_limit(120s)

  // The last two stages are too close together for an early press to be questioned.
  stages: List<Stage> = [
    Stage { id: 1, name: "Mix", folds: 2, can_chill: true },
    Stage { id: 2, name: "Score", work_minutes: 1, wait_minutes: 0 },
    Stage { id: 3, name: "Bake" },
  ]
  tab = open_after_work()
  store_kitchen(tab, Kitchen { recipes: [Recipe { id: 1, name: "Quick", stages }] })
  labels = ["Mix", "Fold", "Fold", "Chill it", "Take it out", "Score", "Bake"]
  var history = List<List<Text>>()
  for done, label in labels {
    history.push(steps(tab, ".done"))
    tab.double_click("{label} now")
    wait(1s)
    if label == "Chill it" { tab.double_click("Go ahead") }
    expect tab.count(css(".done")) == done + 1 and tab.count(role(:dialog)) == 0
    wait(40m)
  }

  for before in reverse history {
    tab.double_click(css(".corrections button:first-child"))
    expect steps(tab, ".done") == before
    wait(1s)
  }
}

test "a step can be recorded afterward, at a time that makes sense" {
  tab = open_after_work()
  tab.click("Mix now")
  wait(1h)
  tab.click("I did it earlier…")
  type_time(tab, "Started at", monday(19, 1))
  tab.click("Record it")
  expect tab.texts(role(:alert)).has("That time hasn't come yet.")
  type_time(tab, "Started at", monday(17, 59))
  tab.click("Record it")
  expect shown(tab, "dialog p") == ["The step before it was at 6:00 PM today."]
  type_time(tab, "Started at", monday(18, 40))
  tab.click("Record it")
  expect steps(tab)[1..3] == ["6:40 PM Fold 1 of 4", "7:10 PM Fold 2 of 4"]
}

test "two tabs that record the same fold count it once" {
  (phone, laptop) = (open_after_work(), open_after_work())
  phone.click("Mix now")
  wait(50m)
  laptop.click("I did it earlier…")
  type_time(laptop, "Started at", monday(18, 50))
  phone.click("Fold now")
  laptop.click("Record it")
  expect steps(laptop, ".done") == ["6:00 PM Mix", "6:50 PM Fold 1 of 4"]
}

test "an undo that's confirmed after another tab has gone on takes back nothing" {
  (phone, laptop) = (open_after_work(), open_after_work())
  phone.click("Mix now")
  wait(45m)
  log_height(phone, 40)
  laptop.click("Undo “Mix”")
  phone.click("Fold now")
  laptop.click("Undo it")
  expect steps(laptop, ".done") == ["6:00 PM Mix", "6:45 PM Fold 1 of 4"]
}

test "a bake is only abandoned once that's confirmed" {
  tab = open_after_work()
  tab.click("Mix now")
  tab.click("Abandon this bake")
  tab.press("escape")
  expect tab.count(css(".done")) == 1
  tab.click("Abandon this bake")
  tab.click("Abandon")
  expect tab.count(css(".done")) == 0 and tab.is_visible("Mix now")
}

test "following every prompt gives the bread that was planned" {
  set_time_limit(120s)
  tab = open_after_work()
  planned = steps(tab)
  for minutes in [0, 45, 30, 30, 30, 90, 555, 30, 60, 510, 5, 45] {
    wait(1m * minutes)
    tab.click(css(".step-buttons .primary"))
  }

  expect steps(tab) == planned and tab.is_visible("Nearly there")
  wait(105m)
  expect tab.is_visible("Country loaf: 25 h 35 min from flour to table.")
  tab.click("Plan another bake")
  expect tab.count(css(".done")) == 0
}

test "a Mix that runs past bedtime says so until it's over, though it's no longer warned of" {
  tab = open_at(monday(22, 50))
  tab.click("Mix now")
  for _ in monday(22, 50)..=monday(23, 4) {
    expect shown(tab, ".under-way strong") == ["Mix, until about 11:05 PM. That runs into Sleep."]
    expect not shown(tab, ".warnings li").any(line => line.starts_with("Mix"))
    wait(1m)
  }

  expect tab.count(css(".under-way")) == 0
}

test "a Mix that ends just at bedtime says nothing of Sleep" {
  tab = open_at(monday(22, 45))
  tab.click("Mix now")
  expect shown(tab, ".under-way strong") == ["Mix, until about 11:00 PM."]
}

// Steps that the page asks about if they're pressed straight after so many others.
table Hasty | steps_before: Int | label: Str     | minutes: Int {
  fold      | 1                 | "Fold now"     | 5
  chill     | 5                 | "Chill it now" | 5
  shape     | 5                 | "Shape now"    | 15
  bake      | 7                 | "Bake now"     | 45
}

test "the question, and the line of a step that's under way, name any absence that it meets" {
  set_time_limit(120s)
  step = Hasty.all[each(0..Hasty.all.size)]

  // These count from 9:00 AM, when the step is pressed.
  from = [-2, -1, 2, step.minutes - 1, step.minutes][each(0..5)]
  to = from + 2
  nap = Absence { label: "Nap", from: 9 * 60 + from, to: 9 * 60 + to, days: [0] }
  var bake = Bake(country_loaf)
  for _ in 0..step.steps_before { expect bake.record(bake.open_steps()[0], monday(9)) }
  tab = open_at(monday(9))
  store_kitchen(tab, Kitchen { absences: [nap] })
  store_batch(tab, Batch { begun: bake, uses_fridge: false })

  tab.click(step.label)
  expect shown(tab, "dialog p")[0].ends_with(". It would run into Nap.")
    == (from < step.minutes and to > 0)
  tab.click("Go ahead")
  if step is :fold | :chill { return }
  for minute in 0..step.minutes {
    expect shown(tab, ".under-way strong")[0].ends_with("AM. That runs into Nap.")
      == (from < step.minutes and to > minute)
    wait(1m)
  }
}

test "a Mix can be backdated by a week and no more, and what's left is planned for today" {
  tab = open_at(saturday(8))
  tab.click("I did it earlier…")
  week_ago = saturday(8 - 7 * 24)
  type_time(tab, "Started at", week_ago - 1)
  tab.click("Record it")
  expect shown(tab, "dialog p") == ["That's more than a week ago."] and steps(tab, ".done") == []
  type_time(tab, "Started at", week_ago)
  tab.click("Record it")
  expect steps(tab, ".done") == ["8:00 AM Mix"]
  expect shown(tab, ".schedule .day").map(day => day.lower_ascii()) == ["mar 6", "today"]
  expect steps_to_do(tab) == [
    "8:00 AM Fold 1 of 4",
    "8:15 AM Fold 2 of 4",
    "8:30 AM Fold 3 of 4",
    "8:45 AM Fold 4 of 4",
    "8:50 AM Shape",
    "11:05 AM Preheat",
    "11:50 AM Bake",
  ]
}

test "a chill at the plan's time is recorded with no question, after hurried folds too" {
  (tab, chilled, time) = match each(0..3) {
    0 => (open_folded(monday(20, 30)), monday(22, 55), "10:55 PM")
    1 => (open_folded(monday(21, 30), [31, 16, 16, 17]), monday(22, 55), "10:55 PM")
    else => (open_folded(monday(7, 30), [30, 15, 15, 15]), monday(8, 50), "8:50 AM")
  }

  wait_until(chilled)
  tab.click("Chill it now")
  expect steps(tab, ".done").last() == "{time} Into the fridge"
}

test "a chill that the plan doesn't call for is questioned, and then ended as soon as it can be" {
  tab = open_folded(saturday(8))
  wait(45m)
  tab.click("Chill it now")
  expect shown(tab, "dialog p") == ["The plan doesn't call for it."]
  tab.click("Go ahead")
  expect steps_to_do(tab)
    == ["11:05 AM Out of the fridge", "1:20 PM Shape", "3:35 PM Preheat", "4:20 PM Bake"]
}
