import test_tabs { wait }
import ./baker {
  count_reminders, mix_and_fold, open_after_work, open_at, shown, steps_to_do, store_batch,
  store_kitchen, turn_on_reminders,
}
import ./kitchen { Batch, Kitchen }
import ./loaves { chilled_loaf }
import ./week { gone, monday }

with test_tabs

test "the tab's title counts down to the next step" {
  tab = open_after_work()
  expect tab.title() == "Sourdough Day Guide"
  tab.click("Mix now")
  wait(5m)
  expect tab.title() == "40 min: Fold 1 of 4"
  wait(10m)
  expect tab.title() == "Now: Measure the jar"
  wait(30m)
  expect tab.title() == "Now: Fold 1 of 4"
}

test "the title, the prompt and the question all count a wait of 48 hours in days" {
  tab = open_after_work()
  store_kitchen(tab, Kitchen { absences: [gone] })
  store_batch(tab, Batch { begun: chilled_loaf(0, monday(18), 48) })
  expect tab.title() == "2 days: Out of the fridge"
  expect shown(tab, ".when") == ["In 2 days, at 6:00 PM Wednesday"]
  tab.click("Take it out now")
  expect tab.screen().contains("It isn't due for another 2 days.")
  wait(1m)
  expect tab.title() == "47 h 59 min: Out of the fridge"
}

test "each thing that comes due is announced once, if that was asked for" {
  is_asked = each(true, false)
  tab = open_after_work()
  if is_asked { turn_on_reminders(tab) } else { tab.set_allowed(:notifications, true) }
  tab.click("Mix now")
  wait(1h)
  expected: List<Text> = ["Measure the jar: Country loaf", "Fold 1 of 4: Country loaf"]
  expect tab.browser_messages() == if is_asked { expected } else { [] }
}

test "a missed chill that's put off comes due again with a second reminder, and is then dropped" {
  set_time_limit(120s)
  tab = open_at(monday(15))
  turn_on_reminders(tab)
  tab.click("Recipe")
  tab.click("Focaccia")
  tab.click("My bake")
  mix_and_fold(tab, [40, 30, 30])
  wait(2h + 4m)
  for minute in monday(18, 44)..=monday(20, 22) {
    (next, reminders) = match minute {
      _ if minute < monday(18, 45) => ("6:45 PM Into the fridge", 0)
      _ if minute < monday(19, 27) => ("now", 1)
      _ if minute < monday(19, 31) => ("7:45 PM Into the fridge", 1)
      _ if minute < monday(20, 22) => ("now", 2)
      else => ("9:10 PM Pan", 2)
    }

    expect tab.is_visible("Due now") == (next == "now")
    expect steps_to_do(tab)[0].ends_with(if next == "now" { "Into the fridge" } else { next })
    expect count_reminders(tab, "Into the fridge: Focaccia") == reminders
    wait(1m)
  }
}
