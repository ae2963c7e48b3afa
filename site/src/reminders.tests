import test_tabs { wait }
import ./baker { open_after_work, put_to_bed, steps, steps_to_do }

with test_tabs

test "the tab's title counts down to the next step" {
  tab = open_after_work()
  expect tab.title() == "Sourdough Day Guide"
  tab.click("Mix now")
  wait(5m)
  expect tab.title() == "40 min: Fold 1 of 4"
  wait(10m)
  expect tab.title() == "Now: Measure the jar"
  wait(30m)
  expect tab.title() == "Now: Fold 1 of 4"
}

test "each thing that comes due is announced once, if that was asked for" {
  is_asked = each(true, false)
  tab = open_after_work()
  tab.set_allowed(:notifications, true)
  if is_asked { tab.click("Remind me while this page is open") }
  tab.click("Mix now")
  wait(1h)
  expected: List<Text> = ["Measure the jar: Country loaf", "Fold 1 of 4: Country loaf"]
  expect tab.browser_messages() == if is_asked { expected } else { [] }
}

test "dough that's put to bed keeps its plan all night, and lets her sleep until seven" {
  set_time_limit(120s)
  tab = put_to_bed()
  tab.set_allowed(:notifications, true)
  tab.click("Remind me while this page is open")
  for _ in 0..8 * 60 + 5 {
    expect steps_to_do(tab) == [
      "7:00 AM Out of the fridge",
      "9:10 AM Shape",
      "9:25 AM Into the fridge",
      "5:00 PM Out of the fridge",
      "6:23 PM Preheat",
      "7:08 PM Bake",
    ]
    expect steps(tab, ".step.clash") == ["9:10 AM Shape", "9:25 AM Into the fridge"]
    expect tab.browser_messages() == []
    wait(1m)
  }

  expect tab.browser_messages().has("Out of the fridge: Country loaf")
}
