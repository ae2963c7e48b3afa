import test_tabs { wait }
import ./baker { open_after_work }

with test_tabs

test "the tab's title counts down to the next step" {
  tab = open_after_work()
  expect tab.title() == "Sourdough Day Guide"
  tab.click("Mix now")
  wait(5m)
  expect tab.title() == "40 min: Fold 1 of 4"
  wait(10m)
  expect tab.title() == "Now: Measure the jar"
  wait(30m)
  expect tab.title() == "Now: Fold 1 of 4"
}

test "each thing that comes due is announced once, if that was asked for" {
  is_asked = each(true, false)
  tab = open_after_work()
  tab.set_allowed(:notifications, true)
  if is_asked { tab.click("Remind me while this page is open") }
  tab.click("Mix now")
  wait(1h)
  expected: List<Text> = ["Measure the jar: Country loaf", "Fold 1 of 4: Country loaf"]
  expect tab.browser_messages() == if is_asked { expected } else { [] }
}
