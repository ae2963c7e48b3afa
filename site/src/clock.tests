// A device that sleeps runs no timers, so it wakes with the page still showing the old time.
import test_tabs { BrowserTab, role, wait }
import ./baker { log_height, open_after_work, open_with, shown, steps, type_time }
import ./loaves { chilled_loaf }
import ./week { monday }

with test_tabs, WallClock = JumpingClock {}

// Only a test moves it, so the page's timers can run while it stands still, and the other way
// round.
shared type JumpingClock { jump: Duration = 0s }

JumpingClock is WallClock {
  fn now(self) -> Moment { moment(monday(18)) + @jump }
}

fn mixed_at_six() -> BrowserTab {
  tab = open_after_work()
  tab.click("Mix now")
  tab
}

test "a step that's pressed as the device wakes is recorded at the real time" {
  tab = mixed_at_six()
  WallClock.jump += 50m
  expect shown(tab, ".when") == ["In 45 min, at 6:45 PM today"]
  tab.click("Fold now")
  expect steps(tab, ".done") == ["6:00 PM Mix", "6:50 PM Fold 1 of 4"]
}

test "a step that's confirmed after the device slept on the question is recorded at the real time" {
  tab = mixed_at_six()
  tab.click("Fold now")
  expect tab.is_visible("It isn't due for another 45 min.")
  WallClock.jump += 50m
  tab.click("Go ahead")
  expect steps(tab, ".done") == ["6:00 PM Mix", "6:50 PM Fold 1 of 4"]
}

test "a step can be backdated to a time at which the device was asleep" {
  tab = mixed_at_six()
  tab.click("I did it earlier…")
  WallClock.jump += 50m
  type_time(tab, "Started at", monday(18, 51))
  tab.click("Record it")
  expect tab.texts(role(:alert)).has("That time hasn't come yet.")
  type_time(tab, "Started at", monday(18, 40))
  tab.click("Record it")
  expect steps(tab, ".done") == ["6:00 PM Mix", "6:40 PM Fold 1 of 4"]
}

test "backdating starts from the real time" {
  tab = mixed_at_six()
  WallClock.jump += 50m
  tab.click("I did it earlier…")
  tab.click("Record it")
  expect steps(tab, ".done") == ["6:00 PM Mix", "6:50 PM Fold 1 of 4"]
}

test "a height is logged at the real time, whether or not it's questioned" {
  is_questioned = each(false, true)
  tab = mixed_at_six()
  WallClock.jump += 15m
  log_height(tab, 40)
  if is_questioned { log_height(tab, 90) }
  WallClock.jump += 50m
  if is_questioned { tab.click("Yes, log it") } else { log_height(tab, 41) }
  tab.click("2 readings")
  expect shown(tab, "td:first-child") == ["6:15 PM today", "7:05 PM today"]
}

test "dough that came due while the device slept is left an hour from the real time" {
  tab = open_with(chilled_loaf(0, monday(18), 16))
  WallClock.jump += 20m
  expect shown(tab, ".when") == ["In 5 min, at 6:05 PM today"]
  tab.click("Leave it another hour")
  expect shown(tab, ".when") == ["In 1 h, at 7:20 PM today"]
}

test "the page catches up when it's looked at again, or else within a minute" {
  is_looked_at = each(true, false)
  tab = mixed_at_six()
  tab.hide()
  WallClock.jump += 10m
  expect tab.title() == "45 min: Fold 1 of 4"
  if is_looked_at { tab.show() } else { wait(1m) }
  expect tab.title() == "35 min: Fold 1 of 4"
}

test "after the clock is put back, a step is recorded no earlier than the one before" {
  tab = mixed_at_six()
  WallClock.jump -= 1h
  tab.click("Fold now")
  tab.click("Go ahead")
  expect steps(tab, ".done") == ["6:00 PM Mix", "6:00 PM Fold 1 of 4"]
}

const clock_is_early = "This device's clock is earlier than your last reading."

// Logs 40 mm at 6:15 PM, and 43 mm at 8:15.
fn measured_twice() -> BrowserTab {
  tab = mixed_at_six()
  WallClock.jump += 15m
  log_height(tab, 40)
  WallClock.jump += 2h
  log_height(tab, 43)
  tab
}

fn expect_refusal(tab: BrowserTab) {
  tab.click("2 readings")
  expect shown(tab, "td").filter(cell => not cell.is_empty())
    == ["6:15 PM today", "40 mm", "+0%", "8:15 PM today", "43 mm", "+8%"]
  expect tab.is_visible("It's ready at 70 mm.") and tab.is_visible(clock_is_early)
}

test "after the clock is put back to before the last reading, a new one is refused, unasked" {
  tab = measured_twice()
  WallClock.jump -= 2h + 10m
  height = each(44, 90)
  log_height(tab, height)
  expect_refusal(tab)
  expect tab.value("Height in the jar") == "{height}"
}

test "a reading is refused if the clock was put back while its question was open" {
  tab = measured_twice()
  log_height(tab, 90)
  WallClock.jump -= 1m
  tab.click("Yes, log it")
  expect_refusal(tab)
}
