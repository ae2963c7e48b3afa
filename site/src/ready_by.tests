import test_tabs { BrowserTab, css, wait }
import ./baker {
  ask_for, log_height, open_at, open_chilled, open_folded, put_to_bed, ready_line, shown,
  steps_to_do, wait_until,
}
import ./week { friday, monday, saturday, sunday, wednesday }

with test_tabs

test "a loaf that's folded is held for a later time only if that brings it much nearer" {
  tab = open_folded(saturday(8))
  wait(15m)
  expect ready_line(tab) == ""
  ask_for(tab, saturday(21))
  expect ready_line(tab) == "Ready at 6:00 PM today, 3 h before you want it."
  expect tab.count(css(".step.cold")) == 0 and tab.count(css(".fridge")) == 0

  ask_for(tab, saturday(18))
  expect ready_line(tab) == "Ready at 6:00 PM today, just when you want it."
  expect tab.count(css(".late")) == 0

  ask_for(tab, sunday(13))
  expect steps_to_do(tab) == [
    "1:15 PM Shape",
    "1:30 PM Into the fridge",
    "9:30 AM Out of the fridge",
    "9:35 AM Preheat",
    "10:20 AM Bake",
  ]
  expect ready_line(tab) == "Ready at 12:05 PM tomorrow, 55 min before you want it."
  expect shown(tab, ".fridge p") == ["Otherwise the bread would be ready at 6:00 PM today."]
  tab.click("Propose chilling when it helps")
  expect ready_line(tab) == "Ready at 6:00 PM today, 19 h before you want it."
  expect shown(tab, ".fridge p") == []
}

test "slow dough isn't hurried, and every screen warns that it's late, apart from the steps" {
  set_time_limit(120s)
  tab = open_at(saturday(8))
  tab.click("Mix now")
  ask_for(tab, saturday(19))
  wait(15m)
  log_height(tab, 40)
  for _ in 0..4 {
    wait(30m)
    tab.click("Fold now")
  }

  log_height(tab, 41)
  wait(2h)
  log_height(tab, 45)
  expect steps_to_do(tab)[0] == "3:24 PM Shape"
  for screen in ["Recipe", "My hours", "My bake"] {
    tab.click(screen)
    expect shown(tab, ".late strong") == ["Ready at 9:00 PM today, 2 h after you want it."]
    expect tab.count(css(".warnings")) == 0
  }
}

test "dough that's to come out at 9:30 keeps that plan all night and morning, and then stays due" {
  set_time_limit(480s)
  tab = put_to_bed(friday)
  ask_for(tab, saturday(17))
  for minute in friday(22, 55)..=saturday(9, 30) {
    if minute == saturday(1) or minute == saturday(9, 3) { tab.reload() }
    expect steps_to_do(tab)
      == ["9:30 AM Out of the fridge", "11:28 AM Shape", "1:43 PM Preheat", "2:28 PM Bake"]
    expect ready_line(tab).starts_with("Ready at 4:13 PM")
    wait(1m)
  }

  wait(19m)
  expect tab.is_visible("Due now") and steps_to_do(tab)[0] == "9:50 AM Out of the fridge"
}

test "a time that's cleared or changed in the night applies at once" {
  set_time_limit(120s)
  tab = put_to_bed(friday)
  ask_for(tab, saturday(17))
  wait(2h + 5m)
  tab.click("Clear time")
  expect steps_to_do(tab)
    == ["7:00 AM Out of the fridge", "9:10 AM Shape", "11:25 AM Preheat", "12:10 PM Bake"]
  expect ready_line(tab) == "" and tab.value("Ready by") == ""
  ask_for(tab, saturday(17))
  expect steps_to_do(tab)[0] == "9:30 AM Out of the fridge"
}

// With the switch off, she chills the dough at this time, and at 8:00 PM asks for 9:00 PM Sunday.
fn chill_for_sunday_evening(chilled: Int) -> BrowserTab {
  tab = open_chilled(saturday(14, 30), chilled)
  tab.click("Propose chilling when it helps")
  wait_until(saturday(20))
  ask_for(tab, sunday(21))
  tab
}

test "with the switch off, dough that's in is held for as long as it won't be over-ripe" {
  tab = chill_for_sunday_evening(saturday(18, 30))
  expect steps_to_do(tab)
    == ["10:00 AM Out of the fridge", "10:05 AM Shape", "12:20 PM Preheat", "1:05 PM Bake"]
  expect ready_line(tab) == "Ready at 2:50 PM tomorrow, 6 h 10 min before you want it."
  expect shown(tab, ".fridge p") == []
}

test "dough that will be over-ripe anyway isn't held longer for a wanted time" {
  tab = chill_for_sunday_evening(saturday(19, 15))
  expect steps_to_do(tab)[0] == "7:00 AM Out of the fridge"
  expect shown(tab, ".fridge p") == ["By the forecast, it will be 1 h 10 min past ready at Shape."]
}

test "a time has to be in the next seven days, and one that's refused leaves the last one" {
  tab = open_at(wednesday(20))
  ask_for(tab, saturday(19))
  line = ready_line(tab)
  for refused in [wednesday(20), wednesday(7 * 24 + 20, 1)] {
    ask_for(tab, refused)
    expect shown(tab, ".ready-by [role=alert]") == ["Pick a time in the next seven days."]
    expect ready_line(tab) == line
  }

  for accepted in [wednesday(20, 1), wednesday(7 * 24 + 20)] {
    ask_for(tab, accepted)
    expect tab.count(css(".ready-by [role=alert]")) == 0 and ready_line(tab) != line
  }
}

test "the time outlasts a reload and Undo, and goes when the bake is abandoned" {
  tab = open_at(wednesday(20))
  ask_for(tab, saturday(19))
  tab.click("Mix now")
  tab.click("Undo “Mix”")
  tab.reload()
  expect tab.value("Ready by") == "2027-03-13T19:00" and ready_line(tab) != ""
  tab.click("Mix now")
  tab.click("Abandon this bake")
  tab.click("Abandon")
  expect tab.value("Ready by") == "" and ready_line(tab) == ""
}

test "a practice bake goes by the time, which goes when she plans another" {
  set_time_limit(120s)
  tab = open_at(saturday(8))
  ask_for(tab, sunday(13))
  tab.click("Try a practice bake")
  while tab.is_enabled("Do the next thing") { tab.click("Do the next thing") }
  expect ready_line(tab).ends_with(" min before you want it.") and tab.count(css(".step.cold")) >= 2
  tab.click("Plan another bake")
  expect tab.value("Ready by") == "" and ready_line(tab) == ""
  tab.click("End practice")
  expect tab.value("Ready by") == "2027-03-14T13:00"
}

test "a bake that was saved before there were wanted times opens with none" {
  tab = open_at(monday(18))
  tab.store(
    :local,
    "batch",
    `{"begun":{"recipe":{"id":1,"name":"Old","stages":[{"id":1,"name":"Mix"}]},"logs":[{"began":30074940}]},"planned_start":null,"uses_fridge":true}`,
  )
  tab.reload()
  expect tab.count(css(".step.done")) == 1 and tab.count(css(".alert")) == 0
  expect tab.value("Ready by") == "" and ready_line(tab) == ""
}
