import json
import test_tabs { BrowserTab, css }
import ./baker { open_after_work, shown, steps }
import ./hours { usual_absences }
import ./kitchen { Kitchen }

with test_tabs

test "a night owl needs no fridge" {
  tab = open_after_work()
  tab.click("My hours")
  expect shown(tab, ".absence small") == ["8 h, into the next day", "8 h"]
  tab.type("Sleep from", "03:00")
  tab.press("enter")
  expect shown(tab, ".absence small") == ["4 h", "8 h"]
  tab.reload()
  expect steps(tab, ".step.cold") == [] and steps(tab)[7] == "2:15 AM Bake"
  expect tab.count(css(".warnings")) == 0
}

test "hours that are added during a bake bring a warning, on their own days only" {
  tab = open_after_work()
  tab.click("Mix now")
  tab.click("My hours")
  tab.click("Add hours")
  tab.type("Name of Out", " Choir ")
  tab.press("enter")
  tab.type("Choir until", "19:30")
  tab.click("Choir on Tuesday")
  expect tab.count(css(".warnings")) == 0
  tab.click("Choir on Monday")
  expect shown(tab, ".warnings li") == ["Fold 2 of 4 at 7:15 PM today runs into Choir."]
  tab.click("Choir on Monday")
  expect tab.count(css(".warnings")) == 0
}

test "a name or a time that's left blank goes back to what it was" {
  tab = open_after_work()
  tab.click("My hours")
  tab.type("Name of Work", "  ")
  tab.type("Work until", "")
  tab.focus("Add hours")
  expect tab.value("Name of Work") == "Work" and tab.value("Work until") == "17:00"
}

test "hours can be removed" {
  tab = open_after_work()
  tab.click("My hours")
  tab.click("Remove Sleep")
  tab.click("Remove")
  expect tab.value("Work from") == "09:00"
  tab.click("Remove Work")
  tab.click("Remove")
  expect tab.is_visible("You're free round the clock.")
}

fn open_hours() -> BrowserTab {
  tab = open_after_work()
  tab.click("My hours")
  tab
}

fn save_hours(tab: BrowserTab, absences: List<Absence>, is_heard: Bool) {
  tab.store(:local, "kitchen", json.encode(Kitchen { absences }), is_heard: is_heard)
}

fn saved_hours(tab: BrowserTab) -> List<Absence> {
  json.decode<Kitchen>(tab.stored(:local, "kitchen") else "").absences
}

fn says_why(tab: BrowserTab) -> Bool {
  tab.is_visible("That has changed in another tab, so nothing was done.")
}

test "an edit to Sleep, in a tab that hasn't heard that it's gone, leaves Work alone" {
  tab = open_hours()
  save_hours(tab, [usual_absences[1]], is_heard: false)
  match each(0..3) {
    0 => tab.type("Sleep until", "06:00")
    1 => tab.type("Name of Sleep", "Bed")
    else => tab.click("Sleep on Monday")
  }

  tab.press("enter")
  expect saved_hours(tab) == [usual_absences[1]] and says_why(tab)
  expect tab.value("Work until") == "17:00" and tab.count(css(".absence")) == 1
}

test "a name that's half typed when another tab removes its hours isn't given to the next" {
  (typing, other) = (open_hours(), open_hours())
  typing.type("Name of Sleep", "Sleepin")
  other.click("Remove Sleep")
  other.click("Remove")
  typing.press("enter")
  expect saved_hours(typing) == [usual_absences[1]] and says_why(typing)
  expect typing.value("Name of Work") == "Work"
}
