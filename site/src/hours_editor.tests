import test_tabs { BrowserTab, css, wait }
import ./baker { open_after_work, shown, steps, store_kitchen, stored_kitchen }
import ./hours { usual_absences }
import ./kitchen { Kitchen }

with test_tabs

test "a night owl needs no fridge" {
  tab = open_after_work()
  tab.click("My hours")
  expect shown(tab, ".absence small") == ["8 h, into the next day", "8 h"]
  tab.type("Sleep from", "03:00")
  tab.press("enter")
  expect shown(tab, ".absence small") == ["4 h", "8 h"]
  tab.reload()
  expect steps(tab, ".step.cold") == [] and steps(tab)[7] == "2:15 AM Bake"
  expect tab.count(css(".warnings")) == 0
}

test "hours that are added during a bake bring a warning, on their own days only" {
  tab = open_after_work()
  tab.click("Mix now")
  tab.click("My hours")
  tab.click("Add hours")
  tab.type("Name of Out", " Choir ")
  tab.press("enter")
  tab.type("Choir until", "19:30")
  tab.click("Choir on Tuesday")
  expect tab.count(css(".warnings")) == 0
  tab.click("Choir on Monday")
  expect shown(tab, ".warnings li") == ["Fold 2 of 4 at 7:15 PM today runs into Choir."]
  tab.click("Choir on Monday")
  expect tab.count(css(".warnings")) == 0
}

test "a name or a time that's left blank goes back to what it was" {
  tab = open_after_work()
  tab.click("My hours")
  tab.type("Name of Work", "  ")
  tab.type("Work until", "")
  tab.focus("Add hours")
  expect tab.value("Name of Work") == "Work" and tab.value("Work until") == "17:00"
}

test "hours can be removed" {
  tab = open_after_work()
  tab.click("My hours")
  tab.click("Remove Sleep")
  tab.click("Remove")
  expect tab.value("Work from") == "09:00"
  tab.click("Remove Work")
  tab.click("Remove")
  expect tab.is_visible("You're free round the clock.")
}

fn open_hours() -> BrowserTab {
  tab = open_after_work()
  tab.click("My hours")
  tab
}

fn save_hours(tab: BrowserTab, absences: List<Absence>, is_heard: Bool) {
  store_kitchen(tab, Kitchen { absences }, is_heard)
}

fn saved_hours(tab: BrowserTab) -> List<Absence> { stored_kitchen(tab).absences }

fn says_why(tab: BrowserTab) -> Bool {
  tab.is_visible("That has changed in another tab, so nothing was done.")
}

test "an edit to Sleep, in a tab that hasn't heard that it's gone, leaves Work alone" {
  tab = open_hours()
  save_hours(tab, [usual_absences[1]], is_heard: false)
  match each(0..3) {
    0 => tab.type("Sleep until", "06:00")
    1 => tab.type("Name of Sleep", "Bed")
    else => tab.click("Sleep on Monday")
  }

  tab.press("enter")
  expect saved_hours(tab) == [usual_absences[1]] and says_why(tab)
  expect tab.value("Work until") == "17:00" and tab.count(css(".absence")) == 1
}

test "a name that's half typed when another tab removes its hours isn't given to the next" {
  (typing, other) = (open_hours(), open_hours())
  typing.type("Name of Sleep", "Sleepin")
  other.click("Remove Sleep")
  other.click("Remove")
  typing.press("enter")
  expect saved_hours(typing) == [usual_absences[1]] and says_why(typing)
  expect typing.value("Name of Work") == "Work"
}

// Every control that edits some hours, and the key that saves the edit.
table Edit | control: Str           | last_key: Str {
  name     | ".label"               | "enter"
  from     | "[aria-label$=from]"   | "down"
  until    | "[aria-label$=until]"  | "down"
  day      | "[aria-label$=Sunday]" | "enter"
}

fn Edit.applied_to(self, absence: Absence) -> Absence {
  match self {
    :name => Absence { ..absence, label: "Choir" }
    :from => Absence { ..absence, from: absence.from - 60 }
    :until => Absence { ..absence, to: absence.to - 60 }
    :day if absence.days.has(6) => Absence { ..absence, days: absence.days.filter(day => day != 6) }
    :day => Absence { ..absence, days: absence.days + [6] }
  }
}

// The first four are shown at first, and two of those are alike. Another tab may save the others.
const numbered_hours: List<Absence> = usual_absences + [
  new_absence,
  new_absence,
  Absence { ..new_absence, label: "Gym" },
  Absence { ..usual_absences[1], to: 18 * 60 },
]

// What another tab leaves: the same, each one removed, one added, and some replaced.
const later_lists: List<List<Int>> = [
  [0, 1, 2, 3], [1, 2, 3], [0, 2, 3], [0, 1, 3], [0, 1, 2], [], [0, 1, 2, 3, 4], [1, 2, 3, 4],
  [0, 5, 2, 3], [0, 1, 4, 3],
]

test "whatever another tab does, an edit changes just its own hours, or nothing and says why" {
  set_time_limit(120s)
  (change, row, is_heard) = (Edit.all[each(0..Edit.all.size)], each(0..4), each(false, true))
  control = css(".absence:nth-of-type({row + 1}) {change.control}")

  // Only a name waits for Enter, so nothing can be heard in the middle of the others.
  if is_heard and change != :name { return }
  tab = open_hours()
  for numbers in later_lists {
    save_hours(tab, numbered_hours[..4], is_heard: true)
    if change == :name { tab.type(control, "Choir") } else { tab.focus(control) }
    var expected = numbers.map(number => numbered_hours[number])
    save_hours(tab, expected, is_heard)
    tab.press(change.last_key)

    // Only hours that are alike can't be found again in a list that has changed.
    place = if numbers == [0, 1, 2, 3] or row < 2 { numbers.find(row) } else { none }
    if place is some(index) { expected[index] = change.applied_to(expected[index]) }
    expect saved_hours(tab) == expected and says_why(tab) == (place is none)
    expect tab.count(css(".absence")) == numbers.size

    // Her next keys go to the same hours, or nowhere.
    for index in 0..numbers.size {
      expect (tab.count(css(".absence:nth-of-type({index + 1}) :focus")) == 1) == (place == index)
    }

    wait(6s)
  }
}
