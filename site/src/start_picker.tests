// The start that's offered, chosen, or picked for a wanted time.
import test_tabs { BrowserTab, css, wait }
import ./baker {
  ask_for, open_after_work, open_at, ready_line, shown, steps, store_batch, store_kitchen,
  turn_on_reminders, type_time, wait_for_pick, wait_until,
}
import ./kitchen { Batch, Kitchen }
import ./loaves { saga }
import ./recipe { Recipe, Stage }
import ./week { friday, gone, monday, saturday, sunday, wednesday }

with test_tabs

const find_a_start = "Find a start that fits my hours"

fn start(tab: BrowserTab) -> Text { shown(tab, ".start-picker strong")[0] }

fn main_steps(tab: BrowserTab) -> List<Text> { steps(tab, ".step:not(.minor):not(.finish)") }

test "someone at work is offered the first start that fits" {
  tab = open_at(monday(9))
  expect steps(tab)[0] == "5:00 PM Mix"
  tab.type("Start time", "0")
  expect shown(tab, ".warnings li")[0] == "Mix at 9:00 AM today runs into Work."
  tab.click(find_a_start)
  expect shown(tab, ".when") == ["In 8 h, at 5:00 PM today"] and tab.count(css(".warnings")) == 0
}

test "if no start is clear because chilling is turned off, the page says to turn it on" {
  tab = open_after_work()
  tab.click("Propose chilling when it helps")
  tab.click(find_a_start)
  expect shown(tab, ".start-picker [role=status]")
    == ["No start in the next day is clear. Try turning on “Propose chilling when it helps”."]
}

test "when no start is clear, each hint lets the fridge do more, until it can't do any more" {
  tab = open_after_work()
  var uses_fridge = each(false, true), allowed = each(0..=2)
  loop {
    stages = List.filled_by(2, id => Stage { id, name: "Stage {id}", can_chill: id < allowed })
    kitchen = Kitchen { recipes: [Recipe { id: 1, name: "Any", stages }], absences: [gone] }
    store_kitchen(tab, kitchen)
    store_batch(tab, Batch { uses_fridge })
    tab.click(find_a_start)
    hint = shown(tab, ".start-picker [role=status]")[0]
    if hint.contains("turning on") {
      expect not uses_fridge
      uses_fridge = true
    } else if hint.contains("more stages") {
      expect uses_fridge and allowed < 2
      allowed += 1
    } else {
      break
    }
  }

  expect uses_fridge and allowed == 2
}

test "a start that's chosen stays put until it has passed" {
  tab = open_after_work()
  expect shown(tab, ".start-picker p") == ["Start now, and the bread is ready at 7:35 PM tomorrow."]
  tab.type("Start time", "2")
  wait(40m)
  tab.reload()
  expect steps(tab)[0] == "7:00 PM Mix" and tab.value("Start time") == "1"
  wait(25m)
  expect steps(tab)[0] == "7:05 PM Mix"
}

// It's 8:00 PM on a Wednesday, and she wants the bread by 7:00 PM on Saturday.
fn open_for_saturday_supper() -> BrowserTab {
  tab = open_at(wednesday(20))
  ask_for(tab, saturday(19))
  tab
}

test "a time that's days off picks a start, which outlasts a reload" {
  tab = open_for_saturday_supper()
  for _ in 0..2 {
    expect main_steps(tab) == ["8:00 AM Mix", "1:15 PM Shape", "3:30 PM Preheat", "4:15 PM Bake"]
    expect ready_line(tab) == "Ready at 6:00 PM Saturday, 1 h before you want it."
    expect not tab.is_visible(find_a_start)
    tab.reload()
  }

  ask_for(tab, saturday(18, 45))
  expect start(tab) == "at 8:00 AM Saturday"
  ask_for(tab, saturday(20))
  expect start(tab) == "at 9:00 AM Saturday"
  tab.click("Clear time")
  expect start(tab) == "now" and tab.attribute("Start time", "max") == "48"
}

test "a start that's days off is counted down to in days and hours" {
  tab = open_at(wednesday(20))
  ask_for(tab, wednesday(7 * 24 + 20))
  expect shown(tab, ".when") == ["In 5 days 21 h, at 5:00 PM Tuesday"]
}

test "the first reminder is for the start, which is then due and isn't picked again" {
  set_time_limit(120s)
  asking = open_at(wednesday(20))
  turn_on_reminders(asking)
  ask_for(asking, saturday(19))
  wait(4h)
  expect asking.browser_messages() == []
  asking.close()

  // The page is closed until 6:00 AM on Saturday, since each minute of it takes time to test.
  wait_until(saturday(6))
  tab = open_at(saturday(6))
  tab.set_allowed(:notifications, true)
  wait(119m)
  expect tab.browser_messages() == [] and start(tab) == "at 8:00 AM today"
  wait(1m)
  expect tab.browser_messages() == ["Mix: Country loaf"]

  // The slider has now, and the half hours from 9:30 AM to 8:00 PM.
  wait(70m)
  expect start(tab) == "now" and tab.attribute("Start time", "max") == "22"
  expect ready_line(tab) == "Ready at 7:10 PM today, 10 min after you want it."
  expect tab.browser_messages().size == 1
}

test "the slider covers twelve hours either side, and a late start can be picked again" {
  tab = open_for_saturday_supper()
  expect tab.value("Start time") == "24" and tab.attribute("Start time", "max") == "48"
  tab.type("Start time", "0")
  expect start(tab) == "at 8:00 PM Friday"
  tab.type("Start time", "48")
  expect start(tab) == "at 8:00 PM Saturday"
  tab.type("Start time", "27")
  tab.reload()
  wait(1m)
  expect shown(tab, ".late strong") == ["Ready at 7:30 PM Saturday, 30 min after you want it."]
  expect tab.count(css(".warnings")) == 0
  tab.click(find_a_start)
  wait_for_pick()
  expect start(tab) == "at 8:00 AM Saturday" and tab.count(css(".late")) == 0
}

test "the start is picked again when her hours or her recipe change, in any tab" {
  (tab, other) = (open_for_saturday_supper(), open_at(wednesday(20)))
  var kitchen = Kitchen {}
  kitchen.absences[0].to = 8 * 60 + 30
  store_kitchen(other, kitchen)
  wait_for_pick()
  expect start(tab) == "at 8:30 AM Saturday" and start(other) == start(tab)
  expect ready_line(tab) == "Ready at 6:30 PM Saturday, 30 min before you want it."

  // Focaccia takes ten hours too, so it's the slider's start that shows a new pick.
  tab.type("Start time", "30")
  other.click("Recipe")
  other.click("Focaccia")
  other.close()
  wait_for_pick()
  expect start(tab) == "at 8:30 AM Saturday"
}

test "a pick that's cut short by a reload is made afterward" {
  tab = open_at(wednesday(20))
  type_time(tab, "Ready by", saturday(19))
  tab.click("Set time")
  expect tab.is_visible("Picking a start…")
  tab.reload()
  wait_for_pick()
  expect start(tab) == "at 8:00 AM Saturday" and not tab.is_visible("Picking a start…")
}

test "undoing the mix brings back her start, or picks one if the time was set since" {
  tab = open_for_saturday_supper()
  tab.type("Start time", "23")
  tab.click("Mix now")
  tab.click("Undo “Mix”")
  wait_for_pick()
  expect start(tab) == "at 7:30 AM Saturday"
  tab.click("Mix now")
  ask_for(tab, saturday(20))
  tab.click("Undo “Mix”")
  wait_for_pick()
  expect start(tab) == "at 9:00 AM Saturday"
}

test "Sunday's lunch is chilled overnight, or else baked on Saturday night" {
  tab = open_at(wednesday(20))
  ask_for(tab, sunday(13))
  expect main_steps(tab) == [
    "3:00 PM Mix",
    "8:15 PM Shape",
    "8:30 PM Into the fridge",
    "8:30 AM Out of the fridge",
    "9:30 AM Preheat",
    "10:15 AM Bake",
  ]
  expect ready_line(tab) == "Ready at 12:00 PM Sunday, 1 h before you want it."
  expect tab.count(css(".warnings")) == 0
  tab.click("Propose chilling when it helps")
  wait_for_pick()
  expect start(tab) == "at 2:00 PM Saturday"
  expect ready_line(tab) == "Ready at 12:00 AM Sunday, 13 h before you want it."
}

test "the bread is late before she's asked to bake in the night" {
  tab = open_at(friday(18))
  ask_for(tab, saturday(8))
  expect tab.count(css(".step.clash")) == 0 and tab.count(css(".warnings")) == 0
  expect shown(tab, ".late strong") == ["Ready at 11:50 AM tomorrow, 3 h 50 min after you want it."]
  tab.click(find_a_start)
  wait_for_pick()
  expect shown(tab, ".start-picker [role=status]") == ["No better start was found for your time."]
}

test "a start is picked for the longest recipe, and the page answers meanwhile" {
  set_time_limit(120s)
  tab = open_at(wednesday(20))
  store_kitchen(tab, Kitchen { recipes: [saga] })
  type_time(tab, "Ready by", wednesday(7 * 24 + 20))
  tab.click("Set time")
  tab.click("My hours")
  tab.click("My bake")
  expect tab.is_visible("Picking a start…")
  wait_for_pick()
  expect not tab.is_visible("Picking a start…") and tab.count(css(".late")) == 1
}
