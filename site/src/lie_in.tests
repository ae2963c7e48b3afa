// Leaving the dough in the fridge another hour, on the page.
import test_tabs { BrowserTab, css, wait }
import ./bake { Bake, Step }
import ./baker {
  ask_for, count_reminders, log_height, open_after_work, open_folded, open_with, press_anyway,
  put_to_bed, ready_line, shown, steps, steps_to_do, store_batch, stored_batch, turn_on_reminders,
}
import ./kitchen { Batch }
import ./loaves { chilled_loaf, saga }
import ./wanted { Wanted }
import ./week { friday, monday, saturday, tuesday }

with test_tabs

const leave_it = "Leave it another hour"
const go_back = "Back to the plan's time"

// The Country loaf's last four steps, at these times.
fn plan_of(out: Str, shape: Str, preheat: Str, bake: Str) -> List<Text> {
  ["{out} Out of the fridge", "{shape} Shape", "{preheat} Preheat", "{bake} Bake"]
}

fn notice(tab: BrowserTab) -> Text { shown(tab, ".fridge strong")[0] }

fn time_out(tab: BrowserTab) -> Text? { steps_to_do(tab)[0].strip_suffix(" Out of the fridge") }

test "another hour moves the plan, the notice and the strips, after a reload or with the switch off" {
  set_time_limit(120s)
  tab = put_to_bed(friday)
  expect steps_to_do(tab) == plan_of("7:00 AM", "9:10 AM", "11:25 AM", "12:10 PM")
  expect not tab.is_visible(go_back)
  tab.click(leave_it)
  match each(0..3) {
    1 => tab.reload()
    2 => tab.click("Propose chilling when it helps")
    else => {}
  }

  expect steps_to_do(tab) == plan_of("8:00 AM", "10:05 AM", "12:20 PM", "1:05 PM")
  expect steps(tab, ".finish") == ["2:50 PM Ready to eat"]
  expect notice(tab) == "Leave the dough in the fridge until 8:00 AM tomorrow."
  expect tab.attribute(css(".pin[title^=Out]"), "style")?.contains("left: 33.3") == true
  expect tab.is_visible(go_back) and shown(tab, ".fridge small") == []
}

test "the reminder comes at her time, and not at the plan's" {
  set_time_limit(120s)
  tab = put_to_bed(friday)
  turn_on_reminders(tab)
  tab.click(leave_it)
  wait(9h + 4m)
  expect tab.browser_messages() == []
  wait(1m)
  expect tab.browser_messages().has("Out of the fridge: Country loaf")
}

test "the dough can be left three more hours, and going back to the plan drops them all" {
  tab = put_to_bed(friday)
  for _ in 0..3 { tab.click(leave_it) }
  expect steps_to_do(tab) == plan_of("10:00 AM", "11:55 AM", "2:10 PM", "2:55 PM")
  tab.click(go_back)
  expect steps_to_do(tab) == plan_of("7:00 AM", "9:10 AM", "11:25 AM", "12:10 PM")
  expect not tab.is_visible(go_back)
}

test "dough that's due out is left an hour from now, is announced again, and then stays due" {
  set_time_limit(120s)
  tab = put_to_bed(friday)
  turn_on_reminders(tab)
  wait(8h + 25m)
  expect tab.is_visible("Due now")
  tab.click(leave_it)
  expect steps_to_do(tab) == plan_of("8:20 AM", "10:23 AM", "12:38 PM", "1:23 PM")
  wait(1h)
  expect notice(tab) == "Take the dough out of the fridge now."
  wait(10m)
  expect tab.is_visible("Due now")
  expect steps_to_do(tab)[..2] == ["8:30 AM Out of the fridge", "10:33 AM Shape"]
  expect count_reminders(tab, "Out of the fridge") == 2
}

test "a wanted time doesn't move her time, and a press goes on from the time that it gave" {
  tab = put_to_bed(friday)
  tab.click(leave_it)
  ask_for(tab, saturday(17))
  expect time_out(tab) == "8:00 AM"
  expect ready_line(tab) == "Ready at 2:50 PM tomorrow, 2 h 10 min before you want it."
  tab.click(go_back)
  expect time_out(tab) == "9:30 AM"
  tab.click(leave_it)
  expect time_out(tab) == "10:30 AM"
}

test "a reading moves the shaping, and not her time" {
  set_time_limit(120s)
  tab = put_to_bed(friday)
  tab.click(leave_it)
  log_height(tab, 50)
  wait(3m)
  log_height(tab, 58)
  if tab.is_visible("Yes, log it") { tab.click("Yes, log it") }
  expect time_out(tab) == "8:00 AM" and steps_to_do(tab)[1] != "10:05 AM Shape"
}

test "she can take the dough out sooner, and her time is then forgotten" {
  set_time_limit(120s)
  tab = put_to_bed(friday)
  tab.click(leave_it)
  wait(8h + 35m)
  tab.click("Take it out now")
  tab.click("Go ahead")
  expect steps(tab, ".done").last() == "7:30 AM Out of the fridge"
  expect steps_to_do(tab)[0] == "9:38 AM Shape"
  expect not tab.is_visible(leave_it) and not tab.is_visible(go_back)
  tab.click("Undo “Out of the fridge”")
  expect tab.is_visible("Due now") and time_out(tab) == "7:30 AM"
  expect tab.is_visible(leave_it) and not tab.is_visible(go_back)
}

test "her time is forgotten when its chill is undone" {
  tab = put_to_bed(friday)
  tab.click(leave_it)
  tab.click("Undo “Into the fridge”")
  tab.click("Chill it now")
  expect time_out(tab) == "7:00 AM" and not tab.is_visible(go_back)
}

test "a shaped loaf can be left another hour, but not while its chill is only proposed" {
  set_time_limit(120s)
  tab = open_folded(saturday(15))
  wait(3h)
  tab.click("Shape now")
  wait(15m)
  expect notice(tab).starts_with("Chill the dough") and not tab.is_visible(leave_it)
  press_anyway(tab, "Chill it now")
  expect steps_to_do(tab) == ["7:00 AM Out of the fridge", "8:08 AM Preheat", "8:53 AM Bake"]
  tab.click(leave_it)
  expect steps_to_do(tab) == ["8:00 AM Out of the fridge", "9:03 AM Preheat", "9:48 AM Bake"]
}

test "another hour passes over her sleep and her work, and the notice says so beforehand" {
  tab = open_with(chilled_loaf(0, monday(18), 30, left_until: monday(22)))
  expect time_out(tab) == "10:00 PM"
  expect shown(tab, ".fridge small")
    == ["You're unavailable an hour later, so it would wait until 7:00 AM tomorrow."]
  for time in ["7:00 AM", "8:00 AM", "5:00 PM"] {
    tab.click(leave_it)
    expect time_out(tab) == time
  }
}

test "another hour stops at her last free time, if she's away from then until the limit" {
  set_time_limit(120s)
  tab = put_to_bed(monday)
  tab.click(leave_it)
  expect time_out(tab) == "8:00 AM"
  expect shown(tab, ".fridge small") == [
    "It can only wait until 8:55 AM tomorrow, your last free time within the recipe's 16 hours.",
  ]
  tab.click(leave_it)
  expect time_out(tab) == "8:55 AM" and tab.is_disabled(leave_it) and tab.is_enabled(go_back)
  expect shown(tab, ".fridge small")
    == ["You have no later free time within the recipe's 16 hours."]
}

test "a minute after her last free five minutes begin, the dough waits for its limit, in Work" {
  set_time_limit(120s)
  tab = put_to_bed(monday)
  for _ in 0..2 { tab.click(leave_it) }
  wait(10h)
  expect notice(tab) == "Take the dough out of the fridge now."
  wait(1m)
  expect notice(tab) == "Leave the dough in the fridge until 2:55 PM today."
  expect shown(tab, ".warnings li")[0] == "Out of the fridge at 2:55 PM today runs into Work."
}

test "another hour goes as far as the limit, and dough that's at it or past it stays due" {
  minutes_left = each(20, 1, 0, -1)
  tab = open_with(chilled_loaf(0, monday(16, minutes_left), 2))
  if minutes_left > 0 { tab.click(leave_it) }
  expect time_out(tab) == "6:{max(minutes_left, 0).zero_pad(2)} PM" and tab.is_disabled(leave_it)
  expect tab.is_visible("Due now") == (minutes_left <= 0)
}

test "another hour in each of two tabs adds up, and either can go back to the plan" {
  one = open_with(chilled_loaf(0, monday(18), 16, left_until: monday(19)))
  other = open_after_work()
  one.click(leave_it)
  other.click(leave_it)
  expect time_out(one) == "9:00 PM" and time_out(other) == "9:00 PM"
  other.click(go_back)
  expect time_out(one) == "6:05 PM" and not one.is_visible(go_back)
}

test "a frozen tab neither shortens nor drops the time that another has chosen" {
  tab = open_with(chilled_loaf(0, monday(18), 16, left_until: monday(19)))
  bake = chilled_loaf(0, monday(18), 16, left_until: monday(22))
  store_batch(tab, Batch { begun: bake }, is_heard: false)
  tab.click(each(leave_it, go_back))
  expect time_out(tab) == "10:00 PM" and tab.count(css(".toast"), showing: "another tab") == 1
}

test "a frozen tab's press goes on from the later time that another's wanted time gave" {
  tab = put_to_bed(friday)
  var batch = stored_batch(tab)
  batch.want(Wanted.ask(saturday(17), friday(22, 55)))
  store_batch(tab, batch, is_heard: false)
  expect time_out(tab) == "7:00 AM"
  tab.click(leave_it)
  expect time_out(tab) == "10:30 AM"
}

test "her time gives way to a change in her hours, and comes back with them" {
  tab = open_with(chilled_loaf(0, monday(18), 16, left_until: tuesday(8)))
  tab.click("My hours")
  for (awake, out) in [("08:20", "8:20 AM"), ("07:00", "8:00 AM")] {
    tab.type("Sleep until", awake)
    tab.press("enter")
    expect time_out(tab) == out
  }
}

test "a practice bake follows her time, and saves nothing" {
  tab = open_after_work()
  tab.click("Try a practice bake")
  while not tab.is_visible(leave_it) { tab.click("Do the next thing") }
  expect time_out(tab) == "7:00 AM"
  tab.click(leave_it)
  while tab.is_visible(leave_it) { tab.click("Do the next thing") }
  expect steps(tab, ".done").last() == "8:00 AM Out of the fridge"
  expect tab.stored(:local, "batch") is none
}

test "the longest recipe that can be entered can be left another hour" {
  set_time_limit(120s)
  var bake = Bake(saga), at = monday(7)
  while not bake.record(Step { stage: 0, chore: :chill }, at) {
    expect bake.record(bake.open_steps()[0], at)
    at += 60
  }

  bake.leave_until(monday(19))
  tab = open_after_work()
  wanted = Wanted.ask(monday(7 * 24 + 18), monday(18))
  store_batch(tab, Batch { begun: bake, wanted })
  tab.click(leave_it)
  expect time_out(tab) == "8:00 PM"
}
