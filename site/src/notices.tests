import test_tabs { css, wait }
import ./advice { advise }
import ./bake { Step }
import ./baker {
  ask_for, edit_stage, open_after_work, open_at, open_chilled, open_folded, open_with, put_to_bed,
  shown, steps, steps_to_do, store_batch, store_kitchen,
}
import ./kitchen { Batch, Kitchen }
import ./loaves { chilled_loaf }
import ./recipe { FridgeHours }
import ./week { friday, gone, monday, saturday, usual_hours, wednesday }

with test_tabs

test "the page says when to chill the dough, and why" {
  tab = open_after_work()
  expect shown(tab, ".fridge strong") == [
    "Chill the dough from 9:45 PM today until 7:00 AM tomorrow.",
    "After Shape, chill the dough from 8:30 AM tomorrow until 5:00 PM tomorrow.",
  ]
  expect shown(tab, ".fridge p") == [
    "Otherwise Shape, Preheat, and Bake would land when you're unavailable, from 11:15 PM today.",
  ]
  expect tab.count(css(".warnings")) == 0
}

test "the second of two stays that hold the bread names its stage" {
  tab = open_at(wednesday(20))
  ask_for(tab, friday(12))
  expect shown(tab, ".fridge strong") == [
    "Chill the dough from 8:45 AM tomorrow until 5:30 PM tomorrow.",
    "After Shape, chill the dough from 9:00 PM tomorrow until 7:00 AM Friday.",
  ]
}

test "a stay names its stage if it follows one that's under way, and not once it's the only one" {
  set_time_limit(120s)
  tab = put_to_bed(monday)
  times = "the dough from 9:25 AM tomorrow until 5:00 PM tomorrow."
  expect shown(tab, ".fridge strong")
    == ["Leave the dough in the fridge until 7:00 AM tomorrow.", "After Shape, chill {times}"]
  wait(8h + 5m)
  tab.click("Take it out now")
  expect shown(tab, ".fridge strong") == ["Chill {times.replace("tomorrow", "today")}"]
}

test "a chill that only brings a step nearer to free time says how much it saves" {
  tab = open_after_work()
  edit_stage(tab, "Mix", [("Minutes to wait", "630"), ("Most hours in the fridge", "2")])
  expect shown(tab, ".warnings li") == ["Shape at 6:35 AM tomorrow runs into Sleep."]
  expect shown(tab, ".fridge p")
    == ["Chilling cuts the overrun into your unavailable hours by 1 h 50 min in all."]
  tab.click("Propose chilling when it helps")
  expect shown(tab, ".warnings li") == ["Shape at 4:45 AM tomorrow runs into Sleep."]
  expect shown(tab, ".fridge p") == []
}

test "chills that leave warnings name only the steps that they clear" {
  tab = open_after_work()
  tab.type("Start time", "5")

  // From 8:30 PM, the overruns are 180, 180 and 135 minutes on the counter, and 25 and 30 if
  // chilled.
  expect shown(tab, ".fridge p") == [
    "Otherwise Preheat and Bake would land when you're unavailable, from 4:00 AM tomorrow.",
    "Chilling cuts the overrun into your unavailable hours by 7 h 20 min in all.",
  ]
}

test "without the fridge, each step in the night is warned of, in a notice and in its row" {
  tab = open_after_work()
  tab.click("Propose chilling when it helps")
  expect shown(tab, ".warnings li") == [
    "Shape at 11:15 PM today runs into Sleep.",
    "Preheat at 1:30 AM tomorrow runs into Sleep.",
    "Bake at 2:15 AM tomorrow runs into Sleep.",
  ]
  expect steps(tab, ".step.clash") == ["11:15 PM Shape", "1:30 AM Preheat", "2:15 AM Bake"]
  expect tab.count(css(".badge", text: "Runs into Sleep")) == 3 and steps(tab, ".step.cold") == []
  tab.click("Propose chilling when it helps")
  expect tab.count(css(".warnings")) == 0
}

test "the fridge switch is on again once a bake is abandoned" {
  tab = open_after_work()
  tab.click("Propose chilling when it helps")
  tab.click("Mix now")
  expect shown(tab, ".fridge strong") == ["The dough stays on the counter."]
  expect tab.count(css(".step.clash")) == 3 and not tab.is_checked("Propose chilling when it helps")
  tab.click("Abandon this bake")
  tab.click("Abandon")
  expect tab.count(css(".step.clash")) == 0 and tab.is_checked("Propose chilling when it helps")
  expect shown(tab, ".fridge strong")[0]
    == "Chill the dough from 9:45 PM today until 7:00 AM tomorrow."
}

test "a warning appears by itself when neglected folds slide into the night" {
  tab = open_after_work()
  tab.click("Mix now")
  wait(270m)
  expect shown(tab, ".warnings li")[0] == "Fold 3 of 4 at 11:00 PM today runs into Sleep."
  expect tab.count(css(".step.minor")) == 4
}

test "someone who oversleeps is told to take the dough out, and later that it's past its limit" {
  set_time_limit(120s)
  tab = put_to_bed(monday)
  wait(8h + 25m)
  expect tab.is_visible("Due now") and steps_to_do(tab)[0] == "7:20 AM Out of the fridge"
  expect steps(tab, ".step.clash")[0] == "9:28 AM Shape"
  expect shown(tab, ".fridge strong")[0] == "Take the dough out of the fridge now."
  wait(2h + 10m)
  expect shown(tab, ".when") == ["In 5 h 25 min, at 2:55 PM today"]
  expect shown(tab, ".warnings li")[0] == "Out of the fridge at 2:55 PM today runs into Work."
  wait(5h + 25m)
  expect steps_to_do(tab)[0] == "2:55 PM Out of the fridge"
  expect shown(tab, ".fridge strong")[0] == "Take the dough out of the fridge now."

  // That's 2:56 PM, and then 5:00.
  for time in [1m, 2h + 4m] {
    wait(time)
    expect shown(tab, ".fridge strong")[0]
      == "Take the dough out of the fridge now. It has been in longer than the recipe's 16 hours."
  }
}

test "someone who's never free sees a warning on every kind of step that's left, and on no other" {
  tab = open_after_work()
  store_kitchen(tab, Kitchen { absences: [gone] })
  is_chilled = each(false, true)
  left: List<Text> = if is_chilled {
    store_batch(tab, Batch { begun: chilled_loaf(0, monday(17), 16) })
    ["Out of the fridge", "Shape", "Preheat", "Bake"]
  } else {
    tab.click("Mix now")
    ["Fold 1 of 4", "Fold 2 of 4", "Fold 3 of 4", "Fold 4 of 4", "Shape", "Preheat", "Bake"]
  }

  expect shown(tab, ".step.clash strong") == left
  expect shown(tab, ".step .badge") == List<Text>.filled(left.size, "Runs into Gone")
  expect shown(tab, ".warnings li").map(line => copy line.cut_text(" at ").0) == left
  expect shown(tab, ".warnings strong") == ["{left.size} steps land when you're unavailable"]
  expect tab.count(css(".pin.warned")) == left.size
}

test "a shaped loaf is held to its own stage's limit, to the minute" {
  tab = open_with(chilled_loaf(1, monday(16), 2))
  expect shown(tab, ".fridge strong") == ["Take the dough out of the fridge now."]
  wait(1m)
  expect shown(tab, ".fridge strong")
    == ["Take the dough out of the fridge now. It has been in longer than the recipe's 2 hours."]
}

// Where she is at this hour of a Monday.
table Whereabouts | hour: Int {
  at_home         | 18
  at_work         | 9
  asleep          | 4
}

type Progress = just_in | partway | at_limit | just_over | long_over

test "all through a stay, the notice agrees with the prompt and with that stage's own limit" (
  baker: Whereabouts,
  is_shaped: Bool,
  limit: FridgeHours,
  progress: Progress,
  drawn: u16,
  uses_fridge: Bool,
) {
  set_time_limit(120s)
  minutes = match progress {
    :just_in => 0
    :partway => drawn % (limit * 60)
    :at_limit => limit * 60
    :just_over => limit * 60 + 1
    :long_over => limit * 60 + drawn
  }

  tab = open_at(monday(baker.hour))
  bake = chilled_loaf(if is_shaped { 1 } else { 0 }, monday(baker.hour) - minutes, limit)
  store_batch(tab, Batch { begun: bake, uses_fridge })
  expected = match shown(tab, ".when")[0].cut_text(", at ") {
    (_, some(time)) => "Leave the dough in the fridge until {time}."
    _ if minutes <= limit * 60 => "Take the dough out of the fridge now."
    else =>
      "Take the dough out of the fridge now. It has been in longer than the recipe's {limit} hours."
  }

  expect shown(tab, ".fridge strong") == [expected]
}

test "dough that's chilled late is left until morning, and the notice says how over-ripe it'll be" {
  set_time_limit(120s)
  tab = open_chilled(saturday(14, 30), saturday(19, 15))
  expect steps_to_do(tab)
    == ["7:00 AM Out of the fridge", "7:05 AM Shape", "9:20 AM Preheat", "10:05 AM Bake"]
  expect shown(tab, ".fridge p") == ["By the forecast, it will be 1 h 10 min past ready at Shape."]
}

test "the fridge notice speaks of dough that's 46 minutes past ready, and not 45" {
  set_time_limit(120s)
  minute = each(48, 49)
  said: List<Text> = ["By the forecast, it will be 46 min past ready at Shape."]
  expect shown(open_chilled(saturday(14, 30), saturday(18, minute)), ".fridge p")
    == if minute == 49 { said } else { [] }
}

test "in any stay, the notice says when the next stage begins over 45 minutes past ready" (
  is_shaped: Bool,
  limit: FridgeHours,
  drawn: u16,
  uses_fridge: Bool,
) {
  set_time_limit(120s)
  (stage, next, need) = if is_shaped { (1, "Preheat", 120) } else { (0, "Shape", 300) }
  now = monday(9)
  chilled = now - 60 * (drawn % 72)
  var bake = chilled_loaf(stage, chilled, limit)
  tab = open_at(now)
  store_batch(tab, Batch { begun: bake, uses_fridge })

  // The dough is cold for as long as it's in, and that counts for a twelfth. It has woken up 45
  // minutes after it comes out.
  plan = advise(bake, usual_hours, now, now, uses_fridge).plan
  [out, begin, ..] = plan.entries.filter(entry => not entry.is_done).map(entry => entry.at)
    else panic("it comes out, and then the next stage begins")

  cold = max(min(begin, out + 45) - (chilled + 45), 0)
  past_ready = begin - (bake.logs[stage].began + 15) - cold + cold / 12 - need
  said: List<Text> = ["By the forecast, it will be {span(past_ready)} past ready at {next}."]
  expect shown(tab, ".fridge p").filter(line => line.contains("past ready"))
    == if past_ready > 45 { said } else { [] }

  expect bake.record(Step { stage, chore: :take_out }, now)
  store_batch(tab, Batch { begun: bake, uses_fridge })
  expect not tab.screen().contains("past ready")
}

test "a chill that's overdue is asked for now, and the next one by its time" {
  tab = open_folded(monday(20))
  wait(55m)
  expect shown(tab, ".fridge strong") == [
    "Chill the dough now, until 7:00 AM tomorrow.",
    "After Shape, chill the dough from 8:55 AM tomorrow until 5:00 PM tomorrow.",
  ]
}

test "before, at and after its time, the notice of a chill agrees with the prompt" {
  set_time_limit(120s)
  tab = open_folded(each(monday(18), monday(20)))
  var minutes_overdue = 0
  while minutes_overdue < 10 {
    expect shown(tab, ".prompt h2") == ["Into the fridge"]
    opening = match shown(tab, ".when")[0].cut_text(", at ") {
      (_, some(time)) => "Chill the dough from {time} until "
      else => "Chill the dough now, until "
    }

    expect shown(tab, ".fridge strong")[0].starts_with(opening)
    if tab.is_visible("Due now") { minutes_overdue += 1 }
    wait(1m)
  }
}
