// When dough that's in the fridge comes out, first by the rules and then on the page.
import random
import test_tabs { css, wait }
import ./advice { advise }
import ./bake { Step }
import ./baker {
  edit_stage, mix_and_fold, open_at, open_chilled, press_anyway, put_to_bed, shown, steps,
  steps_to_do,
}
import ./handy { expect_none_better, waits_for_her }
import ./hours { Absence, usual_absences }
import ./loaves { chilled_loaf, folded_loaf }
import ./recipe { FridgeHours, Recipe }
import ./wanted { Wanted }
import ./week { hours_of, monday, saturday, tuesday, usual_hours }

fn try_a_drawn_stay(hours: Hours, limit: FridgeHours, seed: u64) {
  var draw = random.new(seed)
  chilled = monday(0, draw.below(7 * 24 * 60))
  bake = chilled_loaf(draw.below(2), chilled, limit)
  drawn = List.filled_by(6, _ => draw.below(limit * 60))
  for minutes in drawn + [0, limit * 60, limit * 60 + 1] {
    now = chilled + minutes
    for uses_fridge in [true, false] {
      expect waits_for_her(advise(bake, hours, now, now, uses_fridge).plan, bake, hours, now)
    }

    expect_none_better(bake, hours, now)
  }
}

test "all through a stay, the dough waits for the best of her free times, whatever the hours" (
  absence: Absence,
  limit: FridgeHours,
  seed: u64,
) {
  set_time_limit(120s)
  try_a_drawn_stay(hours_of(usual_absences + [absence]), limit, seed)
}

test "the dough waits in a drawn stay that a search by overrun alone gets wrong" {
  try_a_drawn_stay(usual_hours, 5, 11_242_827_593_838_759_427)
}

test "all through a stay, the dough keeps to her time as far as her hours and its limit allow" (
  absence: Absence,
  limit: FridgeHours,
  seed: u64,
) {
  set_time_limit(120s)
  var draw = random.new(seed)
  hours = hours_of(usual_absences + [absence])
  chilled = monday(0, draw.below(7 * 24 * 60))
  chosen = chilled + draw.below(limit * 60 + 60)
  bake = chilled_loaf(draw.below(2), chilled, limit, left_until: chosen)
  wanted = Wanted { ready_by: chilled + draw.below(60 * 60), asked_at: chilled }
  for now in [
    chilled,
    chilled + draw.below(limit * 60),
    chosen,
    chosen + 1,
    chilled + limit * 60 + 1,
  ] {
    uses_fridge = draw.below(2) == 0
    expect waits_for_her(advise(bake, hours, now, now, uses_fridge).plan, bake, hours, now)
    expect waits_for_her(advise(bake, hours, now, now, uses_fridge, wanted).plan, bake, hours, now)
  }
}

test "the rest is planned from her time, and no handy plan from then beats the advice" {
  set_time_limit(120s)
  var bake = folded_loaf(monday(20), chilled: monday(22, 45))
  chosen = tuesday(7, each(0, 25, 60, 115))
  bake.leave_until(chosen)
  (hours, now) = (usual_hours, monday(22, 45))
  shown = advise(bake, hours, now, now, uses_fridge: true).plan
  expect shown.next()?.at == chosen and shown.has_chill_to_do()

  // Dough that came out just then has the same choices left.
  expect bake.record(Step { stage: 0, chore: :take_out }, chosen)
  expect advise(bake, hours, chosen, chosen, uses_fridge: true).plan.timings == shown.timings
  expect_none_better(bake, hours, chosen)
}

fn time_out(bake: Bake, hours: Hours, now: Int) -> Int? {
  advise(bake, hours, now, now, uses_fridge: true).plan.next()?.at
}

test "dough that has just gone in isn't called straight out again, once she's in bed" {
  (hours, now) = (usual_hours, monday(22, each(51..=59)))
  expect time_out(chilled_loaf(1, now, 16), hours, now) == tuesday(7)
  expect time_out(chilled_loaf(1, now, 8), hours, now) == now + 8 * 60
}

test "five free minutes between two absences are waited for, and four aren't" {
  var hours = usual_hours
  bake = chilled_loaf(0, monday(22, 55), 16)
  hours.absences[0].to = 7 * 60 + 2
  hours.absences[1].from = 7 * 60 + 7
  expect time_out(bake, hours, tuesday(5)) == tuesday(7, 2)
  hours.absences[1].from = 7 * 60 + 6
  expect time_out(bake, hours, tuesday(5)) == tuesday(14, 55)
}

test "dough that's chilled in the last stage has no next stage to be over-ripe for" {
  var bake =
    Bake(Recipe { id: 1, name: "Any", stages: [Stage { id: 1, name: "Mix", can_chill: true }] })
  expect bake.record(Step { stage: 0, chore: :begin }, saturday(9))
  expect bake.record(Step { stage: 0, chore: :chill }, saturday(12))
  plan = advise(bake, usual_hours, saturday(13), saturday(13), uses_fridge: true).plan
  expect overripening(bake, plan) is none
}

test "a late start stays in the fridge until she's up, though it's then shaped in her work hours"
    with test_tabs {
  set_time_limit(120s)
  tab = open_chilled(monday(21, 30), monday(22, 55), [31, 16, 16, 17])
  wait(5h + 10m)
  expect shown(tab, ".fridge strong")[0] == "Leave the dough in the fridge until 7:00 AM today."
  expect steps(tab, ".step.clash")[0] == "10:10 AM Shape"
}

test "dough stays in the fridge until she's up, even with further chills turned down"
    with test_tabs {
  set_time_limit(120s)
  tab = put_to_bed(monday)
  tab.click("Propose chilling when it helps")
  wait(2h + 35m)
  expect steps_to_do(tab)
    == ["7:00 AM Out of the fridge", "9:10 AM Shape", "11:25 AM Preheat", "12:10 PM Bake"]
  expect steps(tab, ".step.clash") == steps_to_do(tab)[1..]
}

test "someone who's up at 6:10 can take the dough out then" with test_tabs {
  set_time_limit(120s)
  tab = put_to_bed(monday)
  wait(7h + 15m)
  tab.click("Take it out now")
  expect tab.is_visible("It isn't due for another 50 min. It would run into Sleep.")
  tab.click("Go ahead")
  expect steps(tab, ".done").last() == "6:10 AM Out of the fridge"
  expect steps_to_do(tab) == [
    "8:24 AM Shape",
    "8:45 AM Into the fridge",
    "5:00 PM Out of the fridge",
    "6:13 PM Preheat",
    "6:58 PM Bake",
  ]
  expect tab.count(css(".warnings")) == 0
}

test "dough waits for her to come home up to the last minute of its limit, and no longer"
    with test_tabs {
  set_time_limit(120s)
  tab = put_to_bed(monday)
  wait(10h + 35m)
  at_limit = "Out of the fridge at 2:55 PM today runs into Work."
  expect shown(tab, ".warnings li")[0] == at_limit
  tab.click("My hours")
  tab.type("Work until", "14:55")
  tab.press("enter")
  expect steps_to_do(tab)
    == ["2:55 PM Out of the fridge", "4:25 PM Shape", "6:40 PM Preheat", "7:25 PM Bake"]
  expect tab.count(css(".warnings")) == 0
  tab.type("Work until", "15:00")
  tab.press("enter")
  expect shown(tab, ".warnings li")[0] == at_limit
}

test "dough that's put to bed with a limit of 8 hours stays in until that limit" with test_tabs {
  set_time_limit(120s)
  tab = open_at(monday(20, 30))
  edit_stage(tab, "Mix", [("Most hours in the fridge", "8")])
  mix_and_fold(tab)
  wait(10m)
  press_anyway(tab, "Chill it now")
  plan: List<Text> = [
    "6:55 AM Out of the fridge",
    "9:05 AM Shape",
    "9:20 AM Into the fridge",
    "5:00 PM Out of the fridge",
    "6:22 PM Preheat",
    "7:07 PM Bake",
  ]
  for minute in monday(22, 55)..=tuesday(6, 55) {
    expect steps_to_do(tab) == plan and steps(tab, ".step.clash") == plan[..3]
    expect tab.is_visible("Due now") == (minute == tuesday(6, 55))
    wait(1m)
  }
}

test "dough that she has left in when she goes to work is due at its limit, and then now"
    with test_tabs {
  set_time_limit(120s)
  tab = put_to_bed(monday)
  wait(10h + 35m)
  expect steps_to_do(tab)
    == ["2:55 PM Out of the fridge", "4:25 PM Shape", "6:40 PM Preheat", "7:25 PM Bake"]
  expect steps(tab, ".step.clash") == steps_to_do(tab)[..2]
  expect shown(tab, ".fridge strong") == ["Leave the dough in the fridge until 2:55 PM today."]
  wait(5h + 26m)
  expect tab.is_visible("Due now") and steps_to_do(tab)[0] == "2:56 PM Out of the fridge"
}
