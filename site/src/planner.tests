// That a plan stands until its step is due, first by the rules and then on the page. The same for a
// wanted time is in wanted.tests and ready_by.tests.
import random
import test_tabs { BrowserTab, wait }
import ./advice { advice_at, advise }
import ./bake { Reading }
import ./baker {
  count_reminders, edit_stage, log_height, mix_and_fold, open_at, open_chilled, open_folded,
  put_to_bed, shown, steps, steps_to_do, turn_on_reminders, wait_until,
}
import ./cookbook { country_loaf, usual_recipes }
import ./handy { handy_plans, waits_for_her }
import ./hours { Absence, usual_absences }
import ./recipe { Stage }
import ./warmth { Chill }
import ./week { drawn_hours, friday, hours_of, monday, saturday, tuesday }

// Every handy plan that has `step` due now has more overrun than the one that's `shown`.
fn expect_a_reason_to_move(
  step: Step,
  shown: Plan,
  bake: Bake,
  hours: Hours,
  now: Int,
  uses_fridge: Bool,
) {
  var wishes = List<Chill?>.filled(bake.logs.size - 1, none)
  if bake.logs[wishes.size].chilled is not none { wishes.push(Chill { from: now, to: now }) }
  for plan in handy_plans(bake, hours, now, wishes) {
    is_allowed =
      waits_for_her(plan, bake, hours, now) and (uses_fridge or not plan.has_chill_to_do())
    if is_allowed and plan.next()?.step == step and plan.has_step_due(now) {
      expect shown.overrun(hours) < plan.overrun(hours)
    }
  }
}

// She records a step at `made`, and then nothing, up to the end of her next absence.
fn watch_a_new_plan(bake: Bake, hours: Hours, made: Int, uses_fridge: Bool, edit draw: random.Rng) {
  new = advise(bake, hours, made, made, uses_fridge).plan
  next = new.next() else return
  var back = made + 1
  while hours.is_away(back) or not hours.is_away(back - 1) { back += 1 }
  early = List.filled_by(3, _ => next.at - draw.below(min(next.at - made, 90) + 1))
  late = List.filled_by(4, _ => next.at + 1 + draw.below(75))
  for now in (early + late).filter(at => at < back) {
    shown = advise(bake, hours, now, now, uses_fridge).plan
    if now <= next.at {
      expect shown == new
    } else if shown.next()?.step != next.step or not shown.has_step_due(now) {
      // While she's unavailable, the plan that moved the step may be standing from before.
      if not hours.is_away(now) or advise(bake, hours, now - 1, now, uses_fridge).plan != shown {
        expect_a_reason_to_move(next.step, shown, bake, hours, now, uses_fridge)
      }
    }
  }

  // She comes back to a new plan.
  if back <= next.at { watch_a_new_plan(bake, hours, back, uses_fridge, edit draw) }
}

test "a new plan stands until its next step is due, and that only moves to lessen the overrun" (
  seed: u64,
) {
  set_time_limit(120s)
  var draw = random.new(seed), bake = Bake(usual_recipes[draw.below(3)])
  (hours, uses_fridge) = (drawn_hours(edit draw), draw.below(4) > 0)
  var now = monday(24 * draw.below(7) + 7, draw.below(15 * 60))
  while advise(bake, hours, now, now, uses_fridge).plan.next() is some(next) {
    now = next.at + draw.below(10)
    expect bake.record(next.step, now)
    watch_a_new_plan(bake, hours, now, uses_fridge, edit draw)
  }
}

test "a step that has come due is still due two minutes later" {
  var bake = Bake(usual_recipes[each(0..3)])
  var now = each(monday(17), monday(18), monday(19, 7), friday(20, 10), saturday(15, 20))
  while advice_at(bake, now).plan.next() is some(next) {
    now = next.at + 2
    expect advice_at(bake, now).plan.next()?.step == next.step
    expect advice_at(bake, now).plan.next()?.at == now
    expect bake.record(next.step, now)
  }
}

// She mixes at any hour, does some steps early or late, perhaps reads the jar, and then leaves it.
fn leave_a_drawn_bake(hours: Hours, uses_fridge: Bool, seed: u64) {
  var draw = random.new(seed), recipe = usual_recipes[draw.below(3)]
  rising = recipe.stages.first_where(stage => stage.wait == :rise) else panic("each has a rise")
  recipe.put_stage(Stage { ..rising, wait_minutes: 180 + draw.below(480), fold_gap: 45 })
  var bake = Bake(recipe), about = monday(0, draw.below(7 * 24 * 60))
  for _ in 0..=draw.below(7) {
    next = advise(bake, hours, about, about, uses_fridge).plan.next() else break
    about = max(next.at - 15 + draw.below(30), about)
    expect bake.record(next.step, about)
  }

  if bake.is_rising() and draw.below(3) == 0 {
    about += draw.below(30)
    bake.measure(Reading { at: about, height: 40 })
  }

  // If she's free, she's about until her next absence.
  while not hours.is_away(about + 1) { about += 1 }

  left = advise(bake, hours, about, about, uses_fridge)
  planned = left.plan.next() else return
  var until = about + 1
  while until < planned.at and hours.is_away(until) { until += 1 }
  for now in reverse about + 1..until by 7 {
    expect advise(bake, hours, now, now, uses_fridge) == left
  }

  // Before and after that plan lapses, the minutes saved are those that the switch would show.
  for now in [until - 1, until, until + 20] {
    shown = advise(bake, hours, now, now, uses_fridge: true)
    without = advise(bake, hours, now, now, uses_fridge: false).plan
    expect shown.overrun_saved == without.overrun(hours) - shown.plan.overrun(hours)
  }
}

test "whenever she leaves a bake, its plan stands until a step is due or she's back" (
  absence: Absence,
  uses_fridge: Bool,
  seed: u64,
) {
  set_time_limit(120s)
  leave_a_drawn_bake(hours_of(usual_absences + [absence]), uses_fridge, seed)
}

test "the plan stands in a drawn bake to which the clock alone would add a chill" {
  all_wednesday = Absence { label: "Away", from: 0, to: 0, days: [2] }
  leave_a_drawn_bake(hours_of(usual_absences + [all_wednesday]), true, 1440)
}

test "a reading from before the clock was put back doesn't count as her being about yet" {
  var bake = Bake(country_loaf)
  for at in [monday(22, 45), monday(23, 15), monday(23, 30), monday(23, 45), tuesday(0, 15)] {
    expect bake.record(bake.open_steps()[0], at)
  }

  bake.measure(Reading { at: tuesday(2), height: 50 })
  expect advice_at(bake, tuesday(1, 59)) == advice_at(bake, tuesday(0, 15))
  expect advice_at(bake, tuesday(1, 59)).plan.next()?.at == tuesday(4)
}

test "dough that's put to bed keeps its plan all night, and lets her sleep until seven"
    with test_tabs {
  set_time_limit(120s)
  tab = put_to_bed(monday)
  turn_on_reminders(tab)
  for _ in 0..8 * 60 + 5 {
    expect steps_to_do(tab) == [
      "7:00 AM Out of the fridge",
      "9:10 AM Shape",
      "9:25 AM Into the fridge",
      "5:00 PM Out of the fridge",
      "6:23 PM Preheat",
      "7:08 PM Bake",
    ]
    expect steps(tab, ".step.clash") == ["9:10 AM Shape", "9:25 AM Into the fridge"]
    expect tab.browser_messages() == []
    wait(1m)
  }

  expect tab.browser_messages().has("Out of the fridge: Country loaf")
}

// From a Mix at 10:45 PM, the last of these folds is at 12:15 AM.
const until_past_midnight: List<Int> = [30, 15, 15, 30]

test "after a last fold in the night, nothing wakes her until the Shape that was planned"
    with test_tabs {
  set_time_limit(120s)
  tab = open_folded(monday(22, 45), until_past_midnight)
  turn_on_reminders(tab)
  for minute in tuesday(0, 15)..tuesday(4) {
    if minute == tuesday(1) { tab.reload() }
    expect steps_to_do(tab) == ["4:00 AM Shape", "6:15 AM Preheat", "7:00 AM Bake"]
    expect steps(tab, ".step.clash") == ["4:00 AM Shape", "6:15 AM Preheat"]
    expect tab.browser_messages() == []
    wait(1m)
  }

  expect tab.browser_messages() == ["Shape: Country loaf"]
}

test "a reading in the night shows that she's up, so a new plan is made" with test_tabs {
  set_time_limit(120s)
  tab = open_folded(monday(22, 45), until_past_midnight)
  wait(45m)
  log_height(tab, 50)
  expect steps_to_do(tab) == [
    "1:00 AM Into the fridge",
    "5:00 PM Out of the fridge",
    "6:40 PM Shape",
    "8:55 PM Preheat",
    "9:40 PM Bake",
  ]
  expect steps(tab, ".step.clash") == ["1:00 AM Into the fridge"]
}

test "a fold that's planned for when she gets up doesn't come due before then" with test_tabs {
  set_time_limit(120s)
  tab = open_at(monday(5, 15))
  edit_stage(tab, "Mix", [("Minutes to wait", "600"), ("Minutes between folds", "45")])
  mix_and_fold(tab, [60])
  for _ in monday(6, 15)..monday(7) {
    expect steps_to_do(tab)[0] == "7:00 AM Fold 2 of 4"
    expect not steps(tab, ".step.clash").has("7:00 AM Fold 2 of 4")
    wait(1m)
  }
}

test "a chill that she's late for is still offered once she's unavailable" with test_tabs {
  tab = open_folded(monday(20))
  wait(55m)
  expect steps_to_do(tab) == [
    "11:10 PM Into the fridge",
    "7:00 AM Out of the fridge",
    "8:26 AM Shape",
    "8:55 AM Into the fridge",
    "5:00 PM Out of the fridge",
    "6:06 PM Preheat",
    "6:51 PM Bake",
  ]
  expect steps(tab, ".step.clash") == ["11:10 PM Into the fridge"]
}

// Mixes at 7:30 AM on a Monday, hurries the folds, chills the dough at 8:50, and is home at 5:00.
fn come_home_to_cold_dough() -> BrowserTab {
  tab = open_chilled(monday(7, 30), monday(8, 50), [30, 15, 15, 15])
  turn_on_reminders(tab)
  wait_until(monday(17))
  tab
}

test "dough that's due out after work stays due, with one reminder, and after a reload"
    with test_tabs {
  set_time_limit(120s)
  tab = come_home_to_cold_dough()
  for _ in monday(17)..monday(19) {
    expect shown(tab, ".fridge strong")[0] == "Take the dough out of the fridge now."
    wait(1m)
  }

  expect count_reminders(tab, "Out of the fridge") == 1
  tab.reload()
  expect shown(tab, ".fridge strong")[0] == "Take the dough out of the fridge now."
}

test "she isn't questioned for taking the dough out three minutes after it came due"
    with test_tabs {
  set_time_limit(120s)
  tab = come_home_to_cold_dough()
  wait(3m)
  tab.click("Take it out now")
  expect steps(tab, ".done").last() == "5:03 PM Out of the fridge"
  expect steps_to_do(tab)[0] == "8:17 PM Shape"
}

test "a chill keeps its time until it comes, and then stays due" with test_tabs {
  set_time_limit(120s)
  tab = open_folded(saturday(16))
  wait(3h)
  tab.click("Shape now")
  for minute in saturday(21, 15)..=saturday(22, 15) {
    expect steps_to_do(tab) == [
      "10:15 PM Into the fridge",
      "7:00 AM Out of the fridge",
      "7:05 AM Preheat",
      "7:50 AM Bake",
    ]
    if minute == saturday(22, 1) {
      expect shown(tab, ".when") == ["In 14 min, at 10:15 PM today"]
    }

    wait(1m)
  }

  wait(4m)
  expect tab.is_visible("Due now") and steps_to_do(tab)[0] == "10:20 PM Into the fridge"
}
