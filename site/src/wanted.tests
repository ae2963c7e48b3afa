// Compares the plan for a wanted time with a slow list of plans, ranked as README.md says.
import random
import ./advice { advise }
import ./bake { Bake, Step }
import ./cookbook { country_loaf, usual_recipes }
import ./hours { Absence, Hours }
import ./jar { warm_minutes }
import ./loaves { folded_loaf }
import ./plan { lay_out }
import ./recipe { Recipe, Stage }
import ./timing { Outlook }
import ./warmth { Chill }
import ./week { drawn_hours, friday, hours_of, monday, saturday, sunday, usual_hours }

// She asks at `now`, and any bake that hasn't begun begins then.
fn plan_for(bake: Bake, hours: Hours, now: Int, ready_by: Int, uses_fridge: Bool = true) -> Plan {
  advise(bake, hours, now, now, uses_fridge, Wanted { ready_by, asked_at: now }).plan
}

fn chills(plan: Plan) -> List<Chill> { plan.timings.filter_map(timing => timing.warmth.chill) }

fn past_ready(plan: Plan, bake: Bake, stage: Int) -> Int {
  timing = plan.timings[stage]
  if timing.warmth.chill is none { return 0 }
  max(timing.warmth.by(timing.end) - warm_minutes(bake)[stage], 0)
}

pub fn model_rank(plan: Plan, bake: Bake, hours: Hours, ready_by: Int) -> List<Int> {
  proposed = plan.entries.count(entry => entry.step.chore == :chill and not entry.is_done)
  var off = (plan.finish() - (ready_by - 60)).abs() + 180 * proposed
  for index, stage in bake.recipe.stages {
    off += 3 * past_ready(plan, bake, index)
    last_fold = plan.timings[index].folds.last() else continue
    on_time = plan.timings[index].begin + stage.work_minutes + stage.folds * stage.fold_gap
    off += 2 * max(on_time - last_fold, 0)
  }

  [plan.overrun(hours), max(plan.finish() - ready_by, 0), plan.warnings().size, off, proposed]
}

fn free_times(hours: Hours, from: Int, to: Int, spacing: Int) -> List<Int> {
  List
    .filled_by(max(to - from + 1, 0), minute => from + minute)
    .filter(at => at % spacing == 0 and hours.fits(at, 5))
}

// Each way to spend a stage, with trips at multiples of `spacing`, or of half an hour to come out.
fn stays(outlook: Outlook, hours: Hours, index: Int, earliest: Int, spacing: Int) -> List<Chill?> {
  (bake, now, out_spacing) = (outlook.bake, outlook.now, max(spacing, 30))
  longest = bake.recipe.stages[index].max_fridge_hours * 60
  if bake.logs.get(index) is some(log) and log.chilled is some(from) {
    if log.taken_out is not none { return [none] }
    return free_times(hours, max(from + 5, now), from + longest, out_spacing)
      .map(to => some(Chill { from, to }))
  }

  var found: List<Chill?> = [none]
  if not bake.recipe.stages[index].can_chill or index < bake.logs.size - 1 { return found }
  counter = outlook.time_stage(index, earliest, none)
  soonest = max(counter.folded(), now)
  for from in [soonest] + free_times(hours, soonest, counter.end, spacing) {
    for to in free_times(hours, from + 60, from + longest, out_spacing) {
      cold = outlook.time_stage(index, earliest, Chill { from, to })
      if cold.warmth.by(cold.end) <= outlook.needs[index] + 45 { found.push(Chill { from, to }) }
    }
  }

  found
}

fn every_plan(
  outlook: Outlook,
  hours: Hours,
  spacing: Int,
  wishes: List<Chill?> = [],
) -> List<Plan> {
  plan = lay_out(outlook, hours, outlook.now, wishes)
  timing = plan.timings.get(wishes.size) else return [plan]
  stays(outlook, hours, wishes.size, timing.begin, spacing)
    .flat_map(stay => every_plan(outlook, hours, spacing, wishes + [stay]))
}

fn expect_none_better(
  bake: Bake,
  hours: Hours,
  now: Int,
  ready_by: Int,
  spacing: Int,
  uses_fridge: Bool = true,
) {
  shown = plan_for(bake, hours, now, ready_by, uses_fridge)
  rank = model_rank(shown, bake, hours, ready_by)
  usual = advise(bake, hours, now, now, uses_fridge).plan
  expect rank <= model_rank(usual, bake, hours, ready_by)
  expect uses_fridge or rank[4] == 0

  stage = max(bake.logs.size - 1, 0)
  allowed = max(past_ready(usual, bake, stage), 45)
  expect past_ready(shown, bake, stage) <= allowed
  for plan in every_plan(Outlook { bake, needs: warm_minutes(bake), now }, hours, spacing) {
    if rank[0] == 0 and not plan.warnings().is_empty() { continue }
    rival = model_rank(plan, bake, hours, ready_by)
    if past_ready(plan, bake, stage) <= allowed and (uses_fridge or rival[4] == 0) {
      expect rank <= rival
    }
  }
}

test "with one stage to chill, no plan at round times ranks ahead, at any step" (
  seed: u64,
  uses_fridge: Bool,
) {
  set_time_limit(120s)
  var draw = random.new(seed), recipe = country_loaf
  hours = drawn_hours(edit draw)
  recipe.put_stage(Stage { ..recipe.stages[0], wait_minutes: 180 + draw.below(200) })
  recipe.put_stage(Stage { ..recipe.stages[draw.below(2)], can_chill: false })
  var bake = Bake(recipe), now = monday(24 * draw.below(7) + 7, draw.below(15 * 60))
  ready_by = now + 6 * 60 + draw.below(30 * 60)
  while plan_for(bake, hours, now, ready_by).next() is some(next) {
    if next.step.chore is not :fold(_) {
      expect_none_better(bake, hours, now, ready_by, spacing: 15, uses_fridge)
    }

    now = next.at
    expect bake.record(next.step, now)
  }
}

test "with two stages to chill, no plan on the hour ranks ahead" (seed: u64) {
  set_time_limit(120s)
  var draw = random.new(seed)
  bake = Bake(usual_recipes[draw.below(3)])
  now = monday(24 * draw.below(7) + 17, draw.below(4 * 60))
  expect_none_better(bake, usual_hours, now, now + 12 * 60 + draw.below(40 * 60), spacing: 60)
}

test "a loaf is held overnight for lunch, though nothing would land badly without that" {
  plan = plan_for(folded_loaf(saturday(8)), usual_hours, saturday(10, 30), sunday(13))
  expect chills(plan) == [Chill { from: saturday(13, 30), to: sunday(9, 30) }]
  expect plan.finish() == sunday(12, 5)
}

test "dough that's in is held until it's 44 minutes past ready, and no longer if it's past that" {
  (mixed, now) = (saturday(14, 30), saturday(20))
  for (chilled, out, minutes) in [
    (saturday(18, 30), sunday(10), 44), (saturday(19, 15), sunday(7), 70),
  ] {
    bake = folded_loaf(mixed, chilled)
    plan = plan_for(bake, usual_hours, now, sunday(21), uses_fridge: false)
    expect plan.next()?.at == out and past_ready(plan, bake, 0) == minutes
  }
}

test "the edge of an absence is tried before the bread is late, and not just to come nearer" {
  var hours = usual_hours
  hours.absences[0].to = 6 * 60 + 40
  bake = folded_loaf(friday(20, 30), chilled: friday(22, 55))

  // Out at 7:00, the bread is ready at 1:55 PM.
  expect plan_for(bake, hours, friday(22, 55), saturday(13, 55)).next()?.at == saturday(7)
  expect plan_for(bake, hours, friday(22, 55), saturday(13, 54)).next()?.at == saturday(6, 40)
}

fn next_at(bake: Bake, now: Int, wanted: Wanted) -> Int? {
  advise(bake, usual_hours, now, now, uses_fridge: true, wanted).plan.next()?.at
}

test "dough that's to come out at 9:30 isn't due before then, and stays due all morning" {
  bake = folded_loaf(friday(20, 30), chilled: friday(22, 55))
  wanted = Wanted { ready_by: saturday(17), asked_at: friday(22, 55) }
  for now in friday(22, 55)..saturday(12) {
    expect next_at(bake, now, wanted) == max(now, saturday(9, 30))
  }
}

test "getting up at 6:40 brings the dough out at once with no wanted time, and not with one" {
  var hours = usual_hours
  hours.absences[0].to = 6 * 60 + 40
  (bake, now) = (folded_loaf(friday(20, 30), chilled: friday(22, 55)), saturday(6, 40))
  wanted = Wanted { ready_by: saturday(14), asked_at: friday(22, 55) }
  expect advise(bake, hours, now, now, uses_fridge: true).plan.next()?.at == now
  expect advise(bake, hours, now, now, uses_fridge: true, wanted).plan.next()?.at == saturday(7)
}

test "a step that she missed in the evening isn't due in the morning before its new time" {
  bake = folded_loaf(saturday(12), chilled: saturday(15, 40))
  wanted = Wanted { ready_by: sunday(16), asked_at: saturday(15, 40) }
  expect next_at(bake, saturday(21), wanted) == saturday(21, 30)
  expect next_at(bake, each(sunday(3), sunday(7), sunday(7, 20)), wanted) == sunday(7, 30)
}

// She waits for each step, and is then up to half an hour late for it.
fn follow_a_drawn_bake(seed: u64, uses_fridge: Bool) {
  var draw = random.new(seed), bake = Bake(usual_recipes[draw.below(3)])
  hours = drawn_hours(edit draw)
  var now = monday(24 * draw.below(7) + 7, draw.below(15 * 60))
  wanted = Wanted { ready_by: now + 6 * 60 + draw.below(40 * 60), asked_at: now }
  expect bake.record(bake.open_steps()[0], now)
  var plan = advise(bake, hours, now, now, uses_fridge, wanted).plan

  // The steps that she was late for, and that were then put off or dropped, since her last one.
  var missed = List<Step>()
  while plan.next() is some(next) {
    gap = next.at - now
    now += if gap > 60 { gap / 2 } else { 1 + draw.below(12) }
    later = advise(bake, hours, now, now, uses_fridge, wanted).plan
    usual = advise(bake, hours, now, now, uses_fridge).plan
    expect later.overrun(hours) <= usual.overrun(hours)

    // With no warning and no over-ripe dough, nothing calls for a change.
    is_fine = plan.warnings().is_empty() and past_ready(plan, bake, bake.logs.size - 1) <= 45
    if is_fine and now < next.at {
      // A step that she missed may come due again, if it once more costs no overrun.
      is_back = later.next() is some(due) and due.at == now and missed.has(due.step)
      expect later.next() == next or (is_back and later.overrun(hours) == 0)
    } else if later.next()?.step != next.step or later.next()?.at != max(next.at, now) {
      if next.at < now { missed.push(next.step) }
      expect_a_reason_to_move(next.step, later, bake, hours, now, wanted, uses_fridge)
    }

    plan = later
    if later.next() is some(due) and due.at <= now and draw.below(3) == 0 {
      expect bake.record(due.step, now)
      missed.clear()
      plan = advise(bake, hours, now, now, uses_fridge, wanted).plan
    }
  }
}

// No plan on the hour keeps `step` due, with no more overrun and the bread as much in time.
fn expect_a_reason_to_move(
  step: Step,
  shown: Plan,
  bake: Bake,
  hours: Hours,
  now: Int,
  wanted: Wanted,
  uses_fridge: Bool,
) {
  if hours.is_away(now) or shown.has_step_due(now) { return }
  outlook = Outlook { bake, needs: warm_minutes(bake), now }
  stage = bake.logs.size - 1
  var wishes = List<Chill?>.filled(stage, none)
  if step.chore == :take_out {
    if not hours.fits(now, 5) { return }
    wishes.push(Chill { from: now, to: now })
  }

  for plan in every_plan(outlook, hours, 60, wishes) {
    if plan.next()?.step != step or not plan.has_step_due(now) { continue }
    rival = model_rank(plan, bake, hours, wanted.ready_by)
    rank = model_rank(shown, bake, hours, wanted.ready_by)
    if uses_fridge or rival[4] == 0 { expect (rank[0], rank[1] > 0) < (rival[0], rival[1] > 0) }
  }
}

test "as the clock goes on, the next step keeps its time, and then stays due" (
  seed: u64,
  uses_fridge: Bool,
) {
  set_time_limit(120s)
  follow_a_drawn_bake(seed, uses_fridge)
}

test "the next step keeps its time in a drawn bake whose dough is over-ripe by morning" {
  follow_a_drawn_bake(22, true)
}

test "in a drawn bake, a chill that was missed and dropped comes due again, and nothing else moves" {
  follow_a_drawn_bake(373, true)
}

test "over-ripe dough is due as soon as she's up, as it is with no time, and stays due" {
  var hours = usual_hours
  hours.absences[0].to = 6 * 60 + 40
  bake = folded_loaf(saturday(14, 30), chilled: saturday(19, 15))
  wanted = Wanted { ready_by: sunday(21), asked_at: saturday(20) }
  for now in sunday(6, 40)..sunday(8) {
    expect advise(bake, hours, now, now, uses_fridge: false, wanted).plan.next()?.at == now
  }
}

test "if she's only free at odd times, the ranking chooses among those" {
  days: List<hours.Weekday> = [0, 1, 2, 3, 4, 5, 6]
  out = hours_of([
    Absence { label: "Morning", from: 7 * 60 + 7, to: 12 * 60 + 2, days },
    Absence { label: "Evening", from: 12 * 60 + 7, to: 7 * 60 + 2, days },
  ])

  var bake = Bake(Recipe {
    id: 1,
    name: "Any",
    stages: [Stage { id: 1, name: "Mix", wait_minutes: 200, can_chill: true }],
  })

  expect bake.record(Step { stage: 0, chore: :begin }, monday(1))
  expect bake.record(Step { stage: 0, chore: :chill }, monday(2))
  expect plan_for(bake, out, monday(2), monday(15)).next()?.at == monday(12, 2)
  expect plan_for(bake, out, monday(2), monday(12)).next()?.at == monday(7, 2)
}
