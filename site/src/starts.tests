import random
import ./advice { advise }
import ./cookbook { country_loaf, usual_recipes }
import ./wanted { Wanted, model_rank }
import ./week { drawn_hours, friday, gone, hours_of, monday, saturday, usual_hours, wednesday }

test "the first clear start on a workday is after work, and someone who's never home has none" {
  expect clear_start(Bake(country_loaf), usual_hours, monday(10, 10), uses_fridge: true)
    == monday(17)
  expect clear_start(Bake(country_loaf), hours_of([gone]), monday(10), uses_fridge: true) is none
}

test "a start that's only clear with a chill at bedtime is found, if the fridge may be used" {
  expect clear_start(Bake(country_loaf), usual_hours, monday(20), uses_fridge: true) == monday(20)
  expect clear_start(Bake(country_loaf), usual_hours, monday(20), uses_fridge: false) is none
  expect clear_start(Bake(country_loaf), usual_hours, friday(20), uses_fridge: false) == saturday(7)
}

test "of two starts that are as near, the later is picked" {
  ready_by = saturday(18, each(45, 60))
  expect pick_start(Bake(country_loaf), usual_hours, wednesday(20), true, ready_by) == saturday(8)
}

test "a start can be picked after the time, if that's within a day and lessens the overrun" {
  expect pick_start(Bake(country_loaf), usual_hours, friday(20), false, friday(21)) == saturday(7)
}

test "no start that she could slide to ranks ahead of the pick" (seed: u64, uses_fridge: Bool) {
  set_time_limit(120s)
  var draw = random.new(seed)
  (hours, bake) = (drawn_hours(edit draw), Bake(usual_recipes[draw.below(3)]))
  now = monday(0, draw.below(7 * 24 * 60))
  wanted = Wanted { ready_by: now + 1 + draw.below(48 * 60), asked_at: now }
  var best: (List<Int>, Int)? = none
  for start in now..=max(wanted.ready_by, now + 24 * 60) {
    if start != now and start % 30 != 0 { continue }

    // Once a plan is clear, a start at which she's unavailable can't rank ahead of it.
    if hours.is_away(start) and best is some((rank, _)) and rank[0] == 0 { continue }
    plan = advise(bake, hours, now, start, uses_fridge, wanted).plan
    rival = (model_rank(plan, bake, hours, wanted.ready_by), -start)
    if rival < (best else (rival.0, 0)) { best = rival }
  }

  expect best?.1 == -pick_start(bake, hours, now, uses_fridge, wanted.ready_by)
}
