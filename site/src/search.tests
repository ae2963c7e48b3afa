// Whether the search finds the least overrun. ranking.stet is tried in wanted.tests.
import random
import ./advice { advise }
import ./bake { Bake }
import ./cookbook { country_loaf }
import ./handy { expect_none_better }
import ./recipe { Stage }
import ./week { drawn_hours, monday, usual_hours }

fn try_a_drawn_bake(seed: u64) {
  var draw = random.new(seed), recipe = country_loaf
  hours = drawn_hours(edit draw)
  cold = draw.below(2)
  recipe.put_stage(Stage { ..recipe.stages[0], wait_minutes: 180 + draw.below(480) })
  recipe.put_stage(Stage { ..recipe.stages[1 - cold], can_chill: false })
  var bake = Bake(recipe), now = monday(24 * draw.below(7) + 14, draw.below(8 * 60))
  expect_none_better(bake, hours, now)

  // She follows the advice until the dough is in the fridge, if it ever is.
  while advise(bake, hours, now, now, uses_fridge: true).plan.next() is some(next) {
    now = next.at
    expect bake.record(next.step, now)
    if next.step.chore == :chill { return expect_none_better(bake, hours, now) }
  }
}

test "with one stage to chill, no handy plan beats the advice, whatever the hours" (seed: u64) {
  set_time_limit(120s)
  try_a_drawn_bake(seed)
}

test "no handy plan beats the advice for three drawn bakes that a cruder search gets wrong" {
  try_a_drawn_bake(each(1381, 3, 1_036_090_355_612_916_554))
}

test "with two stages to chill, no handy plan beats the advice on a Monday evening" {
  set_time_limit(120s)
  expect_none_better(Bake(country_loaf), usual_hours, monday(17, 10 * each(0..36)))
}
