import test_tabs { css, role }
import ./baker { open_after_work, shown, steps }
import ./cookbook { usual_recipes }
import ./week { friday, monday, saturday, usual_hours }

test "a slow dough is learned and baked without one step in unavailable hours" {
  recipe = usual_recipes[each(0..3)]
  hours = usual_hours
  var practice = Practice {
    batch: Batch {},
    now: each(monday(17), friday(19), saturday(9), saturday(14)),
  }

  for _ in 0..40 { practice.advance(recipe, hours) }

  bake = practice.batch.bake(recipe)
  plan = advise(bake, hours, practice.now, practice.now, uses_fridge: true).plan
  expect plan.next() is none
  expect plan.entries.filter(entry => hours.clash(entry.at, entry.at + entry.minutes) is not none)
    == []
  jar = current_jar(bake) else panic("each of these recipes has a rise")
  expect (jar.curve.minutes - jar.expected.minutes * 5 / 4).abs() <= 15
}

test "a practice bake runs to the end, and leaves the real one alone" with test_tabs {
  set_time_limit(120s)
  tab = open_after_work()
  before = steps(tab)
  tab.click("Try a practice bake")
  while tab.is_enabled("Do the next thing") {
    tab.click("Do the next thing")
    expect tab.count(css(".step.minor")) == 4
  }

  expect tab.is_visible("All done") and shown(tab, ".verdict")[0].contains("ran slow")
  expect tab.is_visible(role(:img, "A baked loaf"))
  expect tab.stored(:local, "batch") is none
  tab.click("End practice")
  expect steps(tab) == before
  tab.click("Mix now")
  expect tab.stored(:local, "batch") is not none
}
