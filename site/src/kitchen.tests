import random
import ./loaves { chilled_loaf }
import ./recipe { FridgeHours }
import ./week { hours_of, monday }

fn next_time(batch: Batch, hours: Hours, now: Int) -> Int {
  advice = advise(batch.bake(usual_recipes[0]), hours, now, now, batch.uses_fridge, batch.wanted)
  advice.plan.next()?.at else panic("the dough has yet to come out")
}

test "another hour always goes to her next free time an hour on, and going back undoes them all" (
  absence: Absence,
  limit: FridgeHours,
  uses_fridge: Bool,
  is_wanted: Bool,
  seed: u64,
) {
  set_time_limit(120s)
  var draw = random.new(seed)
  hours = hours_of(usual_absences + [absence])
  chilled = monday(0, draw.below(7 * 24 * 60))
  wanted = if is_wanted { Wanted.ask(chilled + 1 + draw.below(48 * 60), chilled) } else { none }
  untouched = Batch { begun: chilled_loaf(draw.below(2), chilled, limit), uses_fridge, wanted }
  var batch = copy untouched, now = chilled
  for _ in 0..5 {
    now += draw.below(limit * 25)
    shown = next_time(batch, hours, now)
    later = List
      .filled_by(limit * 60 + 1, minute => chilled + minute)
      .filter(at => at > shown and hours.fits(at, 5))
    batch.leave_another_hour(hours, now)
    expect next_time(batch, hours, now)
      == (later.first_where(at => at >= shown + 60) else (later.last() else shown))
  }

  batch.go_back_to_plan()
  expect batch == untouched
}
