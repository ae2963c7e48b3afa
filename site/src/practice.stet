// A pretend bake with a clock of its own, so that a day's baking can be tried in a minute.
import ./advice { advise }
import ./bake { Millimeters, Reading }
import ./hours { Hours }
import ./jar { Jar, current_jar }
import ./kitchen { Batch }
import ./recipe { Recipe }
import ./rise { Curve }

pub data Practice { batch: Batch, now: Int }

// Skips to the next thing that the page would ask for, and does it.
pub fn Practice.advance(edit self, recipe: Recipe, hours: Hours) {
  bake = @batch.bake(recipe)
  start = @batch.start(recipe, hours, @now)
  plan = advise(bake, hours, @now, start, @batch.uses_fridge, @batch.wanted).plan
  next_time = plan.next()?.at else max(plan.finish(), @now)
  if bake.is_rising()
      and current_jar(bake) is some(jar)
      and plan.next_reading(jar, hours, @now) is some(at)
      and at <= next_time {
    @now = at
    @batch.measure(Reading {
      at,
      height: pretend_height(jar, plan.timings[jar.stage].warmth.by(at)),
    })
  } else {
    @now = next_time
    if plan.next() is some(next) { @batch.record(recipe, next.step, next_time) }
  }
}

// The pretend kitchen is cool, so its dough takes a quarter longer than the recipe says.
fn pretend_height(jar: Jar, warm_minutes: Int) -> Millimeters {
  dough = Curve { ..jar.expected, minutes: jar.expected.minutes * 5 / 4 }
  height = F64(jar.marks?.start else 40) * (1.0 + dough.percent_at(warm_minutes) / 100.0)
  height.round().to_int_clamped(5, 500)
}
