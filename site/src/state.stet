// What the page knows, and all that it works out from that.
import storage
import ./advice { advise, next_reading }
import ./clock
import ./hours { Hours }
import ./jar { current_jar }
import ./kitchen { Batch, Kitchen }
import ./practice { Practice }
import ./zone { day_of }

live saved_kitchen = storage.slot("kitchen", Kitchen {})
live saved_batch = storage.slot("batch", Batch {})

// A practice bake stands in for the saved batch and the real clock.
pub var practice: Practice? = none

pub live kitchen = @saved_kitchen.value
pub live batch = @practice?.batch else @saved_batch.value
pub live now = @practice?.now else clock.now
pub live has_lost_data = @saved_kitchen.is_unreadable or @saved_batch.is_unreadable

live utc_day = day_of(@now)
live zone = clock.zone_around(@utc_day)

pub live hours = Hours { absences: @kitchen.absences, zone: @zone }
pub live bake = @batch.bake(@kitchen.recipe())
pub live start = @batch.start(@kitchen.recipe(), @hours, @now)
pub live advice = advise(@bake, @hours, @now, @start, @batch.uses_fridge)
pub live plan = @advice.plan
pub live is_finished = @plan.next() is none and @plan.finish() <= @now
pub live jar = current_jar(@bake)

pub live reading_due = if @bake.is_rising() and @jar is some(jar) {
  next_reading(jar, @plan, @hours, @now)
} else {
  none
}

pub fn change_kitchen(make_change: pure fn(edit Kitchen)) { @saved_kitchen.change(make_change) }

pub fn change_batch(make_change: pure fn(edit Batch)) {
  if edit @practice is some(practice) {
    make_change(edit practice.batch)
  } else {
    @saved_batch.change(make_change)
  }
}

pub fn begin_practice() { @practice = Practice { batch: @batch, now: @start } }

pub fn advance_practice() {
  (recipe, away) = (@kitchen.recipe(), @hours)
  if edit @practice is some(practice) { practice.advance(recipe, away) }
}

pub fn end_practice() { @practice = none }
