// What the page knows, and all that it works out from that.
import storage
import worker
import widgets/toasts
import ./advice { advise }
import ./bake { Bake }
import ./clock
import ./hours { Hours }
import ./jar { current_jar }
import ./kitchen { Batch, Kitchen }
import ./practice { Practice }
import ./starts { pick_start }
import ./zone { day_of }

live saved_kitchen = storage.slot("kitchen", Kitchen {})
live saved_batch = storage.slot("batch", Batch {})

// A practice bake stands in for the saved batch and the real clock.
pub var practice: Practice? = none

pub live kitchen = @saved_kitchen.value
pub live batch = @practice?.batch else @saved_batch.value
pub live now = @practice?.now else clock.now
pub live has_lost_data = @saved_kitchen.is_unreadable or @saved_batch.is_unreadable

live utc_day = day_of(@now)
live zone = clock.zone_around(@utc_day)

pub live hours = Hours { absences: @kitchen.absences, zone: @zone }
pub live bake = @batch.bake(@kitchen.recipe())
pub live start = @batch.start(@kitchen.recipe(), @hours, @now)
pub live advice = advise(@bake, @hours, @now, @start, @batch.uses_fridge, @batch.wanted)
pub live plan = @advice.plan
pub live timeliness = @batch.wanted.map(wanted => wanted.timeliness(@plan))
pub live is_finished = @plan.next() is none and @plan.finish() <= @now
pub live jar = current_jar(@bake)

pub live reading_due = if @bake.is_rising() and @jar is some(jar) {
  @plan.next_reading(jar, @hours, @now)
} else {
  none
}

live terms = @batch.terms_to_pick_for(@kitchen)
live is_practicing = @practice is not none
pub live is_picking = @terms is not none

// Trying a week of starts can take a while, so it's done off the page's thread if it can be.
task keep_start_picked {
  restart on @terms, @is_practicing

  asked = @terms else return
  clock.catch_up()
  (unbegun, away, at, choices) = (@bake, @hours, @now, @kitchen)
  best = await worker.run(() => pick_start(unbegun, away, at, asked.uses_fridge, asked.ready_by))
    else pick_start(unbegun, away, at, asked.uses_fridge, asked.ready_by)

  change_batch(it => it.take_pick(choices, asked, best))
}

pub fn change_kitchen(make_change: pure fn(edit Kitchen)) { @saved_kitchen.change(make_change) }

pub fn change_batch<R: Owned>(make_change: pure fn(edit Batch) -> R) -> R {
  if edit @practice is some(practice) {
    make_change(edit practice.batch)
  } else {
    @saved_batch.change(make_change)
  }
}

// A dialog can stay open while another tab goes on, so its answer goes through one of these two.
// Here, `try_change` returns false if what she was asked about is no longer there.
pub fn change_kitchen_as_seen(try_change: pure fn(edit Kitchen) -> Bool) -> ignorable Bool {
  tell_if_refused(@saved_kitchen.change(try_change))
}

pub fn change_bake_as_seen(seen: Bake, make_change: pure fn(edit Batch)) -> ignorable Bool {
  recipe = @kitchen.recipe()
  tell_if_refused(change_batch(it => {
    if it.bake(recipe) != seen { return false }
    make_change(edit it)
    true
  }))
}

fn tell_if_refused(is_done: Bool) -> Bool {
  if not is_done {
    toasts.show("That has changed in another tab, so nothing was done.")
  }

  is_done
}

pub fn begin_practice() { @practice = Practice { batch: @batch, now: @start } }

pub fn advance_practice() {
  (recipe, away) = (@kitchen.recipe(), @hours)
  if edit @practice is some(practice) { practice.advance(recipe, away) }
}

pub fn end_practice() { @practice = none }
