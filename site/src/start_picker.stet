// Before a bake begins, the baker can try out the times at which it might.
import ./starts { clear_start, start_times, starts_around }
import ./state
import ./words { time_and_day }

fn start_at(at: Int) { state.change_batch(it => it.choose_start(at)) }

fn hint() -> Str {
  if not state.batch.uses_fridge { return "Try turning on “Propose chilling when it helps”." }
  if state.bake.recipe.stages.all(stage => stage.can_chill) { return "Try again another day." }
  "Try allowing the fridge in more stages."
}

pub view StartPicker() {
  var has_no_clear_start = false
  live times = if state.batch.pick is some(pick) {
    starts_around(pick.best, state.now)
  } else {
    start_times(state.now)
  }

  live position: Int = @times.count(at => at < state.start)
  live start_words = if state.start == state.now {
    "now"
  } else {
    "at {time_and_day(state.start, state.now, state.hours.zone)}"
  }

  fn find_clear_start() {
    found = clear_start(state.bake, state.hours, state.now, state.batch.uses_fridge)
    if found is some(at) { start_at(at) } else { @has_no_clear_start = true }
  }

  task forget_search {
    restart on state.bake, state.hours, state.batch.uses_fridge

    @has_no_clear_start = false
  }

  <div class="start-picker">
    <small class="muted">"Slide to try another start"</small>
    // The slider is above the times, so that it stays under the finger when they wrap.
    <input
      type="range"
      aria-label="Start time"
      aria-valuetext={@start_words}
      min="0"
      max={@times.size - 1}
      value={@position}
      on.input={start_at(@times.get(value) else return)}
    />
    <p>
      "Start " <strong>{@start_words}</strong> ", and the bread is ready at "
      <strong>{time_and_day(state.plan.finish(), state.now, state.hours.zone)}</strong> "."
    </p>
    if state.batch.wanted is not none {
      <PickAgain/>
    } else if not state.plan.warnings().is_empty() {
      if @has_no_clear_start {
        <p role="status">"No start in the next day is clear. {hint()}"</p>
      } else {
        <button class="small" on.click={find_clear_start()}>
          "Find a start that fits my hours"
        </button>
      }
    }
  </div>
}

view PickAgain() {
  var has_asked = false

  fn ask() {
    @has_asked = true
    state.change_batch(it => it.pick_again())
  }

  has_trouble = not state.plan.warnings().is_empty() or state.timeliness is some(:late(_))

  if has_trouble {
    <button class="small" on.click={ask()}>"Find a start that fits my hours"</button>
  }
  if state.is_picking {
    <small role="status">"Picking a start…"</small>
  } else if has_trouble and @has_asked and state.batch.pick?.best == state.start {
    <small role="status">"No better start was found for your time."</small>
  }
}
