// The controls that record a step, take one back, or end the bake.
import icons { Icon }
import widgets/dialog
import ./bake { Bake, Step }
import ./clock
import ./kitchen { Batch }
import ./plan { Entry }
import ./state
import ./timing { hands_on_minutes }
import ./words { button_label, time_and_day, time_left, title }
import ./zone { minutes_per_day }

// A step that's pressed earlier than this may be a slip, such as a double click.
const early_minutes = 4

fn record(seen: Bake, step: Step, at: Int) {
  state.change_bake_as_seen(seen, it => it.record(seen.recipe, step, at))
}

// Why the baker might not mean to do a step now.
fn doubt_about(step: Step) -> Text? {
  if not state.bake.has_begun() { return none }
  planned = state.plan.entries.first_where(entry => entry.step == step)
    else return "The plan doesn't call for it."

  if planned.at - state.now <= early_minutes { return none }
  "It isn't due for another {time_left(planned.at - state.now)}."
}

// The device's clock may have been put back since the last step.
fn time_to_record(bake: Bake) -> Int { max(state.now, bake.last_time() else state.now) }

fn with_any_warning(doubt: Str, step: Step) -> Text {
  at = time_to_record(state.bake)
  minutes = hands_on_minutes(state.bake.recipe.stages[step.stage], step.chore)
  absence = state.hours.clash(at, at + minutes) else return doubt
  "{doubt} It would run into {absence}."
}

action record_now(step: Step) {
  skip if running

  clock.catch_up()
  seen = state.bake
  if doubt_about(step) is some(doubt) {
    question = "{button_label(seen.recipe, step)}?"
    detail = with_any_warning(doubt, step)
    if not await dialog.confirm(question, detail: detail, accept: "Go ahead") { return }

    // The device may have slept while the question was open.
    clock.catch_up()
  }

  record(seen, step, time_to_record(seen))
}

action undo(step: Step) {
  skip if running

  seen = state.bake
  readings = seen.logs.get(step.stage)?.readings.size else 0
  if step.chore == :begin and readings > 0 {
    detail = "That also deletes {readings.with_noun("jar reading", "jar readings")}."
    if not await dialog.confirm("Undo this step?", detail: detail, accept: "Undo it") { return }
  }

  state.change_bake_as_seen(seen, it => it.undo(step))
}

pub fn clear_batch(seen: Bake) { state.change_bake_as_seen(seen, it => it = Batch {}) }

action abandon() {
  skip if running

  seen = state.bake
  detail = "Its times and readings will be deleted."
  if await dialog.confirm(
    "Abandon this bake?",
    detail: detail,
    accept: "Abandon",
    is_destructive: true,
  ) {
    clear_batch(seen)
  }
}

pub view StepButtons(next: Entry) {
  var backdated: Step? = none

  fn backdate() {
    clock.catch_up()
    @backdated = next.step
  }

  <div class="row step-buttons" tabindex="-1">
    for step in state.bake.open_steps().sorted_by(step => step != next.step) key step {
      <button
        class.primary={step == next.step and next.at <= state.now}
        on.click={record_now(step)}
      >
        {button_label(state.bake.recipe, step)}
      </button>
    }
    <button class="ghost" on.click={backdate()}>"I did it earlier…"</button>
  </div>
  if @backdated is some(step) { <Backdate proposed={step} on.close={@backdated = none}/> }
}

// The plan may have changed while she was away, so she can pick any step that's open.
view Backdate(proposed: Step, on.close) {
  var seen = state.bake
  var step = proposed
  var when: Moment? = clock.moment(state.now)
  var problem = ""

  fn submit() {
    at = clock.minute_of(@when else return)
    clock.catch_up()
    if at > state.now {
      @problem = "That time hasn't come yet."
    } else if @seen.last_time() is some(last) and at < last {
      @problem = "The step before it was at {time_and_day(last, state.now, state.hours.zone)}."
    } else if at < state.now - 7 * minutes_per_day {
      @problem = "That's more than a week ago."
    } else {
      record(@seen, @step, at)
      on.close()
    }
  }

  <dialog.Dialog aria-label="Record an earlier step" on.close={on.close()}>
    <form on.submit={submit()}>
      <h2>"What did you do?"</h2>
      for open in @seen.open_steps() key open {
        <label>
          <input type="radio" name="step" checked={open == @step} on.change={@step = open}/>
          {title(@seen.recipe, open)}
        </label>
      }
      <label>"Started at" <input type="datetime-local" required value={edit @when}/></label>
      if not @problem.is_empty() { <p role="alert" class="danger">{@problem}</p> }
      <footer>
        <button type="button" on.click={on.close()}>"Cancel"</button>
        <button class="primary">"Record it"</button>
      </footer>
    </form>
  </dialog.Dialog>
}

pub view Corrections() {
  last = state.bake.last_step() else return

  <div class="row corrections" tabindex="-1">
    // Each step has a button of its own, so the second half of a double click is dropped.
    <button class="ghost small" key={last} on.click={undo(last)}>
      <Icon name={icons.undo_2}/>"Undo “{title(state.bake.recipe, last)}”"
    </button>
    if not state.is_finished {
      <button class="ghost small end" on.click={abandon()}>"Abandon this bake"</button>
    }
  </div>
}
