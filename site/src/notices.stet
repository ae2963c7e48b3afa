// Whether the bread is in time, warnings of steps that land badly, and what the fridge is doing.
import icons { Icon }
import locale
import ./lie_in { LieIn }
import ./plan { Entry }
import ./state
import ./stay { Stay, current_stay, overripening }
import ./words { span, time_and_day, title }

fn when(at: Int) -> Text { time_and_day(at, state.now, state.hours.zone) }

pub view ReadyLine() {
  timeliness = state.timeliness else return
  is_late = timeliness is :late(_)
  ending = match timeliness {
    :early(minutes) => "{span(minutes)} before"
    :exact => "just when"
    :late(minutes) => "{span(minutes)} after"
  }

  <section class="notice ready" class.late={is_late} aria-label="When it's ready">
    <Icon name={if is_late { icons.triangle_alert } else { icons.clock }}/>
    <div>
      <strong role="status">"Ready at {when(state.plan.finish())}, {ending} you want it."</strong>
    </div>
  </section>
}

pub view Warnings() {
  warnings = state.plan.warnings()

  if warnings.is_empty() { return }
  <section class="notice warnings" aria-label="Warnings">
    <Icon name={icons.triangle_alert}/>
    <div>
      <strong role="alert">
        "{warnings.size.with_noun("step lands", "steps land")} when you're unavailable"
      </strong>
      <ul>
        for entry in warnings key entry.step {
          <li>
            "{title(state.bake.recipe, entry.step)} at {when(entry.at)} runs into {entry.warning else ""}."
          </li>
        }
      </ul>
    </div>
  </section>
}

// What to do about each stay in the fridge that isn't over.
fn fridge_directions() -> List<Text> {
  var directions = List<Text>()
  for entry in state.plan.entries {
    if entry.is_done or entry.step.chore != :take_out { continue }
    stage = state.bake.recipe.stages[entry.step.stage]
    chill = state.plan.timings[entry.step.stage].warmth.chill else continue
    if current_stay(state.bake) is some(stay) and stay.stage == entry.step.stage {
      directions.push(direction_while_cold(stay, chill.to))
    } else if chill.from <= state.now {
      directions.push("Chill the dough now, until {when(chill.to)}.")
    } else {
      opening = if directions.is_empty() { "Chill" } else { "After {stage.name}, chill" }
      directions.push("{opening} the dough from {when(chill.from)} until {when(chill.to)}.")
    }
  }

  directions
}

fn direction_while_cold(stay: Stay, out: Int) -> Text {
  if state.now < out { return "Leave the dough in the fridge until {when(out)}." }

  take_out = "Take the dough out of the fridge now."
  if state.now <= stay.limit { return take_out }
  "{take_out} It has been in longer than the recipe's {stay.most_hours} hours."
}

fn overripe_note() -> Text? {
  minutes = try overripening(state.bake, state.plan)
  next = state.bake.recipe.stages[state.bake.logs.size]
  "By the forecast, it will be {span(minutes)} past ready at {next.name}."
}

fn reason(avoided: [Entry]) -> Text? {
  first = try avoided.first()
  names = locale.list(avoided.map(entry => title(state.bake.recipe, entry.step)))
  "Otherwise {names} would land when you're unavailable, from {when(first.at)}."
}

pub view FridgeAdvice() {
  directions = fridge_directions()
  uses_fridge = state.batch.uses_fridge
  saved = state.advice.overrun_saved

  if directions.is_empty() and uses_fridge { return }
  <section class="notice fridge" aria-label="The fridge">
    <Icon name={icons.snowflake}/>
    <div>
      if directions.is_empty() { <strong>"The dough stays on the counter."</strong> }
      for index, direction in directions key index {
        <strong>{direction}</strong>
        // A stay that has begun is always the first.
        if index == 0 and current_stay(state.bake) is some(stay) {
          <LieIn stay={stay}/>
          if overripe_note() is some(note) { <p>{note}</p> }
        }
      }
      if reason(state.advice.avoided) is some(why) { <p>{why}</p> }
      // A chill may be worth it though it clears no step, or brings a new warning.
      if saved > 0 and not state.plan.warnings().is_empty() {
        <p>"Chilling cuts the overrun into your unavailable hours by {span(saved)} in all."</p>
      }
      if saved <= 0 and state.plan.has_chill_to_do() {
        <p>"Otherwise the bread would be ready at {when(state.advice.ready_otherwise)}."</p>
      }
      <label>
        <input
          type="checkbox"
          role="switch"
          checked={uses_fridge}
          on.change={state.change_batch(it => it.uses_fridge = checked)}
        />
        "Propose chilling when it helps"
      </label>
    </div>
  </section>
}
