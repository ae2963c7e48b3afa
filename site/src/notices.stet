// Whether the bread is in time, warnings of steps that land badly, and what the fridge is doing.
import icons { Icon }
import locale
import ./advice { overripening }
import ./clock
import ./lie_in { later_time_out, minutes_per_press }
import ./plan { Entry }
import ./state
import ./warmth { Chill }
import ./words { span, time_and_day, title }

fn when(at: Int) -> Text { time_and_day(at, state.now, state.hours.zone) }

pub view ReadyLine() {
  timeliness = state.timeliness else return
  is_late = timeliness is :late(_)
  ending = match timeliness {
    :early(minutes) => "{span(minutes)} before"
    :exact => "just when"
    :late(minutes) => "{span(minutes)} after"
  }

  <section class="notice ready" class.late={is_late} aria-label="When it's ready">
    <Icon name={if is_late { icons.triangle_alert } else { icons.clock }}/>
    <div>
      <strong role="status">"Ready at {when(state.plan.finish())}, {ending} you want it."</strong>
    </div>
  </section>
}

pub view Warnings() {
  warnings = state.plan.warnings()

  if warnings.is_empty() { return }
  <section class="notice warnings" aria-label="Warnings">
    <Icon name={icons.triangle_alert}/>
    <div>
      <strong role="alert">
        "{warnings.size.with_noun("step lands", "steps land")} when you're unavailable"
      </strong>
      <ul>
        for entry in warnings key entry.step {
          <li>
            "{title(state.bake.recipe, entry.step)} at {when(entry.at)} runs into {entry.warning else ""}."
          </li>
        }
      </ul>
    </div>
  </section>
}

// What to do about each stay in the fridge that isn't over.
fn fridge_directions() -> List<Text> {
  var directions = List<Text>()
  for entry in state.plan.entries {
    if entry.is_done or entry.step.chore != :take_out { continue }
    stage = state.bake.recipe.stages[entry.step.stage]
    chill = state.plan.timings[entry.step.stage].warmth.chill else continue
    if state.bake.logs.get(entry.step.stage)?.chilled is not none {
      directions.push(direction_while_cold(chill, stage.max_fridge_hours))
    } else if chill.from <= state.now {
      directions.push("Chill the dough now, until {when(chill.to)}.")
    } else {
      opening = if directions.is_empty() { "Chill" } else { "After {stage.name}, chill" }
      directions.push("{opening} the dough from {when(chill.from)} until {when(chill.to)}.")
    }
  }

  directions
}

fn direction_while_cold(stay: Chill, most_hours: Int) -> Text {
  if state.now < stay.to {
    return "Leave the dough in the fridge until {when(stay.to)}."
  }

  take_out = "Take the dough out of the fridge now."
  if state.now <= stay.from + most_hours * 60 { return take_out }
  "{take_out} It has been in longer than the recipe's {most_hours} hours."
}

fn overripe_note() -> Text? {
  minutes = try overripening(state.bake, state.plan)
  next = state.bake.recipe.stages[state.bake.logs.size]
  "By the forecast, it will be {span(minutes)} past ready at {next.name}."
}

fn leave_another_hour() {
  clock.catch_up()
  (away, at) = (state.hours, state.now)
  state.change_bake_as_seen(state.bake, it => it.leave_another_hour(away, at))
}

// Says so if a press wouldn't move the time that's `shown` by just an hour.
fn lie_in_note(shown: Int, later: Int?) -> Text? {
  most_hours = state.bake.recipe.stages[state.bake.logs.size - 1].max_fridge_hours
  within_limit = "within the recipe's {most_hours} hours"
  at = later else return "You have no later free time {within_limit}."
  if at == shown + minutes_per_press { return none }
  if at > shown + minutes_per_press {
    return "You're unavailable an hour later, so it would wait until {when(at)}."
  }

  "It can only wait until {when(at)}, your last free time {within_limit}."
}

view LieIn() {
  shown = state.plan.next()?.at else return
  later = later_time_out(state.bake, state.hours, shown)

  <div class="row lie-in" tabindex="-1">
    <button class="small" disabled={later is none} on.click={leave_another_hour()}>
      "Leave it another hour"
    </button>
    if state.bake.left_until is not none {
      <button
        class="small"
        on.click={state.change_bake_as_seen(state.bake, it => it.go_back_to_plan())}
      >
        "Back to the plan's time"
      </button>
    }
  </div>
  if lie_in_note(shown, later) is some(note) { <small>{note}</small> }
}

fn reason(avoided: [Entry]) -> Text? {
  first = try avoided.first()
  names = locale.list(avoided.map(entry => title(state.bake.recipe, entry.step)))
  "Otherwise {names} would land when you're unavailable, from {when(first.at)}."
}

pub view FridgeAdvice() {
  directions = fridge_directions()
  uses_fridge = state.batch.uses_fridge
  saved = state.advice.overrun_saved

  if directions.is_empty() and uses_fridge { return }
  <section class="notice fridge" aria-label="The fridge">
    <Icon name={icons.snowflake}/>
    <div>
      if directions.is_empty() { <strong>"The dough stays on the counter."</strong> }
      for index, direction in directions key index {
        <strong>{direction}</strong>
        // A stay that has begun is always the first.
        if index == 0 and state.bake.is_in_fridge() {
          <LieIn/>
          if overripe_note() is some(note) { <p>{note}</p> }
        }
      }
      if reason(state.advice.avoided) is some(why) { <p>{why}</p> }
      // A chill may be worth it though it clears no step, or brings a new warning.
      if saved > 0 and not state.plan.warnings().is_empty() {
        <p>"Chilling cuts the overrun into your unavailable hours by {span(saved)} in all."</p>
      }
      if saved <= 0 and state.plan.has_chill_to_do() {
        <p>"Otherwise the bread would be ready at {when(state.advice.ready_otherwise)}."</p>
      }
      <label>
        <input
          type="checkbox"
          role="switch"
          checked={uses_fridge}
          on.change={state.change_batch(it => it.uses_fridge = checked)}
        />
        "Propose chilling when it helps"
      </label>
    </div>
  </section>
}
