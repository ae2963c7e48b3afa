// The buttons for leaving the dough in the fridge for longer than the plan would.
import ./clock
import ./state
import ./stay { Stay, later_time_out, minutes_per_press }
import ./words { time_and_day }

fn leave_another_hour() {
  clock.catch_up()
  (away, at) = (state.hours, state.now)
  state.change_bake_as_seen(state.bake, it => it.leave_another_hour(away, at))
}

// Says so if a press wouldn't move the time that's `shown` by just an hour.
fn lie_in_note(stay: Stay, shown: Int, later: Int?) -> Text? {
  within_limit = "within the recipe's {stay.most_hours} hours"
  at = later else return "You have no later free time {within_limit}."
  if at == shown + minutes_per_press { return none }
  when = time_and_day(at, state.now, state.hours.zone)
  if at > shown + minutes_per_press {
    return "You're unavailable an hour later, so it would wait until {when}."
  }

  "It can only wait until {when}, your last free time {within_limit}."
}

pub view LieIn(stay: Stay) {
  shown = state.plan.next()?.at else return
  later = later_time_out(state.bake, state.hours, shown)

  <div class="row lie-in" tabindex="-1">
    <button class="small" disabled={later is none} on.click={leave_another_hour()}>
      "Leave it another hour"
    </button>
    if state.bake.left_until is not none {
      <button
        class="small"
        on.click={state.change_bake_as_seen(state.bake, it => it.go_back_to_plan())}
      >
        "Back to the plan's time"
      </button>
    }
  </div>
  if lie_in_note(stay, shown, later) is some(note) { <small>{note}</small> }
}
