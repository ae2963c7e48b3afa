// Asks for the height of the dough in the jar.
import widgets/dialog
import widgets/toasts
import ./bake { Bake, Millimeters, Reading }
import ./clock
import ./jar { Jar }
import ./readings { show_readings }
import ./state
import ./words { time_and_day }

fn word_of_fall(peak: Reading) -> Text {
  when = time_and_day(peak.at, state.now, state.hours.zone)
  "The jar has fallen from {peak.height} mm at {when}. Either a reading was a slip, or the dough has peaked and shouldn't wait."
}

fn request(jar: Jar) -> Text {
  due = state.reading_due else return "Measure the jar whenever you can."
  if due > state.now {
    return "Measure the jar at {time_and_day(due, state.now, state.hours.zone)}."
  }

  if jar.readings.is_empty() {
    "Measure the jar now, to mark the start."
  } else {
    "Measure the jar now."
  }
}

// A slip of the finger would throw the whole plan off.
fn is_surprising(height: Int, previous: Int) -> Bool {
  height * 5 < previous * 4 or height > previous * 2
}

// Reads the clock afresh, and tells her if it has been put back too far to take a reading.
fn check_clock(bake: Bake) -> Bool {
  clock.catch_up()
  if not bake.is_measured_after(state.now) { return true }
  toasts.show("This device's clock is earlier than your last reading.")
  false
}

// The next stage and the time at which it begins, or else the end of the bake.
fn what_follows(stage: Int) -> Text {
  name = state.bake.recipe.stages.get(stage + 1)?.name else "The finish"
  at = max(state.plan.timings[stage].end, state.now)
  "{name} is at {time_and_day(at, state.now, state.hours.zone)}"
}

pub view Measure(jar: Jar) {
  var typed: Millimeters? = none
  live report = jar.report()
  live is_due = state.reading_due is some(due) and due <= state.now

  action log_height() {
    skip if running

    height = @typed else return
    seen = state.bake
    if not check_clock(seen) { return }
    if jar.readings.last() is some(previous) and is_surprising(height, previous.height) {
      detail = "The last reading was {previous.height} mm."
      if not await dialog.confirm(
        "Is it really {height} mm?",
        detail: detail,
        accept: "Yes, log it",
      ) {
        return
      }

      // The device may have slept, or had its clock set, while the question was open.
      if not check_clock(seen) { return }
    }

    reading = Reading { at: state.now, height }
    if not state.change_bake_as_seen(seen, it => it.measure(reading)) { return }
    @typed = none
    toasts.show("Logged {height} mm. {what_follows(jar.stage)}.")
  }

  <form class="measure" class.due={@is_due} on.submit={log_height()}>
    <p>
      if @report.wants_readings { <strong>{request(jar)}</strong> }
      match @report.finding {
        :unread => {}
        :under_mark(target) => <span>" It's ready at {target} mm."</span>
        :at_mark => <strong>"The dough has reached its mark."</strong>
        :at_mark_by_guess => <strong>
          "A late first reading can't show how far it has risen. Go by the dough's look."
        </strong>
        :fallen_from(peak) => <strong>" {word_of_fall(peak)}"</strong>
      }
    </p>
    if @report.finding is :fallen_from(_) {
      <div class="row">
        <button type="button" class="small" on.click={show_readings()}>"Check the readings"</button>
      </div>
    }
    if @report.guessed_start is some(start) {
      <small>
        "Your first reading came late, so the start of {start} mm is a guess."
        if @report.shows_growth { " Go by the dough's look too." }
      </small>
    }
    <div class="row">
      <span class="input">
        <input
          inputmode="numeric"
          required
          aria-label="Height in the jar"
          placeholder="Height"
          value={edit @typed}
        />
        <span>"mm"</span>
      </span>
      <button class.primary={@is_due}>"Log height"</button>
    </div>
  </form>
}
