// Gets the baker's attention when something comes due, for as long as the page is open.
import browser
import ./state
import ./words { time_left, title }

const page_name = "Sourdough Day Guide"

var audio: AudioContext? = none

live is_baking = state.bake.has_begun() and state.practice is none

// With a wanted time, the start has a reminder too, once it has been picked.
live awaits_start =
  state.batch.wanted is not none and not state.is_picking and state.practice is none

live due_step = if state.plan.next() is some(next) and next.at <= state.now {
  some(next.step)
} else {
  none
}

live is_reading_due = state.reading_due is some(at) and at <= state.now

task remind_of_step {
  restart on @due_step

  remind(title(state.bake.recipe, @due_step else return))
}

task remind_of_reading {
  restart on @is_reading_due

  if @is_reading_due { remind("Measure the jar") }
}

fn remind(what: Str) {
  if not (@is_baking or @awaits_start) or not state.kitchen.has_reminders { return }
  chime()
  if window.supports("Notification") and Notification.permission == :granted {
    // Phones refuse a notification from a page, and there the chime has to do.
    _ = Notification(what, body: state.bake.recipe.name) catch _ { return }
  }
}

fn chime() {
  if @audio is none and window.supports("AudioContext") { @audio = AudioContext() }
  context = @audio else return
  for index, frequency in [659.3, 880.0] {
    start = context.current_time + 0.2 * F64(index)
    tone = OscillatorNode(context, frequency: frequency, type: :sine)
    volume = GainNode(context)
    volume.gain.set_value_at_time(0.2, start)
    volume.gain.exponential_ramp_to_value_at_time(0.001, start + 1.2)
    tone.connect(volume)
    volume.connect(context.destination)
    tone.start(start)
    tone.stop(start + 1.2)
  }
}

action set_reminders(is_on: Bool) {
  restart if running

  state.change_kitchen(it => it.has_reminders = is_on)
  if not is_on { return }
  chime()
  if window.supports("Notification") { _ = await Notification.request_permission() }
}

pub view ReminderSwitch() {
  <label class="reminders">
    <input
      type="checkbox"
      role="switch"
      checked={state.kitchen.has_reminders}
      on.change={set_reminders(checked)}
    />
    "Remind me while this page is open"
  </label>
}

fn tab_title() -> Text {
  if not @is_baking { return page_name }
  next = state.plan.next() else return page_name
  name = title(state.bake.recipe, next.step)
  if @due_step is not none { return "Now: {name}" }
  if @is_reading_due { "Now: Measure the jar" } else { "{time_left(next.at - state.now)}: {name}" }
}

pub view TabTitle() { <title>{tab_title()}</title> }
