// Where the baker says when she's unavailable. Each change is saved at once.
import icons { Icon }
import locale
import time { TimeOfDay }
import widgets/dialog
import ./hours { Absence, MinuteOfDay, Weekday, find_again }
import ./state
import ./words { span }

const new_absence = Absence { label: "Out", from: 19 * 60, to: 21 * 60, days: [] }

fn time_of(minute: Int) -> TimeOfDay { TimeOfDay.from_ms_since_midnight(minute * 60_000) }

fn minute_of(at: TimeOfDay) -> MinuteOfDay { at.hour * 60 + at.minute }

// A row's fields stay with its hours, or go with them, so the focus never passes to other hours.
data Row { key id: Int, absence: Absence }

var rows: List<Row> = []
var next_id = 0
var is_typing = false

live listed = @rows.map(row => row.absence)

// The rows hold still while she types, so that her edit is judged by the hours that she made it on.
task follow_saved_hours {
  run while @listed != state.kitchen.absences and not @is_typing

  saved = state.kitchen.absences
  var fresh =
    List.filled_by(saved.size, place => Row { id: @next_id + place, absence: saved[place] })
  for index, row in @rows {
    if find_again(@listed, index, saved) is some(place) { fresh[place] = row }
  }

  @rows = fresh
  @next_id += saved.size
}

fn change(index: Int, make_change: fn(edit Absence)) {
  @is_typing = false
  seen = @listed
  var changed = seen[index]
  make_change(edit changed)
  if state.change_kitchen_as_seen(it => it.replace_absence(seen, index, changed)) {
    @rows[index].absence = changed
  }
}

// A blank name would make a warning that says nothing, so the old one stays.
fn rename(index: Int, label: Str) {
  if not label.is_blank() { change(index, it => it.label = label.trim()) }
}

fn set_day(index: Int, day: Weekday, is_on: Bool) {
  change(index, it => {
    it.days.retain(other => other != day)
    if is_on { it.days.push(day) }
  })
}

action remove(absence: Absence) {
  skip if running

  if await dialog.confirm("Remove {absence.label}?", accept: "Remove", is_destructive: true) {
    state.change_kitchen_as_seen(it => it.remove_absence(absence))
  }
}

fn summary(absence: Absence) -> Text {
  if absence.days.is_empty() { return "Pick the days on which this begins." }
  is_overnight = 0 < absence.to <= absence.from
  span(absence.length()) + if is_overnight { ", into the next day" } else { "" }
}

pub view HoursEditor() {
  // A name that was half typed goes with its field.
  task forget_typing { @is_typing = false }

  <section class="panel lead" aria-label="Unavailable hours" tabindex="-1">
    <h2>"When are you unavailable?"</h2>
    <p class="muted">
      "The plan keeps hands-on steps out of these hours, or warns you if it can't."
    </p>
    if @rows.is_empty() { <p>"You're free round the clock."</p> }
    for index, row in @rows {
      <AbsenceFields index={index} absence={row.absence}/>
    }
    <div class="row">
      <button on.click={state.change_kitchen(it => it.absences.push(new_absence))}>
        <Icon name={icons.plus}/>"Add hours"
      </button>
    </div>
  </section>
}

view AbsenceFields(index: Int, absence: Absence) {
  name = absence.label

  <div
    class="absence"
    role="group"
    aria-label={name}
    on.input={@is_typing = true}
    on.focusout={@is_typing = false}
  >
    <div class="row">
      <input
        class="label"
        aria-label="Name of {name}"
        maxlength="30"
        value={name}
        on.change={rename(index, value)}
      />
      <input
        type="time"
        aria-label="{name} from"
        value={time_of(absence.from)}
        on.change={change(index, it => it.from = minute_of(value))}
      />
      "to"
      <input
        type="time"
        aria-label="{name} until"
        value={time_of(absence.to)}
        on.change={change(index, it => it.to = minute_of(value))}
      />
    </div>
    <div class="row">
      <div class="weekdays">
        for day in 0..7 {
          is_on = absence.days.has(Weekday(day))
          <button
            class="small"
            aria-label="{name} on {locale.weekday_name(day + 1)}"
            aria-pressed={is_on}
            on.click={set_day(index, day, not is_on)}
          >
            {locale.weekday_name(day + 1, short: true)}
          </button>
        }
      </div>
      <small class="muted">{summary(absence)}</small>
      <button class="ghost icon small end" aria-label="Remove {name}" on.click={remove(absence)}>
        <Icon name={icons.trash_2}/>
      </button>
    </div>
  </div>
}
