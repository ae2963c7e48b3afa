// Where the baker says when she's unavailable. Each change is saved at once.
import icons { Icon }
import locale
import time { TimeOfDay }
import widgets/dialog
import ./hours { Absence, MinuteOfDay, Weekday }
import ./state
import ./words { span }

const new_absence = Absence { label: "Out", from: 19 * 60, to: 21 * 60, days: [] }

fn time_of(minute: Int) -> TimeOfDay { TimeOfDay.from_ms_since_midnight(minute * 60_000) }

fn minute_of(at: TimeOfDay) -> MinuteOfDay { at.hour * 60 + at.minute }

fn change(index: Int, make_change: pure fn(edit Absence)) {
  state.change_kitchen(it => if edit it.absences.get(index) is some(absence) {
    make_change(edit absence)
  })
}

// A blank name would make a warning that says nothing, so the old one stays.
fn rename(index: Int, label: Str) {
  if not label.is_blank() { change(index, it => it.label = label.trim()) }
}

fn set_day(index: Int, day: Weekday, is_on: Bool) {
  change(index, it => {
    it.days.retain(other => other != day)
    if is_on { it.days.push(day) }
  })
}

action remove(absence: Absence) {
  skip if running

  if await dialog.confirm("Remove {absence.label}?", accept: "Remove", is_destructive: true) {
    state.change_kitchen_as_seen(it => it.remove_absence(absence))
  }
}

fn summary(absence: Absence) -> Text {
  if absence.days.is_empty() { return "Pick the days on which this begins." }
  is_overnight = 0 < absence.to <= absence.from
  span(absence.length()) + if is_overnight { ", into the next day" } else { "" }
}

pub view HoursEditor() {
  <section class="panel lead" aria-label="Unavailable hours" tabindex="-1">
    <h2>"When are you unavailable?"</h2>
    <p class="muted">
      "The plan keeps hands-on steps out of these hours, or warns you if it can't."
    </p>
    if state.kitchen.absences.is_empty() { <p>"You're free round the clock."</p> }
    for index, absence in state.kitchen.absences key index {
      <AbsenceFields index={index} absence={absence}/>
    }
    <div class="row">
      <button on.click={state.change_kitchen(it => it.absences.push(new_absence))}>
        <Icon name={icons.plus}/>"Add hours"
      </button>
    </div>
  </section>
}

view AbsenceFields(index: Int, absence: Absence) {
  name = absence.label

  <div class="absence" role="group" aria-label={name}>
    <div class="row">
      <input
        class="label"
        aria-label="Name of {name}"
        maxlength="30"
        value={name}
        on.change={rename(index, value)}
      />
      <input
        type="time"
        aria-label="{name} from"
        value={time_of(absence.from)}
        on.change={change(index, it => it.from = minute_of(value))}
      />
      "to"
      <input
        type="time"
        aria-label="{name} until"
        value={time_of(absence.to)}
        on.change={change(index, it => it.to = minute_of(value))}
      />
    </div>
    <div class="row">
      <div class="weekdays">
        for day in 0..7 {
          is_on = absence.days.has(Weekday(day))
          <button
            class="small"
            aria-label="{name} on {locale.weekday_name(day + 1)}"
            aria-pressed={is_on}
            on.click={set_day(index, day, not is_on)}
          >
            {locale.weekday_name(day + 1, short: true)}
          </button>
        }
      </div>
      <small class="muted">{summary(absence)}</small>
      <button class="ghost icon small end" aria-label="Remove {name}" on.click={remove(absence)}>
        <Icon name={icons.trash_2}/>
      </button>
    </div>
  </div>
}
