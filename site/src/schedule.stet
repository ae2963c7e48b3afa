// Every step of the bake, in a list.
import icons { Icon }
import ./plan { Entry }
import ./reminders { ReminderSwitch }
import ./state
import ./words { clock_time, day_name, span, title }

pub view Schedule() {
  <section class="panel" aria-label="Schedule">
    <h2>{state.bake.recipe.name}</h2>
    <ol class="schedule">
      entries = state.plan.entries
      for index, entry in entries key index {
        <DayHeading at={entry.at} previous={entries.get(index - 1)?.at}/>
        <Row entry={entry}/>
      }
      <DayHeading at={state.plan.finish()} previous={entries.last()?.at}/>
      <li class="step finish">
        <time>{clock_time(state.plan.finish())}</time>
        <span class="dot"><Icon name={icons.wheat}/></span>
        <div><strong>"Ready to eat"</strong></div>
      </li>
    </ol>
    <ReminderSwitch/>
  </section>
}

view DayHeading(at: Int, previous: Int?) {
  day = day_name(at, state.now, state.hours.zone)

  if previous.map(before => day_name(before, state.now, state.hours.zone)) != day {
    <li class="day">{day}</li>
  }
}

view Row(entry: Entry) {
  is_cold = entry.step.chore is :chill | :take_out

  <li
    class="step"
    class.done={entry.is_done}
    class.cold={is_cold}
    class.minor={entry.step.chore is :fold(_)}
    class.clash={entry.warning is not none}
  >
    <time>{clock_time(entry.at)}</time>
    <span class="dot">
      if entry.is_done {
        <Icon name={icons.check}/>
      } else if entry.warning is not none {
        <Icon name={icons.triangle_alert}/>
      } else if is_cold {
        <Icon name={icons.snowflake}/>
      } else if entry.step.chore == :begin {
        <Icon name={icons.hand}/>
      }
    </span>
    <div>
      <strong>{title(state.bake.recipe, entry.step)}</strong>
      <small>{detail(entry)}</small>
      if entry.warning is some(absence) { <span class="badge danger">"Runs into {absence}"</span> }
    </div>
  </li>
}

fn detail(entry: Entry) -> Text {
  if entry.is_done {
    return if entry.step.chore == :begin { "started" } else { "done" }
  }

  match (entry.step.chore, state.plan.timings[entry.step.stage].warmth.chill) {
    (:begin, _) => "{span(entry.minutes)} hands-on"
    (:chill, some(chill)) => "for {span(chill.to - chill.from)}"
    else => ""
  }
}
