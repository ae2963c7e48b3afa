// The bake at a glance, as a strip for each day. Everything here is in local minutes.
import locale
import time
import ./hours { Hours }
import ./plan { Plan }
import ./state
import ./words { clock_time, local_day_name, title }
import ./zone { Zone, day_of, minute_of_day, minutes_per_day }

const most_days = 7

// The first and last days to show of a bake that runs from the day `begins` to the day `ends`.
fn days_to_show(begins: Int, ends: Int, today: Int) -> (Int, Int) {
  // It's as much of the bake as fits in a week, with today or else the nearest day to it.
  claim begins <= result.0 and result.1 <= ends
  claim result.1 - result.0 + 1 == min(ends - begins + 1, 7)
  claim if begins <= ends { result.0 <= max(begins, min(today, ends)) <= result.1 }

  // No day that's gone takes the place of one to come.
  claim result.0 >= today or result.1 == ends

  first = max(begins, min(today, ends - most_days + 1))
  (first, min(first + most_days - 1, ends))
}

// The day on which she wants the bread has a strip, even if the bake doesn't reach it.
fn strip_days(first: Int, last: Int, wanted: Int?) -> List<Int> {
  var days = List.filled_by(max(last - first + 1, 0), index => first + index)
  if wanted is some(day) and not days.has(day) { days.push(day) }
  days.sorted()
}

type Layer = away | counter | fridge

data Bar { layer: Layer, from: Int, to: Int, label: Text = "" }

// The bars that fall in a day, cut to fit it, in minutes from its midnight.
fn bars_in(day: Int, plan: Plan, hours: Hours) -> List<Bar> {
  (midnight, zone) = (day * minutes_per_day, hours.zone)
  spells = Hours { ..hours, zone: Zone {} }.spells(midnight, midnight + minutes_per_day)
  var bars =
    spells.map(spell => Bar { layer: :away, from: spell.from, to: spell.to, label: spell.label })
  bars.push(Bar {
    layer: :counter,
    from: zone.local(plan.timings[0].begin),
    to: zone.local(plan.finish()),
  })

  for timing in plan.timings {
    chill = timing.warmth.chill else continue
    bars.push(Bar { layer: :fridge, from: zone.local(chill.from), to: zone.local(chill.to) })
  }

  for edit bar in bars {
    bar.from = max(bar.from - midnight, 0)
    bar.to = min(bar.to - midnight, minutes_per_day)
  }

  bars.filter(bar => bar.from < bar.to)
}

fn percent_of_day(minutes: Int) -> F64 { F64(minutes * 10_000 / minutes_per_day) / 100.0 }

live wanted_at = state.batch.wanted.map(wanted => state.hours.zone.local(wanted.ready_by))

pub view Days() {
  zone = state.hours.zone
  today = day_of(zone.local(state.now))
  (first, last) = days_to_show(
    day_of(zone.local(state.plan.timings[0].begin)),
    day_of(zone.local(state.plan.finish())),
    today,
  )

  <section class="panel" aria-label="At a glance">
    <div class="days">
      <div class="scale" aria-hidden="true">
        for hour in [6, 12, 18] {
          <span>{locale.time(time.TimeOfDay { hour, minute: 0, second: 0, ms: 0 })}</span>
        }
      </div>
      for day in strip_days(first, last, @wanted_at.map(day_of)) {
        <span class="name">{local_day_name(day, today)}</span>
        <Strip day={day}/>
      }
    </div>
    <ul class="legend">
      <li class="key-pin">"Hands-on"</li>
      if state.bake.has_begun() { <li class="key-done">"Done"</li> }
      <li class="key-counter">"On the counter"</li>
      <li class="key-fridge">"In the fridge"</li>
      <li class="key-away">"Unavailable"</li>
      if @wanted_at is not none { <li class="key-wanted">"When you want it"</li> }
    </ul>
  </section>
}

view Strip(day: Int) {
  now = state.hours.zone.local(state.now) - day * minutes_per_day

  <div class="strip" aria-hidden="true">
    for index, bar in bars_in(day, state.plan, state.hours) key index {
      <span
        class="bar in-{bar.layer.name}"
        style.left="{percent_of_day(bar.from)}%"
        style.width="{percent_of_day(bar.to - bar.from)}%"
      >
        if bar.to - bar.from >= 180 { {bar.label} }
      </span>
    }
    for entry in state.plan.entries key entry.step {
      at = state.hours.zone.local(entry.at) - day * minutes_per_day
      if not (0 <= at < minutes_per_day) { continue }
      <span
        class="pin"
        class.finished={entry.is_done}
        class.warned={entry.warning is not none}
        style.left="{percent_of_day(at)}%"
        style.width="{percent_of_day(min(entry.minutes, minutes_per_day - at))}%"
        title="{title(state.bake.recipe, entry.step)}, {clock_time(entry.at)}"
      ></span>
    }
    if @wanted_at is some(at) and day_of(at) == day {
      <span class="wanted" style.left="{percent_of_day(minute_of_day(at))}%"></span>
    }
    if 0 <= now < minutes_per_day {
      <span class="now" style.left="{percent_of_day(now)}%"></span>
    }
  </div>
}
