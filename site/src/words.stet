// How the page writes steps, times and lengths of time.
import locale
import time
import ./bake { Step }
import ./clock { moment }
import ./recipe { Recipe }
import ./zone { Zone, day_of, minutes_per_day }

pub fn title(recipe: Recipe, step: Step) -> Text {
  stage = recipe.stages[step.stage]
  match step.chore {
    :begin => stage.name
    :fold(number) => "Fold {number + 1} of {stage.folds}"
    :chill => "Into the fridge"
    :take_out => "Out of the fridge"
  }
}

// The words on the button that records a step.
pub fn button_label(recipe: Recipe, step: Step) -> Text {
  match step.chore {
    :begin => "{recipe.stages[step.stage].name} now"
    :fold(_) => "Fold now"
    :chill => "Chill it now"
    :take_out => "Take it out now"
  }
}

pub fn instructions(recipe: Recipe, step: Step) -> Text {
  stage = recipe.stages[step.stage]
  dough = if stage.wait == :rise { "the dough and its jar" } else { "the dough" }
  match step.chore {
    :begin => stage.note
    :fold(_) => "With a wet hand, stretch each side of the dough up and over the middle."
    :chill => "Cover {dough} well. The cold slows the rise to a crawl until you're back."
    :take_out => "Set {dough} on the counter, still covered."
  }
}

// The space before AM or PM never breaks a line.
pub fn clock_time(minute: Int) -> Text { locale.moment_time(moment(minute)).replace(" ", "\u{a0}") }

pub fn day_name(minute: Int, now: Int, zone: Zone) -> Text {
  local_day_name(day_of(zone.local(minute)), day_of(zone.local(now)))
}

pub fn local_day_name(day: Int, today: Int) -> Text {
  date = time.Date.from_day_number(day)
  match day - today {
    -1 => "yesterday"
    0 => "today"
    1 => "tomorrow"
    2..=6 => locale.date(date, :weekday)
    else => locale.date(date, :month_and_day)
  }
}

pub fn time_and_day(minute: Int, now: Int, zone: Zone) -> Text {
  "{clock_time(minute)} {day_name(minute, now, zone)}"
}

pub fn span(minutes: Int) -> Text {
  match (minutes / 60, minutes % 60) {
    (0, rest) => "{rest} min"
    (hours, 0) => "{hours} h"
    (hours, rest) => "{hours} h {rest} min"
  }
}

expect [0, 59, 60, 135].map(span) == ["0 min", "59 min", "1 h", "2 h 15 min"]

// The time that's left until something, which goes by days and whole hours from 48 hours up.
pub fn time_left(minutes: Int) -> Text {
  match (minutes / minutes_per_day, minutes % minutes_per_day / 60) {
    (days, _) if days < 2 => span(minutes)
    (days, 0) => "{days} days"
    (days, hours) => "{days} days {hours} h"
  }
}

expect [48 * 60 - 1, 48 * 60, 49 * 60 - 1, 49 * 60, 72 * 60, 142 * 60 - 1].map(time_left)
  == ["47 h 59 min", "2 days", "2 days", "2 days 1 h", "3 days", "5 days 21 h"]

pub fn growth(percent: Int) -> Text {
  if percent < 0 { "−{-percent}%" } else { "+{percent}%" }
}
