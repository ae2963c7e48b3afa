// The time by which the baker wants her bread, and how a plan compares with it.
import json { Json }
import ./plan { Plan }
import ./zone { minutes_per_day }

pub data Wanted { ready_by: Int, asked_at: Int }
pub Wanted is Json

// It's none unless the time is in the next seven days.
pub fn Wanted.ask(ready_by: Int, now: Int) -> Wanted? {
  claim (result is not none) == (0 < ready_by - now <= 7 * 24 * 60)
  claim if result is some(wanted) { wanted.ready_by == ready_by }

  if now < ready_by <= now + 7 * minutes_per_day {
    Wanted { ready_by, asked_at: now }
  } else {
    none
  }
}

// How the bread compares with the time, in minutes.
pub type Timeliness = early(Int) | exact | late(Int)

pub fn Wanted.timeliness(self, plan: Plan) -> Timeliness {
  claim plan.timings.last()?.end == match result {
    :early(minutes) => @ready_by - minutes
    :exact => @ready_by
    :late(minutes) => @ready_by + minutes
  }

  // Bread that's planned for after the time is never called anything but late.
  claim (result is :late(_)) == (plan.timings.last() is some(last) and last.end > @ready_by)

  spare = @ready_by - plan.finish()
  if spare > 0 { :early(spare) } else if spare == 0 { :exact } else { :late(-spare) }
}
