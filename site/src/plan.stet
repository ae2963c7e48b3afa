// The schedule that the page shows. `lay_out` claims the rules that are in promises.stet.
import ./bake { Bake, Step }
import ./hours { Hours }
import ./jar { Jar }
import ./promises {
  agrees_with_timings, can_be_followed, follows_the_forecast, is_right_to_ask_for, is_sound,
  keeps_the_rules, proposes_chills, rest_of_stay, total_overrun,
}
import ./timing { Outlook, Timing, hands_on_minutes }
import ./warmth { Chill }

part proofs/plan

// A step and its time. `warning` names the absence that it runs into.
pub data Entry { step: Step, at: Int, minutes: Int, is_done: Bool, warning: Text? = none }

// There's a timing for each stage, and the entries are in the order in which they're done.
pub data Plan { timings: List<Timing>, entries: List<Entry> }

pub fn Plan.warnings(self) -> List<Entry> {
  claim every entry: Entry {
    result.has(entry) == (@entries.has(entry) and entry.warning is not none)
  }

  @entries.filter(entry => entry.warning is not none)
}

// The total overrun of the steps that are still to do.
pub fn Plan.overrun(self, hours: Hours) -> Int {
  claim every bake: Bake {
    if @entries.all(entry => is_sound(entry, bake, hours)) {
      result == total_overrun(self, bake, hours)
    }
  }

  @entries.sum(entry => if entry.is_done { 0 } else { hours.overrun(entry.at, entry.minutes) })
}

pub fn Plan.next(self) -> Entry? { @entries.first_where(entry => not entry.is_done) }

pub fn Plan.has_step_due(self, now: Int) -> Bool { @next() is some(next) and next.at <= now }

pub fn Plan.has_chill_to_do(self) -> Bool {
  @entries.any(entry => entry.step.chore == :chill and not entry.is_done)
}

pub fn Plan.finish(self) -> Int { @timings[@timings.size - 1].end }

// When to ask for the jar's height: after mixing, then hourly, and once more when the dough should
// be ready. A reading can wait, so it's put off while the baker is away or the jar is in the
// fridge.
pub fn Plan.next_reading(self, jar: Jar, hours: Hours, now: Int) -> Int? {
  claim if result is some(at) { at >= now and not hours.is_unavailable(at) }

  if jar.is_ready() { return none }
  timing = @timings[jar.stage]
  due = jar.readings.last().map(last => min(last.at + 60, timing.end)) else timing.warmth.start
  for minute in max(due, now)..=max(timing.end, now) {
    is_cold = timing.warmth.chill is some(chill) and chill.from < minute < chill.to
    if not is_cold and not hours.is_away(minute) { return minute }
  }

  none
}

// Each wish is for a stay that has already begun.
pub spec fn only_ends_stays(wishes: [Chill?], bake: Bake) -> Bool {
  every index, wish in wishes { wish is none or bake.logs.get(index)?.chilled is not none }
}

spec fn ends_its_stay_as_wished(entry: Entry, wishes: [Chill?], outlook: Outlook) -> Bool {
  (soonest, _) = rest_of_stay(outlook.bake, entry.step.stage, outlook.now) else return true
  some(some(wish)) = wishes.get(entry.step.stage) else return true
  entry.step.chore != :take_out or entry.at == max(wish.to, soonest)
}

// Lays out a bake that begins at `start`, with a wish for the fridge in each stage. The rules hold
// whatever the wishes and the forecast are.
pub fn lay_out(outlook: Outlook, hours: Hours, start: Int, wishes: [Chill?]) -> Plan {
  claim keeps_the_rules(result, outlook.bake, hours)
  claim can_be_followed(result.entries, outlook.now)
  claim is_right_to_ask_for(result.next()?.step, outlook.bake)
  claim agrees_with_timings(result.entries, result.timings)
  claim follows_the_forecast(result.timings, outlook.bake, outlook.needs, start, outlook.now)
  claim outlook.gives(result.timings, start, wishes)
  claim if only_ends_stays(wishes, outlook.bake) { not proposes_chills(result) }
  claim result.entries.all(entry => ends_its_stay_as_wished(entry, wishes, outlook))

  bake = outlook.bake
  var timings = List<Timing>(), entries = List<Entry>()
  for index in 0..bake.recipe.stages.size {
    invariant timings.size == index and lists_stages(entries, timings, bake, hours, outlook.now)
    invariant follows_the_forecast(timings, bake, outlook.needs, start, outlook.now)
    invariant outlook.gives(timings, start, wishes)
    invariant if only_ends_stays(wishes, bake) { adds_no_chills(timings, bake) }
    invariant entries.all(entry => ends_its_stay_as_wished(entry, wishes, outlook))

    wish = if index < wishes.size { wishes[index] } else { none }
    timing = outlook.time_stage(index, timings.last()?.end else start, wish)
    entries.append(stage_entries(bake, hours, index, timing, proof_only(outlook.now)))
    timings.push(timing)
  }

  plan = Plan { timings, entries }
  proof next_step_is_open(plan, bake, hours, outlook.now)
  plan
}

fn stage_entries(
  bake: Bake,
  hours: Hours,
  stage: Int,
  timing: Timing,
  now: ProofOnly<Int>,
) -> List<Entry> {
  proved require 0 <= stage < bake.recipe.stages.size
  proved require timing.suits(bake, stage) and timing.goes_on_from(bake, stage, now)
  claim lists_stage(result, stage, timing, bake, hours, now)

  var entries: List<Entry> = [entry_for(bake, hours, Step { stage, chore: :begin }, timing.begin)]
  for number, at in timing.folds {
    invariant lists_first_folds(entries, number, stage, timing, bake, hours, now)

    entries.push(entry_for(bake, hours, Step { stage, chore: :fold(number) }, at))
  }

  if timing.warmth.chill is some(chill) {
    entries.push(entry_for(bake, hours, Step { stage, chore: :chill }, chill.from))
    entries.push(entry_for(bake, hours, Step { stage, chore: :take_out }, chill.to))
  }

  prove promises.are_in_order(entries)
  prove begins_its_stage(entries, stage, timing, bake, hours, now)
  prove every step: Step {
    promises.is_listed(step, entries)
      == (step.stage == stage and promises.has_chore(step.chore, bake.recipe.stages[stage], timing))
  }

  prove every step: Step {
    step.stage != stage or promises.is_listed_if_recorded(step, entries, bake)
  }

  entries
}

fn entry_for(bake: Bake, hours: Hours, step: Step, forecast: Int) -> Entry {
  proved require 0 <= step.stage < bake.recipe.stages.size
  proved require bake.recipe.stages[step.stage].can_chill or step.chore is not :chill | :take_out
  claim result.step == step and is_sound(result, bake, hours)

  minutes = hands_on_minutes(bake.recipe.stages[step.stage], step.chore)
  if bake.time_of(step) is some(at) { return Entry { step, at, minutes, is_done: true } }
  warning = hours.clash(forecast, forecast + minutes)
  Entry { step, at: forecast, minutes, is_done: false, warning }
}
