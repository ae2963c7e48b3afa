// Searches for the stays in the fridge that suit the baker best. It only makes wishes, and
// `plan.lay_out` keeps the spec's rules whatever they are. The limits on a stay are kept here.
//
// This file has the ways through one stage, and what's held against each. earliest.stet goes
// through the stages for the earliest bread, and ranking.stet for a wanted time.
import ./bake { StageLog, Step }
import ./diary { Diary }
import ./hours { Hours }
import ./plan { Plan, lay_out, only_ends_stays }
import ./promises {
  chill_is_within_limits, chills_within_limits, ends_its_stay_well, keeps_to_her_time, rest_of_stay,
}
import ./stay { Stay, current_stay, free_time_for, is_overripe, longest_stay, past_ready }
import ./timing { Outlook, Timing, quick_minutes }
import ./warmth { Chill }

part earliest
part ranking
part proofs/search

// Costs are in minutes of waiting for the bread. They only decide between equal overruns.
const cost_of_chill = 180
const cost_of_hurried_minute = 2
const cost_of_overripe_minute = 3

const shortest_chill = 60

// What's held against a route: the total overrun of its steps, their warnings, the chills that it
// proposes, its costs, and whether it puts off a step that's due.
data Tally {
  overrun: Int = 0,
  warnings: Int = 0,
  chills: Int = 0,
  cost: Int = 0,
  puts_off: Bool = false,
}

fn Tally.add_step(edit self, diary: Diary, at: Int, minutes: Int) {
  overrun = diary.overrun(at, minutes)
  @overrun += overrun
  if overrun > 0 { @warnings += 1 }
}

// A way through the stages so far. Only the proofs keep its timings.
data Route {
  wishes: List<Chill?> = [],
  end: Int,
  tally: Tally,
  timings: ProofOnly<List<Timing>> = proof_only([]),
}

// One way for a route to go on through its next stage. The tally is the whole route's by then.
data Leg { wish: Chill?, timing: Timing, tally: Tally }

fn Route.followed_by(self, leg: Leg) -> Route {
  Route {
    wishes: @wishes + [leg.wish],
    end: leg.timing.end,
    tally: leg.tally,
    timings: proof_only(@timings + [leg.timing]),
  }
}

// The first pass only takes a clear plan at round times. If it finds none, the second tries the
// edges of each absence too, and settles for the least overrun.
type Pass = round_and_clear | with_edges

// `due` is a step that she has already been asked for. A route *puts it off* if it doesn't have
// that step done now.
pub type Search { outlook: Outlook, hours: Hours, start: Int, due: Step?, diary: Diary }
  claim @outlook.needs.size == @outlook.bake.recipe.stages.size
  claim every index: Int, at: Int {
    if rest_of_stay(@outlook.bake, index, @outlook.now) is some((soonest, limit))
        and soonest <= at <= limit {
      @diary.has_trip_at(at) == @hours.is_free(at, quick_minutes)
    }
  }

// The start can then be put back by up to `most_delay` minutes.
pub fn Search.new(
  outlook: Outlook,
  hours: Hours,
  start: Int,
  due: Step? = none,
  most_delay: Int = 0,
) -> Search {
  proved require outlook.needs.size == outlook.bake.recipe.stages.size

  // A chill delays the bake by no more than its own length and the trip that ends it.
  var latest = start + most_delay
  for index, stage in outlook.bake.recipe.stages {
    invariant every earlier in 0..index {
      if rest_of_stay(outlook.bake, earlier, outlook.now) is some((_, limit)) { limit <= latest }
    }

    latest = max(outlook.time_stage(index, latest, none).end, outlook.now)
    if outlook.can_chill(index) { latest += longest_stay(stage) + quick_minutes }
  }

  soonest = max(outlook.bake.last_time() else start, outlook.now)
  Search { outlook, hours, start, due, diary: Diary(hours, soonest, latest) }
}

fn Search.empty_route(self) -> Route {
  Route { end: @start, tally: @tally_beginning(Tally {}, 0, @start) }
}

fn Search.lay_out_route(self, route: Route) -> Plan {
  proved require @has_wishes_for(route, @outlook.needs.size, true)

  plan = lay_out(@outlook, @hours, @start, route.wishes)
  proof wishes_decide_timings(@outlook, plan.timings, route.timings, @start, route.wishes)
  plan
}

// Thins sorted routes before they branch again. The best are often minutes apart and may all meet
// the same trouble, so it also keeps the best from each of the leading half hours.
fn most_promising(routes: [Route], count: Int) -> List<Route> {
  proved require count > 0
  claim every kept in result {
    any route in routes { identical(kept, route) }
  }

  claim result.is_empty() == routes.is_empty()

  var kept = List<Route>(), half_hours = Set<Int>()
  for rank, route in routes {
    if half_hours.size == count { break }
    if rank < count or not half_hours.has(route.end / 30) { kept.push(route) }
    half_hours.add(route.end / 30)
  }

  kept
}

// The ways in which a route can go on through a stage without spoiling the dough.
fn Search.legs(self, route: Route, index: Int, adds_chills: Bool, pass: Pass) -> List<Leg> {
  proved require 0 <= index < @outlook.needs.size
  proved require @has_wishes_for(route, index, true)
  claim result.all(leg => @is_good_leg(leg, route, index, adds_chills))
  claim pass == :round_and_clear or not result.is_empty()

  // Stays that begin together come shortest first, so once one spoils the dough, the rest do.
  var found = List<Leg>(), spoiled_from: Int? = none
  for tried, wish in @choices(index, route.end, adds_chills, has_edges: pass == :with_edges) {
    invariant if tried == 0 {
      spoiled_from is none
    } else {
      pass == :round_and_clear or not found.is_empty()
    }

    if wish is some(chill) and spoiled_from == chill.from { continue }
    timing = @outlook.time_stage(index, route.end, wish)
    tally = @tally_stage(route.tally, index, timing) else {
      spoiled_from = wish?.from
      continue
    }

    // The choices keep to the limits on a stay's length, and the tally to that on over-ripening.
    prove chill_is_within_limits(timing, index, @outlook.bake, @outlook.needs)
    if pass == :with_edges or tally.overrun == 0 { found.push(Leg { wish, timing, tally }) }
  }

  found
}

fn Search.choices(
  self,
  index: Int,
  earliest: Int,
  adds_chills: Bool,
  has_edges: Bool,
) -> List<Chill?> {
  claim result.all(wish => @is_good_wish(wish, index))

  // With the edges, there's a first choice, and it proposes no chill that could be turned down.
  claim if has_edges {
    result.first() is some(wish)
      and (wish is none or @outlook.bake.logs.get(index)?.chilled is not none)
  }

  claim every wish in result {
    if wish is some(chill) and @outlook.bake.logs.get(index)?.chilled is none {
      60 <= chill.to - chill.from <= @outlook.bake.recipe.stages[index].max_fridge_hours * 60
        and @is_late_enough(chill.from, index, earliest)
    }
  }

  var found: List<Chill?> = [none]
  if not @outlook.can_chill(index) { return found }
  if @outlook.bake.logs.get(index)?.chilled is not none {
    if current_stay(@outlook.bake) is some(stay) {
      return @times_to_take_out(stay, has_edges).map(to => some(Chill { from: stay.chilled, to }))
    }
  } else if adds_chills {
    longest = longest_stay(@outlook.bake.recipe.stages[index])
    for from in @times_to_chill(index, earliest, has_edges) {
      for to in @diary.trip_times(from + shortest_chill, from + longest, 30, has_edges) {
        found.push(Chill { from, to })
      }
    }
  }

  found
}

// Dough that's in the fridge waits until she's free, whatever that adds to the overrun. If no free
// time is left by its limit, it stays in for as long as it may. Once she has chosen a time, no
// other is tried.
fn Search.times_to_take_out(self, stay: Stay, has_edges: Bool) -> List<Int> {
  (soonest, limit) = (max(stay.chilled + quick_minutes, @outlook.now), stay.limit)
  if @outlook.bake.left_until is some(chosen) {
    return [free_time_for(chosen, @hours, soonest, limit) else max(limit, soonest)]
  }

  later = @diary.trip_times(soonest + 1, limit, 30, has_edges)
  if @hours.fits(soonest, quick_minutes) { return [soonest] + later }

  // Without the edges, a short stretch of free time may have been missed.
  if has_edges and later.is_empty() { [max(limit, soonest)] } else { later }
}

// Dough can go in straight after its folds, whether or not they're hurried, or later when she's
// free.
fn Search.times_to_chill(self, index: Int, earliest: Int, has_edges: Bool) -> Set<Int> {
  claim every from in result { @is_late_enough(from, index, earliest) }

  now = @outlook.now
  unhurried = @outlook.time_stage(index, earliest, none)
  hurried = @outlook.time_stage(index, earliest, Chill { from: now, to: now })
  soonest = max(hurried.folded(), now)
  spacing = if unhurried.end - soonest <= 6 * 60 { 15 } else { 60 }
  later = @diary.trip_times(soonest, unhurried.end, spacing, has_edges)
  Set.of(later + [soonest, max(unhurried.folded(), soonest)])
}

// Adds what's still to do in a stage, and the beginning of the next one. It's none for a chill that
// would spoil the dough.
fn Search.tally_stage(self, take tally: Tally, index: Int, timing: Timing) -> Tally? {
  claim (result is none)
    == (timing.warmth.chill is not none
      and @outlook.bake.logs.get(index)?.chilled is none
      and timing.warmth.ripeness(timing.end) > @outlook.needs[index] + 45)

  claim if result is some(sum) and @due is none { sum.puts_off == old tally.puts_off }

  stage = @outlook.bake.recipe.stages[index]
  log: read StageLog? = @outlook.bake.logs.get(index)
  if timing.warmth.chill is some(chill) {
    overripe = past_ready(timing, @outlook.needs[index])
    if log?.chilled is none {
      if is_overripe(overripe) { return none }
      tally.add_step(@diary, chill.from, quick_minutes)
      tally.chills += 1
    }

    if log?.taken_out is none { tally.add_step(@diary, chill.to, quick_minutes) }
    tally.cost += cost_of_chill + overripe * cost_of_overripe_minute
  }

  folds_done = log?.folds.size else 0
  for at in timing.folds[folds_done..] { tally.add_step(@diary, at, quick_minutes) }

  if timing.folds.last() is some(last) {
    unhurried = timing.warmth.start + stage.folds * stage.fold_gap
    tally.cost += max(unhurried - last, 0) * cost_of_hurried_minute
  }

  if @puts_off(index, timing) { tally.puts_off = true }
  @tally_beginning(tally, index + 1, timing.end)
}

// Whether a stage's timing moves the step that's due, or leaves it out.
fn Search.puts_off(self, index: Int, timing: Timing) -> Bool {
  step = @due else return false
  if step.stage == index + 1 { return timing.end > @outlook.now }
  step.stage == index and timing.time_of(step.chore) != @outlook.now
}

fn Search.tally_beginning(self, take tally: Tally, index: Int, earliest: Int) -> Tally {
  if index >= @outlook.bake.logs.size and @outlook.bake.recipe.stages.get(index) is some(stage) {
    tally.add_step(@diary, max(earliest, @outlook.now), stage.work_minutes)
  }

  tally
}
