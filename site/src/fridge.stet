// Searches for the stays in the fridge that suit the baker best. It only makes wishes, and
// `plan.lay_out` keeps the rules whatever they are, so nothing here needs a proof.
import ./hours { Hours }
import ./timing { Outlook, Timing, quick_minutes }
import ./warmth { Chill }
import ./zone { minutes_per_day }

// Costs are in minutes of waiting for the bread.
const cost_of_clash = 100_000
const cost_of_chill = 180
const cost_of_hurried_minute = 2
const cost_of_overripe_minute = 3

// No chill is proposed that would leave the dough more warm minutes than this past ready.
const most_overripe = 45
const shortest_chill = 60

// The search goes a stage at a time, and carries this many routes on to the next.
const routes_kept = 24

// A way through the stages so far.
data Route { wishes: List<Chill?> = [], end: Int, cost: Int = 0 }

fn Route.score(self) -> Int { @cost + @end }

// Gives a wish for each stage. Without `adds_chills`, it only ends a stay that has already begun.
pub fn best_wishes(outlook: Outlook, hours: Hours, start: Int, adds_chills: Bool) -> List<Chill?> {
  diary = Diary(hours, start)
  var routes: List<Route> = [Route { end: start }]
  for index in 0..outlook.needs.size {
    // Routes that end in the same half hour have much the same future, so only the best goes on.
    var best = Map<Int, Route>()
    for route in routes {
      for wish in choices(outlook, diary, index, route.end, adds_chills) {
        timing = outlook.time_stage(index, route.end, wish)
        cost = route.cost + (stage_cost(outlook, diary, index, timing) else continue)
        half_hour = timing.end / 30
        if best.get(half_hour) is some(rival) and rival.score() <= cost + timing.end { continue }
        best[half_hour] = Route { wishes: route.wishes + [wish], end: timing.end, cost }
      }
    }

    routes = best.values().sorted_by(route => route.score())
    routes.truncate(routes_kept)
  }

  routes[0].wishes
}

fn choices(
  outlook: Outlook,
  diary: Diary,
  index: Int,
  earliest: Int,
  adds_chills: Bool,
) -> List<Chill?> {
  var found: List<Chill?> = [none]
  if not outlook.can_chill(index) { return found }
  longest = outlook.bake.recipe.stages[index].max_fridge_hours * 60
  if outlook.bake.logs.get(index) is some(log) and log.chilled is some(from) {
    if log.is_in_fridge() {
      for to in diary.free_times(outlook.now, from + longest, 30) { found.push(Chill { from, to }) }
    }
  } else if adds_chills {
    for from in times_to_chill(outlook, diary, index, earliest) {
      for to in diary.free_times(from + shortest_chill, from + longest, 30) {
        found.push(Chill { from, to })
      }
    }
  }

  found
}

// Dough can go in straight after its folds, whether or not they're hurried, or later at a round
// time.
fn times_to_chill(outlook: Outlook, diary: Diary, index: Int, earliest: Int) -> Set<Int> {
  unhurried = outlook.time_stage(index, earliest, none)
  hurried = outlook.time_stage(index, earliest, Chill { from: outlook.now, to: outlook.now })
  soonest = max(hurried.folded(), outlook.now)
  spacing = if unhurried.end - soonest <= 6 * 60 { 15 } else { 60 }
  Set.of(
    diary.free_times(soonest, unhurried.end, spacing) + [soonest, max(unhurried.folded(), soonest)]
  )
}

// The cost of a stage, and of beginning the next one when it ends. It's none for a chill that would
// spoil the dough.
fn stage_cost(outlook: Outlook, diary: Diary, index: Int, timing: Timing) -> Int? {
  stages = outlook.bake.recipe.stages
  var clashes = timing.folds.count(at => diary.clashes(at, quick_minutes)), cost = 0
  if stages.get(index + 1) is some(next)
      and diary.clashes(max(timing.end, outlook.now), next.work_minutes) {
    clashes += 1
  }

  if timing.warmth.chill is some(chill) {
    overripe = max(timing.warmth.by(timing.end) - outlook.needs[index], 0)
    if overripe > most_overripe and outlook.bake.logs.get(index)?.chilled is none { return none }
    clashes += [chill.from, chill.to].count(at => diary.clashes(at, quick_minutes))
    cost += cost_of_chill + overripe * cost_of_overripe_minute
  }

  if timing.folds.last() is some(last) {
    unhurried = timing.warmth.start + stages[index].folds * stages[index].fold_gap
    cost += max(unhurried - last, 0) * cost_of_hurried_minute
  }

  cost + clashes * cost_of_clash
}

// The baker's hours, with a running count of the unavailable minutes in the days after `start`,
// which answers most of the search's questions in two lookups.
type Diary { hours: Hours, start: Int, away_before: List<Int> }

fn Diary.new(hours: Hours, start: Int) -> Diary {
  var away_before: List<Int> = [0], count = 0
  for minute in start..start + 4 * minutes_per_day {
    if hours.is_away(minute) { count += 1 }
    away_before.push(count)
  }

  Diary { hours, start, away_before }
}

fn Diary.clashes(self, at: Int, minutes: Int) -> Bool {
  offset = at - @start
  if offset < 0 or offset + minutes >= @away_before.size {
    return @hours.clash(at, at + minutes) is not none
  }

  @away_before[offset + minutes] > @away_before[offset]
}

// The times are multiples of `spacing`, so that a proposal doesn't creep as the clock ticks.
fn Diary.free_times(self, from: Int, to: Int, spacing: Int) -> List<Int> {
  var times = List<Int>()
  for slot in from.ceil_div(spacing)..=to.floor_div(spacing) {
    if not @clashes(slot * spacing, quick_minutes) { times.push(slot * spacing) }
  }

  times
}
