// The search for the plan that best meets a wanted time. It tries the same stays as the search for
// the earliest bread, and drops a route as soon as it can't beat the best plan that's known.
part of search

// The bread is aimed for this long before it's wanted, to allow for slow dough.
const minutes_to_spare = 60

// Chills are tried from this many starts for each route that may branch. That's a whole week of
// them, unless more than two stages can be chilled.
const starts_per_route = 8

// Dough that's in the fridge may only get over-ripe if its stage is over by `usual_end`, as it
// would be with no wanted time. `due` is a step that she has already been asked for.
pub data Goal { ready_by: Int, usual_end: Int? = none, due: Step? = none }

// The lowest is the best, and the first field counts most. So a step that's due is only put off to
// lessen the overrun, or to have the bread in time.
pub data Rank {
  overrun: Int,
  is_late: Bool = false,
  puts_off: Bool = false,
  lateness: Int = 0,
  warnings: Int = 0,
  distance: Int = 0,
  chills: Int = 0,
  earliness: Int = 0,
}

pub Rank is Ordered

fn Rank.has_trouble(self) -> Bool { @overrun > 0 or @is_late or @puts_off }

// The least and the most time that some stages can take.
data Leeway { least: Int = 0, most: Int = 0 }

// For the stages from `index` on. It's none if the first of them has begun.
fn Search.leeway(self, index: Int) -> Leeway? {
  if index < @outlook.bake.logs.size { return none }
  var leeway = Leeway {}
  for later in index..@outlook.needs.size {
    (stage, need) = (@outlook.bake.recipe.stages[later], @outlook.needs[later])
    leeway.least += stage.work_minutes + need
    leeway.most += stage.work_minutes + max(need, stage.folds * stage.fold_gap + quick_minutes)
    if stage.can_chill { leeway.most += stage.max_fridge_hours * 60 + quick_minutes }
  }

  leeway
}

// The best rank that a route could come to, if it has got to `end` and has `rest` still to go. For
// a whole route, that's its rank.
fn Search.hope(self, goal: Goal, tally: Tally, end: Int, rest: Leeway?) -> Rank {
  var lateness = 0, distance = tally.cost
  if rest is some(left) {
    from = if left.most > 0 { max(end, @outlook.now) } else { end }
    target = goal.ready_by - minutes_to_spare
    lateness = max(from + left.least - goal.ready_by, 0)
    distance += max(from + left.least - target, 0) + max(target - from - left.most, 0)
  }

  Rank {
    overrun: tally.overrun,
    is_late: lateness > 0,
    puts_off: tally.puts_off,
    lateness,
    warnings: tally.warnings,
    distance,
    chills: tally.chills,
    earliness: -@start,
  }
}

fn Tally.with_chill(self) -> Tally {
  Tally { ..self, chills: @chills + 1, cost: @cost + cost_of_chill }
}

pub fn Search.rank(self, goal: Goal, plan: Plan) -> Rank {
  proved require plan.timings.size == @outlook.needs.size
  proved require chills_within_limits(plan.timings, @outlook.bake, @outlook.needs)

  var tally = @tally_beginning(Tally {}, 0, @start)
  for index, timing in plan.timings {
    tally = @tally_stage(tally, index, timing) else panic("no plan has a chill that spoils")
    if @puts_off(goal.due, index, timing) { tally.puts_off = true }
  }

  @hope(goal, tally, plan.finish(), Leeway {})
}

// The best plan that it finds within the goal's limit on over-ripening. It only tries the edges of
// her absences before it settles for trouble.
pub fn Search.best_plan_for(self, goal: Goal, adds_chills: Bool) -> Plan? {
  claim if result is some(plan) {
    plan.timings.size == @outlook.needs.size
      and chills_within_limits(plan.timings, @outlook.bake, @outlook.needs)
  }

  claim if result is some(plan) {
    plan.entries.all(entry => ends_its_stay_well(entry, @outlook.bake, @hours, @outlook.now))
  }

  // The plans without chills come first. Then those with one are quick to find, and rule out most
  // of those with more.
  rounds: List<List<Int>> = if adds_chills { [[0], [1, @outlook.needs.size]] } else { [[0]] }
  var best: Route? = none, rank = Rank { overrun: Int.max_value() }
  for counts in rounds {
    invariant if best is some(found) { @has_wishes_for(found, @outlook.needs.size, adds_chills) }

    for pass in Pass.all {
      if pass == :with_edges and not rank.has_trouble() { break }
      for most_chills in counts {
        route = @better_route(goal, rank, most_chills, pass) else continue
        rank = @hope(goal, route.tally, route.end, Leeway {})
        best = route
      }
    }
  }

  @lay_out_route(try best)
}

// The one of `starts` whose plan ranks best. The first of them is this search's own.
pub fn Search.best_start(self, goal: Goal, starts: [Int], adds_chills: Bool) -> Int {
  var best = @start, rank = @plain_rank(goal)
  searches = starts.map(start => Search { ..self, start })
  for search in searches {
    plain = search.plain_rank(goal)
    if plain < rank { (best, rank) = (search.start, plain) }
  }

  if not adds_chills { return best }
  for tried, search in searches.sorted_by(search => search.hope_with_chill(goal)) {
    if search.hope_with_chill(goal) >= rank or tried == starts_per_route * @breadth() { break }
    counts = [1, @outlook.needs.size]
    if counts.all(count => search.better_route(goal, rank, count, :with_edges) is none) { continue }

    // A start is judged by the plan that the page would show for it, which may keep to round times.
    plan = search.best_plan_for(goal, adds_chills) else continue
    shown = search.rank(goal, plan)
    if shown < rank { (best, rank) = (search.start, shown) }
  }

  best
}

fn Search.plain_rank(self, goal: Goal) -> Rank { @rank(goal, @best_plan(adds_chills: false)) }

fn Search.hope_with_chill(self, goal: Goal) -> Rank {
  @hope(goal, @tally_beginning(Tally {}, 0, @start).with_chill(), @start, @leeway(0))
}

fn Search.better_route(self, goal: Goal, to_beat: Rank, most_chills: Int, pass: Pass) -> Route? {
  claim if result is some(route) { @has_wishes_for(route, @outlook.needs.size, most_chills > 0) }

  var routes: List<Route> = [Route { end: @start, tally: @tally_beginning(Tally {}, 0, @start) }]
  for index in 0..@outlook.needs.size {
    invariant routes.all(route => @has_wishes_for(route, index, most_chills > 0))

    (ahead, rest) = (@leeway(index), @leeway(index + 1))
    branching = most_promising(
      routes.filter(route => {
        @outlook.can_chill(index)
          and route.tally.chills < most_chills
          and @hope(goal, route.tally.with_chill(), route.end, ahead) < to_beat
      }),
      @breadth(),
    )

    // Routes that end together have the same future, so only the best goes on.
    var best = Map<Int, Route>()
    for route in routes {
      invariant every _, kept in best { @has_wishes_for(kept, index + 1, most_chills > 0) }

      adds_chills = most_chills > 0 and branching.any(other => other.end == route.end)
      for next in @next_routes(goal, route, index, adds_chills, pass) {
        hope = @hope(goal, next.tally, next.end, rest)
        if hope >= to_beat { continue }
        if best.get(next.end) is some(rival) and @hope(goal, rival.tally, rival.end, rest) <= hope {
          continue
        }

        best[next.end] = next
      }
    }

    routes = best.values().sorted_by(route => @hope(goal, route.tally, route.end, rest))
  }

  routes.first()
}

// How many routes may branch in a stage. It's fewer if many stages can, to keep the page quick.
fn Search.breadth(self) -> Int {
  stages = max(@outlook.bake.recipe.stages.count(stage => stage.can_chill), 2)
  max(8 * routes_kept / (stages * stages), 3)
}

// The ways in which a route can go on through a stage.
fn Search.next_routes(
  self,
  goal: Goal,
  route: Route,
  index: Int,
  adds_chills: Bool,
  pass: Pass,
) -> List<Route> {
  proved require 0 <= index < @outlook.needs.size
  proved require @has_wishes_for(route, index, true)
  spec may_chill = adds_chills or not @has_wishes_for(route, index, false)
  claim result.all(next => @has_wishes_for(next, index + 1, may_chill))

  usual_end = if @outlook.bake.logs.get(index)?.is_in_fridge() == true {
    goal.usual_end
  } else {
    none
  }

  var found = List<Route>(), spoiled_from: Int? = none
  for wish in @choices(index, route.end, adds_chills, has_edges: pass == :with_edges) {
    if wish is some(chill) and spoiled_from == chill.from { continue }
    timing = @outlook.time_stage(index, route.end, wish)
    var tally = @tally_stage(route.tally, index, timing) else {
      spoiled_from = wish?.from
      continue
    }

    prove @outlook.gives(route.timings + [timing], @start, route.wishes + [wish])
    if pass == :round_and_clear and tally.overrun > 0 { continue }
    if usual_end is some(end)
        and timing.end > end
        and timing.warmth.by(timing.end) > @outlook.needs[index] + most_overripe {
      continue
    }

    if @puts_off(goal.due, index, timing) { tally.puts_off = true }
    found.push(Route {
      wishes: route.wishes + [wish],
      end: timing.end,
      tally,
      timings: proof_only(route.timings + [timing]),
    })
  }

  found
}
