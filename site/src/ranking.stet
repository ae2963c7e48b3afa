// The search for the plan that best meets a wanted time. It drops a route as soon as that can't
// beat the best plan that's known.
part of search

// The bread is aimed for this long before it's wanted, to allow for slow dough.
const minutes_to_spare = 60

// How many `routes` may add a chill in each stage, and how many `starts` are tried with chills.
data Effort { routes: Int, starts: Int }

// To keep the page quick, the more stages a recipe can chill, the less is tried. The first row
// covers a whole week of starts.
table effort_for(stages_to_chill: Int) -> Effort {
  0..=2 => Effort { routes: 48, starts: 384 }
  3     => Effort { routes: 21, starts: 168 }
  4     => Effort { routes: 12, starts: 96 }
  5     => Effort { routes: 7, starts: 56 }
  6     => Effort { routes: 5, starts: 40 }
  else  => Effort { routes: 3, starts: 24 }
}

fn Search.effort(self) -> Effort {
  effort_for(@outlook.bake.recipe.stages.count(stage => stage.can_chill))
}

// Dough that's in the fridge may only get over-ripe if its stage is over by `usual_end`, as it
// would be with no wanted time.
pub data Goal { ready_by: Int, usual_end: Int? = none }

// The lowest is the best, and the first field counts most. So a step that's due is only put off to
// lessen the overrun, or to have the bread in time.
pub data Rank {
  overrun: Int,
  is_late: Bool = false,
  puts_off: Bool = false,
  lateness: Int = 0,
  warnings: Int = 0,
  distance: Int = 0,
  chills: Int = 0,
  earliness: Int = 0,
}

pub Rank is Ordered

fn Rank.has_trouble(self) -> Bool { @overrun > 0 or @is_late or @puts_off }

// The least and the most time that some stages can take.
data Leeway { least: Int = 0, most: Int = 0 }

// For the stages from `index` on. It's none if the first of them has begun.
fn Search.leeway(self, index: Int) -> Leeway? {
  if index < @outlook.bake.logs.size { return none }
  var leeway = Leeway {}
  for later in index..@outlook.needs.size {
    (stage, need) = (@outlook.bake.recipe.stages[later], @outlook.needs[later])
    leeway.least += stage.work_minutes + need
    leeway.most += stage.work_minutes + max(need, stage.folds * stage.fold_gap + quick_minutes)
    if stage.can_chill { leeway.most += longest_stay(stage) + quick_minutes }
  }

  leeway
}

// The best rank that a route could come to, if it has got to `end` and has `rest` still to go. For
// a whole route, that's its rank.
fn Search.hope(self, goal: Goal, tally: Tally, end: Int, rest: Leeway?) -> Rank {
  var lateness = 0, distance = tally.cost
  if rest is some(left) {
    from = if left.most > 0 { max(end, @outlook.now) } else { end }
    target = goal.ready_by - minutes_to_spare
    lateness = max(from + left.least - goal.ready_by, 0)
    distance += max(from + left.least - target, 0) + max(target - from - left.most, 0)
  }

  Rank {
    overrun: tally.overrun,
    is_late: lateness > 0,
    puts_off: tally.puts_off,
    lateness,
    warnings: tally.warnings,
    distance,
    chills: tally.chills,
    earliness: -@start,
  }
}

fn Tally.with_chill(self) -> Tally {
  Tally { ..self, chills: @chills + 1, cost: @cost + cost_of_chill }
}

pub fn Search.rank(self, goal: Goal, plan: Plan) -> Rank {
  proved require plan.timings.size == @outlook.needs.size
  proved require chills_within_limits(plan.timings, @outlook.bake, @outlook.needs)

  var tally = @empty_route().tally
  for index, timing in plan.timings {
    tally = @tally_stage(tally, index, timing) else panic("no plan has a chill that spoils")
  }

  @hope(goal, tally, plan.finish(), Leeway {})
}

// The best route so far, and the rank that another has to beat.
data Leader { route: Route? = none, rank: Rank = Rank { overrun: Int.max_value() } }

// The best plan that it finds within the goal's limit on over-ripening.
pub fn Search.timely_plan(self, goal: Goal, uses_fridge: Bool) -> Plan? {
  claim if result is some(plan) {
    plan.timings.size == @outlook.needs.size and @keeps_the_limits(plan)
  }

  plain = @challenge(Leader {}, goal, adds_chills: false)
  best = if uses_fridge { @challenge(plain, goal, adds_chills: true) } else { plain }
  @lay_out_route(try best.route)
}

// It only tries the edges of her absences before it settles for trouble.
fn Search.challenge(self, take leader: Leader, goal: Goal, adds_chills: Bool) -> Leader {
  proved require if leader.route is some(route) {
    @has_wishes_for(route, @outlook.needs.size, adds_chills)
  }

  claim if result.route is some(route) { @has_wishes_for(route, @outlook.needs.size, adds_chills) }

  for pass in Pass.all {
    if pass == :with_edges and not leader.rank.has_trouble() { break }
    for most_chills in @chills_to_allow(adds_chills) {
      route = @better_route(goal, leader.rank, most_chills, pass) else continue
      leader = Leader { rank: @hope(goal, route.tally, route.end, Leeway {}), route }
    }
  }

  leader
}

// Routes with one chill come first, since they're quick to find and rule out most of those with
// more.
fn Search.chills_to_allow(self, adds_chills: Bool) -> List<Int> {
  if adds_chills { [1, @outlook.needs.size] } else { [0] }
}

// The one of `starts` whose plan ranks best. The first of them is this search's own.
pub fn Search.best_start(self, goal: Goal, starts: [Int], adds_chills: Bool) -> Int {
  var best = @start, rank = @plain_rank(goal)
  searches = starts.map(start => Search { ..self, start })
  for search in searches {
    plain = search.plain_rank(goal)
    if plain < rank { (best, rank) = (search.start, plain) }
  }

  if not adds_chills { return best }
  for tried, search in searches.sorted_by(search => search.hope_with_chill(goal)) {
    if search.hope_with_chill(goal) >= rank or tried == @effort().starts { break }
    counts = @chills_to_allow(adds_chills)
    if counts.all(count => search.better_route(goal, rank, count, :with_edges) is none) { continue }

    // A start is judged by the plan that the page would show for it, which may keep to round times.
    plan = search.timely_plan(goal, adds_chills) else continue
    shown = search.rank(goal, plan)
    if shown < rank { (best, rank) = (search.start, shown) }
  }

  best
}

fn Search.plain_rank(self, goal: Goal) -> Rank {
  @rank(goal, @best_plan(adds_chills: false) else panic("no step is due before the start"))
}

fn Search.hope_with_chill(self, goal: Goal) -> Rank {
  @hope(goal, @empty_route().tally.with_chill(), @start, @leeway(0))
}

fn Search.better_route(self, goal: Goal, to_beat: Rank, most_chills: Int, pass: Pass) -> Route? {
  claim if result is some(route) { @has_wishes_for(route, @outlook.needs.size, most_chills > 0) }

  var routes: List<Route> = [@empty_route()]
  for index in 0..@outlook.needs.size {
    invariant routes.all(route => @has_wishes_for(route, index, most_chills > 0))

    (ahead, rest) = (@leeway(index), @leeway(index + 1))
    branching = most_promising(
      routes.filter(route => {
        @outlook.can_chill(index)
          and route.tally.chills < most_chills
          and @hope(goal, route.tally.with_chill(), route.end, ahead) < to_beat
      }),
      @effort().routes,
    )

    // Routes that end together have the same future, so only the best goes on.
    var best = Map<Int, Route>()
    for route in routes {
      invariant every _, kept in best { @has_wishes_for(kept, index + 1, most_chills > 0) }

      adds_chills = most_chills > 0 and branching.any(other => other.end == route.end)
      for leg in @legs(route, index, adds_chills, pass) {
        end = leg.timing.end
        hope = @hope(goal, leg.tally, end, rest)
        if hope >= to_beat or @holds_too_long(goal, index, leg.timing) { continue }
        if best.get(end) is some(rival) and @hope(goal, rival.tally, end, rest) <= hope { continue }
        best[end] = route.followed_by(leg)
      }
    }

    routes = best.values().sorted_by(route => @hope(goal, route.tally, route.end, rest))
  }

  routes.first()
}

// Whether dough that's in the fridge would get over-ripe just for the sake of the wanted time.
fn Search.holds_too_long(self, goal: Goal, index: Int, timing: Timing) -> Bool {
  usual_end = goal.usual_end else return false
  @outlook.bake.logs.get(index)?.is_in_fridge() == true
    and timing.end > usual_end
    and is_overripe(past_ready(timing, @outlook.needs[index]))
}
