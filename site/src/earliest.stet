// The search for the earliest bread, among the plans with the least overrun.
part of search

// A warning costs more than anything else that decides between equal overruns.
const cost_of_clash = 100_000

// The search goes a stage at a time, and carries this many routes on to the next. The second pass
// keeps up to twice as many, and all of them where they won't branch.
const routes_kept = 24

// The lowest is the best.
fn Tally.score(self, end: Int) -> (Int, Int) { (@overrun, @warnings * cost_of_clash + @cost + end) }

fn Route.score(self) -> (Int, Int) { @tally.score(@end) }

// The plan for when no time is wanted. It proposes chills only if they lessen the overrun. If a
// step is due, it has that step done now, and is none if the rules about chills leave no such plan.
pub fn Search.earliest_plan(self, uses_fridge: Bool) -> Plan? {
  claim result is not none or @due is not none
  claim if result is some(plan) { @keeps_the_limits(plan) }

  plain = @best_plan(adds_chills: false)
  if plain?.warnings().is_empty() == true or not uses_fridge { return plain }

  chilled = @best_plan(adds_chills: true) else return plain
  is_needless =
    plain is some(plan) and (plan == chilled or plan.overrun(@hours) <= chilled.overrun(@hours))
  if is_needless { plain } else { chilled }
}

// Whether that plan has no warnings.
pub fn Search.has_clear_plan(self, uses_fridge: Bool) -> Bool {
  @best_plan(adds_chills: false)?.warnings().is_empty() == true
    or (uses_fridge and @best_plan(adds_chills: true)?.warnings().is_empty() == true)
}

// Without `adds_chills`, it only chooses when to end a stay that has already begun.
fn Search.best_plan(self, adds_chills: Bool) -> Plan? {
  claim result is not none or @due is not none
  claim if result is some(plan) { @keeps_the_limits(plan) }

  var routes = @routes(adds_chills, :round_and_clear)
  if routes.is_empty() { routes = @routes(adds_chills, :with_edges) }
  @lay_out_route(try routes.first())
}

// Routes through the whole bake that put off no step that's due, with the best first.
fn Search.routes(self, adds_chills: Bool, pass: Pass) -> List<Route> {
  claim result.all(route => @has_wishes_for(route, @outlook.needs.size, adds_chills))

  // With no step to keep due, the second pass never gives up, so there's always a plan to show.
  spec may_give_up = pass == :round_and_clear or @due is not none
  claim may_give_up or not result.is_empty()

  var routes: List<Route> = [@empty_route()]
  for index in 0..@outlook.needs.size {
    // Each route has one of the choices for each stage so far.
    invariant routes.all(route => @has_wishes_for(route, index, adds_chills))
    invariant routes.all(route => not route.tally.puts_off)

    // Routes that end together have the same future, so only the best goes on. For the first pass,
    // the same half hour is near enough.
    var best = Map<Int, Route>()
    for routes_tried, route in routes {
      invariant may_give_up or routes_tried == 0 or best.size > 0
      invariant every _, kept in best {
        @has_wishes_for(kept, index + 1, adds_chills) and not kept.tally.puts_off
      }

      for tried, leg in @legs(route, index, adds_chills, pass) {
        invariant may_give_up or tried == 0 or best.size > 0
        invariant every _, kept in best {
          @has_wishes_for(kept, index + 1, adds_chills) and not kept.tally.puts_off
        }

        if leg.tally.puts_off { continue }
        end = leg.timing.end
        slot = if pass == :round_and_clear { end / 30 } else { end }
        if best.get(slot) is some(rival) and rival.score() <= leg.tally.score(end) { continue }
        best[slot] = route.followed_by(leg)
      }
    }

    routes = best.values().sorted_by(route => route.score())
    if pass == :round_and_clear {
      routes.truncate(routes_kept)
    } else if adds_chills and @outlook.bake.recipe.stages.get(index + 1)?.can_chill == true {
      routes = most_promising(routes, routes_kept)
    }
  }

  routes
}
