// What the search knows of its routes and its choices.
part of search

spec fn Search.has_wishes_for(self, route: Route, stages: Int, adds_chills: Bool) -> Bool {
  route.wishes.size == stages
    and (adds_chills or only_ends_stays(route.wishes, @outlook.bake))
    and every index, wish in route.wishes { @is_good_wish(wish, index) }
    and route.timings.size == stages
    and route.end == (route.timings.last()?.end else @start)
    and @outlook.gives(route.timings, @start, route.wishes)
    and chills_within_limits(route.timings, @outlook.bake, @outlook.needs)
}

spec fn Search.is_good_leg(self, leg: Leg, route: Route, index: Int, adds_chills: Bool) -> Bool {
  @is_good_wish(leg.wish, index)
    and (adds_chills or leg.wish is none or @outlook.bake.logs.get(index)?.chilled is not none)
    and @outlook.time_stage(index, route.end, leg.wish) == leg.timing
    and chill_is_within_limits(leg.timing, index, @outlook.bake, @outlook.needs)
    and (@due is not none or leg.tally.puts_off == route.tally.puts_off)
}

// The two promises that are up to the search, and not to `lay_out`.
spec fn Search.keeps_the_limits(self, plan: Plan) -> Bool {
  chills_within_limits(plan.timings, @outlook.bake, @outlook.needs)
    and plan.entries.all(entry => ends_its_stay_well(entry, @outlook.bake, @hours, @outlook.now))
}

// So the plan that's laid out has the timings that the search judged.
proof fn wishes_decide_timings(
  outlook: Outlook,
  laid_out: [Timing],
  judged: [Timing],
  start: Int,
  wishes: [Chill?],
) {
  require outlook.gives(laid_out, start, wishes) and outlook.gives(judged, start, wishes)
  claim every index in 0..min(laid_out.size, judged.size) { laid_out[index] == judged[index] }
}

// If this stage's dough is in the fridge, the wish keeps `ends_its_stay_well`, going by the diary.
spec fn Search.is_good_wish(self, wish: Chill?, index: Int) -> Bool {
  (soonest, limit) = rest_of_stay(@outlook.bake, index, @outlook.now) else return true
  to = wish?.to else return false
  if @outlook.bake.left_until is some(chosen)
      and not keeps_to_her_time(to, chosen, @hours, soonest, limit) {
    return false
  }

  has_free_time = any at: Int { soonest <= at <= limit and @diary.has_trip_at(at) }
  if has_free_time {
    soonest <= to <= limit and @diary.has_trip_at(to)
  } else {
    to == max(limit, soonest)
  }
}

// A chill that's wished for at `from` needn't be put off.
spec fn Search.is_late_enough(self, from: Int, index: Int, earliest: Int) -> Bool {
  stage = @outlook.bake.recipe.stages.get(index) else return false
  begin = @outlook.bake.logs.get(index)?.began else max(earliest, @outlook.now)
  from >= max(@outlook.soonest_folded(index, begin + stage.work_minutes), @outlook.now)
}
