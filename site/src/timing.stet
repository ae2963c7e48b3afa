// Works out the times within one stage, going on from whatever has been recorded.
import ./bake { Bake, Chore, StageLog }
import ./jar { warm_minutes }
import ./promises { ends_when_ready }
import ./recipe { Stage }
import ./warmth { Chill, Warmth }

// A fold, or a trip to the fridge.
pub const quick_minutes = 5

// Dough has to relax between folds, even when they're hurried.
const shortest_fold_gap = 15

pub fn hands_on_minutes(stage: Stage, chore: Chore) -> Int {
  claim result >= 1

  if chore == :begin { stage.work_minutes } else { quick_minutes }
}

// `warmth` starts when the hands-on work is over. At `end`, the next stage can begin.
pub data Timing { begin: Int, folds: List<Int>, warmth: Warmth, end: Int }

// When the stage's first work and all of its folds are over.
pub fn Timing.folded(self) -> Int { (@folds.last() else return @warmth.start) + quick_minutes }

pub fn Timing.time_of(self, chore: Chore) -> Int? {
  match chore {
    :begin => @begin
    :fold(number) => @folds.get(number)
    :chill => @warmth.chill?.from
    :take_out => @warmth.chill?.to
  }
}

pub spec fn Timing.end_of_folds(self) -> Int { end_of(@folds, @warmth.start) }

spec fn end_of(folds: [Int], start: Int) -> Int {
  if folds.is_empty() { start } else { folds[folds.size - 1] + 5 }
}

// When the last of the stage's steps is over.
pub spec fn Timing.hands_free(self) -> Int {
  if @warmth.chill is some(chill) { chill.to + 5 } else { @end_of_folds() }
}

// A timing has all of its stage's folds, any chill that was recorded, and no forbidden one.
pub spec fn Timing.suits(self, bake: Bake, index: Int) -> Bool {
  stage = bake.recipe.stages.get(index) else return false
  was_chilled = bake.logs.get(index)?.chilled is not none
  @folds.size == stage.folds
    and if @warmth.chill is none { not was_chilled } else { stage.can_chill }
}

// Each time is the recorded one, or else it's neither in the past nor before the work ahead of it
// is over.
pub spec fn Timing.goes_on_from(self, bake: Bake, index: Int, now: Int) -> Bool {
  stage = bake.recipe.stages.get(index) else return false
  log = bake.logs.get(index)

  goes_on(@begin, log?.began, now, now)
    and @warmth.start == @begin + stage.work_minutes
    and folds_go_on(@folds, bake, index, @warmth.start, now)
    and if @warmth.chill is some(stay) {
      goes_on(stay.from, log?.chilled, @end_of_folds(), now)
        and goes_on(stay.to, log?.taken_out, stay.from + 5, now)
    }
    and if bake.logs.get(index + 1) is some(next) {
      @end == next.began and @warmth.chill?.to == log?.taken_out
    } else {
      @end >= @hands_free()
    }
}

spec fn folds_go_on(folds: [Int], bake: Bake, index: Int, start: Int, now: Int) -> Bool {
  every number, at in folds {
    goes_on(
      at,
      bake.logs.get(index)?.folds.get(number),
      if number == 0 { start } else { folds[number - 1] + 5 },
      now,
    )
  }
}

spec fn goes_on(at: Int, recorded: Int?, hands_free: Int, now: Int) -> Bool {
  if recorded is none { at >= max(hands_free, now) } else { recorded == at }
}

// A bake as it stands now, with the warm minutes that each of its stages needs.
pub data Outlook { bake: Bake, needs: List<Int>, now: Int }

pub fn Outlook.new(bake: Bake, now: Int) -> Outlook {
  Outlook { bake, needs: warm_minutes(bake), now }
}

// Times a stage that can begin at `earliest`. `wish` is a stay in the fridge, which is followed as
// far as the recipe and the log allow.
pub fn Outlook.time_stage(self, index: Int, earliest: Int, wish: Chill?) -> Timing {
  require 0 <= index < @bake.recipe.stages.size
  claim result.suits(@bake, index) and result.goes_on_from(@bake, index, @now)
  claim index < @bake.logs.size or result.begin == max(earliest, @now)
  claim ends_when_ready(result, index, @bake, @needs)

  // The folds are hurried for a chill, so it's only put off if they couldn't be over in time.
  spec soonest = @soonest_folded(index, result.warmth.start)
  claim result.end_of_folds() >= soonest
  claim if wish is some(chill) and @can_chill(index) and chill.from >= soonest {
    result.end_of_folds() <= chill.from
  }

  begin = @bake.logs.get(index)?.began else max(earliest, @now)
  start = begin + @bake.recipe.stages[index].work_minutes
  granted = if @can_chill(index) { wish } else { none }
  folds = @time_folds(index, start, granted?.from else (start + @needs[index]))
  var timing = Timing { begin, folds, warmth: Warmth { start }, end: start }
  timing.warmth.chill = @time_chill(index, timing.folded(), granted)
  hands_free = timing.warmth.chill.map(chill => chill.to + quick_minutes) else timing.folded()
  ready = max(timing.warmth.reaches(@needs[index]), hands_free)
  timing.end = @bake.logs.get(index + 1)?.began else ready
  timing
}

// Each stage is timed by its wish, from the end of the stage before it.
pub spec fn Outlook.gives(self, timings: [Timing], start: Int, wishes: [Chill?]) -> Bool {
  every index, timing in timings {
    earliest = if index == 0 { start } else { timings[index - 1].end }
    wish = if index < wishes.size { wishes[index] } else { none }
    index < @bake.recipe.stages.size and @time_stage(index, earliest, wish) == timing
  }
}

// Whether the recipe lets this stage be chilled, and the stage isn't over.
pub fn Outlook.can_chill(self, index: Int) -> Bool {
  @bake.recipe.stages[index].can_chill and index >= @bake.logs.size - 1
}

// Folds that wouldn't be over by the deadline move closer together. None is ever dropped.
fn Outlook.time_folds(self, index: Int, start: Int, deadline: Int) -> List<Int> {
  require 0 <= index < @bake.recipe.stages.size
  claim result.size == @bake.recipe.stages[index].folds
  claim folds_go_on(result, @bake, index, start, @now)
  claim end_of(result, start) >= @soonest_folded(index, start)
  claim if deadline >= @soonest_folded(index, start) { end_of(result, start) <= deadline }

  stage = @bake.recipe.stages[index]
  var folds = List<Int>()
  if @bake.logs.get(index) is some(log) { folds.extend(log.folds) }
  while folds.size < stage.folds {
    invariant if deadline >= @soonest_folded(index, start) {
      hurried_end(stage, folds, start, @now) <= deadline
    }

    previous = folds.last() else start
    room = (deadline - quick_minutes - previous) / (stage.folds - folds.size)
    gap = min(max(room, shortest_fold_gap), stage.fold_gap)
    folds.push(max(previous + gap, @now))
  }

  folds
}

// When a stage's folds would be over if all that haven't been recorded were hurried.
pub spec fn Outlook.soonest_folded(self, index: Int, start: Int) -> Int {
  stage = @bake.recipe.stages.get(index) else return start
  log = @bake.logs.get(index) else return hurried_end(stage, [], start, @now)
  hurried_end(stage, log.folds, start, @now)
}

spec fn hurried_end(stage: Stage, folds: [Int], start: Int, now: Int) -> Int {
  if folds.size >= stage.folds { return end_of(folds, start) }
  gap = min(15, stage.fold_gap)
  max((folds.last() else start) + gap, now) + (stage.folds - folds.size - 1) * gap + 5
}

fn Outlook.time_chill(self, index: Int, folded: Int, wish: Chill?) -> Chill? {
  log: read StageLog? = @bake.logs.get(index)
  from = log?.chilled else max((try wish).from, max(folded, @now))
  to = log?.taken_out else max(wish?.to else @now, max(from + quick_minutes, @now))
  Chill { from, to }
}
