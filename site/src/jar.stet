// What the jar says about a rise, and what that means for the stages after it.
import ./bake { Bake, Reading, StageLog }
import ./recipe { Stage }
import ./rise { Curve, Marks, Sample }
import ./warmth { Chill, Warmth }

// A jar has fallen while its latest reading is this many millimeters under its highest, or more.
const least_fall = 5

pub data Jar { stage: Int, readings: List<Reading>, expected: Curve, curve: Curve, marks: Marks? }

pub fn Jar.is_ready(self) -> Bool {
  marks = @marks else return false
  @readings.any(reading => reading.height >= marks.target)
}

// The first reading is only at the mark if it came so late that the start was guessed from it.
fn Jar.is_ready_by_guess(self) -> Bool {
  claim not result or @is_ready()

  // Dough is never taken to have reached its mark unless it was seen to grow.
  claim if @is_ready() and not result {
    @readings.any(reading => reading.height > @readings[0].height)
  }

  (some(first), some(marks)) = (@readings.first(), @marks) else return false
  first.height >= marks.target
}

// The earliest of the highest readings, if the jar has fallen. Either a reading was a slip or the
// dough has peaked, and the readings can't tell which.
fn Jar.fallen_from(self) -> Reading? {
  claim (result is not none) == has_fallen(@readings)

  latest = try @readings.last()
  highest = try @readings.map(reading => reading.height).max()
  if highest - latest.height < least_fall { return none }
  @readings.first_where(reading => reading.height == highest)
}

// The one thing that the readings have to say about the dough.
pub type Finding = unread | under_mark(Int) | at_mark | at_mark_by_guess | fallen_from(Reading)

// All that the page shows of a jar is decided here, and the views only put it into words. The other
// fields go by the marks alone, whether or not the jar has fallen.
pub data Report {
  finding: Finding,
  wants_readings: Bool,
  // It's false if the first reading was at the mark, since the growth is then all guess.
  shows_growth: Bool,
  guessed_start: Int?,
}

pub fn Jar.report(self) -> Report {
  // A fall outranks whatever the marks say.
  claim (result.finding is :fallen_from(_)) == has_fallen(@readings)

  (is_ready, is_by_guess) = (@is_ready(), @is_ready_by_guess())
  Report {
    finding: finding_for(@fallen_from(), @marks, is_ready, is_by_guess),
    wants_readings: not is_ready,
    shows_growth: not is_by_guess,
    guessed_start: if @marks is some(marks) and marks.is_guess { marks.start } else { none },
  }
}

table finding_for(fall: Reading?, marks: Marks?, is_ready: Bool, is_by_guess: Bool) -> Finding {
  some(peak) | _           | _     | _     => :fallen_from(peak)
  none       | none        | _     | _     => :unread
  none       | some(known) | false | _     => :under_mark(known.target)
  none       | some(_)     | true  | false => :at_mark
  none       | some(_)     | true  | true  => :at_mark_by_guess
}

pub fn Jar.is_over(self, bake: Bake) -> Bool { @stage < bake.logs.size - 1 }

// The warm minutes that the dough had had when a reading was taken.
spec fn ripeness_at(reading: Reading, log: StageLog, stage: Stage) -> Int {
  start = log.began + stage.work_minutes
  cold = if log.chilled is some(from) {
    max(min(reading.at, (log.taken_out else reading.at) + 45) - max(start, from + 45), 0)
  } else {
    0
  }

  max(reading.at - start, 0) - cold + cold / 12
}

pub fn jar_in(bake: Bake, index: Int) -> Jar {
  // The recipe's time stands until the jar is read. Then the rise is over by the first reading at
  // the mark, and otherwise goes on past the last one.
  claim match (bake.logs.get(index), result.marks) {
    (some(log), some(marks)) => match log.readings.first_where(
      reading => reading.height >= marks.target
    ) {
      some(ready) => result.curve.minutes <= ripeness_at(ready, log, bake.recipe.stages[index])
      none => log.readings.last() is some(last)
        and result.curve.minutes > ripeness_at(last, log, bake.recipe.stages[index])
    }
    (some(log), none) =>
      log.readings.is_empty() and result.curve.minutes == bake.recipe.stages[index].wait_minutes
    (none, _) => result.curve.minutes == bake.recipe.stages[index].wait_minutes
  }

  stage = bake.recipe.stages[index]
  expected = Curve { percent: stage.target_percent, minutes: stage.wait_minutes }
  log = bake.logs.get(index)
    else return Jar { stage: index, readings: [], expected, curve: expected, marks: none }

  samples = log.readings.map(reading => {
    chill = log.chilled.map(from => Chill { from, to: log.taken_out else reading.at })
    warmth = Warmth { start: log.began + stage.work_minutes, chill }
    Sample { minutes: warmth.by(reading.at), height: reading.height }
  })

  fit = rise.fit(expected, samples)
  Jar { stage: index, readings: log.readings, expected, curve: fit.curve, marks: fit.marks }
}

// The jar of the latest rise that has begun, or else of the first one to come.
pub fn current_jar(bake: Bake) -> Jar? {
  stages = bake.recipe.stages
  begun = stages[..bake.logs.size].find_last_where(stage => stage.wait == :rise)
  jar_in(bake, begun else try stages.find_where(stage => stage.wait == :rise))
}

// The warm minutes that each stage's wait needs. A proof stretches or shrinks as the last rise that
// was measured did, but by no more than a factor of two. It doesn't stretch if that jar has fallen.
pub fn warm_minutes(bake: Bake) -> List<Int> {
  claim result.size == bake.recipe.stages.size
  claim every index, need in result { is_forecast(need, bake, index) }
  claim every index, stage in bake.recipe.stages {
    if stage.wait == :proof and follows_a_fall(bake, index) { result[index] <= stage.wait_minutes }
  }

  var needs = List<Int>(), pace_percent = 100
  for index, stage in bake.recipe.stages {
    invariant needs.size == index and 50 <= pace_percent <= 200
    invariant if follows_a_fall(bake, index) { pace_percent <= 100 }

    match stage.wait {
      :rest => needs.push(stage.wait_minutes)
      :proof => needs.push(stage.wait_minutes * pace_percent / 100)
      :rise => {
        jar = jar_in(bake, index)
        needs.push(jar.curve.minutes)
        if jar.readings.size >= 2 {
          slowest = if jar.fallen_from() is none { 200 } else { 100 }
          pace_percent = (100 * jar.curve.minutes / max(stage.wait_minutes, 1)).clamp(50, slowest)
        }
      }
    }
  }

  needs
}

spec fn is_forecast(need: Int, bake: Bake, index: Int) -> Bool {
  stage = bake.recipe.stages.get(index) else return false
  match stage.wait {
    :rest => need == stage.wait_minutes
    :proof => stage.wait_minutes / 2 <= need <= stage.wait_minutes * 2
    :rise => need == jar_in(bake, index).curve.minutes
  }
}

// Whether the last rise that was measured before this stage has fallen.
spec fn follows_a_fall(bake: Bake, index: Int) -> Bool {
  if index <= 0 { return false }
  if bake.recipe.stages.get(index - 1)?.wait == :rise
      and bake.logs.get(index - 1) is some(log)
      and log.readings.size >= 2 {
    return has_fallen(log.readings)
  }

  follows_a_fall(bake, index - 1)
}

spec fn has_fallen(readings: [Reading]) -> Bool {
  readings.last() is some(latest) and readings.any(reading => reading.height >= latest.height + 5)
}
