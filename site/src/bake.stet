// What has really happened to one batch of dough. Nothing here knows about the forecast.
import json { Json }
import ./promises { comes_before }
import ./recipe { Recipe }

// Folds are numbered from 0 in each stage.
pub type Chore = begin | fold(Int) | chill | take_out

// One thing for the baker to do. `stage` is a position in the recipe.
pub data Step { stage: Int, chore: Chore }

pub type Millimeters = Int where 5 <= it <= 500, "Enter a whole number from 5 to 500."
pub data Reading { at: Int, height: Millimeters }

// The times that were recorded in one stage.
pub data StageLog {
  began: Int,
  folds: List<Int> = [],
  chilled: Int? = none,
  taken_out: Int? = none,
  readings: List<Reading> = [],
}

pub fn StageLog.time_of(self, chore: Chore) -> Int? {
  match chore {
    :begin => @began
    :fold(number) => @folds.get(number)
    :chill => @chilled
    :take_out => @taken_out
  }
}

spec fn StageLog.has_step_at(self, at: Int) -> Bool {
  @began == at or @folds.has(at) or @chilled == at or @taken_out == at
}

// The times of its steps and its readings.
fn StageLog.times(self) -> List<Int> {
  var times = [@began] + @folds + @readings.map(reading => reading.at)
  if @chilled is some(at) { times.push(at) }
  if @taken_out is some(at) { times.push(at) }
  times
}

pub fn StageLog.is_in_fridge(self) -> Bool { @chilled is not none and @taken_out is none }

fn StageLog.last_chore(self) -> Chore {
  if @taken_out is not none { return :take_out }
  if @chilled is not none { return :chill }
  if @folds.is_empty() { :begin } else { :fold(@folds.size - 1) }
}

// A bake has its own copy of the recipe, and a log for each stage that has begun. `left_until` is
// the time that the baker has chosen for the dough to come out of the fridge.
pub type Bake {
  pub readonly recipe: Recipe,
  pub readonly logs: List<StageLog>,
  pub readonly left_until: Int? = none,
}
  claim @logs.size <= @recipe.stages.size
  claim every index, log in @logs { log.folds.size <= @recipe.stages[index].folds }
  // No stage is left, and no dough is chilled, before all of that stage's folds are done.
  claim every index, log in @logs {
    if index < @logs.size - 1 or log.chilled is not none {
      log.folds.size == @recipe.stages[index].folds
    }
  }
  claim every index, log in @logs { log.chilled is none or @recipe.stages[index].can_chill }
  claim every log in @logs { log.taken_out is none or log.chilled is not none }
  // No stage is left with its dough still in the fridge.
  claim every index, log in @logs { index == @logs.size - 1 or not log.is_in_fridge() }
  // Her choice never outlasts the stay that it was made for.
  claim @left_until is none or @logs.last()?.is_in_fridge() == true

pub Bake is Json

pub fn Bake.new(recipe: Recipe) -> Bake { Bake { recipe, logs: [] } }

pub fn Bake.has_begun(self) -> Bool { not @logs.is_empty() }

pub fn Bake.is_in_fridge(self) -> Bool { @logs.last()?.is_in_fridge() == true }

pub fn Bake.time_of(self, step: Step) -> Int? { (try @logs.get(step.stage)).time_of(step.chore) }

spec fn Bake.has_reading(self, stage: Int, reading: Reading) -> Bool {
  @logs.get(stage) is some(log) and log.readings.has(reading)
}

pub spec fn Bake.has_record_at(self, at: Int) -> Bool {
  @logs.any(log => log.has_step_at(at) or log.readings.any(reading => reading.at == at))
}

pub fn Bake.last_step(self) -> Step? {
  claim (result is none) == @logs.is_empty()
  claim if result is some(last) {
    @time_of(last) is not none
      and every step: Step { @time_of(step) is none or not comes_before(last, step) }
  }

  Step { stage: @logs.size - 1, chore: (try @logs.last()).last_chore() }
}

pub fn Bake.last_time(self) -> Int? { @time_of(try @last_step()) }

// The time of the latest step or reading. It leaves out any after `now`, which there can be if the
// clock has been put back.
pub fn Bake.last_record_by(self, now: Int) -> Int? {
  claim if result is some(last) { last <= now and @has_record_at(last) }
  claim every at: Int {
    if at <= now and @has_record_at(at) { result is some(last) and at <= last }
  }

  @logs.flat_map(log => log.times()).filter(at => at <= now).max()
}

// The steps that the baker could do now, whether or not the plan proposes them.
pub fn Bake.open_steps(self) -> List<Step> {
  claim every step: Step { result.has(step) == @is_open(step) }

  log = @logs.last() else return [Step { stage: 0, chore: :begin }]
  stage = @logs.size - 1
  nearby = [
    Step { stage, chore: :fold(log.folds.size) },
    Step { stage, chore: :take_out },
    Step { stage: stage + 1, chore: :begin },
    Step { stage, chore: :chill },
  ]
  nearby.filter(step => @is_open(step))
}

pub fn Bake.is_open(self, step: Step) -> Bool {
  log = @logs.last() else return step == Step { stage: 0, chore: :begin }
  current = @logs.size - 1
  stage = @recipe.stages[current]
  is_folded = log.folds.size == stage.folds
  match step.chore {
    :begin => step.stage == current + 1
      and step.stage < @recipe.stages.size
      and is_folded
      and not log.is_in_fridge()
    :fold(number) => step.stage == current and not is_folded and number == log.folds.size
    :chill => step.stage == current and is_folded and stage.can_chill and log.chilled is none
    :take_out => step.stage == current and log.is_in_fridge()
  }
}

// Refuses a step that isn't open, such as one that's pressed twice, and a time before the last one.
pub fn Bake.record(edit self, step: Step, at: Int) -> Bool {
  claim result == ((old self).is_open(step) and at >= ((old self).last_time() else at))
  claim if result {
    @time_of(step) == at and (old self).time_of(step) is none and @left_until is none
  } else {
    identical(self, old self)
  }

  claim every other: Step {
    other == step or @time_of(other) == (old self).time_of(other)
  }

  claim @recipe == old @recipe
  claim every stage: Int, reading: Reading {
    @has_reading(stage, reading) == (old self).has_reading(stage, reading)
  }

  if not @is_open(step) or at < (@last_time() else at) { return false }
  @left_until = none
  match step.chore {
    :begin => @logs.push(StageLog { began: at })
    :fold(_) => @logs[step.stage].folds.push(at)
    :chill => @logs[step.stage].chilled = at
    :take_out => @logs[step.stage].taken_out = at
  }

  true
}

// Takes back the last step. If that began a stage, its readings go too.
pub fn Bake.undo(edit self) {
  claim every step: Step {
    @time_of(step) == if (old self).last_step() == step { none } else { (old self).time_of(step) }
  }

  claim @recipe == old @recipe
  claim every stage: Int, reading: Reading {
    @has_reading(stage, reading) == ((old self).has_reading(stage, reading) and stage < @logs.size)
  }

  claim @left_until is none

  step = @last_step() else return
  @left_until = none
  match step.chore {
    :begin => _ = @logs.pop()
    :fold(_) => _ = @logs[step.stage].folds.pop()
    :chill => @logs[step.stage].chilled = none
    :take_out => @logs[step.stage].taken_out = none
  }
}

// Chooses when the dough that's in the fridge comes out, or with none, leaves that to the plan.
pub fn Bake.leave_until(edit self, at: Int?) {
  claim @left_until == if @is_in_fridge() { at } else { none }
  claim identical(self, Bake { ..old self, left_until: @left_until })

  if @is_in_fridge() { @left_until = at }
}

pub fn Bake.is_rising(self) -> Bool {
  @has_begun() and @recipe.stages[@logs.size - 1].wait == :rise
}

// Whether this stage has a reading later than `at`, as it can if the clock has been put back.
pub fn Bake.is_measured_after(self, at: Int) -> Bool {
  @logs.last() is some(log) and log.readings.any(reading => reading.at > at)
}

// A second reading in the same minute corrects the first, and one from before the last is refused.
pub fn Bake.measure(edit self, reading: Reading) {
  claim every step: Step { @time_of(step) == (old self).time_of(step) }
  claim @recipe == old @recipe
  claim @left_until == old @left_until
  spec is_in_order = every other: Reading {
    not (old self).has_reading(old @logs.size - 1, other) or other.at <= reading.at
  }

  claim every stage: Int, other: Reading {
    is_logged =
      is_in_order and (old self).is_rising() and stage == @logs.size - 1 and other.at == reading.at
    @has_reading(stage, other)
      == if is_logged { other == reading } else { (old self).has_reading(stage, other) }
  }

  // The marks go by a stage's first reading, and none from another minute ever takes its place.
  claim every stage, log in old @logs {
    if log.readings.first() is some(first) and first.at != reading.at {
      @logs[stage].readings.first() == first
    }
  }

  if not @is_rising() or @is_measured_after(reading.at) { return }
  edit readings = @logs[@logs.size - 1].readings
  readings.retain(other => other.at != reading.at)
  readings.push(reading)
}

pub fn Bake.remove_reading(edit self, stage: Int, at: Int) {
  claim every step: Step { @time_of(step) == (old self).time_of(step) }
  claim @recipe == old @recipe
  claim @left_until == old @left_until
  claim every index: Int, reading: Reading {
    @has_reading(index, reading)
      == ((old self).has_reading(index, reading) and (index, reading.at) != (stage, at))
  }

  if 0 <= stage < @logs.size { @logs[stage].readings.retain(reading => reading.at != at) }
}
