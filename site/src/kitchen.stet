// The two things that the page saves: the baker's standing choices, and the batch in hand.
import json { Json }
import ./advice { advise }
import ./bake { Bake, Reading, StageLog, Step }
import ./cookbook { usual_recipes }
import ./hours { Absence, Hours, find_again, usual_absences }
import ./jar { jar_in }
import ./promises { is_left_longer }
import ./recipe { Recipe }
import ./starts { likely_start }
import ./stay { a_press_leaves_it_longer, later_time_out }
import ./wanted { Wanted }

pub type Recipes = List<Recipe> where it.size >= 1

pub data Kitchen {
  recipes: Recipes = usual_recipes,
  chosen_id: Int = 1,
  absences: List<Absence> = usual_absences,
  has_reminders: Bool = false,
}

pub Kitchen is Json

fn Kitchen.chosen_index(self) -> Int {
  @recipes.find_where(recipe => recipe.id == @chosen_id) else 0
}

pub fn Kitchen.recipe(self) -> Recipe { @recipes[@chosen_index()] }

pub fn Kitchen.copy_recipe(edit self) {
  id = (@recipes.map(recipe => recipe.id).max() else 0) + 1
  original = @recipe()
  @recipes = @recipes + [Recipe { ..original, id, name: "Copy of {original.name}" }]
  @chosen_id = id
}

// These three take what the baker was shown, since ids and positions get reused. They refuse if
// that has been changed or removed since.
pub fn Kitchen.replace_recipe(edit self, seen: Recipe, changed: Recipe) -> Bool {
  claim result == (old @recipes).has(seen)
  claim if result { @recipes.has(changed) } else { identical(self, old self) }
  claim every recipe in old @recipes { recipe == seen or @recipes.has(recipe) }

  index = @recipes.find(seen) else return false
  @recipes[index] = changed
  true
}

// The only recipe can't be removed.
pub fn Kitchen.remove_recipe(edit self, seen: Recipe) -> Bool {
  claim result == ((old @recipes).has(seen) and (old @recipes).any(recipe => recipe != seen))
  claim if result { not @recipes.has(seen) } else { identical(self, old self) }
  claim every recipe in old @recipes { recipe == seen or @recipes.has(recipe) }

  rest = @recipes.filter(recipe => recipe != seen)
  if rest.is_empty() or not @recipes.has(seen) { return false }
  @recipes = rest
  true
}

pub fn Kitchen.remove_absence(edit self, seen: Absence) -> Bool {
  claim result == (old @absences).has(seen)
  claim if result { @absences.size == old @absences.size - 1 } else { identical(self, old self) }
  claim every absence in old @absences { absence == seen or @absences.has(absence) }

  index = @absences.find(seen) else return false
  _ = @absences.remove(index)
  true
}

// Replaces the hours at `index` in the list that she has `seen`, if they can be found again.
pub fn Kitchen.replace_absence(edit self, seen: [Absence], index: Int, changed: Absence) -> Bool {
  require 0 <= index < seen.size
  spec before = old @absences
  spec has_one_match = seen.count(other => other == seen[index]) == 1
    and before.count(other => other == seen[index]) == 1
  claim result == (before == seen or has_one_match)
  claim result or identical(self, old self)

  // An edit to some hours never changes other hours.
  claim @absences.size == before.size
  claim every place, absence in before {
    is_hers = if before == seen { place == index } else { absence == seen[index] }
    @absences[place] == if result and is_hers { changed } else { absence }
  }

  place = find_again(seen, index, @absences) else return false
  @absences[place] = changed
  true
}

// All that she can change which the start is picked for.
pub data Terms { ready_by: Int, recipe: Recipe, absences: List<Absence>, uses_fridge: Bool }
pub Terms is Json

// With a wanted time, the page picks the `best` start, and she may slide to another `start`. The
// terms are none once she has asked for a new pick.
pub data Pick { best: Int, start: Int, terms: Terms? }
pub Pick is Json

// Until its first step is recorded, a batch has no bake, and follows whichever recipe is chosen.
pub data Batch {
  begun: Bake? = none,
  planned_start: Int? = none,
  uses_fridge: Bool = true,
  wanted: Wanted? = none,
  pick: Pick? = none,
}

pub Batch is Json

pub fn Batch.bake(self, recipe: Recipe) -> Bake {
  claim if @begun is some(bake) {
    result == bake
  } else {
    result.recipe == recipe and not result.has_begun()
  }

  @begun else Bake(recipe)
}

spec fn Batch.time_of(self, step: Step) -> Int? { (try @begun).time_of(step) }

pub fn Batch.start(self, recipe: Recipe, hours: Hours, now: Int) -> Int {
  max(@pick?.start else (@planned_start else likely_start(@bake(recipe), hours, now)), now)
}

pub fn Batch.choose_start(edit self, at: Int) {
  if edit @pick is some(pick) { pick.start = at } else { @planned_start = at }
}

pub fn Batch.want(edit self, wanted: Wanted?) {
  @wanted = wanted
  if wanted is none { @pick = none } else { @pick_again() }
}

pub fn Batch.pick_again(edit self) {
  if edit @pick is some(pick) { pick.terms = none }
}

// It's none unless a start has to be picked. Going by what's saved means that no change is missed,
// whether it was made in another tab or just before this one closed.
pub fn Batch.terms_to_pick_for(self, kitchen: Kitchen) -> Terms? {
  if @begun is not none { return none }
  terms = Terms {
    ready_by: try @wanted?.ready_by,
    recipe: kitchen.recipe(),
    absences: kitchen.absences,
    uses_fridge: @uses_fridge,
  }

  if @pick?.terms == terms { none } else { terms }
}

// Does nothing if the terms have changed since, or another tab has picked for them already.
pub fn Batch.take_pick(edit self, kitchen: Kitchen, terms: Terms, best: Int) {
  if @terms_to_pick_for(kitchen) == terms { @pick = Pick { best, start: best, terms } }
}

pub fn Batch.record(edit self, recipe: Recipe, step: Step, at: Int) {
  // Once a bake has begun, neither a new step nor an edited recipe changes what it has recorded.
  claim if (old @begun) is some(before) {
    @begun is some(after) and after.recipe == before.recipe and every done: Step {
      before.time_of(done) is none or after.time_of(done) == before.time_of(done)
    }
  }

  // A step that's open is recorded at that time, and nothing else is.
  spec so_far = (old self).bake(recipe)
  spec is_accepted = so_far.is_open(step) and at >= (so_far.last_time() else at)
  claim every other: Step {
    @time_of(other)
      == if is_accepted and other == step { some(at) } else { (old self).time_of(other) }
  }

  claim if is_accepted { @begun?.recipe == so_far.recipe }
  claim @wanted == old @wanted

  var bake = @bake(recipe)
  if bake.record(step, at) { @begun = bake }
}

// Does nothing unless `step` is still the last one, since another tab may have gone on.
pub fn Batch.undo(edit self, step: Step) {
  spec is_last = (old @begun)?.last_step() == step
  claim every other: Step {
    @time_of(other) == if is_last and other == step { none } else { (old self).time_of(other) }
  }

  claim @begun is none or @begun?.recipe == (old @begun)?.recipe
  claim @wanted == old @wanted

  if edit @begun is some(bake) and bake.last_step() == step { bake.undo() }
  if @begun?.has_begun() == false { @begun = none }
}

pub fn Batch.measure(edit self, reading: Reading) {
  claim every step: Step { @time_of(step) == (old self).time_of(step) }
  claim @begun?.recipe == (old @begun)?.recipe

  // A later reading never moves a jar's marks.
  claim if (old @begun, @begun) is (some(before), some(after)) {
    every stage, log in before.logs {
      if log.readings.first() is some(first) and first.at < reading.at {
        if jar_in(before, stage) returns was and jar_in(after, stage) returns jar {
          jar.marks == was.marks
        }
      }
    }
  }

  if edit @begun is some(bake) { bake.measure(reading) }
}

spec fn Batch.without_her_time(self) -> (Batch, Recipe?, List<StageLog>?) {
  (Batch { ..self, begun: none }, @begun?.recipe, @begun?.logs)
}

// It goes by this batch's own plan, since another tab may have changed the one that she was shown.
pub fn Batch.leave_another_hour(edit self, hours: Hours, now: Int) {
  claim @without_her_time() == (old self).without_her_time()
  claim if (old @begun, @begun) is (some(before), some(after)) and before.is_in_fridge() {
    if advise(after, hours, now, now, @uses_fridge, @wanted) returns advice {
      is_left_longer(
        advise(before, hours, now, now, @uses_fridge, @wanted).plan,
        advice.plan,
        before,
        hours,
        now,
      )
    }
  }

  edit bake = @begun else return
  spec before = bake
  shown = advise(bake, hours, now, now, @uses_fridge, @wanted).plan
  next = shown.next() else return
  if later_time_out(bake, hours, next.at) is some(later) { bake.leave_until(later) }
  proof a_press_leaves_it_longer(
    before,
    shown,
    bake,
    advise(bake, hours, now, now, @uses_fridge, @wanted).plan,
    hours,
    now,
  )
}

pub fn Batch.go_back_to_plan(edit self) {
  claim @without_her_time() == (old self).without_her_time()
  claim @begun?.left_until is none

  if edit @begun is some(bake) { bake.leave_until(none) }
}
