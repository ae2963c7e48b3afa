// The two things that the page saves: the baker's standing choices, and the batch in hand.
import json { Json }
import ./advice { likely_start }
import ./bake { Bake, Reading, Step }
import ./cookbook { usual_recipes }
import ./hours { Absence, Hours, usual_absences }
import ./recipe { Recipe }

pub type Recipes = List<Recipe> where it.size >= 1

pub data Kitchen {
  recipes: Recipes = usual_recipes,
  chosen_id: Int = 1,
  absences: List<Absence> = usual_absences,
  has_reminders: Bool = false,
}

pub Kitchen is Json

fn Kitchen.chosen_index(self) -> Int {
  @recipes.find_where(recipe => recipe.id == @chosen_id) else 0
}

pub fn Kitchen.recipe(self) -> Recipe { @recipes[@chosen_index()] }

pub fn Kitchen.copy_recipe(edit self) {
  id = (@recipes.map(recipe => recipe.id).max() else 0) + 1
  original = @recipe()
  @recipes = @recipes + [Recipe { ..original, id, name: "Copy of {original.name}" }]
  @chosen_id = id
}

// The only recipe can't be removed.
pub fn Kitchen.remove_recipe(edit self, id: Int) {
  rest = @recipes.filter(recipe => recipe.id != id)
  if not rest.is_empty() { @recipes = rest }
}

// Until its first step is recorded, a batch has no bake, and follows whichever recipe is chosen.
pub data Batch { begun: Bake? = none, planned_start: Int? = none, uses_fridge: Bool = true }
pub Batch is Json

pub fn Batch.bake(self, recipe: Recipe) -> Bake { @begun else Bake(recipe) }

pub fn Batch.start(self, recipe: Recipe, hours: Hours, now: Int) -> Int {
  max(@planned_start else likely_start(@bake(recipe), hours, now), now)
}

pub fn Batch.record(edit self, recipe: Recipe, step: Step, at: Int) {
  // Once a bake has begun, neither a new step nor an edited recipe changes what it has recorded.
  claim if (old @begun) is some(before) {
    @begun is some(after) and after.recipe == before.recipe and every done: Step {
      before.time_of(done) is none or after.time_of(done) == before.time_of(done)
    }
  }

  var bake = @bake(recipe)
  if bake.record(step, at) { @begun = bake }
}

// Does nothing unless `step` is still the last one, since another tab may have gone on.
pub fn Batch.undo(edit self, step: Step) {
  if edit @begun is some(bake) and bake.last_step() == step { bake.undo() }
  if @begun?.has_begun() == false { @begun = none }
}

pub fn Batch.measure(edit self, reading: Reading) {
  if edit @begun is some(bake) { bake.measure(reading) }
}
