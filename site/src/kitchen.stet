// The two things that the page saves: the baker's standing choices, and the batch in hand.
import json { Json }
import ./bake { Bake }
import ./cookbook { usual_recipes }
import ./hours { Absence, usual_absences }
import ./recipe { Recipe }

pub type Recipes = List<Recipe> where it.size >= 1

pub data Kitchen {
  recipes: Recipes = usual_recipes,
  chosen_id: Int = 1,
  absences: List<Absence> = usual_absences,
}

pub Kitchen is Json

fn Kitchen.chosen_index(self) -> Int {
  @recipes.find_where(recipe => recipe.id == @chosen_id) else 0
}

pub fn Kitchen.recipe(self) -> Recipe { @recipes[@chosen_index()] }

// Until its first step is recorded, a batch has no bake, and follows whichever recipe is chosen.
pub data Batch { begun: Bake? = none, planned_start: Int? = none, uses_fridge: Bool = true }
pub Batch is Json

pub fn Batch.bake(self, recipe: Recipe) -> Bake { @begun else Bake(recipe) }
