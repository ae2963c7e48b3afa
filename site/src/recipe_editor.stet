// Where the baker chooses a recipe and arranges its stages.
import icons { Icon }
import extra/sortable { Move, Sortable }
import widgets/dialog
import ./recipe { Recipe, Stage, max_stages }
import ./stage_form { StageForm }
import ./state
import ./words { growth, span }

live recipe = state.kitchen.recipe()

fn change(seen: Recipe, make_change: fn(edit Recipe)) -> ignorable Bool {
  var changed = seen
  make_change(edit changed)
  state.change_kitchen_as_seen(it => it.replace_recipe(seen, changed))
}

// A recipe's button shows its name as it's typed. If it only changed as the field was left, the
// other buttons would move from under the click that left it.
var renaming: (Int, Text)? = none

fn typed_name(recipe: Recipe) -> Text {
  if @renaming is some((id, name)) and id == recipe.id { name } else { recipe.name }
}

fn label_of(recipe: Recipe) -> Text {
  if typed_name(recipe).is_blank() { recipe.name } else { typed_name(recipe) }
}

fn rename(name: Str) {
  @renaming = none
  if not name.is_blank() { change(@recipe, it => it.name = name.trim()) }
}

fn move_stage(move: Move<Int>) {
  change(@recipe, it => {
    var stages: List<Stage> = it.stages
    move.apply(edit stages, stage => stage.id)
    it.stages = stages
  })
}

action remove_stage(stage: Stage) {
  skip if running

  seen = @recipe
  if await dialog.confirm(
    "Remove the stage {stage.name}?",
    accept: "Remove",
    is_destructive: true,
  ) {
    change(seen, it => it.remove_stage(stage.id))
  }
}

action remove_recipe() {
  skip if running

  seen = @recipe
  if await dialog.confirm("Delete {seen.name}?", accept: "Delete", is_destructive: true) {
    state.change_kitchen_as_seen(it => it.remove_recipe(seen))
  }
}

fn summary(stage: Stage) -> Text {
  wait = span(stage.wait_minutes)
  "{span(stage.work_minutes)} hands-on, then " + match stage.wait {
    :rest => "rests for {wait}"
    :rise => "rises to {growth(stage.target_percent)} in about {wait}"
    :proof => "proofs for about {wait}"
  }
}

pub view RecipeEditor() {
  // The form keeps to the recipe that it was opened on, and stays open if that can't be changed.
  var edited: (Recipe, Stage)? = none

  <section class="panel lead" aria-label="Your recipe" tabindex="-1">
    <h2>"What are you baking?"</h2>
    if state.bake.has_begun() {
      <p class="alert">
        "Changes here are for your next bake. The one under way keeps the recipe that it began with."
      </p>
    }
    <div class="row" role="group" aria-label="Recipes">
      for choice in state.kitchen.recipes {
        is_chosen = choice.id == @recipe.id
        <button
          class.primary={is_chosen}
          aria-pressed={is_chosen}
          on.click={state.change_kitchen(it => it.chosen_id = choice.id)}
        >
          {label_of(choice)}
        </button>
      }
    </div>
    <Stages key={@recipe.id} on.open={@edited = (@recipe, value)}/>
    if @edited is some((seen, stage)) {
      <StageForm
        key={stage.id}
        stage={stage}
        on.save={if change(seen, it => it.put_stage(value)) { @edited = none }}
        on.close={@edited = none}
      />
    }
  </section>
}

view Stages(on.open: Stage) {
  // A name that was half typed goes with its field.
  task forget_renaming { @renaming = none }

  <label>
    "Recipe name"
    <input
      maxlength="60"
      value={typed_name(@recipe)}
      on.input={@renaming = (@recipe.id, value)}
      on.change={rename(value)}
    />
  </label>
  <Sortable
    items={@recipe.stages}
    id={stage => stage.id}
    name={stage => stage.name}
    label="Stages"
    by_handle_only
    on.move={move_stage(value)}
  >
    view row(stage) { <StageRow stage={stage} on.open={on.open(stage)}/> }
  </Sortable>
  <div class="row">
    <button
      disabled={@recipe.stages.size == max_stages}
      on.click={on.open(Stage { id: @recipe.unused_stage_id(), name: "" })}
    >
      <Icon name={icons.plus}/>"Add a stage"
    </button>
    <button class="ghost end" on.click={state.change_kitchen(it => it.copy_recipe())}>
      "Copy recipe"
    </button>
    <button class="ghost" disabled={state.kitchen.recipes.size == 1} on.click={remove_recipe()}>
      "Delete recipe"
    </button>
  </div>
}

view StageRow(stage: Stage, on.open) {
  <div class="stage">
    <div>
      <strong>{stage.name}</strong>
      if stage.folds > 0 {
        <span class="badge">
          "{stage.folds.with_noun("fold", "folds")}, every {span(stage.fold_gap)}"
        </span>
      }
      if stage.can_chill {
        <span class="badge chills">"May chill up to {stage.max_fridge_hours} h"</span>
      }
      <small class="muted">{summary(stage)}</small>
    </div>
    <button class="ghost icon" aria-label="Edit {stage.name}" on.click={on.open()}>
      <Icon name={icons.pencil}/>
    </button>
    <button
      class="ghost icon"
      aria-label="Remove {stage.name}"
      disabled={@recipe.stages.size == 1}
      on.click={remove_stage(stage)}
    >
      <Icon name={icons.trash_2}/>
    </button>
  </div>
}
