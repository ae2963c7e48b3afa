// A question or a form can stay open in one tab while the baker carries on in another.
import json
import test_tabs { BrowserTab, css, wait }
import ./bake { Reading, Step }
import ./baker {
  edit_stage, log_height, open_after_work, shown, steps, store_batch, store_kitchen, stored_batch,
  stored_kitchen,
}
import ./cookbook { country_loaf, usual_recipes }
import ./recipe { Recipe, Stage }
import ./week { monday }

with test_tabs

fn open_recipe() -> BrowserTab {
  tab = open_after_work()
  tab.click("Recipe")
  tab
}

test "a stage is removed from the recipe that was asked about, and not the one that's chosen now" {
  (asking, other) = (open_recipe(), open_recipe())
  asking.click("Remove Mix")
  other.click("Focaccia")
  asking.click("Remove")
  expect shown(other, ".stage strong") == ["Mix", "Pan", "Preheat", "Dimple and bake"]
  other.click("Country loaf")
  expect shown(other, ".stage strong") == ["Shape", "Preheat", "Bake"]
}

test "an old question about abandoning a bake doesn't delete the next one" {
  (asking, other) = (open_after_work(), open_after_work())
  asking.click("Mix now")
  asking.click("Abandon this bake")
  other.click("Abandon this bake")
  other.click("Abandon")
  wait(10m)
  other.click("Mix now")
  asking.click("Abandon")
  expect steps(other, ".done") == ["6:10 PM Mix"]
}

test "a new stage doesn't replace one that another tab has added, and isn't lost either" {
  (slow, quick) = (open_recipe(), open_recipe())
  slow.click("Add a stage")
  slow.type("Name", "Cool")
  quick.click("Add a stage")
  quick.type("Name", "Slice")
  quick.click("Save stage")
  slow.click("Save stage")
  expect shown(quick, ".stage strong") == ["Mix", "Shape", "Preheat", "Bake", "Slice"]
  expect slow.value("Name") == "Cool"
}

test "a stage that's being written outlasts another tab's choice of recipe" {
  (writing, other) = (open_recipe(), open_recipe())
  writing.click("Add a stage")
  writing.type("Name", "Cool")
  other.click("Focaccia")
  writing.click("Save stage")
  other.click("Country loaf")
  expect shown(other, ".stage strong") == ["Mix", "Shape", "Preheat", "Bake", "Cool"]
}

data Saved { kitchen: Kitchen, batch: Batch }

fn saved_in(tab: BrowserTab) -> Saved {
  Saved { kitchen: stored_kitchen(tab), batch: stored_batch(tab) }
}

fn save_in(tab: BrowserTab, saved: Saved, is_heard: Bool) {
  store_kitchen(tab, saved.kitchen, is_heard)
  store_batch(tab, saved.batch, is_heard)
}

fn mixed_and_marked(minutes_ago: Int) -> Batch {
  var mixed = Batch {}
  mixed.record(country_loaf, Step { stage: 0, chore: :begin }, monday(18) - minutes_ago)
  mixed.measure(Reading { at: monday(18) - minutes_ago, height: 40 })
  mixed
}

// The things that a question can be about. The tin loaf is the recipe that's chosen at first.
type Subject = the_bake | tin_loaf | other_recipes | the_hours

fn Saved.about(self, subject: Subject) -> Text {
  match subject {
    :the_bake => json.encode(@batch.begun)
    :tin_loaf => json.encode(@kitchen.recipes.filter(recipe => recipe.id == 3))
    :other_recipes => json.encode(@kitchen.recipes.filter(recipe => recipe.id != 3))
    :the_hours => json.encode(@kitchen.absences)
  }
}

// Every dialog that the page has.
table Question  | subject: Subject | screen: Str | opener: Str         | answer: Str {
  fold_early    | :the_bake        | "My bake"   | "Fold now"          | "Go ahead"
  backdate      | :the_bake        | "My bake"   | "I did it earlier…" | "Record it"
  odd_height    | :the_bake        | "My bake"   | "Log height"        | "Yes, log it"
  undo_mix      | :the_bake        | "My bake"   | "Undo “Mix”"        | "Undo it"
  abandon       | :the_bake        | "My bake"   | "Abandon this bake" | "Abandon"
  add_stage     | :tin_loaf        | "Recipe"    | "Add a stage"       | "Save stage"
  edit_stage    | :tin_loaf        | "Recipe"    | "Edit Mix"          | "Save stage"
  remove_stage  | :tin_loaf        | "Recipe"    | "Remove Mix"        | "Remove"
  delete_recipe | :tin_loaf        | "Recipe"    | "Delete recipe"     | "Delete"
  remove_hours  | :the_hours       | "My hours"  | "Remove Sleep"      | "Remove"
}

// Asks while `first` is saved, and answers once another tab has saved `later`.
fn answer_late(
  tab: BrowserTab,
  question: Question,
  first: Saved,
  later: Saved,
  is_heard: Bool,
) -> Saved {
  save_in(tab, first, is_heard: true)
  tab.click(question.screen)
  if question == :odd_height { log_height(tab, 90) } else { tab.click(question.opener) }
  if question is :add_stage | :edit_stage { tab.type("Name", "Knead") }
  save_in(tab, later, is_heard)
  tab.click(question.answer)
  saved_in(tab)
}

type Meanwhile =
  | measures
  | begins_another_bake
  | chooses_another_recipe
  | adds_a_stage
  | replaces_the_recipe
  | sleeps_later

fn Saved.go_on(edit self, meanwhile: Meanwhile) {
  match meanwhile {
    :measures => @batch.measure(Reading { at: monday(17, 59), height: 41 })
    :begins_another_bake => @batch = mixed_and_marked(5)
    :chooses_another_recipe => @kitchen.chosen_id = 2
    :adds_a_stage => @kitchen.recipes[2].put_stage(Stage { id: 6, name: "Slice" })
    :replaces_the_recipe => @kitchen.recipes[2] = Recipe { ..usual_recipes[1], id: 3 }
    :sleeps_later => @kitchen.absences[0].to += 60
  }
}

test "an answer changes only what was asked about, and only if that's still as it was" {
  set_time_limit(120s)
  question = Question.all[each(0..Question.all.size)]
  first = Saved { kitchen: Kitchen { chosen_id: 3 }, batch: mixed_and_marked(20) }
  tab = open_after_work()
  answered = answer_late(tab, question, first, first, is_heard: true).about(question.subject)
  expect answered != first.about(question.subject)

  for meanwhile in Meanwhile.all {
    var later = copy first
    later.go_on(meanwhile)
    is_stale = later.about(question.subject) != first.about(question.subject)

    // A tab that's frozen doesn't hear what another one saves.
    for is_heard in [true, false] {
      saved = answer_late(tab, question, first, later, is_heard)
      for subject in Subject.all {
        is_answered = subject == question.subject and not is_stale
        expect saved.about(subject) == if is_answered { answered } else { later.about(subject) }
      }

      expect tab.count(css(".toast"), showing: "another tab") == if is_stale { 1 } else { 0 }
      if tab.is_visible("Cancel") { tab.click("Cancel") }
      if is_stale { wait(6s) }
    }
  }
}
