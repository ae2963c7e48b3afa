// A question or a form can stay open in one tab while the baker carries on in another.
import test_tabs { BrowserTab, wait }
import ./baker { open_after_work, shown, steps }

with test_tabs

fn open_recipe() -> BrowserTab {
  tab = open_after_work()
  tab.click("Recipe")
  tab
}

test "a stage is removed from the recipe that was asked about, and not the one that's chosen now" {
  (asking, other) = (open_recipe(), open_recipe())
  asking.click("Remove Mix")
  other.click("Focaccia")
  asking.click("Remove")
  expect shown(other, ".stage strong") == ["Mix", "Pan", "Preheat", "Dimple and bake"]
  other.click("Country loaf")
  expect shown(other, ".stage strong") == ["Shape", "Preheat", "Bake"]
}

test "an old question about abandoning a bake doesn't delete the next one" {
  (asking, other) = (open_after_work(), open_after_work())
  asking.click("Mix now")
  asking.click("Abandon this bake")
  other.click("Abandon this bake")
  other.click("Abandon")
  wait(10m)
  other.click("Mix now")
  asking.click("Abandon")
  expect steps(other, ".done") == ["6:10 PM Mix"]
}

test "a new stage doesn't replace one that another tab has added, and isn't lost either" {
  (slow, quick) = (open_recipe(), open_recipe())
  slow.click("Add a stage")
  slow.type("Name", "Cool")
  quick.click("Add a stage")
  quick.type("Name", "Slice")
  quick.click("Save stage")
  slow.click("Save stage")
  expect shown(quick, ".stage strong") == ["Mix", "Shape", "Preheat", "Bake", "Slice"]
  expect slow.value("Name") == "Cool"
}

test "a stage that's being written outlasts another tab's choice of recipe" {
  (writing, other) = (open_recipe(), open_recipe())
  writing.click("Add a stage")
  writing.type("Name", "Cool")
  other.click("Focaccia")
  writing.click("Save stage")
  other.click("Country loaf")
  expect shown(other, ".stage strong") == ["Mix", "Shape", "Preheat", "Bake", "Cool"]
}
