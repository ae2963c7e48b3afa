import test_tabs { css }
import ./advice { advise }
import ./bake { Bake }
import ./baker { open_after_work, opened_at, shown, store_batch, store_kitchen }
import ./cookbook { country_loaf }
import ./hours { usual_absences }
import ./kitchen { Batch, Kitchen }
import ./recipe { Recipe, Stage }
import ./wanted { Wanted }
import ./week { monday }

test "a night in the fridge is cut at the kitchen's midnight" {
  hours = Hours { absences: usual_absences, zone: Zone { offset: 9 * 60 } }
  plan = advise(Bake(country_loaf), hours, monday(9), monday(9), uses_fridge: true).plan
  bars = bars_in(day_of(monday(0)), plan, hours)
  expect bars.map(bar => "{bar.layer.name} {bar.from}-{bar.to}")
    == ["away 0-420", "away 540-1020", "away 1380-1440", "counter 1080-1440", "fridge 1305-1440"]
}

test "each step has a pin at its time of day, which is marked if it lands badly" with test_tabs {
  tab = open_after_work()
  expect shown(tab, ".days .name").map(name => name.lower_ascii()) == ["today", "tomorrow"]
  expect tab.count(css(".pin")) == 12 and tab.count(css(".warned")) == 0
  expect tab.attribute(css(".pin[title^=Mix]"), "style")?.contains("left: 75%") == true
  tab.click("Propose chilling when it helps")
  expect tab.count(css(".warned")) == 3 and tab.count(css(".in-fridge")) == 0
}

test "a recipe that takes ten days is shown from today" with test_tabs {
  stages = List.filled_by(10, id => Stage { id, name: "Feed", wait_minutes: 1430 })
  tab = open_after_work()
  store_kitchen(tab, Kitchen { recipes: [Recipe { id: 1, name: "Starter", stages }] })
  expect shown(tab, ".days .name").map(name => name.lower_ascii())
    == ["today", "tomorrow", "wednesday", "thursday", "friday", "saturday", "sunday"]
}

test "her time is marked by the kitchen's clock, on a strip of its own if need be" with test_tabs {
  tab = open_after_work()
  expect tab.count(css(".wanted")) == 0
  (hours_off, days, left) = each(
    (27, "today tomorrow", "87.5%"),
    (4 * 24 - 6, "today tomorrow friday", "50%"),
    (-24, "yesterday today tomorrow", "75%"),
  )

  var batch = Batch {
    uses_fridge: false,
    wanted: Wanted { ready_by: opened_at + hours_off * 60, asked_at: opened_at - 48 * 60 },
  }

  batch.record(country_loaf, batch.bake(country_loaf).open_steps()[0], opened_at)
  store_batch(tab, batch)
  expect shown(tab, ".days .name").join(" ").lower_ascii() == days
  expect tab.attribute(css(".wanted"), "style")?.contains("left: {left}") == true
}
