import test_tabs { css }
import ./advice { advise }
import ./bake { Bake }
import ./baker { open_after_work, shown, store_batch, store_kitchen }
import ./cookbook { country_loaf }
import ./kitchen { Batch, Kitchen }
import ./recipe { Recipe, Stage }
import ./wanted { Wanted }
import ./week { friday, monday, tokyo, tuesday, usual_hours }

test "a night in the fridge is cut at the kitchen's midnight" {
  plan = advise(Bake(country_loaf), usual_hours, monday(18), monday(18), uses_fridge: true).plan
  bars = bars_in(day_of(tokyo.local(monday(18))), plan, usual_hours)
  expect bars.map(bar => "{bar.layer.name} {bar.from}-{bar.to}")
    == ["away 0-420", "away 540-1020", "away 1380-1440", "counter 1080-1440", "fridge 1305-1440"]
}

test "each step has a pin at its time of day, which is marked if it lands badly" with test_tabs {
  tab = open_after_work()
  expect shown(tab, ".days .name").map(name => name.lower_ascii()) == ["today", "tomorrow"]
  expect tab.count(css(".pin")) == 12 and tab.count(css(".warned")) == 0
  expect tab.attribute(css(".pin[title^=Mix]"), "style")?.contains("left: 75%") == true
  tab.click("Propose chilling when it helps")
  expect tab.count(css(".warned")) == 3 and tab.count(css(".in-fridge")) == 0
}

test "a recipe that takes ten days is shown from today" with test_tabs {
  stages = List.filled_by(10, id => Stage { id, name: "Feed", wait_minutes: 1430 })
  tab = open_after_work()
  store_kitchen(tab, Kitchen { recipes: [Recipe { id: 1, name: "Starter", stages }] })
  expect shown(tab, ".days .name").map(name => name.lower_ascii())
    == ["today", "tomorrow", "wednesday", "thursday", "friday", "saturday", "sunday"]
}

test "her time is marked by the kitchen's clock, on a strip of its own if need be" with test_tabs {
  tab = open_after_work()
  expect tab.count(css(".wanted")) == 0
  (ready_by, days, left) = each(
    (tuesday(21), "today tomorrow", "87.5%"),
    (friday(12), "today tomorrow friday", "50%"),
    (monday(18 - 24), "yesterday today tomorrow", "75%"),
  )

  var batch = Batch { uses_fridge: false, wanted: Wanted { ready_by, asked_at: monday(18 - 48) } }

  batch.record(country_loaf, batch.bake(country_loaf).open_steps()[0], monday(18))
  store_batch(tab, batch)
  expect shown(tab, ".days .name").join(" ").lower_ascii() == days
  expect tab.attribute(css(".wanted"), "style")?.contains("left: {left}") == true
}
