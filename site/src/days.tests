import json
import test_tabs { css }
import ./advice { advise }
import ./bake { Bake }
import ./baker { open_after_work, shown }
import ./cookbook { country_loaf }
import ./hours { usual_absences }
import ./kitchen { Kitchen }
import ./recipe { Recipe, Stage }
import ./week { monday }

test "a night in the fridge is cut at the kitchen's midnight" {
  hours = Hours { absences: usual_absences, zone: Zone { offset: 9 * 60 } }
  plan = advise(Bake(country_loaf), hours, monday(9), monday(9), uses_fridge: true).plan
  bars = bars_in(day_of(monday(0)), plan, hours)
  expect bars.map(bar => "{bar.layer.name} {bar.from}-{bar.to}")
    == ["away 0-420", "away 540-1020", "away 1380-1440", "counter 1080-1440", "fridge 1305-1440"]
}

test "each step has a pin at its time of day, which is marked if it lands badly" with test_tabs {
  tab = open_after_work()
  expect shown(tab, ".days .name").map(name => name.lower_ascii()) == ["today", "tomorrow"]
  expect tab.count(css(".pin")) == 12 and tab.count(css(".warned")) == 0
  expect tab.attribute(css(".pin[title^=Mix]"), "style")?.contains("left: 75%") == true
  tab.click("Propose chilling when it helps")
  expect tab.count(css(".warned")) == 3 and tab.count(css(".in-fridge")) == 0
}

test "a recipe that takes ten days is shown from today" with test_tabs {
  stages = List.filled_by(10, id => Stage { id, name: "Feed", wait_minutes: 1430 })
  tab = open_after_work()
  tab.store(:local, "kitchen", json.encode(Kitchen {
    recipes: [Recipe { id: 1, name: "Starter", stages }],
  }))

  expect shown(tab, ".days .name").map(name => name.lower_ascii())
    == ["today", "tomorrow", "wednesday", "thursday", "friday", "saturday", "sunday"]
}
