import test_tabs { BoundingBox, css }
import time
import ./bake { Step }
import ./baker {
  log_height, open_after_work, open_at, press_anyway, shown, steps, store_batch, store_kitchen,
  wait_until,
}
import ./clock { minute_of }
import ./cookbook { country_loaf }
import ./kitchen { Batch, Kitchen }
import ./loaves { saga }
import ./week { monday, tuesday }

with test_tabs

test "the bake in README.md comes out as it's shown there" {
  set_time_limit(120s)
  tab = open_after_work()
  expect steps(tab)[5..] == [
    "9:45 PM Into the fridge",
    "7:00 AM Out of the fridge",
    "7:30 AM Shape",
    "8:30 AM Into the fridge",
    "5:00 PM Out of the fridge",
    "5:05 PM Preheat",
    "5:50 PM Bake",
    "7:35 PM Ready to eat",
  ]
  tab.click("Mix now")
  wait_until(monday(18, 15))
  log_height(tab, 40)
  expect tab.is_visible("It's ready at 70 mm.")
  for at in [monday(18, 45), monday(19, 15), monday(19, 45), monday(20, 15)] {
    wait_until(at)
    tab.click("Fold now")
  }

  log_height(tab, 42)
  expect shown(tab, ".verdict")[0].starts_with("Your dough is running slow")
  for at in [
    monday(22, 45), tuesday(7), tuesday(7, 51), tuesday(8, 45), tuesday(17), tuesday(18, 4),
    tuesday(18, 49),
  ] {
    expect steps(tab)[5..] == [
      "10:45 PM Into the fridge",
      "7:00 AM Out of the fridge",
      "7:51 AM Shape",
      "8:45 AM Into the fridge",
      "5:00 PM Out of the fridge",
      "6:04 PM Preheat",
      "6:49 PM Bake",
      "8:34 PM Ready to eat",
    ]
    wait_until(at)
    tab.click(css(".step-buttons .primary"))
  }

  expect steps(tab, ".finish") == ["8:34 PM Ready to eat"] and tab.is_visible("Nearly there")
}

test "the longest recipe that can be entered is planned in full" {
  set_time_limit(120s)
  tab = open_after_work()
  store_kitchen(tab, Kitchen { recipes: [saga] })
  expect tab.count(css(".step.minor")) == 120
}

test "the plan goes by the device's time zone, east or west of Greenwich" {
  // It's then 9:00 AM in London, 4:00 AM in New York and 8:00 PM in Nouméa.
  (zone, start) = each(
    ("Europe/London", "In 8 h, at 5:00 PM today"),
    ("America/New_York", "In 13 h, at 5:00 PM today"),
    ("Pacific/Noumea", "First step"),
  )

  tab = open_at(monday(18), zone)
  expect shown(tab, ".when") == [start] and tab.count(css(".warnings")) == 0
}

test "sleep follows the device's clock when that goes forward" {
  tab = open_at(monday(18), zone: "America/New_York")

  // That's 6:30 AM on the first morning of summer time, so the first fold is after she wakes.
  start = minute_of(time.parse("2027-03-14T10:30:00Z") else panic("it's a valid time"))
  store_batch(tab, Batch { planned_start: start })
  expect steps(tab, ".step.clash") == ["6:30 AM Mix"]
}

test "a bake from last year, or from a clock that was wrong, can still be carried on" {
  tab = open_after_work()
  var batch = Batch {}
  batch.record(country_loaf, Step { stage: 0, chore: :begin }, monday(each(-365, 365) * 24))
  store_batch(tab, batch)
  press_anyway(tab, "Fold now")
  expect tab.count(css(".step.done")) == 2 and tab.count(css(".strip")) <= 7
}

test "every screen fits a phone" {
  tab = open_after_work()
  tab.resize(340, 700)
  for screen in ["My bake", "Recipe", "My hours"] {
    tab.click(screen)
    expect not tab.overflows_horizontally(css("html"))
  }
}

test "the page's background reaches the bottom of a tall window" {
  tab = open_at(monday(9))
  tab.resize(1280, 1100)
  tab.click("My hours")
  expect tab.bounding_box(css(".page")).height < 1100.0
  expect tab.bounding_box(css("body"))
    == BoundingBox { x: 0.0, y: 0.0, width: 1280.0, height: 1100.0 }
}

test "clicking at random never breaks the page" {
  set_time_limit(120s)
  open_after_work().run_random_steps(150)
}

test "saved data that can't be read is owned up to" {
  tab = open_after_work()
  expect tab.count(css(".alert")) == 0
  tab.store(:local, each("kitchen", "batch"), "crumbs")
  expect tab.has_text(css(".alert"), "couldn't be read") and tab.is_visible("Mix now")
}
