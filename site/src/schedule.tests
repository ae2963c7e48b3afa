import test_tabs { wait }
import ./baker { open_after_work, shown, steps }

with test_tabs

test "an evening's loaf is scheduled round sleep and work" {
  tab = open_after_work()

  // The rise gets 255 warm minutes and 540 cold ones, which make its five hours. The proof gets 90
  // warm ones, and the rest of its two hours while she's at work.
  expect steps(tab) == [
    "6:00 PM Mix",
    "6:45 PM Fold 1 of 4",
    "7:15 PM Fold 2 of 4",
    "7:45 PM Fold 3 of 4",
    "8:15 PM Fold 4 of 4",
    "9:45 PM Into the fridge",
    "7:00 AM Out of the fridge",
    "7:30 AM Shape",
    "8:30 AM Into the fridge",
    "5:00 PM Out of the fridge",
    "5:05 PM Preheat",
    "5:50 PM Bake",
    "7:35 PM Ready to eat",
  ]
  expect shown(tab, ".step .badge").is_empty()
}

test "the schedule names each day once, and says how long things take" {
  tab = open_after_work()
  expect shown(tab, ".schedule .day").map(day => day.lower_ascii()) == ["today", "tomorrow"]
  expect shown(tab, ".step small").filter(detail => not detail.is_empty()) == [
    "15 min hands-on", "for 9 h 15 min", "15 min hands-on", "for 8 h 30 min", "5 min hands-on",
    "45 min hands-on",
  ]
}

test "the schedule keeps up with the clock" {
  tab = open_after_work()
  wait(7m)
  expect steps(tab)[..2] == ["6:07 PM Mix", "6:52 PM Fold 1 of 4"]
}
