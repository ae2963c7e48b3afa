import test_tabs { css }
import ./baker { log_height, open_after_work, open_marked, shown, steps }
import ./week { monday }

with test_tabs

test "the recipe's curve meets its target five hours after mixing" {
  tab = open_after_work()
  tab.click("Propose chilling when it helps")

  // The chart spans 337 minutes from 6:15 PM, and 100%.
  expect shown(tab, ".ready-label") == ["Ready at 11:15 PM"]
  expect tab.attribute(css(".ready"), "cx") == "89.0%"
    and tab.attribute(css(".ready"), "cy") == "25.0%"
  expect shown(tab, ".chart .tick") == ["8:00 PM", "10:00 PM"]
  expect shown(tab, ".level-label") == ["0%", "25%", "50%", "75%", "100%"]
}

test "a slow reading bends the curve and moves shaping and baking, until it's removed" {
  tab = open_marked(monday(18))
  tab.click("Propose chilling when it helps")
  before = steps(tab)
  log_height(tab, 42)
  expect shown(tab, ".verdict")[0].starts_with("Your dough is running slow")
  expect tab.attribute(css(".fitted"), "points") != tab.attribute(css(".expected"), "points")
  expect tab.attribute(css(".reading:last-of-type"), "cy") == "95.0%"
  expect steps(tab)[..5] == before[..5]
    and steps(tab)[5].ends_with("AM Shape")
    and steps(tab)[7] != before[7]

  tab.click("2 readings")
  expect shown(tab, "td").filter(cell => not cell.is_empty())
    == ["6:15 PM today", "40 mm", "+0%", "8:15 PM today", "42 mm", "+5%"]
  tab.click("Remove the reading of 42 mm")
  expect steps(tab) == before
}

test "the curve flattens while the dough is in the fridge" {
  tab = open_after_work()

  // The chart spans 894 minutes, and the chill begins 210 in. Halfway across, the dough has had
  // only 271 warm minutes, which is a rise of 62.3%.
  expect tab.attribute(css(".chilled"), "x")?.starts_with("23.4") == true
  expect tab.attribute(css(".fitted"), "points")?.contains(" 50.0,37.7 ") == true
}

test "the chart follows a dough that was ready in two hours" {
  tab = open_marked(monday(18))
  log_height(tab, 70)
  expect shown(tab, ".ready-label") == ["Ready at 8:15 PM"]
  expect tab.is_visible(
    "Your dough is running fast: 2 h on the counter, where the recipe says 5 h."
  )
}
