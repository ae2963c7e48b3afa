// A jar whose latest reading is well under its highest, on the page.
import random
import test_tabs { BrowserTab, css, wait }
import ./bake { Reading, Step }
import ./baker { log_height, open_after_work, open_marked, shown, steps, steps_to_do, store_batch }
import ./cookbook { country_loaf }
import ./kitchen { Batch }
import ./week { monday, saturday }

with test_tabs

const check_them = "Check the readings"

fn fallen_from(peak: Str) -> Text {
  "The jar has fallen from {peak}. Either a reading was a slip, or the dough has peaked and shouldn't wait."
}

fn says_it_fell(tab: BrowserTab) -> Bool {
  tab.screen().contains("has fallen") or tab.is_visible(check_them)
}

test "dough that peaks under its mark and sinks 5 mm has fallen, and isn't slow" {
  set_time_limit(240s)
  tab = open_marked(saturday(8))
  for height in [46, 52, 60, 66, 68, 68, 66] {
    wait(1h)
    log_height(tab, height)
    expect not says_it_fell(tab)
  }

  // A reading in the same minute takes the place of the one before.
  wait(1h)
  log_height(tab, 64)
  expect not says_it_fell(tab) and shown(tab, ".verdict")[0].contains("running slow")
  for height in [63, 62] {
    log_height(tab, height)
    said = shown(tab, ".measure p")[0]
    expect said.starts_with("Measure the jar at ") and not said.contains("ready at")
    expect said.ends_with(fallen_from("68 mm at 3:15 PM today")) and tab.is_visible(check_them)
    expect not shown(tab, ".verdict")[0].contains("slow")
  }

  tab.click("Shape now")
  tab.click("Go ahead")
  expect steps_to_do(tab) == ["8:30 PM Preheat", "9:15 PM Bake"]
  expect steps(tab, ".finish") == ["11:00 PM Ready to eat"]
  expect not shown(tab, ".verdict")[0].contains("slow")
}

test "a slip that's put right a minute later is pointed out, and can be removed on a phone" {
  set_time_limit(120s)
  tab = open_marked(saturday(8), folds: 2)
  tab.resize(390, 700)
  log_height(tab, 72)
  wait(1m)
  log_height(tab, 42)
  tab.click("Yes, log it")
  expect shown(tab, ".measure p") == [fallen_from("72 mm at 9:15 AM today")]
  expect not tab.screen().contains("reached its mark")

  // It opens the list again after she has closed it.
  for is_last in [false, true] {
    tab.click(check_them)
    rows = tab.bounding_boxes(css("tbody tr"))
    expect rows.size == 3 and rows.all(row => row.y >= 0.0 and row.y + row.height <= 700.0)
    expect tab.bounding_boxes(css("tbody button")).all(button => button.x + button.width <= 390.0)
    expect tab.is_focused("3 readings")
    if not is_last { tab.click("3 readings") }
  }

  tab.click("Remove the reading of 72 mm")
  expect not says_it_fell(tab) and tab.is_visible("It's ready at 70 mm.")
  expect steps_to_do(tab).has("12:43 PM Shape")
}

test "a jar that's 2 mm under its start shows a loss, and hasn't fallen" {
  tab = open_marked(saturday(8), folds: 1)
  log_height(tab, 38)
  expect shown(tab, ".jar figcaption") == ["−5% at 38 mm"]
  expect shown(tab, ".measure p") == ["Measure the jar at 9:45 AM today. It's ready at 70 mm."]
  expect not says_it_fell(tab)
}

test "a fall from a first reading at the mark is reported, and the caption still has no percentage" {
  tab = open_after_work()
  try_readings(tab, :very_late, [60])
  expect shown(tab, ".measure p") == [fallen_from("66 mm at 5:00 PM today")]
  expect shown(tab, ".jar figcaption") == ["60 mm"]
  expect shown(tab, ".measure small")[0].ends_with("is a guess.")
}

// Only a first reading that's prompt puts the mark at 70 mm, and one that's very late is at its
// own.
table FirstReading | minutes_in: Int | height: Int {
  prompt           | 15              | 40
  late             | 210             | 60
  very_late        | 360             | 66
}

// It's 6:00 PM, and the readings are hourly up to now.
fn try_readings(tab: BrowserTab, first: FirstReading, later: List<Int>) {
  heights = [first.height] + later
  first_at = monday(18) - 60 * later.size
  var batch = Batch { uses_fridge: false }
  batch.record(country_loaf, Step { stage: 0, chore: :begin }, first_at - first.minutes_in)
  for hour, height in heights { batch.measure(Reading { at: first_at + 60 * hour, height }) }
  store_batch(tab, batch)

  highest = heights.max() else panic("there are readings")
  hour = 6 - later.size + (heights.find(highest) else panic("it's one of them"))
  has_fallen = highest - heights[later.size] >= 5
  (said, verdict) = (shown(tab, ".measure p")[0], shown(tab, ".verdict")[0])
  expect says_it_fell(tab) == has_fallen and tab.is_visible(check_them) == has_fallen
  expect said.ends_with(fallen_from("{highest} mm at {hour}:00 PM today")) == has_fallen
  expect ["ready at", "its mark", "can't show"].any(words => said.contains(words)) != has_fallen
  expect ["fast", "slow", "on time"].any(pace => verdict.contains(pace)) != has_fallen
}

test "a jar has fallen just when its latest reading is 5 mm under its highest, whatever its mark" {
  set_time_limit(120s)
  index = each(0..FirstReading.all.size)
  tab = open_after_work()
  var draw = random.new(u64(index))

  // The heights are a few millimeters apart, so that ties and falls of 4 and 5 are common.
  for _ in 0..60 {
    later = List.filled_by(1 + draw.below(5), _ => 60 + draw.below(13))
    try_readings(tab, FirstReading.all[index], later)
  }
}
