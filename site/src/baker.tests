// Helpers for the page tests. Their times are those of week.tests.
import json
import tasks
import test_tabs { BrowserTab, css, open_blank_tab, wait }
import ./bake { Bake }
import ./clock { minute_of, moment }
import ./kitchen { Batch, Kitchen }
import ./week { monday, tokyo }

fn time_until(at: Int) -> Duration {
  minutes = at - minute_of(Clock.now())
  expect minutes >= 0
  1m * minutes
}

pub fn wait_until(at: Int) { wait(time_until(at)) }

// Opens the page at this time. Only a test's first tab can skip ahead, so wait until it's time for
// any other. Only a test about time zones needs to give one.
pub fn open_at(at: Int, zone: Str = "Asia/Tokyo") -> BrowserTab {
  _ = tasks.sleep(time_until(at))
  tab = open_blank_tab()
  tab.set_time_zone(zone)
  tab.visit("/")
  tab
}

// Opens the page at 6:00 PM on a Monday, with five hours to go until bed.
pub fn open_after_work() -> BrowserTab { open_at(monday(18)) }

pub fn type_time(tab: BrowserTab, label: Str, at: Int) {
  tab.type(label, "{moment(tokyo.local(at))}"[..16])
}

// Browsers differ in the kind of space that they put before AM and PM.
pub fn shown(tab: BrowserTab, selector: Str) -> List<Text> {
  tab.texts(css(selector)).map(text => text.replace("\u{202f}", " ").replace("\u{a0}", " "))
}

// The steps that match a selector, as in "6:00 PM Mix".
pub fn steps(tab: BrowserTab, selector: Str = ".step") -> List<Text> {
  (times, titles) = (shown(tab, "{selector} time"), shown(tab, "{selector} strong"))
  List.filled_by(times.size, index => "{times[index]} {titles[index]}")
}

pub fn steps_to_do(tab: BrowserTab) -> List<Text> { steps(tab, ".step:not(.done):not(.finish)") }

// The page hears these two as another tab's writes, unless it's frozen.
pub fn store_batch(tab: BrowserTab, batch: Batch, is_heard: Bool = true) {
  tab.store(:local, "batch", json.encode(batch), is_heard: is_heard)
}

pub fn store_kitchen(tab: BrowserTab, kitchen: Kitchen, is_heard: Bool = true) {
  tab.store(:local, "kitchen", json.encode(kitchen), is_heard: is_heard)
}

pub fn stored_batch(tab: BrowserTab) -> Batch {
  json.decode<Batch>(tab.stored(:local, "batch") else "")
}

pub fn stored_kitchen(tab: BrowserTab) -> Kitchen {
  json.decode<Kitchen>(tab.stored(:local, "kitchen") else "")
}

pub fn turn_on_reminders(tab: BrowserTab) {
  tab.set_allowed(:notifications, true)
  tab.click("Remind me while this page is open")
}

pub fn count_reminders(tab: BrowserTab, of: Str) -> Int {
  tab.browser_messages().count(message => message.starts_with(of))
}

// Presses a step's button, and goes ahead if the page asks whether she means it.
pub fn press_anyway(tab: BrowserTab, label: Str) {
  tab.click(label)
  if tab.is_visible("Go ahead") { tab.click("Go ahead") }
}

// Types each value into the field that has its label, and goes back to My bake.
pub fn edit_stage(tab: BrowserTab, name: Str, fields: [(Str, Str)]) {
  tab.click("Recipe")
  tab.click("Edit {name}")
  for (label, value) in fields { tab.type(label, value) }
  tab.click("Save stage")
  tab.click("My bake")
}

pub fn log_height(tab: BrowserTab, height: Int) {
  tab.type("Height in the jar", "{height}")
  tab.click("Log height")
}

// Asks for the bread by this time.
pub fn ask_for(tab: BrowserTab, at: Int) {
  type_time(tab, "Ready by", at)
  tab.click("Set time")
  wait_for_pick()
}

// A worker takes 10 ms in a page test.
pub fn wait_for_pick() { wait(50ms) }

pub fn ready_line(tab: BrowserTab) -> Text { shown(tab, ".ready strong").join("\n") }

// The Country loaf's folds are then 45, 75, 105 and 135 minutes after mixing.
const on_time: List<Int> = [45, 30, 30, 30]

// Mixes now, and waits this long for each fold, due or not.
pub fn mix_and_fold(tab: BrowserTab, minutes_to_folds: [Int] = on_time) {
  tab.click("Mix now")
  for minutes in minutes_to_folds {
    wait(1m * minutes)
    press_anyway(tab, "Fold now")
  }
}

pub fn open_folded(mixed: Int, minutes_to_folds: [Int] = on_time) -> BrowserTab {
  tab = open_at(mixed)
  mix_and_fold(tab, minutes_to_folds)
  tab
}

// Marks the jar at 40 mm a quarter of an hour after mixing, and makes so many folds on time.
pub fn open_marked(mixed: Int, folds: Int = 4) -> BrowserTab {
  tab = open_at(mixed)
  tab.click("Mix now")
  wait(15m)
  log_height(tab, 40)
  for _ in 0..folds {
    wait(30m)
    tab.click("Fold now")
  }

  tab
}

pub fn open_chilled(mixed: Int, chilled: Int, minutes_to_folds: [Int] = on_time) -> BrowserTab {
  tab = open_folded(mixed, minutes_to_folds)
  wait_until(chilled)
  press_anyway(tab, "Chill it now")
  tab
}

// Mixes at 8:30 PM on a day such as `monday`, and chills the dough at 10:55.
pub fn put_to_bed(day: fn(Int, Int) -> Int) -> BrowserTab { open_chilled(day(20, 30), day(22, 55)) }

// Opens the page after work, with a bake that was saved before.
pub fn open_with(bake: Bake) -> BrowserTab {
  tab = open_after_work()
  store_batch(tab, Batch { begun: bake })
  tab
}
