// Helpers for the page tests. The simulated clock starts at 9:00 UTC on Monday, March 1, 2027.
import test_tabs { BrowserTab, css, open_blank_tab, wait }

pub fn open_in(zone: Str) -> BrowserTab {
  tab = open_blank_tab()
  tab.set_time_zone(zone)
  tab.visit("/")
  tab
}

// Opens the page at 6:00 PM on a Monday, with five hours to go until bed.
pub fn open_after_work() -> BrowserTab { open_in("Asia/Tokyo") }

// Browsers differ in the kind of space that they put before AM and PM.
pub fn shown(tab: BrowserTab, selector: Str) -> List<Text> {
  tab.texts(css(selector)).map(text => text.replace("\u{202f}", " ").replace("\u{a0}", " "))
}

// The steps that match a selector, as in "6:00 PM Mix".
pub fn steps(tab: BrowserTab, selector: Str = ".step") -> List<Text> {
  (times, titles) = (shown(tab, "{selector} time"), shown(tab, "{selector} strong"))
  List.filled_by(times.size, index => "{times[index]} {titles[index]}")
}

pub fn log_height(tab: BrowserTab, height: Int) {
  tab.type("Height in the jar", "{height}")
  tab.click("Log height")
}

// Mixes at 6:00 PM, marks the jar at 40 mm at 6:15, and folds on time. It's then 8:15.
pub fn open_after_folds() -> BrowserTab {
  tab = open_after_work()
  tab.click("Mix now")
  wait(15m)
  log_height(tab, 40)
  for _ in 0..4 {
    wait(30m)
    tab.click("Fold now")
  }

  tab
}
