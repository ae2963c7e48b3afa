// The real time, in the minutes that the rules count in.
import locale
import ./zone { Zone, minutes_per_day }

const ms_per_minute = 60_000

// The date and time are behind a port, so that a test can move them on while no timer runs, as
// happens when a device sleeps.
pub port WallClock {
  now() -> Moment
}

pub data DeviceClock {}

pub DeviceClock is WallClock {
  fn now(self) -> Moment { Clock.now() }
}

pub var now = minute_of(WallClock.now())

// A hidden tab's timers are slowed or stopped, so the clock is also read when the tab comes back.
task tick {
  loop {
    await sleep(Duration.from_ms(ms_per_minute - WallClock.now().ms().floor_mod(ms_per_minute)))
    catch_up()
  }
}

task wake {
  loop {
    await Window.wait_for(["focus", "visibilitychange"])
    catch_up()
  }
}

// A device that has just woken may not have ticked yet, so call this before recording a time.
pub fn catch_up() { @now = minute_of(WallClock.now()) }

pub fn minute_of(at: Moment) -> Int { at.ms().floor_div(ms_per_minute) }

pub fn moment(minute: Int) -> Moment { Moment.from_ms(minute * ms_per_minute) }

// The device's time zone, for some months on either side of a day.
pub fn zone_around(day: Int) -> Zone {
  zone.survey((day - 100) * minutes_per_day, (day + 100) * minutes_per_day, minute => {
    (locale.utc_offset(moment(minute)) else 0s).ms() / ms_per_minute
  })
}
