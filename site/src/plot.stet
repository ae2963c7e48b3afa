// The geometry of the rise chart. Positions are percentages of its width and height.
import ./jar { Jar }
import ./rise { Curve }
import ./timing { Timing }
import ./warmth { Warmth }
import ./zone { Zone, minutes_per_day }

const points_per_line = 100

// The chart of a forgotten bake stops after this long.
const longest_span = 7 * minutes_per_day

// The chart covers the times `from` to `to`, and rises from nothing to `top` percent.
pub data Plot { from: Int, to: Int, top: Int, warmth: Warmth }

pub fn Plot.new(jar: Jar, timing: Timing) -> Plot {
  from = timing.warmth.start
  end = max(timing.end, jar.readings.last()?.at else from)
  highest = jar.readings.filter_map(reading => jar.marks?.percent_of(reading.height)).max() else 0
  Plot {
    from,
    to: from + ((end - from) * 9 / 8).clamp(60, longest_span),
    top: max(jar.curve.percent * 4 / 3, highest * 9 / 8),
    warmth: timing.warmth,
  }
}

pub fn Plot.x(self, at: Int) -> F64 { 100.0 * F64(at.clamp(@from, @to) - @from) / F64(@to - @from) }

pub fn Plot.y(self, percent: F64) -> F64 { 100.0 - 100.0 * max(percent, 0.0) / F64(@top) }

pub fn Plot.line(self, curve: Curve) -> Text {
  points = List.filled_by(points_per_line + 1, index => {
    at = @from + (@to - @from) * index / points_per_line
    "{@x(at).to_fixed(1)},{@y(curve.percent_at(@warmth.by(at))).to_fixed(1)}"
  })

  points.join(" ")
}

// At most five round times by the kitchen clock.
pub fn Plot.ticks(self, zone: Zone) -> List<Int> {
  spacing = 60 * ([1, 2, 3, 4, 6, 12, 24].first_where(hours => hours * 270 > @to - @from) else 48)
  first = @from + (-zone.local(@from)).floor_mod(spacing)
  List.filled_by(5, index => first + index * spacing).filter(at => at < @to)
}

// Round percentages for the lines across the chart.
pub fn Plot.levels(self) -> List<Int> {
  spacing =
    [5, 10, 25, 50, 100].first_where(step => step * 4 >= @top) else (100 * @top.ceil_div(400))
  List.filled_by(@top / spacing + 1, index => index * spacing)
}
