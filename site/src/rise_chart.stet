// The readings, the curve that's fitted to them, and the recipe's curve to compare it with.
import ./jar { Jar }
import ./plot { Plot }
import ./readings { Readings }
import ./state
import ./words { clock_time, growth, span }

fn verdict(jar: Jar) -> Text {
  expected = span(jar.expected.minutes)
  if jar.readings.size < 2 {
    return "The recipe expects {growth(jar.curve.percent)} after {expected} on the counter. From your second reading on, the curve follows your dough."
  }

  if jar.report().finding is :fallen_from(_) {
    return "The jar has fallen, so its readings can't show your dough's pace. The recipe says {expected} on the counter."
  }

  gap = jar.curve.minutes - jar.expected.minutes
  pace = if gap.abs() <= 15 { "on time" } else if gap > 0 { "slow" } else { "fast" }
  runs = if jar.is_over(state.bake) { "ran" } else { "is running" }
  "Your dough {runs} {pace}: {span(jar.curve.minutes)} on the counter, where the recipe says {expected}."
}

pub view RiseChart(jar: Jar) {
  live plot = Plot(jar, state.plan.timings[jar.stage])

  <section class="panel rise" aria-label="The rise">
    <h2>"The rise"</h2>
    <p class="verdict">{verdict(jar)}</p>
    <div class="frame">
      <svg class="chart" role="img" aria-label="A chart of the dough's rise over time">
        <Bands plot={@plot}/>
        <Axes plot={@plot}/>
        <svg viewBox="0 0 100 100" preserveAspectRatio="none">
          <polygon class="under" points="0,100 {@plot.line(jar.curve)} 100,100"/>
          <polyline class="expected" points={@plot.line(jar.expected)}/>
          <polyline class="fitted" points={@plot.line(jar.curve)}/>
        </svg>
        <Points plot={@plot} jar={jar}/>
      </svg>
    </div>
    <ul class="legend">
      <li class="key-reading">"Your readings"</li>
      <li class="key-fitted">"Forecast"</li>
      <li class="key-expected">"Recipe"</li>
    </ul>
    if not jar.readings.is_empty() { <Readings jar={jar}/> }
  </section>
}

view Bands(plot: Plot) {
  for spell in state.hours.spells(plot.from, plot.to) key spell.from {
    (left, width) = (plot.x(spell.from), plot.x(spell.to) - plot.x(spell.from))
    <rect class="away" x="{left}%" width="{width}%" height="100%"/>
    if width > 15.0 {
      <text class="away-label" x="{left + width / 2.0}%" y="16">{spell.label}</text>
    }
  }
  if plot.warmth.chill is some(chill) {
    (left, width) = (plot.x(chill.from), plot.x(chill.to) - plot.x(chill.from))
    <rect class="chilled" x="{left}%" width="{width}%" y="-20" height="18" rx="9"/>
    if width > 15.0 {
      <text class="chilled-label" x="{left + width / 2.0}%" y="-7">"Fridge"</text>
    }
  }
}

view Axes(plot: Plot) {
  for level in plot.levels() {
    y = plot.y(F64(level))
    <line class="level" x2="100%" y1="{y}%" y2="{y}%"/>
    <text class="level-label" x="-10" y="{y}%" dy="4">"{level}%"</text>
  }
  for at in plot.ticks(state.hours.zone) {
    <text class="tick" x="{plot.x(at)}%" y="100%" dy="20">{clock_time(at)}</text>
  }
}

view Points(plot: Plot, jar: Jar) {
  ready = plot.warmth.reaches(jar.curve.minutes)
  (x, y) = (plot.x(ready).to_fixed(1), plot.y(F64(jar.curve.percent)).to_fixed(1))

  if plot.from < state.now < plot.to {
    <line class="now" x1="{plot.x(state.now)}%" x2="{plot.x(state.now)}%" y2="100%"/>
  }
  <line class="target" x2="100%" y1="{y}%" y2="{y}%"/>

  // If the baker went on long before the dough was ready, that point is off the chart.
  if ready <= plot.to {
    <circle class="ready" cx="{x}%" cy="{y}%" r="6"/>
    <text class="ready-label" class.leads={plot.x(ready) > 50.0} x="{x}%" y="{y}%" dy="-12">
      "Ready at {clock_time(ready)}"
    </text>
  }
  for reading in jar.readings key reading.at {
    percent = jar.marks?.percent_of(reading.height) else continue
    <circle
      class="reading"
      cx="{plot.x(reading.at).to_fixed(1)}%"
      cy="{plot.y(F64(percent)).to_fixed(1)}%"
      r="5"
    />
  }
}
