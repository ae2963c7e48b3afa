// A drawing of the jar, as it was last measured.
import ./jar { Jar }
import ./words { growth }

// The dough stands on `floor`, and is ready at `mark`. It's never drawn above `brim`.
const floor = 196
const mark = 66
const brim = 40

// Each bubble has an x, a percentage of the way up the dough, and a radius.
const bubbles = [
  (44, 20, 2), (96, 34, 2), (70, 58, 3), (108, 72, 2), (36, 66, 3), (82, 14, 3), (56, 40, 4),
  (90, 82, 4), (110, 18, 3), (50, 84, 3), (88, 54, 5), (32, 42, 2), (68, 80, 2), (110, 50, 3),
]

pub view JarPicture(jar: Jar) {
  height = jar.readings.last()?.height
  percent = if jar.marks is some(marks) and height is some(latest) {
    marks.percent_of(latest)
  } else {
    0
  }

  start = floor - (floor - mark) * 100 / (100 + jar.curve.percent)
  top = max(floor - (floor - mark) * (100 + percent) / (100 + jar.curve.percent), brim)
  bubble_count = (4 + 10 * percent / jar.curve.percent).clamp(4, bubbles.size)

  <figure class="jar">
    <svg viewBox="0 0 144 210" aria-hidden="true">
      <ellipse class="shadow" cx="72" cy="202" rx="64" ry="6"/>
      <path class="glass" d="M28 20v8q-12 5-12 20v136q0 18 18 18h76q18 0 18-18V48q0-15-12-20v-8z"/>
      <path
        class="dough"
        d="M22 {top}q50 -{4 + bubble_count} 100 0V183q0 13-13 13H35q-13 0-13-13z"
      />
      for index, (x, up, radius) in bubbles[..bubble_count] key index {
        <circle class="bubble" cx={x} cy={floor - (floor - top) * up / 100} r={radius}/>
      }
      <line class="band" x1="15" x2="129" y1={start} y2={start}/>
      <line class="mark" x1="17" x2="127" y1={mark} y2={mark}/>
      <text x="120" y={mark - 10}>"ready"</text>
      <path class="shine" d="M28 78v88"/>
      <rect class="lid" x="22" y="6" width="100" height="16" rx="5"/>
    </svg>
    <figcaption>
      if height is some(latest) and not jar.report().shows_growth {
        <strong>"{latest} mm"</strong>
      } else if height is some(latest) {
        <strong>{growth(percent)}</strong> " at {latest} mm"
      } else {
        "Ready at " <strong>{growth(jar.curve.percent)}</strong>
      }
    </figcaption>
  </figure>
}
