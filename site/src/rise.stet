// Fits an S-shaped curve to the heights in the jar.

// A first reading this soon after mixing is taken as the height that the dough started at.
const fresh_minutes = 30
const usual_steepness = 5.0
const steepnesses = [2.0, 3.0, 4.0, 5.0, 6.5, 8.0]

// The dough climbs fastest this far along the way to its target.
const steepest_at = 0.85

// A height in the jar, after so many warm minutes.
pub data Sample { minutes: Int, height: Int }

// A rise that grows by `percent` in so many warm `minutes`, and then levels off.
pub data Curve { percent: Int, minutes: Int, steepness: F64 = usual_steepness }

pub fn Curve.percent_at(self, minutes: Int) -> F64 {
  progress = F64(minutes) / F64(max(@minutes, 1))
  floor = @logistic(0.0)
  F64(@percent) * (@logistic(progress) - floor) / (@logistic(1.0) - floor)
}

fn Curve.logistic(self, progress: F64) -> F64 {
  1.0 / (1.0 + (@steepness * (steepest_at - progress)).exp())
}

// The height that the dough started at. After a late first reading, that's read back off the curve.
fn Curve.baseline(self, first: Sample) -> F64 {
  if first.minutes <= fresh_minutes { return F64(first.height) }
  F64(first.height) / (1.0 + @percent_at(first.minutes) / 100.0)
}

// The two marks on the jar: where the dough started, and where it's ready. They're a guess if the
// first reading came late.
pub data Marks { start: Int, target: Int, is_guess: Bool = false }

pub fn Marks.percent_of(self, height: Int) -> Int {
  (200 * (height - @start) + @start).floor_div(2 * @start)
}

fn Curve.marks(self, first: Sample) -> Marks {
  start = @baseline(first).round().to_int_clamped(1, max(first.height, 1))
  Marks {
    start,
    target: (start * (100 + @percent)).ceil_div(100),
    is_guess: first.minutes > fresh_minutes,
  }
}

// There are no marks until the jar has been read.
pub data Fit { curve: Curve, marks: Marks? = none }

// Fits a curve to samples that are in order, leaning on the recipe's while they say little. The
// marks go by the first sample and the recipe alone, and the curve rises from their start.
pub fn fit(expected: Curve, samples: [Sample]) -> Fit {
  claim (result.marks is none) == samples.is_empty()
  claim if samples.is_empty() { result.curve.minutes == expected.minutes }

  // Whatever the curve says, the jar has the last word on whether the dough is ready.
  claim if result.marks is some(marks) {
    match samples.first_where(sample => sample.height >= marks.target) {
      some(ready) => result.curve.minutes <= ready.minutes
      none => result.curve.minutes > samples[samples.size - 1].minutes
    }
  }

  first = samples.first() else return Fit { curve: expected }
  marks = expected.marks(first)
  var curve = closest_curve(expected, marks.start, samples)
  match samples.first_where(sample => sample.height >= marks.target) {
    some(ready) => curve.minutes = min(curve.minutes, ready.minutes)
    none => curve.minutes = max(curve.minutes, samples[samples.size - 1].minutes + 5)
  }

  Fit { curve, marks }
}

// Tries rises from a fifth of the recipe's length to five times it, each 1% longer than the last.
fn closest_curve(expected: Curve, start: Int, samples: [Sample]) -> Curve {
  if samples.size < 2 { return expected }
  var best = expected, least = misfit(expected, expected, start, samples)
  for notch in -160..=160 {
    minutes = (F64(expected.minutes) * (F64(notch) / 100.0).exp()).to_int_clamped(1, 100_000)
    for steepness in steepnesses {
      curve = Curve { ..expected, minutes, steepness }
      error = misfit(curve, expected, start, samples)
      if error < least { (best, least) = (curve, error) }
    }
  }

  best
}

// A sum of squares: how far the curve is from each sample, and how far it strays from the recipe.
// A sample's weight halves every two hours, since a kitchen warms and cools through the day.
fn misfit(curve: Curve, expected: Curve, start: Int, samples: [Sample]) -> F64 {
  baseline = F64(start)
  ruler_error = 0.5 + 0.02 * baseline
  latest = samples[samples.size - 1].minutes
  var total = squared((F64(max(curve.minutes, 1)) / F64(max(expected.minutes, 1))).ln() / 0.35)
  total += squared((curve.steepness / usual_steepness).ln() / 0.35)
  for sample in samples[1..] {
    height = baseline * (1.0 + curve.percent_at(sample.minutes) / 100.0)
    weight = 0.5.pow(F64(latest - sample.minutes) / 120.0)
    total += weight * squared((F64(sample.height) - height) / ruler_error)
  }

  total
}

fn squared(x: F64) -> F64 { x * x }
