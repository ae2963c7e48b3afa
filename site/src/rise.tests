const five_hours = Curve { percent: 75, minutes: 300 }

fn samples_of(pairs: [(Int, Int)]) -> List<Sample> {
  pairs.map(((minutes, height)) => Sample { minutes, height })
}

// Reads a 40 mm lump to the nearest millimeter every half hour, for four fifths of its rise.
fn watch(dough: Curve, from: Int) -> List<Sample> {
  var samples = List<Sample>()
  for minutes in from..=dough.minutes * 4 / 5 by 30 {
    height = (40.0 + 0.4 * dough.percent_at(minutes)).round().to_int_clamped(0, 500)
    samples.push(Sample { minutes, height })
  }

  samples
}

test "a curve starts at nothing, and passes through its target" {
  expect five_hours.percent_at(0) == 0.0
  expect five_hours.percent_at(300).round() == 75.0
}

test "the recipe's time stands until there are two readings" {
  expect fit(five_hours, []) == Fit { curve: five_hours }
  expect fit(five_hours, samples_of([(0, 41)]))
    == Fit { curve: five_hours, marks: Marks { start: 41, target: 72 } }
}

test "a fast or slow dough is forecast to within a twentieth" {
  dough = Curve {
    percent: 75,
    minutes: each(150, 240, 300, 420, 700),
    steepness: each(4.0, 5.0, 6.0),
  }

  expect (fit(five_hours, watch(dough, 0)).curve.minutes - dough.minutes).abs()
    <= dough.minutes / 20
}

test "a dough that climbs in a straight line is forecast to within half an hour" {
  samples = samples_of([(0, 40), (60, 45), (120, 50), (180, 55), (240, 60), (300, 65)])
  expect (fit(five_hours, samples).curve.minutes - 360).abs() <= 30
}

test "a late first reading isn't mistaken for the starting height" {
  expect fit(five_hours, watch(five_hours, 150)).marks
    == Marks { start: 40, target: 70, is_guess: true }
}

test "a millimeter's wobble early on moves the forecast by under half an hour" {
  samples = samples_of([(0, 40), (30, each(39, 40, 41))])
  expect (fit(five_hours, samples).curve.minutes - 300).abs() < 30
}

test "dough that hasn't moved isn't ready, however long it has been" {
  expect fit(five_hours, samples_of([(0, 40), (3000, 40)])).curve.minutes > 3000
}

test "dough that reached its mark and then sank is still ready" {
  expect fit(five_hours, samples_of([(0, 40), (280, 72), (600, 55)])).curve.minutes <= 280
}

test "a rise is rounded to the nearest percent" {
  marks = Marks { start: 30, target: 60 }
  expect [29, 30, 31, 32, 60].map(height => marks.percent_of(height)) == [-3, 0, 3, 7, 100]
}
