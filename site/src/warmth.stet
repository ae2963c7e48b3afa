// Dough ferments in *warm minutes*. A minute on the counter is one of them, and a cold minute is a
// small part of one.

// Dough takes this long to go cold in the fridge, and as long to wake up afterward.
const lag_minutes = 45
const cold_minutes_per_warm = 12

// A stay in the fridge.
pub data Chill { from: Int, to: Int }

// Where the dough is during a wait that begins at `start`.
pub data Warmth { start: Int, chill: Chill? = none }

// How long after the start the dough goes cold, and for how long it stays so.
fn Warmth.cold_spell(self) -> (Int, Int) {
  chill = @chill else return (0, 0)
  onset = max(chill.from + lag_minutes - @start, 0)
  (onset, max(chill.to + lag_minutes - @start - onset, 0))
}

// What the claims mean by warm minutes. The dough is cold from 45 minutes after it goes in until 45
// minutes after it comes out, and those minutes count for a twelfth.
pub spec fn Warmth.ripeness(self, at: Int) -> Int {
  cold = if @chill is some(chill) {
    max(min(at, chill.to + 45) - max(@start, chill.from + 45), 0)
  } else {
    0
  }

  max(at - @start, 0) - cold + cold / 12
}

// The warm minutes that the dough has had by a time.
pub fn Warmth.by(self, at: Int) -> Int {
  claim result == @ripeness(at)

  (onset, length) = @cold_spell()
  elapsed = max(at - @start, 0)
  cold = (elapsed - onset).clamp(0, length)
  elapsed - cold + cold / cold_minutes_per_warm
}

// The first time by which the dough has had this many warm minutes.
pub fn Warmth.reaches(self, warm_minutes: Int) -> Int {
  claim result >= @start and @ripeness(result) >= warm_minutes
  claim result == @start or @ripeness(result - 1) < warm_minutes

  (onset, length) = @cold_spell()
  if warm_minutes <= onset { return @start + max(warm_minutes, 0) }
  while_cold = (warm_minutes - onset) * cold_minutes_per_warm
  if while_cold <= length { return @start + onset + while_cold }
  @start + warm_minutes + length - length / cold_minutes_per_warm
}

test "a night in the fridge is worth an hour, once the dough has gone cold" {
  warmth = Warmth { start: 1000, chill: Chill { from: 1030, to: 1750 } }
  expect warmth.by(900) == 0 and warmth.by(1075) == 75
  expect warmth.by(1795) == 135 and warmth.by(1805) == 145
  expect warmth.reaches(85) == 1195 and warmth.reaches(145) == 1805
}
