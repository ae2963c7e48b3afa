// The baker's free time over the days of a bake, in a form that the search can consult quickly.
import ./hours { Hours, most_overrun }
import ./timing { quick_minutes }

// She's free from `from` up to, but not including, `to`.
data Stretch { from: Int, to: Int }

// The stretches are in order, with an absence between each and the next.
pub type Diary { free: List<Stretch> }
  claim are_in_order(@free)

spec fn are_in_order(free: [Stretch]) -> Bool {
  every later, stretch in free {
    stretch.from < stretch.to and every earlier in 0..later { free[earlier].to < stretch.from }
  }
}

spec fn Stretch.has_trip_at(self, at: Int) -> Bool { @from <= at <= @to - quick_minutes }

pub spec fn Diary.has_trip_at(self, at: Int) -> Bool {
  @free.any(stretch => stretch.has_trip_at(at))
}

// It answers for steps that lie between `first` and `last`, and looks as far beyond those as an
// overrun is counted.
pub fn Diary.new(hours: Hours, first: Int, last: Int) -> Diary {
  claim every at: Int {
    if first <= at <= last { result.has_trip_at(at) == hours.is_free(at, quick_minutes) }
  }

  (start, end) = (first - most_overrun, last + most_overrun)
  var free = List<Stretch>(), from = start
  for minute in start..=end {
    invariant start <= from <= minute and are_in_order(free)
    invariant free.all(stretch => stretch.to < from)
    invariant hours.is_free(from, minute - from)
    invariant free.all(stretch => hours.is_free(stretch.from, stretch.to - stretch.from))
    invariant every at: Int {
      if start <= at < from and at <= last and hours.is_free(at, quick_minutes) {
        free.any(stretch => stretch.has_trip_at(at))
      }
    }

    if minute < end and not hours.is_away(minute) { continue }
    if from < minute { free.push(Stretch { from, to: minute }) }
    from = minute + 1
  }

  Diary { free }
}

// The same as `Hours.overrun`.
pub fn Diary.overrun(self, at: Int, minutes: Int) -> Int {
  var least = most_overrun
  for stretch in @free_after(at - most_overrun) {
    if stretch.from - at >= least { break }
    latest = stretch.to - minutes
    if stretch.from <= latest {
      least = min(least, (at.clamp(stretch.from, latest) - at).abs())
    }
  }

  least
}

// The times from `from` to `to` at which she's free for a trip to the fridge, in order. They're the
// multiples of `spacing`, and with `has_edges`, the first five minutes after each absence and the
// last five before it. None of those creeps as the clock ticks.
pub fn Diary.trip_times(self, from: Int, to: Int, spacing: Int, has_edges: Bool) -> List<Int> {
  claim result.all(at => from <= at <= to and @has_trip_at(at))

  // With the edges, it can only miss free time that had already begun.
  claim if has_edges and result.is_empty() and not @has_trip_at(from - 1) {
    every at: Int {
      if from <= at <= to { not @has_trip_at(at) }
    }
  }

  var times = List<Int>()
  ahead = @free_after(from)
  for index, stretch in ahead {
    invariant if has_edges and times.is_empty() {
      every seen in ahead[..index] { seen.from < from or not seen.has_trip_at(seen.from) }
    }

    if stretch.from > to { break }
    (first, last) = (stretch.from, stretch.to - quick_minutes)
    if has_edges and from <= first < last and first % spacing != 0 { times.push(first) }
    for slot in max(from, first).ceil_div(spacing)..=min(to, last).floor_div(spacing) {
      times.push(slot * spacing)
    }

    if has_edges and max(from, first) <= last <= to and last % spacing != 0 { times.push(last) }
    prove if has_edges and from <= first <= last { not times.is_empty() }
  }

  times
}

fn Diary.free_after(self, at: Int) -> [Stretch] {
  claim are_in_order(result)
  claim every stretch in @free { stretch.to <= at or result.has(stretch) }

  @free[@free.partition_point(stretch => stretch.to <= at)..]
}
