// Differences a series of whole numbers, and undoes that exactly.

pub module

// The claims say nothing of a call that panics, so none may.
must not panic

// `changes` is the series after it was differenced `starts.size` times. Each pass loses the first
// value of what it was given, and `starts` keeps those, in the order of the passes.
pub data Differenced { starts: List<Int>, changes: List<Int> }

pub type Problem = too_short | overflow

pub Problem is Shown {
  fn text(self) -> Text {
    match self {
      :too_short => "a series can't be differenced more times than it has values"
      :overflow => "a difference or a total doesn't fit in 64 bits"
    }
  }
}

// Replaces a series by the change from each value to the next, and does that `times` times.
pub fn difference(series: [Int], times: Size = 1) -> Differenced fails Problem {
  claim fails
    == (times > series.size or any pass in 1..=times { not fits(after_passes(series, pass)) })
  claim if succeeds {
    result.changes == after_passes(series, times) and result.starts.size == times
  }

  claim if succeeds {
    every pass in 0..times { result.starts[pass] == after_passes(series, pass)[0] }
  }

  if times > series.size { fail :too_short }
  var starts = List<Int>(), changes = copy series
  for pass in 0..times {
    // `changes` is always the series as it goes into this pass.
    invariant changes == after_passes(series, pass) and starts.size == pass

    prove after_passes(series, pass + 1) == steps(changes)
    starts.push(changes[0])
    changes = difference_once(changes)
  }

  Differenced { starts, changes }
}

// Undoes `difference`. Changes that were added at the end become further values of the series, and
// only changes that `difference` didn't make can overflow.
pub fn restore(differenced: Differenced) -> List<Int> fails Problem {
  claim fails == any pass in 0..differenced.starts.size { not fits(before_pass(differenced, pass)) }
  claim if succeeds { result == before_pass(differenced, 0) }

  var series = copy differenced.changes
  for pass in reverse 0..differenced.starts.size {
    invariant series == before_pass(differenced, pass)

    series = restore_once(differenced.starts[pass], series)
  }

  series
}

fn difference_once(series: [Int]) -> List<Int> fails Problem {
  claim fails == not fits(steps(series))
  claim if succeeds { result == steps(series) }

  var changes = List<Int>()
  for at in 1..series.size {
    changes.push(series[at].checked_sub(series[at - 1]) else fail :overflow)
  }

  changes
}

fn restore_once(start: Int, changes: [Int]) -> List<Int> fails Problem {
  claim fails == not fits(totals(start, changes))
  claim if succeeds { result == totals(start, changes) }

  var series: List<Int> = [start]
  for at, change in changes {
    invariant series == totals(start, changes)[..at + 1]

    series.push(series[at].checked_add(change) else fail :overflow)
  }

  series
}

// Whatever `difference` returns, `restore` accepts, and gives back the original series.
pub proof fn restoring_undoes_differencing(series: [Int], times: Size) {
  claim if difference(series, times) returns differenced { restore(differenced) == series }

  if difference(series, times) returns differenced {
    passes_match(series, differenced, 0)
    prove every pass in 0..times { fits(before_pass(differenced, pass)) } by {
      passes_match(series, differenced, pass)
      prove fits(series)
    }
  }
}

proof fn passes_match(series: [Int], differenced: Differenced, pass: Int) {
  require 0 <= pass <= differenced.starts.size <= series.size
  require differenced.changes == after_passes(series, differenced.starts.size)
  require every at, start in differenced.starts { start == after_passes(series, at)[0] }
  decreases differenced.starts.size - pass

  claim before_pass(differenced, pass) == after_passes(series, pass)

  if pass < differenced.starts.size {
    passes_match(series, differenced, pass + 1)
    totals_undo_steps(after_passes(series, pass))
  }
}

proof fn totals_undo_steps(series: [Int]) {
  require series.size > 0

  claim totals(series[0], steps(series)) == series

  if series.size > 1 { totals_undo_steps(series[..series.size - 1]) }
}

// The claims are written in these terms, whose arithmetic is exact.

spec fn fits(values: [Int]) -> Bool {
  every value in values { Int.min_value() <= value <= Int.max_value() }
}

spec fn steps(series: [Int]) -> [Int] {
  range_list(0, max(series.size - 1, 0)).map(at => series[at + 1] - series[at])
}

spec fn totals(start: Int, changes: [Int]) -> [Int] {
  claim result.size == changes.size + 1 and result[0] == start
  claim every at, change in changes { result[at + 1] == result[at] + change }

  last = changes.last() else return [start]
  earlier = totals(start, changes[..changes.size - 1])
  earlier + [earlier[earlier.size - 1] + last]
}

// The series after this many passes of differencing.
spec fn after_passes(series: [Int], passes: Int) -> [Int] {
  claim if 0 <= passes <= series.size { result.size == series.size - passes }

  if passes <= 0 { series } else { steps(after_passes(series, passes - 1)) }
}

// The series that must have gone into a pass.
spec fn before_pass(differenced: Differenced, pass: Int) -> [Int] {
  decreases max(differenced.starts.size - pass, 0)

  start = differenced.starts.get(pass) else return differenced.changes
  totals(start, before_pass(differenced, pass + 1))
}
