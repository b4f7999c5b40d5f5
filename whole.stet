// Differences a series of whole numbers, and undoes that exactly.

pub module

// The claims say nothing of a call that panics, so none may.
must not panic

import ./period

pub type Period = period.Period

// `changes` is the series after it was differenced `starts.size` times. Each pass loses the first
// value of what it was given, and `starts` keeps those, in the order of the passes.
pub data Differenced { starts: List<Int>, changes: List<Int> }

// A difference at the lag of one period loses `first_season`. `rest` is what it leaves, after any
// ordinary differences.
pub data SeasonallyDifferenced { first_season: List<Int>, rest: Differenced }
  where first_season.size >= 1

pub type Problem = too_short | overflow

pub Problem is Shown {
  fn text(self) -> Text {
    match self {
      :too_short => "a series can't be differenced more times than it has values"
      :overflow => "a difference or a total doesn't fit in 64 bits"
    }
  }
}

// Replaces a series by the change from each value to the next, and does that `times` times.
pub fn difference(series: [Int], times: Size = 1) -> Differenced fails Problem {
  claim fails
    == (times > series.size or any pass in 1..=times { not fits(after_passes(series, pass)) })
  claim if succeeds {
    result.changes == after_passes(series, times) and result.starts.size == times
  }

  claim if succeeds {
    every pass in 0..times { result.starts[pass] == after_passes(series, pass)[0] }
  }

  if times > series.size { fail :too_short }
  var starts = List<Int>(), changes = copy series
  for pass in 0..times {
    // `changes` is always the series as it goes into this pass.
    invariant changes == after_passes(series, pass) and starts.size == pass

    prove after_passes(series, pass + 1) == steps(changes, 1)
    starts.push(changes[0])
    changes = difference_once(changes, 1)
  }

  Differenced { starts, changes }
}

// Undoes `difference`. Changes that were added at the end become further values of the series, and
// only changes that `difference` didn't make can overflow.
pub fn restore(differenced: Differenced) -> List<Int> fails Problem {
  claim fails == any pass in 0..differenced.starts.size { not fits(before_pass(differenced, pass)) }
  claim if succeeds { result == before_pass(differenced, 0) }

  var series = copy differenced.changes
  for pass in reverse 0..differenced.starts.size {
    invariant series == before_pass(differenced, pass)

    series = restore_once([differenced.starts[pass]], series)
  }

  series
}

// Replaces a series by the change from each value to the one a period later, and then takes `times`
// ordinary differences of that. It needs `period + times` values.
pub fn difference_seasonally(
  series: [Int],
  period: Period,
  times: Size = 0,
) -> SeasonallyDifferenced fails Problem {
  spec changes = steps(series, period)

  claim fails
    == (period + times > series.size
      or any pass in 0..=times { not fits(after_passes(changes, pass)) })
  claim if succeeds {
    result.first_season == series[..period] and result.rest.starts.size == times
  }

  claim if succeeds { result.rest.changes == after_passes(changes, times) }
  claim if succeeds {
    every pass in 0..times { result.rest.starts[pass] == after_passes(changes, pass)[0] }
  }

  if period > series.size - times { fail :too_short }
  rest = difference(difference_once(series, period), times)
  SeasonallyDifferenced { first_season: series[..period], rest }
}

// Undoes `difference_seasonally`, as `restore` undoes `difference`.
pub fn restore_seasonally(differenced: SeasonallyDifferenced) -> List<Int> fails Problem {
  spec series = totals(differenced.first_season, before_pass(differenced.rest, 0))

  claim fails
    == (not fits(series) or any pass in 0..differenced.rest.starts.size {
      not fits(before_pass(differenced.rest, pass))
    })

  claim if succeeds { result == series }

  restore_once(differenced.first_season, restore(differenced.rest))
}

fn difference_once(series: [Int], lag: Period) -> List<Int> fails Problem {
  claim fails == not fits(steps(series, lag))
  claim if succeeds { result == steps(series, lag) }

  var changes = List<Int>()
  for at in 0..series.size - lag {
    prove steps(series, lag)[at] == series[at + lag] - series[at]
    changes.push(series[at + lag].checked_sub(series[at]) else fail :overflow)
  }

  changes
}

// The lag is the number of values in `first`.
fn restore_once(first: [Int], changes: [Int]) -> List<Int> fails Problem {
  require first.size >= 1

  claim fails == not fits(totals(first, changes))
  claim if succeeds { result == totals(first, changes) }

  var series = copy first
  for at, change in changes {
    invariant series == totals(first, changes)[..at + first.size]

    series.push(series[at].checked_add(change) else fail :overflow)
  }

  series
}

// Whatever `difference` returns, `restore` accepts, and gives back the original series.
pub proof fn restoring_undoes_differencing(series: [Int], times: Size) {
  claim if difference(series, times) returns differenced { restore(differenced) == series }

  if difference(series, times) returns differenced {
    passes_match(series, differenced, 0)
    prove every pass in 0..times { fits(before_pass(differenced, pass)) } by {
      passes_match(series, differenced, pass)
      prove fits(series)
    }
  }
}

// The same goes for `difference_seasonally` and `restore_seasonally`.
pub proof fn restoring_undoes_seasonal_differencing(series: [Int], period: Period, times: Size) {
  claim if difference_seasonally(series, period, times) returns differenced {
    restore_seasonally(differenced) == series
  }

  if difference_seasonally(series, period, times) returns differenced {
    passes_match(steps(series, period), differenced.rest, 0)
    totals_undo_steps(series, period)
    prove every pass in 0..times { fits(before_pass(differenced.rest, pass)) } by {
      passes_match(steps(series, period), differenced.rest, pass)
    }
  }
}

proof fn passes_match(series: [Int], differenced: Differenced, pass: Int) {
  require 0 <= pass <= differenced.starts.size <= series.size
  require differenced.changes == after_passes(series, differenced.starts.size)
  require every at, start in differenced.starts { start == after_passes(series, at)[0] }
  decreases differenced.starts.size - pass

  claim before_pass(differenced, pass) == after_passes(series, pass)

  if pass < differenced.starts.size {
    passes_match(series, differenced, pass + 1)
    totals_undo_steps(after_passes(series, pass), 1)
  }
}

proof fn totals_undo_steps(series: [Int], lag: Period) {
  require series.size >= lag

  claim totals(series[..lag], steps(series, lag)) == series

  if series.size > lag { totals_undo_steps(series[..series.size - 1], lag) }
}

// The claims are written in these terms, whose arithmetic is exact.

spec fn fits(values: [Int]) -> Bool {
  every value in values { Int.min_value() <= value <= Int.max_value() }
}

spec fn steps(series: [Int], lag: Period) -> [Int] {
  range_list(0, max(series.size - lag, 0)).map(at => series[at + lag] - series[at])
}

spec fn totals(first: [Int], changes: [Int]) -> [Int] {
  require first.size >= 1

  claim result.size == first.size + changes.size and result[..first.size] == first
  claim every at, change in changes { result[at + first.size] == result[at] + change }

  last = changes.last() else return first
  earlier = totals(first, changes[..changes.size - 1])
  earlier + [earlier[changes.size - 1] + last]
}

// The series after this many passes of differencing.
spec fn after_passes(series: [Int], passes: Int) -> [Int] {
  claim if 0 <= passes <= series.size { result.size == series.size - passes }

  if passes <= 0 { series } else { steps(after_passes(series, passes - 1), 1) }
}

// The series that must have gone into a pass.
spec fn before_pass(differenced: Differenced, pass: Int) -> [Int] {
  decreases max(differenced.starts.size - pass, 0)

  start = differenced.starts.get(pass) else return differenced.changes
  totals([start], before_pass(differenced, pass + 1))
}
