// Finds a local minimum of a smooth function by the BFGS method, with numerical derivatives. The
// tolerances suit a function whose arguments and values are of the order of 1.
import math
import ./standard { largest_magnitude }

const max_iterations = 500
const flat_slope = 1e-6
const nudge = 0.05

// A slope is measured over the first of these, unless rounding in the cost drowns it out.
const derivative_steps: List<F64> = [1e-5, 1e-4, 1e-3, 1e-2]

// Where rounding hides the way down, a slope that's no steeper than this counts as the bottom.
const gentle_slope = 1e-2

// A longer step could leap over the minimum to a plateau beyond it, and stall there.
const longest_step = 0.5

pub data Point { position: List<F64>, cost: F64 }

// Returns none if it doesn't converge. The cost may be NaN or infinite where it's undefined.
pub fn minimize(start: [F64], cost: fn([F64]) -> F64) -> Point? {
  claim if result is some(lowest) { lowest.position.size == start.size }

  var first = copy start, slope = try gradient(start, derivative_steps[0], cost)

  // Level ground may be a hilltop or a saddle, and no slope would lead off it. The nudges differ so
  // that they can't cancel.
  if slope.any(part => part.abs() <= flat_slope) {
    first = List.filled_by(start.size, at => start[at] + nudge / F64(at + 1))
    slope = try gradient(first, derivative_steps[0], cost)
  }

  var point = Point { position: first, cost: cost(first) }
  var inverse_hessian = identity(start.size), widenings = 0
  if not point.cost.is_finite() { return none }

  for _ in 0..max_iterations {
    if largest_magnitude(slope) <= flat_slope { return point }

    direction = inverse_hessian.map(row => -math.dot(row, slope))
    next = descend(point, slope, direction, cost) else {
      // If even the steepest way down leads nowhere, the slope was mostly rounding.
      if inverse_hessian == identity(start.size) {
        widenings += 1
        if widenings == derivative_steps.size {
          return if largest_magnitude(slope) <= gentle_slope { point } else { none }
        }

        slope = try gradient(point.position, derivative_steps[widenings], cost)
      }

      inverse_hessian = identity(start.size)
      continue
    }

    next_slope = try gradient(next.position, derivative_steps[widenings], cost)
    step = moved(next.position, point.position, -1.0)
    learn_curvature(edit inverse_hessian, step, moved(next_slope, slope, -1.0))
    point = next
    slope = next_slope
  }

  none
}

// Looks along a direction for a point that's lower by a fair part of what the slope promises.
fn descend(from: Point, slope: [F64], direction: [F64], cost: fn([F64]) -> F64) -> Point? {
  claim if result is some(lower) { lower.position.size == from.position.size }

  rate = math.dot(slope, direction)
  if not (rate < 0.0) { return none }

  var length = min(1.0, longest_step / largest_magnitude(direction))
  for _ in 0..30 {
    position = moved(from.position, direction, length)
    next = Point { position, cost: cost(position) }
    if next.cost.is_finite() and next.cost < from.cost + 1e-4 * length * rate { return next }
    length /= 2.0
  }

  none
}

fn learn_curvature(edit inverse_hessian: [List<F64>], step: [F64], slope_change: [F64]) {
  curvature = math.dot(step, slope_change)

  // Where the function bends down, the usual update would point uphill. Longer steps get out
  // sooner.
  if not (curvature > 0.0) {
    for edit row in inverse_hessian { row = row.map(entry => 2.0 * entry) }
    return
  }

  expected = inverse_hessian.map(row => math.dot(row, slope_change))
  stretch = 1.0 + math.dot(expected, slope_change) / curvature
  for i in 0..step.size {
    for j in 0..step.size {
      mixed = expected[i] * step[j] + step[i] * expected[j]
      inverse_hessian[i][j] += (stretch * step[i] * step[j] - mixed) / curvature
    }
  }
}

// Returns none if the cost is undefined nearby.
fn gradient(position: [F64], step: F64, cost: fn([F64]) -> F64) -> List<F64>? {
  var slope = List<F64>(), probe = copy position
  for at, coordinate in position {
    probe[at] = coordinate + step
    above = cost(probe)
    probe[at] = coordinate - step
    slope.push((above - cost(probe)) / (2.0 * step))
    probe[at] = coordinate
  }

  if slope.all(part => part.is_finite()) { slope } else { none }
}

fn moved(from: [F64], direction: [F64], length: F64) -> List<F64> {
  List.filled_by(from.size, at => from[at] + length * direction[at])
}

fn identity(size: Size) -> List<List<F64>> {
  List.filled_by(size, i => List.filled_by(size, j => if i == j { 1.0 } else { 0.0 }))
}
