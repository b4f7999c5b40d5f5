// Series that several modules' tests use.
import random

pub fn noise(seed: Int, size: Size) -> List<F64> {
  var rng = random.new(seed)
  List.filled_by(size, _ => rng.normal())
}

pub fn summed(changes: [F64]) -> List<F64> {
  var total = 0.0, totals = List<F64>()
  for change in changes {
    total += change
    totals.push(total)
  }

  totals
}
