// Series that several modules' tests use.
import random
import ./order { Order }
import ./period { Period }

pub fn noise(seed: Int, size: Size) -> List<F64> {
  var rng = random.new(seed)
  List.filled_by(size, _ => rng.normal())
}

pub fn summed(changes: [F64]) -> List<F64> {
  var total = 0.0, totals = List<F64>()
  for change in changes {
    total += change
    totals.push(total)
  }

  totals
}

// An ARMA process with a mean of 0, after it has had time to forget how it started.
pub fn arma(seed: Int, size: Size, ar: [F64], ma: [F64]) -> List<F64> {
  shocks = noise(seed, size + 200)
  var values = List<F64>()
  for at, shock in shocks {
    var value = shock
    for lag in 1..=min(ar.size, at) { value += ar[lag - 1] * values[at - lag] }
    for lag in 1..=min(ma.size, at) { value += ma[lag - 1] * shocks[at - lag] }
    values.push(value)
  }

  values[200..]
}

// Multiplies two polynomials.
pub fn product(a: [F64], b: [F64]) -> List<F64> {
  var terms = List.filled(a.size + b.size - 1, 0.0)
  for i, x in a {
    for j, y in b { terms[i + j] += x * y }
  }

  terms
}

// Gives a coefficient for every lag from 1, from those for whole seasons.
pub fn spread(seasonal: [F64], period: Int) -> List<F64> {
  seasonal.flat_map(coefficient => List.filled(period - 1, 0.0) + [coefficient])
}

pub fn all_near(found: [F64], expected: [F64], tolerance: F64) -> Bool {
  found.size == expected.size
    and List
      .filled_by(found.size, at => found[at] - expected[at])
      .all(gap => gap.abs() <= tolerance)
}

// Luteinizing hormone in blood samples, from Diggle (1990). R calls it lh.
pub const hormone: List<F64> = [
  2.4, 2.4, 2.4, 2.2, 2.1, 1.5, 2.3, 2.3, 2.5, 2.0, 1.9, 1.7, 2.2, 1.8, 3.2, 3.2,
  2.7, 2.2, 2.2, 1.9, 1.9, 1.8, 2.7, 3.0, 2.3, 2.0, 2.0, 2.9, 2.9, 2.7, 2.7, 2.3,
  2.6, 2.4, 1.8, 1.7, 1.5, 1.4, 2.1, 3.3, 3.5, 3.5, 3.1, 2.6, 2.1, 3.4, 3.0, 2.9,
]

// Users connected to a server each minute, from Durbin and Koopman (2001). R calls it WWWusage.
pub const users: List<F64> = [
  88, 84, 85, 85, 84, 85, 83, 85, 88, 89, 91, 99, 104, 112, 126, 138, 146, 151, 150, 148, 147, 149,
  143, 132, 131, 139, 147, 150, 148, 145, 140, 134, 131, 131, 129, 126, 126, 132, 137, 140, 142,
  150, 159, 167, 170, 171, 172, 172, 174, 175, 172, 172, 174, 174, 169, 165, 156, 142, 131, 121,
  112, 104, 102, 99, 99, 95, 88, 84, 84, 87, 89, 88, 85, 86, 89, 91, 91, 94, 101, 110, 121, 135,
  145, 149, 156, 165, 171, 175, 177, 182, 193, 204, 208, 210, 215, 222, 228, 226, 222, 220,
]

// Airline passengers each month, in thousands, from Box and Jenkins (1976).
pub const passengers: List<F64> = [
  112, 118, 132, 129, 121, 135, 148, 148, 136, 119, 104, 118,
  115, 126, 141, 135, 125, 149, 170, 170, 158, 133, 114, 140,
  145, 150, 178, 163, 172, 178, 199, 199, 184, 162, 146, 166,
  171, 180, 193, 181, 183, 218, 230, 242, 209, 191, 172, 194,
  196, 196, 236, 235, 229, 243, 264, 272, 237, 211, 180, 201,
  204, 188, 235, 227, 234, 264, 302, 293, 259, 229, 203, 229,
  242, 233, 267, 269, 270, 315, 364, 347, 312, 274, 237, 278,
  284, 277, 317, 313, 318, 374, 413, 405, 355, 306, 271, 306,
  315, 301, 356, 348, 355, 422, 465, 467, 404, 347, 305, 336,
  340, 318, 362, 348, 363, 435, 491, 505, 404, 359, 310, 337,
  360, 342, 406, 396, 420, 472, 548, 559, 463, 407, 362, 405,
  417, 391, 419, 461, 472, 535, 622, 606, 508, 461, 390, 432,
]

pub fn log_passengers() -> List<F64> { passengers.map(count => count.ln()) }

// Five weeks and three days of something that rises, and falls off at weekends.
pub const days: List<F64> = [
  68, 76, 73, 74, 83, 50, 38, 74, 77, 76, 75, 82, 50, 35, 77, 78, 72, 76, 87, 57, 42,
  81, 85, 82, 84, 90, 58, 42, 80, 87, 87, 86, 100, 62, 49, 89, 92, 90,
]

// A shop's sales for 35 months. They're about 100, and 300 each December.
pub const shop: List<F64> = [
  100, 102, 99, 101, 98, 103, 100, 97, 101, 104, 99, 300,
  101, 99, 102, 100, 97, 101, 103, 99, 100, 102, 98, 305,
  99, 101, 100, 103, 98, 100, 102, 101, 97, 100, 103,
]

// Sales that rise unevenly, with only a weak season of 4.
pub const sales: List<F64> = [12, 15, 14, 18, 21, 20, 21, 27, 29, 31, 30, 32, 37, 40, 41, 43]

// An exact pattern with period 4, on a line that rises by 2 a step.
pub const rising_pattern: List<F64> = [10, 22, 19, 11, 18, 30, 27, 19, 26, 38, 35, 27, 34, 46]

// Each of these is a larger percentage up on the one before.
pub const quickening: List<F64> = [100, 102, 107, 113, 122, 135, 153, 175, 205, 246, 301, 374]

// ARIMA(p,d,q)(P,D,Q)[period].
pub fn seasonal_order(
  ordinary: (Size, Size, Size),
  seasonal: (Size, Size, Size),
  period: Period,
) -> Order {
  ((p, d, q), (seasonal_p, seasonal_d, seasonal_q)) = (ordinary, seasonal)
  Order { p, d, q, seasonal_p, seasonal_d, seasonal_q, period }
}
