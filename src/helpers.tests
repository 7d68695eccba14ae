import math

// Allows for the rounding of floats, and nothing more.
pub fn is_close(actual: F64, expected: F64) -> Bool {
  (actual - expected).abs() <= 1e-11 * max(1.0, expected.abs())
}

// Returns the chance of each number of filled holes, once the seeds are dealt round them.
pub fn chances_of_filled(seeds: Int, holes: Int, rounds: Int, growth: F64) -> List<F64> {
  var chances = List.filled(holes + 1, 0.0)
  chances[0] = 1.0
  for hole in 0..holes {
    var stays_empty = 1.0
    for round in 0..rounds {
      if round * holes + hole < seeds { stays_empty *= 1.0 - growth }
    }

    for filled in reverse 0..=hole {
      chances[filled + 1] += chances[filled] * (1.0 - stays_empty)
      chances[filled] *= stays_empty
    }
  }

  chances
}

// Returns rates and their weights by Fejér's first rule, which is exact below the degree `count`.
pub fn even_rates(count: Int) -> List<(F64, F64)> {
  List.filled_by(count, index => {
    angle = math.pi * (F64(index) + 0.5) / F64(count)
    var weight = 1.0
    for term in 1..=count / 2 {
      weight -= 2.0 * (F64(2 * term) * angle).cos() / F64(4 * term * term - 1)
    }

    ((1.0 + angle.cos()) / 2.0, weight)
  })
}
