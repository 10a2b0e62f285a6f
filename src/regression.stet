// A least-squares fit that takes one row at a time, and can forget old rows.

// Columns that move together, as two gears with one period do, would have no single answer. This
// much damping shares the motion between them.
const damping = 1e-4

// The rows come in runs, each of which has a constant term of its own.
pub type Regression {
  means: List<F64>,  // of each column, in this run
  run_weight: F64 = 0.0,
  // for two columns, the summed product of their distances from the mean
  products: List<List<F64>>,
}

pub fn Regression.new(columns: Size) -> Regression {
  zeros = List.filled(columns, 0.0)
  Regression { means: zeros, products: List.filled(columns, zeros) }
}

pub fn Regression.start_run(edit self) { @run_weight = 0.0 }

// This is Welford's update. The weight of all earlier rows is multiplied by `retention`.
pub fn Regression.add(edit self, row: [F64], retention: F64, weight: F64 = 1.0) {
  require row.size == @means.size and weight > 0.0

  @run_weight += weight
  share = weight / @run_weight
  for i, edit products in @products {
    distance = (row[i] - @means[i]) * (1.0 - share) * weight
    for j, edit product in products {
      product = product * retention + distance * (row[j] - @means[j])
    }
  }

  for i, edit mean in @means { mean += (row[i] - mean) * share }
}

// Returns the weight of each input column in the sum that best matches the output column. A column
// that hasn't varied gets no weight.
pub fn Regression.solve(self, inputs: [Size], output: Size) -> List<F64> {
  size = inputs.size
  var rows = inputs.map(i => inputs.map(j => @products[i][j]) + [@products[i][output]])
  for i, edit row in rows {
    row[i] = if row[i] > 0.0 { row[i] * (1.0 + damping) } else { 1.0 }
  }

  // The matrix is positive definite, so Gauss-Jordan elimination doesn't need to swap rows.
  for pivot in 0..size {
    for i in 0..size {
      if i == pivot { continue }
      factor = rows[i][pivot] / rows[pivot][pivot]
      for j in pivot..=size { rows[i][j] -= factor * rows[pivot][j] }
    }
  }

  List.filled_by(size, i => rows[i][size] / rows[i][i])
}
