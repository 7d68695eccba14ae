// Averages a result over every sprouting rate that the jar might have, by Gauss-Jacobi quadrature.
import ./binomial { Chance }
import ./quality { Quality }

// A sprouting rate, and its share of the average. The shares add up to 1.
pub data Node { rate: Chance, weight: F64 }

// Returns nodes whose weighted sum is the average of anything that depends on the fates of at most
// `seeds` seeds.
//
// Such a result is a polynomial of that degree in the rate, so `seeds / 2 + 1` nodes give its
// average exactly. A large field needs far fewer. If the result is between 0 and 1, the
// polynomial's size at a complex z is at most (|z| + |1 - z|)^seeds, so its jth Chebyshev
// coefficient is at most 2 exp(-j^2 / (2 seeds)). With 5 sqrt(seeds) nodes, the first one that's
// missed is below 2 exp(-50), which a float can't show.
pub fn nodes(quality: Quality, seeds: Int) -> List<Node> {
  claim 2 * result.size > seeds or result.size * result.size >= 25 * seeds

  count = min(seeds / 2 + 1, 5 * (seeds.isqrt() + 1))
  var matrix = jacobi_matrix(quality, count)
  matrix.diagonalize()

  // Rounding can leave a rate that's next to 0 or 1 just beyond it.
  List.filled_by(count, i => Node {
    rate: matrix.diagonal[i].clamp(0.0, 1.0),
    weight: matrix.first_row[i] * matrix.first_row[i],
  })
}

// A symmetric tridiagonal matrix, where `links[i]` joins row i to the next. `first_row` is the top
// row of the product of all the rotations so far.
type Tridiagonal { diagonal: List<F64>, links: List<F64>, first_row: List<F64> }

// This matrix's eigenvalues are the nodes' rates, and the first items of its eigenvectors are the
// square roots of their weights (Golub and Welsch, 1969).
fn jacobi_matrix(quality: Quality, size: Size) -> Tridiagonal {
  Tridiagonal {
    diagonal: List.filled_by(
      size,
      i => fraction_term(quality, 2 * i) + fraction_term(quality, 2 * i + 1),
    ),
    links: List.filled_by(size, i => {
      if i == size - 1 { return 0.0 }
      (fraction_term(quality, 2 * i + 1) * fraction_term(quality, 2 * i + 2)).sqrt()
    }),
    first_row: List.filled_by(size, i => if i == 0 { 1.0 } else { 0.0 }),
  }
}

// Returns a term of the continued fraction for the beta distribution's moments.
fn fraction_term(quality: Quality, index: Int) -> F64 {
  if index == 0 { return 0.0 }

  half = index / 2
  total = quality.sprouting + quality.failing
  numerator = if index % 2 == 0 {
    F64(half) * F64(half + quality.failing - 1)
  } else {
    F64(half + quality.sprouting) * F64(half + total - 1)
  }

  numerator / (F64(index + total - 2) * F64(index + total - 1))
}

// Rotates the links away by the QL method, which leaves the eigenvalues on the diagonal. It takes
// about two sweeps for each row.
fn Tridiagonal.diagonalize(edit self) {
  for top in 0..@diagonal.size {
    loop {
      // The eigenvalues are between 0 and 1, so a link this small is a rounding error. Next to a
      // rate of 1, a sweep may be unable to make it any smaller.
      var bottom = top
      while @links[bottom].abs() > 2.0 * F64.epsilon() { bottom += 1 }
      if bottom == top { break }
      @sweep(top, bottom)
    }
  }
}

// Takes one implicit QL step on the rows from `top` to `bottom`, with Wilkinson's shift.
fn Tridiagonal.sweep(edit self, top: Size, bottom: Size) {
  spread = (@diagonal[top + 1] - @diagonal[top]) / (2.0 * @links[top])
  root = (spread * spread + 1.0).sqrt()
  shift = @diagonal[top] - @links[top] / if spread < 0.0 { spread - root } else { spread + root }

  var sine = 1.0, cosine = 1.0, moved = 0.0, pivot = @diagonal[bottom] - shift
  for row in reverse top..bottom {
    bulge = sine * @links[row]
    link = cosine * @links[row]
    length = bulge.hypot(pivot)
    @links[row + 1] = length
    (sine, cosine) = if length == 0.0 { (0.0, 1.0) } else { (bulge / length, pivot / length) }

    below = @diagonal[row + 1] - moved
    mixed = (@diagonal[row] - below) * sine + 2.0 * cosine * link
    moved = sine * mixed
    @diagonal[row + 1] = below + moved
    pivot = cosine * mixed - link

    (left, right) = (@first_row[row], @first_row[row + 1])
    @first_row[row] = cosine * left - sine * right
    @first_row[row + 1] = sine * left + cosine * right
  }

  @diagonal[top] -= moved
  @links[top] = pivot
  @links[bottom] = 0.0
}
