// Whole square roots of numbers that are too large for `Int.isqrt`.

// The greatest integer whose square doesn't exceed `n` (R5).
pub spec fn exact_root(n: Int) -> Int {
  claim result >= 0
  claim if n >= 0 { result * result <= n < (result + 1) * (result + 1) }

  if n <= 0 { return 0 }
  root = exact_root(n - 1)
  if (root + 1) * (root + 1) <= n { root + 1 } else { root }
}

pub fn floor_root(n: i128) -> Int {
  require 0 <= n <= 1 << 106
  claim result == exact_root(n)
  claim 0 <= result <= 1 << 53

  // A float's root is within a few units at this size. It's only a guess, which the loops make
  // exact.
  var root = F64(n).sqrt().to_int_clamped(0, 1 << 53)
  while i128(root) * root > n { root -= 1 }
  while i128(root + 1) * (root + 1) <= n { root += 1 }
  root
}

pub proof fn root_rises(less: Int, more: Int) {
  require 0 <= less <= more
  claim exact_root(less) <= exact_root(more)
}

test "the root steps up at each square" {
  root = each(1, 2, 1000, 94_906_267, 3_037_000_500, 5_768_448_664_935_831, (1 << 53) - 1)
  square = i128(root) * root
  expect floor_root(square - 1) == root - 1
  expect floor_root(square) == root
  expect floor_root(square + 2 * root) == root
}
