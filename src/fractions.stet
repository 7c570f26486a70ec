// Facts about the sum of two fractions, for the proofs about her dip.

// a / b + c / d <= bound, with nothing rounded.
pub spec fn sum_is_at_most(a: Int, b: Int, c: Int, d: Int, bound: Int) -> Bool {
  b > 0 and d > 0 and a * d + c * b <= bound * b * d
}

// `left` is what's left of a / b, put over d and rounded up.
pub proof fn one_denominator_is_exact(a: Int, b: Int, c: Int, d: Int, left: Int, bound: Int) {
  require a >= 0, b > 0, d > 0, (left - 1) * b < a % b * d <= left * b
  claim sum_is_at_most(a, b, c, d, bound) == (a / b * d + left + c <= bound * d)
}

pub proof fn larger_denominators_give_less(
  a: Int,
  b: Int,
  c: Int,
  d: Int,
  larger_b: Int,
  larger_d: Int,
  bound: Int,
) {
  require a >= 0, c >= 0, b <= larger_b, d <= larger_d, sum_is_at_most(a, b, c, d, bound)
  claim sum_is_at_most(a, larger_b, c, larger_d, bound)
}
