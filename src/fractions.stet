// Facts about the sum of two fractions, for the proofs about her dip.

// a / b + c / d <= bound, with nothing rounded.
pub spec fn sum_is_at_most(a: Int, b: Int, c: Int, d: Int, bound: Int) -> Bool {
  b > 0 and d > 0 and a * d + c * b <= bound * b * d
}

pub proof fn higher_bound_holds(a: Int, b: Int, c: Int, d: Int, low: Int, high: Int) {
  claim if low <= high and sum_is_at_most(a, b, c, d, low) { sum_is_at_most(a, b, c, d, high) }
}

// `left` is what's left of a / b, put over d and rounded up.
pub proof fn one_denominator_is_exact(a: Int, b: Int, c: Int, d: Int, left: Int, bound: Int) {
  require a >= 0, b > 0, d > 0, (left - 1) * b < a % b * d <= left * b
  claim sum_is_at_most(a, b, c, d, bound) == (a / b * d + left + c <= bound * d)

  spec spare = bound * d - a / b * d - c
  prove a * d == a / b * d * b + a % b * d
  prove bound * b * d - a * d - c * b == spare * b - a % b * d
  prove if left <= spare { left * b <= spare * b }
  prove if spare < left { spare * b <= (left - 1) * b }
}

pub proof fn larger_denominators_give_less(
  a: Int,
  b: Int,
  c: Int,
  d: Int,
  larger_b: Int,
  larger_d: Int,
  bound: Int,
) {
  require a >= 0, c >= 0, b <= larger_b, d <= larger_d, sum_is_at_most(a, b, c, d, bound)
  claim sum_is_at_most(a, larger_b, c, larger_d, bound)

  larger_denominator_gives_less(a, b, c, d, larger_b, bound)
  larger_denominator_gives_less(c, d, a, larger_b, larger_d, bound)
}

proof fn larger_denominator_gives_less(a: Int, b: Int, c: Int, d: Int, larger: Int, bound: Int) {
  require a >= 0, b <= larger, sum_is_at_most(a, b, c, d, bound)
  claim sum_is_at_most(a, larger, c, d, bound)

  spec spare = bound * d - c
  prove 0 <= a * d <= spare * b
  prove spare >= 0
  prove spare * b <= spare * larger
}
