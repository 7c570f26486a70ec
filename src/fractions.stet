// The sum of two fractions, of which her dip is made.

// a / b + c / d <= bound, with nothing rounded.
pub spec fn sum_is_at_most(a: Int, b: Int, c: Int, d: Int, bound: Int) -> Bool {
  b > 0 and d > 0 and a * d + c * b <= bound * b * d
}

// (a / b + c / d) * scale, rounded up just once.
pub fn scaled_sum(a: i128, b: i128, c: i128, d: i128, scale: i128) -> i128 {
  proved require a >= 0, b > 0, c >= 0, d > 0, scale > 0
  claim sum_is_at_most(a * scale, b, c * scale, d, result)
  claim not sum_is_at_most(a * scale, b, c * scale, d, result - 1)

  // Dividing first keeps each product within 128 bits.
  (a / b + c / d) * scale + sum_rounded_up(a % b * scale, b, c % d * scale, d)
}

fn sum_rounded_up(a: i128, b: i128, c: i128, d: i128) -> i128 {
  proved require a >= 0, b > 0, c >= 0, d > 0
  claim sum_is_at_most(a, b, c, d, result) and not sum_is_at_most(a, b, c, d, result - 1)

  // Rounding each up could overstate the sum, so what's left of the first is put over the second's
  // denominator, where rounding does no harm.
  left = (a % b).mul_div(d, b, :ceiling) else panic("it's at most `d`")
  sum = a / b + (left + c + d - 1) / d
  proof one_denominator_is_exact(a, b, c, d, left, sum)
  sum
}

// `left` is what's left of a / b, put over d and rounded up.
proof fn one_denominator_is_exact(a: Int, b: Int, c: Int, d: Int, left: Int, bound: Int) {
  require a >= 0, b > 0, d > 0, (left - 1) * b < a % b * d <= left * b
  claim sum_is_at_most(a, b, c, d, bound) == (a / b * d + left + c <= bound * d)
}

pub proof fn larger_denominators_give_less(
  a: Int,
  b: Int,
  c: Int,
  d: Int,
  larger_b: Int,
  larger_d: Int,
  bound: Int,
) {
  require a >= 0, c >= 0, b <= larger_b, d <= larger_d, sum_is_at_most(a, b, c, d, bound)
  claim sum_is_at_most(a, larger_b, c, larger_d, bound)
}
