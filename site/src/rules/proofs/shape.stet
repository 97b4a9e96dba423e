// Why a squeezed shape still shrinks once it's rounded. Its stretch is the sum of its two squares'
// sides. Squeezing leaves two units to spare, and rounding adds under 0.8 of a unit to each side.
// The floats are turned into whole millionths, so that the geometry can be done exactly.
part of shape

// This is true of the bases of an ordinary shape's squares.
spec fn is_ordinary(base: Vector) -> Bool { base.x.abs() <= 2e9 and base.y.abs() <= 2e9 }

spec fn are_short(turned: F64, mirrored: F64) -> Bool {
  -1e-9 <= turned <= 0.95 and -1e-9 <= mirrored <= 0.95 and turned + mirrored <= 0.949_800_1
}

spec fn is_no_longer(base: Vector, length: F64) -> Bool {
  base.x.abs() <= 0.96
    and base.y.abs() <= 0.96
    and base.x * base.x + base.y * base.y <= length * length + 1e-13
}

// This rounds toward zero, so it never makes a vector longer.
spec fn millionths(length: F64) -> Int {
  opaque

  require length.abs() <= 2.0
  claim -2_000_001 <= result <= 2_000_001
  claim (F64(result) - length * 1e6).abs() <= 1.001
  claim F64(result).abs() <= length.abs() * 1e6 + 1e-8

  (length * 1e6).to_int_clamped(-3_000_000, 3_000_000)
}

proof fn short_squares_make_a_frame(
  root: Vector,
  turned: Vector,
  mirrored: Vector,
  turned_side: F64,
  mirrored_side: F64,
) {
  require are_short(turned_side, mirrored_side)
  require is_no_longer(turned, turned_side), is_no_longer(mirrored, mirrored_side)
  claim from_squares(root, turned, mirrored).rounded() is not none

  spec shape = from_squares(root, turned, mirrored)
  spec a = units(shape.across.x)
  spec b = units(shape.up.x)
  spec c = units(shape.across.y)
  spec d = units(shape.up.y)
  in_millionths(turned, turned_side)
  in_millionths(mirrored, mirrored_side)
  rounding_is_close(turned.x, mirrored.x)
  rounding_is_close(turned.y, mirrored.y)
  spec p = millionths(turned_side) + 3
  spec q = millionths(mirrored_side) + 3
  sides_in_millionths(turned_side, mirrored_side)

  // But for rounding, (a + d, c - b) is twice one base, and (a - d, c + b) is twice the other.
  nudged(millionths(turned.x), millionths(turned.y), p, 100 * (a + d), 100 * (c - b))
  nudged(millionths(mirrored.x), millionths(mirrored.y), q, 100 * (a - d), 100 * (c + b))
  short_squares_shrink(a, b, c, d, 2 * p + 156, 2 * q + 156)
}

proof fn in_millionths(base: Vector, length: F64) {
  require -1e-9 <= length <= 0.95, is_no_longer(base, length)
  claim millionths(length) >= 0
  claim squared_length(millionths(base.x), millionths(base.y))
    <= (millionths(length) + 3) * (millionths(length) + 3)

  spec x = millionths(base.x)
  spec y = millionths(base.y)
  spec n = millionths(length) + 3
  square_is_no_more(base.x)
  square_is_no_more(base.y)
  square_is_more(length, n)
  sum_is_less(x * x, y * y, n * n)
}

proof fn square_is_no_more(x: F64) {
  require x.abs() <= 0.96
  claim 0 <= millionths(x) * millionths(x) <= 1 << 44
  claim F64(millionths(x) * millionths(x)) <= x * x * 1e12 + 0.1
}

proof fn square_is_more(x: F64, n: Int) {
  require -1e-9 <= x <= 0.95, 0 <= n <= 3_000_000, F64(n) >= x * 1e6 + 1.5
  claim 0 <= n * n <= 1 << 44
  claim F64(n * n) >= x * x * 1e12 + 1.0
}

proof fn sum_is_less(x: Int, y: Int, n: Int) {
  require 0 <= x <= 1 << 44, 0 <= y <= 1 << 44, 0 <= n <= 1 << 44, F64(x) + F64(y) <= F64(n)
  claim x + y <= n
}

proof fn rounding_is_close(x: F64, y: F64) {
  require x.abs() <= 0.96, y.abs() <= 0.96
  claim (100 * units(x + y) - millionths(x) - millionths(y)).abs() <= 52
  claim (100 * units(x - y) - millionths(x) + millionths(y)).abs() <= 52
  claim (100 * units(-(x - y)) + millionths(x) - millionths(y)).abs() <= 52

  units_are_close(x + y, millionths(x) + millionths(y))
  units_are_close(x - y, millionths(x) - millionths(y))
}

proof fn units_are_close(x: F64, n: Int) {
  require x.abs() <= 1.93, -5_000_000 <= n <= 5_000_000, (F64(n) - x * 1e6).abs() <= 2.1
  claim (100 * units(x) - n).abs() <= 52
  claim (100 * units(-x) + n).abs() <= 52

  less_as_floats(100 * units(x), n + 53)
  less_as_floats(n, 100 * units(x) + 53)
  less_as_floats(100 * units(-x) + n, 53)
  less_as_floats(-53, 100 * units(-x) + n)
}

proof fn sides_in_millionths(turned: F64, mirrored: F64) {
  require are_short(turned, mirrored)
  claim millionths(turned) + millionths(mirrored) < 949_810
}

proof fn less_as_floats(m: Int, n: Int) {
  require m.abs() <= 1 << 50, n.abs() <= 1 << 50, F64(m) < F64(n)
  claim m < n
}

proof fn scaled(x: F64, y: F64, length: F64) {
  claim if x.abs() <= 1.001
      and y.abs() <= 1.001
      and x * x + y * y <= 1.0 + 1e-14
      and -1e-9 <= length <= 0.95 {
    is_no_longer(vec2(x, y) * length, length)
  }
}

// This is the triangle inequality, with 1.5 standing in for √2.
proof fn nudged(x: Int, y: Int, length: Int, new_x: Int, new_y: Int) {
  require length >= 0, squared_length(x, y) <= length * length
  require (new_x - 2 * x).abs() <= 104, (new_y - 2 * y).abs() <= 104
  claim squared_length(new_x, new_y) <= (2 * length + 156) * (2 * length + 156)

  prove 2 * (x.abs() + y.abs()) <= 3 * length
}

// p and q are at least twice the squares' sides, in millionths.
proof fn short_squares_shrink(a: Int, b: Int, c: Int, d: Int, p: Int, q: Int) {
  require p >= 0, q >= 0, p + q <= 200 * longest
  require squared_length(100 * (a + d), 100 * (c - b)) <= p * p
  require squared_length(100 * (a - d), 100 * (c + b)) <= q * q
  claim max(max(a.abs(), b.abs()), max(c.abs(), d.abs())) <= longest and shrinks(a, b, c, d)

  sum_of_roots(
    squared_length(100 * (a + d), 100 * (c - b)),
    squared_length(100 * (a - d), 100 * (c + b)),
    p,
    200 * longest - p,
  )
  spec spare_width = longest * longest - squared_length(a, c)
  spec spare_height = longest * longest - squared_length(b, d)
  spec lean = a * b + c * d
  both_nonnegative(spare_width, spare_height, lean)
}

proof fn both_nonnegative(x: Int, y: Int, n: Int) {
  require x + y >= 0, n * n <= x * y
  claim x >= 0 and y >= 0
}

// This is √u + √v ≤ p + q, without the roots.
proof fn sum_of_roots(u: Int, v: Int, p: Int, q: Int) {
  require p >= 0, q >= 0, u <= p * p, v <= q * q

  spec limit = (p + q) * (p + q)
  claim u + v <= limit and 2 * limit * (u + v) <= limit * limit + (u - v) * (u - v)

  // The second inequality's slack is a square, plus four times this.
  mul_nonnegative(p + q, q * (p * p - u) + p * (q * q - v))
}
