// The algebra behind the claims in frame.stet.
part of frame

proof fn square_is_nonnegative(n: Int) { claim n * n >= 0 }

// This completes the square.
proof fn form_is_nonnegative(p: Int, q: Int, r: Int, x: Int, y: Int) {
  require p >= 0, q >= 0, r * r <= p * q
  claim p * x * x - 2 * r * x * y + q * y * y >= 0

  if p > 0 {
    // The form times p is this square, plus a product.
    square_is_nonnegative(p * x - r * y)

    // This is that product.
    mul_nonnegative(p * q - r * r, y * y)
  }
}

proof fn the_test_is_exact(a: Int, b: Int, c: Int, d: Int) {
  claim passes_the_test(a, b, c, d) == shrinks_all_lines(a, b, c, d)

  if passes_the_test(a, b, c, d) {
    prove every x: Int {
      every y: Int { shrinks_line(a, b, c, d, x, y) }
    } by {
      shrinks_every_line(Frame { a, b, c, d, e: 0, f: 0 }, x, y)
    }
  } else {
    some_line_is_too_long(a, b, c, d)
  }
}

spec fn passes_the_test(a: Int, b: Int, c: Int, d: Int) -> Bool {
  max(max(a.abs(), b.abs()), max(c.abs(), d.abs())) <= longest and shrinks(a, b, c, d)
}

proof fn some_line_is_too_long(a: Int, b: Int, c: Int, d: Int) {
  require not passes_the_test(a, b, c, d)
  claim not shrinks_all_lines(a, b, c, d)

  spec p = longest * longest - squared_length(a, c)
  spec q = longest * longest - squared_length(b, d)
  spec r = a * b + c * d
  spec line = where_form_is_negative(p, q, r)
  prove not shrinks_line(a, b, c, d, line.0, line.1)
}

// The form is the room that a line has to spare, so this finds a line that's too long.
spec fn where_form_is_negative(p: Int, q: Int, r: Int) -> (Int, Int) {
  opaque

  require p < 0 or q < 0 or r * r > p * q
  claim p * result.0 * result.0 - 2 * r * result.0 * result.1 + q * result.1 * result.1 < 0

  if p < 0 { return (1, 0) }
  if q < 0 { return (0, 1) }
  if p > 0 { (r, p) } else { (q + 1, r) }
}

// Along one axis, this is how far out a rounded point can be once it has been moved by `shift`.
proof fn shifted_square(n: Int, shift: Int) {
  require -2 * point_unit <= shift <= 2 * point_unit
  claim 19 * unit * unit * ((n / unit + shift) * (n / unit + shift))
    <= 20 * n * n + 1520 * unit * unit * point_unit * point_unit

  spec rounded = n / unit

  // Rounding toward zero never takes a point farther out.
  product_grows((rounded * unit).abs(), (rounded * unit).abs(), n.abs(), n.abs())

  // This bounds the cross term, since 19(u + t)² + (u - 19t)² is 20u² + 380t².
  square_is_nonnegative(rounded - 19 * shift)
}

proof fn stays_in_reach(x: Int, y: Int, root_x: Int, root_y: Int) {
  require squared_length(x, y) <= longest * longest * reach * reach
  require -2 * point_unit <= root_x <= 2 * point_unit, -2 * point_unit <= root_y <= 2 * point_unit
  claim squared_length(x / unit + root_x, y / unit + root_y) <= reach * reach
  claim -reach <= x / unit + root_x <= reach and -reach <= y / unit + root_y <= reach

  shifted_square(x, root_x)
  shifted_square(y, root_y)
}
