// The algebra behind the claims in frame.stet.
part of frame

proof fn square_is_nonnegative(n: Int) { claim n * n >= 0 }

// This completes the square.
proof fn form_is_nonnegative(p: Int, q: Int, r: Int, x: Int, y: Int) {
  require p >= 0, q >= 0, r * r <= p * q
  claim p * x * x - 2 * r * x * y + q * y * y >= 0

  if p > 0 {
    // The form times p is the sum of these two.
    square_is_nonnegative(p * x - r * y)
    mul_nonnegative(p * q - r * r, y * y)
  }
}

// Along one axis, this is how far out a rounded point can be once it has been moved by `shift`.
proof fn shifted_square(n: Int, shift: Int) {
  require -2 * point_unit <= shift <= 2 * point_unit
  claim 19 * unit * unit * ((n / unit + shift) * (n / unit + shift))
    <= 20 * n * n + 1520 * unit * unit * point_unit * point_unit

  // Rounding toward zero never takes a point farther out.
  spec rounded = n / unit
  product_grows((rounded * unit).abs(), (rounded * unit).abs(), n.abs(), n.abs())

  // This bounds the cross term, since 19(u + t)² + (u - 19t)² is 20u² + 380t².
  square_is_nonnegative(rounded - 19 * shift)
}

proof fn stays_in_reach(x: Int, y: Int, root_x: Int, root_y: Int) {
  require squared_length(x, y) <= longest * longest * reach * reach
  require -2 * point_unit <= root_x <= 2 * point_unit, -2 * point_unit <= root_y <= 2 * point_unit
  claim squared_length(x / unit + root_x, y / unit + root_y) <= reach * reach
  claim -reach <= x / unit + root_x <= reach and -reach <= y / unit + root_y <= reach

  shifted_square(x, root_x)
  shifted_square(y, root_y)
}
