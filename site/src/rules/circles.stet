// Facts about distance from the center of the disc, for the proofs that ink stays in its ring.

pub spec fn is_within(x: Int, y: Int, radius: Int) -> Bool {
  radius >= 0 and x * x + y * y <= radius * radius
}

// The triangle inequality.
pub proof fn distances_add(x1: Int, y1: Int, r1: Int, x2: Int, y2: Int, r2: Int) {
  require is_within(x1, y1, r1), is_within(x2, y2, r2)

  claim is_within(x1 + x2, y1 + y2, r1 + r2)

  spec dot = x1 * x2 + y1 * y2
  spec cross = x1 * y2 - y1 * x2

  // By Lagrange's identity, the dot product is at most the product of the two lengths.
  prove dot * dot + cross * cross == (x1 * x1 + y1 * y1) * (x2 * x2 + y2 * y2)
  mul_monotonic(x1 * x1 + y1 * y1, r1 * r1, x2 * x2 + y2 * y2)
  mul_monotonic(x2 * x2 + y2 * y2, r2 * r2, r1 * r1)
  root_is_smaller(dot, r1 * r2)
}

proof fn root_is_smaller(a: Int, b: Int) {
  require a * a <= b * b, b >= 0

  claim a <= b
}

pub proof fn distance_scales(x: Int, y: Int, radius: Int, factor: Int) {
  require factor > 0

  claim is_within(x, y, radius) == is_within(x * factor, y * factor, radius * factor)
}

pub proof fn nearer_is_within(x: Int, y: Int, far_x: Int, far_y: Int, radius: Int) {
  require -far_x <= x <= far_x, -far_y <= y <= far_y, is_within(far_x, far_y, radius)

  claim is_within(x, y, radius)
}

pub proof fn wider_is_within(x: Int, y: Int, radius: Int, wider: Int) {
  require is_within(x, y, radius), radius <= wider

  claim is_within(x, y, wider)
}
