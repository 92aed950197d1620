// Which side of a line a point of the triangle is on, however close to it that point is.
//
// Near a sharp corner, folding puts many samples on a side of the triangle, or within rounding of a
// shard's edge. If such a sample were judged roughly, it could slip between two shards that meet,
// or off one that reaches the side. So a close call is settled by exact arithmetic.
import math { ExactSum }
import vectors { Vec2, Vec3, vec2, vec3 }
import ./trilinear { Trilinear }

// A point of the triangle, both as it was given and as it falls on a flat triangle.
pub type Place { exact: Trilinear, flat: Vec2<F64> }

// Rounding changes a difference or a cross product on the flat triangle by less than a tenth of
// this. The tests against it are written so that a NaN is a close call too.
const close_call = 1e-13

// The flat triangle has P, Q and R at (0, 0), (1, 0) and (0, 1), and keeps straight lines straight
// in all three spaces.
pub fn Place.new(point: Trilinear) -> Place {
  Trilinear { p, q, r } = point.normalized()
  Place { exact: point, flat: vec2(q / (p + q + r), r / (p + q + r)) }
}

// The point at infinity, far to the right, where the flat triangle's level lines meet.
const level = Trilinear { p: -1.0, q: 1.0, r: 0.0 }

// Whether this is lower than the vertex on the flat triangle, and so nearer to side PQ. In a close
// call it looks from `level` toward the vertex, since what's lower is then on the left.
pub fn Place.is_below(self, vertex: Place) -> Bool {
  rise = vertex.flat.y - @flat.y
  if rise.abs() > close_call { rise > 0.0 } else { turns_left(level, vertex.exact, @exact) }
}

// Whether this is on the left of the line through two vertices, looking from `from` toward `to`. So
// the whole triangle is on the left of P to Q. `area` is positive on that side.
pub fn Place.is_left_of(self, from: Place, to: Place) -> Bool {
  area = (to.flat - from.flat).cross(@flat - from.flat)
  if area.abs() > close_call { area > 0.0 } else { turns_left(from.exact, to.exact, @exact) }
}

// A point that's exactly on the line counts as moved a vanishing step toward P, then a far smaller
// one toward Q, and then toward R. That takes it off every line, and into the triangle.
fn turns_left(from: Trilinear, to: Trilinear, point: Trilinear) -> Bool {
  (a, b) = (rescaled(from), rescaled(to))
  for c in [rescaled(point), vec3(1.0, 0.0, 0.0), vec3(0.0, 1.0, 0.0), vec3(0.0, 0.0, 1.0)] {
    turn = determinant(a, b, c)
    if turn != 0.0 { return turn > 0.0 }
  }

  false  // `from` and `to` are the same point.
}

// Multiplies by the power of two that brings the largest coordinate near 2^300, which leaves a
// product of three the most room without overflowing. Folding can overflow a distance, and then
// that one is just far larger than the others.
fn rescaled(point: Trilinear) -> Vec3<F64> {
  finite = vec3(point.p, point.q, point.r).map(distance => min(distance, F64.max_value()))
  (_, exponent) = finite.max_abs_component().frexp()
  finite.map(distance => distance.ldexp(300 - exponent))
}

// It's positive if a, b and c turn the same way as P, Q and R. It's only rounded at the end, so its
// sign is exact.
fn determinant(a: Vec3<F64>, b: Vec3<F64>, c: Vec3<F64>) -> F64 {
  var sum = ExactSum.new()
  for (x, y, z) in [
    (a.y, b.z, c.x),
    (a.z, b.x, c.y),
    (a.x, b.y, c.z),
    (a.z, b.y, -c.x),
    (a.x, b.z, -c.y),
    (a.y, b.x, -c.z),
  ] {
    // `add_product` is exact for two factors, but a term has three. So the first two's product is
    // split into its rounded value and what that rounding lost, which `mul_add` recovers because
    // it subtracts before it rounds.
    rounded = x * y
    lost = x.mul_add(y, -rounded)
    sum.add_product(rounded, z)
    sum.add_product(lost, z)
  }

  sum.value()
}
