// Measures the first triangle: where its sides and its points are, and how large it is.
//
// A point of the space is a vector (x, y, z) with k(x² + y²) + z² = 1, where the curvature k is 1
// on the sphere, 0 on the plane and -1 on the disk. Corner P is at (0, 0, 1), and Q lies from there
// along the x axis. A point's distances from the sides are linear in that vector.
import math { pi }
import vectors { Vec2, Vec3, vec2, vec3 }
import ./space { Corner, Corners }
import ./trilinear { Trilinear }

// The center of the triangle's inscribed circle, in proportion.
pub const incenter = Trilinear { p: 1.0, q: 1.0, r: 1.0 }

fn sine(corner: Corner) -> F64 { (pi / F64(corner)).sin() }

// A right angle's has to be exactly 0, or its rounding would swamp a very sharp corner's sine.
fn cosine(corner: Corner) -> F64 {
  if corner == 2 { 0.0 } else { (pi / F64(corner)).cos() }
}

// The determinant of the normals' inner products. It's positive on the sphere and negative on the
// disk. Starting from the sharpest corner's sine, and not from 1 - cos², keeps it from rounding to
// 0 for a sliver such as 2 2 1000000000.
fn gram_determinant(corners: Corners) -> F64 {
  rising = [corners.p, corners.q, corners.r].sorted()
  (a, b, c) = (cosine(rising[0]), cosine(rising[1]), cosine(rising[2]))
  sine(rising[2]).powi(2) - a * a - b * b - 2.0 * a * b * c
}

// The distance from corner P to the opposite side, measured as in a Trilinear.
fn altitude(corners: Corners) -> F64 {
  match corners.space() {
    :sphere | :disk => gram_determinant(corners).abs().sqrt() / sine(corners.p)
    // On the plane the angles don't settle the size, so this gives the triangle an area of 1.
    :plane => (2.0 * sine(corners.q) * sine(corners.r) / sine(corners.p)).sqrt()
  }
}

// Each side's inward normal, named for the opposite corner. R's is the y axis.
pub data Normals { p: Vec3<F64>, q: Vec2<F64> }

pub fn Normals.new(corners: Corners) -> Normals {
  (cos_p, cos_q, cos_r) = (cosine(corners.p), cosine(corners.q), cosine(corners.r))
  sin_p = sine(corners.p)

  // The inner product of any two normals is minus the cosine of the angle between their sides.
  Normals {
    p: vec3(-(cos_r + cos_p * cos_q) / sin_p, -cos_q, altitude(corners)),
    q: vec2(sin_p, -cos_p),
  }
}

// The coordinates of the triangle's point that has them in this proportion. The sum is the squared
// length of its vector, times `gram_determinant`. No term is negative, so nothing cancels, as it
// would in z² - x² - y² far out on the disk.
fn true_to_scale(corners: Corners, proportion: Trilinear) -> Trilinear {
  Trilinear { p, q, r } = proportion.normalized()
  (cos_p, cos_q, cos_r) = (cosine(corners.p), cosine(corners.q), cosine(corners.r))
  sum = vec3(p * sine(corners.p), q * sine(corners.q), r * sine(corners.r)).length_squared()
    + 2.0 * q * r * (cos_p + cos_q * cos_r)
    + 2.0 * p * r * (cos_q + cos_p * cos_r)
    + 2.0 * p * q * (cos_r + cos_p * cos_q)
  scale = altitude(corners) * sine(corners.p) / sum.sqrt()
  Trilinear { p: p * scale, q: q * scale, r: r * scale }
}

// This share of the inscribed circle's radius, measured as in a Trilinear. It's a share of the true
// distance, and not of its sine.
pub fn share_of_inradius(corners: Corners, share: F64) -> F64 {
  inradius = true_to_scale(corners, incenter).p
  match corners.space() {
    :sphere => (share * inradius.asin()).sin()
    :plane => share * inradius
    :disk => (share * inradius.asinh()).sinh()
  }
}

// The point of the first triangle whose coordinates are in this proportion. It solves for the
// vector whose inner products with the normals are those coordinates.
pub fn point_with(corners: Corners, proportion: Trilinear) -> Vec3<F64> {
  normals = Normals(corners)
  Trilinear { p, q, r } = true_to_scale(corners, proportion)
  xy = vec2((q - normals.q.y * r) / normals.q.x, r)
  Vec3.of(xy, (p - normals.p.xy().dot(xy)) / normals.p.z)
}

// Where corners P, Q and R are.
pub fn vertices(corners: Corners) -> List<Vec3<F64>> {
  [(1.0, 0.0, 0.0), (0.0, 1.0, 0.0), (0.0, 0.0, 1.0)].map(
    ((p, q, r)) => point_with(corners, Trilinear { p, q, r })
  )
}
