// The triangle's three mirrors, and the folding of any point back between them.
//
// A point of the space is a vector (x, y, z) with k(x² + y²) + z² = 1, where the curvature k is 1
// on the sphere, 0 on the plane and -1 on the disk. Corner P is at (0, 0, 1), and Q lies from there
// along the x axis. A point's distances from the mirrors are linear in that vector, and a
// reflection changes them by the same formula in all three spaces, so folding uses only those.
import math { pi }
import vectors { Vec3, vec3 }
import ./space { Corner, Corners }

// A point in trilinear coordinates: its signed distances from the mirrors opposite corners P, Q and
// R. On the sphere they are the sines of those distances, and on the disk the hyperbolic sines.
pub data Trilinear { p: F64, q: F64, r: F64 }

pub type Limit = Int where it >= 0, "can't be negative"

// Where a point lands in the triangle, and how many reflections took it there.
pub data Folded { point: Trilinear, reflections: Limit }

pub type Mirrors {
  // Each mirror's inward normal, named for the opposite corner.
  normal_p: Vec3<F64>,
  normal_q: Vec3<F64>,
  normal_r: Vec3<F64>,
  // The cosine of the angle at each corner.
  cos_p: F64,
  cos_q: F64,
  cos_r: F64,
}

fn sine(corner: Corner) -> F64 { (pi / F64(corner)).sin() }

// A right angle's has to be exactly 0, or its rounding would swamp a very sharp corner's sine.
fn cosine(corner: Corner) -> F64 {
  if corner == 2 { 0.0 } else { (pi / F64(corner)).cos() }
}

// The determinant of the normals' inner products. It's positive on the sphere and negative on the
// disk. Starting from the sharpest corner's sine, and not from 1 - cos², keeps it from rounding to
// 0 for a sliver such as 2 2 1000000000.
fn gram_determinant(corners: Corners) -> F64 {
  rising = [corners.p, corners.q, corners.r].sorted()
  (a, b, c) = (cosine(rising[0]), cosine(rising[1]), cosine(rising[2]))
  sine(rising[2]).powi(2) - a * a - b * b - 2.0 * a * b * c
}

// The distance from corner P to the opposite mirror, measured as in a Trilinear.
fn altitude(corners: Corners) -> F64 {
  match corners.space() {
    :sphere | :disk => gram_determinant(corners).abs().sqrt() / sine(corners.p)
    // On the plane the angles don't settle the size, so this gives the triangle an area of 1.
    :plane => (2.0 * sine(corners.q) * sine(corners.r) / sine(corners.p)).sqrt()
  }
}

pub fn Mirrors.new(corners: Corners) -> Mirrors {
  (cos_p, cos_q, cos_r) = (cosine(corners.p), cosine(corners.q), cosine(corners.r))
  sin_p = sine(corners.p)

  // The inner product of any two normals is minus the cosine of the angle between their mirrors.
  Mirrors {
    normal_p: vec3(-(cos_r + cos_p * cos_q) / sin_p, -cos_q, altitude(corners)),
    normal_q: vec3(sin_p, -cos_p, 0.0),
    normal_r: vec3(0.0, 1.0, 0.0),
    cos_p,
    cos_q,
    cos_r,
  }
}

pub fn Mirrors.locate(self, point: Vec3<F64>) -> Trilinear {
  Trilinear { p: @normal_p.dot(point), q: @normal_q.dot(point), r: @normal_r.dot(point) }
}

fn Trilinear.is_inside(self) -> Bool { @p >= 0.0 and @q >= 0.0 and @r >= 0.0 }

// Reflects a point that's outside the triangle in a mirror that it's behind. Whichever is chosen,
// one mirror line fewer then lies between the point and the triangle.
fn Mirrors.reflect_inward(self, point: Trilinear) -> Trilinear {
  (p, q, r) = (point.p, point.q, point.r)
  if p < 0.0 {
    Trilinear { p: -p, q: q + 2.0 * @cos_r * p, r: r + 2.0 * @cos_q * p }
  } else if q < 0.0 {
    Trilinear { p: p + 2.0 * @cos_r * q, q: -q, r: r + 2.0 * @cos_p * q }
  } else {
    Trilinear { p: p + 2.0 * @cos_q * r, q: q + 2.0 * @cos_p * r, r: -r }
  }
}

// The claims' own test, so that a slip in `is_inside` can't make them true.
spec fn is_in_triangle(point: Trilinear) -> Bool {
  point.p >= 0.0 and point.q >= 0.0 and point.r >= 0.0
}

spec fn Mirrors.after(self, start: Trilinear, reflections: Int) -> Trilinear {
  if reflections <= 0 { start } else { @reflect_inward(@after(start, reflections - 1)) }
}

// Returns none if the point needs more reflections than the limit.
pub fn Mirrors.fold(self, start: Trilinear, limit: Limit) -> Folded? {
  claim if result is some(folded) {
    is_in_triangle(folded.point)
      and folded.reflections <= limit
      and identical(folded.point, @after(start, folded.reflections))
  }

  // A point that's inside is never reflected again.
  claim if result is some(folded) {
    every n in 0..folded.reflections { not is_in_triangle(@after(start, n)) }
  }

  claim if result is none {
    every n in 0..=limit { not is_in_triangle(@after(start, n)) }
  }

  claim terminates
  claim never panics

  var point = start, reflections = 0
  while not point.is_inside() {
    invariant 0 <= reflections <= limit and identical(point, @after(start, reflections))

    if reflections == limit { return none }
    point = @reflect_inward(point)
    reflections += 1
  }

  Folded { point, reflections }
}

// The limit only decides whether a point is folded, and never where it lands or by how many steps.
pub proof fn any_limit_that_is_enough_gives_the_same_fold(
  mirrors: Mirrors,
  start: Trilinear,
  limit: Limit,
  other_limit: Limit,
) {
  claim if mirrors.fold(start, limit) is some(folded) {
    match mirrors.fold(start, other_limit) {
      some(other) => identical(other, folded)
      none => other_limit < folded.reflections
    }
  }
}
