// The triangle's three mirrors, and the folding of any point back between them.
//
// A point of the space is a vector (x, y, z) with k(x² + y²) + z² = 1, where the curvature k is 1
// on the sphere, 0 on the plane and -1 on the disk. Corner P is at (0, 0, 1), and Q lies from there
// along the x axis. A point's distances from the mirrors are linear in that vector.
//
// It's the vector that is reflected, and not those distances. Far from a sharp corner, or far out
// on the plane, they nearly cancel, so rounding them would move the point by whole triangles.
import math { pi }
import vectors { Vec2, Vec3, vec2, vec3 }
import ./space { Corner, Corners, Space }
import ./trilinear { Trilinear }

// The center of the triangle's inscribed circle, in proportion.
pub const incenter = Trilinear { p: 1.0, q: 1.0, r: 1.0 }

pub type Limit = Int where it >= 0, "can't be negative"

// Where a point lands in the triangle, and how many reflections took it there.
pub data Folded { point: Trilinear, reflections: Limit }

pub type Mirrors {
  space: Space,
  // Each mirror's inward normal, named for the opposite corner. R's is the y axis.
  normal_p: Vec3<F64>,
  normal_q: Vec2<F64>,
}

fn sine(corner: Corner) -> F64 { (pi / F64(corner)).sin() }

// A right angle's has to be exactly 0, or its rounding would swamp a very sharp corner's sine.
fn cosine(corner: Corner) -> F64 {
  if corner == 2 { 0.0 } else { (pi / F64(corner)).cos() }
}

// The determinant of the normals' inner products. It's positive on the sphere and negative on the
// disk. Starting from the sharpest corner's sine, and not from 1 - cos², keeps it from rounding to
// 0 for a sliver such as 2 2 1000000000.
fn gram_determinant(corners: Corners) -> F64 {
  rising = [corners.p, corners.q, corners.r].sorted()
  (a, b, c) = (cosine(rising[0]), cosine(rising[1]), cosine(rising[2]))
  sine(rising[2]).powi(2) - a * a - b * b - 2.0 * a * b * c
}

// The distance from corner P to the opposite mirror, measured as in a Trilinear.
fn altitude(corners: Corners) -> F64 {
  match corners.space() {
    :sphere | :disk => gram_determinant(corners).abs().sqrt() / sine(corners.p)
    // On the plane the angles don't settle the size, so this gives the triangle an area of 1.
    :plane => (2.0 * sine(corners.q) * sine(corners.r) / sine(corners.p)).sqrt()
  }
}

// The coordinates of the triangle's point that has them in this proportion. The sum is the squared
// length of its vector, times `gram_determinant`. No term is negative, so nothing cancels, as it
// would in z² - x² - y² far out on the disk.
fn true_to_scale(corners: Corners, proportion: Trilinear) -> Trilinear {
  Trilinear { p, q, r } = proportion.normalized()
  (cos_p, cos_q, cos_r) = (cosine(corners.p), cosine(corners.q), cosine(corners.r))
  sum = vec3(p * sine(corners.p), q * sine(corners.q), r * sine(corners.r)).length_squared()
    + 2.0 * q * r * (cos_p + cos_q * cos_r)
    + 2.0 * p * r * (cos_q + cos_p * cos_r)
    + 2.0 * p * q * (cos_r + cos_p * cos_q)
  scale = altitude(corners) * sine(corners.p) / sum.sqrt()
  Trilinear { p: p * scale, q: q * scale, r: r * scale }
}

// This share of the inscribed circle's radius, measured as in a Trilinear. It's a share of the true
// distance, and not of its sine.
pub fn share_of_inradius(corners: Corners, share: F64) -> F64 {
  inradius = true_to_scale(corners, incenter).p
  match corners.space() {
    :sphere => (share * inradius.asin()).sin()
    :plane => share * inradius
    :disk => (share * inradius.asinh()).sinh()
  }
}

pub fn Mirrors.new(corners: Corners) -> Mirrors {
  (cos_p, cos_q, cos_r) = (cosine(corners.p), cosine(corners.q), cosine(corners.r))
  sin_p = sine(corners.p)

  // The inner product of any two normals is minus the cosine of the angle between their mirrors.
  Mirrors {
    space: corners.space(),
    normal_p: vec3(-(cos_r + cos_p * cos_q) / sin_p, -cos_q, altitude(corners)),
    normal_q: vec2(sin_p, -cos_p),
  }
}

fn Mirrors.locate(self, point: Vec3<F64>) -> Trilinear {
  // Working out z afresh keeps the point on the disk, however x and y have been rounded.
  z = if @space == :disk { (1.0 + point.xy().length_squared()).sqrt() } else { point.z }
  Trilinear { p: @normal_p.dot(Vec3.of(point.xy(), z)), q: @normal_q.dot(point.xy()), r: point.y }
}

// The point of the first triangle whose coordinates are in this proportion. It undoes `locate`.
pub fn point_with(corners: Corners, proportion: Trilinear) -> Vec3<F64> {
  Mirrors { normal_p, normal_q, .. } = Mirrors(corners)
  Trilinear { p, q, r } = true_to_scale(corners, proportion)
  xy = vec2((q - normal_q.y * r) / normal_q.x, r)
  Vec3.of(xy, (p - normal_p.xy().dot(xy)) / normal_p.z)
}

// Where corners P, Q and R are.
pub fn vertices(corners: Corners) -> List<Vec3<F64>> {
  [(1.0, 0.0, 0.0), (0.0, 1.0, 0.0), (0.0, 0.0, 1.0)].map(
    ((p, q, r)) => point_with(corners, Trilinear { p, q, r })
  )
}

// Reflects a point in a mirror that it's behind, or returns none if it's in the triangle. Whichever
// is chosen, one mirror line fewer then lies between the point and the triangle.
fn Mirrors.reflect_inward(self, point: Vec3<F64>) -> Vec3<F64>? {
  // The tests are written so that a NaN is never inside.
  Trilinear { p, q, r } = @locate(point)
  if not (r >= 0.0) { return vec3(point.x, -point.y, point.z) }
  if not (q >= 0.0) {
    return Vec3.of(point.xy() - @normal_q.scale(2.0).scale(q), point.z)
  }

  if p >= 0.0 { return none }

  // A plane's z is always 1, and `locate` works out a disk's.
  image = point - @normal_p.scale(2.0).scale(p)
  if @space == :sphere { image } else { Vec3.of(image.xy(), point.z) }
}

// The claims' own test, so that a slip in `reflect_inward` can't make them true.
spec fn is_in_triangle(point: Trilinear) -> Bool {
  point.p >= 0.0 and point.q >= 0.0 and point.r >= 0.0
}

pub spec fn Mirrors.enclose(self, point: Vec3<F64>) -> Bool { is_in_triangle(@locate(point)) }

// Where a point is after this many reflections.
spec fn Mirrors.image(self, start: Vec3<F64>, reflections: Int) -> Vec3<F64> {
  if reflections <= 0 { return start }
  previous = @image(start, reflections - 1)
  @reflect_inward(previous) else previous
}

spec fn Mirrors.after(self, start: Vec3<F64>, reflections: Int) -> Trilinear {
  @locate(@image(start, reflections))
}

// Returns none if the point needs more reflections than the limit.
pub fn Mirrors.fold(self, start: Vec3<F64>, limit: Limit) -> Folded? {
  claim if result is some(folded) {
    is_in_triangle(folded.point)
      and folded.reflections <= limit
      and identical(folded.point, @after(start, folded.reflections))
  }

  // A point that's inside is never reflected again.
  claim if result is some(folded) {
    every n in 0..folded.reflections { not is_in_triangle(@after(start, n)) }
  }

  claim if result is none {
    every n in 0..=limit { not is_in_triangle(@after(start, n)) }
  }

  claim terminates
  claim never panics

  var point = start, reflections = 0
  while @reflect_inward(point) is some(nearer) {
    invariant 0 <= reflections <= limit and identical(point, @image(start, reflections))
    invariant every n in 0..reflections { not is_in_triangle(@after(start, n)) }

    if reflections == limit { return none }
    point = nearer
    reflections += 1
  }

  Folded { point: @locate(point), reflections }
}

// The limit only decides whether a point is folded, and never where it lands or by how many steps.
pub proof fn any_limit_that_is_enough_gives_the_same_fold(
  mirrors: Mirrors,
  start: Vec3<F64>,
  limit: Limit,
  other_limit: Limit,
) {
  claim if mirrors.fold(start, limit) is some(folded) {
    match mirrors.fold(start, other_limit) {
      some(other) => identical(other, folded)
      none => other_limit < folded.reflections
    }
  }
}
