// The triangle's three mirrors, and the folding of any point back between them.
//
// A point of the space is a vector (x, y, z) with k(x² + y²) + z² = 1, where the curvature k is 1
// on the sphere, 0 on the plane and -1 on the disk. Corner P is at (0, 0, 1), and Q lies from there
// along the x axis. A point's distances from the mirrors are linear in that vector, and a
// reflection changes them by the same formula in all three spaces, so folding mostly uses those.
//
// But a point is first brought into the wedge at P as a vector. If P is sharp, the distances from
// its two mirrors are nearly opposite, and rounding them could push a far point off the disk.
import math { pi }
import vectors { Vec2, Vec3, vec2, vec3 }
import ./space { Corner, Corners }

// A point in trilinear coordinates: its signed distances from the mirrors opposite corners P, Q and
// R. On the sphere they are the sines of those distances, and on the disk the hyperbolic sines.
pub data Trilinear { p: F64, q: F64, r: F64 }

pub type Limit = Int where it >= 0, "can't be negative"

// Where a point lands in the triangle, and how many reflections took it there.
pub data Folded { point: Trilinear, reflections: Limit }

pub type Mirrors {
  is_disk: Bool,
  // Each mirror's inward normal, named for the opposite corner. R's is the y axis.
  normal_p: Vec3<F64>,
  normal_q: Vec2<F64>,
  // The cosine of the angle at each corner.
  cos_p: F64,
  cos_q: F64,
  cos_r: F64,
}

fn sine(corner: Corner) -> F64 { (pi / F64(corner)).sin() }

// A right angle's has to be exactly 0, or its rounding would swamp a very sharp corner's sine.
fn cosine(corner: Corner) -> F64 {
  if corner == 2 { 0.0 } else { (pi / F64(corner)).cos() }
}

// The determinant of the normals' inner products. It's positive on the sphere and negative on the
// disk. Starting from the sharpest corner's sine, and not from 1 - cos², keeps it from rounding to
// 0 for a sliver such as 2 2 1000000000.
fn gram_determinant(corners: Corners) -> F64 {
  rising = [corners.p, corners.q, corners.r].sorted()
  (a, b, c) = (cosine(rising[0]), cosine(rising[1]), cosine(rising[2]))
  sine(rising[2]).powi(2) - a * a - b * b - 2.0 * a * b * c
}

// The distance from corner P to the opposite mirror, measured as in a Trilinear.
fn altitude(corners: Corners) -> F64 {
  match corners.space() {
    :sphere | :disk => gram_determinant(corners).abs().sqrt() / sine(corners.p)
    // On the plane the angles don't settle the size, so this gives the triangle an area of 1.
    :plane => (2.0 * sine(corners.q) * sine(corners.r) / sine(corners.p)).sqrt()
  }
}

pub fn Mirrors.new(corners: Corners) -> Mirrors {
  (cos_p, cos_q, cos_r) = (cosine(corners.p), cosine(corners.q), cosine(corners.r))
  sin_p = sine(corners.p)

  // The inner product of any two normals is minus the cosine of the angle between their mirrors.
  Mirrors {
    is_disk: corners.space() == :disk,
    normal_p: vec3(-(cos_r + cos_p * cos_q) / sin_p, -cos_q, altitude(corners)),
    normal_q: vec2(sin_p, -cos_p),
    cos_p,
    cos_q,
    cos_r,
  }
}

fn Mirrors.locate(self, point: Vec3<F64>) -> Trilinear {
  // Working out z afresh keeps the point on the disk, however x and y have been rounded.
  z = if @is_disk { (1.0 + point.xy().length_squared()).sqrt() } else { point.z }
  Trilinear { p: @normal_p.dot(Vec3.of(point.xy(), z)), q: @normal_q.dot(point.xy()), r: point.y }
}

// The wedge lies between the two mirrors that meet at P.
fn Trilinear.is_in_wedge(self) -> Bool { @q >= 0.0 and @r >= 0.0 }

fn Trilinear.is_inside(self) -> Bool { @p >= 0.0 and @q >= 0.0 and @r >= 0.0 }

// Reflects a point that's outside the wedge in one of the wedge's mirrors that it's behind.
fn Mirrors.reflect_around_p(self, point: Vec3<F64>) -> Vec3<F64> {
  if point.y < 0.0 { return vec3(point.x, -point.y, point.z) }
  Vec3.of(point.xy() - @normal_q.scale(2.0).scale(@normal_q.dot(point.xy())), point.z)
}

// Reflects a point that's outside the triangle in a mirror that it's behind. Whichever is chosen,
// one mirror line fewer then lies between the point and the triangle.
fn Mirrors.reflect_inward(self, point: Trilinear) -> Trilinear {
  (p, q, r) = (point.p, point.q, point.r)
  if p < 0.0 {
    Trilinear { p: -p, q: q + 2.0 * @cos_r * p, r: r + 2.0 * @cos_q * p }
  } else if q < 0.0 {
    Trilinear { p: p + 2.0 * @cos_r * q, q: -q, r: r + 2.0 * @cos_p * q }
  } else {
    Trilinear { p: p + 2.0 * @cos_q * r, q: q + 2.0 * @cos_p * r, r: -r }
  }
}

// The claims' own test, so that a slip in `is_inside` can't make them true.
spec fn is_in_triangle(point: Trilinear) -> Bool {
  point.p >= 0.0 and point.q >= 0.0 and point.r >= 0.0
}

spec fn Mirrors.around_p(self, start: Vec3<F64>, reflections: Int) -> Vec3<F64> {
  if reflections <= 0 { start } else { @reflect_around_p(@around_p(start, reflections - 1)) }
}

// Whether it takes at least this many reflections to reach the wedge.
spec fn Mirrors.wedge_takes(self, start: Vec3<F64>, reflections: Int) -> Bool {
  every n in 0..reflections { not @locate(@around_p(start, n)).is_in_wedge() }
}

// Where a point is after this many reflections.
spec fn Mirrors.after(self, start: Vec3<F64>, reflections: Int) -> Trilinear {
  if reflections <= 0 or @wedge_takes(start, reflections) {
    @locate(@around_p(start, reflections))
  } else {
    @reflect_inward(@after(start, reflections - 1))
  }
}

// Returns none if the point needs more reflections than the limit.
pub fn Mirrors.fold(self, start: Vec3<F64>, limit: Limit) -> Folded? {
  claim if result is some(folded) {
    is_in_triangle(folded.point)
      and folded.reflections <= limit
      and identical(folded.point, @after(start, folded.reflections))
  }

  // A point that's inside is never reflected again.
  claim if result is some(folded) {
    every n in 0..folded.reflections { not is_in_triangle(@after(start, n)) }
  }

  claim if result is none {
    every n in 0..=limit { not is_in_triangle(@after(start, n)) }
  }

  claim terminates
  claim never panics

  var vector = start, reflections = 0
  while not @locate(vector).is_in_wedge() {
    invariant 0 <= reflections <= limit and identical(vector, @around_p(start, reflections))
    invariant @wedge_takes(start, reflections)

    if reflections == limit { return none }
    vector = @reflect_around_p(vector)
    reflections += 1
  }

  var point = @locate(vector)
  while not point.is_inside() {
    invariant 0 <= reflections <= limit and identical(point, @after(start, reflections))
    invariant every n in 0..reflections { not is_in_triangle(@after(start, n)) }

    if reflections == limit { return none }
    point = @reflect_inward(point)
    reflections += 1
  }

  Folded { point, reflections }
}

// The limit only decides whether a point is folded, and never where it lands or by how many steps.
pub proof fn any_limit_that_is_enough_gives_the_same_fold(
  mirrors: Mirrors,
  start: Vec3<F64>,
  limit: Limit,
  other_limit: Limit,
) {
  claim if mirrors.fold(start, limit) is some(folded) {
    match mirrors.fold(start, other_limit) {
      some(other) => identical(other, folded)
      none => other_limit < folded.reflections
    }
  }
}
