// Folds any point of the space back between the triangle's three mirrors.
//
// It's the point's vector (see triangle.stet) that is reflected, and not its distances from the
// mirrors. Far from a sharp corner, or far out on the plane, those nearly cancel, so rounding them
// would move the point by whole triangles.
import vectors { Vec3, vec3 }
import ./space { Corners, Space }
import ./triangle { Normals }
import ./trilinear { Trilinear }

pub type Limit = Int where it >= 0, "can't be negative"

// Where a point lands in the triangle, and how many reflections took it there.
pub data Folded { point: Trilinear, reflections: Limit }

pub type Mirrors { space: Space, normals: Normals }

pub fn Mirrors.new(corners: Corners) -> Mirrors {
  Mirrors { space: corners.space(), normals: Normals(corners) }
}

fn Mirrors.locate(self, point: Vec3<F64>) -> Trilinear {
  // Working out z afresh keeps the point on the disk, however x and y have been rounded.
  z = if @space == :disk { (1.0 + point.xy().length_squared()).sqrt() } else { point.z }
  Trilinear { p: @normals.p.dot(Vec3.of(point.xy(), z)), q: @normals.q.dot(point.xy()), r: point.y }
}

// Reflects a point in a mirror that it's behind, or returns none if it's in the triangle. Whichever
// is chosen, one mirror line fewer then lies between the point and the triangle.
fn Mirrors.reflect_inward(self, point: Vec3<F64>) -> Vec3<F64>? {
  // The tests are written so that a NaN is never inside.
  Trilinear { p, q, r } = @locate(point)
  if not (r >= 0.0) { return vec3(point.x, -point.y, point.z) }
  if not (q >= 0.0) {
    return Vec3.of(point.xy() - @normals.q.scale(2.0).scale(q), point.z)
  }

  if p >= 0.0 { return none }

  // A plane's z is always 1, and `locate` works out a disk's.
  image = point - @normals.p.scale(2.0).scale(p)
  if @space == :sphere { image } else { Vec3.of(image.xy(), point.z) }
}

// The claims' own test, so that a slip in `reflect_inward` can't make them true.
spec fn is_in_triangle(point: Trilinear) -> Bool {
  point.p >= 0.0 and point.q >= 0.0 and point.r >= 0.0
}

pub spec fn Mirrors.enclose(self, point: Vec3<F64>) -> Bool { is_in_triangle(@locate(point)) }

// Where a point is after this many reflections.
spec fn Mirrors.image(self, start: Vec3<F64>, reflections: Int) -> Vec3<F64> {
  if reflections <= 0 { return start }
  previous = @image(start, reflections - 1)
  @reflect_inward(previous) else previous
}

spec fn Mirrors.after(self, start: Vec3<F64>, reflections: Int) -> Trilinear {
  @locate(@image(start, reflections))
}

// Returns none if the point needs more reflections than the limit.
pub fn Mirrors.fold(self, start: Vec3<F64>, limit: Limit) -> Folded? {
  claim if result is some(folded) {
    is_in_triangle(folded.point)
      and folded.reflections <= limit
      and identical(folded.point, @after(start, folded.reflections))
  }

  // A point that's inside is never reflected again.
  claim if result is some(folded) {
    every n in 0..folded.reflections { not is_in_triangle(@after(start, n)) }
  }

  claim if result is none {
    every n in 0..=limit { not is_in_triangle(@after(start, n)) }
  }

  claim terminates
  claim never panics

  var point = start, reflections = 0
  while @reflect_inward(point) is some(nearer) {
    invariant 0 <= reflections <= limit and identical(point, @image(start, reflections))
    invariant every n in 0..reflections { not is_in_triangle(@after(start, n)) }

    if reflections == limit { return none }
    point = nearer
    reflections += 1
  }

  Folded { point: @locate(point), reflections }
}

// The limit only decides whether a point is folded, and never where it lands or by how many steps.
pub proof fn any_limit_that_is_enough_gives_the_same_fold(
  mirrors: Mirrors,
  start: Vec3<F64>,
  limit: Limit,
  other_limit: Limit,
) {
  claim if mirrors.fold(start, limit) is some(folded) {
    match mirrors.fold(start, other_limit) {
      some(other) => identical(other, folded)
      none => other_limit < folded.reflections
    }
  }
}
