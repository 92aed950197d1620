import ./space { Space }

type SmallCorner = Int where 2 <= it <= 12
type Side = Int where 0 <= it <= 2
type Weight = Int where 1 <= it <= 100
type Walk = List<Side> where it.size <= 8

table curvature(space: Space) -> F64 {
  :sphere => 1.0
  :plane  => 0.0
  :disk   => -1.0
}

// A model of the triangle from school trigonometry, which shares nothing with the code. It finds
// the corners by the law of cosines for angles, and reflects whole points in the lines between
// them.
data Model { curvature: F64, corners: [Vec3<F64>; 3] }

fn Model.new(corners: Corners) -> Model {
  (a, b, c) = (pi / F64(corners.p), pi / F64(corners.q), pi / F64(corners.r))
  k = curvature(corners.space())
  Model {
    curvature: k,
    corners: [vec3(0.0, 0.0, 1.0), far_corner(k, a, b, c, 0.0), far_corner(k, a, c, b, a)],
  }
}

// The corner whose angle is `far`, on the side that leaves the origin in this direction.
fn far_corner(k: F64, near: F64, far: F64, opposite: F64, direction: F64) -> Vec3<F64> {
  z = (opposite.cos() + near.cos() * far.cos()) / (near.sin() * far.sin())
  flat_length = (2.0 * opposite.sin() / (near.sin() * far.sin())).sqrt()
  radius = if k == 0.0 { flat_length } else { (1.0 - z * z).abs().sqrt() }
  vec3(radius * direction.cos(), radius * direction.sin(), z)
}

fn Model.mix(self, weights: [Weight; 3]) -> Vec3<F64> {
  var sum = vec3(0.0, 0.0, 0.0)
  for i, corner in @corners { sum = sum + corner.scale(F64(weights[i])) }
  sum.scale(1.0 / (@curvature * sum.xy().length_squared() + sum.z * sum.z).sqrt())
}

fn Model.reflect(self, point: Vec3<F64>, side: Side) -> Vec3<F64> {
  line = @corners[(side + 1) % 3].cross(@corners[(side + 2) % 3])
  pole = vec3(line.x, line.y, @curvature * line.z)
  point - pole.scale(2.0 * line.dot(point) / line.dot(pole))
}

fn Model.image(self, point: Vec3<F64>, walk: [Side]) -> Vec3<F64> {
  var image = point
  for side in walk { image = @reflect(image, side) }
  image
}

fn Mirrors.folded(self, point: Vec3<F64>) -> Folded {
  @fold(@locate(point), 1000) else panic("the point exceeded the limit")
}

fn Trilinear.is_near(self, other: Trilinear) -> Bool {
  (@p - other.p).abs() + (@q - other.q).abs() + (@r - other.r).abs() < 1e-6
}

test "the mirrors meet at the corners of the triangle with those angles" (
  p: SmallCorner,
  q: SmallCorner,
  r: SmallCorner,
) {
  corners = Corners { p, q, r }
  mirrors = Mirrors(corners)
  for i, corner in Model(corners).corners {
    located = mirrors.locate(corner)
    for side, distance in [located.p, located.q, located.r] {
      expect if side == i { distance > 0.1 } else { distance.abs() < 1e-9 }
    }
  }
}

test "every mirror image of a point folds back to that point" (
  p: SmallCorner,
  q: SmallCorner,
  r: SmallCorner,
  weights: [Weight; 3],
  walk: Walk,
) {
  corners = Corners { p, q, r }
  (mirrors, model) = (Mirrors(corners), Model(corners))
  original = model.mix(weights)
  folded = mirrors.folded(model.image(original, walk))
  expect folded.point.is_near(mirrors.locate(original))
  expect folded.reflections <= walk.size
  expect folded.reflections % 2 == walk.size % 2
}

test "triangles that share a side are one reflection apart" (
  p: SmallCorner,
  q: SmallCorner,
  r: SmallCorner,
  here: [Weight; 3],
  there: [Weight; 3],
  side: Side,
  walk: Walk,
) {
  corners = Corners { p, q, r }
  (mirrors, model) = (Mirrors(corners), Model(corners))
  one = mirrors.folded(model.image(model.mix(here), walk))
  neighbor = mirrors.folded(model.image(model.reflect(model.mix(there), side), walk))
  expect (one.reflections - neighbor.reflections).abs() == 1
}

test "the far side of a sphere is one reflection away for each mirror circle" {
  (p, q, r, circles) = each((3, 3, 2, 6), (4, 3, 2, 9), (5, 3, 2, 15), (2, 2, 9, 10))
  corners = Corners { p, q, r }
  mirrors = Mirrors(corners)
  antipode = mirrors.locate(Model(corners).mix([1, 2, 3]).scale(-1.0))
  expect mirrors.fold(antipode, circles)?.reflections == circles
  expect mirrors.fold(antipode, circles - 1) is none
}

test "a sliver of a sphere keeps its shape" {
  huge = Int.max_value()
  expect altitude(Corners { p: huge, q: 2, r: 2 }).is_near(1.0, 1e-12)
  expect (altitude(Corners { p: 2, q: 2, r: huge }) * F64(huge)).is_near(pi, 1e-12)
}
