// Folding is checked against two things that share no code with it, and that do different jobs.
//
// A `model` is always a Tiling, from test/tiling.stet. It folds any point in its own way, so it
// says where that point should land, even for the sharpest corners or at the rim.
//
// A `textbook` is always a Textbook, below. It can't fold, and goes the other way: it starts from a
// known point of the triangle, such as one exactly on a side, and reflects that outward.
import math { pi }
import random
import vectors { Vec2 }
import /test/tiling { Tiling }
import ./space { Corner }

type SmallCorner = Int where 2 <= it <= 12
type MediumCorner = Int where 2 <= it <= 1000
type Degrees = Int where 0 <= it < 360
type Side = Int where 0 <= it <= 2  // These are opposite P, Q and R.
type Weight = Int where 1 <= it <= 100
type Walk = List<Side> where it.size <= 8

// The triangle from school trigonometry, for small corners. It finds the corners by the law of
// cosines for angles, and reflects whole points in the lines between them.
data Textbook { curvature: F64, corners: [Vec3<F64>; 3] }

fn Textbook.new(corners: Corners) -> Textbook {
  Corners { p, q, r } = corners
  (a, b, c) = (pi / F64(p), pi / F64(q), pi / F64(r))
  k = F64((q * r + p * r + p * q - p * q * r).sign())  // This compares 1/p + 1/q + 1/r with 1.
  Textbook {
    curvature: k,
    corners: [vec3(0.0, 0.0, 1.0), far_corner(k, a, b, c, 0.0), far_corner(k, a, c, b, a)],
  }
}

// The corner whose angle is `far`, on the side that leaves the origin in this direction.
fn far_corner(k: F64, near: F64, far: F64, opposite: F64, direction: F64) -> Vec3<F64> {
  z = (opposite.cos() + near.cos() * far.cos()) / (near.sin() * far.sin())
  flat_length = (2.0 * opposite.sin() / (near.sin() * far.sin())).sqrt()
  radius = if k == 0.0 { flat_length } else { (1.0 - z * z).abs().sqrt() }
  vec3(radius * direction.cos(), radius * direction.sin(), z)
}

fn Textbook.mix(self, weights: [Int]) -> Vec3<F64> {
  var sum = vec3(0.0, 0.0, 0.0)
  for i, corner in @corners { sum = sum + corner.scale(F64(weights[i])) }
  sum.scale(1.0 / (@curvature * sum.xy().length_squared() + sum.z * sum.z).sqrt())
}

fn Textbook.reflect(self, point: Vec3<F64>, side: Side) -> Vec3<F64> {
  line = @corners[(side + 1) % 3].cross(@corners[(side + 2) % 3])
  pole = vec3(line.x, line.y, @curvature * line.z)
  point - pole.scale(2.0 * line.dot(point) / line.dot(pole))
}

fn Textbook.image(self, point: Vec3<F64>, walk: [Side]) -> Vec3<F64> {
  var image = point
  for side in walk { image = @reflect(image, side) }
  image
}

fn Mirrors.folded(self, point: Vec3<F64>) -> Folded {
  @fold(point, 1000) else panic("the point exceeded the limit")
}

fn Trilinear.is_near(self, other: Trilinear) -> Bool {
  (@p - other.p).abs() + (@q - other.q).abs() + (@r - other.r).abs() < 1e-6
}

test "the mirrors meet at the corners of the triangle with those angles" (
  p: SmallCorner,
  q: SmallCorner,
  r: SmallCorner,
) {
  corners = Corners { p, q, r }
  mirrors = Mirrors(corners)
  for i, corner in Textbook(corners).corners {
    located = mirrors.locate(corner)
    for side, distance in [located.p, located.q, located.r] {
      expect if side == i { distance > 0.1 } else { distance.abs() < 1e-9 }
    }
  }
}

test "every mirror image of a point folds back to that point" (
  p: SmallCorner,
  q: SmallCorner,
  r: SmallCorner,
  weights: [Weight; 3],
  walk: Walk,
) {
  corners = Corners { p, q, r }
  (mirrors, textbook) = (Mirrors(corners), Textbook(corners))
  original = textbook.mix(weights)
  folded = mirrors.folded(textbook.image(original, walk))
  expect folded.point.is_near(mirrors.locate(original))
  expect folded.reflections <= walk.size
  expect folded.reflections % 2 == walk.size % 2
}

test "triangles that share a side are one reflection apart" (
  p: SmallCorner,
  q: SmallCorner,
  r: SmallCorner,
  here: [Weight; 3],
  there: [Weight; 3],
  side: Side,
  walk: Walk,
) {
  corners = Corners { p, q, r }
  (mirrors, textbook) = (Mirrors(corners), Textbook(corners))
  one = mirrors.folded(textbook.image(textbook.mix(here), walk))
  neighbor = mirrors.folded(textbook.image(textbook.reflect(textbook.mix(there), side), walk))
  expect (one.reflections - neighbor.reflections).abs() == 1
}

test "the far side of a sphere is one reflection away for each mirror circle" {
  (p, q, r, circles) = each((3, 3, 2, 6), (4, 3, 2, 9), (5, 3, 2, 15), (2, 2, 9, 10))
  corners = Corners { p, q, r }
  mirrors = Mirrors(corners)
  antipode = Textbook(corners).mix([1, 2, 3]).scale(-1.0)
  expect mirrors.fold(antipode, circles)?.reflections == circles
  expect mirrors.fold(antipode, circles - 1) is none
}

// How far rounding may move a point of the chart as it's folded. On the disk that grows with the
// square of z, and on the plane with the square of the distance.
fn tolerance(model: Tiling, on_chart: Vec2<F64>) -> F64 {
  if model.curvature == 0.0 { return max(1e-9, 5e-16 * on_chart.length_squared()) }
  1e-9 + 5e-15 * model.lift(on_chart).z.powi(2)
}

fn Trilinear.error_from(self, distances: Vec3<F64>) -> F64 {
  (vec3(@p, @q, @r) - distances).over(distances.map(d => 1.0 + d)).max_abs_component()
}

// Rounding can put a point on either side of a mirror that's within a billionth of it.
fn counts_nearby(model: Tiling, angle: F64, radius: F64) -> List<Int?> {
  [(1e-9, 0.0), (-1e-9, 0.0), (0.0, 1e-9), (0.0, -1e-9)].map(((around, outward)) => {
    on_chart = tiling.direction(angle * (1.0 + around)).scale(radius * (1.0 + outward))
    model.land(on_chart, 1000)?.mirrors_crossed
  })
}

test "folding agrees with the model out to the rim, for blunt corners and the sharpest" {
  sizes = [2, 3, 4, 5, 6, 7, 13, 100, 1000, 1_000_000, Int.max_value()]
  (p, q, r) = (each(sizes), each(sizes), each(sizes))
  (mirrors, model) = (Mirrors(Corners { p, q, r }), Tiling(p, q, r))

  // The model can't draw a sphere's thinnest slivers, so they have a test of their own.
  if model.curvature > 0.0 and max(p, max(q, r)) > 1000 { return }

  // Going further around P than this would only exceed the limit.
  reach = min(pi, 1100.0 * pi / F64(p))
  var rng = random.new(1)
  for gap in [0.999, 0.9, 0.5, 0.1, 1e-2, 1e-3, 1e-4, 1e-5] {
    for _ in 0..8 {
      radius = (1.0 - gap).sqrt() * if model.curvature < 0.0 { 1.0 } else { 20.0 }
      angle = (2.0 * rng.float() - 1.0) * reach
      on_chart = tiling.direction(angle).scale(radius)
      (found, expected) = (mirrors.fold(model.lift(on_chart), 1000), model.land(on_chart, 1000))
      expect found?.reflections == expected?.mirrors_crossed
        or counts_nearby(model, angle, radius).has(found?.reflections)
      if found is some(folded) and expected is some(landing) {
        expect folded.point.error_from(landing.distances) < tolerance(model, on_chart)
      }
    }
  }
}

test "folding agrees with the model a billionth from the rim, in any direction" (degrees: Degrees) {
  (p, q, r) = each((7, 3, 2), (2, 3, 7), (4, 4, 4), (3, 40, 5), (12, 12, 12))
  (mirrors, model) = (Mirrors(Corners { p, q, r }), Tiling(p, q, r))
  on_chart = tiling.direction((F64(degrees) + 0.3).to_radians()).scale(1.0 - each(1e-7, 1e-9))
  folded = mirrors.folded(model.lift(on_chart))
  landing = model.land(on_chart, 1000) else panic("the model exceeded the limit")
  expect folded.reflections == landing.mirrors_crossed
  expect folded.point.error_from(landing.distances) < 1e-4
}

test "folding agrees with the model far across a flat field, in any direction" (degrees: Degrees) {
  (p, q, r) = each((3, 3, 3), (4, 4, 2), (2, 4, 4), (6, 3, 2), (2, 6, 3), (3, 2, 6))
  (mirrors, model) = (Mirrors(Corners { p, q, r }), Tiling(p, q, r))
  on_chart = tiling.direction((F64(degrees) + 0.3).to_radians()).scale(30_000.0)
  folded = mirrors.fold(model.lift(on_chart), 100_000) else panic("the point exceeded the limit")
  landing = model.land(on_chart, 100_000) else panic("the model exceeded the limit")
  expect folded.reflections == landing.mirrors_crossed
  expect folded.point.error_from(landing.distances) < tolerance(model, on_chart)
}

// Walks two triangles that share a side away from the first one, for up to hundreds of reflections.
fn expect_neighbors_stay_mirrored(p: Corner, q: Corner, r: Corner, shared: Side, seed: u64) {
  (mirrors, model) = (Mirrors(Corners { p, q, r }), Tiling(p, q, r))
  var rng = random.new(seed), steps = 0
  var here = model.point_inside(0.3), there = model.reflect(here, shared)
  original = model.distances(here)
  margin = min(original.x, min(original.y, original.z))
  for _ in 0..1500 {
    // Reflecting in a mirror that a point is in front of takes it one triangle further away.
    side = rng.below(3)
    if model.distances(here).component(side) < 0.0 { continue }
    (here, there) = (model.reflect(here, side), model.reflect(there, side))
    steps += 1

    // The walk ends when rounding could take a point out of its triangle.
    allowed = max(tolerance(model, here), tolerance(model, there))
    if allowed > margin { return }

    (one, neighbor) = (mirrors.folded(model.lift(here)), mirrors.folded(model.lift(there)))
    expect one.reflections == steps and (neighbor.reflections - steps).abs() == 1
    expect one.point.error_from(original) < allowed
      and neighbor.point.error_from(original) < allowed
  }
}

test "neighbors far out are still mirror images, one reflection apart" (
  p: MediumCorner,
  q: MediumCorner,
  r: MediumCorner,
  shared: Side,
  seed: u64,
) {
  expect_neighbors_stay_mirrored(p, q, r, shared, seed)
}

// Generated corners seldom make a sphere or a plane.
test "so are those of every triangle with blunt corners" {
  expect_neighbors_stay_mirrored(each(2..=7), each(2..=7), each(2..=7), each(0..3), 1)
}

test "a sphere's slivers are counted by their longitude around the sharp corner" {
  n = each(20_001, 1_000_000, 10_000_000, 1_000_000_000, Int.max_value())
  away = each([0, 1, 2, 999, 20_000, 300_000, 999_999, 5_000_000].filter(count => count < n))
  (sliver, height) = (each(away, -away), each(0.6, -0.6))
  Vec2 { x, y } = tiling.direction((F64(sliver) + 0.3) * pi / F64(n)).scale(0.8)
  (corners, point) = each(
    (Corners { p: n, q: 2, r: 2 }, vec3(x, y, height)),
    (Corners { p: 2, q: n, r: 2 }, vec3(height, y, x)),
    (Corners { p: 2, q: 2, r: n }, vec3(y, height, x)),
  )
  needed = sliver.abs() + if height < 0.0 { 1 } else { 0 }
  expect Mirrors(corners).fold(point, 6_000_000)?.reflections == needed
}

// Rounding once pushed these off the disk, and they took thousands of reflections too many. The
// counts were worked out with 60 digits.
test "a point near the rim stays on the disk on its way around a sharp corner" {
  (p, angle, needed) = each((1000, 2.5, 817), (3000, 1.5, 1450), (3000, 2.0, 1926))
  point = Tiling(p, 3, 2).lift(tiling.direction(angle).scale((1.0 - 1.1e-5).sqrt()))
  expect Mirrors(Corners { p, q: 3, r: 2 }).fold(point, 20_000)?.reflections == needed
}

test "a point on a mirror doesn't get stuck there" {
  p = each(2, 3, 4, 5, 6, 7, 100)
  (mirrors, model) = (Mirrors(Corners { p, q: 3, r: 3 }), Tiling(p, 3, 3))
  for mirror in 0..2 * p {
    for step in 0..100 {
      on_chart = tiling.direction(F64(mirror) * pi / F64(p)).scale(F64(step) / 100.0)
      expect mirrors.fold(model.lift(on_chart), 2 * p + 50) is not none
    }
  }
}

test "nor does one on any side or corner of the triangle, or of a copy" {
  sizes = [2, 3, 4, 5, 6, 7, 13]
  corners = Corners { p: each(sizes), q: each(sizes), r: each(sizes) }
  (mirrors, textbook) = (Mirrors(corners), Textbook(corners))
  var rng = random.new(1)
  for n in 0..100 {
    for weights in [[0, n, 100 - n], [100 - n, 0, n], [n, 100 - n, 0]] {
      var point = textbook.mix(weights)
      for _ in 0..5 {
        expect mirrors.fold(point, 30) is not none
        point = textbook.reflect(point, rng.below(3))
      }
    }
  }
}
