// A model of the tiling, which shares no code with the program and works another way. It draws the
// space on a chart where angles are true: the plane itself, Poincaré's disk, or the sphere's
// stereographic projection. Corner P is at the origin, and side PQ runs along the x axis. It finds
// a point's wedge around P from its angle, and reflects in side QR by inverting in a circle.
import math { pi }
import vectors { Vec2, Vec3, vec2, vec3 }

// Side QR, as it looks on the chart.
type FarSide = line(through: Vec2<F64>, inward: Vec2<F64>) | circle(center: Vec2<F64>, radius: F64)

pub type Tiling {
  pub readonly curvature: F64,
  pub readonly corners: [Vec2<F64>; 3],
  wedge: F64,
  far_side: FarSide,
}

// Where a point lands, as its distances from the sides opposite P, Q and R, and how many mirrors
// lie between it and the first triangle.
pub data Landing { distances: Vec3<F64>, mirrors_crossed: Int }

pub fn Tiling.new(p: Int, q: Int, r: Int) -> Tiling {
  curvature = match [p, q, r].sorted() {
    [2, 2, _] | [2, 3, 3..=5] => 1.0
    [2, 3, 6] | [2, 4, 4] | [3, 3, 3] => 0.0
    else => -1.0
  }

  (a, b, c) = (pi / F64(p), pi / F64(q), pi / F64(r))
  (to_q, to_r) = (chart_length(curvature, a, b, c), chart_length(curvature, a, c, b))
  corners = [vec2(0.0, 0.0), vec2(to_q, 0.0), direction(a).scale(to_r)]
  Tiling { curvature, corners, wedge: a, far_side: far_side(curvature, a, b, c) }
}

// How long the side from angle a, at the origin, to angle b looks on the chart.
fn chart_length(curvature: F64, a: F64, b: F64, c: F64) -> F64 {
  if curvature == 0.0 { return (2.0 / a.tan() + 2.0 / b.tan()).sqrt() }
  cosine = (c.cos() + a.cos() * b.cos()) / (a.sin() * b.sin())
  ((1.0 - cosine).abs() / (1.0 + cosine)).sqrt()
}

// The side opposite angle a, which crosses the x axis at angle b.
fn far_side(curvature: F64, a: F64, b: F64, c: F64) -> FarSide {
  if curvature == 0.0 {
    base = (2.0 / a.tan() + 2.0 / b.tan()).sqrt()  // This makes the area 1.
    return :line(through: vec2(base, 0.0), inward: vec2(-b.sin(), -b.cos()))
  }

  // The law of cosines for angles gives the cosine of side PQ, which is hyperbolic on the disk.
  cosine = (c.cos() + a.cos() * b.cos()) / (a.sin() * b.sin())
  sine = (1.0 - cosine * cosine).abs().sqrt()
  center = vec2(cosine, 1.0 / b.tan()).scale(-curvature / sine)
  :circle(center: center, radius: 1.0 / (sine * b.sin()))
}

// How much longer a short step is in the space than on the chart.
fn Tiling.stretch(self, point: Vec2<F64>) -> F64 {
  if @curvature == 0.0 { 1.0 } else { 2.0 / (1.0 + @curvature * point.length_squared()) }
}

// The vector that the program uses for a point of the chart.
pub fn Tiling.lift(self, point: Vec2<F64>) -> Vec3<F64> {
  Vec3.of(point.scale(@stretch(point)), if @curvature == 0.0 { 1.0 } else { @stretch(point) - 1.0 })
}

// A point's signed distances from the sides opposite P, Q and R, which are numbered 0, 1 and 2.
pub fn Tiling.distances(self, point: Vec2<F64>) -> Vec3<F64> {
  from_far_side = match @far_side {
    :line(through, inward) => (point - through).dot(inward)
    :circle(center, radius) =>
      @curvature * (radius * radius - (point - center).length_squared()) / (2.0 * radius)
  }

  vec3(from_far_side, point.cross(direction(@wedge)), point.y).scale(@stretch(point))
}

// The true distance that one of `distances` stands for.
pub fn Tiling.straighten(self, distance: F64) -> F64 {
  if @curvature == 0.0 { return distance }
  if @curvature > 0.0 { distance.asin() } else { distance.asinh() }
}

// The point of the first triangle whose distances are in this proportion. It's a mix of the
// corners, each of which is away from one side only.
pub fn Tiling.point_with(self, proportion: Vec3<F64>) -> Vec2<F64> {
  var sum = vec3(0.0, 0.0, 0.0)
  for i, corner in @corners {
    sum = sum + @lift(corner).scale(proportion.component(i) / @distances(corner).component(i))
  }

  length = (@curvature * sum.xy().length_squared() + sum.z * sum.z).sqrt()
  sum.xy().scale(1.0 / if @curvature == 0.0 { sum.z } else { sum.z + length })
}

pub fn Tiling.inradius(self) -> F64 { @straighten(@distances(@point_with(vec3(1.0, 1.0, 1.0))).z) }

// Slides the chart so that its origin goes to `to`. With points as complex numbers, that's Möbius's
// (point + to) / (1 - curvature × point × the conjugate of to).
pub fn Tiling.slide(self, point: Vec2<F64>, to: Vec2<F64>) -> Vec2<F64> {
  below = vec2(1.0, 0.0) - point.rotate(vec2(to.x, -to.y)).scale(@curvature)
  (point + to).rotate(vec2(below.x, -below.y)).scale(1.0 / below.length_squared())
}

pub fn direction(angle: F64) -> Vec2<F64> { vec2(angle.cos(), angle.sin()) }

fn FarSide.reflect(self, point: Vec2<F64>) -> Vec2<F64> {
  match self {
    :line(through, inward) => point - inward.scale(2.0 * (point - through).dot(inward))
    :circle(center, radius) =>
      center + (point - center).scale(radius * radius / (point - center).length_squared())
  }
}

pub fn Tiling.reflect(self, point: Vec2<F64>, side: Int) -> Vec2<F64> {
  flipped = vec2(point.x, -point.y)
  match side {
    0 => @far_side.reflect(point)
    1 => flipped.rotate(direction(2.0 * @wedge))
    else => flipped
  }
}

// A point of the first triangle, this share of the way across the angle at P.
pub fn Tiling.point_inside(self, share: F64) -> Vec2<F64> {
  var point = direction(share * @wedge).scale(0.9)
  while @distances(point).x <= 0.0 { point = point.scale(0.8) }
  point.scale(0.7)
}

// Returns none if more mirrors than the limit lie between the point and the first triangle.
pub fn Tiling.land(self, start: Vec2<F64>, limit: Int) -> Landing? {
  var point = start, mirrors_crossed = 0
  loop {
    angle = point.y.atan2(point.x)
    wedges = try (angle / @wedge).floor().to_int(-limit, limit)
    mirrors_crossed += wedges.abs()
    if mirrors_crossed > limit { return none }

    within = angle - F64(wedges) * @wedge
    point = direction(if wedges % 2 == 0 { within } else { @wedge - within }).scale(point.length())
    distances = @distances(point)
    if distances.x >= 0.0 { return Landing { distances, mirrors_crossed } }

    point = @far_side.reflect(point)
    mirrors_crossed += 1
  }
}
