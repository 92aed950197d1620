import ./folding { Mirrors }
import ./space { Corners }
import ./triangle
import ./trilinear { Trilinear }

type Column = Int where 0 <= it < 300
type Weight = Int where 1 <= it <= 100
type Offset = Int where -60 <= it <= 60
type Row = Int where 0 <= it < 200

fn wide(space: Space) -> View { View { space, width: 300, height: 200 } }

test "each spot shows a point of the space, or is outside the circle" (
  space: Space,
  column: Column,
  row: Row,
) {
  spot = vec2(F64(column) + 0.5, F64(row) + 0.5)
  is_in_circle = (spot - vec2(150.0, 100.0)).length() < 96.0
  shown = wide(space).point_at(spot)
  expect (shown is not none) == (space == :plane or is_in_circle)

  point = shown else return
  match space {
    :sphere => expect point.length().is_near(1.0, 1e-12)
    :plane => expect point.z == 1.0
    :disk => expect point.z.is_near(point.xy().length().hypot(1.0), 1e-9)
  }
}

test "the disk is Poincaré's, so halfway to the rim is ln 3 from the center" {
  point = wide(:disk).point_at(vec2(150.0, 52.0)) else panic("outside the disk")
  expect point.z.acosh().is_near(F64(3).ln(), 1e-5)
  expect point.y > 0.0 and point.x.abs() < 1e-5
}

test "the globe leans corner P up and to the left" {
  expect lean(vec3(-0.14, 0.547, 0.825)).z.is_near(1.0, 1e-3)
}

test "a disk or a globe spans 96% of the shorter side" {
  (width, height) = each((3_000_000, 2_000_000), (2_000_000, 3_000_000))
  (space, radius) = (each(Space.disk, Space.sphere), 960_000.0)
  outward = each(vec2(1.0, 0.0), vec2(0.0, -1.0), vec2(-0.6, 0.8))
  (view, center) = (View { space, width, height }, vec2(F64(width), F64(height)).scale(0.5))
  expect view.point_at(center + outward.scale(radius - 0.001)) is not none
  expect view.point_at(center + outward.scale(radius + 0.001)) is none
}

test "even the last points before the rim fold back" {
  corners = each(Corners { p: 7, q: 3, r: 2 }, Corners { p: 4, q: 4, r: 4 })
  (gap, limit) = each((1e-5, 100), (1e-15, 300))
  mirrors = Mirrors(corners)
  for degrees in 0..360 {
    angle = (F64(degrees) + 0.3).to_radians()
    position = vec2(angle.cos(), angle.sin()).scale((1.0 - gap).sqrt())
    point = on_hyperboloid(position) else panic("outside the disk")
    expect mirrors.fold(point, limit) is not none
  }
}

test "only the globe is shaded, and never to black" (space: Space, column: Column, row: Row) {
  spot = vec2(F64(column), F64(row))
  brightness = wide(space).brightness(spot)
  is_on_globe = space == :sphere and wide(space).point_at(spot) is not none
  expect if is_on_globe { 0.2 < brightness < 1.0 } else { brightness == 1.0 }
}

test "the globe is brightest at the upper left" {
  expect wide(:sphere).brightness(vec2(115.0, 54.0)) > 0.99
  expect wide(:sphere).brightness(vec2(210.0, 165.0)) < 0.25
}

test "a quarter turn takes what was on the right to the top" (space: Space) {
  right = wide(space).point_at(vec2(200.0, 100.0)) else panic("outside the circle")
  turned = View { ..wide(space), turn: turn_of(90.0) }
  top = turned.point_at(vec2(150.0, 50.0)) else panic("outside the circle")
  expect (top - right).length() < 1e-5
}

// The squared length of the chord between two spots' points, which settles their true distance.
fn View.chord(self, here: Vec2<F64>, there: Vec2<F64>) -> F64 {
  (some(one), some(other)) = (@point_at(here), @point_at(there)) else panic("outside the circle")
  (one - other).xy().length_squared() + @space.curvature * (one.z - other.z).powi(2)
}

test "centering and turning change no distance, and put the center in the middle" (
  weights: [Weight; 3],
  degrees: Int,
  offsets: [Offset; 4],
) {
  corners = Corners { p: each(5, 6, 7, 50), q: 3, r: 2 }
  proportion = Trilinear { p: F64(weights[0]), q: F64(weights[1]), r: F64(weights[2]) }
  (plain, center) = (wide(corners.space()), triangle.point_with(corners, proportion))
  moved = View { ..plain, center, turn: turn_of(F64(degrees)) }
  middle = vec2(150.0 - nudge.x, 100.0 + nudge.y)
  expect moved.point_at(middle) is some(point) and (point - center).length() < 1e-9

  here = middle + vec2(F64(offsets[0]), F64(offsets[1]))
  there = middle + vec2(F64(offsets[2]), F64(offsets[3]))
  expect moved.chord(here, there).is_near(plain.chord(here, there), 1e-7)
}

test "fitting puts the farthest corner 48% of the shorter side from the middle" {
  // Seen from P, the farthest corner of each of these is Q, which is straight to the right.
  corners = Corners { p: each(3, 4, 5, 6, 7, 50), q: 3, r: 2 }
  (space, vertices) = (corners.space(), triangle.vertices(corners))
  zoom = zoom_to_fit(space, vertices[0], vertices)
  fitted = View { ..wide(space), center: vertices[0], zoom }
  expect fitted.point_at(vec2(246.0 - nudge.x, 100.0 + nudge.y)) is some(point)
    and (point - vertices[1]).length() < 1e-9
}

test "every triangle has a center and a zoom that fits it, however sharp it is" {
  sizes = [2, 3, 6, 7, 1000, 1_000_000_000, Int.max_value()]
  corners = Corners { p: each(sizes), q: each(sizes), r: each(sizes) }
  vertices = triangle.vertices(corners)
  for center in vertices + [triangle.point_with(corners, triangle.incenter)] {
    expect center.is_finite() and 0.999 < zoom_to_fit(corners.space(), center, vertices) < 10.0
  }
}
