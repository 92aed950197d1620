// Which point of the space each spot of the picture shows.
import vectors { Vec2, Vec3, vec2, vec3 }
import ./space { Space }

// A width or a height, in pixels.
pub type Length = Int where it >= 1, "has to be at least 1"

pub data View {
  space: Space,
  width: Length,
  height: Length,
  center: Vec3<F64>? = none,  // The point in the middle. Without one that's P, and a globe leans.
  turn: Vec2<F64> = vec2(1.0, 0.0),  // The cosine and sine of the counterclockwise turn.
  zoom: F64 = 1.0,
}

// Whole turns are taken off first, and exactly, since a huge angle wouldn't survive as radians.
pub fn turn_of(degrees: F64) -> Vec2<F64> {
  angle = degrees.floor_mod(360.0).to_radians()
  vec2(angle.cos(), angle.sin())
}

// How much of the picture's shorter side a globe or a disk spans.
const fill = 0.96

// How far it is from a flat field's center to its nearer edges, where a triangle's area is 1.
const field_radius = 7.0

// The globe leans, so that corner P is above its center and a little to the left. In radians.
const tilt = 0.6
const roll = 0.25

// The globe is lit from the upper left, and its dark side keeps this much of its light.
const lamp = vec3(-0.36, 0.48, 0.8)
const ambient = 0.22

// Moves every spot by a sliver of a pixel. Otherwise a whole diagonal of them could lie exactly on
// a mirror, and rounding would speckle it with the colors of both sides.
const nudge = vec2(1.3e-5, 0.7e-5)

// Converts pixels from the top left to a position on the page, whose y points up, and where a
// globe or a disk is the unit circle.
fn View.page_position(self, spot: Vec2<F64>) -> Vec2<F64> {
  (width, height) = (F64(@width), F64(@height))
  centered = vec2(spot.x - width / 2.0, height / 2.0 - spot.y) + nudge
  centered.scale(2.0 / (fill * @zoom * min(width, height)))
}

// The point at a position on the page, if P were in the middle and Q to its right.
fn lift(space: Space, position: Vec2<F64>) -> Vec3<F64>? {
  match space {
    :sphere => on_globe(position)
    :plane => Vec3.of(position.scale(field_radius * fill), 1.0)
    :disk => on_hyperboloid(position)
  }
}

// Returns none for a spot that's outside the globe or the disk.
pub fn View.point_at(self, spot: Vec2<F64>) -> Vec3<F64>? {
  // The point is turned, and not its position, so that rounding can't move a spot across the rim.
  seen = try lift(@space, @page_position(spot))
  unturned = Vec3.of(seen.xy().rotate(vec2(@turn.x, -@turn.y)), seen.z)
  if @center is some(center) { return slide(@space, center, unturned) }
  if @space == :sphere { lean(unturned) } else { unturned }
}

// Where a point goes as the space slides, without turning, along the straight line from P to `to`.
fn slide(space: Space, to: Vec3<F64>, point: Vec3<F64>) -> Vec3<F64> {
  along = space.curvature * to.xy().dot(point.xy())
  Vec3.of(point.xy() + to.xy().scale(point.z - along / (1.0 + to.z)), to.z * point.z - along)
}

pub proof fn centering_and_turning_leave_the_rim_and_the_light_in_place(
  view: View,
  spot: Vec2<F64>,
) {
  spec plain = View { space: view.space, width: view.width, height: view.height, zoom: view.zoom }
  claim (view.point_at(spot) is none) == (plain.point_at(spot) is none)
  claim identical(view.brightness(spot), plain.brightness(spot))
}

// How far from the middle of the page a point is shown, at a zoom of 1, with this center. On a
// globe it has to be on the near side, as any two points of one triangle are for each other.
fn distance_on_page(space: Space, center: Vec3<F64>, point: Vec3<F64>) -> F64 {
  radius = slide(space, vec3(-center.x, -center.y, center.z), point).xy().length()
  match space {
    :sphere => radius
    :plane => radius / (field_radius * fill)
    :disk => radius / (1.0 + radius.hypot(1.0))
  }
}

// The zoom that puts the farthest of these points where a globe's or a disk's rim would be.
pub fn zoom_to_fit(space: Space, center: Vec3<F64>, points: [Vec3<F64>]) -> F64 {
  var farthest = 0.0
  for point in points {
    farthest = max(farthest, distance_on_page(space, center, point))
  }

  1.0 / farthest
}

// The share of its light that a spot keeps. Only the globe is shaded, so that it looks round.
pub fn View.brightness(self, spot: Vec2<F64>) -> F64 {
  if @space != :sphere { return 1.0 }
  normal = on_globe(@page_position(spot)) else return 1.0
  facing = max(normal.dot(lamp), 0.0)
  ambient + (1.0 - ambient) * facing * facing
}

// The near half of a ball, seen from far away along the z axis.
fn on_globe(position: Vec2<F64>) -> Vec3<F64>? {
  gap = 1.0 - position.length_squared()
  if gap < 0.0 { none } else { Vec3.of(position, gap.sqrt()) }
}

fn lean(seen: Vec3<F64>) -> Vec3<F64> {
  upright = seen.xy().rotate(vec2(roll.cos(), -roll.sin()))
  tipped = vec2(upright.y, seen.z).rotate(vec2(tilt.cos(), tilt.sin()))
  vec3(upright.x, tipped.x, tipped.y)
}

// Poincaré's disk, in which angles are true and straight lines are arcs of circles.
fn on_hyperboloid(position: Vec2<F64>) -> Vec3<F64>? {
  gap = 1.0 - position.length_squared()
  if gap <= 0.0 { none } else { Vec3.of(position.scale(2.0 / gap), 2.0 / gap - 1.0) }
}
