// Colors each pixel of a poster, or finds that it exceeds the limit.
import colors { Color }
import vectors { Vec2, Vec3, vec2 }
import ./folding { Folded, Limit, Mirrors }
import ./paint { Checker, Paint }
import ./shards { Shard }
import ./trilinear { Trilinear }
import ./view { View }

pub type Pattern = checkerboard(Checker) | glass(List<Shard>)

// The lines that show the mirrors. They cover what's nearer to a side than `reach`, which is
// measured as in a Trilinear.
pub data Lines { color: Paint, reach: F64 }

// A pixel is the average of a square of samples, with this many in each row and column.
pub type Smoothing = Int where it >= 1, "has to be at least 1"

pub data Poster {
  view: View,
  mirrors: Mirrors,
  pattern: Pattern,
  lines: Lines? = none,
  spotlight: Bool = false,
  limit: Limit,
  border: Paint,
  smooth: Smoothing,
} where not spotlight or pattern is not :checkerboard(_)

// What a spot shows before it's shaded. It's dimmed if it's out of the spotlight.
type Sample = painted(Color) | dimmed(Color) | over_limit

// The share of its light that a dimmed sample keeps.
const dimness = 0.25

pub type Pixel = painted(Color) | over_limit

fn Pattern.color(self, folded: Folded) -> Color {
  match self {
    :checkerboard(checker) => checker.color(folded.reflections)
    :glass(pieces) => shards.color_at(pieces, folded.point)
  }
}

// The color at a point of the triangle. It's the folded point that is measured, so every copy gets
// the same lines.
fn Poster.color(self, folded: Folded) -> Color {
  Trilinear { p, q, r } = folded.point
  if @lines is some(lines) and (p < lines.reach or q < lines.reach or r < lines.reach) {
    return lines.color
  }

  @pattern.color(folded)
}

spec fn Poster.is_on_line(self, point: Trilinear) -> Bool {
  @lines is some(lines) and [point.p, point.q, point.r].any(distance => distance < lines.reach)
}

spec fn Poster.is_color_of(self, folded: Folded, color: Color) -> Bool {
  if @is_on_line(folded.point) { return @lines is some(lines) and color == lines.color }
  match @pattern {
    :checkerboard(checker) => color == [checker.even, checker.odd][folded.reflections % 2]
    :glass(pieces) => color == shards.color_at(pieces, folded.point)
  }
}

// Returns none if the spot is outside the globe or the disk, or exceeds the limit.
spec fn Poster.fold_at(self, spot: Vec2<F64>) -> Folded? {
  @mirrors.fold(try @view.point_at(spot), @limit)
}

fn Poster.sample(self, spot: Vec2<F64>) -> Sample {
  claim match @fold_at(spot) {
    some(folded) => result is :painted(color) | :dimmed(color) and @is_color_of(folded, color)
    none => result == if @view.point_at(spot) is none { :painted(@border) } else { :over_limit }
  }

  claim (result is :dimmed(_))
    == (@spotlight and @fold_at(spot) is some(folded) and folded.reflections > 0)

  point = @view.point_at(spot) else return :painted(@border)
  folded = @mirrors.fold(point, @limit) else return :over_limit
  color = @color(folded)
  if @spotlight and folded.reflections > 0 { :dimmed(color) } else { :painted(color) }
}

// Returns none if the sample is over the limit.
fn Sample.light(self) -> Vec3<F64>? {
  match self {
    :painted(color) => paint.to_light(color)
    :dimmed(color) => paint.to_light(color).scale(dimness)
    :over_limit => none
  }
}

// This speaks of where the point is, and not of the fold's count.
pub proof fn the_spotlight_leaves_just_the_first_triangle_bright(poster: Poster, spot: Vec2<F64>) {
  require poster.spotlight

  claim match poster.view.point_at(spot) {
    some(point) => (poster.sample(spot) is :painted(_)) == poster.mirrors.enclose(point)
    none => poster.sample(spot) == :painted(poster.border)
  }
}

pub proof fn spots_one_reflection_apart_have_opposite_colors(
  poster: Poster,
  here: Vec2<F64>,
  there: Vec2<F64>,
) {
  require poster.pattern is :checkerboard(_)
  require poster.fold_at(here) is some(near)
    and poster.fold_at(there) is some(far)
    and far.reflections == near.reflections + 1
    and not poster.is_on_line(near.point)
    and not poster.is_on_line(far.point)

  claim poster.sample(here) is :painted(one)
    and poster.sample(there) is :painted(other)
    and one != other
    and poster.pattern is :checkerboard(checker)
    and ((one, other) == (checker.even, checker.odd) or (other, one) == (checker.even, checker.odd))
    and if checker == paint.default_checker { paint.are_negatives(one, other) }
}

pub proof fn a_point_looks_the_same_wherever_it_is_shown(
  poster: Poster,
  here: Vec2<F64>,
  other_view: View,
  there: Vec2<F64>,
) {
  require identical(poster.view.point_at(here), other_view.point_at(there))

  spec moved = Poster { ..poster, view: other_view }
  claim moved.sample(there) == poster.sample(here)
  claim identical(moved.fold_at(there), poster.fold_at(here))
}

// The middle of one cell of a pixel's grid of samples. Pixels are numbered in reading order.
fn Poster.spot(self, index: Int, across: Int, down: Int) -> Vec2<F64> {
  within = vec2(F64(across) + 0.5, F64(down) + 0.5).scale(1.0 / F64(@smooth))
  vec2(F64(index % @view.width), F64(index / @view.width)) + within
}

// Whether the first `count` samples in one row of a pixel's grid are all within the limit.
spec fn Poster.all_fold(self, index: Int, count: Int, down: Int) -> Bool {
  every across in 0..count { @sample(@spot(index, across, down)) is not :over_limit }
}

// One sample over the limit puts the whole pixel over it, so a pixel that's counted has exactly the
// border color, and none that isn't counted has any part missing.
pub fn Poster.pixel(self, index: Int) -> Pixel {
  claim (result is not :over_limit) == every down in 0..@smooth { @all_fold(index, @smooth, down) }

  var light = Vec3.zero<F64>()
  for down in 0..@smooth {
    for across in 0..@smooth {
      invariant @all_fold(index, across, down)

      spot = @spot(index, across, down)
      unshaded = @sample(spot).light() else return :over_limit
      light = light + unshaded.scale(@view.brightness(spot))
    }
  }

  :painted(paint.from_light(light.scale(1.0 / F64(@smooth).powi(2))))
}

// How many of the pixels before `end` exceed the limit.
pub spec fn Poster.count_over_limit(self, end: Int) -> Int {
  range_list(0, end).count(index => @pixel(index) is :over_limit)
}

pub proof fn coloring_never_changes_which_pixels_exceed_the_limit(
  poster: Poster,
  pattern: Pattern,
  lines: Lines?,
  spotlight: Bool,
  end: Int,
) {
  require not spotlight or pattern is not :checkerboard(_)  // No poster has both.

  spec recolored = Poster { ..poster, pattern, lines, spotlight }
  claim every index: Int {
    (recolored.pixel(index) is :over_limit) == (poster.pixel(index) is :over_limit)
  }

  claim recolored.count_over_limit(end) == poster.count_over_limit(end)
}
