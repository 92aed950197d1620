import math { pi }
import ./ppm { Written }
import ./space { Corners }
import ./triangle

type SmallLength = Int where 1 <= it <= 24
type SmallLimit = Int where 0 <= it <= 30
type BandSize = Int where 1 <= it <= 100

const green = colors.rgb(0, 255, 0)

fn checkerboard(corners: Corners, width: Int, height: Int, limit: Limit = 1000) -> Poster {
  view = View { space: corners.space(), width, height }
  Poster {
    view,
    mirrors: Mirrors(corners),
    pattern: :checkerboard(paint.default_checker),
    limit,
    border: green,
    smooth: 1,
  }
}

// What a reader of the file sees, and the count that was reported.
data Picture { pixels: List<Color>, over_limit: Int }

fn Poster.picture(self, band_size: Int = 1000) -> Picture {
  Written { file, over_limit } = ppm.written(self, band_size)
  body = file.strip_prefix("P6\n{@view.width} {@view.height}\n255\n") else panic("a bad header")
  expect body.size == 3 * @view.width * @view.height
  Picture { pixels: body.chunks(3).map(rgb => colors.rgb(rgb[0], rgb[1], rgb[2])), over_limit }
}

// The mirrors of 4 4 2 are a grid of squares and their diagonals. This counts those that lie
// between a pixel and the first triangle, which is how many reflections the pixel needs.
fn grid_lines_crossed(index: Int, width: Int, height: Int) -> Int {
  step = 14.0 / F64(min(width, height)) / 2.0  // The long side of a triangle of area 1 is 2.
  x = (F64(index % width) + 0.5 - F64(width) / 2.0 + 1.3e-5) * step
  y = (F64(height) / 2.0 - F64(index / width) - 0.5 + 0.7e-5) * step
  [x, y, x + y, x - y].sum(across => across.floor().abs().to_int() else panic("not a number"))
}

test "4 4 2 is a checkerboard on squared paper, as far as the limit" (
  width: SmallLength,
  height: SmallLength,
  limit: SmallLimit,
  band_size: BandSize,
) {
  needed = List.filled_by(width * height, index => grid_lines_crossed(index, width, height))
  pixels = needed.map(n => if n > limit { green } else { [paint.gold, paint.blue][n % 2] })
  expect checkerboard(Corners { p: 4, q: 4, r: 2 }, width, height, limit).picture(band_size)
    == Picture { pixels, over_limit: needed.count(n => n > limit) }
}

test "the count is of the pixels that the limit turned to the border color" (
  limit: SmallLimit,
  band_size: BandSize,
) {
  corners = each(Corners { p: 5, q: 3, r: 2 }, Corners { p: 7, q: 3, r: 2 })
  whole = checkerboard(corners, 20, 16).picture()
  limited = checkerboard(corners, 20, 16, limit).picture(band_size)
  var changed = 0
  for i, color in limited.pixels {
    if color == whole.pixels[i] { continue }
    expect color == green
    changed += 1
  }

  expect whole.over_limit == 0 and limited.over_limit == changed
}

test "every spot up to the rim is drawn or counted, and none beyond it" {
  (p, q, r) = each((5, 3, 2), (7, 3, 2), (2, 3, 7), (4, 4, 4), (100, 3, 2), (3, 40, 5))
  corners = Corners { p, q, r }
  (whole, limited) = (checkerboard(corners, 100, 100, 2000), checkerboard(corners, 100, 100, 0))
  center = vec2(50.0 - 1.3e-5, 50.0 + 0.7e-5)  // This undoes the view's nudge.
  angle = F64(each(0..360)).to_radians()
  to_rim = vec2(angle.cos(), angle.sin()).scale(48.0)
  for digits in 2..=15 {
    gap = F64(0.1).powi(digits)
    (inside, outside) = (center + to_rim.scale(1.0 - gap), center + to_rim.scale(1.0 + gap))
    expect whole.sample(inside) is :painted(color) and color != green
    expect limited.sample(inside) == :over_limit
    expect limited.sample(outside) == :painted(green)
  }
}

test "the colors alternate through 2P wedges around the disk's center" {
  p = each(4, 5, 7, 12)
  poster = checkerboard(Corners { p, q: 5, r: 3 }, 200, 200)
  for wedge in 0..2 * p {
    angle = (F64(wedge) + 0.5) * pi / F64(p)
    spot = vec2(100.0 + 20.0 * angle.cos(), 100.0 - 20.0 * angle.sin())
    expect poster.sample(spot) == :painted([paint.gold, paint.blue][wedge % 2])
  }
}

test "the shards are mirrored in each wedge around the disk's center" {
  // The bisector of corner P runs from 1,0,0 to 0,1,1. This shard is the half beside PQ.
  half = shards.parse("blue: 1,0,0 0,1,0 0,1,1")
  p = each(4, 5, 7, 12)
  poster = Poster { ..checkerboard(Corners { p, q: 5, r: 3 }, 200, 200), pattern: :glass(half) }
  (shard, bare) = (colors.rgb(0, 0, 255), paint.ivory)
  for half_wedge in 0..4 * p {
    angle = (F64(half_wedge) + 0.5) * pi / F64(2 * p)
    spot = vec2(100.0 + 20.0 * angle.cos(), 100.0 - 20.0 * angle.sin())
    expect poster.sample(spot) == :painted([shard, bare, bare, shard][half_wedge % 4])
  }
}

test "a smoothed pixel averages the pixels of a larger picture, unless one is over the limit" (
  limit: SmallLimit,
) {
  corners = each(Corners { p: 6, q: 3, r: 2 }, Corners { p: 7, q: 3, r: 2 })
  small = Poster { ..checkerboard(corners, 9, 7, limit), smooth: 3 }
  large = checkerboard(corners, 27, 21, limit)
  picture = small.picture()
  var over_limit = 0
  for index, color in picture.pixels {
    first = index / 9 * 81 + index % 9 * 3
    parts = [0, 1, 2, 27, 28, 29, 54, 55, 56].map(offset => large.pixel(first + offset))
    var light = vectors.vec3(0.0, 0.0, 0.0)
    for part in parts {
      if part is :painted(sample) { light = light + paint.to_light(sample).scale(1.0 / 9.0) }
    }

    if parts.has(:over_limit) { over_limit += 1 }
    expect color == if parts.has(:over_limit) { green } else { paint.from_light(light) }
  }

  expect picture.over_limit == over_limit
}

test "the globe of 2 2 2 is eight octants in alternate colors" (
  column: SmallLength,
  row: SmallLength,
) {
  poster = checkerboard(Corners { p: 2, q: 2, r: 2 }, 25, 25)
  spot = vec2(F64(column), F64(row))
  expected = match poster.view.point_at(spot) {
    some(point) => if point.x * point.y * point.z > 0.0 { paint.gold } else { paint.blue }
    none => green
  }

  expect poster.sample(spot) == :painted(expected)
}

test "a globe's border color isn't shaded, around it or over the limit" (limit: SmallLimit) {
  // Black can't be shaded, so any other green than the border's would be a shaded border.
  black = shards.parse("black: 1,0,0 0,1,0 0,0,1")
  globe = checkerboard(Corners { p: 5, q: 3, r: 2 }, 20, 16, limit)
  picture = Poster { ..globe, pattern: :glass(black) }.picture()
  expect picture.pixels[0] == green
  expect picture.pixels.all(color => color == green or color == colors.rgb(0, 0, 0))
}

test "the sharpest corner looks like any other very sharp one" {
  sharpest = checkerboard(Corners { p: 3, q: 2, r: Int.max_value() }, 40, 40).picture()
  expect sharpest == checkerboard(Corners { p: 3, q: 2, r: 1_000_000 }, 40, 40).picture()
  expect sharpest.over_limit == 0 and sharpest.pixels.has(paint.blue)
}

test "triangles too thin to reach are counted, and not drawn wrongly" {
  huge = Int.max_value()
  (p, q, r) = each((huge, 2, 2), (2, huge, 2), (2, 2, huge), (huge, huge, huge))
  picture = checkerboard(Corners { p, q, r }, 4, 4).picture()
  expect picture == Picture { pixels: List.filled(16, green), over_limit: 12 }
}

test "a globe's slivers alternate all the way around a corner Q of a million" {
  poster = checkerboard(Corners { p: 2, q: 1_000_000, r: 2 }, 20, 20, limit: 1_000_001)
  for column in 1..20 {
    spot = vec2(F64(column), 10.0)
    point = poster.view.point_at(spot) else panic("outside the globe")
    sliver = (point.y.atan2(point.z) * 1e6 / pi).floor().to_int() else panic("not a number")
    needed = sliver.abs() + if point.x < 0.0 { 1 } else { 0 }
    expect poster.sample(spot) == :painted([paint.gold, paint.blue][needed % 2])
  }
}

test "lines and the spotlight leave the border's pixels and the count alone" (limit: SmallLimit) {
  corners = Corners { p: each(5, 6, 7), q: 3, r: 2 }
  plain = Poster { ..checkerboard(corners, 20, 16, limit), pattern: :glass([]) }
  lines = Lines { color: paint.blue, reach: triangle.share_of_inradius(corners, 0.5) }
  (before, after) = (plain.picture(), Poster { ..plain, lines, spotlight: true }.picture())
  expect after.over_limit == before.over_limit
  expect after.pixels.map(color => color == green) == before.pixels.map(color => color == green)
}

test "the wedges around a sharp corner Q are counted from the first triangle, at the most zoom" {
  (p, q, r) = each((50, 50, 50), (100, 100, 100), (3, 1000, 2), (2, 1000, 2))
  corners = Corners { p, q, r }
  plain = checkerboard(corners, 200, 200)
  view = View { ..plain.view, center: triangle.vertices(corners)[1], zoom: 1000.0 }
  for wedge in -q..q {
    // P is to the left, so the first triangle is the wedge just above that line.
    angle = pi - (F64(wedge) + 0.5) * pi / F64(q)
    spot = vec2(100.0 + 50.0 * angle.cos(), 100.0 - 50.0 * angle.sin())
    point = view.point_at(spot) else panic("outside the circle")
    expect plain.mirrors.fold(point, 1000)?.reflections == wedge.abs()
  }
}
