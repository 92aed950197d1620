// The colored polygons inside the triangle, and the text that describes them.
//
// Each line of that text is a shard, as in `crimson: 1,0,0 1,1,0 1,1,1`. Its vertices are trilinear
// coordinates, so the same shards fit any triangle.
import colors { Color }
import vectors { Vec2, vec2 }
import ./mirrors { Trilinear }
import ./paint { Paint }

pub type Shard { color: Paint, outline: List<Vec2<F64>> } where outline.size >= 3

pub table Problem | message: Str {
  no_colon        | "expected a color, a colon and some points, as in red: 1,0,0 1,1,0 1,1,1"
  unknown_color   | "the color has to be one of CSS's, such as crimson or #dc143c"
  transparent     | "the color can't be transparent"
  bad_point       | "a point is three numbers with commas and no spaces between, such as 2,1,0.5"
  outside         | "a point's numbers can't be negative, or all 0"
  too_few_points  | "a shard needs at least three points"
}

pub data BadLine { number: Int, problem: Problem }

// Maps the triangle onto a flat one, in a way that keeps straight lines straight in all three
// spaces. Dividing by the largest coordinate first keeps the sum from overflowing.
fn flatten(point: Trilinear) -> Vec2<F64> {
  largest = max(point.p, max(point.q, point.r))
  (p, q, r) = (point.p / largest, point.q / largest, point.r / largest)
  vec2(q / (p + q + r), r / (p + q + r))
}

pub fn parse_point(word: Str) -> Trilinear {
  [some(p), some(q), some(r)] =
    word.split(',').map(part => part.to_float()) else fail Problem.bad_point
  if min(p, min(q, r)) < 0.0 or p + q + r == 0.0 { fail Problem.outside }
  Trilinear { p, q, r }
}

fn parse_shard(line: Str) -> Shard {
  (name, some(points)) = line.cut(':') else fail Problem.no_colon
  named = colors.parse(name.trim()) else fail Problem.unknown_color
  color = Paint.of(named) else fail Problem.transparent
  outline = points.words().list().map(word => flatten(parse_point(word)))
  if outline.size < 3 { fail Problem.too_few_points }
  Shard { color, outline }
}

// Skips blank lines, and comments from `//` to the end of a line, which is an LF, a CRLF or a CR.
pub fn parse(text: Str) -> List<Shard> {
  with_lf = text.replace("\r\n", "\n").replace("\r", "\n")
  var shards = List<Shard>()
  for index, line in with_lf.trim_prefix("\u{feff}").lines() {
    (content, _) = line.cut_text("//")
    if content.is_blank() { continue }
    shard = parse_shard(content) catch problem { fail BadLine { number: index + 1, problem } }
    shards.push(shard)
  }

  shards
}

const jewels_file: [u8] = embed "../shards/jewels.txt"

// The shards for someone who hasn't given any.
pub fn built_in() -> List<Shard> {
  parse(jewels_file.utf8_lossy()) catch bad { panic("line {bad.number} of jewels.txt is wrong") }
}

// A point is inside if a ray from it crosses the outline an odd number of times.
fn Shard.covers(self, point: Vec2<F64>) -> Bool {
  var is_inside = false, from = @outline[@outline.size - 1]
  for to in @outline {
    if (from.y > point.y) != (to.y > point.y) {
      is_point_left = (to - from).cross(point - from) > 0.0
      if is_point_left == (to.y > from.y) { is_inside = not is_inside }
    }

    from = to
  }

  is_inside
}

// The color at a point of the triangle. Later shards lie on top of earlier ones.
pub fn color_at(shards: [Shard], point: Trilinear) -> Color {
  flat = flatten(point)
  shards.last_where(shard => shard.covers(flat))?.color else paint.ivory
}
