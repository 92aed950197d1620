// The colored polygons inside the triangle, and the text that describes them.
//
// Each line of that text is a shard, as in `crimson: 1,0,0 1,1,0 1,1,1`. Its vertices are trilinear
// coordinates, so the same shards fit any triangle.
import colors { Color }
import ./paint { Paint }
import ./places { Place }
import ./trilinear { Trilinear }

pub type Shard { color: Paint, outline: List<Place> } where outline.size >= 3

pub table Problem | message: Str {
  no_colon        | "expected a color, a colon and some points, as in red: 1,0,0 1,1,0 1,1,1"
  unknown_color   | "the color has to be one of CSS's, such as crimson or #dc143c"
  transparent     | "the color can't be transparent"
  bad_point       | "a point is three numbers with commas and no spaces between, such as 2,1,0.5"
  outside         | "a point's numbers can't be negative, or all 0"
  too_few_points  | "a shard needs at least three points"
}

pub data BadLine { number: Int, problem: Problem }

pub fn parse_point(word: Str) -> Trilinear {
  [some(p), some(q), some(r)] =
    word.split(',').map(part => part.to_float()) else fail Problem.bad_point
  if min(p, min(q, r)) < 0.0 or p + q + r == 0.0 { fail Problem.outside }
  Trilinear { p, q, r }
}

fn parse_shard(line: Str) -> Shard {
  (name, some(points)) = line.cut(':') else fail Problem.no_colon
  named = colors.parse(name.trim()) else fail Problem.unknown_color
  color = Paint.of(named) else fail Problem.transparent
  outline = points.words().list().map(word => Place(parse_point(word)))
  if outline.size < 3 { fail Problem.too_few_points }
  Shard { color, outline }
}

// Skips blank lines, and comments from `//` to the end of a line, which is an LF, a CRLF or a CR.
pub fn parse(text: Str) -> List<Shard> {
  with_lf = text.replace("\r\n", "\n").replace("\r", "\n")
  var shards = List<Shard>()
  for index, line in with_lf.trim_prefix("\u{feff}").lines() {
    (content, _) = line.cut_text("//")
    if content.is_blank() { continue }
    shard = parse_shard(content) catch problem { fail BadLine { number: index + 1, problem } }
    shards.push(shard)
  }

  shards
}

const jewels_file: [u8] = embed "../shards/jewels.txt"

// The shards for someone who hasn't given any.
pub fn built_in() -> List<Shard> {
  parse(jewels_file.utf8_lossy()) catch bad { panic("line {bad.number} of jewels.txt is wrong") }
}

// A point is inside if a ray from it crosses the outline an odd number of times. On the flat
// triangle of places.stet, that ray is level and goes to the right, toward side QR.
fn Shard.covers(self, place: Place) -> Bool {
  var is_inside = false, from = @outline.size - 1, was_below = place.is_below(@outline[from])
  for to, vertex in @outline {
    // An edge passes the ray's level only if the point is below just one of its ends.
    is_below = place.is_below(vertex)
    if is_below != was_below {
      // The ray meets an edge that's to the point's right. Looking along that edge, the point is
      // then on the left if the edge rises, and on the right if it falls.
      edge_rises = is_below
      if place.is_left_of(@outline[from], vertex) == edge_rises { is_inside = not is_inside }
    }

    from = to
    was_below = is_below
  }

  is_inside
}

// The color at a point of the triangle. Later shards lie on top of earlier ones.
pub fn color_at(shards: [Shard], point: Trilinear) -> Color {
  place = Place(point)
  shards.last_where(shard => shard.covers(place))?.color else paint.ivory
}
