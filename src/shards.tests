type Weight = Int where 0 <= it <= 9
type Point { p: Weight, q: Weight, r: Weight } where p + q + r > 0

const red = colors.rgb(255, 0, 0)
const lime = colors.rgb(0, 255, 0)

fn seen(text: Str, p: F64, q: F64, r: F64) -> Color { color_at(parse(text), Trilinear { p, q, r }) }

fn Point.text(self) -> Text { "{@p},{@q},{@r}" }
fn Point.plus(self, other: Point) -> Text { "{@p + other.p},{@q + other.q},{@r + other.r}" }

// Positive if the three points turn the same way as the corners P, Q and R.
fn turn(a: Point, b: Point, c: Point) -> Int {
  a.p * (b.q * c.r - b.r * c.q) - a.q * (b.p * c.r - b.r * c.p) + a.r * (b.p * c.q - b.q * c.p)
}

fn red_shard(a: Point, b: Point, c: Point) -> List<Shard> {
  parse("red: {a.text()} {b.text()} {c.text()}")
}

// The color that a sample should have with that shard, given the turn from each edge to the sample.
// It's covered if they all go the same way. In line with an edge either color would do, so that's
// none.
fn expected_color(a: Point, b: Point, c: Point, turn_from: fn(Point, Point) -> Int) -> Color? {
  turns = [turn_from(a, b), turn_from(b, c), turn_from(c, a)]
  if turns.has(0) { return none }
  if turns.all(t => t > 0) or turns.all(t => t < 0) { red } else { paint.ivory }
}

test "a three-sided shard covers what whole-number geometry says it does" (
  a: Point,
  b: Point,
  c: Point,
) {
  shards = red_shard(a, b, c)
  for p in 1..7 {
    for q in 1..7 {
      point = Point { p, q, r: 3 }
      expected = expected_color(a, b, c, (from, to) => turn(from, to, point)) else continue
      expect color_at(shards, Trilinear { p: F64(p), q: F64(q), r: 3.0 }) == expected
    }
  }
}

const corners = [Point { p: 1, q: 0, r: 0 }, Point { p: 0, q: 1, r: 0 }, Point { p: 0, q: 0, r: 1 }]

// Each sample is `base` times a huge number, plus a little. So it's on the same side of an edge as
// `base` is, or if that's in line with the edge, as the little is.
test "it does so a hair's breadth from any edge or corner" (a: Point, b: Point, c: Point) {
  shards = red_shard(a, b, c)
  for base in [a, b, c, corners[0], corners[1], corners[2], Point { p: 1, q: 1, r: 1 }] {
    huge = F64(1).ldexp(if corners.has(base) { 300 } else { 49 })
    for n in 0..27 {
      little = Point { p: 1 + n % 3, q: 1 + n / 3 % 3, r: 1 + n / 9 }
      expected = expected_color(a, b, c, (from, to) => {
        10_000 * turn(from, to, base) + turn(from, to, little)
      }) else continue

      (p, q, r) = (huge * F64(base.p), huge * F64(base.q), huge * F64(base.r))
      point = Trilinear { p: p + F64(little.p), q: q + F64(little.q), r: r + F64(little.r) }
      expect color_at(shards, point) == expected
    }
  }
}

// Folding can give any of these, since rounding may cancel a distance or overflow it.
const distances = [0.0, -0.0, 5e-324, 1e-200, 1e-17, 0.1, 1.0, 2.0, 3.0, 1e300, F64.infinity()]

test "shards that cover the triangle hide what's under them, at every point of it" (
  hub: Point,
  is_reversed: [Bool; 3],
) {
  var mosaic = "", outline = "red:"
  for i, corner in corners {
    // Each piece has vertices partway along two of its edges, where its neighbor has none.
    next = corners[(i + 1) % 3]
    on_side = corner.plus(Point { p: 2 * next.p, q: 2 * next.q, r: 2 * next.r })
    var piece = [corner.text(), on_side, next.text(), next.plus(hub), hub.text()]
    if is_reversed[i] { piece.reverse() }
    mosaic.add("red: {piece.join(" ")}\n")
    outline.add(" {corner.text()} {on_side}")
  }

  for cover in ["red: 1,0,0 0,1,0 0,0,1", "red: 0,0,1 0,1,0 1,0,0", outline[..], mosaic[..]] {
    shards = parse(mosaic.replace("red", "lime") + cover)
    for p in distances {
      for q in distances {
        expect distances.all(r => color_at(shards, Trilinear { p, q, r }) == red)
      }
    }
  }
}

test "a shard can have a notch" {
  arrowhead = "red: 1,0,0 0,1,0 1,1,1 0,0,1"
  expect seen(arrowhead, 3.0, 1.0, 1.0) == red
  expect seen(arrowhead, 2.0, 5.0, 1.0) == red
  expect seen(arrowhead, 1.0, 3.0, 3.0) == paint.ivory
}

test "what an outline encloses twice is bare" {
  star = "red: 8,1,1 1,4,2 4,1,4 4,4,1 1,2,4"
  expect seen(star, 4.0, 1.0, 1.0) == red
  expect seen(star, 5.0, 4.0, 4.0) == paint.ivory
}

test "every built-in shard can be seen, and they leave nothing bare" {
  jewels = built_in()
  var visible = Set<u32>()
  for p in 1..30 {
    for q in 1..30 - p {
      visible.add(color_at(jewels, Trilinear { p: F64(p), q: F64(q), r: F64(30 - p - q) }).rgba)
    }
  }

  expect visible.size == jewels.size and visible == Set.of(jewels.map(shard => shard.color.rgba))
}

test "later shards lie on top" {
  text = "red: 1,0,0 0,1,0 0,0,1\nlime: 1,0,0 1,1,0 1,0,1"
  expect seen(text, 5.0, 1.0, 1.0) == lime
  expect seen(text, 1.0, 1.0, 1.0) == red
}

test "only the ratios of a point's numbers matter" {
  expect seen("red: 1e308,1e308,0 0,1e-320,1e-320 0.5,0,0.5", 1.0, 1.0, 1.0) == red
}

test "reads comments, blank lines, a Windows file and any CSS color" {
  text = "\u{feff}// Mine\r\n\r\n  rgb(0 255 0) :\t1,0,0  0,1,0 0,0,1 // all of it\r\n"
  expect seen(text, 1.0, 2.0, 3.0) == lime
  expect seen("", 1.0, 2.0, 3.0) == paint.ivory
}

table Line        | text: Str {
  empty           | ""
  comment         | "// red: 1,0,0 0,1,0 0,0,1"
  shard           | "red: 1,0,0 0,1,0 0,0,1"
  commented_shard | "lime: 1,0,0 1,1,0 0,0,1 // half"
  wrong           | "blue: 1,0,0 0,1,0"
}

table LineEnd | text: Str {
  lf          | "\n"
  crlf        | "\r\n"
  cr          | "\r"
}

test "each line counts once, however the lines end" (lines: List<(Line, LineEnd)>, last: Line) {
  var text = "", written = List<Line>()
  for (line, end) in lines {
    if text.ends_with("\r") and line == :empty and end == :lf { continue }  // That makes a CRLF.
    text.add(line.text + end.text)
    written.push(line)
  }

  text.add(last.text)
  written.push(last)
  if written.find(:wrong) is some(index) {
    expect parse(text) fails BadLine { number, problem: :too_few_points } and number == index + 1
  } else {
    expect parse(text) == written.flat_map(line => parse(line.text))
  }
}

test "says which line is wrong, and why" {
  (line, problem) = each(
    ("red 1,0,0 0,1,0 0,0,1", Problem.no_colon),
    ("reddish: 1,0,0 0,1,0 0,0,1", Problem.unknown_color),
    ("#f008: 1,0,0 0,1,0 0,0,1", Problem.transparent),
    ("red: 1,0 0,1,0 0,0,1", Problem.bad_point),
    ("red: 1,0,0,0 0,1,0 0,0,1", Problem.bad_point),
    ("red: nan,0,0 0,1,0 0,0,1", Problem.bad_point),
    ("red: 1e999,0,0 0,1,0 0,0,1", Problem.bad_point),
    ("red: -1,2,0 0,1,0 0,0,1", Problem.outside),
    ("red: 2,-1,0 0,1,0 0,0,1", Problem.outside),
    ("red: 1,0,0 0,1,0 0,2,-1", Problem.outside),
    ("red: 0,0,0 0,1,0 0,0,1", Problem.outside),
    ("red: 1,0,0 0,1,0", Problem.too_few_points),
  )
  expect parse("// First\n\n{line}") fails BadLine { number: 3, problem: found }
    and found == problem
}
