// These tests run the real main on a simulated machine.
import codec
import colors
import vectors { vec3 }
import server/scenarios { CommandResult, read_file, read_file_bytes, run_command }
import /test/plain_poster { Request }
import /test/tiling { Tiling }

type SmallSide = Int where 1 <= it <= 24
type SmallSmooth = Int where 1 <= it <= 8
pub type SmallLimit = Int where 0 <= it <= 60
type Percent = Int where 1 <= it <= 99
pub type Degrees = Int where -720 <= it <= 720
type Weight = Int where 0 <= it <= 9
pub data Point { p: Weight, q: Weight, r: Weight } where p + q + r > 0
type Filling = checkerboard | built_in | from_file

pub const whole_triangle = "#414243: 1,0,0 0,1,0 0,0,1\n"

// No two corners are alike, the shards overlap, and some of the triangle is bare. The last is a
// five-pointed star, which encloses its middle twice.
const lopsided = """
  crimson: 1,0,0 1,1,0 3,0,1
  steelblue: 0,1,0 1,2,0 1,1,1 0,1,2
  seagreen: 8,1,1 1,4,2 4,1,4 4,4,1 1,2,4
  """

// Runs the scene on a machine whose only file is s.txt, which holds `shards_text`.
pub fn with_tool(shards_text: Str = whole_triangle, scene: fn()) {
  scenarios.run(main, autostart: false, files: [("s.txt", shards_text)], scene)
}

pub fn failure(exit_code: Int, message: Str) -> CommandResult {
  CommandResult { exit_code, stderr: "kaleidoscope: {message}\n" }
}

pub fn refusal(message: Str) -> CommandResult { failure(2, "{message} (see --help)") }

// The command ends in this way whether it would print or save, and changes no file.
pub fn expect_fails(arguments: Str, expected: CommandResult, shards_text: Str = whole_triangle) {
  with_tool(shards_text, () => {
    expect run_command(arguments) == expected
    expect run_command("{arguments} -o a") == expected
    expect read_file("a") is none and read_file("s.txt") == shards_text
  })
}

// The command line is refused with this message.
pub fn expect_refuses(arguments: Str, message: Str) { expect_fails(arguments, refusal(message)) }

fn has_count(ran: CommandResult, over_limit: Int) -> Bool {
  ran.stderr.contains("\n{over_limit.with_noun("pixel", "pixels")} exceeded")
}

// The command saves the poster that the model draws, and reports the model's count.
pub fn expect_draws(arguments: Str, request: Request, shards_text: Str = whole_triangle) {
  expected = request.draw()
  with_tool(shards_text, () => {
    ran = run_command("{arguments} -o a")
    expect ran.exit_code == 0 and read_file_bytes("a") == expected.file
    expect has_count(ran, expected.over_limit)
  })
}

// The file of a small picture, which is written with a line for each row and a word for each pixel.
// That word is its color in hex, such as `0a327d`, or for a gray just one byte of it, such as `2e`.
pub fn ppm_of(picture: Str) -> Text {
  rows = picture.lines().map(row => row.words().list())
  var file = "P6\n{rows[0].size} {rows.size}\n255\n".into_bytes()
  for row in rows {
    for word in row {
      hex = word.repeat(if word.size == 2 { 3 } else { 1 })
      file.extend(codec.from_hex(hex) else panic("not hex"))
    }
  }

  file.into_text() else panic("a command's output is compared as text, so keep bytes under 80")
}

// A small picture that's all one color.
pub fn filled(color: Str, width: Int, height: Int) -> Text {
  List.filled(height, "{color} ".repeat(width)).join("\n")
}

// The command prints this small picture, and reports this count.
pub fn expect_prints(
  arguments: Str,
  picture: Str,
  over_limit: Int = 0,
  shards_text: Str = whole_triangle,
) {
  with_tool(shards_text, () => {
    ran = run_command(arguments)
    expect ran.exit_code == 0 and ran.stdout == ppm_of(picture)
    expect has_count(ran, over_limit)
  })
}

test "draws the model's poster, byte for byte, whatever the options" (
  width: SmallSide,
  height: SmallSide,
  smooth: SmallSmooth,
  limit: SmallLimit,
  filling: Filling,
) with scenarios {
  (p, q, r) = each((5, 3, 2), (2, 3, 4), (6, 3, 2), (4, 2, 4), (7, 3, 2), (3, 40, 5))
  (option, pieces): (Str, List<plain_poster.Shard>?) = match filling {
    :checkerboard => ("--checkerboard", none)
    :built_in => ("", plain_poster.jewels())
    :from_file => ("--shards s.txt", plain_poster.read_shards(lopsided))
  }

  sizes = "--width {width} --height {height} --smooth {smooth} --limit {limit}"
  border = colors.rgb(200, 50, 150)
  request = Request {
    tiling: Tiling(p, q, r),
    shards: pieces,
    width,
    height,
    smooth,
    limit,
    border,
  }

  expect_draws("{p} {q} {r} {sizes} --border '#c83296' {option}", request, shards_text: lopsided)
}

test "draws the model's poster by default, in each space and each order of the corners"
    with scenarios {
  corners = [2, 3, each(5, 6, 7)]
  (first, step) = (each(0..3), each(1, 2))
  (p, q, r) = (corners[first], corners[(first + step) % 3], corners[(first + 2 * step) % 3])
  expect_draws("{p} {q} {r} --width 30", Request {
    tiling: Tiling(p, q, r),
    shards: plain_poster.jewels(),
    width: 30,
    height: 30,
  })
}

test "draws the model's lines, over shards or a checkerboard" (
  percent: Percent?,
  is_checkerboard: Bool,
  limit: SmallLimit,
) with scenarios {
  (p, q, r) = each((2, 2, 2), (2, 3, 4), (6, 3, 2), (7, 3, 2), (30, 40, 5))
  width_option = if percent is some(n) { "--mirror-width {F64(n) / 100.0}" } else { "" }
  filling = if is_checkerboard { "--checkerboard" } else { "" }
  expect_draws(
    "{p} {q} {r} --width 20 --limit {limit} --mirrors lime {width_option} {filling}",
    Request {
      tiling: Tiling(p, q, r),
      shards: if is_checkerboard { none } else { plain_poster.jewels() },
      width: 20,
      height: 20,
      limit,
      mirrors: colors.rgb(0, 255, 0),
      mirror_width: F64(percent else 6) / 100.0,
    },
  )
}

test "draws the model's spotlight, on the lines too" (limit: SmallLimit) with scenarios {
  (p, q, r) = each((2, 3, 4), (6, 3, 2), (5, 4, 3))
  expect_draws("{p} {q} {r} --width 20 --limit {limit} --mirrors lime --spotlight", Request {
    tiling: Tiling(p, q, r),
    shards: plain_poster.jewels(),
    width: 20,
    height: 20,
    limit,
    mirrors: colors.rgb(0, 255, 0),
    spotlight: true,
  })
}

test "draws the model's poster turned and zoomed" (degrees: Degrees) with scenarios {
  (p, zoom) = (each(5, 6, 7), each(0.01, 0.7, 2.5, 1000.0))
  expect_draws("{p} 3 2 --width 16 --height 12 --turn {degrees} --zoom {zoom}", Request {
    tiling: Tiling(p, 3, 2),
    shards: plain_poster.jewels(),
    width: 16,
    height: 12,
    turn: F64(degrees),
    zoom,
  })
}

test "draws the model's poster around any center, with every other option" (
  center: Point,
  degrees: Degrees,
  limit: SmallLimit,
) with scenarios {
  (p, q, r) = each((2, 2, 2), (2, 3, 5), (3, 6, 2), (7, 3, 2), (30, 40, 5))
  view = "--center {center.p},{center.q},{center.r} --turn {degrees} --zoom 1.25"
  expect_draws(
    "{p} {q} {r} --width 16 --height 12 --limit {limit} --mirrors lime --spotlight {view}",
    Request {
      tiling: Tiling(p, q, r),
      shards: plain_poster.jewels(),
      width: 16,
      height: 12,
      limit,
      mirrors: colors.rgb(0, 255, 0),
      spotlight: true,
      center: vec3(F64(center.p), F64(center.q), F64(center.r)),
      turn: F64(degrees),
      zoom: 1.25,
    },
  )
}

test "draws the model's fitted view, around 1,1,1 or another center" (center: Point?)
    with scenarios {
  (p, q, r) = each((2, 2, 9), (2, 3, 5), (3, 6, 2), (7, 3, 2), (3, 2, 7), (30, 40, 5))
  option = if center is some(point) { "--center {point.p},{point.q},{point.r}" } else { "" }
  request = Request {
    tiling: Tiling(p, q, r),
    shards: plain_poster.jewels(),
    width: 12,
    height: 16,
    center: center.map(point => vec3(F64(point.p), F64(point.q), F64(point.r))),
  }

  expect_draws("{p} {q} {r} --width 12 --height 16 --zoom fit {option}", request.fitted())
}

test "only the ratios of the center's numbers matter" with scenarios {
  (p, center) = (each(5, 6, 7), each("1e308,1e308,0", "1e-320,1e-320,0", "0.5,0.5,-0"))
  expect_draws("{p} 3 2 --width 12 --center {center}", Request {
    tiling: Tiling(p, 3, 2),
    shards: plain_poster.jewels(),
    width: 12,
    height: 12,
    center: vec3(1.0, 1.0, 0.0),
  })
}

test "any finite turn is as good as what's left after its whole turns" with scenarios {
  (degrees, turn) = each(("1e22", 280.0), ("-1e22", 80.0), ("1.7976931348623157e308", 128.0))
  expect_draws("7 3 2 --width 16 --turn {degrees}", Request {
    tiling: Tiling(7, 3, 2),
    shards: plain_poster.jewels(),
    width: 16,
    height: 16,
    turn,
  })
}

test "triangles too fine for the arithmetic are drawn in any view, and not refused" with scenarios {
  huge = Int.max_value()
  corners = each("{huge} {huge} {huge}", "{huge} 3 2", "2 {huge} 2")
  view = "--center {each("0,1,0", "1,1,1")} --zoom {each("fit", "1000")}"
  with_tool(() => {
    expect run_command("{corners} --width 3 --mirrors red --spotlight {view} -o a").exit_code == 0
    expect read_file_bytes("a")?.size == ppm_of(filled("00", 3, 3)).size
  })
}

// The owner's own examples are all in grays.
const two_grays = "#7a7a7a: 1,0,0 0,1,0 0,0,1\n#6f6f6f: 1,0,0 1,1,0 1,1,1 1,0,1\n"
const in_grays = "--shards s.txt --smooth 1 --border '#2e2e2e'"

test "wide lines on a flat field" with scenarios {
  picture = """
    4d 4d 6f 7a 7a 4d 4d 4d 7a 7a 6f 4d 4d
    4d 6f 4d 7a 4d 7a 4d 7a 4d 7a 4d 6f 4d
    4d 7a 7a 4d 7a 6f 4d 6f 7a 4d 7a 7a 4d
    4d 7a 4d 7a 4d 6f 4d 6f 4d 7a 4d 7a 4d
    4d 4d 7a 6f 6f 4d 4d 4d 6f 6f 7a 4d 4d
    4d 4d 4d 4d 4d 4d 4d 4d 4d 4d 4d 4d 4d
    4d 4d 7a 6f 6f 4d 4d 4d 6f 6f 7a 4d 4d
    4d 7a 4d 7a 4d 6f 4d 6f 4d 7a 4d 7a 4d
    4d 7a 7a 4d 7a 6f 4d 6f 7a 4d 7a 7a 4d
    4d 6f 4d 7a 4d 7a 4d 7a 4d 7a 4d 6f 4d
    4d 4d 6f 7a 7a 4d 4d 4d 7a 7a 6f 4d 4d
    """
  lines = "--mirrors '#4d4d4d' --mirror-width 0.3"
  expect_prints(
    "4 4 2 --width 13 --height 11 {lines} --zoom 4 {in_grays}",
    picture,
    shards_text: two_grays,
  )
}

test "the view for writing shards" with scenarios {
  picture = """
    3e 3e 25 25 25 3e 3e 3e 3e 3e 38 38 38 38 38 38 25 38
    3e 3e 3e 3e 3e 3e 3e 3e 3e 3e 38 38 38 38 25 25 38 38
    3e 3e 38 38 3e 38 3e 3e 3e 3e 38 38 38 38 25 38 38 38
    3e 38 38 38 38 38 38 3e 3e 3e 3e 38 38 38 38 38 38 38
    38 38 38 38 38 25 38 38 3e 7a 3e 38 38 38 38 38 38 38
    38 38 38 38 38 38 38 6f 7a 7a 3e 3e 25 38 38 38 38 3e
    38 38 38 25 38 6f 6f 6f 6f 7a 7a 3e 3e 3e 3e 3e 3e 25
    38 38 38 25 38 38 38 38 38 3e 3e 3e 25 25 25 3e 3e 3e
    38 38 38 38 38 38 38 38 38 3e 3e 3e 3e 3e 3e 3e 3e 3e
    38 25 38 38 38 38 38 38 3e 3e 3e 3e 3e 38 38 38 38 3e
    38 38 25 38 38 38 38 38 3e 25 3e 38 38 38 38 38 25 38
    3e 38 38 38 38 38 25 3e 3e 3e 3e 38 38 25 38 38 38 38
    """
  lesson = "--mirrors '#4d4d4d' --spotlight --zoom fit"
  expect_prints("7 3 2 --width 18 --height 12 {lesson} {in_grays}", picture, shards_text: two_grays)
}

test "a disk around Q, turned clockwise, up to a limit" with scenarios {
  picture = """
    2e 2e 2e 2e 2e 2e 2e 2e 2e 2e 2e 2e 2e 2e
    2e 2e 2e 2e 25 25 2e 2e 2e 2e 2e 2e 2e 2e
    2e 2e 2e 3e 3e 3e 3e 3e 38 2e 2e 2e 2e 2e
    2e 2e 3e 38 3e 3e 25 25 25 25 2e 2e 2e 2e
    2e 2e 2e 25 4d 7a 25 38 25 25 3e 2e 2e 2e
    2e 2e 38 25 4d 7a 4d 3e 3e 3e 3e 2e 2e 2e
    2e 2e 3e 25 38 3e 4d 25 25 25 25 2e 2e 2e
    2e 2e 3e 25 25 25 25 2e 3e 38 2e 2e 2e 2e
    2e 2e 2e 3e 3e 3e 3e 2e 2e 2e 25 2e 2e 2e
    2e 2e 2e 3e 25 25 38 25 2e 2e 2e 2e 2e 2e
    2e 2e 2e 2e 25 25 2e 25 2e 2e 2e 2e 2e 2e
    2e 2e 2e 2e 2e 2e 2e 2e 2e 2e 2e 2e 2e 2e
    2e 2e 2e 2e 2e 2e 2e 2e 2e 2e 2e 2e 2e 2e
    2e 2e 2e 2e 2e 2e 2e 2e 2e 2e 2e 2e 2e 2e
    """
  lines = "--mirrors '#4d4d4d' --mirror-width 0.2"
  view = "--center 0,1,0 --turn -30"
  expect_prints(
    "5 4 3 --width 14 --height 14 --limit 3 {lines} --spotlight {view} {in_grays}",
    picture,
    over_limit: 86,
    shards_text: two_grays,
  )
}

test "a centered and turned globe, with its shading" with scenarios {
  picture = """
    2e 2e 2e 2f 32 2f 14 2e 2e 2e
    2e 2e 22 23 3b 20 31 16 2e 2e
    2e 21 24 38 3d 21 33 18 11 2e
    27 22 37 37 3b 21 32 2b 12 17
    1a 32 22 3a 46 42 2f 17 20 0d
    29 32 35 42 67 60 26 24 0f 0d
    20 18 2f 2f 39 4d 21 1c 1b 1b
    2e 22 15 23 21 2c 10 0e 1b 2e
    2e 2e 0f 1b 1a 0e 0d 17 2e 2e
    2e 2e 2e 1b 1b 0d 1b 2e 2e 2e
    """
  lines = "--mirrors '#4d4d4d' --mirror-width 0.25"
  view = "--center 1,2,1 --turn 90"
  expect_prints(
    "4 3 2 --width 10 --height 10 {lines} --spotlight {view} {in_grays}",
    picture,
    shards_text: two_grays,
  )
}

test "50 50 50 around its incenter, cut off at the edges" with scenarios {
  picture = """
    2e 2e 2e 38 3e 3e 3e 3e 3e 3e 3e 3e 3e 2e 2e 2e
    2e 2e 3e 3e 3e 3e 3e 3e 3e 3e 7a 3e 3e 3e 2e 2e
    2e 2e 3e 3e 3e 3e 3e 3e 3e 7a 3e 3e 3e 38 2e 2e
    2e 3e 38 38 38 38 3e 3e 7a 7a 3e 3e 3e 3e 3e 2e
    2e 38 38 38 38 38 38 7a 7a 7a 3e 3e 3e 38 38 2e
    2e 38 38 38 38 6f 6f 6f 7a 7a 3e 3e 38 38 38 2e
    2e 38 38 38 6f 6f 6f 6f 7a 7a 3e 3e 38 38 38 2e
    2e 38 38 38 38 38 38 7a 7a 7a 3e 3e 3e 38 3e 2e
    2e 3e 38 38 38 38 38 3e 7a 7a 3e 3e 3e 3e 3e 2e
    2e 2e 3e 3e 3e 3e 3e 3e 3e 3e 7a 3e 3e 38 2e 2e
    2e 2e 3e 3e 3e 3e 3e 3e 3e 3e 3e 3e 3e 38 2e 2e
    2e 2e 2e 3e 3e 3e 3e 3e 3e 3e 3e 3e 3e 2e 2e 2e
    """
  view = "--center 1,1,1 --zoom 1.25"
  expect_prints(
    "50 50 50 --width 16 --height 12 --spotlight {view} {in_grays}",
    picture,
    shards_text: two_grays,
  )
}

test "a flat field, fitted around R" with scenarios {
  picture = """
    38 38 38 3e 3e 3e 3e 38 38 38 38 38 38 38
    38 38 38 38 3e 3e 38 38 38 38 38 38 38 38
    38 38 3e 3e 3e 3e 38 38 38 38 38 38 38 38
    3e 3e 3e 3e 3e 3e 3e 38 38 38 38 38 38 38
    3e 3e 3e 3e 3e 3e 3e 3e 38 38 38 38 38 38
    3e 3e 3e 3e 3e 3e 3e 3e 3e 38 38 38 3e 3e
    3e 3e 38 38 38 3e 3e 7a 3e 3e 3e 3e 3e 3e
    38 38 38 38 38 38 7a 7a 7a 3e 3e 3e 3e 3e
    38 38 38 38 38 6f 6f 7a 7a 3e 3e 3e 3e 3e
    38 38 38 38 6f 6f 38 38 3e 3e 3e 3e 38 38
    38 38 38 38 38 38 38 38 3e 3e 38 38 38 38
    38 38 38 38 38 38 38 3e 3e 3e 3e 38 38 38
    """
  view = "--center 0,0,1 --zoom fit --turn 20"
  expect_prints(
    "6 3 2 --width 14 --height 12 --spotlight {view} {in_grays}",
    picture,
    shards_text: two_grays,
  )
}
