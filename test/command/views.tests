// Posters that are centered, turned and zoomed.
import colors
import vectors { vec3 }
import server/scenarios { read_file_bytes, run_command }
import /src/main {
  Degrees, Point, SmallLimit, expect_draws, expect_prints, filled, ppm_of, with_tool,
}
import /test/plain_poster { Request }
import /test/tiling { Tiling }

test "draws the model's poster turned and zoomed" (degrees: Degrees) with scenarios {
  (p, zoom) = (each(5, 6, 7), each(0.01, 0.7, 2.5, 1000.0))
  expect_draws("{p} 3 2 --width 16 --height 12 --turn {degrees} --zoom {zoom}", Request {
    tiling: Tiling(p, 3, 2),
    shards: plain_poster.jewels(),
    width: 16,
    height: 12,
    turn: F64(degrees),
    zoom,
  })
}

test "any finite turn is as good as what's left after its whole turns" with scenarios {
  (degrees, turn) = each(("1e22", 280.0), ("-1e22", 80.0), ("1.7976931348623157e308", 128.0))
  expect_draws("7 3 2 --width 16 --turn {degrees}", Request {
    tiling: Tiling(7, 3, 2),
    shards: plain_poster.jewels(),
    width: 16,
    height: 16,
    turn,
  })
}

test "draws the model's poster around any center, with every other option" (
  center: Point,
  degrees: Degrees,
  limit: SmallLimit,
) with scenarios {
  (p, q, r) = each((2, 2, 2), (2, 3, 5), (3, 6, 2), (7, 3, 2), (30, 40, 5))
  view = "--center {center.p},{center.q},{center.r} --turn {degrees} --zoom 1.25"
  expect_draws(
    "{p} {q} {r} --width 16 --height 12 --limit {limit} --mirrors lime --spotlight {view}",
    Request {
      tiling: Tiling(p, q, r),
      shards: plain_poster.jewels(),
      width: 16,
      height: 12,
      limit,
      line_color: colors.rgb(0, 255, 0),
      spotlight: true,
      center: vec3(F64(center.p), F64(center.q), F64(center.r)),
      turn: F64(degrees),
      zoom: 1.25,
    },
  )
}

test "only the ratios of the center's numbers matter" with scenarios {
  (p, center) = (each(5, 6, 7), each("1e308,1e308,0", "1e-320,1e-320,0", "0.5,0.5,-0"))
  expect_draws("{p} 3 2 --width 12 --center {center}", Request {
    tiling: Tiling(p, 3, 2),
    shards: plain_poster.jewels(),
    width: 12,
    height: 12,
    center: vec3(1.0, 1.0, 0.0),
  })
}

test "draws the model's fitted view, around 1,1,1 or another center" (center: Point?)
    with scenarios {
  (p, q, r) = each((2, 2, 9), (2, 3, 5), (3, 6, 2), (7, 3, 2), (3, 2, 7), (30, 40, 5))
  option = if center is some(point) { "--center {point.p},{point.q},{point.r}" } else { "" }
  request = Request {
    tiling: Tiling(p, q, r),
    shards: plain_poster.jewels(),
    width: 12,
    height: 16,
    center: center.map(point => vec3(F64(point.p), F64(point.q), F64(point.r))),
  }

  expect_draws("{p} {q} {r} --width 12 --height 16 --zoom fit {option}", request.fitted())
}

test "triangles too fine for the arithmetic are drawn in any view, and not refused" with scenarios {
  huge = Int.max_value()
  corners = each("{huge} {huge} {huge}", "{huge} 3 2", "2 {huge} 2")
  view = "--center {each("0,1,0", "1,1,1")} --zoom {each("fit", "1000")}"
  with_tool(() => {
    expect run_command("{corners} --width 3 --mirrors red --spotlight {view} -o a").exit_code == 0
    expect read_file_bytes("a")?.size == ppm_of(filled("00", 3, 3)).size
  })
}

// The rest are the owner's own examples, which are all in grays.
const two_grays = "#7a7a7a: 1,0,0 0,1,0 0,0,1\n#6f6f6f: 1,0,0 1,1,0 1,1,1 1,0,1\n"
const in_grays = "--shards s.txt --smooth 1 --border '#2e2e2e'"

test "wide lines on a flat field" with scenarios {
  picture = """
    4d 4d 6f 7a 7a 4d 4d 4d 7a 7a 6f 4d 4d
    4d 6f 4d 7a 4d 7a 4d 7a 4d 7a 4d 6f 4d
    4d 7a 7a 4d 7a 6f 4d 6f 7a 4d 7a 7a 4d
    4d 7a 4d 7a 4d 6f 4d 6f 4d 7a 4d 7a 4d
    4d 4d 7a 6f 6f 4d 4d 4d 6f 6f 7a 4d 4d
    4d 4d 4d 4d 4d 4d 4d 4d 4d 4d 4d 4d 4d
    4d 4d 7a 6f 6f 4d 4d 4d 6f 6f 7a 4d 4d
    4d 7a 4d 7a 4d 6f 4d 6f 4d 7a 4d 7a 4d
    4d 7a 7a 4d 7a 6f 4d 6f 7a 4d 7a 7a 4d
    4d 6f 4d 7a 4d 7a 4d 7a 4d 7a 4d 6f 4d
    4d 4d 6f 7a 7a 4d 4d 4d 7a 7a 6f 4d 4d
    """
  lines = "--mirrors '#4d4d4d' --mirror-width 0.3"
  expect_prints(
    "4 4 2 --width 13 --height 11 {lines} --zoom 4 {in_grays}",
    picture,
    shards_text: two_grays,
  )
}

test "the view for writing shards" with scenarios {
  picture = """
    3e 3e 25 25 25 3e 3e 3e 3e 3e 38 38 38 38 38 38 25 38
    3e 3e 3e 3e 3e 3e 3e 3e 3e 3e 38 38 38 38 25 25 38 38
    3e 3e 38 38 3e 38 3e 3e 3e 3e 38 38 38 38 25 38 38 38
    3e 38 38 38 38 38 38 3e 3e 3e 3e 38 38 38 38 38 38 38
    38 38 38 38 38 25 38 38 3e 7a 3e 38 38 38 38 38 38 38
    38 38 38 38 38 38 38 6f 7a 7a 3e 3e 25 38 38 38 38 3e
    38 38 38 25 38 6f 6f 6f 6f 7a 7a 3e 3e 3e 3e 3e 3e 25
    38 38 38 25 38 38 38 38 38 3e 3e 3e 25 25 25 3e 3e 3e
    38 38 38 38 38 38 38 38 38 3e 3e 3e 3e 3e 3e 3e 3e 3e
    38 25 38 38 38 38 38 38 3e 3e 3e 3e 3e 38 38 38 38 3e
    38 38 25 38 38 38 38 38 3e 25 3e 38 38 38 38 38 25 38
    3e 38 38 38 38 38 25 3e 3e 3e 3e 38 38 25 38 38 38 38
    """
  lesson = "--mirrors '#4d4d4d' --spotlight --zoom fit"
  expect_prints("7 3 2 --width 18 --height 12 {lesson} {in_grays}", picture, shards_text: two_grays)
}

test "a disk around Q, turned clockwise, up to a limit" with scenarios {
  picture = """
    2e 2e 2e 2e 2e 2e 2e 2e 2e 2e 2e 2e 2e 2e
    2e 2e 2e 2e 25 25 2e 2e 2e 2e 2e 2e 2e 2e
    2e 2e 2e 3e 3e 3e 3e 3e 38 2e 2e 2e 2e 2e
    2e 2e 3e 38 3e 3e 25 25 25 25 2e 2e 2e 2e
    2e 2e 2e 25 4d 7a 25 38 25 25 3e 2e 2e 2e
    2e 2e 38 25 4d 7a 4d 3e 3e 3e 3e 2e 2e 2e
    2e 2e 3e 25 38 3e 4d 25 25 25 25 2e 2e 2e
    2e 2e 3e 25 25 25 25 2e 3e 38 2e 2e 2e 2e
    2e 2e 2e 3e 3e 3e 3e 2e 2e 2e 25 2e 2e 2e
    2e 2e 2e 3e 25 25 38 25 2e 2e 2e 2e 2e 2e
    2e 2e 2e 2e 25 25 2e 25 2e 2e 2e 2e 2e 2e
    2e 2e 2e 2e 2e 2e 2e 2e 2e 2e 2e 2e 2e 2e
    2e 2e 2e 2e 2e 2e 2e 2e 2e 2e 2e 2e 2e 2e
    2e 2e 2e 2e 2e 2e 2e 2e 2e 2e 2e 2e 2e 2e
    """
  lines = "--mirrors '#4d4d4d' --mirror-width 0.2"
  view = "--center 0,1,0 --turn -30"
  expect_prints(
    "5 4 3 --width 14 --height 14 --limit 3 {lines} --spotlight {view} {in_grays}",
    picture,
    over_limit: 86,
    shards_text: two_grays,
  )
}

test "a centered and turned globe, with its shading" with scenarios {
  picture = """
    2e 2e 2e 2f 32 2f 14 2e 2e 2e
    2e 2e 22 23 3b 20 31 16 2e 2e
    2e 21 24 38 3d 21 33 18 11 2e
    27 22 37 37 3b 21 32 2b 12 17
    1a 32 22 3a 46 42 2f 17 20 0d
    29 32 35 42 67 60 26 24 0f 0d
    20 18 2f 2f 39 4d 21 1c 1b 1b
    2e 22 15 23 21 2c 10 0e 1b 2e
    2e 2e 0f 1b 1a 0e 0d 17 2e 2e
    2e 2e 2e 1b 1b 0d 1b 2e 2e 2e
    """
  lines = "--mirrors '#4d4d4d' --mirror-width 0.25"
  view = "--center 1,2,1 --turn 90"
  expect_prints(
    "4 3 2 --width 10 --height 10 {lines} --spotlight {view} {in_grays}",
    picture,
    shards_text: two_grays,
  )
}

test "50 50 50 around its incenter, cut off at the edges" with scenarios {
  picture = """
    2e 2e 2e 38 3e 3e 3e 3e 3e 3e 3e 3e 3e 2e 2e 2e
    2e 2e 3e 3e 3e 3e 3e 3e 3e 3e 7a 3e 3e 3e 2e 2e
    2e 2e 3e 3e 3e 3e 3e 3e 3e 7a 3e 3e 3e 38 2e 2e
    2e 3e 38 38 38 38 3e 3e 7a 7a 3e 3e 3e 3e 3e 2e
    2e 38 38 38 38 38 38 7a 7a 7a 3e 3e 3e 38 38 2e
    2e 38 38 38 38 6f 6f 6f 7a 7a 3e 3e 38 38 38 2e
    2e 38 38 38 6f 6f 6f 6f 7a 7a 3e 3e 38 38 38 2e
    2e 38 38 38 38 38 38 7a 7a 7a 3e 3e 3e 38 3e 2e
    2e 3e 38 38 38 38 38 3e 7a 7a 3e 3e 3e 3e 3e 2e
    2e 2e 3e 3e 3e 3e 3e 3e 3e 3e 7a 3e 3e 38 2e 2e
    2e 2e 3e 3e 3e 3e 3e 3e 3e 3e 3e 3e 3e 38 2e 2e
    2e 2e 2e 3e 3e 3e 3e 3e 3e 3e 3e 3e 3e 2e 2e 2e
    """
  view = "--center 1,1,1 --zoom 1.25"
  expect_prints(
    "50 50 50 --width 16 --height 12 --spotlight {view} {in_grays}",
    picture,
    shards_text: two_grays,
  )
}

test "a flat field, fitted around R" with scenarios {
  picture = """
    38 38 38 3e 3e 3e 3e 38 38 38 38 38 38 38
    38 38 38 38 3e 3e 38 38 38 38 38 38 38 38
    38 38 3e 3e 3e 3e 38 38 38 38 38 38 38 38
    3e 3e 3e 3e 3e 3e 3e 38 38 38 38 38 38 38
    3e 3e 3e 3e 3e 3e 3e 3e 38 38 38 38 38 38
    3e 3e 3e 3e 3e 3e 3e 3e 3e 38 38 38 3e 3e
    3e 3e 38 38 38 3e 3e 7a 3e 3e 3e 3e 3e 3e
    38 38 38 38 38 38 7a 7a 7a 3e 3e 3e 3e 3e
    38 38 38 38 38 6f 6f 7a 7a 3e 3e 3e 3e 3e
    38 38 38 38 6f 6f 38 38 3e 3e 3e 3e 38 38
    38 38 38 38 38 38 38 38 3e 3e 38 38 38 38
    38 38 38 38 38 38 38 3e 3e 3e 3e 38 38 38
    """
  view = "--center 0,0,1 --zoom fit --turn 20"
  expect_prints(
    "6 3 2 --width 14 --height 12 --spotlight {view} {in_grays}",
    picture,
    shards_text: two_grays,
  )
}
