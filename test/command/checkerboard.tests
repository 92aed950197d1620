// The checkerboard, in its default colors and in chosen ones.
import codec
import colors
import vectors { vec3 }
import server/scenarios { read_file_bytes, run_command }
import /src/main {
  Degrees, Point, SmallLimit, expect_draws, expect_prints, expect_refuses, with_tool,
}
import /test/plain_poster { Request }
import /test/tiling { Tiling }

test "without smoothing, a checkerboard has only its two colors" with scenarios {
  with_tool(() => {
    expect run_command("6 3 2 --width 8 --checkerboard --smooth 1 -o a").exit_code == 0
    file = read_file_bytes("a") else panic("nothing was saved")
    seen = Set.of(file.last_items(8 * 8 * 3).chunks(3).map(rgb => codec.hex(rgb)))
    expect seen.keys().sorted() == ["0a327d", "f5cd82"]
  })
}

type Rgb { red: u8, green: u8, blue: u8 }

fn Rgb.color(self) -> colors.Color { colors.rgb(@red, @green, @blue) }

fn as_option(name: Str, color: Rgb?) -> Text {
  if color is some(rgb) { "{name} 'rgb({rgb.red} {rgb.green} {rgb.blue})'" } else { "" }
}

test "draws the model's checkerboard in any colors, with lines and in a moved view" (
  even: Rgb?,
  odd: Rgb?,
  center: Point,
  degrees: Degrees,
  limit: SmallLimit,
) with scenarios {
  p = each(5, 6, 7)
  chosen = "--checkerboard {as_option("--even", even)} {as_option("--odd", odd)}"
  view = "--center {center.p},{center.q},{center.r} --turn {degrees} --zoom 1.25"
  arguments = "{p} 3 2 --width 16 --height 12 --limit {limit} --mirrors lime {chosen} {view}"
  request = Request {
    tiling: Tiling(p, 3, 2),
    shards: none,
    even: even?.color() else colors.rgb(245, 205, 130),
    odd: odd?.color() else colors.rgb(10, 50, 125),
    width: 16,
    height: 12,
    limit,
    line_color: colors.rgb(0, 255, 0),
    center: vec3(F64(center.p), F64(center.q), F64(center.r)),
    turn: F64(degrees),
    zoom: 1.25,
  }

  if request.even == request.odd {
    expect_refuses(arguments, "--even and --odd can't be the same color")
  } else {
    expect_draws(arguments, request)
  }
}

test "a checkerboard's colors may be swapped, barely differ, or be the border's" with scenarios {
  (even, odd) = each(("#0a327d", "#f5cd82"), ("#000000", "#000001"), ("#ffffff", "#14121a"))
  p = each(5, 6, 7)
  expect_draws("{p} 3 2 --width 16 --checkerboard --even '{even}' --odd '{odd}'", Request {
    tiling: Tiling(p, 3, 2),
    shards: none,
    even: colors.parse(even) else panic("not a color"),
    odd: colors.parse(odd) else panic("not a color"),
    width: 16,
    height: 16,
  })
}

// The rest are the owner's own examples.
test "chosen colors on a turned and zoomed flat field" with scenarios {
  picture = """
    414243 414243 78797a 414243 414243 414243
    414243 78797a 414243 78797a 414243 414243
    414243 414243 78797a 414243 78797a 414243
    414243 414243 414243 78797a 414243 414243
    """
  chosen = "--checkerboard --even '#414243' --odd '#78797a'"
  expect_prints("6 3 2 --width 6 --height 4 --smooth 1 --zoom 3 --turn 10 {chosen}", picture)
}

test "a chosen even color, with the odd triangles still blue" with scenarios {
  picture = """
    2e2e2e 2e2e2e 0a327d 0a327d 2e2e2e 2e2e2e
    2e2e2e 0a327d 414243 414243 0a327d 2e2e2e
    0a327d 414243 0a327d 0a327d 0a327d 414243
    414243 0a327d 414243 414243 414243 0a327d
    2e2e2e 414243 0a327d 0a327d 414243 2e2e2e
    2e2e2e 2e2e2e 414243 414243 2e2e2e 2e2e2e
    """
  chosen = "--checkerboard --even '#414243' --border '#2e2e2e'"
  expect_prints("7 3 2 --width 6 --height 6 --smooth 1 {chosen}", picture)
}

test "chosen colors up to a limit" with scenarios {
  picture = """
    2e2e2e 2e2e2e 2e2e2e 2e2e2e 2e2e2e 2e2e2e
    2e2e2e 2e2e2e 414243 78797a 414243 2e2e2e
    2e2e2e 2e2e2e 414243 78797a 414243 2e2e2e
    2e2e2e 2e2e2e 414243 78797a 78797a 2e2e2e
    2e2e2e 2e2e2e 2e2e2e 78797a 2e2e2e 2e2e2e
    2e2e2e 2e2e2e 2e2e2e 2e2e2e 2e2e2e 2e2e2e
    """
  chosen = "--checkerboard --even '#78797a' --odd '#414243' --border '#2e2e2e'"
  expect_prints(
    "5 4 2 --width 6 --height 6 --smooth 1 --limit 6 --turn 10 {chosen}",
    picture,
    over_limit: 14,
  )
}

test "chosen colors shaded on a globe" with scenarios {
  picture = """
    2e2e2e 2e2e2e 715942 404d5a 2e2e2e 2e2e2e
    2e2e2e 4f5e6e 7c634a 715943 5b4835 2e2e2e
    42505d 796048 4b5a6a 445260 584533 252e37
    394551 6a533e 414f5c 3a4653 2e3843 242d35
    2e2e2e 323d48 323d48 493929 3e3022 2e2e2e
    2e2e2e 2e2e2e 242d35 242d35 2e2e2e 2e2e2e
    """
  chosen = "--checkerboard --even '#506070' --odd '#7e644b' --border '#2e2e2e'"
  expect_prints("3 3 2 --width 6 --height 6 --smooth 1 {chosen}", picture)
}

test "lines over chosen colors" with scenarios {
  picture = """
    78797a 232323 232323 232323 232323 232323
    78797a 414243 78797a 414243 232323 232323
    232323 78797a 232323 232323 78797a 414243
    232323 414243 414243 414243 414243 414243
    78797a 414243 78797a 78797a 232323 78797a
    232323 232323 414243 232323 414243 78797a
    """
  chosen = "--checkerboard --even '#414243' --odd '#78797a' --mirrors '#232323'"
  expect_prints(
    "7 3 2 --width 6 --height 6 --smooth 1 --mirror-width 0.15 --zoom fit {chosen}",
    picture,
  )
}

test "chosen colors smoothed along the edges" with scenarios {
  picture = """
    78797a 535455 78797a 616263
    6d6e6f 535455 414243 616263
    6d6e6f 616263 78797a 616263
    """
  chosen = "--checkerboard --even '#414243' --odd '#78797a'"
  expect_prints(
    "4 4 2 --width 4 --height 3 --smooth 2 --center 1,1,1 --zoom 8 --turn 20 {chosen}",
    picture,
  )
}
