// Files of shards: reading them, keeping them safe, and covering the triangle with them.
import random
import server/scenarios { read_file, read_file_bytes, run_command, write_file }
import /src/main {
  Degrees, expect_draws, expect_fails, expect_prints, failure, filled, ppm_of, refusal,
  whole_triangle, with_tool,
}
import /test/plain_poster { Request }
import /test/tiling { Tiling }

test "draws the shards in a file" with scenarios {
  expect_prints("6 3 2 --width 2 --shards s.txt", filled("414243", 2, 2))
}

test "shards are smoothed and shaded on a turned globe" with scenarios {
  picture = """
    4a4540 72695f 746a61 6b6259 474652 333235
    656062 3f4f7b 6d6769 6e655c 38415e 343544
    645e61 4c5372 6c6561 686057 56504c 423e3c
    625a51 685f57 655d54 5d554d 4f4841 3d3836
    4e4741 454450 4a474b 4d463f 37363c 21273b
    343230 2c2f3f 242b41 3d3832 383431 2f2f30
    """
  expect_prints(
    "2 3 4 --shards s.txt --width 6 --height 6 --turn 40 --zoom 1.2 --border '#2e2e2e'",
    picture,
    shards_text: "#7a7066: 1,0,0 0,1,0 0,0,1\n#40507c: 1,0,0 1,1,0 1,1,1 1,0,1\n",
  )
}

test "the shard below shows through the middle of a star" with scenarios {
  picture = """
    2e 2e 41 41 41 41 41 41 41 41 41 41 41 41 41 41 41 41 41 2e
    2e 41 41 41 41 41 41 41 41 41 41 41 41 41 41 41 41 41 41 41
    2e 41 41 41 41 41 41 41 41 41 41 41 41 7a 41 41 41 41 41 41
    41 41 41 41 41 41 41 41 41 41 41 41 7a 7a 41 41 41 41 41 41
    41 41 41 41 41 41 41 41 41 41 41 7a 7a 41 41 41 41 41 41 41
    41 41 41 41 41 41 41 41 41 7a 7a 7a 7a 41 41 41 41 41 41 41
    41 41 41 41 7a 7a 41 41 7a 7a 7a 7a 7a 41 41 41 41 41 41 41
    41 41 41 41 41 7a 7a 41 7a 7a 7a 7a 41 41 41 41 41 41 41 41
    41 41 41 41 41 41 41 41 41 41 7a 7a 41 41 41 41 41 41 41 41
    41 41 41 41 7a 7a 41 41 41 41 41 41 41 41 41 41 41 41 41 41
    41 41 41 7a 7a 7a 41 41 41 41 41 7a 7a 7a 41 41 41 41 41 41
    41 7a 7a 7a 7a 7a 41 41 41 41 41 7a 7a 7a 7a 7a 41 41 41 41
    7a 7a 7a 7a 7a 7a 7a 41 41 41 41 7a 7a 7a 7a 7a 7a 7a 41 41
    7a 7a 7a 7a 7a 7a 7a 41 41 41 7a 7a 7a 7a 41 41 41 41 41 41
    7a 7a 7a 7a 7a 7a 7a 41 7a 7a 41 41 41 41 41 41 41 41 41 41
    7a 41 41 41 41 41 41 41 7a 7a 41 41 41 41 41 41 41 41 41 41
    41 41 41 41 41 41 41 41 7a 41 41 41 41 41 41 41 41 41 41 41
    41 41 41 41 41 41 41 41 41 41 41 41 41 41 41 41 41 41 41 41
    41 41 41 41 41 41 41 41 41 41 41 41 41 41 41 41 41 41 41 41
    41 41 41 41 41 41 41 41 41 41 41 41 41 41 41 41 41 41 41 41
    """
  view = "--width 20 --height 20 --center 1,1,1 --zoom 7"
  expect_prints(
    "4 4 4 --shards s.txt --smooth 1 --limit 0 --border '#2e2e2e' {view}",
    picture,
    over_limit: 5,
    shards_text: "#414141: 1,0,0 0,1,0 0,0,1\n#7a7a7a: 8,1,1 1,4,2 4,1,4 4,4,1 1,2,4\n",
  )
}

test "draws the model's poster from a long file of many-sided shards" (seed: u64) with scenarios {
  var rng = random.new(seed), text = ""
  for sides in reverse 3..40 {
    points = List.filled_by(sides, _ => "{rng.float()},{rng.float()},{rng.float()}")
    text.add("rgb({rng.below(256)} {rng.below(256)} 0): {points.join(" ")}\n")
  }

  pieces = plain_poster.read_shards(text)
  request = Request { tiling: Tiling(5, 4, 3), shards: pieces, width: 16, height: 16 }
  expect_draws("5 4 3 --width 16 --shards s.txt", request, shards_text: text)
}

test "a comment ends at a bare CR" with scenarios {
  flat = "6 3 2 --smooth 1 --shards s.txt"
  commented = "// mine\r#414243: 1,0,0 0,1,0 0,0,1\r"
  expect_prints("{flat} --width 3 --height 2", filled("414243", 3, 2), shards_text: commented)

  layers = "#414243: 1,0,0 0,1,0 0,0,1 // the ground\r#78797a: 1,0,0 1,1,0 0,0,1\r"
  picture = """
    78797a 414243 414243 414243 78797a 78797a
    78797a 414243 78797a 78797a 414243 414243
    414243 414243 78797a 78797a 414243 78797a
    78797a 78797a 414243 414243 414243 78797a
    """
  expect_prints("{flat} --width 6 --height 4 --zoom 3 --turn 10", picture, shards_text: layers)
}

test "a message counts a bare CR as a line end, and CRLF as one" with scenarios {
  expect_fails(
    "6 3 2 --width 3 --height 2 --smooth 1 --shards s.txt",
    failure(2, "line 5 of the shards: a shard needs at least three points"),
    shards_text: "// mine\r\nred: 1,0,0 0,1,0 0,0,1\r\r\n// next\nblue: 1,0,0 0,1,0\r",
  )
}

test "refuses shards that it can't use, and saves nothing" with scenarios {
  expect_fails(
    "7 3 2 --shards s.txt",
    failure(2, "line 2 of the shards: a shard needs at least three points"),
    shards_text: "\nred: 1,0,0 0,1,0\n",
  )
  expect_fails(
    "7 3 2 --shards gone.txt",
    failure(2, "couldn't read the shards: \"gone.txt\": no such file or folder"),
  )
}

test "the poster can't overwrite the shards" with scenarios {
  with_tool(() => {
    expect run_command("7 3 2 --shards s.txt -o ./s.txt")
      == failure(2, "the poster would overwrite the shards")
    expect read_file("s.txt") == whole_triangle
  })
}

test "wrong shards are reported before a poster that would overwrite them" with scenarios {
  wrong = whole_triangle + "blue: 1,0,0 0,1,0\n"
  with_tool(wrong, () => {
    expect run_command("7 3 2 --width 2 --shards s.txt -o s.txt")
      == failure(2, "line 2 of the shards: a shard needs at least three points")
    expect read_file("s.txt") == wrong
  })
}

test "a second --shards is refused, and the first file survives" with scenarios {
  with_tool(() => {
    write_file("stars.txt", "#78797a: 1,0,0 1,1,0 1,1,1\n")
    rest = each("--shards stars.txt -o s.txt", "--shards stars.txt", "--shards s.txt")
    expect run_command("6 3 2 --width 3 --height 2 --smooth 1 --shards s.txt {rest}")
      == refusal("--shards can only be given once, so put all the layers in one file")
    expect read_file("s.txt") == whole_triangle
  })
}

type FileName = ground | stars | poster
type FileOption { is_shards: Bool, file: FileName, is_joined: Bool }
type FileOptions = List<FileOption> where it.size <= 5

test "whatever files are named, no shards are dropped or replaced" (options: FileOptions)
    with scenarios {
  words = options.map(option => {
    name = if option.is_shards { "--shards" } else { "--out" }
    if option.is_joined { "{name}=./{option.file.name}" } else { "{name} {option.file.name}" }
  })

  inputs = options.filter(option => option.is_shards).map(option => option.file)
  out = options.last_where(option => not option.is_shards)?.file
  is_allowed = inputs.size <= 1 and not inputs.any(file => file == out)
  with_tool(() => {
    for file in FileName.all { write_file(file.name, whole_triangle) }
    ran = run_command("6 3 2 --width 1 --limit 0 --border black {words.join(" ")}")
    for file in FileName.all {
      is_replaced = read_file_bytes(file.name) != copy whole_triangle.bytes
      expect is_replaced == (is_allowed and file == out)
    }

    expect ran.exit_code == if is_allowed { 0 } else { 2 }
    expect ran.stdout.is_empty() == (not is_allowed or out is not none)
  })
}

const two_halves = "#414243: 1,0,0 1,1,0 0,0,1\n#414243: 1,1,0 0,1,0 0,0,1\n"

test "no ivory shows through at a sharp corner" with scenarios {
  (center, text) = (each("0,1,0", "0,0,1"), each(whole_triangle, two_halves))
  view = "--center {center} --zoom 1000 --smooth 1 --width 4 --limit 100000 --border '#2e2e2e'"
  expect_prints("5000 5000 5000 {view} --shards s.txt", filled("414243", 4, 4), shards_text: text)
}

table Sharpness | corner: Int {
  right         | 2
  blunt         | 3
  sharp         | 5000
  sharper       | 100_000_000
  sharpest      | Int.max_value()
}

test "a covered triangle leaves no ivory, in any view" (
  p: Sharpness,
  q: Sharpness,
  r: Sharpness,
  degrees: Degrees,
) with scenarios {
  black = each(whole_triangle, two_halves).replace("#414243", "black")
  with_tool(black, () => {
    picture = "{p.corner} {q.corner} {r.corner} --shards s.txt --border black --width 8 --smooth 1"
    for center in ["1,0,0", "0,1,0", "0,0,1", "1,1,1"] {
      for zoom in ["1", "1000", "fit"] {
        ran = run_command("{picture} --center {center} --zoom {zoom} --turn {degrees}")
        expect ran.stdout == ppm_of(filled("00", 8, 8))
      }
    }
  })
}
