// Whole posters, with their lines and the spotlight, are the model's, byte for byte.
import colors
import server/scenarios
import /src/main { SmallLimit, expect_draws }
import /test/plain_poster { Request }
import /test/tiling { Tiling }

type SmallLength = Int where 1 <= it <= 24
type SmallSmooth = Int where 1 <= it <= 8
type Percent = Int where 1 <= it <= 99
type Filling = checkerboard | built_in | from_file

// No two corners are alike, the shards overlap, and some of the triangle is bare. The last is a
// five-pointed star, which encloses its middle twice.
const lopsided = """
  crimson: 1,0,0 1,1,0 3,0,1
  steelblue: 0,1,0 1,2,0 1,1,1 0,1,2
  seagreen: 8,1,1 1,4,2 4,1,4 4,4,1 1,2,4
  """

test "draws the model's poster, byte for byte, whatever the options" (
  width: SmallLength,
  height: SmallLength,
  smooth: SmallSmooth,
  limit: SmallLimit,
  filling: Filling,
) with scenarios {
  (p, q, r) = each((5, 3, 2), (2, 3, 4), (6, 3, 2), (4, 2, 4), (7, 3, 2), (3, 40, 5))
  (option, pieces): (Str, List<plain_poster.Shard>?) = match filling {
    :checkerboard => ("--checkerboard", none)
    :built_in => ("", plain_poster.jewels())
    :from_file => ("--shards s.txt", plain_poster.read_shards(lopsided))
  }

  sizes = "--width {width} --height {height} --smooth {smooth} --limit {limit}"
  border = colors.rgb(200, 50, 150)
  request = Request {
    tiling: Tiling(p, q, r),
    shards: pieces,
    width,
    height,
    smooth,
    limit,
    border,
  }

  expect_draws("{p} {q} {r} {sizes} --border '#c83296' {option}", request, shards_text: lopsided)
}

test "draws the model's poster by default, in each space and each order of the corners"
    with scenarios {
  corners = [2, 3, each(5, 6, 7)]
  (first, step) = (each(0..3), each(1, 2))
  (p, q, r) = (corners[first], corners[(first + step) % 3], corners[(first + 2 * step) % 3])
  expect_draws("{p} {q} {r} --width 30", Request {
    tiling: Tiling(p, q, r),
    shards: plain_poster.jewels(),
    width: 30,
    height: 30,
  })
}

test "draws the model's lines, over shards or a checkerboard" (
  percent: Percent?,
  is_checkerboard: Bool,
  limit: SmallLimit,
) with scenarios {
  (p, q, r) = each((2, 2, 2), (2, 3, 4), (6, 3, 2), (7, 3, 2), (30, 40, 5))
  width_option = if percent is some(n) { "--mirror-width {F64(n) / 100.0}" } else { "" }
  filling = if is_checkerboard { "--checkerboard" } else { "" }
  expect_draws(
    "{p} {q} {r} --width 20 --limit {limit} --mirrors lime {width_option} {filling}",
    Request {
      tiling: Tiling(p, q, r),
      shards: if is_checkerboard { none } else { plain_poster.jewels() },
      width: 20,
      height: 20,
      limit,
      line_color: colors.rgb(0, 255, 0),
      mirror_width: F64(percent else 6) / 100.0,
    },
  )
}

test "draws the model's spotlight, on the lines too" (limit: SmallLimit) with scenarios {
  (p, q, r) = each((2, 3, 4), (6, 3, 2), (5, 4, 3))
  expect_draws("{p} {q} {r} --width 20 --limit {limit} --mirrors lime --spotlight", Request {
    tiling: Tiling(p, q, r),
    shards: plain_poster.jewels(),
    width: 20,
    height: 20,
    limit,
    line_color: colors.rgb(0, 255, 0),
    spotlight: true,
  })
}
