// How the command line is read, and the words that a wrong one is refused with.
import server/scenarios
import /src/main { expect_prints, expect_refuses, filled }

test "a repeated option's last value wins" with scenarios {
  expect_prints(
    "6 3 2 --width 3 --height 2 --smooth 1 --shards s.txt --width 2",
    filled("414243", 2, 2),
  )
}

test "refuses numbers that make no triangle" with scenarios {
  expect_refuses("1 3 3", "P: has to be at least 2")
  expect_refuses("3 -3 3", "Q: has to be at least 2")
  expect_refuses("3 3 2.5", "R has to be an integer")
  expect_refuses("2 2 9223372036854775808", "R is out of range")
  expect_refuses("3 3", "too few arguments for P Q R: expected 3")
}

test "refuses options that are out of range" with scenarios {
  expect_refuses("3 3 3 --width 0", "--width: has to be at least 1")
  expect_refuses("3 3 3 --height 0", "--height: has to be at least 1")
  expect_refuses("3 3 3 --smooth 0", "--smooth: has to be at least 1")
  expect_refuses("3 3 3 --limit -1", "--limit: can't be negative")
  expect_refuses("3 3 3 --border '#fff8'", "--border: can't be transparent")
  expect_refuses("3 3 3 --width 4000000000", "that's too many pixels to count")
}

test "refuses lines that it can't draw" with scenarios {
  (options, message) = each(
    ("--mirrors reddish", "--mirrors must be a color, such as #3366cc"),
    ("--mirrors '#fff8'", "--mirrors: can't be transparent"),
    ("--mirror-width 0.06", "--mirror-width needs --mirrors"),
    ("--mirrors red --mirror-width 0", "--mirror-width: has to be above 0 and below 1"),
    ("--mirrors red --mirror-width 1", "--mirror-width: has to be above 0 and below 1"),
    ("--mirrors red --mirror-width -0.5", "--mirror-width: has to be above 0 and below 1"),
    ("--mirrors red --mirror-width nan", "--mirror-width has to be a number, such as 0.5 or 1e-8"),
  )
  expect_refuses("7 3 2 {options}", message)
}

test "refuses a checkerboard's color that it can't paint" with scenarios {
  option = each("--even", "--odd")
  chosen = "7 3 2 --checkerboard {option}"
  expect_refuses("{chosen} reddish", "{option} must be a color, such as #3366cc")
  expect_refuses("{chosen} transparent", "{option}: can't be transparent")
  expect_refuses("{chosen} '#fffffffe'", "{option}: can't be transparent")
}

test "refuses a checkerboard's colors without a checkerboard" with scenarios {
  (options, message) = each(
    ("--even black --odd white", "--even needs --checkerboard"),
    ("--even '#f5cd82'", "--even needs --checkerboard"),
    ("--odd white", "--odd needs --checkerboard"),
    ("--odd white --shards s.txt", "--odd needs --checkerboard"),
  )
  expect_refuses("7 3 2 {options}", message)
}

test "refuses one color for all of a checkerboard, however it comes about" with scenarios {
  options = each(
    "--even red --odd red",
    "--even white --odd '#FFF' --mirrors black",
    "--even '#0a327d'",
    "--odd 'rgb(245 205 130)'",
  )
  expect_refuses("7 3 2 --checkerboard {options}", "--even and --odd can't be the same color")
}

test "refuses shards or a spotlight on a checkerboard" with scenarios {
  expect_refuses("7 3 2 --shards s.txt --checkerboard", "a checkerboard has no shards")
  expect_refuses(
    "7 3 2 --checkerboard --spotlight",
    "--spotlight can't be used with --checkerboard",
  )
}

test "refuses a view that it can't take" with scenarios {
  (options, message) = each(
    ("--turn left", "--turn has to be a number, such as 0.5 or 1e-8"),
    ("--turn nan", "--turn has to be a number, such as 0.5 or 1e-8"),
    ("--turn inf", "--turn has to be a number, such as 0.5 or 1e-8"),
    ("--turn 1e999", "--turn has to be a number, such as 0.5 or 1e-8"),
    ("--zoom 0.0099", "--zoom must be fit, or a number from 0.01 to 1000"),
    ("--zoom 1000.1", "--zoom must be fit, or a number from 0.01 to 1000"),
    ("--zoom nan", "--zoom must be fit, or a number from 0.01 to 1000"),
    ("--zoom fits", "--zoom must be fit, or a number from 0.01 to 1000"),
    ("--zoom -1", "--zoom must be fit, or a number from 0.01 to 1000"),
  )
  expect_refuses("7 3 2 {options}", message)
}

test "refuses a center that a shard couldn't have" with scenarios {
  point = each("0,0,0", "-1,2,0", "1,2,-1", "1,1", "1,1,1,1", "'1, 1, 1'", "nan,1,1", "1e999,1,1")
  expect_refuses(
    "7 3 2 --mirrors white --center {point}",
    "--center must be three numbers, such as 2,1,0.5, that aren't negative or all 0",
  )
}

test "of two wrong options, the same one is reported in either order" with scenarios {
  same = "--checkerboard --even red --odd red"
  (reported, other, message) = each(
    ("--shards s.txt", same, "a checkerboard has no shards"),
    ("--even red", "--odd red", "--even needs --checkerboard"),
    (same, "--mirror-width 0.5", "--even and --odd can't be the same color"),
    (same, "--spotlight", "--even and --odd can't be the same color"),
    ("--mirror-width 0.5", "--shards s.txt --shards s.txt", "--mirror-width needs --mirrors"),
  )
  expect_refuses("7 3 2 {reported} {other}", message)
  expect_refuses("7 3 2 {other} {reported}", message)
}
