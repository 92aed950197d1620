// Reads the command line, writes the poster, and reports on it to standard error.
import cli
import colors
import io
import system
import ./folding { Limit, Mirrors }
import ./paint { Paint }
import ./poster { Lines, Pattern, Poster, Smoothing }
import ./ppm
import ./shards { Shard }
import ./space { Corner, Corners }
import ./triangle
import ./trilinear { Trilinear }
import ./view { Length, View }

// Only `run` changes a file, and only by a call that saves all or nothing.
claim never uses files except [files.read, io.save_or_print]
claim never uses files except [files.read, run]

// Apart from the help, only that call prints, and it prints to a terminal only if `--out` says so.
claim never uses Stdout except [io.save_or_print, cli.read, cli.report]

claim before io.save_or_print(target, _) {
  target is not none or Terminal.is_terminal(:output) returned false
}

type MirrorWidth = F64 where 0.0 < it < 1.0, "has to be above 0 and below 1"

type Magnification = F64 where 0.01 <= it <= 1000.0
type Zoom = times(Magnification) | fit

Zoom is Shown {
  fn text(self) -> Text {
    if self is :times(factor) { "{factor}" } else { "fit" }
  }
}

Zoom is FromText {
  misfit = "must be fit, or a number from 0.01 to 1000"

  fn read(text: Str) -> Zoom? {
    if text == "fit" { :fit } else { :times(try Magnification.of(try text.to_float())) }
  }
}

// A point of the first triangle, written as in a shard.
type Center { point: Trilinear }

Center is Shown {
  fn text(self) -> Text { "{@point.p},{@point.q},{@point.r}" }
}

Center is FromText {
  misfit = "must be three numbers, such as 2,1,0.5, that aren't negative or all 0"

  fn read(text: Str) -> Center? {
    Center { point: shards.parse_point(text) catch _ { return none } }
  }
}

const default_mirror_width = 0.06

// Draws the kaleidoscope of a mirrored triangle whose angles are 180/P, 180/Q and 180/R degrees.
// To show a class the mirrors and the one triangle: 7 3 2 --mirrors white --spotlight --zoom fit
// For a handout: 7 3 2 --checkerboard --even black --odd white --border white
data Options {
  p: Corner,
  q: Corner,
  r: Corner,
  shards: cli.File?,   // a file with a line for each shard, such as red: 1,0,0 1,1,0 1,1,1
  checkerboard: Bool,  // color the triangles alternately, with no shards
  // the checkerboard's color for an even number of reflections, 0 included (#f5cd82 by default)
  even: Paint?,
  odd: Paint?,            // its color for an odd number (#0a327d by default)
  out: cli.File?,         // where to save the PPM, in place of standard output
  width: Length = 1000,   // in pixels
  height: Length?,        // in pixels, if it isn't the same as the width
  smooth: Smoothing = 3,  // average N by N samples in each pixel
  limit: Limit = 1000,    // the most reflections that a pixel may take
  border: Paint?,         // the color around the picture, and of pixels that exceed the limit
  line_color: Paint?,     // draw the sides of every triangle in this color
  // their width on each side, between 0 and 1 of the inscribed circle's radius (0.06 by default)
  mirror_width: MirrorWidth?,
  spotlight: Bool,  // dim all but the first triangle (not with --checkerboard)
  center: Center?,  // put this point of the first triangle in the middle, written as in a shard
  turn: F64 = 0.0,  // then turn the view counterclockwise
  // then magnify it from 0.01 to 1000 times, or say fit to frame the first triangle
  zoom: Zoom = :times(1.0),
}
  where width.checked_mul(height else width) is not none, "that's too many pixels to count",
    not checkerboard or shards is none, "a checkerboard has no shards",
    even is none or checkerboard, "--even needs --checkerboard",
    odd is none or checkerboard, "--odd needs --checkerboard",
    paint.choose_checker(even, odd) is not none, "--even and --odd can't be the same color",
    mirror_width is none or line_color is not none, "--mirror-width needs --mirrors",
    not checkerboard or not spotlight, "--spotlight can't be used with --checkerboard"

Options is cli.Cli {
  p as "P",
  q as "Q",
  r as "R",
  even as "--even COLOR",
  odd as "--odd COLOR",
  out as "-o --out FILE",
  border as "--border COLOR",
  line_color as "--mirrors COLOR",
  mirror_width as "--mirror-width W",
  center as "--center POINT",
  turn as "--turn DEGREES",
  zoom as "--zoom F"
}

fn Options.corners(self) -> Corners { Corners { p: @p, q: @q, r: @r } }

// The ways that a run can fail, each with its message.
type Failure = bad_input(Text) | write_failed(Text)

fn write_failure(cause: io.Error) -> Failure { :write_failed("couldn't write the poster: {cause}") }

fn read_shards(file: Path) -> List<Shard> {
  text = io.read_text(file) catch e { fail Failure.bad_input("couldn't read the shards: {e}") }
  shards.parse(text) catch bad {
    fail Failure.bad_input("line {bad.number} of the shards: {bad.problem.message}")
  }
}

fn Options.pattern(self) -> Pattern {
  if @checkerboard {
    checker = paint.choose_checker(@even, @odd) else panic("Options refuses those colors")
    return :checkerboard(checker)
  }

  :glass(if @shards is some(file) { read_shards(file.path()) } else { shards.built_in() })
}

fn Options.lines(self) -> Lines? {
  color = try @line_color
  reach = triangle.share_of_inradius(@corners(), @mirror_width else default_mirror_width)
  Lines { color, reach }
}

fn Options.view(self) -> View {
  corners = @corners()
  center = @center.map(center => triangle.point_with(corners, center.point))
  (space, width, height) = (corners.space(), @width, @height else @width)
  unzoomed = View { space, width, height, center, turn: view.turn_of(@turn) }
  match @zoom {
    :times(zoom) => View { ..unzoomed, zoom }
    :fit => {
      middle = center else triangle.point_with(corners, triangle.incenter)
      zoom = view.zoom_to_fit(space, middle, triangle.vertices(corners))
      View { ..unzoomed, center: middle, zoom }
    }
  }
}

fn Options.poster(self) -> Poster {
  // The corners stay in the order given, and the view is of the space that they fit.
  claim if succeeds {
    asked = Corners { p: @p, q: @q, r: @r }
    identical(result.mirrors, Mirrors(asked)) and result.view.space == asked.space()
  }

  claim if succeeds {
    result.view.width == @width
      and result.view.height == (@height else @width)
      and result.smooth == @smooth
      and result.limit == @limit
      and result.spotlight == @spotlight
      and result.border == (@border else paint.charcoal)
      and (result.pattern is :checkerboard(_)) == @checkerboard
  }

  // Each of a checkerboard's colors is the one asked for, or else its own default.
  claim if succeeds and result.pattern is :checkerboard(checker) {
    checker.even == (@even else colors.rgb(245, 205, 130))
      and checker.odd == (@odd else colors.rgb(10, 50, 125))
  }

  // The lines are as wide as was asked, whatever the view.
  claim if succeeds {
    asked = Corners { p: @p, q: @q, r: @r }
    result.lines?.color == @line_color
      and if result.lines is some(lines) {
        identical(lines.reach, triangle.share_of_inradius(asked, @mirror_width else 0.06))
      }
  }

  // The view is moved as was asked, and by nothing else.
  claim if succeeds {
    asked = Corners { p: @p, q: @q, r: @r }
    center = match (@center, @zoom) {
      (some(given), _) => some(triangle.point_with(asked, given.point))
      (none, :fit) => some(triangle.point_with(asked, Trilinear { p: 1.0, q: 1.0, r: 1.0 }))
      (none, :times(_)) => none
    }

    identical(result.view.center, center)
      and identical(result.view.turn, view.turn_of(@turn))
      and if @zoom is :times(factor) { identical(result.view.zoom, factor) }
  }

  claim if @shards is none { succeeds }

  Poster {
    view: @view(),
    mirrors: Mirrors(@corners()),
    pattern: @pattern(),
    lines: @lines(),
    spotlight: @spotlight,
    limit: @limit,
    border: @border else paint.charcoal,
    smooth: @smooth,
  }
}

fn print_report(options: Options, over_limit: Int) {
  io.print_error(options.corners().explanation())
  (pixels, limit) = (over_limit.with_noun("pixel", "pixels"), options.limit)
  io.print_error("{pixels} exceeded the limit of {limit.with_noun("reflection", "reflections")}")
}

fn run(options: Options) {
  // What's written is the poster that was asked for, and what's reported is its count.
  claim before ppm.write(written, _, _) {
    any Options.poster(given) returned asked {
      identical(given, options) and identical(written, asked)
    }
  }

  claim ppm.write.calls.size <= 1
  claim before print_report(_, count) { last ppm.write returned counted and count == counted }
  claim if succeeds { io.save_or_print returned _ and print_report called }

  // It saves only to `--out`, and only after learning that that isn't the file of shards.
  claim before io.save_or_print(target, _) { identical(target, options.out?.path()) }
  claim before io.save_or_print(target, _) {
    if target is some(out) and options.shards is some(file) {
      any io.is_same_file(first, second) returned false {
        identical(first, file.path()) and identical(second, out)
      }
    }
  }

  if options.out is none and Terminal.is_terminal(:output) {
    fail Failure.bad_input("a poster can't be shown in a terminal, so use -o FILE or > to save it")
  }

  // This reads the shards, so a mistake in them is reported before an `--out` that's their file.
  poster = options.poster()
  if options.shards is some(file) and options.out is some(out) {
    is_same = io.is_same_file(file.path(), out.path()) catch e { fail write_failure(e) }
    if is_same {
      fail Failure.bad_input("the poster would overwrite the shards")
    }
  }

  var over_limit = 0
  io.save_or_print(options.out?.path(), add => {
    // The file is replaced if this succeeds, so it mustn't hide a failure halfway through.
    claim if succeeds { ppm.write returned _ }

    over_limit = ppm.write(poster, add)
  }) catch e {
    fail write_failure(e)
  }

  print_report(options, over_limit)
}

fn read_options() -> Options {
  options = cli.read<Options>("kaleidoscope")

  // `cli` keeps just the last of a repeated option, and if this one were a List, the help would say
  // that it can be repeated. A value that starts with a dash has to be joined to its option, so
  // none is counted here.
  if Env.args().count(word => word.cut('=').0 == "--shards") > 1 {
    fail cli.invalid(
      "kaleidoscope",
      "--shards can only be given once, so put all the layers in one file",
    )
  }

  options
}

fn main() -> u8 {
  options = read_options() catch e { return cli.report(e) }
  run(options) catch failure {
    return match failure {
      :bad_input(message) => io.report(2, "kaleidoscope: {system.unquoted_line(message)}")
      :write_failed(message) => io.report(3, "kaleidoscope: {system.unquoted_line(message)}")
    }
  }

  0
}
