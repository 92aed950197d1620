// Reads the command line, writes the poster, and reports on it to standard error.
import cli
import io
import system
import ./mirrors { Limit, Mirrors }
import ./paint { Paint }
import ./poster { Pattern, Poster }
import ./shards
import ./space { Corner, Corners }
import ./view { Side, View }

// Draws the kaleidoscope of a mirrored triangle whose angles are 180/P, 180/Q and 180/R degrees.
data Options {
  p: Corner,
  q: Corner,
  r: Corner,
  shards: cli.File?,    // a file with a line for each shard, such as red: 1,0,0 1,1,0 1,1,1
  checkerboard: Bool,   // color the triangles alternately, with no shards
  out: cli.File?,       // where to save the PPM, in place of standard output
  width: Side = 1000,   // in pixels
  height: Side?,        // in pixels, if it isn't the same as the width
  smooth: Side = 3,     // average N by N samples in each pixel
  limit: Limit = 1000,  // the most reflections that a pixel may take
  border: Paint?,       // the color around the picture, and of pixels that exceed the limit
}
  where width.checked_mul(height else width) is not none, "that's too many pixels to count",
    not checkerboard or shards is none, "a checkerboard has no shards"

Options is cli.Cli {
  p as "P", q as "Q", r as "R", out as "-o --out FILE", border as "--border COLOR"
}

fn Options.corners(self) -> Corners { Corners { p: @p, q: @q, r: @r } }

// The ways that a run can fail, each with its message.
type Failure = bad_input(Text) | write_failed(Text)

fn write_failure(cause: io.Error) -> Failure { :write_failed("couldn't write the poster: {cause}") }

fn read_shards(file: Path) -> Pattern {
  text = io.read_text(file) catch e { fail Failure.bad_input("couldn't read the shards: {e}") }
  pieces = shards.parse(text) catch bad {
    fail Failure.bad_input("line {bad.number} of the shards: {bad.problem.message}")
  }

  :glass(pieces)
}

fn Options.pattern(self) -> Pattern {
  if @checkerboard { return :checkerboard }
  file = @shards else return :glass(shards.built_in())
  pattern = read_shards(file.path())
  out = @out else return pattern
  is_same = io.is_same_file(file.path(), out.path()) catch e { fail write_failure(e) }
  if is_same {
    fail Failure.bad_input("the poster would overwrite the shards")
  }

  pattern
}

fn Options.poster(self) -> Poster {
  Poster {
    view: View { space: @corners().space(), width: @width, height: @height else @width },
    mirrors: Mirrors(@corners()),
    pattern: @pattern(),
    limit: @limit,
    border: @border else paint.charcoal,
    smooth: @smooth,
  }
}

fn run(options: Options) {
  poster = options.poster()
  var over_limit = 0
  io.save_or_print(options.out?.path(), add => { over_limit = poster.write(add) }) catch e {
    fail write_failure(e)
  }

  io.print_error(options.corners().explanation())
  (pixels, limit) = (over_limit.with_noun("pixel", "pixels"), options.limit)
  io.print_error("{pixels} exceeded the limit of {limit.with_noun("reflection", "reflections")}")
}

fn main() -> u8 {
  options = cli.read<Options>("kaleidoscope") catch e { return cli.report(e) }
  run(options) catch failure {
    return match failure {
      :bad_input(message) => io.report(2, "kaleidoscope: {system.unquoted_line(message)}")
      :write_failed(message) => io.report(3, "kaleidoscope: {system.unquoted_line(message)}")
    }
  }

  0
}
