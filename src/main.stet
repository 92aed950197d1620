// Reads the command line, writes the poster, and reports on it to standard error.
import cli
import io
import ./mirrors { Limit, Mirrors }
import ./paint { Paint }
import ./poster { Poster }
import ./space { Corner, Corners }
import ./view { Side, View }

// Draws the kaleidoscope of a mirrored triangle whose angles are 180/P, 180/Q and 180/R degrees.
data Options {
  p: Corner,
  q: Corner,
  r: Corner,
  out: cli.File?,       // where to save the PPM, in place of standard output
  width: Side = 1000,   // in pixels
  height: Side?,        // in pixels, if it isn't the same as the width
  limit: Limit = 1000,  // the most reflections that a pixel may take
  border: Paint?,       // the color around the picture, and of pixels that exceed the limit
} where width.checked_mul(height else width) is not none, "that's too many pixels to count"

Options is cli.Cli {
  p as "P", q as "Q", r as "R", out as "-o --out FILE", border as "--border COLOR"
}

fn Options.corners(self) -> Corners { Corners { p: @p, q: @q, r: @r } }

fn Options.poster(self) -> Poster {
  Poster {
    view: View { space: @corners().space(), width: @width, height: @height else @width },
    mirrors: Mirrors(@corners()),
    limit: @limit,
    border: @border else paint.charcoal,
  }
}

fn main() -> u8 {
  options = cli.read<Options>("kaleidoscope") catch e { return cli.report(e) }
  poster = options.poster()
  var over_limit = 0
  io.save_or_print(options.out?.path(), add => { over_limit = poster.write(add) }) catch e {
    return io.report(3, "kaleidoscope: couldn't write the poster: {e}")
  }

  io.print_error(options.corners().explanation())
  (pixels, limit) = (over_limit.with_noun("pixel", "pixels"), options.limit)
  io.print_error("{pixels} exceeded the limit of {limit.with_noun("reflection", "reflections")}")
  0
}
