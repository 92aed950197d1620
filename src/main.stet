// Reads the command line, and says which space the triangle fits.
import cli
import ./space { Corner, Corners }

// Draws the kaleidoscope of a mirrored triangle whose angles are 180/P, 180/Q and 180/R degrees.
data Options { p: Corner, q: Corner, r: Corner }

Options is cli.Cli { p as "P", q as "Q", r as "R" }

fn main() -> u8 {
  options = cli.read<Options>("kaleidoscope") catch e { return cli.report(e) }
  Console.print(Corners { p: options.p, q: options.q, r: options.r }.explanation())
  0
}
