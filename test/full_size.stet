// Compares the posters of the built program, $PROGRAM, with the model's, at the default size.
import colors
import error
import exec
import ./plain_poster { Drawing, Request }
import ./tiling { Tiling }

fn compare(name: Str, command: Command, expected: Drawing) {
  ran = exec.run(command, timeout: 2m)
  if ran.output_if_ok() != expected.file { fail error.other("{name} isn't the model's poster") }
  if not ran.error.contains("\n{expected.over_limit.with_commas()} pixels exceeded") {
    fail error.other("{name} should count {expected.over_limit} pixels")
  }
}

fn by_default(p: Int) -> Request {
  Request { tiling: Tiling(p, 3, 2), shards: plain_poster.jewels() }
}

fn main() {
  program = Env.get("PROGRAM") else fail error.other("PROGRAM isn't set")
  for p in [5, 6, 7] {
    compare("{p} 3 2", "{program} {p} 3 2", by_default(p).draw())
  }

  limited = Request { ..by_default(7), limit: 12 }.draw()
  compare("README.md's example", "{program} 7 3 2 --limit 12", limited)
  if limited.over_limit != 318_370 { fail error.other("README.md's example has the wrong count") }

  lesson = Request { ..by_default(7), line_color: colors.rgb(255, 255, 255), spotlight: true }
  compare(
    "the view for writing shards",
    "{program} 7 3 2 --mirrors white --spotlight --zoom fit",
    lesson.fitted().draw(),
  )

  (black, white) = (colors.rgb(0, 0, 0), colors.rgb(255, 255, 255))
  compare(
    "the handout",
    "{program} 7 3 2 --checkerboard --even black --odd white --border white",
    Request { ..by_default(7), shards: none, even: black, odd: white, border: white }.draw(),
  )
}
