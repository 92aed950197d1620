// Runs the real main on a simulated machine, for the tests in test/command/, which has a file for
// each subject.
import codec
import server/scenarios { CommandResult, read_file, read_file_bytes, run_command }
import /test/plain_poster { Request }

pub type SmallLimit = Int where 0 <= it <= 60
pub type Degrees = Int where -720 <= it <= 720
type Weight = Int where 0 <= it <= 9
pub data Point { p: Weight, q: Weight, r: Weight } where p + q + r > 0

pub const whole_triangle = "#414243: 1,0,0 0,1,0 0,0,1\n"

// Runs the scene on a machine whose only file is s.txt, which holds `shards_text`.
pub fn with_tool(shards_text: Str = whole_triangle, scene: fn()) {
  scenarios.run(main, autostart: false, files: [("s.txt", shards_text)], scene)
}

pub fn failure(exit_code: Int, message: Str) -> CommandResult {
  CommandResult { exit_code, stderr: "kaleidoscope: {message}\n" }
}

pub fn refusal(message: Str) -> CommandResult { failure(2, "{message} (see --help)") }

// The command ends in this way whether it would print or save, and changes no file.
pub fn expect_fails(arguments: Str, expected: CommandResult, shards_text: Str = whole_triangle) {
  with_tool(shards_text, () => {
    expect run_command(arguments) == expected
    expect run_command("{arguments} -o a") == expected
    expect read_file("a") is none and read_file("s.txt") == shards_text
  })
}

// The command line is refused with this message.
pub fn expect_refuses(arguments: Str, message: Str) { expect_fails(arguments, refusal(message)) }

fn has_count(ran: CommandResult, over_limit: Int) -> Bool {
  ran.stderr.contains("\n{over_limit.with_noun("pixel", "pixels")} exceeded")
}

// The command saves the poster that the model draws, and reports the model's count.
pub fn expect_draws(arguments: Str, request: Request, shards_text: Str = whole_triangle) {
  expected = request.draw()
  with_tool(shards_text, () => {
    ran = run_command("{arguments} -o a")
    expect ran.exit_code == 0 and read_file_bytes("a") == expected.file
    expect has_count(ran, expected.over_limit)
  })
}

// The file of a small picture, which is written with a line for each row and a word for each pixel.
// That word is its color in hex, such as `0a327d`, or for a gray just one byte of it, such as `2e`.
pub fn ppm_of(picture: Str) -> Text {
  rows = picture.lines().map(row => row.words().list())
  var file = "P6\n{rows[0].size} {rows.size}\n255\n".into_bytes()
  for row in rows {
    for word in row {
      hex = word.repeat(if word.size == 2 { 3 } else { 1 })
      file.extend(codec.from_hex(hex) else panic("not hex"))
    }
  }

  file.into_text() else panic("a command's output is compared as text, so bytes end at 7f")
}

// A small picture that's all one color.
pub fn filled(color: Str, width: Int, height: Int) -> Text {
  List.filled(height, "{color} ".repeat(width)).join("\n")
}

// The command prints this small picture, and reports this count.
pub fn expect_prints(
  arguments: Str,
  picture: Str,
  over_limit: Int = 0,
  shards_text: Str = whole_triangle,
) {
  with_tool(shards_text, () => {
    ran = run_command(arguments)
    expect ran.exit_code == 0 and ran.stdout == ppm_of(picture)
    expect has_count(ran, over_limit)
  })
}
