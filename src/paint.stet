// The colors of a poster.
import colors { Color }

// A PPM has no transparency.
pub type Paint = Color where it.alpha() == 255, "can't be transparent"

pub const gold = colors.rgb(245, 205, 130)
pub const blue = colors.rgb(10, 50, 125)
pub const ivory = colors.rgb(250, 243, 224)
pub const charcoal = colors.rgb(20, 18, 26)

// The color of the checkerboard's triangle that is this many reflections from the first.
pub fn checker(reflections: Int) -> Color {
  if reflections % 2 == 0 { gold } else { blue }
}

pub proof fn one_reflection_gives_the_negative(reflections: Int) {
  require 0 <= reflections < Int.max_value()

  claim checker(reflections).red() + checker(reflections + 1).red() == 255
  claim checker(reflections).green() + checker(reflections + 1).green() == 255
  claim checker(reflections).blue() + checker(reflections + 1).blue() == 255
}
