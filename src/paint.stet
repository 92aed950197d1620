// The colors of a poster.
import colors { Color }
import vectors { Vec3, vec3 }

// A PPM has no transparency.
pub type Paint = Color where it.alpha() == 255, "can't be transparent"

pub const gold = colors.rgb(245, 205, 130)
pub const blue = colors.rgb(10, 50, 125)
pub const ivory = colors.rgb(250, 243, 224)
pub const charcoal = colors.rgb(20, 18, 26)

// The colors of the triangles that take an even and an odd number of reflections.
pub data ColorPair { even: Paint, odd: Paint }

// A checkerboard's colors. Neighbors have to differ.
pub type Checker = ColorPair where it.even != it.odd

pub const default_checker: Checker = ColorPair { even: gold, odd: blue }

// Each color that isn't chosen is the default's. Returns none if the two make no checkerboard.
pub fn choose_checker(even: Paint?, odd: Paint?) -> Checker? {
  Checker.of(ColorPair { even: even else default_checker.even, odd: odd else default_checker.odd })
}

// The color of the triangle that is this many reflections from the first.
pub fn ColorPair.color(self, reflections: Int) -> Color {
  if reflections % 2 == 0 { @even } else { @odd }
}

pub spec fn are_negatives(one: Color, other: Color) -> Bool {
  one.red() + other.red() == 255
    and one.green() + other.green() == 255
    and one.blue() + other.blue() == 255
}

pub proof fn by_default_one_reflection_gives_the_negative(reflections: Int) {
  require 0 <= reflections < Int.max_value()

  claim are_negatives(default_checker.color(reflections), default_checker.color(reflections + 1))
}

const channel_light: List<F64> = List.filled_by(256, n => colors.srgb_to_linear(F64(n) / 255.0))

// The amounts of red, green and blue light in a color. Colors are mixed in this form, so that
// detail too fine to see is as bright as it would look from far away.
pub fn to_light(color: Color) -> Vec3<F64> {
  vec3(channel_light[color.red()], channel_light[color.green()], channel_light[color.blue()])
}

fn channel(light: F64) -> u8 {
  u8((colors.linear_to_srgb(light) * 255.0).round().to_int_clamped(0, 255))
}

pub fn from_light(light: Vec3<F64>) -> Color {
  colors.rgb(channel(light.x), channel(light.y), channel(light.z))
}

test "a color mixed with itself is unchanged" {
  for n in 0..=255 {
    color = colors.rgb(u8(n), u8(255 - n), u8(n / 2))
    light = to_light(color)
    expect from_light((light + light + light).scale(1.0 / 3.0)) == color
  }
}
