// Decides which space a triangle fits, from whole numbers alone.

// A corner of n has an angle of 180°/n. At 1 it would be a straight line and not a corner.
pub type Corner = Int where it >= 2, "has to be at least 2"

pub data Corners { p: Corner, q: Corner, r: Corner }

// `comparison` is how 1/p + 1/q + 1/r compares with 1.
pub table Space | title: Str        | comparison: Str | curvature: F64 {
  sphere        | "sphere"          | ">"             | 1.0
  plane         | "plane"           | "="             | 0.0
  disk          | "hyperbolic disk" | "<"             | -1.0
}

pub fn Corners.space(self) -> Space {
  // These compare 1/p + 1/q + 1/r with 1, after multiplying both sides by pqr.
  claim (result == :sphere) == (@q * @r + @p * @r + @p * @q > @p * @q * @r)
  claim (result == :plane) == (@q * @r + @p * @r + @p * @q == @p * @q * @r)
  claim (result == :disk) == (@q * @r + @p * @r + @p * @q < @p * @q * @r)
  claim never panics

  // The products could overflow, but a corner over 7 always gives the same answer as 7: beside two
  // right angles it makes a sphere, and otherwise the sum is at most 1/2 + 1/3 + 1/7.
  (p, q, r) = (min(@p, 7), min(@q, 7), min(@r, 7))
  excess = q * r + p * r + p * q - p * q * r
  if excess > 0 { :sphere } else if excess == 0 { :plane } else { :disk }
}

// Says which space the triangle fits, and why.
pub fn Corners.explanation(self) -> Text {
  space = @space()
  "{space.title}, since 1/{@p} + 1/{@q} + 1/{@r} {space.comparison} 1"
}
