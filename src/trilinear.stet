// The coordinates that say where a point is in the triangle, in any of the three spaces.

// A point in trilinear coordinates: its signed distances from the mirrors opposite corners P, Q and
// R. On the sphere they are the sines of those distances, and on the disk the hyperbolic sines.
pub data Trilinear { p: F64, q: F64, r: F64 }

// The same proportion, with 1 as its largest coordinate. A user's numbers may be as large as 1e308
// or as small as 1e-320, and this keeps their sums and products from overflowing or vanishing.
pub fn Trilinear.normalized(self) -> Trilinear {
  largest = max(@p, max(@q, @r))
  Trilinear { p: @p / largest, q: @q / largest, r: @r / largest }
}
