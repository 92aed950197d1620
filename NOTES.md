# Notes

## Open questions about the spec
- **What does a corner's number count?** A corner of n has an angle of 180°/n, as in the usual
  names of triangle groups, so n wedges and their n mirror images meet there. If n counted all the
  wedges, an odd n could be neither mirrored nor colored as a checkerboard.
- **Does a checkerboard show the shards?** It doesn't. It has two plain colors, each the other's
  negative, and asking for shards as well is refused.

## Rules that must always hold
1. My three numbers get the space that they really fit, however large they are: a sphere if
   1/p + 1/q + 1/r is over 1, a plane if it's exactly 1, and a disk if it's under.
2. The triangle has the angles that I asked for, and every copy is its true mirror image, with the
   same shards in the same places.
3. In a checkerboard, two triangles that share a side have opposite colors.
4. A pixel is reflected until it's in the triangle, and never more often than the limit.
5. Every pixel that exceeds the limit has the border color, and the count is of exactly those.
6. A run that fails never leaves me half a poster, and no run overwrites my shards.
