# Notes

## Open questions about the spec
- **What does a corner's number count?** A corner of n has an angle of 180°/n, as in the usual
  names of triangle groups, so n wedges and their n mirror images meet there. If n counted all the
  wedges, an odd n could be neither mirrored nor colored as a checkerboard.
- **Does a checkerboard show the shards?** It doesn't. It has two plain colors, each the other's
  negative, and asking for shards as well is refused.
- **How fine do the copies have to be exact?** Rules 2, 3 and 5 rest on floats. Where triangles are
  narrower than about 1/100,000,000 of the picture, rounding can put a sample in the wrong one, so a
  color or the count can be wrong. That happens as close as that to a disk's rim, or beside a very
  sharp corner, after about 90,000 reflections on a disk and 100 million on a globe. Such samples
  are drawn like any other. The alternatives are wider arithmetic, which is slower, or giving them
  the border color and counting them.
- **Should Ctrl-C clean up?** A run that a signal stops leaves `--out` as it was, and the part that
  it drew in a hidden file beside it, until the next save to that name. Removing that at once would
  mean catching the signal, and stopping only between bands of pixels.

## Rules that must always hold
1. My three numbers get the space that they really fit, however large they are: a sphere if
   1/p + 1/q + 1/r is over 1, a plane if it's exactly 1, and a disk if it's under.
2. The triangle has the angles that I asked for, and every copy is its true mirror image, with the
   same shards in the same places.
3. In a checkerboard, two triangles that share a side have opposite colors.
4. A pixel is reflected until it's in the triangle, and never more often than the limit.
5. Every pixel that exceeds the limit has the border color, and the count is of exactly those.
6. A run that fails never leaves half a poster at `--out`, and `--out` never replaces my shards.

## Other rules
- A corner is a whole number from 2 to 2^63 - 1.
- The border color also surrounds a globe or a disk. Those pixels aren't counted.
- A pixel is the average of `--smooth` by `--smooth` samples, so colors blend along an edge. If any
  sample exceeds the limit, the whole pixel does. Needing exactly the limit doesn't exceed it.
- A globe is tilted and shaded, in a checkerboard too. The border color is never shaded.
- A globe or a disk spans 96% of the shorter side. A flat field fills the picture, with 196
  triangles' worth of area in a square one.
- Where no shard lies, the triangle is ivory. An empty file of shards is allowed.
- Colors can't be transparent, and a shard's points can't be outside the triangle. Where an outline
  crosses itself, what it encloses twice is left bare.
- The output is always a binary PPM, whatever the file is called, and replaces a file of that name.
