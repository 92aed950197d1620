# Notes

## Open questions about the spec
None.

## Rules that must always hold
Those that rest on geometry hold as far as the arithmetic reaches, which README.md gives.

1. My three numbers get the space that they really fit, however large they are: a sphere if
   1/p + 1/q + 1/r is over 1, a plane if it's exactly 1, and a disk if it's under.
2. The triangle has the angles that I asked for, and every copy is its true mirror image, with the
   same shards in the same places.
3. In a checkerboard, two triangles that share a side have opposite colors, under any lines.
4. A pixel is reflected until it's in the triangle, and never more often than the limit.
5. Every pixel that exceeds the limit has the border color, and the count is of exactly those.
6. A run that fails never leaves half a poster at `--out`, and `--out` never replaces my shards.
7. Centering, turning and zooming only move my view. Before shading, a point of the space has the
   same color and needs as many reflections, wherever it's shown.
8. Lines and the spotlight never change which pixels exceed the limit. Those keep exactly the border
   color, and are counted.
9. Every copy has the same lines, equally wide on all three sides, and the spotlight leaves just the
   first triangle bright.

## Other rules
- A corner is a whole number from 2 to 2^63 - 1.
- A checkerboard has two plain colors, each the other's negative, and shows no shards. Asking for
  shards as well is refused.
- The border color also surrounds a globe or a disk. Those pixels aren't counted.
- A pixel is the average of `--smooth` by `--smooth` samples, so colors blend along an edge. If any
  sample exceeds the limit, the whole pixel does. Needing exactly the limit doesn't exceed it.
- A globe is shaded, in a checkerboard and on the lines too. The border color is never shaded, and
  the spotlight never dims it.
- A globe leans unless it's centered, by `--center` or `--zoom fit`. A turn or a zoom by a number
  keeps the lean.
- At a zoom of 1, a globe or a disk spans 96% of the shorter side. A flat field fills the picture,
  with 196 triangles' worth of area in a square one.
- A line lies on both sides of its mirror, so it's twice as wide as `--mirror-width` says. It's
  smoothed like a shard, so one that's thinner than the samples' spacing breaks up.
- Where no shard lies, the triangle is ivory. An empty file of shards is allowed.
- Colors can't be transparent, and a shard's points can't be outside the triangle. Where an outline
  crosses itself, what it encloses twice is left bare.
- The output is always a binary PPM, whatever the file is called, and replaces a file of that name.
