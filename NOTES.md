# Notes

## Rules that must always hold
Those that rest on geometry hold as far as the arithmetic reaches, which README.md gives.

1. My three numbers get the space that they really fit, however large they are: a sphere if
   1/p + 1/q + 1/r is over 1, a plane if it's exactly 1, and a disk if it's under.
2. The triangle has the angles that I asked for, and every copy is its true mirror image, with the
   same shards in the same places, and the same lines, equally wide on all three sides.
3. In a checkerboard, two triangles that share a side have opposite colors, under any lines: one has
   the even color and the other the odd one, and those are never the same.
4. A pixel is reflected until it's in the triangle, and never more often than the limit.
5. Every pixel that exceeds the limit has exactly the border color, and the count is of exactly
   those.
6. Lines, the spotlight and my checkerboard's colors never change which pixels exceed the limit, or
   the count.
7. Centering, turning and zooming only move my view. Before shading, a point of the space has the
   same color and needs as many reflections, wherever it's shown.
8. The spotlight leaves just the first triangle bright.
9. A run that fails never leaves half a poster at `--out`, and `--out` never replaces a file that I
   named with `--shards`.
10. My shards give the same poster, or the same refusal, whichever line ends they have.
11. A color that I covered never shows. So a shard over the whole triangle leaves no ivory, in any
    view, even beyond the arithmetic's reach.

## Other rules
- A corner can be at most 2^63 - 1.
- Asking for shards as well as a checkerboard is refused.
- A checkerboard's two colors are compared by their red, green and blue, however they're written,
  and a default counts too. The least difference is enough, and either may be the border's or the
  lines' color.
- The pixels around a globe or a disk aren't counted, though they have the border color.
- A pixel has `--smooth` by `--smooth` samples, so colors blend along an edge.
- A globe is shaded, in a checkerboard, on the lines and on the spotlit triangle too. The border
  color is never shaded.
- A turn, or a zoom by a number, keeps a globe's lean.
- At a zoom of 1, a globe or a disk spans 96% of the shorter side. A flat field fills the picture,
  with 196 triangles' worth of area in a square one.
- A line lies on both sides of its mirror, so it's twice as wide as `--mirror-width` says. It's
  smoothed like a shard, so one that's thinner than the samples' spacing breaks up.
- Where no shard lies, the triangle is ivory. A file with no shards is allowed, with no warning.
- The time grows with the number of shards, so a large mosaic may be slow.
- No color can be transparent, and a shard's points can't be outside the triangle. Where an outline
  crosses itself, what it encloses twice is left bare.
- A sample that's exactly on a shard's edge counts as just inside the triangle, and just toward P.
  A shard's numbers are read to about 16 digits, so `0.1,0.3,0` isn't quite `1,3,0`.
- The output is always a binary PPM, whatever the file is called, and replaces a file of that name.
