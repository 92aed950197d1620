# Kaleidoscope in Curved Space

Draws the kaleidoscope made by three mirrors that meet at 180/P, 180/Q and 180/R degrees. Each pixel
is reflected back into that one triangle, and takes the color of the shard that it lands on.

| If 1/P + 1/Q + 1/R is | the poster is | as with |
|-|-|-|
| over 1 | a globe | `5 3 2`, `4 3 2`, `3 3 2`, `9 2 2` |
| exactly 1 | a flat field | `6 3 2`, `4 4 2`, `3 3 3` |
| under 1 | a hyperbolic disk | `7 3 2`, `5 4 3`, `4 4 4` |

## Running it

`stet build` writes the program to tmp/main. It makes a PPM, and `--help` lists its options.

    tmp/main 7 3 2 -o disk.ppm
    tmp/main 5 3 2 --checkerboard --border white -o globe.ppm
    tmp/main 6 3 2 --width 2480 --height 3508 > a4.ppm

Corner P goes in the middle, or above it on a globe, so another order of the same numbers gives
another view. Pixels that need more reflections than `--limit` get the border color, and are counted
on standard error:

    $ tmp/main 7 3 2 --limit 12 -o short.ppm
    hyperbolic disk, since 1/7 + 1/3 + 1/2 < 1
    318,370 pixels exceeded the limit of 12 reflections

It exits with 2 if an argument or the shards are wrong, and with 3 if the poster can't be written.

## Your own shards

Write a line for each shard: a CSS color, a colon, and three or more points around its outline.
Later shards lie on top, and `//` starts a comment.

    cat > mine.txt <<END
    midnightblue: 1,0,0 0,1,0 0,0,1    // the whole triangle
    gold:         1,0,0 1,1,0 3,0,1
    #e0457b:      0,1,0 1,1,1 0,1,2
    END
    tmp/main 5 4 3 --shards mine.txt -o mine.ppm

Points are trilinear coordinates: how far the point is from the sides opposite P, Q and R, in
proportion. So `1,0,0` is corner P, `1,1,0` is where R's bisector meets side PQ, and `1,1,1` is the
center of the inscribed circle. The built-in shards are in [shards/jewels.txt](shards/jewels.txt).

## What's proved, and what's tested

Proved:
- The choice of sphere, plane or disk is exact, for any three corners.
- Folding a point always ends. It gives a point in the triangle, reached by no more reflections than
  the limit, and gives up only if that many leave the point outside.
- One more reflection turns a checkerboard's color into its negative.
- A pixel is over the limit exactly when one of its samples is. Such a pixel is encoded as the
  border color, and the count is the number of such pixels in the whole poster.

Only tested:
- The geometry, which is in floating point: that the mirrors have the right angles, that each copy
  is a true mirror image, and that triangles sharing a side are one reflection apart, and so have
  opposite colors. The tests compare it with a separate model in all three spaces.
- The views, the shards, smoothing and shading.
- The code that joins the proved parts: handing each sample's fold to the checkerboard and the
  limit, and putting the file and the report together.
- That a failed run leaves the `--out` file as it was, and that `--out` can't replace the shards.
