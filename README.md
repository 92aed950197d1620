# Kaleidoscope in Curved Space

This program draws posters for a geometry teacher. They show kaleidoscopes in curved space, which
flat mirrors could never make, as well as ordinary flat ones.

A kaleidoscope is a triangle of three mirrors, with pieces of colored glass inside. Each piece is a
**shard**, which here is a polygon of one color. The mirrors copy that **first triangle** and its
shards over and over, until the copies fill the space.

A **corner** is where two of the mirrors meet. You give a whole number, 2 or more, for each of the
three corners, which are called P, Q and R. A corner of 6 has an angle of 180/6 degrees, so 12
copies of the triangle meet around it. The three numbers settle which space the triangle fits:

| If 1/P + 1/Q + 1/R is | the poster is | as with |
|-|-|-|
| over 1 | a globe | `5 3 2`, `4 3 2`, `3 3 2`, `9 2 2` |
| exactly 1 | a flat field | `6 3 2`, `4 4 2`, `3 3 3` |
| under 1 | a hyperbolic disk | `7 3 2`, `5 4 3`, `4 4 4` |

## Your first poster

You need the Stet toolchain. In this folder, build the program, which goes to tmp/main, and give it
three corners and a file to save:

    stet build
    tmp/main 7 3 2 -o disk.ppm

It saves a disk of shrinking triangles, 1,000 pixels square, filled with the built-in shards. The
file is a PPM picture, which an editor such as GIMP can open and print. The program also reports:

    hyperbolic disk, since 1/7 + 1/3 + 1/2 < 1
    0 pixels exceeded the limit of 1,000 reflections

Next, try a globe in two colors, and a flat field for a sheet of A4. `tmp/main --help` lists all the
options.

    tmp/main 5 3 2 --checkerboard --border white -o globe.ppm
    tmp/main 6 3 2 --width 2480 --height 3508 > a4.ppm

## Running it

Unless you move the view, corner P goes in the middle, or above it on a globe, so another order of
the same numbers gives another view.

The program reflects each pixel back into the first triangle, and gives it the color of the shard
that it lands on. Pixels that need more reflections than `--limit` get the border color instead, and
are counted on standard error:

    $ tmp/main 7 3 2 --limit 12 -o short.ppm
    hyperbolic disk, since 1/7 + 1/3 + 1/2 < 1
    318,370 pixels exceeded the limit of 12 reflections

If you repeat an option, its last value wins. But a second `--shards` is refused, even for the same
file, so put all your layers in one file.

The program exits with 2 if an argument or the shards are wrong, and with 3 if the poster can't be
written. If there's no `--out` (or `-o`) and standard output is a terminal, it draws nothing, and
exits with 2. If standard output is a pipe that's closed early, it ends quietly, with 141. Ctrl-C
leaves `--out` as it was, but may leave a hidden partial file beside it, until the next save to that
name.

## Your own shards

Write a line for each shard: a CSS color, a colon, and three or more points around its outline.
Later shards lie on top, and `//` starts a comment. Lines may end in LF, CRLF or a bare CR, in any
mix.

    cat > mine.txt <<END
    midnightblue: 1,0,0 0,1,0 0,0,1    // the whole triangle
    gold:         1,0,0 1,1,0 3,0,1
    #e0457b:      0,1,0 1,1,1 0,1,2
    END
    tmp/main 5 4 3 --shards mine.txt -o mine.ppm

Points are trilinear coordinates: how far the point is from the sides opposite P, Q and R, in
proportion. So `1,0,0` is corner P, `1,1,0` is where R's bisector meets side PQ, and `1,1,1` is the
center of the inscribed circle. On a globe they're the sines of those distances, and on a disk the
hyperbolic sines. The built-in shards are in [shards/jewels.txt](shards/jewels.txt).

## The checkerboard's colors

`--checkerboard` paints the triangles in two alternating colors, with no shards. You can choose
either or both, written as for `--border`: any CSS color that isn't transparent.

- **`--even COLOR`** is for the triangles that take an even number of reflections, the first
  triangle among them. By default it's a gold, `#f5cd82`.
- **`--odd COLOR`** is for those that take an odd number. By default it's a blue, `#0a327d`.

Here's a handout in black and white, and a globe for the corridor:

    tmp/main 7 3 2 --checkerboard --even black --odd white --border white -o handout.ppm
    tmp/main 5 3 2 --checkerboard --even orange --odd teal -o corridor.ppm

Both options need `--checkerboard`. The two colors needn't be each other's negative, but they can't
be the same, or neighbors wouldn't differ. They're smoothed along an edge, shaded on a globe and
drawn under `--mirrors`, in any view.

## The mirrors and the one triangle

These options work together, in all three spaces.

- **`--mirrors COLOR`** draws the sides of every copy, over shards or a checkerboard.
- **`--mirror-width W`** says how far those lines reach from a side: W times the radius of the
  triangle's inscribed circle. Both are true distances in the space, so lines shrink with the
  copies. W is above 0 and below 1, and 0.06 by default. It needs `--mirrors`.
- **`--spotlight`** leaves the first triangle as it is, and every other a quarter of its light,
  lines included. It can't be used with `--checkerboard`.
- **`--center POINT`** puts a point of the first triangle, written as in a shard, in the middle.
  With `1,0,0` that's P, with Q to its right and R above that line. For any other, the space slides
  straight from there, without turning. A disk's rim stays put, and a globe loses its lean.
- **`--turn DEGREES`** then turns the view counterclockwise, or clockwise if it's negative. A globe
  stays lit from the upper left.
- **`--zoom F`** then magnifies the picture, from 0.01 to 1000 times. What passes the edges is cut
  off, and isn't counted. **`--zoom fit`** puts the first triangle's farthest corner 48% of the
  shorter side from the middle, and centers on `1,1,1` if there's no `--center`.

Reflections are counted from the first triangle, wherever the center is. So a center at a corner of
n takes a `--limit` of at least n, and a flat field takes a higher one the further you zoom out.

`--center 1,1,1` helps a spotlight on a turned globe. In `5 3 2 --spotlight --turn 225`, the first
triangle is on the dark side and hard to pick out, and centering brings it into the light:

    tmp/main 5 3 2 --spotlight --turn 225 --center 1,1,1 -o lit.ppm

For a lesson, show the finished poster, then its mirrors, then the one triangle, and then that
triangle up close, which is also the view for writing shards:

    tmp/main 7 3 2 -o 1.ppm
    tmp/main 7 3 2 --mirrors white -o 2.ppm
    tmp/main 7 3 2 --mirrors white --spotlight -o 3.ppm
    tmp/main 7 3 2 --mirrors white --spotlight --zoom fit -o 4.ppm

Then ask how small a triangle's angles can get. This one's add up to less than 11 degrees:

    tmp/main 50 50 50 --mirrors white --spotlight --center 1,1,1 --turn 90 -o 5.ppm

## What's proved, and what's only tested

A proof holds for every input, while a test tries only some. Apart from the choice of space, **the
geometry is only tested**. The proofs take its answers as given, so they hold even where rounding
makes the picture wrong (see "How fine it can draw").

A pixel is the average of a grid of *samples*. To *fold* a sample is to reflect it until it's in the
first triangle.

### Proved
- **The space.** The choice of sphere, plane or disk is exact, for any three corners, and the poster
  gets that space's view.
- **The options.** Once the command line has been read, the poster is set up with its corners in the
  order given, and with its size, smoothing, limit, border, checkerboard and its colors, lines,
  spotlight, center, turn and numeric zoom.
- **Folding.** It always ends, and stops as soon as the point is in the triangle. It takes no more
  reflections than the limit, and gives up only if that many leave the point outside. Any limit
  that's enough gives the same answer.
- **A sample's color.** A sample that folds onto a line has the lines' color, whichever copy it's
  in. Any other has the color that the shards are found to have where it lands, or in a checkerboard
  the even or the odd color, by its number of reflections. Outside a globe or a disk it has the
  border color.
- **The spotlight.** It picks for dimming exactly the samples that need a reflection and are within
  the limit, so never the first triangle or the border.
- **The view.** A view only picks the point that each sample shows. That point alone settles the
  number of reflections, and the color before shading. At the same magnification, a center and a
  turn move neither the rim nor a globe's shading.
- **The checkerboard.** If one sample takes one more reflection than another, and neither is on a
  line, then one has the even color and the other the odd one, before shading. The default two are
  each other's negative.
- **The limit.** A pixel is over the limit exactly when folding gives up on one of its samples.
  Lines, the spotlight and a checkerboard's colors never change which pixels those are.
- **The bytes and the count.** The poster's bytes are a header and then every pixel, once and in
  order, with the border color for each one over the limit. The count that goes to the report is the
  number of those.
- **Saving.** The program saves no file but `--out`, and only after finding that it isn't the file
  of shards. It uses the library's all-or-nothing save, and lets it finish only once the whole
  poster has been drawn.
- **The terminal.** Without `--out`, the program prints a poster only after finding that standard
  output isn't a terminal.

### Checked on every run
The program checks that your checkerboard's two colors differ, and refuses them if they don't.

### Only tested
- **The geometry.** Tests check where the mirrors stand, that each reflection is a true one, how far
  a point is from each side, and that triangles sharing a side are one reflection apart.
- **The lines.** Tests check how wide they are, and that they're equally wide on all three sides.
- **The view.** Tests check which point a view puts where, and the zoom that `fit` picks. That zoom
  depends on the center, so with `--zoom fit` a center can move the rim and a globe's shading.
- **The shards.** Tests check that the poster gets the shards in your file, whatever its line ends,
  and that the right shard is found at a point.
- **A pixel's color.** Tests check how its samples are placed, shaded and averaged, and that the
  dimmed ones keep a quarter of their light, and the others all of it.
- **The command line.** Tests check how it's read, and that a second `--shards` is refused.
- **The output.** Tests check the words of the header and the report, that the bytes are passed on
  to the file or standard output, and that a failed write is reported. They check that the save
  survives a kill, a power cut or a failing disk. They also check that a pipe is accepted, and the
  words and exit code that a terminal is refused with.

The geometry is in floating point, and is tested against models that share no code with it:
- Folding is compared with [test/tiling.stet](test/tiling.stet) for corners from 2 to 2^63 - 1, up
  to the default limit of 1,000 reflections, and to within 1/200,000 of the disk's rim. A few disks
  are compared to within a billionth, and flat fields up to 40,000 reflections. A globe's thinnest
  slivers are checked by their longitude, up to 5,000,000.
- For corners up to 1,000, pairs of neighbors are walked up to hundreds of reflections away, and
  have to stay mirror images that are one reflection apart.
- Whole posters and their counts have to match [test/plain_poster.stet](test/plain_poster.stet) byte
  for byte: small ones with generated options, and at full size the default one of each space, the
  view for writing shards and the handout.
- Around a center at corner Q, every wedge has to take the right number of reflections at a zoom of
  1000, for a few triangles with corners up to 1,000.
- Which shard a point is in is compared with whole-number geometry, right up to its edges. Shards
  that cover the triangle have to hide what's under them, on its sides and along their seams, and in
  views of corners up to 2^63 - 1.

## How fine it can draw

Where triangles are narrower than about 1/100,000,000 of the picture, rounding can put a sample in
the wrong one, so a color or the count can be wrong. That happens as close as that to a disk's rim,
or beside a very sharp corner, after about 90,000 reflections on a disk and 100 million on a globe.
Such triangles are drawn like any other, with no warning. Even there, shards that cover the triangle
leave no ivory, since rounding opens no gap along a side, or between shards that meet.

That limit is measured on the picture with P in the middle, at a zoom of 1. Moving the view doesn't
make the arithmetic any finer, but it can enlarge those triangles until their errors show:
- **A zoom** of F magnifies the limit too. At 1000, it's 1/100,000 of the picture.
- **A center at a very sharp corner** of a disk, other than P, brings in triangles from near the
  rim, and from nearer still if P is sharp too. `100 100 100 --center 0,1,0` is almost exact at a
  zoom of 1000: as a checkerboard at `--smooth 1`, 10 pixels in a million have their neighbor's
  color. But `1000 1000 1000 --center 0,1,0` has about one sample in 100 in the wrong triangle, and
  at a zoom of 1000 about half. To look closely at a sharp corner, make it P.
- **A center far from a very sharp P** does the same, as `1,1,1` and `--zoom fit` are. On a disk,
  a sample or two in 100 is wrong when P is a million, and a quarter or more from 100 million. For a
  view centered on `1,1,1`, make the sharp corner Q or R. With `--zoom fit --checkerboard`,
  `100000000 3 2` is noise over much of its disk, while `3 100000000 2` is the same tiling, and
  is clean.

## Working on it

`stet prove` checks the proofs, and `stet test --scripts` runs the tests. [NOTES.md](NOTES.md) has
the rules that a change must keep.

Start reading at [src/main.stet](src/main.stet). Each module says at its top what it's for, and most
have their tests beside them. The tests of the whole command are in [test/command](test/command),
with a file for each subject, and their helpers are in [src/main.tests](src/main.tests).
