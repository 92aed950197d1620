# Reviews

## 2027-01-08, at 4364a98

**No bug found,** apart from the limits of the arithmetic that README.md already names.

### Tried
- 2,000 small random posters against a separate model with 90 digits: all three spaces, corners up
  to 100, checkerboards, shards, lines, the spotlight, centers, turns, zooms and limits from 0. All
  were at `--smooth 1`, and every byte and count matched.
- Corners from 1,000 to 2^63 - 1 in each position, sampled against that model. A sharp Q or R was
  right, unless it was the center.
- Colors in each CSS notation, and ones that are nearly opaque.
- Shards with CRLF, a byte-order mark, repeats and extreme numbers, read from standard input, and
  replaced during a run. UTF-16, Latin-1 and the program's own output are refused.
- `--out` as another name for the shards, a dangling link and a loop of links. Two saves to one name
  at once, and closed output streams. Ctrl-C or a kill leaves `--out` whole, and the next save
  removes the hidden partial file.
- The largest limit, and the first 2 MB of the largest sizes.

### For the owner to decide
1. **A very sharp P spoils a fitted view, with no warning.** README.md names this gap, and you've
   accepted triangles too fine for the arithmetic. But here the wrong ones are the largest in the
   picture, and the count and the time suffer too. With
   `100000000 3 2 --zoom fit --checkerboard --width 100 --smooth 1`:
   - 2,056 of the disk's 7,232 pixels are wrong, and 508 are reported over the limit when none is.
   - Raising `--limit` to 1000000000 clears the count, but that thumbnail then takes 51 s.
   - `3 100000000 2` is the same tiling. It has no wrong pixel, and takes 0.01 s at that limit.

   When P is a million, 18 pixels are wrong. README.md's only advice on order is to make a sharp
   corner P, which is for looking at that corner. Should it also say to make it Q or R for a view
   centered on `1,1,1`, or should the program warn?
2. **A center at a sharp Q or R is as rough as README.md says, but starts a little sooner.** It calls
   `100 100 100 --center 0,1,0` right at a zoom of 1000. As a checkerboard at `--smooth 1`, 10 pixels
   in a million have the neighbor's color. All are within 1/10,000 of a pixel of a mirror, so nobody
   would see them. With corners of 200 it's 1,536 pixels, with 500 it's 6,946, and with 1,000 it's
   529,316. Should README.md say "almost exact"?
3. **Shards whose lines end in a bare CR, as on old Macs, can vanish.** If the file begins with a
   `//` comment, all of it is taken as that comment. The poster is plain ivory, as for an empty
   file, and the exit code is 0. Without the comment, the file is refused. Should a file that gives
   no shards get a warning?

## 2027-01-08, at 0ee5182

**No bug found.** This review looked where the one above didn't.

### Tried
- Smoothing: 3,000 small random posters at `--smooth` 2 to 7, against a new model that folds by
  Möbius maps. They had all three spaces, shards that cross themselves, and every option for drawing.
  Every count matched, and so did every byte, except in four posters where a dimmed channel fell
  exactly halfway between two values. The 16 given cases match too.
- The lesson's last three pictures, the handout and the corridor's globe, by eye.
- About 80 odd command lines: `nan`, `1e999`, `-0`, `22,5`, a missing value, a repeated option, and
  bytes that aren't UTF-8. Lines that only resemble a shard or a comment are refused, by number.
- `--out` as a named pipe, a descriptor, a folder, a private file and a name of 255 bytes. Clearing
  away a killed save's partial file spares files with similar names.
- Gaps between shards: mosaics that cover the triangle leave none. Nor does one shard over all of it,
  with corners up to 10^12, on a globe or with P in the middle.
- Size: A1 at 300 dots to the inch takes 27 s on four cores, and 14 MB. Banners, `--smooth 16` and
  `--zoom 0.01` take seconds.

### For the owner to decide
1. **The spotlight can get lost on a turned globe.** The dark side keeps 22% of its light, and a
   dimmed triangle on the lit side keeps 25%. With one white shard over the whole triangle,
   `5 3 2 --spotlight --turn 225` gives the first triangle grays of 129 to 152, and the others up to
   137. With the built-in shards and `--turn 180`, it's hard to pick out. That follows the ticket's
   rules, and without the turn it's 194 to 250. Should README.md suggest `--center 1,1,1` for this?
2. **A second `--shards` silently drops the first.** `--shards ground.txt --shards stars.txt` draws
   only the stars, and exits with 0. The last of any repeated option wins, but here one might expect
   layers. The dropped file isn't protected from `-o` either. Should a repeat be refused?
3. **With no `-o` or `>`, the poster's raw bytes go to the terminal,** control codes included. That's
   3 MB for a plain `7 3 2`, which may be the first thing that a newcomer types. Should it ask for
   `-o` there?
4. **Rounding can show a color that's in no shard.** With only `black: 1,0,0 0,1,0 0,0,1`,
   `1000 1000 1000 --center 0,1,0 --zoom 1000 --smooth 1` has 1,183 ivory pixels. At the default
   smoothing, `100 100 100` in that view has 4 that aren't black. README.md warns of the first view,
   but calls the second right, so this adds to question 2 above.
5. **A large mosaic is slow.** A default `7 3 2` takes 0.6 s with the built-in shards, 1.6 s with 100,
   12 s with 961 and 58 s with 4,900. SPEC.md speaks only of "a few". Is that enough?
