# Reviews

## 2027-01-08, at 4364a98

**No bug found,** apart from the limits of the arithmetic that README.md already names.

### Tried
- 2,000 small random posters against a separate model with 90 digits: all three spaces, corners up
  to 100, checkerboards, shards, lines, the spotlight, centers, turns, zooms and limits from 0. All
  were at `--smooth 1`, and every byte and count matched.
- Corners from 1,000 to 2^63 - 1 in each position, sampled against that model. A sharp Q or R was
  right, unless it was the center.
- Colors in each CSS notation, and ones that are nearly opaque.
- Shards with CRLF, a byte-order mark, repeats and extreme numbers, read from standard input, and
  replaced during a run. UTF-16, Latin-1 and the program's own output are refused.
- `--out` as another name for the shards, a dangling link and a loop of links. Two saves to one name
  at once, and closed output streams. Ctrl-C or a kill leaves `--out` whole, and the next save
  removes the hidden partial file.
- The largest limit, and the first 2 MB of the largest sizes.

### For the owner to decide
1. **A very sharp P spoils a fitted view, with no warning.** README.md names this gap, and you've
   accepted triangles too fine for the arithmetic. But here the wrong ones are the largest in the
   picture, and the count and the time suffer too. With
   `100000000 3 2 --zoom fit --checkerboard --width 100 --smooth 1`:
   - 2,056 of the disk's 7,232 pixels are wrong, and 508 are reported over the limit when none is.
   - Raising `--limit` to 1000000000 clears the count, but that thumbnail then takes 51 s.
   - `3 100000000 2` is the same tiling. It has no wrong pixel, and takes 0.01 s at that limit.

   When P is a million, 18 pixels are wrong. README.md's only advice on order is to make a sharp
   corner P, which is for looking at that corner. Should it also say to make it Q or R for a view
   centered on `1,1,1`, or should the program warn?
2. **A center at a sharp Q or R is as rough as README.md says, but starts a little sooner.** It calls
   `100 100 100 --center 0,1,0` right at a zoom of 1000. As a checkerboard at `--smooth 1`, 10 pixels
   in a million have the neighbor's color. All are within 1/10,000 of a pixel of a mirror, so nobody
   would see them. With corners of 200 it's 1,536 pixels, with 500 it's 6,946, and with 1,000 it's
   529,316. Should README.md say "almost exact"?
3. **Shards whose lines end in a bare CR, as on old Macs, can vanish.** If the file begins with a
   `//` comment, all of it is taken as that comment. The poster is plain ivory, as for an empty
   file, and the exit code is 0. Without the comment, the file is refused. Should a file that gives
   no shards get a warning?
