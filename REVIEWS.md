# Reviews

## 2027-01-07, at 7e61cac

Three bugs: one of speed, and two small ones. None loses data or breaks a rule that must always hold.

### Bugs, worst first

**1. Sliding a small piece far takes minutes.** Save this as drive.txt:

    model drive
    put truck at 0..100 0..100 0

Run `sprites examples/lift.txt drive.txt --out o --scale 16`.

- Right: a few seconds. The put is within the limit, and each frame is the same small truck with
  another anchor. With 101 models that are each `put truck` in its place, the run takes 4 s and
  saves the same SVG and PPM, byte for byte.
- Seen: 3 min 34 s on four cores, with nothing printed. That model alone takes 14 s at the default
  scale, and 80 s at scale 8 with `--split-shadows`. A pallet on a rising conveyor,
  `put loaded_pallet at 0..100 0 0..100`, takes 97 s at scale 16 with `--split-shadows`.
- README.md said that a view costs what its grid would if it were full. But one cube put at
  `127 127 127`, with a `shadow` line, takes 12 to 14 s, and that grid takes 1.1 s when it's full.

**2. At odd scales, a lit line runs down the edge of a face that's in shadow.** Draw this at scale 5:

    material a 000000 333333 666666 999999 cccccc
    model posts
    layer x4
    ..a
    .a.

Here is the south view's row 5 pixels above the anchor, with one digit for each pixel's color.

- Right: `099999366660`. The front post shadows the back one's whole width at that height, and
  README.md says that a shadow takes one step down.
- Seen: `099999366690`. The back post's last column is lit, down to the ground. So it is at scales
  3, 9, 15 and 31, and at scale 3 that's a third of the face. There's no such line at scales 4, 8
  and 32, or at any of these scales once a dot is added to the end of each row.

**3. An `--out` that ends in `/.` is refused.** Run `mkdir o; sprites examples/lift.txt --out o/.`,
as a script might when it joins a folder and a `dirname`.

- Right: it saves in `o`, as it does for `o/./`. Both `.` and `o/./sub` work too.
- Seen: it exits with 3, changes nothing, and says `"(an invalid path, such as one with a name
  that's empty, . or .., or contains a slash)": the path or the operation is invalid`.

### For the owner to decide
- **A save without `--split-shadows` deletes files that it may not have made.** A read-only
  `sheet-shadows.svg` that I wrote by hand was removed with no message, and exit 0. So forgetting the
  option once loses a retouched shadow sheet. This is NOTES.md's open question.
- **A save that's stopped leaves no index,** and so does one that fails, as when `sheet-shadows.ppm`
  is a folder. A game then has nothing to load until the next run. You've accepted this before.
- **Nothing limits memory.** At scale 8, a post of 1,000 layers with a shadow takes 4.6 GB, or
  1.5 GB split. A part with `put dot at -127..128 128 127` takes 2.2 GB even if nothing uses it.
  You've accepted this for sheets, before there were parts.

### Tried, with nothing else found
- All 16 given cases, and a look at both of the warehouse's split sheets.
- 300 random models of nested, turned, painted and sliding parts, at scales 1 to 12. `--show` matched
  a separate version of the rules, and its text drew the same views and shadows. Shadow plus view gave
  the unsplit pixels, split views matched those with no `shadow` line, paint changed no shadow or its
  place, and each SVG matched its PPM.
- The shades of 96,000 pixels, against a separate ray tracer. 35 differed, all in straight views, which
  led to bug 2. Outlines were only checked by eye.
- About 80 odd inputs and commands: byte-order marks, names with quotes or keywords, malformed
  colors and puts, huge ranges, the limit of 128, and one file twice. No cut of examples/lift.txt, at
  any byte, made it panic.
- Links, pipes and folders with the outputs' names, an input with such a name, and `--show` piped
  back in.
- 60 rounds of four saves at once, and 600 runs that were sent a signal at a random time, split and
  unsplit. No index was ever beside the wrong sheets.
