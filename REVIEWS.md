# Reviews

## 2027-01-07, at 7e61cac

Three bugs: one of speed, and two small ones. None loses data or breaks a rule that must always hold.

### Bugs, worst first

**1. Sliding a small piece far takes minutes.** Save this as drive.txt:

    model drive
    put truck at 0..100 0..100 0

Run `sprites examples/lift.txt drive.txt --out o --scale 16`.

- Right: a few seconds. The put is within the limit, and each frame is the same small truck with
  another anchor. With 101 models that are each `put truck` in its place, the run takes 4 s and
  saves the same SVG and PPM, byte for byte.
- Seen: 3 min 34 s on four cores, with nothing printed. That model alone takes 14 s at the default
  scale, and 80 s at scale 8 with `--split-shadows`. A pallet on a rising conveyor,
  `put loaded_pallet at 0..100 0 0..100`, takes 97 s at scale 16 with `--split-shadows`.
- README.md said that a view costs what its grid would if it were full. But one cube put at
  `127 127 127`, with a `shadow` line, takes 12 to 14 s, and that grid takes 1.1 s when it's full.

**2. At odd scales, a lit line runs down the edge of a face that's in shadow.** Draw this at scale 5:

    material a 000000 333333 666666 999999 cccccc
    model posts
    layer x4
    ..a
    .a.

Here is the south view's row 5 pixels above the anchor, with one digit for each pixel's color.

- Right: `099999366660`. The front post shadows the back one's whole width at that height, and
  README.md says that a shadow takes one step down.
- Seen: `099999366690`. The back post's last column is lit, down to the ground. So it is at scales
  3, 9, 15 and 31, and at scale 3 that's a third of the face. There's no such line at scales 4, 8
  and 32, or at any of these scales once a dot is added to the end of each row.

**3. An `--out` that ends in `/.` is refused.** Run `mkdir o; sprites examples/lift.txt --out o/.`,
as a script might when it joins a folder and a `dirname`.

- Right: it saves in `o`, as it does for `o/./`. Both `.` and `o/./sub` work too.
- Seen: it exits with 3, changes nothing, and says `"(an invalid path, such as one with a name
  that's empty, . or .., or contains a slash)": the path or the operation is invalid`.

### For the owner to decide
- **A save without `--split-shadows` deletes files that it may not have made.** A read-only
  `sheet-shadows.svg` that I wrote by hand was removed with no message, and exit 0. So forgetting the
  option once loses a retouched shadow sheet. This is NOTES.md's open question.
- **A save that's stopped leaves no index,** and so does one that fails, as when `sheet-shadows.ppm`
  is a folder. A game then has nothing to load until the next run. You've accepted this before.
- **Nothing limits memory.** At scale 8, a post of 1,000 layers with a shadow takes 4.6 GB, or
  1.5 GB split. A part with `put dot at -127..128 128 127` takes 2.2 GB even if nothing uses it.
  You've accepted this for sheets, before there were parts.

### Tried, with nothing else found
- All 16 given cases, and a look at both of the warehouse's split sheets.
- 300 random models of nested, turned, painted and sliding parts, at scales 1 to 12. `--show` matched
  a separate version of the rules, and its text drew the same views and shadows. Shadow plus view gave
  the unsplit pixels, split views matched those with no `shadow` line, paint changed no shadow or its
  place, and each SVG matched its PPM.
- The shades of 96,000 pixels, against a separate ray tracer. 35 differed, all in straight views, which
  led to bug 2. Outlines were only checked by eye.
- About 80 odd inputs and commands: byte-order marks, names with quotes or keywords, malformed
  colors and puts, huge ranges, the limit of 128, and one file twice. No cut of examples/lift.txt, at
  any byte, made it panic.
- Links, pipes and folders with the outputs' names, an input with such a name, and `--show` piped
  back in.
- 60 rounds of four saves at once, and 600 runs that were sent a signal at a random time, split and
  unsplit. No index was ever beside the wrong sheets.

## 2027-01-07, a second look, at 8d86a10

Two more bugs, both small. Neither loses data or breaks a rule that must always hold. The code hasn't
changed since the review above, so its three bugs are still open.

### Bugs, worst first

**1. A drop of one cube is outlined behind an edge, but not beside one.** Draw this at scale 4:

    material a 000000 333333 666666 999999 cccccc
    model stud
    layer
    aaa
    aaa
    aaa
    aaa
    layer
    ...
    ...
    ...
    .a.

Here are the south view's rows 5 to 2 pixels above the anchor, with one digit for each pixel's color.

    Seen              Right
    0cccc0000cccc0    0cccc0000cccc0
    0cccccccccccc0    0ccc0cccc0ccc0
    0cccccccccccc0    0ccc0cccc0ccc0
    0ccc9999969cc0    0ccc9999969cc0

- Right: the stud's top is a whole cube above the floor on its left and right too. NOTES.md gives an
  outline to "a jump in depth as large as a drop of one cube". A stud of two cubes gets those sides.
- Seen: the top runs into the floor, in the same shade, under a dark bar that joins nothing. So it is
  at every scale from 2 to 32, and between the treads of stairs that are seen from the side. If you
  like that look, it's NOTES.md that should change.

**2. The mistake that's shown isn't always the first.** Draw this, whose second layer lacks a row:

    material a 111111
    model m
    layer
    aa
    aa
    layer
    aa
    layer
    aa
    aq

- Right: line 6, the short layer. NOTES.md says that "only the first mistake is shown".
- Seen: line 10, the `q`. Line 6 is reported once that's mended. Both are real mistakes, so this only
  changes the order in which they're found.

### For the owner to decide
- **A private index doesn't stay private.** After `chmod 600` on all three files, the next save leaves
  the sheets at 600 and the index, with its models' names, at 644. NOTES.md says so.

### Tried, with nothing else found
- Outlines, crevices and shades of 660,000 pixels of random models, against a separate renderer, at
  scales 1 to 9 and 12. No outline was false or had the wrong material, and the only missing ones were
  bug 1. Where a pixel's middle is exactly on a boundary, I accepted either side. 55 shades still
  differed, all on a cube's edge in a straight view at an odd scale, like bug 2 of the review above.
- 6,000 copies of the examples with one or two typing slips, and each kind of line ending, against a
  separate reader. They agreed on which files have a mistake, and on its line but for 25 cases of bug 2.
- 128 random files, over every scale, against builds from before parts and from before split shadows.
  The three files were the same, byte for byte, and stayed so when the grids were padded with air.
  Models that look the same after a quarter turn never took more than two places.
- The SVGs in Chromium, up to one of 96 MB. Each matched its PPM. README.md's `draw`, given the
  warehouse's split sheets, made exactly the unsplit views.
- 1,850 saves with an I/O error, a full disk or a kill at one system call, taking each in turn, over
  split and unsplit folders. No index was beside the wrong sheets, exit 0 always meant a whole save,
  and the next run mended the folder and left no stray file.
- 5,000 models, a typed grid of 128 cubes a side, and parts nested 500 deep each took under 4 s. A room
  of 3,500 puts with 30 frames took 27 s, for 47 million pixels. Views filled 61% to 96% of a sheet.
- About 35 odd paths and outputs, with links, `..`, bytes that aren't UTF-8, and a full standard output.
  `--out new/../o`, where there's no `new`, is fairly refused, but its message blames package.stet.

I ran as root, so I didn't try a folder that can't be written.
