# Notes

## Rules that must always hold
- Every visible pixel is one of the shades that I supplied.
- Cutting a view out of the sheet, where the index says, gives me that whole view and nothing else.
- Two views share a place exactly when they match pixel for pixel, and any others never overlap.
- My model never jumps. Each view's anchor marks the same ground point as it turns, and sliding a
  piece, or adding another after the rest, doesn't move the rest in any facing.
- Each frame of a built model gets exactly the pixels and anchors that its `--show` text would get.
- Drawing a shadow and then its view, with their anchors on one point, gives exactly the pixels that
  I get without `--split-shadows`.
- Repainting a model never changes its shadows.
- I never get an index beside a sheet that it doesn't describe.
- A typing mistake is reported with its line, and leaves my last sheet alone.

## Other rules
- A cube gets a pixel if it covers that pixel's middle. A middle that's exactly on an edge goes to
  the same side in every facing, so a view can sit half a pixel right of its anchor, or above it.
- A pixel on the very edge of a face is lit or shadowed as that face is just inside the edge.
- In a diagonal view, a jump in depth between left and right neighbors has to be about a pixel larger
  than a drop of one cube to get an outline, so that panels aren't speckled.
- Views that share a place may have different anchors, and an anchor may lie outside its view.
- A shadow with no pixels has its anchor at 0, 0, whatever grid its model is on. If no shadow has
  a pixel, their sheet is one clear pixel, so that it can still be opened.
- `ppm_key` is #ff00ff, or the next color down that isn't a supplied shade or the shadow color.
- A material is one letter from a to z or A to Z, and has to be given above its first use, in that
  file or an earlier one. A letter, a name or the shadow can't be given twice.
- A file is UTF-8, and its lines end in LF, CR LF or CR. Any other encoding is refused as a file that
  can't be read, with no line number.
- The limit of 128 is on the cubes that a put brings. Air, bases and the host's typed cubes may reach
  further. A put in a part is measured from the part's anchor, and again wherever the part is put.
- A number in `at` is digits, with or without a minus sign.
- A range such as `3..3` gives one frame, numbered 0, and so can't be mixed with a longer range.
- Layers of only air may give a base to a model that has puts.
- In `paint`, both letters of a pair need shades above that line. Two letters may get the same paint.
- `--show` prints no materials and no repeats. It takes a whole model or part, and not `NAME.0`.
- A row that's just `layer`, `model`, `material` or `shadow` is read as that word, and not as cubes.
  So `--show` gives a frame that has such a row one more column of air on each side.
- A model or part with no cubes is a mistake, and so is drawing with no models.
- Only the first mistake is shown. A layer with too few rows, too many or none comes after any mistake
  among its own rows, and before any on or below the next `layer` line.
- A save that fails or is cut short may leave sheets with no index, until the command is run again.
- A save is refused, and changes nothing, if a file that it would write is a symbolic link. The
  folder itself may be one.
- A final `/.` in `--out` changes nothing, so `o/./.` is `o` and `./.` is `.`.
- A save without `--split-shadows` removes the two shadow files whoever made them, but leaves an
  input, a link or a folder that has one of their names.
- A save keeps the sheets' permissions, but the index gets those of a new file.
