# Notes

## Open questions about the spec
- **Do shadows fall on the ground too?** A ground shadow needs a color, and every visible pixel has
  to be a supplied shade. So a model always shadows itself, and shadows the ground only if a
  `shadow` line supplies that color.
- **What is a clear pixel in a PPM,** which has no transparency? It's a key color that no visible
  pixel has, and the index names it.
- **Which ground point is the anchor?** The middle of the typed grid, under its bottom layer.
- **Should a sheet have a largest size?** It has none. With a ground shadow, a post of 200 cubes at
  scale 32 takes 3 GB, and one of 1000 is killed for lack of memory, with no message. The last sheet
  is left alone. A limit such as 16,384 pixels a side would refuse it, but also some that work now.
- **Should a failed save keep the last index?** After a full disk or a crash, there may be sheets
  with no index until the command is run again. Writing all three files aside first would make that
  rarer, and take twice the space.
- **Should a ramp of more than five shades be a mistake?** It's accepted, and only its darkest shade
  and its four lightest are used.
- **Should a row that spells `layer` be a mistake?** It's read as the word, so it can split a layer
  in two with no warning. That takes a model five wide, with the materials l, a, y, e and r.

## Rules that must always hold
1. Every visible pixel is one of the shades that I supplied.
2. Cutting a view out of the sheet, where the index says, gives me that whole view and nothing else.
3. Two views share a place exactly when they match pixel for pixel.
4. Different views never overlap.
5. Each view's anchor marks the same ground point, so my model doesn't jump as it turns.
6. I never get an index beside a sheet that it doesn't describe.
7. A typing mistake is reported with its line, and leaves my last sheet alone.

## Other rules
- The camera looks down at about 30 degrees, with no perspective. Edges are rounded to suit the pixel
  grid, which changes a model's width by under 7% between a straight view and a diagonal one.
- A cube gets a pixel if it covers that pixel's middle. A middle that's exactly on an edge goes to
  the same side in every facing, so a view can sit half a pixel right of its anchor, or above it.
- The sun is high, on the viewer's left and in front, and stays there as a model turns.
- A crevice reaches a third of a cube from an inside corner, so at scales 1 and 2 few pixels get one.
- An outline is one pixel wide. It lies on the far side of a silhouette, or of a jump in depth as
  large as a drop of one cube, and has the nearer material's darkest shade.
- A ramp that runs out of steps stays at its darkest.
- Views that share a place may have different anchors, and an anchor may lie outside its view.
- `ppm_key` is #ff00ff, or the next color down that isn't a supplied shade.
- A material is one letter from a to z or A to Z, and has to be given above its first use, in that
  file or an earlier one. A letter, a model's name or the shadow can't be given twice.
- A file is UTF-8, and its lines end in LF, CR LF or CR. Any other encoding is refused as a file that
  can't be read, with no line number.
- A color is six hex digits, and its # is optional. A model's name is one word.
- A layer is repeated at most 1000 times. Otherwise only memory limits a model's size.
- A row that's just `layer`, `model`, `material` or `shadow` is read as that word, and not as cubes.
- A model with no cubes is a mistake, and so is a run with no models. Only the first mistake is shown.
- A save is refused, and changes nothing, if one of its three files is a symbolic link. The folder
  itself may be one.
- A save keeps the sheets' permissions, but the index gets those of a new file.
