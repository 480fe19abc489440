# Notes

## Open questions about the spec
- **Do shadows fall on the ground too?** A ground shadow needs a color, and every visible pixel has
  to be a supplied shade. So a model always shadows itself, and shadows the ground only if a
  `shadow` line supplies that color.
- **What is a clear pixel in a PPM,** which has no transparency? It's a key color that no visible
  pixel has, and the index names it.
- **Which ground point is the anchor?** The middle of the typed grid, under its bottom layer.

## Rules that must always hold
1. Every visible pixel is one of the shades that I supplied.
2. Cutting a view out of the sheet, where the index says, gives me that whole view and nothing else.
3. Two views share a place exactly when they match pixel for pixel.
4. Different views never overlap.
5. Each view's anchor marks the same ground point, so my model doesn't jump as it turns.
6. I never get an index beside a sheet that it doesn't describe.
7. A typing mistake is reported with its line, and leaves my last sheet alone.
