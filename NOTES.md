# Notes

## Open questions about the spec
- **What counts as an eclipse?** The spec doesn't say whether it takes a moon. Every shadow that one body casts on another is listed, including the globe's on the rings and the rings' on the globe. Those that involve a moon come first.
- **Should rings that are exactly edge-on show as a line?** The spec only forbids stray pixels. Here the rings have no thickness, so they fade as they close, and then vanish.
- **Where does the viewer stand?** The spec doesn't say. By default the viewer is fixed in space, since that shows that the axis doesn't move.

## Rules that must always hold
1. The axis points the same way in space all year.
2. An eclipse is listed only when its shadow falls on at least one pixel that I can see, and every shadow that I can see is listed.
3. Rings seen exactly edge-on never leave stray pixels or blank the picture.
4. Every shadow is where the Sun would put it, and no shadow makes anything brighter.
5. The rings' unlit face shows only the light that gets through them: it's never brighter than the lit face, and an opaque ring is dark there.
6. A planet that can't exist is refused with the reason, and a run that fails never damages my files.
