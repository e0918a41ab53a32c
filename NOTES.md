# Notes

## Rules that must always hold
1. The axis points the same way in space all year.
2. An eclipse is listed only when its shadow falls on something that I can see, and every shadow that I can see is listed.
3. Rings seen exactly edge-on never leave stray pixels or blank the picture.
4. Every shadow is where the Sun would put it, and no shadow makes anything brighter.
5. The rings' unlit face shows only the light that gets through them: it's never brighter than the lit face, and an opaque ring is dark there.
6. A planet that can't exist is refused with the reason, and a run that fails never damages my files.
7. An unshadowed ring never shows a gap or a clump that I didn't give it.
8. No eclipse that's sought in the span is missed or taken twice before the search stops, however small the moon or grazing the shadow.
9. A found eclipse is named only when its shadow falls on a visible pixel of its own view, and is passed over only when none of its five moments shows it.
10. Giving any view's printed day to `--day`, with the same viewpoint, size, field and choice of `--dome`, draws the same view, with the same season and shadows.
11. A dome picture is pure black at every pixel whose center is more than half the size from the picture's center. Every other pixel is exactly as in the same day's view on a plate, apart from the plate's lettering. The corners can't be seen, so rules 2 and 9 apply to the circle alone.
12. Two descriptions that give every latitude the same color draw the same globe, to within one level in 255, however their bands are cut up or covered.

## Other rules that a user would notice
- Every shadow that one body casts on another is an eclipse, including the globe's on the rings and the rings' on the globe. Those that involve a moon are listed first.
- From the Sun, the globe, the moons and opaque rings hide their own shadows exactly, so those are neither drawn nor listed. A translucent ring's shadow is seen through the ring, and is listed.
- The rings have no thickness, so they fade as they close, and vanish when they're exactly edge-on to the viewer. Their shadow is then still drawn and listed. At an exact equinox they get no sunlight, and cast no shadow.
- A ring, a globe, a moon or a shadow that's narrower than a pixel counts for just the part of each pixel that it covers. So the narrower it is the fainter, until it rounds to nothing. Such a ring is an unbroken line at any opening, and so is its shadow.
- The Sun is a point, and very far away, so shadows have sharp edges and there's no annular eclipse. The planet's orbit is a circle, and the views have no perspective.
- A faint light from the viewer shows night sides and shadowed rings. Nothing else lights them: there's no glow from the rings on the globe, or from the globe on the rings.
- A shadow is visible if it changes a pixel by even one level in 255. Where shadows only do that together, the one that takes the most light is counted. A larger `--size` can list an eclipse that a smaller one doesn't.
- Where shadows overlap, the light is put down to the globe first, then the rings, and then the largest moon. A moon's shadow that's wholly inside the globe's, an opaque ring's or a larger moon's is neither drawn nor listed. But one that all but touches the edge of the ring's shadow may darken a pixel there a little, and then it's listed.
- For `--find`, two bodies that overlap each eclipse the other. An equinox doesn't split an eclipse of or by the rings in two, but any other break does.
- At a tilt of 0 or 180, `--find` counts no eclipses of or by the rings, not even as passed over. A ring of opacity 0 is part of the sheet that it times.
- A run with several faults is refused for just one. Asking `--dome` for several views comes before any other clash of options and before the limit of 1,000, and the reason names `--dome`. A bad span, `--of` or `--on` comes before a moon that's too fast for `--find`, and that reason names the first such moon and its `period`.
- The north pole is the one that the tilt is measured to, even past 90°. A moon with an inclination over 90° goes round backward.
- By default, a view takes in the rings and the moons that orbit within 2 radii of their edge. A moon that's out of the view still casts shadows in it.
- Rings get fine ringlets, which change only their color. The clouds don't turn from day to day.
- A pole's letter or a moon's name is left out if there's no empty sky for it. The small map of the orbit never follows the Sun, and is seen from at least 25° off its plane.
- A caption rounds its latitudes to a tenth. Where that would put the Sun over 0° or say "beyond 90°", it says just "Sun almost over the equator". At an exact equinox, and all year at a tilt of 0 or 180, it says "Sun over the equator".
- Since their days are rounded, views that are spread less than 0.0001 day apart can repeat a day, round up to the span's end, or round past an equinox or a solstice.
- The plate's font has only ASCII and the degree sign. It leaves accents off, and draws a box for anything else. The printed list has names in full.
- The plate, or the dome picture, is a PPM whatever it's called, and replaces any file of that name but the planet's own.
- There are at most 1,000 views, and 100 million pixels in all of them. That takes a minute or two on four cores, and about 1.5 GB. Hundreds of rings, or of moons, take several times as long.
