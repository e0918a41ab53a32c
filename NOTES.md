# Notes

## Open questions about the spec
- Should `--find` refuse a very short `year`, as it does a very short `period`? A year of 0.000001 day sends the Sun round once in each of the search's shortest steps, so even a slow moon gets "Found: M on the globe, day 0 to 1". It isn't refused, since no such limit was asked for.

## Rules that must always hold
1. The axis points the same way in space all year.
2. An eclipse is listed only when its shadow falls on something that I can see, and every shadow that I can see is listed.
3. Rings seen exactly edge-on never leave stray pixels or blank the picture.
4. Every shadow is where the Sun would put it, and no shadow makes anything brighter.
5. The rings' unlit face shows only the light that gets through them: it's never brighter than the lit face, and an opaque ring is dark there.
6. A planet that can't exist is refused with the reason, and a run that fails never damages my files.
7. An unshadowed ring never shows a gap or a clump that I didn't give it.
8. No eclipse that's sought in the span is missed or taken twice before the search stops, however small the moon or grazing the shadow.
9. A found eclipse is named only when its shadow falls on a visible pixel of its own view, and is passed over only when none of its five moments shows it.
10. Giving any view's printed day to `--day`, with the same viewpoint, size, field and choice of `--dome`, draws the same view, with the same season and shadows.
11. In a dome picture, every pixel whose center is more than half the size from the picture's center is pure black.
12. Every other pixel of a dome picture is exactly as in the same day's view on a plate, apart from the plate's lettering.
13. Two descriptions that give every latitude the same color draw the same globe, to within one level in 255, however their bands are cut up or covered.

## Other rules that a user would notice
- Every shadow that one body casts on another is an eclipse, including the globe's on the rings and the rings' on the globe. Those that involve a moon are listed first.
- From the Sun, the globe, the moons and opaque rings hide their own shadows exactly, so those are neither drawn nor listed. A translucent ring's shadow is seen through the ring, and is listed.
- The rings have no thickness, so they fade as they close, and vanish when they're exactly edge-on.
- A ring that's narrower than a pixel is an unbroken line at any opening, and so is its shadow. It gives each pixel just the light of the part that's in it, so the narrower it is the fainter, until it rounds to black.
- By default the viewer is fixed in space, since that shows that the axis doesn't move.
- The Sun is a point, and very far away, so shadows have sharp edges and there's no annular eclipse. The planet's orbit is a circle, and the views have no perspective.
- A faint light from the viewer shows night sides and shadowed rings. Nothing else lights them: there's no glow from the rings on the globe, or from the globe on the rings.
- At an exact equinox the rings get no sunlight, and cast no shadow. When they're edge-on only to the viewer, their shadow is still drawn and listed.
- A shadow is visible if it changes a pixel by even one level in 255. Where shadows only do that together, the one that takes the most light is counted. A larger `--size` can list an eclipse that a smaller one doesn't.
- A globe or a moon that's narrower than a pixel counts for just the part of each pixel that it covers, and so does its shadow. So the smaller it is the fainter, until it rounds to nothing.
- Where shadows overlap, the light is put down to the globe first, then the rings, and then the largest moon. A moon's shadow that's wholly inside the globe's, an opaque ring's or a larger moon's is neither drawn nor listed. But one that all but touches the edge of the ring's shadow may darken a pixel there a little, and then it's listed.
- Two moons can't overlap on a day that's shown. They may collide on other days, and a moon may pass through a ring. For `--find`, two bodies that overlap each eclipse the other.
- An equinox doesn't split an eclipse of or by the rings in two. Any other break in an eclipse does, though one of less than a millionth of a day may go unnoticed.
- At a tilt of 0 or 180, `--find` counts no eclipses of or by the rings, not even as passed over. A ring of opacity 0 is part of the sheet that it times.
- A dome picture's corners can't be seen, so rules 2 and 9 apply to its circle alone. Its caption counts only the pixels in the circle, and leaves out a shadow that's wholly outside it. So `--find` may choose a later moment than it would for a plate, or pass the eclipse over.
- With `--dome`, asking for several views is refused in words that name `--dome`, even if it's more than 1,000 or the options clash in another way too. `--views 1` still can't go with `--day`.
- When `--find` refuses a moon that's too fast, it names the first such moon and its `period`. A bad span, `--of` or `--on` is reported before that.
- No moon can be named exactly "the globe" or "the rings". `--of` and `--on` match names exactly too, so "The Globe" is a moon.
- The north pole is the one that the tilt is measured to, even past 90°. A moon with an inclination over 90° goes round backward.
- By default, a view takes in the rings and the moons that orbit within 2 radii of their edge. A moon that's out of the view still casts shadows in it.
- Bands get soft edges and slight waves, and rings get fine ringlets. These only change colors, and the clouds don't turn from day to day.
- A pole's letter or a moon's name is left out if there's no empty sky for it. The small map of the orbit never follows the Sun, and is seen from at least 25° off its plane.
- A caption rounds its latitudes to a tenth. Where that would put the Sun over 0° or say "beyond 90°", it says just "Sun almost over the equator". At an exact equinox, and all year at a tilt of 0 or 180, it says "Sun over the equator".
- Since their days are rounded, views that are spread less than 0.0001 day apart can repeat a day, round up to the span's end, or round past an equinox or a solstice.
- The plate's font has only ASCII and the degree sign. It leaves accents off, and draws a box for anything else. The printed list has names in full.
- The plate, or the dome picture, is a PPM whatever it's called, and replaces any file of that name but the planet's own.
- There are at most 1,000 views, and 100 million pixels in all of them. That takes a minute or two on four cores, and about 1.5 GB. Hundreds of rings, or of moons, take several times as long.
