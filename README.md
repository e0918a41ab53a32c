# Seasons of a Ringed Planet

Draws a tilted, banded planet through its year, with translucent rings, moons and the shadows that they cast on one another. It saves a captioned plate of views as a PPM picture, and prints the eclipses that can be seen in each.

Build it with `stet build -o tmp/seasons`, and then try:

    # Twelve views of a planet that lies on its side, from a fixed point in space.
    tmp/seasons planets/sideways.json -o plate.ppm

    # Saturn from near the Sun, with its rings opening and closing.
    tmp/seasons planets/saturn.json -o saturn.ppm --follow-sun --azimuth 25 --elevation 0

    # One day, large enough to project.
    tmp/seasons planets/sideways.json -o day.ppm --day 300 --size 1080

The last one prints:

    1. Northern spring
      Day 300: Sun over 29.7°N, never sets beyond 60.3°N
      Rings: lit face
      * Shadow of Ember on the globe (1,419 pixels)
      * Shadow of the rings on the globe (8,405 pixels)
      * Shadow of the globe on the rings (8,305 pixels)

`--help` lists the options. The viewer is fixed in space unless you give `--follow-sun`, and `--day` can't go with `--views`, `--find`, `--from` or `--to`. With `--azimuth 0 --elevation 0`, any planet's rings are exactly edge-on. The exit code is 1 if `--find` has nothing to show, 2 for a bad planet or option, and 3 if the plate or the list couldn't be written.

Each view is of exactly the day in its caption, so giving that to `--day` draws it again. A day that you give is printed in full. Those of views spread round the year are rounded to four decimals, except at a whole number of quarter years, which stays an exact equinox or solstice.

The default view takes in all of the rings, and draws no dot for a globe that's too small to show. The globe can round to black if the rings reach more than about 25 radii for each pixel of `--size`, which is 12,000 radii by default, or if it's flattened to less than a thirteenth of a pixel. An edge-on view is then empty. `--field` gives a closer view.

## Finding the moons' eclipses
The views are spread evenly over a span, from `--from DAY` (default 0) to `--to DAY` (default a year later, and at most 1,000,000). With `--find`, the command chooses days in the span that show eclipses of or by moons. `--of` keeps one caster and `--on` one receiver, named exactly as in the captions.

    tmp/seasons planets/sideways.json -o found.ppm --find --of Ember --on "the globe" --from 200 -n 1

That prints:

    1. Northern spring
      Found: Ember on the globe, day 201.0193 to 201.2515
      Day 201.1354: Sun over 19.9°N, never sets beyond 70.1°N
      Rings: lit face
      * Shadow of Ember on the globe (297 pixels)
      * Shadow of the globe on the rings (3,708 pixels)
      * Shadow of the rings on the globe (2,195 pixels)

    Shown: 1. Passed over: 0.

- An eclipse lasts while some line of sunlight passes through the caster and then the receiver, counting the rings as one sheet. It's cut at the span's ends, and ignored if it's then shorter than 0.001 day.
- Eclipses are taken in order of printed start, then caster, then receiver, until `--views` of them are shown. Each is tried 5, 3, 7, 1 and 9 tenths of the way through, and is shown at the first moment when your view lists it and no moons overlap. If there's none, it's passed over. If no eclipse is shown, no plate is written.
- `--find` may choose a shadow that changes just one pixel by one level. The caption gives its size.
- `--find` refuses a planet that has any moon whose `period` is under 0.001 day, whatever `--of` and `--on` say. Without `--find`, it's drawn.
- With `--find`, `--from` or `--to`, every view's day is rounded to four decimals, even at a quarter year.

On four cores, a dozen on either sample take about a second. Passing over a sample's whole year takes a second too, or up to 20 with a very large `--size` or `--field`. A search may take minutes when the rings are within a millionth of a degree of edge-on, but not exactly so: 6 seconds at the default size, 24 at 1080 and two minutes at 2886.

## One round picture for a dome
`--dome` saves one view alone, exactly `--size` pixels wide and high, as a circle that touches all four sides. It has black corners, a sharp rim and no lettering. The caption is printed as usual.

    tmp/seasons planets/sideways.json -o dome.ppm --dome --day 300 --size 1080

    # A close view of the next shadow of Ember that falls on the globe inside the circle.
    tmp/seasons planets/sideways.json -o dome.ppm --dome --find --of Ember --on "the globe" --from 200 --field 1.3

- `--views` defaults to 1, so without `--day` or `--find` it shows the span's first day. `--views` above 1, or more than one `--day`, is refused.
- The view is the plate's, cropped and not shrunk. A close `--field` can leave a shadow partly or wholly in the corners. The caption counts only the pixels in the circle, and `--find` looks only there.

## Describing a planet
A planet is a JSON file, like those in planets/. Lengths are in the planet's equatorial radii, angles in degrees and times in days. Day 0 is the northern spring equinox. Colors are written as in CSS. The fields in **bold** are required.

| Field | Meaning |
|-|-|
| **`name`**, **`year`** | Its name, and the length of its year |
| **`tilt`** | The angle of its axis, from 0 (upright) through 90 (on its side) to 180 |
| `flattening` | How much shorter it is through the poles, from 0 to less than 1 |
| `color` | Its clouds, where there's no band |
| `bands` | Each has latitudes **`from`** and **`to`**, and a **`color`**. A later one covers an earlier one. Their edges are soft and wavy, and where two meet, their own colors blend |
| `rings` | Each has an **`inner`** and an **`outer`** radius, an **`opacity`** from 0 to 1 as seen face-on, and a `color`. They can't overlap |
| `moons` | Each has a **`name`**, a **`radius`**, the radius of its **`orbit`**, a **`period`** and a `color`. Its orbit may have an `inclination` to the equator, and a `node`, where it crosses going north, counted from the Sun's direction on day 0. `phase` is how far past the node it is on day 0. A moon can't touch the globe: `orbit` less `radius` must be at least 1.000000001, which leaves a gap of a billionth of the planet's radius. Two moons can't overlap on a day that's shown, though they may on others, and may pass through rings. None can be named exactly "the globe" or "the rings", though "The Globe" is allowed. Moons whose names are the same, or differ only in case, are refused |

## Limits
- `--find` may not notice a break of less than a millionth of a day in an eclipse. It doesn't refuse a very short year, and with one of about a millionth of a day it can join many eclipses into one.
- Two moons that exactly touch each other may be drawn or refused.

## How sure it is
The proofs are about runs that finish, and they don't reach the geometry or the amounts of light. Those are tested against a separate model, in src/model.tests, on drawn planets, days and viewpoints. It shares only the clouds' waves and streaks, and the ringlets, with the program.

A pixel *counts toward* an eclipse when the program finds that the shadow shows there. Those are the pixels that a caption counts. Where a rule is proved of one *step*, it's only tested that the rest of the program gives that step the right things and keeps its answer.

**The axis**
- Proved: a viewer who is fixed in space has exactly the same line of sight, scale, globe, bands and rings on every day, and the same places for N and S. The axis on the small map doesn't depend on the day, even with `--follow-sun`.
- Only tested: that the axis has the tilt that was asked for, that it stays put in the views with `--follow-sun`, and that the pixels, the letters and the map are drawn where the model has them.

**The clouds**
- Proved: the step that lets later bands cover earlier ones leaves no two that overlap.
- Only tested: each place blends the colors that were given to the latitudes near it, and no other. Two descriptions that give every latitude the same color draw the same globe, to within one level.

**A caption's day and Sun**
- Only tested: that a printed day reads back as the day that was drawn, so that `--day` gives the same view, season and shadows, and that a view at a quarter of the year is an equinox or a solstice.
- Only tested: the latitudes are right to a tenth, and a caption never puts the Sun over 0° or says "beyond 90°".

**The list of eclipses**
- Proved: a view's eclipses are just those that a pixel of its picture counts toward, each once and with the right number of pixels.
- Proved: the step that finishes a pixel counts it toward each shadow that changes its color, going by the light that was recorded as lost. Where shadows only change it together, it counts one of them. It counts no others.
- Proved: a view's caption has one line for each of its eclipses and for no other, and says "No eclipse is visible" just when there's none. A run that succeeds prints those captions in order, then the counts if it had `--find`, and nothing else. The plate or the dome picture is made from the same views, which are of the planet that was read, at the size that was given. The step that sets a caption for the plate leaves out no entry.
- Only tested: the wording of a line, including its names and numbers, turning light into a color, and working out the days and the viewpoint from the options. So is laying out the plate: long lines lose no letters, each view has its own caption, labels and map, and those cover nothing in it.
- Only tested: a pixel counts toward an eclipse only if the model sees that shadow within a sixth of a pixel of it. On the planets that are tried, it does count if the model's shadow covers a seventh of it and darkens it by two levels, though a sliver that size can be missed on others. A moon that's out of the view changes no pixel that doesn't count toward its eclipse.

**Finding eclipses**
- Proved: a view is named for an eclipse only if a pixel of its own picture counts toward that eclipse, so that it's listed there too. The name goes right under the title. The step that searches shows no more than it was asked for, and uses no day on which it finds that moons overlap.
- Proved: the step that chooses an eclipse's moment tries the five in order, and takes the first that passes its check. That check traces only the pixels where the shadow could be. It's only tested that the five days are right, that the check misses nothing that the whole picture lists, and that the count of those passed over is right.
- Proved: the step that times one body's eclipses of another only moves forward, so each starts no earlier than the last one ended.
- Proved: no planet is searched that has a moon whose period is under 0.001 day, and the step that checks the periods refuses no other.
- Only tested: that no eclipse is missed, split or taken twice, their order, and `--of` and `--on`. Starts and ends are checked against the model to a millionth of a day, and the search against one in even steps. That includes tiny moons, grazing shadows, and moons that pass through the rings or each other.

**The dome picture**
- Proved: the file that's saved is a PPM of one view, `--size` pixels wide and high, and has nothing else. Every pixel whose center is more than half the size from the picture's center is pure black. Every other is the same as in the square view that a plate is made from.
- Proved: its caption lists an eclipse, and a search names one, only if a pixel in the circle counts toward it. No pixel outside the circle is counted.
- Only tested: that a saved plate has those same pixels, that a search misses no shadow in the circle, and the reason that's given for refusing several views.

**Shadows**
- Proved: when the Sun is straight behind the viewer, the step that traces a line of sight records no shadow cast by the globe or by a moon.
- Only tested: that the right viewpoints count as being there, and that a whole view from there lists a translucent ring's shadow and no other.
- Only tested: shadows fall where the model puts them, along 400,000 lines of sight. Along 200,000 more, each gets as much light as the model gives it, and each shadow takes as much. Whole pixels are within a level of the model's, or by an edge, within a quarter of its contrast.
- Only tested: a moon's shadow that's narrower than a pixel takes the model's light from each pixel, to within a level and a quarter of that light. A globe or a moon that's smaller than a pixel is within two levels of the model's.
- Only tested: an opaque ring lets no sunlight through, and the shadow of a moon or of edge-on rings makes no pixel brighter.

**The rings**
- Proved: when they're edge-on to the viewer, the step that draws them adds no light and hides nothing. A line of sight then records shadows only on the solid body that it meets, and gets no light if it meets none.
- Only tested: that the right viewpoints count as edge-on, and that the picture is then that of a planet without rings, except in their shadow.
- Only tested: the unlit face is never drawn brighter than the lit one, and has no sunlight if the ring is opaque. Nearly closed rings make a line and not a row of dots.
- Only tested: a ring that's narrower than a pixel gives each pixel the light of the part that's in it, at any opening, to within one level and a tenth of the ring's light nearby. Narrow rings and their shadows are even lines across the globe too.

**Your planet and your files**
- Checked at run time: the planet and the options, as they're read. It's proved that those checks let through no ring that's inside the globe, no moon that's inside it or touches it, and no rings that overlap. That a moon's least gap is just a billionth, the other limits, that moons which overlap in a view are refused, the reasons that are given, and that a good planet is accepted are only tested.
- Proved: a run changes no file except by one save of `--out`, after finding that it isn't the planet's file. A run that's refused or has nothing to show saves nothing, and one that succeeds has saved its plate or dome picture.
- Only tested: that a crash, a power cut or a failing disk during that save leaves the old plate or the new one.
