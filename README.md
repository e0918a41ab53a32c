# Seasons of a Ringed Planet

This command is for a planetarium presenter who wants to show what seasons mean on a tilted planet, even one that lies on its side. You describe the planet's tilt, cloud bands, rings and moons in a small file. The command draws it through its year, with all the shadows that the globe, the rings and the moons cast on one another. It saves a *plate*, which is one PPM picture with a grid of captioned views, and it prints the eclipses that can be seen in each view.

## Drawing a plate round the year
Run these two commands in this folder. The first builds the program, and the second draws a sample planet four times in its year.

    stet build -o tmp/seasons
    tmp/seasons planets/sideways.json -o plate.ppm --views 4

The second saves plate.ppm, and prints the captions:

    1. Northern spring equinox
      Day 0: Sun over the equator
      Rings: edge-on to the Sun, so dark
      * Shadow of Iris on the globe (105 pixels)

    2. Northern summer solstice
      Day 900: Sun over 82°N, never sets beyond 8°N
      Rings: lit face
      * Shadow of Ember on the rings (180 pixels)

    3. Northern autumn equinox
      Day 1800: Sun over the equator
      Rings: edge-on to the Sun, so dark
      No eclipse is visible

    4. Northern winter solstice
      Day 2700: Sun over 82°S, never sets beyond 8°S
      Rings: unlit face
      * Shadow of Ember on the rings (153 pixels)

Each line with a star is an eclipse, and says how many pixels of the view its shadow darkens. Iris and Ember are this planet's moons. Without `--views`, a plate has twelve views. You can also choose the viewpoint, the days and the size:

    # This shows Saturn from near the Sun, with its rings opening and closing.
    tmp/seasons planets/saturn.json -o saturn.ppm --follow-sun --azimuth 25 --elevation 0

    # This shows one day, large enough to project.
    tmp/seasons planets/sideways.json -o day.ppm --day 300 --size 1080

`--help` lists the options. The viewer is fixed in space unless you give `--follow-sun`, and `--day` can't go with `--views`, `--find`, `--from` or `--to`. With `--azimuth 0 --elevation 0`, any planet's rings are exactly edge-on. The exit code is 1 if `--find` has nothing to show, 2 for a bad planet or option, and 3 if the plate or the list couldn't be written.

Each view is of exactly the day in its caption, so giving that to `--day` draws it again. A day that you give is printed in full. Those of views spread round the year are rounded to four decimals, except at a whole number of quarter years, which stays an exact equinox or solstice.

## Finding the moons' eclipses
The views are spread evenly over a span, from `--from DAY` (default 0) to `--to DAY` (default a year later, and at most 1,000,000). With `--find`, the command chooses days in the span that show eclipses of or by moons. `--of` keeps one caster and `--on` one receiver, named exactly as in the captions.

    tmp/seasons planets/sideways.json -o found.ppm --find --of Ember --on "the globe" --from 200 -n 1

That prints:

    1. Northern spring
      Found: Ember on the globe, day 201.0193 to 201.2515
      Day 201.1354: Sun over 19.9°N, never sets beyond 70.1°N
      Rings: lit face
      * Shadow of Ember on the globe (297 pixels)
      * Shadow of the globe on the rings (3,708 pixels)
      * Shadow of the rings on the globe (2,195 pixels)

    Shown: 1. Passed over: 0.

- An eclipse lasts while some line of sunlight passes through the caster and then the receiver, counting the rings as one sheet. It's cut at the span's ends, and ignored if it's then shorter than 0.001 day.
- Eclipses are taken in order of printed start, then caster, then receiver, until `--views` of them are shown. Each is tried 5, 3, 7, 1 and 9 tenths of the way through, and is shown at the first moment when your view lists it and no moons overlap. If there's none, it's passed over. If no eclipse is shown, no plate is written.
- `--find` may choose a shadow that changes just one pixel by one level. The caption gives its size.
- `--find` refuses a planet that has any moon whose `period` is under 0.001 day, whatever `--of` and `--on` say. Without `--find`, it's drawn.
- With `--find`, `--from` or `--to`, every view's day is rounded to four decimals, even at a quarter year.

On four cores, a dozen on either sample take about a second. Passing over a sample's whole year takes a second too, or up to 20 with a very large `--size` or `--field`.

## One round picture for a dome
`--dome` saves one view alone, exactly `--size` pixels wide and high, as a circle that touches all four sides. It has black corners, a sharp rim and no lettering. The caption is printed as usual.

    tmp/seasons planets/sideways.json -o dome.ppm --dome --day 300 --size 1080

    # A close view of the next shadow of Ember that falls on the globe inside the circle.
    tmp/seasons planets/sideways.json -o dome.ppm --dome --find --of Ember --on "the globe" --from 200 --field 1.3

- `--views` defaults to 1, so without `--day` or `--find` it shows the span's first day. `--views` above 1, or more than one `--day`, is refused.
- The view is the plate's, cropped and not shrunk. A close `--field` can leave a shadow partly or wholly in the corners. The caption counts only the pixels in the circle, and `--find` looks only there.

## Describing a planet
A planet is a JSON file, like those in planets/. Lengths are in the planet's equatorial radii, angles in degrees and times in days. Day 0 is the northern spring equinox. Colors are written as in CSS. The fields in **bold** are required.

| Field | Meaning |
|-|-|
| **`name`**, **`year`** | Its name, and the length of its year |
| **`tilt`** | The angle of its axis, from 0 (upright) through 90 (on its side) to 180 |
| `flattening` | How much shorter it is through the poles, from 0 to less than 1 |
| `color` | Its clouds, where there's no band |
| `bands` | Each has latitudes **`from`** and **`to`**, and a **`color`**. A later one covers an earlier one. Their edges are soft and wavy, and where two meet, their own colors blend |
| `rings` | Each has an **`inner`** and an **`outer`** radius, an **`opacity`** from 0 to 1 as seen face-on, and a `color`. They can't overlap |
| `moons` | Each has a **`name`**, a **`radius`**, the radius of its **`orbit`**, a **`period`** and a `color`. Its orbit may have an `inclination` to the equator, and a `node`, where it crosses going north, counted from the Sun's direction on day 0. `phase` is how far past the node it is on day 0. A moon can't touch the globe: `orbit` less `radius` must be at least 1.000000001, which leaves a gap of a billionth of the planet's radius. Two moons can't overlap on a day that's shown, though they may on others, and may pass through rings. None can be named exactly "the globe" or "the rings", though "The Globe" is allowed. Moons whose names are the same, or differ only in case, are refused |

## Limits
- `--find` may not notice a break of less than a millionth of a day in an eclipse. It doesn't refuse a very short year, and with one of about a millionth of a day it can join many eclipses into one.
- Two moons that exactly touch each other may be drawn or refused.
- A search may take minutes when the rings are within a millionth of a degree of edge-on, but not exactly so: 6 seconds at the default size, 24 at 1080 and two minutes at 2886.
- The default view takes in all of the rings, and draws no dot for a globe that's too small to show. The globe can round to black if the rings reach more than about 25 radii for each pixel of `--size`, which is 12,000 radii by default, or if it's flattened to less than a thirteenth of a pixel. An edge-on view is then empty. `--field` gives a closer view.

## How sure it is
`stet prove` proves some rules for every planet and every choice of options, in any run that finishes. `stet test --scripts` tests the rest on examples.

These rules are proved:
- For a viewer who is fixed in space, the line of sight, the scale and the planet's shape, bands and rings are the same on every day, so the axis can't turn.
- A caption lists just the eclipses that the program found in the pixels of its own view, each once. The picture that's saved and the captions that are printed come from the same views.
- `--find` names an eclipse only if that view lists it too, and it never searches a planet with a moon whose period is under 0.001 day.
- A dome picture is one view of the size that you gave. It's pure black outside its circle and the same as the square view inside it, and it lists no shadow that's only in the corners.
- The checks on a planet's file let through no ring that's inside the globe, no rings that overlap and no moon that touches the globe.
- A run changes no file except by saving `--out` once, after finding that it isn't the planet's file. A run that's refused or has nothing to show saves nothing.

These are only tested:
- The axis has the tilt that you gave, every shadow is where the Sun would put it, and each pixel has the right color and the right shadows. The tests compare random planets with a separate, slow model, and allow small errors at edges. A shadow that's only a sliver of a pixel can be missed.
- No shadow makes anything brighter, and the rings' unlit face is never brighter than the lit one. Edge-on rings leave no stray pixels, and narrow rings are unbroken lines.
- `--find` misses no eclipse, takes none twice, and gets their times and their order right.
- The days and the viewpoint are those that you asked for, and a printed day draws the same view again. The captions' words and numbers are right, and the plate's lettering covers nothing.
- A good planet is accepted, and a bad planet or option is refused with the reason.
- A crash, a power cut or a failing disk during the save leaves the old picture or the new one.
