# Seasons of a Ringed Planet

Draws a tilted, banded planet through its year, with translucent rings, moons and the shadows that they cast on one another. It saves a captioned plate of views as a PPM picture, and prints the eclipses that can be seen in each.

Build it with `stet build -o tmp/seasons`, and then try:

    # Twelve views of a planet that lies on its side, from a fixed point in space.
    tmp/seasons planets/sideways.json -o plate.ppm

    # Saturn from near the Sun, with its rings opening and closing.
    tmp/seasons planets/saturn.json -o saturn.ppm --follow-sun --azimuth 25 --elevation 0

    # One day, large enough to project.
    tmp/seasons planets/sideways.json -o day.ppm --day 300 --size 1080

The last one prints:

    1. Northern spring
      Day 300: Sun over 29.7°N, never sets beyond 60.3°N
      Rings: lit face
      * Shadow of Ember on the globe (1,419 pixels)
      * Shadow of the rings on the globe (8,405 pixels)
      * Shadow of the globe on the rings (8,305 pixels)

`--help` lists the options. With `--azimuth 0 --elevation 0`, any planet's rings are exactly edge-on. The exit code is 2 for a bad planet or option, and 3 if the plate or the list couldn't be written.

## Describing a planet
A planet is a JSON file, like those in planets/. Lengths are in the planet's equatorial radii, angles in degrees and times in days. Day 0 is the northern spring equinox. Colors are written as in CSS. The fields in **bold** are required.

| Field | Meaning |
|-|-|
| **`name`**, **`year`** | Its name, and the length of its year |
| **`tilt`** | The angle of its axis, from 0 (upright) through 90 (on its side) to 180 |
| `flattening` | How much shorter it is through the poles, from 0 to less than 1 |
| `color` | Its clouds, where there's no band |
| `bands` | Each has latitudes **`from`** and **`to`**, and a **`color`**. A later one covers an earlier one |
| `rings` | Each has an **`inner`** and an **`outer`** radius, an **`opacity`** from 0 to 1 as seen face-on, and a `color`. They can't overlap |
| `moons` | Each has a **`name`**, a **`radius`**, the radius of its **`orbit`**, a **`period`** and a `color`. Its orbit may have an `inclination` to the equator, and a `node`, where it crosses going north, counted from the Sun's direction on day 0. `phase` is how far past the node it is on day 0 |

## How sure it is
Proved:
- The axis points the same way all year: a viewer who is fixed in space sees it from exactly the same direction, and the same way up, on every day. That it has the tilt that was asked for is only tested.
- A pixel counts toward an eclipse exactly when giving back the light that the shadow took would change its color. A view's eclipses are just those with at least one such pixel, and their counts are right. Tracing how much light each shadow takes, turning light into a color, putting the pixels on the plate and wording the list are only tested.
- When the rings are edge-on to the viewer, the step that draws them adds nothing to a pixel, and hides nothing behind them. That the right viewpoints count as edge-on is only tested.
- When the Sun is straight behind the viewer, tracing a line of sight records no shadow cast by the globe or by a moon. That the right viewpoints count as being there is only tested.

Only tested:
- From the Sun, an opaque ring's shadow isn't listed, and a translucent ring's is. From anywhere, a pixel counts toward an eclipse only where a separate model sees that shadow.
- Shadows fall where a separate model puts them, along 400,000 lines of sight, and don't make anything brighter.
- The rings' unlit face is never brighter than the lit one, and nearly closed rings make a line and not a row of dots.
- A ring that's narrower than a pixel gives each pixel the light of the part that's in it, at any opening, to within one level and a tenth of the ring's light nearby. Narrow rings and their shadows are even lines across the globe too.
- Captions and labels don't cover anything in a view.
- A run that fails leaves the old plate or the new one, and never overwrites the planet.

The planet and the options are checked at run time, as they're read.
