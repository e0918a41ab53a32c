# Reviews

## 2027-01-08, a second look (696373e)
**One bug found.** The two questions in the review below are still open.

### Bug: bands that meet get a stripe between them that nobody gave
**Input:** this planet, with `--dome --size 201 --azimuth 0 --elevation 0`.

    {"name": "P", "tilt": 0, "year": 100,
     "bands": [{"from": -90, "to": 0, "color": "#8b4513"},
               {"from": 0, "to": 90, "color": "#8b4513"}]}

**The right answer:** a globe that's brown all over, as it is with one such band from -90 to 90. There, the pixel in column 100 of row 99, counting from 0, is (133, 66, 18). README.md says that the planet's `color` is for "where there's no band", and these bands cover every latitude. NOTES.md allows soft edges, but an edge from brown to the same brown is brown.

**What it did:** it drew a pale stripe right round the equator, and exited with 0. That pixel is (141, 118, 113), and 1,073 pixels differ. The stripe comes from the planet's `color`, which is light blue by default. With `"color": "lime"`, the pixel is a green (117, 140, 14).

Other cases that I saw:
- Five brown and red bands from pole to pole, meeting at ±15° and ±40°, get four pale gray stripes that are plain at a glance at size 800. Neither sample has bands that meet.
- With 180 bands of that same brown, each 1° wide, the whole globe is washed out. A pixel that should be (138, 68, 19) is (147, 129, 125).
- README.md says that a later band "covers an earlier one". On a brown planet, give a white band from 0 to 30, and then a brown one from 0 to 30. The white still shows at the edge, as (170, 140, 131) in place of (133, 66, 18).

### What else I tried
- **One scene given in two ways:** 887 random views. Reversing the lists of rings and moons, adding 1,000 years, adding a clear ring and reaching the same viewpoint by `--follow-sun` changed no pixel, and listed the same shadows. Cutting each ring into six changed a pixel by up to 35 levels, and 28 of the lists. In those that I looked at, that was noise at outlines and shadows of one pixel, and no seam.
- **Small against large:** those views at sizes 64 and 512. The larger often lists more, as NOTES.md allows. The most that the smaller missed was 98 pixels of the larger. Two shadows of one pixel were listed only at 64, and both are real slivers.
- **Lettering, by eye:** two plates, one with crowded moons, long names, every ASCII letter and punctuation mark, and days near 1,000,000. Nothing was cut off or covered.
- **Odd text:** CSS's forms of color, odd numbers, repeated, null and misspelled fields, and moons named like options or like a caption's words. Each was read rightly or refused. Two moons whose names differ only in case are refused, which neither README.md nor NOTES.md says.
- **Searches:** Neptune, Pluto, Haumea and a Saturn with 145 moons took 9 s at most, and a span of a million days about 1 s. Passing over 14,000 eclipses on a nearly upright planet, seen from the Sun, took 39 s.
- **Many rings:** a plate with 1,000 of them took 8 s.
- **Files:** a planet from a pipe; `--out` as a pipe, `-` or a hard link to the planet; six runs saving one file at once; and a run interrupted while drawing. Nothing was damaged, and a private plate stayed private.

## 2027-01-08, after `--dome` (d486c01)
**No bug found.**

### What I tried
- **Searches:** 500 random planets, about 3,100 eclipses, against a model written for this review and against `--day` at each of the five moments, for plates and domes. The times, order, moments and counts agreed, but for two runs in which the model was at fault: it split an eclipse at an equinox, and stepped over a real break of 0.0004 day.
- **Lists and domes:** 1,500 random views against a separate ray tracer. Every listed shadow was real. One sliver that's too thin to draw at size 101 went unlisted, as README.md allows, and is listed at 200. Every dome had black corners, and its lit pixels were the plate's.
- **Edge-on rings and the view from the Sun:** 150 planets. No stray pixel, and no hidden shadow listed.
- **Extremes:** 2,000 runs with extreme tilts, flattenings, radii, periods, days, fields and names. None panicked or took over 15 s. A plate of 1,000 views at size 316 took 28 s.
- **Real systems:** Uranus, Saturn and Jupiter with 8 to 16 moons at their real sizes. The slowest search took 40 s.
- **Files and options:** a planet cut short, doubled or with a byte order mark; `--out` as a link to the planet, a link to an old plate, a folder or a missing folder; a full standard output; and `--dome` with clashing options. Nothing was lost, and each refusal had its reason.

### For the owner to decide
README.md or NOTES.md allows both of these.

1. **`--find` can choose an eclipse that no audience could see.** A shadow counts if it changes one pixel by one level, and a dome's only view goes to the first that does. Should a search ask for more than that, or offer a minimum?

   With the planet below, `--dome --size 2048 --find --on "the rings" --from 100` prints "Found: Ganymede on the rings", with "(1 pixel)". Without Ganymede, that day's picture differs in just one color of one pixel: 22 in place of 21.

       {"name": "Jupiter", "tilt": 3.13, "year": 4333, "flattening": 0.065,
        "rings": [{"inner": 1.29, "outer": 1.71, "opacity": 1e-6},
                  {"inner": 1.71, "outer": 1.81, "opacity": 6e-6},
                  {"inner": 1.81, "outer": 3.16, "opacity": 1e-7}],
        "moons": [{"name": "Io", "radius": 0.0255, "orbit": 5.9, "period": 1.769},
                  {"name": "Europa", "radius": 0.0218, "orbit": 9.39, "period": 3.551},
                  {"name": "Ganymede", "radius": 0.0368, "orbit": 14.97, "period": 7.155},
                  {"name": "Callisto", "radius": 0.0337, "orbit": 26.33, "period": 16.69}]}

2. **A search with all but edge-on rings can take minutes.** The ticket for `--find` allows a sample's year one minute. On four cores, `planets/sideways.json --find --on "the rings" --azimuth 0 --elevation 1e-7` took 114 s with `--size 2886`, and 154 s with `--dome --size 4096`. I don't count it as a bug, since a presenter is unlikely to ask for that angle: at 0.01°, a dome of size 2048 took 2 s. Is that acceptable?
