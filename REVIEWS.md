# Reviews

## 2027-01-08, after `--dome` (d486c01)
**No bug found.**

### What I tried
- **Searches:** 500 random planets, about 3,100 eclipses, against a model written for this review and against `--day` at each of the five moments, for plates and domes. The times, order, moments and counts agreed, but for two runs in which the model was at fault: it split an eclipse at an equinox, and stepped over a real break of 0.0004 day.
- **Lists and domes:** 1,500 random views against a separate ray tracer. Every listed shadow was real. One sliver that's too thin to draw at size 101 went unlisted, as README.md allows, and is listed at 200. Every dome had black corners, and its lit pixels were the plate's.
- **Edge-on rings and the view from the Sun:** 150 planets. No stray pixel, and no hidden shadow listed.
- **Extremes:** 2,000 runs with extreme tilts, flattenings, radii, periods, days, fields and names. None panicked or took over 15 s. A plate of 1,000 views at size 316 took 28 s.
- **Real systems:** Uranus, Saturn and Jupiter with 8 to 16 moons at their real sizes. The slowest search took 40 s.
- **Files and options:** a planet cut short, doubled or with a byte order mark; `--out` as a link to the planet, a link to an old plate, a folder or a missing folder; a full standard output; and `--dome` with clashing options. Nothing was lost, and each refusal had its reason.

### For the owner to decide
README.md or NOTES.md allows both of these.

1. **`--find` can choose an eclipse that no audience could see.** A shadow counts if it changes one pixel by one level, and a dome's only view goes to the first that does. Should a search ask for more than that, or offer a minimum?

   With the planet below, `--dome --size 2048 --find --on "the rings" --from 100` prints "Found: Ganymede on the rings", with "(1 pixel)". Without Ganymede, that day's picture differs in just one color of one pixel: 22 in place of 21.

       {"name": "Jupiter", "tilt": 3.13, "year": 4333, "flattening": 0.065,
        "rings": [{"inner": 1.29, "outer": 1.71, "opacity": 1e-6},
                  {"inner": 1.71, "outer": 1.81, "opacity": 6e-6},
                  {"inner": 1.81, "outer": 3.16, "opacity": 1e-7}],
        "moons": [{"name": "Io", "radius": 0.0255, "orbit": 5.9, "period": 1.769},
                  {"name": "Europa", "radius": 0.0218, "orbit": 9.39, "period": 3.551},
                  {"name": "Ganymede", "radius": 0.0368, "orbit": 14.97, "period": 7.155},
                  {"name": "Callisto", "radius": 0.0337, "orbit": 26.33, "period": 16.69}]}

2. **A search with all but edge-on rings can take minutes.** The ticket for `--find` allows a sample's year one minute. On four cores, `planets/sideways.json --find --on "the rings" --azimuth 0 --elevation 1e-7` took 114 s with `--size 2886`, and 154 s with `--dome --size 4096`. I don't count it as a bug, since a presenter is unlikely to ask for that angle: at 0.01°, a dome of size 2048 took 2 s. Is that acceptable?
