#!/usr/bin/env python3
"""Checks the built program's list and its plate against each other, at full size."""
import json
import re

from program import draw, sample


def write_planet(**fields):
    """Returns the path of a planet with these fields, and a year of 360 days."""
    with open("planet.json", "w") as file:
        json.dump({"name": "P", "year": 360, **fields}, file)
    return "planet.json"


def changed_pixels(one, other, width):
    """Counts the pixels that differ, from the top of a one-view plate to the bottom of its view."""
    heading = 110  # at a size of 480, which leaves the view's empty rim to spare
    end = 3 * width * (heading + width - 30)
    return sum(one[at : at + 3] != other[at : at + 3] for at in range(0, end, 3))


# A moon that's out of the view changes just as many pixels as its eclipse is said to.
moon = {"name": "Far", "radius": 0.1, "orbit": 30, "period": 9}
view = ["-d", "0", "--field", "1.5"]
_, width, bare = draw(write_planet(tilt=98), *view)
listing, _, shaded = draw(write_planet(tilt=98, moons=[moon]), *view)
count = int(re.search(r"Shadow of Far on the globe \(([\d,]+) pixels", listing)[1].replace(",", ""))
assert count == changed_pixels(bare, shaded, width) > 0

# Edge-on rings change no pixel, and the globe is still there.
ring = {"inner": 1, "outer": 2, "opacity": 1}
view = ["-d", "0", "--field", "2.2", "--azimuth", "0", "--elevation", "0"]
_, width, bare = draw(write_planet(tilt=45), *view)
listing, _, ringed = draw(write_planet(tilt=45, rings=[ring]), *view)
assert "Rings: edge-on" in listing and changed_pixels(bare, ringed, width) == 0
assert changed_pixels(ringed, bytes(len(ringed)), width) > 35_000

# From the Sun, the samples show only the shadows of their translucent rings.
for name, shaded_views in [("saturn.json", 10), ("sideways.json", 4)]:
    listing = draw(sample(name), "--follow-sun", "--azimuth", "0", "--elevation", "0")[0]
    assert set(re.findall(r"Shadow of (.+?) on", listing)) == {"the rings"}, listing
    assert listing.count("Shadow of the rings on the globe") == shaded_views, listing

# The largest view, and the most views.
planet = write_planet(tilt=98, rings=[ring], moons=[moon])
assert draw(planet, "-d", "30", "-s", "4096")[1] == 4096
assert draw(planet, "-n", "1000", "-s", "16")[0].count("Day ") == 1000
