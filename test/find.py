#!/usr/bin/env python3
"""Runs the built program's --find on both samples, at full size and over their whole years."""
import re

from program import run, sample

# No run may take over a minute.
LIMIT = 60


def views(listing):
    """Leaves out what --day doesn't print."""
    return re.sub(r"  Found: .*\n|\nShown: .*\n", "", listing)


for name, eclipse_count in [("saturn.json", 827), ("sideways.json", 6966)]:
    planet = sample(name)

    # Nothing can be seen in the middle of the night side, so the whole year is passed over.
    night = ["--follow-sun", "--azimuth", "180", "--elevation", "0", "--field", "0.5"]
    searched = run(planet, "--find", *night, timeout=LIMIT)
    assert searched == (1, f"Shown: 0. Passed over: {eclipse_count}.\n")

    # Each of a dozen views lists the eclipse that it's named for.
    code, listing = run(planet, "--find", timeout=LIMIT)
    *captions, counts = listing.split("\n\n")
    assert code == 0 and len(captions) == 12 and counts.startswith("Shown: 12. "), listing
    for caption in captions:
        assert f"* Shadow of {re.search('Found: (.+), day', caption)[1]} (" in caption, caption

    # Their printed days give the same shadows again, to the pixel.
    days = [f"--day={day}" for day in re.findall(r"Day ([\d.]+):", listing)]
    assert views(run(planet, *days, timeout=LIMIT)[1]) == views(listing)
