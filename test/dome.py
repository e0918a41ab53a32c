#!/usr/bin/env python3
"""Checks the built program's dome pictures against its plates, from the least size to the most."""
import math

from program import draw, run, sample

SAMPLE = sample("sideways.json")


def draw_rows(*options):
    """Returns the picture's rows."""
    _, width, pixels = draw(SAMPLE, *options)
    return [pixels[at : at + 3 * width] for at in range(0, len(pixels), 3 * width)]


def corner_width(size, y):
    """Counts the pixels at each end of a row that are outside the circle."""
    half = size / 2
    return next(x for x in range(size) if math.hypot(x + 0.5 - half, y + 0.5 - half) <= half)


# The globe fills this view, so the plate has no lettering in it, and the rim must be sharp.
for size in [16, 17, 399, 480, 4096]:
    view = ["-d", "300", "--field", "0.5", "-s", str(size)]
    dome, plate = draw_rows(*view, "--dome"), draw_rows(*view)
    assert len(dome) == size and len(dome[0]) == 3 * size

    left = 3 * ((len(plate[0]) // 3 - size) // 2)
    masked = [row[left : left + 3 * size] for row in plate]
    top = next(y for y, row in enumerate(masked) if row == dome[size // 2]) - size // 2
    for y, row in enumerate(dome):
        cut = 3 * corner_width(size, y)
        assert row == bytes(cut) + masked[top + y][cut : 3 * size - cut] + bytes(cut), (size, y)

# This view's corners show the sunlit globe, where a plate's search finds a shadow. Its circle has
# only the night side, so a dome's search passes over the whole year, even at the largest size.
night = ["--find", "--on", "the globe", "--follow-sun", "--azimuth", "155", "--elevation", "25"]
night += ["--field", "0.7", "-n", "1"]
assert run(SAMPLE, *night)[0] == 0
searched = run(SAMPLE, *night, "--dome", "-s", "4096", timeout=60)
assert searched == (1, "Shown: 0. Passed over: 1182.\n")
