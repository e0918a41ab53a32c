"""Runs the built program and reads its pictures, for the scripts in this folder."""
import os
import subprocess


def sample(name):
    """Returns the path of one of the sample planets."""
    return os.path.join(os.path.dirname(__file__), "..", "planets", name)


def run(planet, *options, timeout=None):
    """Runs the program on a planet's file. Returns the exit code and the printed list."""
    command = [os.environ["PROGRAM"], planet, "-o", "out.ppm", *options]
    result = subprocess.run(command, stdout=subprocess.PIPE, text=True, timeout=timeout)
    return result.returncode, result.stdout


def draw(planet, *options):
    """Returns the printed list, and the picture's width and pixels. The run has to succeed."""
    code, listing = run(planet, *options)
    assert code == 0, (code, options)
    with open("out.ppm", "rb") as file:
        magic, size, depth, pixels = file.read().split(b"\n", 3)
    width, height = map(int, size.split())
    assert (magic, depth, len(pixels)) == (b"P6", b"255", 3 * width * height)
    return listing, width, pixels
