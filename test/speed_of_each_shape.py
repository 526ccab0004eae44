#!/usr/bin/env python3
"""Checks that each kind of detail is planned or refused in seconds. It doesn't read the files."""
import math
import random

from timing import coast, corner, expect_quick, failures

WIDTH, HEIGHT = 60_000, 100_000
BOX = [[0, 0], [WIDTH, 0], [WIDTH, HEIGHT], [0, HEIGHT]]


def survey(name, boundary, zones, spacings=(100, 100), **options):
    return {
        "name": name, "heading": 80, "line_spacing": spacings[0], "point_spacing": spacings[1],
        "cable_length": 150, "boundary": boundary, "zones": zones, **options,
    }


def zone(corners):
    return {"name": "Zone", "margin": 50, "polygon": corners}


def wells(count, corner_count):
    angles = [math.tau * at / corner_count for at in range(corner_count)]
    sites = [(random.uniform(0, WIDTH), random.uniform(0, HEIGHT)) for _ in range(count)]
    return [
        zone([corner(east + 50 * math.sin(at), north + 50 * math.cos(at)) for at in angles])
        for east, north in sites
    ]


def subdivided(ring, steps):
    return [
        corner(east + (to_east - east) * at / steps, north + (to_north - north) * at / steps)
        for (east, north), (to_east, to_north) in zip(ring, ring[1:] + ring[:1])
        for at in range(steps)
    ]


def diagonal_shore(edges):
    """Runs across the box from corner to corner, so that the land's bounds hold every line."""
    return coast(edges, (0, 0), (WIDTH, HEIGHT), sway=500)


random.seed(1)

# The detail may be in many zones, in one zone or in the boundary, and its edges may run any way.
shore = diagonal_shore(100_000)
expect_quick(survey("Oil field", BOX, wells(4000, 100)))
expect_quick(survey("Coast as a zone", BOX, wells(8000, 3) + [zone(shore + [[WIDTH, 0]])]))
expect_quick(survey("Coast in metres", BOX, wells(2000, 3) + [zone(shore + [[WIDTH, 0]])], (100, 10), decimals=0))
expect_quick(survey("Coast as the boundary", shore + [[0, HEIGHT]], wells(4000, 3)))
expect_quick(survey("Square boundary", subdivided(BOX, 100_000), []))
expect_quick(survey("Wedge as a zone", BOX, [zone(subdivided([[0, 0], [9000, 0], [0, HEIGHT]], 100_000))]))

# Whatever the detail is in, it mustn't cost more for each line or point, in any decimals.
shore = diagonal_shore(400_000)
land = zone(shore + [[WIDTH, 0]])
sites = [corner(random.uniform(0, WIDTH), random.uniform(0, HEIGHT)) for _ in range(60_000)]
boulders = [{"name": "Boulder", "margin": 0.3, "circle": {"centre": at, "radius": 0}} for at in sites]
for name, boundary, zones in [
    ("Many lines in a coast", shore + [[0, HEIGHT]], []),
    ("Many lines by a coast", BOX, [land]),
    ("Many lines by a wide margin", BOX, [{**land, "margin": 22_224}]),
    ("Many lines among boulders", BOX, boulders),
]:
    expect_quick(survey(name, boundary, zones, (8, 1000)))
    expect_quick(survey(f"{name}, in metres", boundary, zones, (8, 1000), decimals=0, either_way=True))
expect_quick(survey("Many points by a wide margin", BOX, [{**land, "margin": 22_224}], (100, 5), decimals=0))

# These have nearly 100,000 lines, and only the last few take them over 20,000,000 points.
expect_quick(survey("Too many in a square", subdivided(BOX, 100_000), [], (1.1, 270)), expected_code=2)
expect_quick(survey("Too many by a coast", shore + [[0, HEIGHT]], [], (1, 148)), expected_code=2)
assert not failures, failures
