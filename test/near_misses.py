#!/usr/bin/env python3
"""Times small jobs in which an item only just misses round drawers."""
from runs import run_job

# This is processor time on all cores together, so a busy machine doesn't use it up.
MAX_SECONDS = 30


def disc(width):
    return f"M 0,0 A {width / 2},{width / 2} 0 0 1 {width},0 A {width / 2},{width / 2} 0 0 1 0,0 Z"


def oval(width):
    return f"M 0,0 A 10,9 0 0 1 {width},0 A 10,9 0 0 1 0,0 Z"


def triangle(width):
    return f"M 0,0 H {width} L {width * 0.4},{width * 0.8} Z"


def run(drawers, items):
    """Each drawer is a width, a length and a radius, and each item a name, an outline and a quantity."""
    job = {
        "drawers": [
            {"name": name, "width": width, "length": length, "corner": corner, "layers": [10]}
            for name, (width, length, corner) in zip("ABCDEF", drawers)
        ],
        "items": [{"name": name, "outline": path, "quantity": n, "thickness": 10} for name, path, n in items],
    }
    return run_job(job, max_seconds=MAX_SECONDS).text


def check_plate_and_rings():
    numbers = ["1-7", "8-14", "15-21", "22-28", "29-35", "36-42"]
    expected = "".join(
        f"Drawer {i + 1}: {name} (7 items in 300 × 300 mm, 150 mm corners)\n"
        f"{numbers[i]:>7}  7 × Ring (1 layer, 10 mm)\n"
        for i, name in enumerate("ABCDEF")
    )
    expected += "Left over:\n  1 × Plate: too large for any drawer that's deep enough\n  8 × Ring: no room left\n"
    assert run([(300, 300, 150)] * 6, [("Plate", disc(269), 1), ("Ring", disc(80), 50)]) == expected


def check_either_side_of_limit(shape, drawer):
    """Finds the largest of this shape that fits, to the micrometre, and then crowds six drawers."""
    fits, misses = 100_000, 400_000
    while misses - fits > 1:
        middle = (fits + misses) // 2
        if "too large" in run([drawer], [("Tray", shape(middle / 1000), 1)]):
            misses = middle
        else:
            fits = middle

    # No two drawers are alike, so no answer for one will do for another.
    drawers = [[round(size - 0.002 * i, 3) for size in drawer] for i in range(6)]
    for width, reason in [(fits, "no room left"), (misses + 30, "too large")]:
        listed = run(drawers, [("Tray", shape(width / 1000), 7), ("Ring", disc(80), 60)])
        assert f"Tray: {reason}" in listed, listed


check_plate_and_rings()
check_either_side_of_limit(disc, (300, 300, 150))
check_either_side_of_limit(disc, (300, 300.2, 149.9))
check_either_side_of_limit(oval, (300, 280, 140))
check_either_side_of_limit(triangle, (300, 300, 150))
