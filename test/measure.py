#!/usr/bin/env python3
"""Runs the built program on crowded and awkward jobs, and measures what it saved and printed.

Each item's shape and balance point are taken from the job. The picture only says where it lies.
"""
import cmath
import json
import math
import os

from runs import badges, drawing, elements, line_ends, point, polygons, run_job
from shapes import centroid, distance, distance_to_lines, find_thin_foam, is_inside
from shapes import distance_to_liner_edge, nearest_approach, read_lines, read_path


def check_walls(cuts, drawer, wall):
    for cut in cuts:
        assert (thin := find_thin_foam(cut, wall)) is None, thin
        left, right = min(p.real for p in cut) - wall, max(p.real for p in cut) + wall
        top, bottom = min(p.imag for p in cut) - wall, max(p.imag for p in cut) + wall
        assert min(left, top) >= 0 and right <= drawer["width"] and bottom <= drawer["length"]
        assert all(distance_to_liner_edge(corner, drawer) >= wall for corner in cut), drawer
        for corner in (corner for other in cuts if other is not cut for corner in other):
            if left < corner.real < right and top < corner.imag < bottom:
                assert distance(corner, cut) >= wall and not is_inside(corner, cut), corner


def check_pocket(job, further, item, cut, drawn, dot, notch):
    """Lays the job's item where it's drawn, without turning it over, and measures the cut.

    Its notch may be `further` than the nearest place. Returns its sharp edges, as they then lie.
    """
    name, outline = item["name"], read_path(item["outline"])
    balance = complex(*item["balance"]) if "balance" in item else centroid(outline)
    degrees = math.degrees(cmath.phase((dot - drawn[0]) / (balance - outline[0])))
    if abs(degrees - round(degrees)) < 0.1:  # Most turns are whole, and a centroid is only close.
        degrees = round(degrees)
    turn = cmath.rect(1, math.radians(degrees))
    sharp = [[drawn[0] + (p - outline[0]) * turn for p in ends] for ends in read_lines(item.get("sharp", ""))]
    balance, *outline = [drawn[0] + (p - outline[0]) * turn for p in [balance, *outline]]
    assert abs(dot - balance) < 0.1 and all(distance(p, outline) < 0.1 for p in drawn), name

    for shape in [outline, drawn]:
        assert all(is_inside(p, cut) and distance(p, cut) >= job["clearance"] for p in shape), name
        assert all(distance(p, shape) >= job["clearance"] for p in cut), name

    radius = job["finger"] / 2
    assert is_inside(notch, cut) and not is_inside(notch, outline), name
    assert min(distance(notch, cut), distance(notch, outline)) >= radius, name
    assert abs(notch - balance) <= nearest_approach(outline, balance, radius, sharp) + further + 0.2, name
    return sharp


def check_sharp_edges(job, prefix, sharp, notches):
    for notch in notches:
        assert distance_to_lines(notch, sharp) >= job["finger"] / 2 + 5, notch

    red = [line_ends(line) for line in elements(f"{prefix}-check", "line") if line.get("stroke") == "red"]
    for lines, others in [(red, sharp), (sharp, red)]:
        assert all(distance_to_lines(p, others) < 0.1 for a, b in lines for p in [a, (a + b) / 2, b])


def check_edges(prefix, drawer):
    corner = drawer.get("corner", 0)
    expected = {"x": 0, "y": 0, "width": drawer["width"], "height": drawer["length"], "rx": corner, "ry": corner}
    sheets = [drawing(f"{prefix}-layer-{n + 1}") for n in range(len(drawer["layers"]))]
    [shown] = [rect for rect in elements(f"{prefix}-check", "rect") if rect.get("fill") == "#2a3139"]
    for edge in [shown] + [sheet[-1] for sheet in sheets]:
        assert {name: float(edge.get(name, 0)) for name in expected} == expected, prefix


def check_drawer(job, further, prefix, drawer, names):
    """`names` gives the item that the report lists under each of this drawer's numbers."""
    items = {item["name"]: item for item in job["items"]}
    drawn = polygons(f"{prefix}-check")
    cuts, outlines = drawn[0::2], drawn[1::2]
    numbers = badges(f"{prefix}-check")
    assert [int(badge.text) for badge in numbers] == list(names) and len(cuts) == len(names)
    check_walls(cuts, drawer, job["wall"])
    check_edges(prefix, drawer)

    circles = [point(circle, "cx", "cy") for circle in elements(f"{prefix}-check", "circle")]
    dots, notches = circles[: len(cuts)], circles[len(cuts) :]
    sharp = []
    for name, *pocket in zip(names.values(), cuts, outlines, dots, notches, strict=True):
        sharp += check_pocket(job, further, items[name], *pocket)
    check_sharp_edges(job, prefix, sharp, notches)
    for cut, badge in zip(cuts, numbers):
        assert is_inside(point(badge, "x", "y"), cut)

    for layer in range(len(drawer["layers"])):
        above = sum(drawer["layers"][:layer])
        reaching = [cut for cut, name in zip(cuts, names.values()) if items[name]["thickness"] > above]
        assert polygons(f"{prefix}-layer-{layer + 1}") == reaching, (prefix, layer)
        assert not elements(f"{prefix}-layer-{layer + 1}", "line")


def check_job(job, exit_code, notches_move=False):
    # A notch on the opposite side may be half a finger further away, and a moved one a whole finger.
    further = job["finger"] if notches_move else job["finger"] / 2
    run = run_job(job)
    assert run.exit_code == exit_code, run.text

    counts = run.left_over.copy()
    for index, (drawer, section) in enumerate(zip(job["drawers"], run.drawers, strict=True)):
        names = {number: line.item for line in section.lines for number in line.numbers}
        check_drawer(job, further, f"drawer-{index + 1}", drawer, names)
        counts.update(names.values())
    numbers = [number for section in run.drawers for line in section.lines for number in line.numbers]
    assert numbers == list(range(1, len(numbers) + 1)), numbers
    assert counts == {item["name"]: item["quantity"] for item in job["items"]}, counts


def crowded_galley():
    with open(os.path.join(os.path.dirname(__file__), "../examples/galley.json")) as file:
        job = json.load(file)
    for item in job["items"]:
        item["quantity"] += 1
    return job


def knives_with_thin_walls():
    job = crowded_galley()
    knives = [{**item, "quantity": 5} for item in job["items"] if "sharp" in item]
    assert len(knives) == 3
    return {**job, "clearance": 0.2, "wall": 1, "items": knives}


def slot(gap):
    return f"M 0,0 H 5 V 50 H {5 + gap} V 0 H {10 + gap} V 55 H 0"


def neck(gap):
    return f"M 0,0 H 20 V 5 H 5 V 40 H {30 + gap} V 5 H {20 + gap} V 0 H {35 + gap} V 45 H 0"


def wedge(gap):
    return f"M 0,0 H 5 L {5 + gap},60 L {5 + 2 * gap},0 H {10 + 2 * gap} V 65 H 0"


def narrow_gaps(clearance, wall, finger):
    """Items that would leave foam from well under the wall's thickness to a little over it."""
    items = [
        {"name": f"{shape.__name__} {foam}", "outline": shape(foam + 2 * clearance)}
        for shape in [slot, neck, wedge]
        for foam in [wall / 2, wall - 0.1, wall + 0.1, wall + 0.3, wall + 0.5, wall + 2]
    ]
    return {
        "clearance": clearance,
        "wall": wall,
        "finger": finger,
        "drawers": [{"name": "Forks", "width": 700, "length": 700, "layers": [5, 5]}],
        "items": [{**item, "thickness": 5, "quantity": 1} for item in items],
    }


def traced_askew(degrees):
    """These only all fit if they're turned exactly square."""
    corners = [corner * cmath.rect(100, math.radians(degrees)) for corner in [0, 1, 1 + 1j, 1j]]
    outline = "M " + " ".join(f"{p.real:.3f},{p.imag:.3f}" for p in corners)
    return {
        "clearance": 1,
        "wall": 6,
        "finger": 18,
        "drawers": [{"name": "Tins", "width": 442, "length": 390, "layers": [10]}],
        "items": [{"name": "Tin", "outline": outline, "thickness": 5, "quantity": 12}],
    }


def moved_notches():
    """None of these fits with a usual notch."""
    items = [
        {"name": "Tin", "outline": "M 0,0 H 130 V 100 H 0"},
        {"name": "Scraper", "outline": "M 0,0 H 110 V 100 H 0", "sharp": "M 0,0 V 100 M 110,0 V 45"},
        {"name": "Dish", "outline": "M 0,0 H 15 A 51,51 0 0 1 15,102 H 0 A 51,51 0 0 1 0,0"},
    ]
    return {
        "clearance": 1,
        "wall": 6,
        "finger": 18,
        "drawers": [{"name": "Narrow", "width": 900, "length": 117, "layers": [10]}],
        "items": [{**item, "thickness": 5, "quantity": 2} for item in items],
    }


def with_corners(job, *radii):
    return {**job, "drawers": [{**drawer, "corner": r} for drawer, r in zip(job["drawers"], radii, strict=True)]}


# The measure has to see thin foam when it's there.
assert all(find_thin_foam(read_path(shape(5.9)), 6) is not None for shape in [slot, neck, wedge])

check_job(crowded_galley(), exit_code=1)
check_job(knives_with_thin_walls(), exit_code=0)
check_job(moved_notches(), exit_code=0, notches_move=True)
check_job(with_corners(crowded_galley(), 40.125, 200), exit_code=1)
check_job(with_corners(moved_notches(), 30), exit_code=0, notches_move=True)
check_job(traced_askew(2.6), exit_code=0)
for margins in [(1, 6, 18), (0, 1.5, 10), (2.5, 14, 25)]:
    check_job(narrow_gaps(*margins), exit_code=0)
