#!/usr/bin/env python3
"""Runs the built program on a crowded job, and measures what it saved and printed.

Each item's shape and balance point are taken from the job. The picture only says where it lies.
"""
import cmath
import collections
import functools
import json
import math
import os
import re
import subprocess
import xml.etree.ElementTree as xml

from shapes import centroid, distance, is_inside, nearest_approach, read_path

with open(os.path.join(os.path.dirname(__file__), "../examples/galley.json")) as file:
    job = json.load(file)
for item in job["items"]:
    item["quantity"] += 1
with open("job.json", "w") as file:
    json.dump(job, file)
items = {item["name"]: item for item in job["items"]}


def elements(name, tag):
    return xml.parse(f"out/{name}.svg").iter("{http://www.w3.org/2000/svg}" + tag)


def polygons(name):
    return [
        [complex(*map(float, pair.split(","))) for pair in polygon.get("points").split()]
        for polygon in elements(name, "polygon")
    ]


def check_walls(cuts, drawer):
    wall = job["wall"]
    for cut in cuts:
        left, right = min(p.real for p in cut) - wall, max(p.real for p in cut) + wall
        top, bottom = min(p.imag for p in cut) - wall, max(p.imag for p in cut) + wall
        assert min(left, top) >= 0 and right <= drawer["width"] and bottom <= drawer["length"]
        for point in (point for other in cuts if other is not cut for point in other):
            if left < point.real < right and top < point.imag < bottom:
                assert distance(point, cut) >= wall and not is_inside(point, cut), point


@functools.cache
def given(name):
    """An item's outline and balance point, and how near a finger can get to that."""
    outline = read_path(items[name]["outline"])
    balance = complex(*items[name]["balance"]) if "balance" in items[name] else centroid(outline)
    return outline, balance, nearest_approach(outline, balance, job["finger"] / 2)


def check_pocket(name, cut, drawn, dot, notch):
    """Lays the job's item where it's drawn, without turning it over, and measures the cut."""
    outline, balance, approach = given(name)
    degrees = round(math.degrees(cmath.phase((dot - drawn[0]) / (balance - outline[0]))))
    turn = cmath.rect(1, math.radians(degrees))
    balance, *outline = [drawn[0] + (p - outline[0]) * turn for p in [balance, *outline]]
    assert abs(dot - balance) < 0.1 and all(distance(p, outline) < 0.1 for p in drawn), name

    for shape in [outline, drawn]:
        assert all(is_inside(p, cut) and distance(p, cut) >= job["clearance"] for p in shape), name
        assert all(distance(p, shape) >= job["clearance"] for p in cut), name

    radius = job["finger"] / 2
    assert is_inside(notch, cut) and not is_inside(notch, outline), name
    assert min(distance(notch, cut), distance(notch, outline)) >= radius, name
    assert abs(notch - balance) <= approach + radius + 0.2, name


def check_drawer(prefix, drawer, names):
    """`names` gives the item that the report lists under each of this drawer's numbers."""
    drawn = polygons(f"{prefix}-check")
    cuts, outlines = drawn[0::2], drawn[1::2]
    badges = [text for text in elements(f"{prefix}-check", "text") if text.get("text-anchor")]
    assert [int(badge.text) for badge in badges] == list(names) and len(cuts) == len(names)
    check_walls(cuts, drawer)

    circles = [
        complex(float(circle.get("cx")), float(circle.get("cy")))
        for circle in elements(f"{prefix}-check", "circle")
    ]
    for pocket in zip(names.values(), cuts, outlines, circles[0::2], circles[1::2], strict=True):
        check_pocket(*pocket)
    for cut, badge in zip(cuts, badges):
        assert is_inside(complex(float(badge.get("x")), float(badge.get("y"))), cut)

    for layer in range(len(drawer["layers"])):
        above = sum(drawer["layers"][:layer])
        reaching = [cut for cut, name in zip(cuts, names.values()) if items[name]["thickness"] > above]
        assert polygons(f"{prefix}-layer-{layer + 1}") == reaching, (prefix, layer)


command = [os.environ["PROGRAM"], "job.json", "out"]
run = subprocess.run(command, capture_output=True, encoding="utf-8")
assert run.returncode == 1, run.stderr
placed, left_over = run.stdout.split("Left over:")

counts = collections.Counter({name: int(n) for n, name in re.findall(r"(\d+) × (.*):", left_over)})
for index, section in enumerate(placed.split("Drawer ")[1:]):
    names = {}
    for first, count, name in re.findall(r"^ *(\d+)[-\d]*  (\d+) × (.*) \(", section, re.M):
        names.update({int(first) + i: name for i in range(int(count))})
    check_drawer(f"drawer-{index + 1}", job["drawers"][index], names)
    counts.update(names.values())
assert counts == {item["name"]: item["quantity"] for item in job["items"]}, counts
