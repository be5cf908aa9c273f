#!/usr/bin/env python3
"""Runs the built program on a crowded job, and measures what it saved and printed.

The geometry here shares nothing with the program's, and knows only what a cutter would.
"""
import collections
import json
import math
import os
import re
import subprocess
import xml.etree.ElementTree as xml

with open(os.path.join(os.path.dirname(__file__), "../examples/galley.json")) as file:
    job = json.load(file)
for item in job["items"]:
    item["quantity"] += 1
with open("job.json", "w") as file:
    json.dump(job, file)
thicknesses = {item["name"]: item["thickness"] for item in job["items"]}


def elements(name, tag):
    return xml.parse(f"out/{name}.svg").iter("{http://www.w3.org/2000/svg}" + tag)


def polygons(name):
    """A point is a complex number."""
    return [
        [complex(*map(float, pair.split(","))) for pair in polygon.get("points").split()]
        for polygon in elements(name, "polygon")
    ]


def edges(shape):
    return zip(shape, shape[1:] + shape[:1])


def distance(point, shape):
    return min(
        abs(point - a - (b - a) * min(1, max(0, ((point - a) / (b - a)).real)))
        for a, b in edges(shape)
    )


def is_inside(point, shape):
    turns = [(b - point) / (a - point) for a, b in edges(shape)]
    return abs(sum(math.atan2(turn.imag, turn.real) for turn in turns)) > math.pi


def check_walls(cuts, drawer):
    wall = job["wall"]
    for cut in cuts:
        left, right = min(p.real for p in cut) - wall, max(p.real for p in cut) + wall
        top, bottom = min(p.imag for p in cut) - wall, max(p.imag for p in cut) + wall
        assert min(left, top) >= 0 and right <= drawer["width"] and bottom <= drawer["length"]
        for point in (point for other in cuts if other is not cut for point in other):
            if left < point.real < right and top < point.imag < bottom:
                assert distance(point, cut) >= wall and not is_inside(point, cut), point


def check_drawer(prefix, drawer, names):
    """`names` gives the item that the report lists under each of this drawer's numbers."""
    drawn = polygons(f"{prefix}-check")
    cuts, outlines = drawn[0::2], drawn[1::2]
    badges = [text for text in elements(f"{prefix}-check", "text") if text.get("text-anchor")]
    assert [int(badge.text) for badge in badges] == list(names) and len(cuts) == len(names)
    check_walls(cuts, drawer)

    for cut, outline, badge in zip(cuts, outlines, badges):
        assert all(is_inside(p, cut) and distance(p, cut) >= job["clearance"] for p in outline)
        assert all(distance(p, outline) >= job["clearance"] for p in cut)
        assert is_inside(complex(float(badge.get("x")), float(badge.get("y"))), cut)

    for layer in range(len(drawer["layers"])):
        above = sum(drawer["layers"][:layer])
        reaching = [cut for cut, name in zip(cuts, names.values()) if thicknesses[name] > above]
        assert polygons(f"{prefix}-layer-{layer + 1}") == reaching, (prefix, layer)


command = [os.environ["PROGRAM"], "job.json", "out"]
run = subprocess.run(command, capture_output=True, encoding="utf-8")
assert run.returncode == 1, run.stderr
placed, left_over = run.stdout.split("Left over:")

counts = collections.Counter({name: int(n) for n, name in re.findall(r"(\d+) × (.*):", left_over)})
for index, section in enumerate(placed.split("Drawer ")[1:]):
    names = {}
    for first, count, name in re.findall(r"^ *(\d+)[-\d]*  (\d+) × (.*) \(", section, re.M):
        names.update({int(first) + i: name for i in range(int(count))})
    check_drawer(f"drawer-{index + 1}", job["drawers"][index], names)
    counts.update(names.values())
assert counts == {item["name"]: item["quantity"] for item in job["items"]}, counts
