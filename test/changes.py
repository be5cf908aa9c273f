#!/usr/bin/env python3
"""Changes kits at random, each run keeping the last, and follows the foam with a model of its own.

The model knows only what's printed and drawn. It never reads the record.
"""
import collections
import itertools
import os
import random
import shutil

from runs import badges, drawing, elements, is_saved, line_ends, point, polygons, run_job
from shapes import distance, distance_to_liner_edge, distance_to_lines, is_inside, read_lines

ITEMS = [
    {"name": "Knife", "thickness": 14, "outline": "M 0,0 H 120 V 15 H 0", "sharp": "M 30,15 H 120"},
    {"name": "Cleaver", "thickness": 6, "outline": "M 0,0 H 70 V 40 H 0", "sharp": "M 0,40 H 70 M 0,0 V 40"},
    {"name": "Square", "thickness": 4, "outline": "M 0,0 H 90 V 12 H 12 V 70 H 0"},
    {"name": "Wedge", "thickness": 22, "outline": "M 0,0 H 60 L 20,35"},
    {"name": "Key", "thickness": 10, "outline": "M 0,0 H 25 V 8 H 0"},
]
DRAWERS = [
    {"name": "Top", "width": 220, "length": 150, "layers": [5, 5, 5]},
    {"name": "Deep", "width": 160, "length": 170, "layers": [10, 20]},
    {"name": "Side", "width": 70, "length": 260, "layers": [25]},
    {"name": "Tub", "width": 190, "length": 140, "corner": 55, "layers": [12, 12]},
]
Pocket = collections.namedtuple("Pocket", "item cut notch sharp")


def by_number(section):
    """Returns the item and ending under each of a drawer's numbers, whose lines can't be joined."""
    for a, b in zip(section.lines, section.lines[1:]):
        assert a.numbers.stop != b.numbers.start or (a.item, a.ending) != (b.item, b.ending), section
    listed = {number: (line.item, line.ending) for line in section.lines for number in line.numbers}
    assert list(listed) == sorted(listed), section
    return listed


def check_drawer(job, prefix, drawer, listed, before):
    """Returns the drawer's pockets by number. `before` is None if its foam was uncut."""
    items, picture = {item["name"]: item for item in ITEMS}, f"{prefix}-check"
    assert [int(badge.text) for badge in badges(picture)] == list(listed)
    notches = [point(c, "cx", "cy") for c in elements(picture, "circle") if c.get("fill") == "#ffc21a"]
    red = map(line_ends, elements(picture, "line"))

    pockets = {}
    for number, cut, notch in zip(listed, polygons(f"{prefix}-layer-1"), notches, strict=True):
        name, ending = listed[number]
        if ending == ": plugged":
            sharp = before[number].sharp
        else:
            sharp = [next(red) for _ in read_lines(items[name].get("sharp", ""))]
        pockets[number] = Pocket(name, cut, notch, sharp)
    assert next(red, None) is None
    assert len(elements(picture, "path")) == sum(ending == ": plugged" for _, ending in listed.values())
    assert all(pockets[number] == pocket for number, pocket in (before or {}).items())

    for layer in range(len(drawer["layers"])):
        sheet, above = f"{prefix}-layer-{layer + 1}", sum(drawer["layers"][:layer])
        reaching = {n: p.cut for n, p in pockets.items() if items[p.item]["thickness"] > above}
        assert polygons(sheet) == list(reaching.values())
        new = [] if before is None else [cut for n, cut in reaching.items() if n not in before]
        assert is_saved(f"{sheet}-new") == bool(new)
        if new:
            assert polygons(f"{sheet}-new") == new and not elements(f"{sheet}-new", "rect")
            assert drawing(f"{sheet}-new").attrib == drawing(sheet).attrib

    shapes = {number: pocket.cut for number, pocket in pockets.items()}
    assert all(distance_to_liner_edge(p, drawer) >= job["wall"] for cut in shapes.values() for p in cut)
    for a, b in itertools.permutations(pockets, 2):
        if not (before and a in before and b in before):
            assert not is_inside(shapes[a][0], shapes[b])
            assert min(distance(corner, shapes[b]) for corner in shapes[a]) >= job["wall"], (a, b)
            assert distance_to_lines(pockets[a].notch, pockets[b].sharp) >= job["finger"] / 2 + 5, (a, b)
    return pockets


def check_change(job, foam, highest):
    """`foam` has each cut drawer's pockets. Returns it and the highest number, after this job."""
    run = run_job(job, "--keep", "old") if foam else run_job(job)
    names = [drawer["name"] for drawer in job["drawers"]]
    assert run.dropped == [name for name in foam if name not in names]

    # Copies take kept pockets, lowest number first.
    waiting = collections.Counter({item["name"]: item["quantity"] for item in job["items"]})
    expected = {}
    for number, pocket in sorted(entry for name in names for entry in foam.get(name, {}).items()):
        expected[number] = (pocket.item, "" if waiting[pocket.item] else ": plugged")
        waiting[pocket.item] = max(waiting[pocket.item] - 1, 0)

    after, order = {}, [item["name"] for item in job["items"]]
    for index, (drawer, section) in enumerate(zip(job["drawers"], run.drawers, strict=True)):
        listed = by_number(section)
        for name in sorted((name for n, (name, _) in listed.items() if n not in expected), key=order.index):
            highest += 1
            expected[highest] = (name, ": new" if foam else "")
            waiting[name] -= 1
        assert all(expected[number] == entry for number, entry in listed.items()), section
        assert f"({sum(ending != ': plugged' for _, ending in listed.values())} item" in section.heading
        before = foam.get(drawer["name"])
        after[drawer["name"]] = check_drawer(job, f"drawer-{index + 1}", drawer, listed, before)
    assert waiting == run.left_over

    os.makedirs("old", exist_ok=True)
    shutil.copy("out/cut-record.json", "old")
    return after, highest


for seed in range(int(os.environ.get("SEEDS", 6))):
    rng = random.Random(seed)
    margins = {"clearance": rng.choice([0, 1]), "wall": [0.5, 6][seed % 2], "finger": rng.choice([8, 18])}
    foam, highest = {}, 0
    for change in range(6):
        items = [{**item, "quantity": rng.randint(0, 4)} for item in rng.sample(ITEMS, rng.randint(1, 4))]
        job = {**margins, "drawers": rng.sample(DRAWERS, rng.choice([1, 2, 3, 3])), "items": items}
        foam, highest = check_change(job, foam, highest)
