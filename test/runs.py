"""Runs the built program on a job, and reads the list that it prints and the SVG that it saves."""
import collections
import json
import os
import re
import resource
import subprocess
import xml.etree.ElementTree as xml

# `drawers` has a Section for each, and `left_over` counts copies by their item's name.
Run = collections.namedtuple("Run", "exit_code text drawers dropped left_over")
Section = collections.namedtuple("Section", "heading lines")
Line = collections.namedtuple("Line", "numbers item ending")


def run_job(job, *options, max_seconds=None):
    """Saves in the folder `out`. The limit is on processor time, for all cores together."""

    def set_limit():
        if max_seconds:
            resource.setrlimit(resource.RLIMIT_CPU, (max_seconds, max_seconds))

    with open("job.json", "w") as file:
        json.dump(job, file)
    command = [os.environ["PROGRAM"], "job.json", "out", *options]
    done = subprocess.run(command, capture_output=True, encoding="utf-8", preexec_fn=set_limit)
    assert done.returncode >= 0, f"it was killed, or ran out of time: {job}"
    placed, _, left = done.stdout.partition("Left over:")
    assert done.returncode == (1 if left else 0), done.stdout + done.stderr

    return Run(
        exit_code=done.returncode,
        text=done.stdout,
        drawers=[read_section(text) for text in placed.split("Drawer ")[1:]],
        dropped=re.findall("Dropped: (.*)", placed),
        left_over=collections.Counter({name: int(n) for n, name in re.findall(r"(\d+) × (.*):", left)}),
    )


def read_section(text):
    lines = []
    for first, last, count, item, ending in re.findall(r"(\d+)-?(\d*)  (\d+) × (.*) \(.*\)(.*)", text):
        numbers = range(int(first), int(last or first) + 1)
        assert len(numbers) == int(count), text
        lines.append(Line(numbers, item, ending))
    return Section(text.splitlines()[0], lines)


def is_saved(name):
    return os.path.exists(f"out/{name}.svg")


def drawing(name):
    return xml.parse(f"out/{name}.svg").getroot()


def elements(name, tag):
    return list(drawing(name).iter("{http://www.w3.org/2000/svg}" + tag))


def point(element, x, y):
    return complex(float(element.get(x)), float(element.get(y)))


def polygons(name):
    return [
        [complex(*map(float, pair.split(","))) for pair in polygon.get("points").split()]
        for polygon in elements(name, "polygon")
    ]


def line_ends(line):
    return point(line, "x1", "y1"), point(line, "x2", "y2")


def badges(picture):
    """Returns the text of each pocket's number."""
    return [text for text in elements(picture, "text") if text.get("text-anchor")]
