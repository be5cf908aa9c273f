"""The scripts' own geometry, which shares nothing with the program's. A point is a complex number."""
import cmath
import math
import re


def edges(shape):
    return zip(shape, shape[1:] + shape[:1])


def nearest_on_edge(point, a, b):
    return a + (b - a) * min(1, max(0, ((point - a) / (b - a)).real))


def distance(point, shape):
    return min(abs(point - nearest_on_edge(point, a, b)) for a, b in edges(shape))


def is_inside(point, shape):
    turns = [(b - point) / (a - point) for a, b in edges(shape)]
    return abs(sum(math.atan2(turn.imag, turn.real) for turn in turns)) > math.pi


def distance_to_liner_edge(point, drawer):
    """It's negative for a point that's off the liner."""
    x, y = min(point.real, drawer["width"] - point.real), min(point.imag, drawer["length"] - point.imag)
    radius = drawer.get("corner", 0)
    return round(radius - math.hypot(radius - x, radius - y) if max(x, y) < radius else min(x, y), 9)


def centroid(shape):
    weights = [(a.conjugate() * b).imag for a, b in edges(shape)]
    return sum((a + b) * w for (a, b), w in zip(edges(shape), weights)) / (3 * sum(weights))


def bezier(points, t):
    return bezier([a + (b - a) * t for a, b in zip(points, points[1:])], t) if points[1:] else points[0]


def arc(start, end, radius, is_large, is_clockwise, t):
    half = (end - start) / 2
    rise = math.sqrt(max(radius**2 / abs(half) ** 2 - 1, 0))
    centre = start + half + half * 1j * (-rise if is_large == is_clockwise else rise)
    angle = cmath.phase((end - centre) / (start - centre)) % math.tau
    return centre + (start - centre) * cmath.rect(1, t * (angle if is_clockwise else angle - math.tau))


def read_path(path):
    """Returns points on a path that has only absolute commands and circular arcs."""
    shape = []
    for command, operands in re.findall(r"([A-Y])([^A-Z]*)", path):
        n = [float(word) for word in operands.replace(",", " ").split()]
        points = [complex(x, y) for x, y in zip(n[0::2], n[1::2])]
        if command in "ML":
            shape += points
        elif command == "H":
            shape += [complex(n[0], shape[-1].imag)]
        elif command == "V":
            shape += [complex(shape[-1].real, n[0])]
        elif command in "QC":
            shape += [bezier([shape[-1], *points], i / 24) for i in range(1, 25)]
        else:
            assert command == "A" and n[0] == n[1], path
            end = complex(n[5], n[6])
            shape += [arc(shape[-1], end, n[0], n[3], n[4], i / 80) for i in range(1, 81)]
    return shape[:-1] if abs(shape[-1] - shape[0]) < 1e-6 else shape


def read_lines(path):
    """Returns the ends of short lines along a path that has several parts and no Z."""
    parts = [read_path("M" + part) for part in path.split("M")[1:]]
    return [line for points in parts for line in zip(points, points[1:])]


def distance_to_lines(point, lines):
    return min((abs(point - nearest_on_edge(point, a, b)) for a, b in lines), default=math.inf)


def nearest_approach(shape, target, radius, sharp):
    """How near to the target a disc's centre gets, coming straight at it from outside, if it
    stops 5 mm from the sharp lines.
    """
    stops = []
    for degrees in range(0, 360, 15):
        reach = max(abs(p - target) for p in shape) + 2 * radius
        while reach > 0:
            free = distance(target + cmath.rect(reach, math.radians(degrees)), shape) - radius
            if free < 0.2:
                break
            reach -= min(free, reach)  # The target may be in the open, as between a pair of tongs.
        if distance_to_lines(target + cmath.rect(reach, math.radians(degrees)), sharp) > radius + 5.2:
            stops.append(reach)
    return min(stops)


def find_thin_foam(cut, wall):
    """Returns a spot where a tear that's shorter than the wall would take off a piece of foam.

    Any rounded tip can be shaved, so a piece only counts if it stands out by more than a half disc.
    """
    corners = []
    for a, b in edges(cut):  # A sharp wedge has no corner near its tip, so long edges get one more.
        corners += [a, a + (b - a) / abs(b - a) * wall / 2] if abs(b - a) > wall else [a]

    for i, corner in enumerate(corners):
        others = corners[i + 1 :] + corners[:i]
        for j in range(1, len(others)):
            tear = nearest_on_edge(corner, others[j - 1], others[j]) - corner
            if abs(tear) >= wall:
                continue
            middle = corner + tear / 2
            reach = min(max(abs(p - middle) for p in side) for side in [others[:j], others[j:]])
            if reach > abs(tear) / 2 + 0.001 and not any(
                is_inside(corner + tear * t, cut) for t in [0.5, 0.001, 0.999]
            ):
                return middle
    return None
