"""Reads a saved SVG file as a person would, by what is drawn where."""
import math
import re
from xml.etree import ElementTree


def numbers(text):
    return [float(number) for number in re.findall(r"-?[\d.]+", text)]


def end(line, which):
    return int(line.get(f"x{which}")), int(line.get(f"y{which}"))


def words(element):
    return [text.text for text in element.findall(".//{*}text")]


def direction(start, finish):
    return tuple((b > a) - (b < a) for a, b in zip(start, finish))


def corners(shape):
    """The points that an element's own ink lies between, before any transform."""

    def read(*names):
        return [float(shape.get(name, 0)) for name in names]

    tag = shape.tag.split("}")[1]
    if tag == "text":
        x, baseline, width, size = read("x", "y", "textLength", "font-size")
        left = x - width * {"start": 0, "middle": 0.5, "end": 1}[shape.get("text-anchor")]
        return [(left, baseline - 0.8 * size), (left + width, baseline + 0.2 * size)]
    if tag == "line":
        x1, y1, x2, y2, width = read("x1", "y1", "x2", "y2", "stroke-width")
        return [(x + d, y + d) for x, y in [(x1, y1), (x2, y2)] for d in [-width / 2, width / 2]]
    if tag == "rect":
        x, y, width, height = read("x", "y", "width", "height")
        return [(x, y), (x + width, y + height)]
    if tag == "circle":
        x, y, radius = read("cx", "cy", "r")
        return [(x - radius, y - radius), (x + radius, y + radius)]
    if tag == "path":
        values = numbers(shape.get("d"))
        return list(zip(values[::2], values[1::2]))
    assert tag in ["svg", "title", "g"], tag
    return []


def transformed(point, transform):
    x, y = point
    for name, arguments in reversed(re.findall(r"(\w+)\((.*?)\)", transform)):
        values = numbers(arguments)
        if name == "translate":
            x, y = x + values[0], y + values[1]
        elif name == "rotate":
            x, y = {0: (x, y), 90: (-y, x), 180: (-x, -y), 270: (y, -x)}[values[0]]
        else:
            assert name == "scale" and len(values) == 1, transform  # so nothing is mirrored
            x, y = x * values[0], y * values[0]
    return x, y


def origin(group):
    return transformed((0, 0), group.get("transform"))


def pointing(group):
    """Which way the path in a group points: from between its two widest corners to its tip."""
    outline = corners(group.find("{*}path"))
    base = max(outline, key=lambda point: abs(point[1]))[0], 0
    tip = max(outline, key=lambda point: abs(point[0] - base[0]))
    return direction(*(transformed(point, group.get("transform")) for point in [base, tip]))


class Box:
    def __init__(self, points):
        xs, ys = zip(*points)
        self.left, self.top, self.right, self.bottom = min(xs), min(ys), max(xs), max(ys)

    def overlaps(self, other):
        across = self.left < other.right and other.left < self.right
        return across and self.top < other.bottom and other.top < self.bottom

    def distance(self, other):
        across = max(self.left - other.right, other.left - self.right, 0)
        return math.hypot(across, max(self.top - other.bottom, other.top - self.bottom, 0))

    def has(self, point):
        return self.left <= point[0] <= self.right and self.top <= point[1] <= self.bottom


class Picture:
    """`below` and `points` are measured from the outlet, and a Box from the corner of the page."""

    def __init__(self, path):
        root = self.root = ElementTree.parse(path).getroot()
        self.parents = {child: parent for parent in root.iter() for child in parent}
        self.streams = root.find(".//*[@class='streams']")
        self.drawing = self.parents[self.streams]
        lines = self.streams.findall("{*}line")
        self.below = {end(line, 1): end(line, 2) for line in lines}
        self.colors = {end(line, 1): line.get("stroke") for line in lines}
        self.tables = root.find(".//*[@class='tables']")
        self.points, self.details, self.inks = {}, {}, {}
        for label in root.findall(".//*[@class='label']"):
            x, y = end(label.find("{*}line"), 1)
            [point] = [p for p in self.below if abs(p[0] - x) + abs(p[1] - y) <= 8]
            *name_lines, detail = words(label)
            name = " ".join(name_lines)
            assert name not in self.points, name
            self.points[name], self.details[name] = point, detail
            self.inks[name] = label.find(".//{*}text").get("fill")

        marks = [group for group in self.drawing.findall("*[@transform]") if not words(group)]
        self.marks = {origin(group): group for group in marks if self.halo() not in group}

    def on_page(self, point, element):
        while element is not self.root:
            point = transformed(point, element.get("transform", ""))
            element = self.parents[element]
        return point

    def outline(self, element):
        return [self.on_page(point, shape) for shape in element.iter() for point in corners(shape)]

    def box(self, element):
        return Box(self.outline(element))

    def foreground(self):
        """Every shape and line of text, apart from the paper and a dam's halo."""
        behind = [self.root.find("{*}rect"), self.halo()]
        return [shape for shape in self.root.iter() if corners(shape) and shape not in behind]

    def halo(self):
        return self.drawing[0].find("{*}circle")

    def key(self, meaning):
        """The shapes that the key shows beside those words."""
        [text] = [text for text in self.root.findall(".//{*}text") if text.text == meaning]
        row = list(self.parents[text])
        return [shape for shape in row[row.index(text) - 1].iter() if corners(shape)]

    def symbol(self, name):
        return self.marks[self.points[name]]

    def flow(self, point):
        """Which way the water leaves a point."""
        return direction(point, self.below[point])

    def is_mouth(self, point):
        """Whether the line below a point ends its stream, at a turn or at the outlet."""
        lower = self.below[point]
        return lower == (0, 0) or self.flow(lower) != self.flow(point)

    def river_names(self):
        return self.drawing.findall(".//*[@font-style='italic']/{*}text")

    def route(self, name):
        return self.route_from(self.points[name])

    def route_from(self, point):
        points = [point]
        while points[-1] != (0, 0):
            points.append(self.below[points[-1]])
        return points

    def relation(self, a, b):
        """Where feature a is drawn from feature b."""
        from_a, from_b = self.route(a), self.route(b)
        meeting = next(point for point in from_a if point in from_b)
        if meeting in (from_a[0], from_b[0]):
            return "below" if meeting == from_a[0] else "above"
        (ax, ay), (bx, by) = (route[route.index(meeting) - 1] for route in (from_a, from_b))
        flow_x, flow_y = meeting[0] - bx, meeting[1] - by
        left_x, left_y = flow_y, -flow_x  # facing down the page, your left is its right
        side = (ax - meeting[0]) * left_x + (ay - meeting[1]) * left_y
        return "left" if side > 0 else "right" if side < 0 else "head on"
