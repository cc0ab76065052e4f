"""Reads a saved SVG file as a person would, by what is drawn where."""
from xml.etree import ElementTree


def end(line, which):
    return int(line.get(f"x{which}")), int(line.get(f"y{which}"))


def words(element):
    return [text.text for text in element.findall(".//{*}text")]


class Picture:
    def __init__(self, path):
        root = ElementTree.parse(path).getroot()
        lines = root.findall(".//*[@class='streams']/{*}line")
        self.below = {end(line, 1): end(line, 2) for line in lines}
        self.red = {end(line, 1) for line in lines if line.get("stroke") == "#c9372c"}
        self.tables = root.find(".//*[@class='tables']")
        self.points, self.details = {}, {}
        for label in root.findall(".//*[@class='label']"):
            x, y = end(label.find("{*}line"), 1)
            [point] = [p for p in self.below if abs(p[0] - x) + abs(p[1] - y) <= 8]
            *name_lines, detail = words(label)
            name = " ".join(name_lines)
            assert name not in self.points, name
            self.points[name], self.details[name] = point, detail

    def route(self, name):
        points = [self.points[name]]
        while points[-1] != (0, 0):
            points.append(self.below[points[-1]])
        return points

    def relation(self, a, b):
        """Where feature a is drawn from feature b."""
        from_a, from_b = self.route(a), self.route(b)
        meeting = next(point for point in from_a if point in from_b)
        if meeting in (from_a[0], from_b[0]):
            return "below" if meeting == from_a[0] else "above"
        (ax, ay), (bx, by) = (route[route.index(meeting) - 1] for route in (from_a, from_b))
        flow_x, flow_y = meeting[0] - bx, meeting[1] - by
        left_x, left_y = flow_y, -flow_x  # facing down the page, your left is its right
        side = (ax - meeting[0]) * left_x + (ay - meeting[1]) * left_y
        return "left" if side > 0 else "right" if side < 0 else "head on"
