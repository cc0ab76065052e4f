#!/usr/bin/env python3
"""Runs the built program on made-up basins, and checks the rules on the SVG files that it saves."""
import csv
import itertools
import multiprocessing
import os
import random
import subprocess

import model
from picture import Box, Picture, direction, numbers, origin, pointing, words


def written(amount):
    return f"{amount:,.6f}".rstrip("0").rstrip(".")


def counted(count, noun):
    return f"{count} {noun}{'s' * (count != 1)}"


def check_banks_and_order(basin, picture):
    for a, b in itertools.permutations(basin.features, 2):
        assert picture.relation(a.name, b.name) == model.relation(a, b), (a.name, b.name)


def check_labels(basin, picture):
    details = {feature.name: f"km {written(feature.km)}" for feature in basin.features}
    for feature in basin.features:
        if feature.shares_with:
            details[feature.name] += f" · shares with {feature.shares_with.name}"
        elif feature.kind == "dam":
            details[feature.name] += f" · {written(feature.storage)} hm³"
    assert picture.details == details


def check_rivers(basin, picture, all_streams):
    named = {name.text for name in picture.river_names()}
    needed = {row.on.name for feature in basin.features for row in feature.address()}
    assert named >= ({reach.name for reach in basin.reaches} if all_streams else needed)

    # The only other marks are the ticks where a head reach begins.
    heads = [reach for reach in basin.reaches if reach.bank == "head" and reach.name in named]
    assert len(picture.marks) == len(basin.features) + len(heads)

    omitted = len(basin.reaches) - len(named)
    notes = [numbers(note[:-1]) for note in words(picture.root) if note.startswith("Left out")]
    assert notes == [[omitted]] * (omitted > 0)


def is_along_its_river(picture, name):
    """Whether a river's name is written along the line that's nearest to it, measured to the
    line's axis. A tributary's mouth can be just as near, and then the river it enters counts."""
    box = picture.box(name)

    def nearness(upper):
        ends = [picture.on_page(end, picture.streams) for end in (upper, picture.below[upper])]
        return box.distance(Box(ends)), picture.is_mouth(upper)

    is_upright = picture.flow(min(picture.below, key=nearness))[0] == 0
    heading = direction(picture.on_page((0, 0), name), picture.on_page((1, 0), name))
    return heading == ((0, -1) if is_upright else (1, 0))


def check_river_names(picture):
    for name in picture.river_names():
        assert is_along_its_river(picture, name), name.text


def check_title(picture, title, *facts):
    assert words(picture.root)[:2] == [title, " · ".join(facts)]


def check_caution(picture):
    """Just the pictures that show a flood have the footnote on it."""
    caution = (
        "The flood is a rough screening, and no hydraulic study. "
        "A dam shown as holding may still fail, and other places may be flooded."
    )
    footnotes = [text.text for text in picture.root.findall("{*}text")]
    assert footnotes.count(caution) == ("If this dam fails" in words(picture.root)), footnotes


def check_all_is_visible(picture):
    left, top, width, height = numbers(picture.root.get("viewBox"))
    boxes = {shape: picture.box(shape) for shape in picture.foreground()}
    for shape, box in boxes.items():
        assert left < box.left and box.right < left + width, shape.attrib
        assert top < box.top and box.bottom < top + height, shape.attrib

    # The tables, the title, the key and the notes all keep out of the drawing.
    drawing = picture.box(picture.drawing)
    for shape in boxes.keys() - set(picture.drawing.iter()):
        assert not boxes[shape].overlaps(drawing), shape.attrib

    for text in picture.root.findall(".//{*}text"):
        covered = [shape for shape, box in boxes.items() if box.overlaps(boxes[text])]
        assert covered == [text], text.text


def shows(picture, symbol, kind):
    sample = picture.key("dam and reservoir" if kind == "dam" else kind)
    return [shape.attrib for shape in symbol] == [shape.attrib for shape in sample]


def check_symbols(basin, picture):
    for feature in basin.features:
        symbol = picture.symbol(feature.name)
        assert shows(picture, symbol, feature.kind), feature.name
        if feature.kind == "dam":  # its reservoir tapers upstream
            x, y = picture.flow(picture.points[feature.name])
            assert pointing(symbol) == (-x, -y), feature.name


def check_arrows(picture):
    """Where a stream ends, at a turn or at the outlet, one arrow shows which way it flows."""
    mouths = [
        (lower, picture.flow(upper))
        for upper, lower in picture.below.items()
        if picture.is_mouth(upper)
    ]
    arrows = [(origin(arrow), pointing(arrow)) for arrow in picture.streams.findall("{*}g")]
    assert sorted(arrows) == sorted(mouths)


def check_highlights(basin, dam, sheet, flood):
    [upstream] = [swatch.get("stroke") for swatch in sheet.key("drains to this dam")]
    [downstream] = [swatch.get("stroke") for swatch in sheet.key("downstream of it")]
    assert downstream == "#c9372c"

    site, chain = sheet.points[dam.name], sheet.route(dam.name)
    assert origin(sheet.parents[sheet.halo()]) == site, dam.name
    draining = {sheet.points[feature.name] for feature in basin.draining_to(dam)}
    for point, color in sheet.colors.items():
        drains = not draining.isdisjoint(sheet.route_from(point)[1:])
        assert (color == downstream) == (point in chain), (dam.name, point)
        assert (color == upstream) == (drains and point not in chain), (dam.name, point)

    # A town in the chain is named in red. Only what's on other streams, and not flooded, is faded.
    flooded = {sheet.points[row.name] for row in flooded_rows(basin, flood)}
    clear = {*chain, *draining, *flooded}
    for name, point in sheet.points.items():
        assert (sheet.inks[name] == downstream) == (point in chain), (dam.name, name)
        is_faded = sheet.symbol(name).find("*[@opacity]") is not None
        assert is_faded == (point not in clear), (dam.name, name)


def printed_flood(basin, folder, dam):
    """The rows that `flood` prints, which src/flood.tests compares with a model."""
    if not any(reach.pace for reach in basin.reaches if reach.on is None):
        return []
    command = [os.environ["PROGRAM"], "flood", f"{folder}/list.csv", dam.name]
    return list(csv.DictReader(subprocess.check_output(command, text=True).splitlines()))


def flooded_rows(basin, flood):
    rows = {row.table_name(): row for row in basin.features}
    return [rows[hit["name"]] for hit in flood if hit["kind"] != "outlet"]


def flood_cells(basin, flood):
    cells, towns = ["If this dam fails", "minutes"], []
    for hit in flood:
        cells += ["Outlet"] if hit["kind"] == "outlet" else [hit["name"], hit["reach"]]
        cells += [written(int(hit["minutes"]))]
        if hit["outcome"]:
            cells += [hit["outcome"]]
        if hit["kind"] == "town":
            [town] = [row.main_row() for row in basin.features if row.table_name() == hit["name"]]
            people = town.people
            cells += [{None: "no figure", 1: "1 person"}.get(people) or f"{people:,} people"]
            towns.append(town)

    figures = [town.people for town in set(towns)]
    cells += ["Total people", written(sum(filter(None, figures)))]
    if None in figures:
        cells += [f"and {counted(figures.count(None), 'town')} with no figure"]
    if len(set(towns)) < len(towns):
        cells += ["each town counted once"]
    return cells


def check_tables(basin, dam, sheet, flood):
    reservoirs = {other.main_row() for other in basin.draining_to(dam) if other.kind == "dam"}
    above, own = list(reservoirs - {dam.main_row()}), dam.main_row().storage
    upstream = sum(other.storage for other in above)
    cells = ["Storage", "hm³"]
    cells += [f"{counted(len(above), 'reservoir')} upstream", written(upstream)]
    cells += ["This dam's own", written(own), "Total", written(upstream + own)]

    # The nearer a feature is to the dam, the more of the chain lies below it.
    chain = sorted(basin.lying("below", dam), key=lambda stop: -len(basin.lying("below", stop)))
    cells += ["Chain downstream", "km from the dam"]
    for stop in chain:
        distance = dam.km_to_outlet() - stop.km_to_outlet()
        cells += [stop.table_name(), stop.on.name, written(distance)]
    cells += ["Outlet", written(dam.km_to_outlet())]

    cells += ["Reservoirs upstream", "hm³"]
    above.sort(key=lambda other: -other.storage)
    for other in above:
        cells += [other.name, other.on.name, written(other.storage)]
    if not above:
        cells += ["None", "0"]
    if flood:
        cells += flood_cells(basin, flood)

    # They're compared as one text, since a long name is wrapped.
    assert " ".join(words(sheet.tables)) == " ".join(cells), (dam.name, words(sheet.tables), cells)

    symbols = sheet.tables.findall("*[@transform]/*")
    listed = chain + above + flooded_rows(basin, flood)
    assert len(symbols) == len(listed), dam.name
    assert all(shows(sheet, symbol, row.kind) for symbol, row in zip(symbols, listed))


def check(basin, folder, all_streams):
    with open(f"{folder}/list.csv", "w") as file:
        file.write(basin.csv())
    flags = ["--all-streams"] * all_streams
    command = [os.environ["PROGRAM"], "save", f"{folder}/list.csv", folder, *flags]
    subprocess.run(command, check=True, stdout=subprocess.DEVNULL)

    whole = Picture(f"{folder}/basin.svg")
    [basin_name] = [f"{reach.name} basin" for reach in basin.reaches if reach.on is None]
    kinds = [row.kind for row in basin.features if row.kind != "town" or not row.shares_with]
    counts = [counted(kinds.count(kind), kind) for kind in ["dam", "gauge", "town"]]
    storage = written(sum(dam.storage for dam in basin.dams if not dam.shares_with))
    check_title(whole, basin_name, *counts, f"{storage} hm³ of storage")
    check_labels(basin, whole)
    check_rivers(basin, whole, all_streams)
    check_river_names(whole)
    check_caution(whole)
    check_all_is_visible(whole)
    check_banks_and_order(basin, whole)
    check_symbols(basin, whole)
    check_arrows(whole)
    for dam in basin.dams:
        sheet = Picture(f"{folder}/dam-{dam.name.lower().replace(' ', '-')}.svg")
        assert (sheet.points, sheet.below) == (whole.points, whole.below), dam.name
        check_title(sheet, dam.name, f"{dam.on.name}, km {written(dam.km)}", basin_name)
        check_labels(basin, sheet)
        check_caution(sheet)
        check_all_is_visible(sheet)
        check_arrows(sheet)
        flood = printed_flood(basin, folder, dam)
        check_highlights(basin, dam, sheet, flood)
        check_tables(basin, dam, sheet, flood)


def check_turned_names_are_caught(path):
    """Tries the check of rivers' names itself, with each name turned each wrong way."""
    picture = Picture(path)
    for name, degrees in itertools.product(picture.river_names(), [90, 180, 270]):
        name.set("transform", f"rotate({degrees})")
        assert not is_along_its_river(picture, name), (name.text, degrees)


def check_case(make, seed):
    """Cases run side by side, so each has a folder of its own."""
    case = f"{make.__name__}-{seed}"
    os.makedirs(case, exist_ok=True)
    try:
        check(make(random.Random(seed)), case, all_streams=seed % 2 == 1)
    except Exception as error:
        raise AssertionError(f"in {case}") from error


SEEDS = {
    model.spread_out: range(6),
    model.crowded: [*range(40), 143],  # 143 has a name that's as near to a tributary's mouth
    model.long_words: range(6),
    model.short_names: range(6),
    model.shared_reservoirs: range(20),
    model.floods: range(20),
    model.riverfronts: range(12),
}

if __name__ == "__main__":
    cases = [(make, seed) for make, seeds in SEEDS.items() for seed in seeds]
    with multiprocessing.Pool(4) as pool:
        pool.starmap(check_case, cases, chunksize=1)
    check_turned_names_are_caught("crowded-143/basin.svg")
