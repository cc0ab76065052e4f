"""Made-up river systems, which answer questions from their rows alone."""
from collections import namedtuple
from dataclasses import dataclass
from decimal import Decimal

KINDS = ["town", "gauge", "dam", "reach"]  # at one km, going upstream

Site = namedtuple("Site", "on km")


@dataclass(eq=False)
class Row:
    kind: str
    name: str
    on: "Row" = None
    km: Decimal = None
    bank: str = None
    length: Decimal = None
    storage: Decimal = None
    shares_with: "Row" = None
    pace: Decimal = None
    spare: Decimal = None
    people: int = None
    line: int = 0

    def csv(self):
        km = None if self.bank == "head" else self.km
        on = self.on and self.on.name
        shares_with = self.shares_with and self.shares_with.name.upper()
        cells = [self.kind, self.name, on, km, self.bank, self.length, self.storage, shares_with]
        cells += [self.pace, self.spare, self.people]
        return ",".join("" if cell is None else str(cell) for cell in cells)

    def main_row(self):
        """The row that has this dam's storage or this town's people."""
        return self.shares_with or self

    def table_name(self):
        is_riverfront = self.kind == "town" and self.shares_with
        return f"{self.name}, part of {self.shares_with.name}" if is_riverfront else self.name

    def site(self):
        """Km 0 of a head reach is another name for the top of the reach below."""
        is_at_join = self.km == 0 and self.on.bank == "head"
        return Site(self.on.on, self.on.km) if is_at_join else Site(self.on, self.km)

    def order(self):
        """Sorts the rows that are on one reach, going upstream."""
        return self.site().km, KINDS.index(self.kind), self.bank == "head", self.line

    def address(self):
        """The reaches that lead up to this row from the outlet's, and then the row itself."""
        return self.site().on.address() + [self] if self.on else []

    def km_to_outlet(self):
        return sum(row.site().km for row in self.address())


def parting(a, b):
    """Where the ways up to two features part, as two rows that are on one reach."""
    return next((x, y) for x, y in zip(a.address(), b.address()) if x is not y)


def relation(a, b):
    """Where feature a lies from feature b."""
    to_a, to_b = parting(a, b)
    if to_a.order() < to_b.order():
        return to_a.bank or "below"
    return {None: "above", "left": "right", "right": "left"}[to_b.bank]


class Basin:
    def __init__(self, rng, rows):
        rng.shuffle(rows)
        for line, row in enumerate(rows):
            row.line = line
        self.rows = rows
        self.reaches = [row for row in rows if row.kind == "reach"]
        self.features = [row for row in rows if row.kind != "reach"]
        self.dams = [row for row in rows if row.kind == "dam"]
        for number, dam in enumerate(self.dams):
            dam.storage = Decimal(2**number) / 8  # so that a total says just which dams are in it

    def csv(self):
        header = "kind,name,on,km,bank,length_km,storage_hm3,shares_with"
        header += ",min_per_km,spare_hm3,people"
        return "\n".join([header] + [row.csv() for row in self.rows])

    def lying(self, where, feature):
        others = (other for other in self.features if other is not feature)
        return [other for other in others if relation(other, feature) == where]

    def draining_to(self, dam):
        """The dam, all that's above it or shares its reservoir, and so on from each of those."""
        found = [dam]
        for feature in found:
            sharing = [other for other in self.dams if other.main_row() is feature.main_row()]
            found += set(sharing + self.lying("above", feature)) - set(found)
        return found


def spread_out(rng):
    """A basin of long reaches, in which no two kms are the same."""
    kms = map(Decimal, rng.sample(range(1, 1000), 100))
    reaches, features = [Row("reach", "r0", length=1000)], []
    for number in range(1, 40):
        bank = rng.choice(["left", "right"])
        reaches.append(Row("reach", f"r{number}", rng.choice(reaches), next(kms), bank, 1000))
    for number in range(45):
        kind = KINDS[number % 3]
        features.append(Row(kind, f"{kind}{number}", rng.choice(reaches), next(kms)))
    return Basin(rng, reaches + features)


def crowded(rng):
    """A basin with head reaches and long names, in which everything is at the mouth, the middle or
    the top of its reach. Many things share a km, and many arms are the same size."""

    def length():
        return rng.randint(1, 3) * Decimal("0.25")

    def site():
        on = rng.choice(reaches)
        return on, on.length * rng.randrange(3) / 2

    reaches, features = [Row("reach", "r0", length=length())], []
    for number in range(1, rng.randint(2, 16)):
        (on, km), bank = site(), rng.choice(["left", "right"])
        if rng.random() < 0.25 and not any(r.on is on and r.bank == "head" for r in reaches):
            km, bank = on.length, "head"
        at_top = [r.bank for r in reaches if r.on is on and r.km == on.length]
        if km == on.length and bank in at_top and "head" not in at_top:
            continue
        name = f"r{number}" + " Beck" * rng.randrange(4)
        reaches.append(Row("reach", name, on, km, bank, length()))
    for number in range(rng.randint(3, 24)):
        (on, km), kind = site(), KINDS[number % 3]
        feature = Row(kind, f"{kind}{number}" + " Mill" * rng.randrange(9), on, km)
        if kind != "dam" or not any((f.kind, f.site()) == (kind, feature.site()) for f in features):
            features.append(feature)
    return Basin(rng, reaches + features)


def long_words(rng):
    """A crowded basin in which a reach and all the features have names that are too long to wrap."""
    basin = crowded(rng)
    rng.choice(basin.reaches).name += "m" * 30
    for feature in basin.features:
        feature.name += "W" * (60 if feature is basin.dams[0] else 25)
    return basin


def short_names(rng):
    """A crowded basin whose reaches have names of one or two letters."""
    basin = crowded(rng)
    for reach, initial in zip(basin.reaches, "ABCDEFGHIJKLMNOP"):
        reach.name = initial + rng.choice(["", "a", "i", "m"])
    return basin


def shared_reservoirs(rng):
    """A basin of either sort, in which up to half the dams share others' reservoirs."""
    basin = rng.choice([spread_out, crowded, crowded])(rng)
    dams = rng.sample(basin.dams, len(basin.dams))
    count = rng.randint(len(dams) // 4, len(dams) // 2)
    for dam in dams[:count]:
        dam.storage, dam.shares_with = None, rng.choice(dams[count:])
    return basin


def floods(rng):
    """A basin with shared reservoirs, and with some paces, spare room and people."""
    basin = shared_reservoirs(rng)
    for row in basin.rows:
        if row.on and rng.random() < 0.5:
            continue
        if row.kind == "reach":
            row.pace = Decimal(rng.randint(1, 20_000)) / 1000
        elif row.kind == "town":
            row.people = rng.choice([0, 1, rng.randrange(10**7)])
        elif row.storage is not None:
            row.spare = Decimal(2 ** rng.randrange(len(basin.dams))) / 32
    return basin


def riverfronts(rng):
    """A basin with floods, in which up to two thirds of the towns' rows share with the others."""
    basin = floods(rng)
    towns = [row for row in basin.features if row.kind == "town"]
    rng.shuffle(towns)
    count = rng.randint(len(towns) // 2, len(towns) * 2 // 3)
    for town in towns[:count]:
        town.people, town.shares_with = None, rng.choice(towns[count:])
    return basin
