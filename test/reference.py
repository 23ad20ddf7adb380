#!/usr/bin/env python3
"""Compares $PROGRAM's tables with a slow, plain model's, on random roads.

The model shares no method with the program. It walks every kind of piece by Simpson's rule, and
works out elevations from the grade along the road. It uses x for east, y for north, and angles
that go counterclockwise from east.
"""
import cmath
import csv
import math
import os
import random
import re
import subprocess
from dataclasses import dataclass
from decimal import Decimal
from fractions import Fraction


@dataclass
class Piece:
    station: float
    length: float
    start: complex
    heading: float
    first: float  # The curvatures at its ends, which are positive for a left turn
    last: float

    def heading_at(self, s):
        return self.heading + self.first * s + (self.last - self.first) * s * s / (2 * self.length)

    def point_at(self, s, steps=400):
        weights = [1] + [4, 2] * (steps // 2 - 1) + [4, 1]
        total = sum(w * cmath.rect(1, self.heading_at(s * i / steps)) for i, w in enumerate(weights))
        return self.start + total * s / steps / 3

    def xml(self, rng):
        end = self.point_at(self.length)
        ahead = cmath.rect(1, self.heading)
        stated = f'length="{self.length:.4f}"'
        if rng.random() < 0.5:
            stated += f' staStart="{self.station:.4f}"'
        rot = "ccw" if self.first + self.last > 0 else "cw"
        if self.first == self.last == 0:
            tag, middle = "Line", ""
        elif self.first == self.last:
            tag, middle = "Curve", point("Center", self.start + 1j * ahead / self.first)
            stated += f' rot="{rot}"'
        else:
            chord = (end - self.start) / ahead
            tangent = chord.real - chord.imag / math.tan(self.heading_at(self.length) - self.heading)
            tag, middle = "Spiral", point("PI", self.start + ahead * tangent)
            stated += f' rot="{rot}" spiType="clothoid"'
            stated += f' radiusStart="{radius(self.first)}" radiusEnd="{radius(self.last)}"'
        return f"<{tag} {stated}>{point('Start', self.start)}{middle}{point('End', end)}</{tag}>\n"


def point(tag, place):
    return f"<{tag}>{place.imag:.8f} {place.real:.8f}</{tag}>"


def radius(curvature):
    return abs(1 / curvature) if curvature else "INF"


def random_plan(rng):
    station = rng.randint(-500_000, 5_000_000) / 1000
    start, heading = complex(rng.uniform(-1e6, 4e7), rng.uniform(-1e6, 9e6)), rng.uniform(-4, 4)
    pieces = []
    for _ in range(rng.randint(2, 7)):
        side = rng.choice([1, -1])
        a, b = (side / 10 ** rng.uniform(1.8, 4) for _ in range(2))
        first, last = rng.choice([(0, 0), (a, a), (0, a), (a, 0), (a, b)])
        length = rng.randint(20_000, 400_000 if first == last else 180_000) / 1000
        piece = Piece(station, length, start, heading, first, last)
        pieces.append(piece)
        station = round(station + length, 4)
        start, heading = piece.point_at(length), piece.heading_at(length)
    return pieces, station


def random_profile(rng, begin, end):
    """Returns the XML, and the (station, grade) pairs between which the grade changes steadily."""
    count = rng.randint(1, 4)
    step = (end - begin) / count
    grades = [rng.uniform(-0.08, 0.08) for _ in range(count)]
    xml, knots, height = f"<PVI>{begin} 100</PVI>", [(begin, grades[0])], 100 + grades[0] * step
    for i in range(1, count):
        at, before, after = begin + i * step, rng.uniform(1, step / 2), rng.uniform(1, step / 2)
        if rng.random() < 0.5:
            after = before
            xml += f'<ParaCurve length="{2 * before}">{at} {height}</ParaCurve>'
        else:
            xml += f'<UnsymParaCurve lengthIn="{before}" lengthOut="{after}">{at} {height}</UnsymParaCurve>'
        middle = (grades[i - 1] * before + grades[i] * after) / (before + after)
        knots += [(at - before, grades[i - 1]), (at, middle), (at + after, grades[i])]
        height += grades[i] * step
    return xml + f"<PVI>{end} {height}</PVI>", knots + [(end, grades[-1])]


def elevation(knots, station):
    height = 100
    for (a, grade_a), (b, grade_b) in zip(knots, knots[1:]):
        run = max(0, min(station, b) - a)
        height += run * (grade_a + (grade_b - grade_a) * run / (b - a) / 2)
    return height


def run(pieces_xml, begin, profile_xml, arguments, banks_xml=""):
    document = f"""<LandXML><Units><Metric linearUnit="meter"/></Units><Alignments>
      <Alignment staStart="{begin}"><CoordGeom>{"".join(pieces_xml)}</CoordGeom>{banks_xml}
      <Profile><ProfAlign>{profile_xml}</ProfAlign></Profile></Alignment></Alignments></LandXML>"""
    command = [os.environ["PROGRAM"], "-", *arguments.split()]
    return subprocess.run(command, input=document, capture_output=True, text=True, timeout=60)


def length_warning(pieces):
    return (
        "stakeout: warning: the alignment states no length, so its length couldn't be checked:"
        f" its pieces add up to {sum(piece.length for piece in pieces):.4f} m\n"
    )


def check_table(rng, pieces, end):
    begin = pieces[0].station
    profile_xml, knots = random_profile(rng, begin, end)
    spacing, offset = Decimal(rng.randint(150, 900)) / 10, rng.randint(-2000, 2000) / 100
    arguments = f"-s {spacing} -o 0 -o {offset} --gap-tolerance 1e-5 --angle-tolerance 1e-5"
    done = run([piece.xml(rng) for piece in pieces], begin, profile_xml, arguments)
    assert (done.returncode, done.stderr) == (0, length_warning(pieces)), done.stderr
    rows = list(csv.reader(done.stdout.splitlines()))[1:]

    multiples = range(math.ceil(Decimal(str(begin)) / spacing), math.floor(Decimal(str(end)) / spacing) + 1)
    curve_ends = [station for i, (station, _) in enumerate(knots) if i % 3 != 2]
    wanted = [piece.station for piece in pieces] + curve_ends + [n * spacing for n in multiples]
    stations = sorted({round(float(station), 4) for station in wanted})
    assert [(float(row[0]), float(row[1])) for row in rows] == [(s, o) for s in stations for o in (0, offset)]

    for row in rows:
        station, right, north, east, azimuth, height = map(float, row[:6])
        piece = [piece for piece in pieces if piece.station <= station][-1]
        heading = piece.heading_at(station - piece.station)
        place = piece.point_at(station - piece.station) + cmath.rect(right, heading - math.pi / 2)
        # Printing rounds by 0.00005, and the model and the file's digits get the rest.
        assert max(abs(north - place.imag), abs(east - place.real)) < 0.000052, (row, place)
        assert abs(height - elevation(knots, station)) < 0.000051, row
        assert 0 <= azimuth < 360, row
        assert abs(math.remainder(azimuth - 90 + math.degrees(heading), 360)) < 2e-6, row


def random_banks(rng, pieces, crown):
    """Banks most curves. Returns the six stations, the rate and the sign of the inside's offsets."""
    banks = []
    for piece in pieces:
        if piece.first == piece.last == 0 or rng.random() < 0.2:
            continue
        middle = round((piece.station + piece.length * rng.uniform(0.1, 0.9)) * 10_000)
        half = rng.choice([0, rng.randint(1, 600_000)])
        units = [middle - half, middle + half]
        for _ in range(2):
            units = [units[0] - rng.randint(1, 400_000), *units, units[-1] + rng.randint(1, 400_000)]
        stations = [Fraction(n, 10_000) for n in units]
        rate = rng.choice([crown or 20, rng.uniform(crown, 20), rng.uniform(crown, 20)])
        if not banks or banks[-1][0][-1] <= stations[0]:
            banks.append((stations, rate, -1 if piece.first + piece.last > 0 else 1))
    rng.shuffle(banks)
    return banks


def bank_xml(rng, stations, rate):
    tags = "BeginRunoutSta BeginRunoffSta FullSuperSta RunoffSta StartofRunoutSta EndofRunoutSta FullSuperelev"
    numbers = [*stations, rng.choice([rate, -rate])]
    parts = [f"<{tag}>{float(number)}</{tag}>" for tag, number in zip(tags.split(), numbers)]
    rng.shuffle(parts)
    return f"\n<Superelevation>{''.join(parts)}</Superelevation>"


def leans(banks, pieces, end, first, last):
    """Finds where each bank first leans a piece outward, between the two of its stations at these
    indexes. Returns the station, the length that they share, and the bank's line in the file."""
    joints = [Fraction(str(station)) for station in [*(piece.station for piece in pieces), end]]
    found = []
    for line, (stations, _, inside) in enumerate(banks, start=len(pieces) + 3):
        opposed = [(a, b) for piece, a, b in zip(pieces, joints, joints[1:]) if (piece.first + piece.last) * inside > 0]
        shared = [(max(a, stations[first]), min(b, stations[last])) for a, b in opposed]
        found += [(a, b - a, line) for a, b in shared if b - a > Fraction("0.005")][:1]
    return sorted(found)


def acceptable(banks, pieces, end):
    return [bank for bank in banks if not leans([bank], pieces, end, 2, 3)]


def lean_warnings(banks, pieces, end):
    return "".join(
        f"stakeout: warning: line {line}: <Superelevation> leans a curve outward"
        f" from station {float(station):.4f}, where the road turns the other way\n"
        for station, _, line in leans(banks, pieces, end, 0, 5)
    )


def cross_slope(banks, crown, station, offset):
    for stations, rate, inside in banks:
        knots = list(zip(stations, [-crown, 0, rate, rate, 0, -crown]))
        for (a, slope_a), (b, slope_b) in zip(knots, knots[1:]):
            if a <= station < b:
                outside = slope_a + (slope_b - slope_a) * (station - a) / (b - a)
                return min(-crown, -outside) if offset * inside > 0 else outside
    return -crown


def bank_points(banks, crown):
    points = set()
    for stations, rate, _ in banks:
        points |= set(zip(stations, "NC LC FS FS LC NC".split()))
        for level, full in (stations[1], stations[2]), (stations[4], stations[3]):
            points.add((round(level + (full - level) * Fraction(crown) / Fraction(rate), 4), "RC"))
    return points


def check_pavement(rng, pieces, end):
    """Expects the table that there is with no crown, and the banks' points and the two columns."""
    begin = pieces[0].station
    pieces_xml, (profile_xml, knots) = [piece.xml(rng) for piece in pieces], random_profile(rng, begin, end)
    crown, width = rng.choice([0, 2.5, rng.uniform(0, 20)]), rng.randint(1, 50_000) / 100
    banks = random_banks(rng, pieces, crown)
    if refused := leans(banks, pieces, end, 2, 3):
        banks_xml = "".join(bank_xml(rng, stations, rate) for stations, rate, _ in banks)
        done = run(pieces_xml, begin, profile_xml, f"--crown {crown}", banks_xml)
        assert (done.returncode, done.stdout, len(done.stderr.splitlines())) == (1, "", len(refused) + 1), done.stderr
        found = re.findall(r"line (\d+): station (\S+): .* outward, .* by (\S+) ", done.stderr)
        assert [(Fraction(station), Fraction(size), int(line)) for line, station, size in found] == refused, found

    banks = acceptable(banks, pieces, end)
    banks_xml = "".join(bank_xml(rng, stations, rate) for stations, rate, _ in banks)
    arguments = f"-s {rng.randint(50, 300) / 10} -o {-width} -o 0 -o {width}"
    plain = run(pieces_xml, begin, profile_xml, arguments, banks_xml)
    done = run(pieces_xml, begin, profile_xml, f"{arguments} --crown {crown}", banks_xml)
    warnings = lean_warnings(banks, pieces, end) + length_warning(pieces)
    assert (plain.returncode, done.returncode, done.stderr) == (0, 0, warnings), done.stderr
    plain_rows, rows = (list(csv.reader(table.stdout.splitlines()))[1:] for table in (plain, done))

    names = {Fraction(row[0]): row[6].split() for row in plain_rows}
    points = bank_points(banks, crown)
    stations = sorted({*names, *(station for station, _ in points if min(names) <= station <= max(names))})
    assert [(Fraction(row[0]), float(row[1])) for row in rows] == [(s, o) for s in stations for o in (-width, 0, width)]
    assert [row[:6] for row in rows if Fraction(row[0]) in names] == [row[:6] for row in plain_rows]

    for row in rows:
        station, offset = Fraction(row[0]), float(row[1])
        slope = cross_slope(banks, crown, station, offset)
        assert row[6] == "" if offset == 0 else abs(float(row[6]) - slope) < 0.000051, row
        assert abs(float(row[7]) - elevation(knots, float(station)) - slope * abs(offset) / 100) < 0.000051, row
        added = [name for name in ("NC", "LC", "RC", "FS") if (station, name) in points]
        assert row[8].split() == names.get(station, []) + added, row


def check_curve_spacing(rng, pieces, end):
    """Expects the usual table, and on each curve the rows that --spacing gives at the curve spacing."""
    begin = pieces[0].station
    pieces_xml, (profile_xml, _) = [piece.xml(rng) for piece in pieces], random_profile(rng, begin, end)
    banks = acceptable(random_banks(rng, pieces, 2), pieces, end)
    banks_xml = "".join(bank_xml(rng, stations, rate) for stations, rate, _ in banks)
    spacing, curve_spacing = Decimal(rng.randint(50, 900)) / 10, Decimal(rng.randint(10_000, 500_000)) / 10_000

    def rows_at(spacings):
        done = run(pieces_xml, begin, profile_xml, f"{spacings} -o -3 -o 4 --crown 2", banks_xml)
        assert (done.returncode, done.stderr) == (0, lean_warnings(banks, pieces, end) + length_warning(pieces)), done.stderr
        return [(Decimal(row[0]), Decimal(row[1]), *row[2:]) for row in csv.reader(done.stdout.splitlines()[1:])]

    joints = [Decimal(str(station)) for station in [*(piece.station for piece in pieces), end]]
    curves = [(a, b) for piece, a, b in zip(pieces, joints, joints[1:]) if piece.first or piece.last]
    added = [row for row in rows_at(f"-s {curve_spacing}") if any(a <= row[0] <= b for a, b in curves)]
    rows = rows_at(f"-s {spacing} --curve-spacing {curve_spacing}")
    assert rows == sorted({*rows_at(f"-s {spacing}"), *added})
    for (here, *_), (there, *_) in zip(rows, rows[1:]):
        assert there - here <= curve_spacing or not any(here < b and a < there for a, b in curves)


def check_rejection(rng, pieces, end):
    """Moves and turns the last piece, and expects just those two mismatches."""
    gap, degrees = rng.uniform(0.006, 2), rng.uniform(0.011, 179)
    pieces[-1].start += cmath.rect(gap, rng.uniform(0, 7))
    pieces[-1].heading += rng.choice([1, -1]) * math.radians(degrees)
    begin = pieces[0].station
    done = run([piece.xml(rng) for piece in pieces], begin, random_profile(rng, begin, end)[0], "")
    assert (done.returncode, done.stdout) == (1, ""), done.stderr
    found = re.findall(r"station (\S+): the pieces (miss|differ) .* by (\S+) ", done.stderr)
    assert len(done.stderr.splitlines()) == 3, done.stderr
    assert [(float(s), kind) for s, kind, _ in found] == [(pieces[-1].station, k) for k in ("miss", "differ")]
    assert abs(float(found[0][2]) - gap) < 2e-6 and abs(float(found[1][2]) - degrees) < 2e-6, found


for seed in range(200):
    rng = random.Random(seed)
    pieces, end = random_plan(rng)
    try:
        check_table(rng, pieces, end)
        check_pavement(rng, pieces, end)
        check_curve_spacing(random.Random(f"curves {seed}"), pieces, end)
        check_rejection(rng, pieces, end)
    except AssertionError:
        print(f"the road from seed {seed} failed")
        raise
