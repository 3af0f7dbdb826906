"""Reads saved pages as a finger would: from their shapes, and never their titles.

It measures the gaps, decodes the dots and follows each line, and fails at anything that a finger
couldn't read. Lengths are in millimeters.
"""
import itertools
import math
import re
import xml.etree.ElementTree as xml

SVG = "{http://www.w3.org/2000/svg}"
ROUNDING = 1e-6
LETTERS = dict(zip("⠁⠃⠉⠙⠑⠋⠛⠓⠊⠚⠅⠇⠍⠝⠕⠏⠟⠗⠎⠞⠥⠧⠺⠭⠽⠵", "abcdefghijklmnopqrstuvwxyz"))
DIGITS = dict(zip("⠁⠃⠉⠙⠑⠋⠛⠓⠊⠚", "1234567890"))

# These are written out here, and not read from the table, so that a slip in the table is noticed.
SIGNS = {
    "\u2800": " ", "⠂": ",", "⠲": ".", "⠆": ";", "⠒": ":", "⠖": "!", "⠦": "?", "⠄": "'", "⠴": "”",
    "⠤": "-", "⠠⠦": "‘", "⠠⠶": '"', "⠠⠤": "–", "⠐⠣": "(", "⠐⠜": ")", "⠨⠣": "[", "⠨⠜": "]",
    "⠸⠌": "/", "⠈⠯": "&", "⠈⠁": "@", "⠸⠹": "#", "⠨⠴": "%", "⠐⠖": "+", "⠐⠶": "=", "⠐⠔": "*",
    "⠈⠎": "$", "⠈⠇": "£", "⠈⠑": "€", "⠘⠎": "§", "⠘⠏": "¶",
}
SMALL = LETTERS | {"⠘⠌⠑": "é"}
PRINT = SIGNS | SMALL | {"⠠" + cells: letter.upper() for cells, letter in SMALL.items()}

# English braille has one sign for both of each pair, so no reader can tell them apart.
FEELS_LIKE = str.maketrans("“’—", "?'–")


def in_print(line):
    """Reads cells by the rules of English braille, and fails at any that mean nothing."""
    text = ""
    while line:
        if number := re.match("⠼(⠲?[⠁⠃⠉⠙⠑⠋⠛⠓⠊⠚][⠁⠃⠉⠙⠑⠋⠛⠓⠊⠚⠂⠲]*)(⠰(?=[⠁⠃⠉⠙⠑⠋⠛⠓⠊⠚]))?", line):
            cells = number[0]
            if number[1].startswith("⠲"):
                assert not re.search(r"[\w.]$", text), "a full stop that reads as a decimal point"
            else:
                assert not re.search(r"(?<![\w.])\.$", text), "a decimal that reads as a whole number"
            text += "".join((DIGITS | SIGNS)[cell] for cell in number[1])
            assert not line.startswith("⠼", len(cells)), "one number that reads as two"
        else:
            (cells,) = filter(line.startswith, PRINT)
            text += PRINT[cells]
        line = line[len(cells):]
    return text


def decode(dots, left, top):
    """Reads one line of braille, and fails unless every dot is at full size and spacing."""
    cells = {}
    for (x, y), _, radius in dots:
        index, across = divmod(round((x - left) * 100) - 75, 600)
        down = round((y - top) * 100) - 75
        assert radius == 0.75 and index >= 0 and across in (0, 250) and down in (0, 250, 500)
        cells[index] = cells.get(index, 0) | 1 << (across // 250 * 3 + down // 250)
    return in_print("".join(chr(0x2800 + cells.get(index, 0)) for index in range(max(cells) + 1)))


def capsules(element):
    """Returns an element's ink as segments, each with a radius."""
    if element.tag == SVG + "circle":
        center = (float(element.get("cx")), float(element.get("cy")))
        return [(center, center, float(element.get("r")))]
    points = [tuple(map(float, pair.split(","))) for pair in element.get("points").split()]
    if element.tag == SVG + "polygon":
        return [(points[i], points[(i + 1) % 3], 0) for i in range(3)]
    return [(*points, float(element.get("stroke-width")) / 2)]


def to_segment(p, a, b):
    dx, dy = b[0] - a[0], b[1] - a[1]
    along = ((p[0] - a[0]) * dx + (p[1] - a[1]) * dy) / (dx * dx + dy * dy) if a != b else 0
    along = min(max(along, 0), 1)
    return math.dist(p, (a[0] + along * dx, a[1] + along * dy))


def side(p, a, b):
    return (b[0] - a[0]) * (p[1] - a[1]) - (b[1] - a[1]) * (p[0] - a[0])


def capsule_gap(one, other):
    (a, b, r), (c, d, s) = one, other
    if side(a, c, d) * side(b, c, d) < 0 and side(c, a, b) * side(d, a, b) < 0:
        return -r - s
    ends = to_segment(a, c, d), to_segment(b, c, d), to_segment(c, a, b), to_segment(d, a, b)
    return min(ends) - r - s


def gap(ink, other_ink):
    return min(capsule_gap(one, other) for one in ink for other in other_ink)


def top_left(ink):
    return tuple(min(min(a[axis], b[axis]) - r for a, b, r in ink) for axis in (0, 1))


class Figure:
    def __init__(self, group):
        self.writings = [
            [dot for circle in writing.iter(SVG + "circle") for dot in capsules(circle)]
            for writing in group.findall(SVG + "g")
        ]
        shapes = [shape for shape in group if shape.tag not in (SVG + "g", SVG + "title")]
        self.strokes = [capsule for shape in shapes for capsule in capsules(shape)]
        self.ink = self.strokes + [dot for writing in self.writings for dot in writing]


def read_page(path):
    """Returns a page's heading and its other figures."""
    root = xml.parse(path).getroot()
    width, height = root.get("viewBox").split()[2:]
    assert (root.get("width"), root.get("height")) == (width + "mm", height + "mm")
    assert not any(element.get("transform") for element in root.iter())
    figures = [Figure(group) for group in root.findall(SVG + "g")]
    return decode(figures[0].writings[0], 12.5, 12.5), figures


def texture(shaft):
    if all(a == b for a, b, _ in shaft):
        return "dotted"
    if all(a[0] != b[0] and a[1] != b[1] for a, b, _ in shaft):
        return "zigzag"
    is_joined = all(one[1] == other[0] for one, other in zip(shaft, shaft[1:]))
    return "solid" if is_joined else "dashed"


def read_key(paths):
    """Returns the key's entries, and the word beside each texture."""
    entries, meanings = [], {}
    for number, path in enumerate(paths, 1):
        heading, (_, body) = read_page(path)
        assert heading == f"key {number} of {len(paths)}"
        for dots in body.writings:
            top = 29 + (top_left(dots)[1] - 29 + ROUNDING) // 10 * 10
            line = decode(dots, 12.5, top)
            sample = [ink for ink in body.strokes if ink[2] and abs(ink[0][1] - top) < 5]
            if sample:
                meanings[texture(sample)] = line.strip()
            elif line.startswith("  "):
                entries[-1] += line[1:]
            else:
                entries.append(line)
    return entries, meanings


def box_key(box):
    left, top = top_left(box.strokes)
    dots = box.writings[0]
    width = 16 if max(x for (x, _), _, _ in dots) - top_left(dots)[0] > 10 else 10
    return decode(dots, left + 22 - width / 2, top + 9.8)


def check_course(shaft, arrowhead, start, end):
    """Follows a line, which may only come near itself or its boxes where a finger just was."""
    beats, traveled, last = [], 0, shaft[0][0]
    for a, b, radius in shaft:
        count = math.ceil(math.dist(a, b) / 4) or 1
        points = [tuple(p + (q - p) * n / count for p, q in zip(a, b)) for n in range(count + 1)]
        for one, other in zip(points, points[1:]):
            traveled += max(abs(other[0] - last[0]), abs(other[1] - last[1]))
            beats.append((traveled, [(one, other, radius)]))
            last = other

    for along, ink in beats:
        assert along < 17 or gap(ink, start.strokes) >= 10 - ROUNDING, "a line hugs its first box"
        assert along > traveled - 5 or gap(ink, end.strokes) >= 10 - ROUNDING, "or its second"
        later = [other for further, (other,) in beats if further > along + 26]
        later += arrowhead * (traveled > along + 17)
        assert not later or gap(ink, later) >= 10 - ROUNDING, "a line comes back to itself"


def read_sheet(figures):
    """Returns the keys on a sheet, and each line's number, ends and texture."""
    boxes = [figure for figure in figures[1:] if figure.strokes[-1][2] > 0]
    lines, joined = [], set()
    for line in (figure for figure in figures[1:] if figure not in boxes):
        shaft, arrowhead, (label,) = line.strokes[:-3], line.strokes[-3:], line.writings
        (start,) = [box for box in boxes if gap(shaft[:1], box.strokes) <= 0]
        (end,) = [box for box in boxes if 2 < gap(arrowhead, box.strokes) < 3]
        assert all(capsule_gap(*pair) < 4.5 for pair in zip(shaft, shaft[1:])), "a broken line"
        assert gap(shaft[-1:], arrowhead) <= 0, "a loose arrowhead"
        assert 3 <= gap(label, line.strokes) < 9, "a number that isn't beside its line"
        check_course(shaft, arrowhead, start, end)
        joined |= {(start, line), (end, line)}
        lines.append((decode(label, *top_left(label)), box_key(start), box_key(end), texture(shaft)))

    for one, other in itertools.combinations(figures, 2):
        if (one, other) in joined:
            assert gap(one.ink, other.writings[0]) >= 10 - ROUNDING
        else:
            assert gap(one.ink, other.ink) >= 10 - ROUNDING, "no room for a fingertip"
    return [box_key(box) for box in boxes], lines
