#!/usr/bin/env python3
"""Reads the built program's pages as a finger would: from their shapes, and never their titles.

It measures the gaps, decodes the dots, follows each line, and compares all that with the deal.
Lengths are in millimeters.
"""
import itertools
import math
import random
import re
import xml.etree.ElementTree as xml
from pathlib import Path

import program

SVG = "{http://www.w3.org/2000/svg}"
ROUNDING = 1e-6
LETTERS = dict(zip("⠁⠃⠉⠙⠑⠋⠛⠓⠊⠚⠅⠇⠍⠝⠕⠏⠟⠗⠎⠞⠥⠧⠺⠭⠽⠵", "abcdefghijklmnopqrstuvwxyz"))
DIGITS = dict(zip("⠁⠃⠉⠙⠑⠋⠛⠓⠊⠚", "1234567890"))

# These are written out here, and not read from the table, so that a slip in the table is noticed.
SIGNS = {
    "\u2800": " ", "⠂": ",", "⠲": ".", "⠆": ";", "⠒": ":", "⠖": "!", "⠦": "?", "⠄": "'", "⠴": "”",
    "⠤": "-", "⠠⠦": "‘", "⠠⠶": '"', "⠠⠤": "–", "⠐⠣": "(", "⠐⠜": ")", "⠨⠣": "[", "⠨⠜": "]",
    "⠸⠌": "/", "⠈⠯": "&", "⠈⠁": "@", "⠸⠹": "#", "⠨⠴": "%", "⠐⠖": "+", "⠐⠶": "=", "⠐⠔": "*",
    "⠈⠎": "$", "⠈⠇": "£", "⠈⠑": "€", "⠘⠎": "§", "⠘⠏": "¶",
}
SMALL = LETTERS | {"⠘⠌⠑": "é"}
PRINT = SIGNS | SMALL | {"⠠" + cells: letter.upper() for cells, letter in SMALL.items()}

# English braille has one sign for both of each pair, so no reader can tell them apart.
FEELS_LIKE = str.maketrans("“’—", "?'–")

TERMS = [
    "$3,600,000", "6.5%", "§ 2.1(b)", "§§ 4a-4j", "¶ 12(c)(iv)", "£1,250.75", "€0.05", ".5%", "1/3",
    "10b-5", "3.a", "7,b", "5A", "2nd", "4.e.1", "1, 2, a", "9:30", "2027-01-08", "[#17]", "2+2=4*1",
    "A&B's", "‘É’", '"net"', "“café”", "ann@b2b.example", "2019–20", "due—now!", "why?;",
    "$.01", "(.25)", ".5a", "No.5", "café.5", "...5", ".25,.75", "5%-.5%",
    "THE QUICK BROWN FOX JUMPS OVER A LAZY DOG", "the quick brown fox jumps over a lazy dog",
]


def in_print(line):
    """Reads cells by the rules of English braille, and fails at any that mean nothing."""
    text = ""
    while line:
        if number := re.match("⠼(⠲?[⠁⠃⠉⠙⠑⠋⠛⠓⠊⠚][⠁⠃⠉⠙⠑⠋⠛⠓⠊⠚⠂⠲]*)(⠰(?=[⠁⠃⠉⠙⠑⠋⠛⠓⠊⠚]))?", line):
            cells = number[0]
            if number[1].startswith("⠲"):
                assert not re.search(r"[\w.]$", text), "a full stop that reads as a decimal point"
            else:
                assert not re.search(r"(?<![\w.])\.$", text), "a decimal that reads as a whole number"
            text += "".join((DIGITS | SIGNS)[cell] for cell in number[1])
            assert not line.startswith("⠼", len(cells)), "one number that reads as two"
        else:
            (cells,) = filter(line.startswith, PRINT)
            text += PRINT[cells]
        line = line[len(cells):]
    return text


def decode(dots, left, top):
    """Reads one line of braille, and fails unless every dot is at full size and spacing."""
    cells = {}
    for (x, y), _, radius in dots:
        index, across = divmod(round((x - left) * 100) - 75, 600)
        down = round((y - top) * 100) - 75
        assert radius == 0.75 and index >= 0 and across in (0, 250) and down in (0, 250, 500)
        cells[index] = cells.get(index, 0) | 1 << (across // 250 * 3 + down // 250)
    return in_print("".join(chr(0x2800 + cells.get(index, 0)) for index in range(max(cells) + 1)))


def capsules(element):
    """Returns an element's ink as segments, each with a radius."""
    if element.tag == SVG + "circle":
        center = (float(element.get("cx")), float(element.get("cy")))
        return [(center, center, float(element.get("r")))]
    points = [tuple(map(float, pair.split(","))) for pair in element.get("points").split()]
    if element.tag == SVG + "polygon":
        return [(points[i], points[(i + 1) % 3], 0) for i in range(3)]
    return [(*points, float(element.get("stroke-width")) / 2)]


def to_segment(p, a, b):
    dx, dy = b[0] - a[0], b[1] - a[1]
    along = ((p[0] - a[0]) * dx + (p[1] - a[1]) * dy) / (dx * dx + dy * dy) if a != b else 0
    along = min(max(along, 0), 1)
    return math.dist(p, (a[0] + along * dx, a[1] + along * dy))


def side(p, a, b):
    return (b[0] - a[0]) * (p[1] - a[1]) - (b[1] - a[1]) * (p[0] - a[0])


def capsule_gap(one, other):
    (a, b, r), (c, d, s) = one, other
    if side(a, c, d) * side(b, c, d) < 0 and side(c, a, b) * side(d, a, b) < 0:
        return -r - s
    ends = to_segment(a, c, d), to_segment(b, c, d), to_segment(c, a, b), to_segment(d, a, b)
    return min(ends) - r - s


def gap(ink, other_ink):
    return min(capsule_gap(one, other) for one in ink for other in other_ink)


def top_left(ink):
    return tuple(min(min(a[axis], b[axis]) - r for a, b, r in ink) for axis in (0, 1))


class Figure:
    def __init__(self, group):
        self.writings = [
            [dot for circle in writing.iter(SVG + "circle") for dot in capsules(circle)]
            for writing in group.findall(SVG + "g")
        ]
        shapes = [shape for shape in group if shape.tag not in (SVG + "g", SVG + "title")]
        self.strokes = [capsule for shape in shapes for capsule in capsules(shape)]
        self.ink = self.strokes + [dot for writing in self.writings for dot in writing]


def read_page(path):
    """Returns a page's heading and its other figures."""
    root = xml.parse(path).getroot()
    width, height = root.get("viewBox").split()[2:]
    assert (root.get("width"), root.get("height")) == (width + "mm", height + "mm")
    assert not any(element.get("transform") for element in root.iter())
    figures = [Figure(group) for group in root.findall(SVG + "g")]
    return decode(figures[0].writings[0], 12.5, 12.5), figures


def texture(shaft):
    if all(a == b for a, b, _ in shaft):
        return "dotted"
    if all(a[0] != b[0] and a[1] != b[1] for a, b, _ in shaft):
        return "zigzag"
    is_joined = all(one[1] == other[0] for one, other in zip(shaft, shaft[1:]))
    return "solid" if is_joined else "dashed"


def read_key(paths):
    """Returns the key's entries, and the word beside each texture."""
    entries, meanings = [], {}
    for number, path in enumerate(paths, 1):
        heading, (_, body) = read_page(path)
        assert heading == f"key {number} of {len(paths)}"
        for dots in body.writings:
            top = 29 + (top_left(dots)[1] - 29 + ROUNDING) // 10 * 10
            line = decode(dots, 12.5, top)
            sample = [ink for ink in body.strokes if ink[2] and abs(ink[0][1] - top) < 5]
            if sample:
                meanings[texture(sample)] = line.strip()
            elif line.startswith("  "):
                entries[-1] += line[1:]
            else:
                entries.append(line)
    return entries, meanings


def box_key(box):
    left, top = top_left(box.strokes)
    dots = box.writings[0]
    width = 16 if max(x for (x, _), _, _ in dots) - top_left(dots)[0] > 10 else 10
    return decode(dots, left + 22 - width / 2, top + 9.8)


def check_course(shaft, arrowhead, start, end):
    """Follows a line, which may only come near itself or its boxes where a finger just was."""
    beats, traveled, last = [], 0, shaft[0][0]
    for a, b, radius in shaft:
        count = math.ceil(math.dist(a, b) / 4) or 1
        points = [tuple(p + (q - p) * n / count for p, q in zip(a, b)) for n in range(count + 1)]
        for one, other in zip(points, points[1:]):
            traveled += max(abs(other[0] - last[0]), abs(other[1] - last[1]))
            beats.append((traveled, [(one, other, radius)]))
            last = other

    for along, ink in beats:
        assert along < 17 or gap(ink, start.strokes) >= 10 - ROUNDING, "a line hugs its first box"
        assert along > traveled - 5 or gap(ink, end.strokes) >= 10 - ROUNDING, "or its second"
        later = [other for further, (other,) in beats if further > along + 26]
        later += arrowhead * (traveled > along + 17)
        assert not later or gap(ink, later) >= 10 - ROUNDING, "a line comes back to itself"


def read_sheet(figures):
    """Returns the keys on a sheet, and each line's number, ends and texture."""
    boxes = [figure for figure in figures[1:] if figure.strokes[-1][2] > 0]
    lines, joined = [], set()
    for line in (figure for figure in figures[1:] if figure not in boxes):
        shaft, arrowhead, (label,) = line.strokes[:-3], line.strokes[-3:], line.writings
        (start,) = [box for box in boxes if gap(shaft[:1], box.strokes) <= 0]
        (end,) = [box for box in boxes if 2 < gap(arrowhead, box.strokes) < 3]
        assert all(capsule_gap(*pair) < 4.5 for pair in zip(shaft, shaft[1:])), "a broken line"
        assert gap(shaft[-1:], arrowhead) <= 0, "a loose arrowhead"
        assert 3 <= gap(label, line.strokes) < 9, "a number that isn't beside its line"
        check_course(shaft, arrowhead, start, end)
        joined |= {(start, line), (end, line)}
        lines.append((decode(label, *top_left(label)), box_key(start), box_key(end), texture(shaft)))

    for one, other in itertools.combinations(figures, 2):
        if (one, other) in joined:
            assert gap(one.ink, other.writings[0]) >= 10 - ROUNDING
        else:
            assert gap(one.ink, other.ink) >= 10 - ROUNDING, "no room for a fingertip"
    return [box_key(box) for box in boxes], lines


def made_up(party_count, obligation_count):
    """Returns a deal's title, parties and obligations. The terms fall anywhere on a line."""
    chance = random.Random(party_count)
    names = [f"{chance.choice(['Acme', 'Blue Fund', 'Zed'])} {n}a" for n in range(party_count)]
    owed = [
        (*chance.sample(names, 2), chance.choice(["unchanged", "changed", "added", "removed"]),
         f"Pay {n} " + "and then some more " * chance.randrange(5)
         + f"{TERMS[n % len(TERMS)]} at closing ({chance.choice(TERMS)}).")
        for n in range(obligation_count)
    ]
    return "Draft 2.1(b)", names, owed


def example():
    text = (program.EXAMPLES / "harbor-mill.deal").read_text("utf-8")
    owed = re.findall(r"^(\w+): (.+) -> (.+?): (.+)", text, re.M)
    return (
        re.search("^title: (.+)", text, re.M)[1],
        re.findall("^party: (.+)", text, re.M),
        [(a, b, revision, what) for revision, a, b, what in owed],
    )


def party_line(name):
    return f"renamed: {name}\n" if "->" in name else f"party: {name}\n"


def write(path, deal):
    title, names, owed = deal
    Path(path).write_text(
        f"title: {title}\n"
        + "".join(map(party_line, names))
        + "".join(f"{revision}: {a} -> {b}: {text}\n" for a, b, revision, text in owed),
        "utf-8",
    )


def draw(deal, paper, after=()):
    write("deal", deal)
    earlier = [f"draft-{at}" for at in range(len(after))]
    for path, draft in zip(earlier, after):
        write(path, draft)
    return program.run_to_success("deal", paper, earlier)


def check(deal, paper):
    title, names, owed = deal
    draw(deal, paper)
    check_pages(title, names, dict(enumerate(owed, 1)))


def check_pages(title, names, owed, changes=(), was=None):
    """Returns each party's key. `owed` goes by number, and `was` by number or by a party's name."""
    was = was or {}
    paths = program.saved_pages()
    key_count = sum(path.name.startswith("key") for path in paths)
    entries, meanings = read_key(paths[:key_count])

    keys, at = [], 2 + len(changes)
    for name in names:
        keys.append(entries[at].split()[0])
        at += 2 if name in was else 1
    assert len(set(keys)) == len(names)
    key_of = dict(zip(names, keys))

    sheets_of, found = {key: [] for key in keys}, []
    for number, path in enumerate(paths[key_count:], 1):
        heading, figures = read_page(path)
        assert heading == f"sheet {number} of {len(paths) - key_count}"
        boxes, lines = read_sheet(figures)
        assert len(set(boxes)) == len(boxes)
        for key in boxes:
            sheets_of[key].append(str(number))
        found += [(int(n), a, b, meanings[feel], number) for n, a, b, feel in lines]

    found.sort()
    assert [line[:4] for line in found] == [
        (n, key_of[a], key_of[b], revision) for n, (a, b, revision, _) in owed.items()
    ]
    parties, told = [], []
    for name, key in key_of.items():
        sheets = sheets_of[key]
        parties.append(f"{key} {name} on sheet{'s' * (len(sheets) > 1)} {' '.join(sheets)}")
        if name in was:
            parties.append(f"{key} was {was[name]}")
    for n, a, b, revision, sheet in found:
        told.append(f"{n} {a} to {b} {revision} sheet {sheet} {owed[n][3]}")
        if n in was:
            told.append(f"{n} was {was[n]}")
    assert entries == [
        title,
        *changes,
        "parties",
        *parties,
        "lines",
        "an arrow points to the party that is owed",
        "obligations",
        *(entry.translate(FEELS_LIKE) for entry in told),
    ]
    return key_of


def check_comparison(paper):
    """Of 120 obligations, the second draft keeps the last 24, and the third revises half of those."""
    names = ["Acme", "Acorn", "Blue Fund", "Zed"]
    first = {n: ("Acme", "Acorn", "owes", "Pay.") for n in range(1, 97)}
    kept = {n: (names[0], names[2 + n % 2], "owes", f"{n} {TERMS[n - 97]}") for n in range(97, 121)}
    drafts = [
        ("Draft 1", names, [*first.values(), *kept.values()]),
        ("Draft 2", ["Zed", "Blue Fund", "Acme"], [*kept.values()][::-1]),
    ]

    lines, owed, was = [("Ace", "Zed", "owes", "Lend.")], {}, {}
    for n, (a, b, _, text) in kept.items():
        revision = "removed" if b == "Blue Fund" else "changed" if n % 4 == 1 else "unchanged"
        if revision == "changed":
            was[n], text = text, f"{text} now"
        if revision != "removed":
            lines.append((a, b, "owes", text))
        owed[n] = (a, b, revision, text)
    owed[121] = ("Ace", "Zed", "added", "Lend.")

    draw(("Draft 3", ["Ace", "Zed", "Acme"], lines), paper, after=drafts)
    changes = [
        "changes",
        "since Draft 2",
        "changed 97 101 105 109 113 117",
        "added 121",
        "removed 98 100 102 104 106 108 110 112 114 116 118 120",
        "parties added ae",
        "parties removed bf",
    ]
    key_of = check_pages("Draft 3", ["Acme", "Blue Fund", "Zed", "Ace"], owed, changes, was)
    assert key_of == {"Acme": "ac", "Blue Fund": "bf", "Zed": "ze", "Ace": "ae"}


def check_renaming(paper):
    """Two parties of a deal of 23 obligations get their real names, and nothing else changes."""
    def owed_among(names):
        return [(names[n % 3], names[(n + 1) % 3], "owes", f"Pay {n}.") for n in range(23)]

    old = ["Newco", "Seller", "The Lender that is still to be chosen under § 2.1(b)"]
    new = ["Falcon Holdings LLC", "Seller", "Fund No.5"]
    listed = [f"{old[2].lower()} -> {new[2]}", "Seller", f"NEWCO -> {new[0]}"]
    draw(("Draft 2", listed, owed_among(new)), paper, after=[("Draft 1", old, owed_among(old))])

    owed = {n: (a, b, "unchanged", text) for n, (a, b, _, text) in enumerate(owed_among(new), 1)}
    changes = ["changes", "since Draft 1", "parties renamed ne tl"]
    key_of = check_pages("Draft 2", new, owed, changes, {new[0]: old[0], new[2]: old[2]})
    assert list(key_of.values()) == ["ne", "se", "tl"]


for paper in ["braille", "letter", "tabloid", "a4", "a3"]:
    check(example(), paper)
    check(made_up(2, 11), paper)
    check(made_up(9, len(TERMS)), paper)
    check_comparison(paper)
    check_renaming(paper)

# This has keys of three letters, and many parties with no obligations.
check(made_up(700, 120), "braille")

# The title and the names are read by the same rules as the obligations.
check(("Sale at $.50", [".38 Arms", "Fund No.5"], [(".38 Arms", "Fund No.5", "added", ".5")]), "a4")

# An amount that's longer than a line still reads as digits, on whichever side of a comma it's cut.
for lead in ["", "1", "12", "123"]:
    amount = f"${lead}4" + ",567,890" * 6 + ".25(a)"
    draw((amount, ["Ann"], []), "a4")
    felt = read_key([Path("pages/key-1.svg")])[0][0]
    assert " " in felt and felt.replace(" ", "") == amount

# Far beyond any real deal, the program still finishes, and draws an arrow for each obligation.
draw(made_up(1000, 5000), "braille")
assert sum(path.read_bytes().count(b"<polygon") for path in Path("pages").glob("sheet*")) == 5000


# Nor is it stopped by thousands of obligations between two parties that could all match each other.
def priced(word):
    return "Big", ["Ann", "Bob"], [("Ann", "Bob", "owes", f"Pay the {word}{n}") for n in range(5000)]


last = ("Big", ["Ann", "Bob"], [("Ann", "Bob", "owes", "Pay the b4999")])
draw(last, "braille", after=[priced("a"), priced("b"), last])
check_pages("Big", ["Ann", "Bob"], {5000: ("Ann", "Bob", "unchanged", "Pay the b4999")},
            ["changes", "since Big", "none"])

# Nor by 5,000 parties that each take the next one's name.
names = [f"Fund {n}" for n in range(5000)]
passed_on = [f"{a} -> {b}" for a, b in zip(names, names[1:] + names[:1])]
printed = draw(("Big", passed_on, []), "braille", after=[("Big", names, [])])
pairs = re.findall(r"^(\w+) (Fund \d+)\n  on sheet \d+\n\1 was\n  (.+)", printed, re.M)
assert [f"{a} -> {b}" for _, b, a in pairs] == passed_on
