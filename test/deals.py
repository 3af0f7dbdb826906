"""Makes up deals, has the program draw them, and compares the saved pages with them.

A deal is its title, its parties' names and its obligations. A name is "OLD -> NEW" if it's renamed,
and an obligation is who owes, who is owed, the word that starts its line, and its wording.
"""
import random
from pathlib import Path

import finger
import program

TERMS = [
    "$3,600,000", "6.5%", "§ 2.1(b)", "§§ 4a-4j", "¶ 12(c)(iv)", "£1,250.75", "€0.05", ".5%", "1/3",
    "10b-5", "3.a", "7,b", "5A", "2nd", "4.e.1", "1, 2, a", "9:30", "2027-01-08", "[#17]", "2+2=4*1",
    "A&B's", "‘É’", '"net"', "“café”", "ann@b2b.example", "2019–20", "due—now!", "why?;",
    "$.01", "(.25)", ".5a", "No.5", "café.5", "...5", ".25,.75", "5%-.5%",
    "THE QUICK BROWN FOX JUMPS OVER A LAZY DOG", "the quick brown fox jumps over a lazy dog",
]


def made_up(party_count, obligation_count):
    """Returns a deal's title, parties and obligations. The terms fall anywhere on a line."""
    chance = random.Random(party_count)
    names = [f"{chance.choice(['Acme', 'Blue Fund', 'Zed'])} {n}a" for n in range(party_count)]
    owed = [
        (*chance.sample(names, 2), chance.choice(["unchanged", "changed", "added", "removed"]),
         f"Pay {n} " + "and then some more " * chance.randrange(5)
         + f"{TERMS[n % len(TERMS)]} at closing ({chance.choice(TERMS)}).")
        for n in range(obligation_count)
    ]
    return "Draft 2.1(b)", names, owed


def party_line(name):
    return f"renamed: {name}\n" if "->" in name else f"party: {name}\n"


def write(path, deal):
    title, names, owed = deal
    Path(path).write_text(
        f"title: {title}\n"
        + "".join(map(party_line, names))
        + "".join(f"{revision}: {a} -> {b}: {text}\n" for a, b, revision, text in owed),
        "utf-8",
    )


def draw(deal, paper, after=()):
    write("deal", deal)
    earlier = [f"draft-{at}" for at in range(len(after))]
    for path, draft in zip(earlier, after):
        write(path, draft)
    return program.run_to_success("deal", paper, earlier)


def check_pages(title, names, owed, changes=(), was=None):
    """Returns each party's key. `owed` goes by number, and `was` by number or by a party's name."""
    was = was or {}
    paths = program.saved_pages()
    key_count = sum(path.name.startswith("key") for path in paths)
    entries, meanings = finger.read_key(paths[:key_count])

    keys, at = [], 2 + len(changes)
    for name in names:
        keys.append(entries[at].split()[0])
        at += 2 if name in was else 1
    assert len(set(keys)) == len(names)
    key_of = dict(zip(names, keys))

    sheets_of, found = {key: [] for key in keys}, []
    for number, path in enumerate(paths[key_count:], 1):
        heading, figures = finger.read_page(path)
        assert heading == f"sheet {number} of {len(paths) - key_count}"
        boxes, lines = finger.read_sheet(figures)
        assert len(set(boxes)) == len(boxes)
        for key in boxes:
            sheets_of[key].append(str(number))
        found += [(int(n), a, b, meanings[feel], number) for n, a, b, feel in lines]

    found.sort()
    assert [line[:4] for line in found] == [
        (n, key_of[a], key_of[b], revision) for n, (a, b, revision, _) in owed.items()
    ]
    parties, told = [], []
    for name, key in key_of.items():
        sheets = sheets_of[key]
        parties.append(f"{key} {name} on sheet{'s' * (len(sheets) > 1)} {' '.join(sheets)}")
        if name in was:
            parties.append(f"{key} was {was[name]}")
    for n, a, b, revision, sheet in found:
        told.append(f"{n} {a} to {b} {revision} sheet {sheet} {owed[n][3]}")
        if n in was:
            told.append(f"{n} was {was[n]}")
    assert entries == [
        title,
        *changes,
        "parties",
        *parties,
        "lines",
        "an arrow points to the party that is owed",
        "obligations",
        *(entry.translate(finger.FEELS_LIKE) for entry in told),
    ]
    return key_of
