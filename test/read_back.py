#!/usr/bin/env python3
"""Reads the built program's pages back by touch, and compares them with their deals."""
import re

import finger
import program
from deals import TERMS, check_pages, draw, made_up


def check(deal, paper):
    title, names, owed = deal
    draw(deal, paper)
    check_pages(title, names, dict(enumerate(owed, 1)))


def check_example(paper):
    text = (program.EXAMPLES / "harbor-mill.deal").read_text("utf-8")
    title = re.search("^title: (.+)", text, re.M)[1]
    names = re.findall("^party: (.+)", text, re.M)
    lines = re.findall(r"^(\w+): (.+) -> (.+?): (.+)", text, re.M)
    check((title, names, [(a, b, revision, what) for revision, a, b, what in lines]), paper)


def check_many_lines_between_two_parties(paper):
    check(made_up(2, 11), paper)


def check_every_term(paper):
    check(made_up(9, len(TERMS)), paper)


def check_comparison(paper):
    """Of 120 obligations, the second draft keeps the last 24, and the third revises half of those."""
    names = ["Acme", "Acorn", "Blue Fund", "Zed"]
    first = {n: ("Acme", "Acorn", "owes", "Pay.") for n in range(1, 97)}
    kept = {n: (names[0], names[2 + n % 2], "owes", f"{n} {TERMS[n - 97]}") for n in range(97, 121)}
    drafts = [
        ("Draft 1", names, [*first.values(), *kept.values()]),
        ("Draft 2", ["Zed", "Blue Fund", "Acme"], [*kept.values()][::-1]),
    ]

    lines, owed, was = [("Ace", "Zed", "owes", "Lend.")], {}, {}
    for n, (a, b, _, text) in kept.items():
        revision = "removed" if b == "Blue Fund" else "changed" if n % 4 == 1 else "unchanged"
        if revision == "changed":
            was[n], text = text, f"{text} now"
        if revision != "removed":
            lines.append((a, b, "owes", text))
        owed[n] = (a, b, revision, text)
    owed[121] = ("Ace", "Zed", "added", "Lend.")

    draw(("Draft 3", ["Ace", "Zed", "Acme"], lines), paper, after=drafts)
    changes = [
        "changes",
        "since Draft 2",
        "changed 97 101 105 109 113 117",
        "added 121",
        "removed 98 100 102 104 106 108 110 112 114 116 118 120",
        "parties added ae",
        "parties removed bf",
    ]
    key_of = check_pages("Draft 3", ["Acme", "Blue Fund", "Zed", "Ace"], owed, changes, was)
    assert key_of == {"Acme": "ac", "Blue Fund": "bf", "Zed": "ze", "Ace": "ae"}


def check_renaming(paper):
    """Two parties of a deal of 23 obligations get their real names, and nothing else changes."""
    def owed_among(names):
        return [(names[n % 3], names[(n + 1) % 3], "owes", f"Pay {n}.") for n in range(23)]

    old = ["Newco", "Seller", "The Lender that is still to be chosen under § 2.1(b)"]
    new = ["Falcon Holdings LLC", "Seller", "Fund No.5"]
    listed = [f"{old[2].lower()} -> {new[2]}", "Seller", f"NEWCO -> {new[0]}"]
    draw(("Draft 2", listed, owed_among(new)), paper, after=[("Draft 1", old, owed_among(old))])

    owed = {n: (a, b, "unchanged", text) for n, (a, b, _, text) in enumerate(owed_among(new), 1)}
    changes = ["changes", "since Draft 1", "parties renamed ne tl"]
    key_of = check_pages("Draft 2", new, owed, changes, {new[0]: old[0], new[2]: old[2]})
    assert list(key_of.values()) == ["ne", "se", "tl"]


def check_three_letter_keys():
    """Most of these parties have no obligations."""
    check(made_up(700, 120), "braille")


def check_points_in_titles_and_names():
    """They're read by the same rules as the obligations."""
    names = [".38 Arms", "Fund No.5"]
    check(("Sale at $.50", names, [(*names, "added", ".5")]), "a4")


def check_amount_longer_than_a_line():
    """It still reads as digits, on whichever side of a comma it's cut."""
    for lead in ["", "1", "12", "123"]:
        amount = f"${lead}4" + ",567,890" * 6 + ".25(a)"
        draw((amount, ["Ann"], []), "a4")
        entries, _ = finger.read_key([program.PAGES / "key-1.svg"])
        assert " " in entries[0] and entries[0].replace(" ", "") == amount


for paper in ["braille", "letter", "tabloid", "a4", "a3"]:
    check_example(paper)
    check_many_lines_between_two_parties(paper)
    check_every_term(paper)
    check_comparison(paper)
    check_renaming(paper)

check_three_letter_keys()
check_points_in_titles_and_names()
check_amount_longer_than_a_line()
