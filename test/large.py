#!/usr/bin/env python3
"""Gives the built program deals that are far larger than any real one, which it has to finish."""
import re

import program
from deals import check_pages, draw, made_up


def check_many_obligations():
    """Each of them gets an arrow."""
    draw(made_up(1000, 5000), "braille")
    sheets = program.PAGES.glob("sheet*")
    assert sum(sheet.read_bytes().count(b"<polygon") for sheet in sheets) == 5000


def check_many_possible_matches():
    """Thousands of obligations between two parties could all match each other."""
    def priced(prices):
        return "Big", ["Ann", "Bob"], [("Ann", "Bob", "owes", f"Pay the {price}") for price in prices]

    first, second = (priced(f"{letter}{n}" for n in range(5000)) for letter in "ab")
    last = priced(["b4999"])
    draw(last, "braille", after=[first, second, last])
    owed = {5000: ("Ann", "Bob", "unchanged", "Pay the b4999")}
    check_pages("Big", ["Ann", "Bob"], owed, ["changes", "since Big", "none"])


def check_many_renamings():
    """Each of 5,000 parties takes the next one's name."""
    names = [f"Fund {n}" for n in range(5000)]
    passed_on = [f"{a} -> {b}" for a, b in zip(names, names[1:] + names[:1])]
    printed = draw(("Big", passed_on, []), "braille", after=[("Big", names, [])])
    pairs = re.findall(r"^(\w+) (Fund \d+)\n  on sheet \d+\n\1 was\n  (.+)", printed, re.M)
    assert [f"{a} -> {b}" for _, b, a in pairs] == passed_on


check_many_obligations()
check_many_possible_matches()
check_many_renamings()
