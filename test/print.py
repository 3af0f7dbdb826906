#!/usr/bin/env python3
"""Prints the built program's pages from Chromium, with its default settings, and measures the PDF.

Lengths are in millimeters, from the top left of the sheet.
"""
import os
import re
import shutil
import subprocess
import sys
import xml.etree.ElementTree as xml
import zlib
from pathlib import Path

import program

POINT = 25.4 / 72
SVG = "{http://www.w3.org/2000/svg}"
PAPERS = {
    "braille": (292.1, 279.4), "letter": (215.9, 279.4), "tabloid": (279.4, 431.8),
    "a4": (210, 297), "a3": (297, 420),
}

# Chromium rounds a page's size to whole pixels, of 96 to the inch, so its far edge moves this much.
HALF_A_PIXEL = 25.4 / 96 / 2

CHROMIUM = shutil.which("chromium")
if not CHROMIUM:
    Path(os.environ["SKIP_FILE"]).write_text("Chromium isn't installed")
    sys.exit()


def print_to_pdf(page):
    pdf = Path("printed.pdf").absolute()
    pdf.unlink(missing_ok=True)
    options = ["--headless", "--disable-background-networking", "--user-data-dir=profile"]
    if os.geteuid() == 0:
        options.append("--no-sandbox")  # Chromium won't start as root otherwise.
    command = [CHROMIUM, *options, f"--print-to-pdf={pdf}", page.absolute().as_uri()]
    subprocess.run(command, check=True, capture_output=True, timeout=120)
    return pdf.read_bytes()


def bounds(points):
    xs, ys = zip(*points)
    return min(xs), min(ys), max(xs), max(ys)


def read_pdf(pdf):
    """Returns the size of the only sheet, and the bounds of each shape that's painted on it."""
    ((width, height),) = re.findall(rb"/MediaBox \[0 0 (\S+) (\S+)\]", pdf)
    assert b"/Font" not in pdf, "the browser's header and footer would be raised too"
    width, height = float(width) * POINT, float(height) * POINT
    content = zlib.decompress(re.search(rb"stream\n(.*?)\nendstream", pdf, re.S)[1])

    # Each transform is a scale and a shift, across and then down.
    transforms, numbers, points, shapes = [(POINT, 0, -POINT, height)], [], [], []
    for word in content.decode("latin-1").split():
        if re.fullmatch(r"-?[\d.]+", word):
            numbers.append(float(word))
            continue
        across, left, down, top = transforms[-1]
        if word == "q":
            transforms.append(transforms[-1])
        elif word == "Q":
            transforms.pop()
        elif word == "cm":
            a, b, c, d, e, f = numbers
            assert b == c == 0, "the page was turned"
            transforms[-1] = (across * a, left + across * e, down * d, top + down * f)
        elif word in ("m", "l", "c", "re"):
            points.append((left + across * numbers[-2], top + down * numbers[-1]))
        elif word in ("f", "f*", "S", "B", "B*"):
            shapes.append(bounds(points))
            points = []
        elif word == "n":
            points = []
        numbers = []
    return (width, height), shapes


def read_svg(page):
    """Returns the bounds of each shape that the page asks for."""
    shapes = []
    for shape in xml.parse(page).iter():
        if shape.tag == SVG + "circle":
            x, y, radius = (float(shape.get(name)) for name in ("cx", "cy", "r"))
            shapes.append((x - radius, y - radius, x + radius, y + radius))
        elif points := shape.get("points"):
            shapes.append(bounds(map(float, pair.split(",")) for pair in points.split()))
    return shapes


def agree(lengths, others):
    return all(abs(a - b) <= HALF_A_PIXEL for a, b in zip(lengths, others, strict=True))


for paper, size in PAPERS.items():
    program.run_to_success(program.EXAMPLES / "harbor-mill.deal", paper)
    pages = program.saved_pages()
    for page in pages[0], pages[-1]:
        sheet, shapes = read_pdf(print_to_pdf(page))
        left, _, right, _ = shapes[0]
        assert round(right - left, 2) == 1.5, f"on {paper}, a dot is {right - left:.2f} mm across"
        assert all(abs(a - b) < POINT for a, b in zip(sheet, size)), f"{paper} is printed on {sheet}"
        for printed, drawn in zip(shapes, read_svg(page), strict=True):
            assert agree(printed, drawn), f"on {paper}, {drawn} is printed at {printed}"
