#!/usr/bin/env python3
"""Prints the built program's pages from Chromium, with its default settings, and measures the PDF.

Lengths are in millimeters, from the top left of the sheet.
"""
import os
import re
import shutil
import subprocess
import sys
import zlib
from pathlib import Path

EXAMPLES = Path(__file__).parent / "../examples"
POINT = 25.4 / 72

CHROMIUM = shutil.which("chromium")
if not CHROMIUM:
    Path(os.environ["SKIP_FILE"]).write_text("Chromium isn't installed")
    sys.exit()


def draw(paper):
    deal, table = EXAMPLES / "harbor-mill.deal", EXAMPLES / "english.table"
    command = [os.environ["PROGRAM"], deal, "-b", table, "-o", "pages", "--paper", paper]
    subprocess.run(command, check=True, capture_output=True)
    return sorted(Path("pages").iterdir())


def print_to_pdf(page):
    pdf = Path("printed.pdf").absolute()
    pdf.unlink(missing_ok=True)
    options = ["--headless", "--disable-background-networking", "--user-data-dir=profile"]
    if os.geteuid() == 0:
        options.append("--no-sandbox")  # Chromium won't start as root otherwise.
    command = [CHROMIUM, *options, f"--print-to-pdf={pdf}", page.absolute().as_uri()]
    subprocess.run(command, check=True, capture_output=True, timeout=120)
    return pdf.read_bytes()


def bounds(points):
    xs, ys = zip(*points)
    return min(xs), min(ys), max(xs), max(ys)


def read_pdf(pdf):
    """Returns the size of the only sheet, and the bounds of each shape that's painted on it."""
    ((width, height),) = re.findall(rb"/MediaBox \[0 0 (\S+) (\S+)\]", pdf)
    width, height = float(width) * POINT, float(height) * POINT
    content = zlib.decompress(re.search(rb"stream\n(.*?)\nendstream", pdf, re.S)[1])

    # Each transform is a scale and a shift, across and then down.
    transforms, numbers, points, shapes = [(POINT, 0, -POINT, height)], [], [], []
    for word in content.decode("latin-1").split():
        if re.fullmatch(r"-?[\d.]+", word):
            numbers.append(float(word))
            continue
        across, left, down, top = transforms[-1]
        if word == "q":
            transforms.append(transforms[-1])
        elif word == "Q":
            transforms.pop()
        elif word == "cm":
            a, b, c, d, e, f = numbers
            assert b == c == 0, "the page was turned"
            transforms[-1] = (across * a, left + across * e, down * d, top + down * f)
        elif word in ("m", "l", "c", "re"):
            points.append((left + across * numbers[-2], top + down * numbers[-1]))
        elif word in ("f", "f*", "S", "B", "B*"):
            shapes.append(bounds(points))
            points = []
        elif word == "n":
            points = []
        numbers = []
    return (width, height), shapes


_, shapes = read_pdf(print_to_pdf(draw("letter")[0]))
left, _, right, _ = shapes[0]
assert round(right - left, 2) == 1.5, f"a dot is {right - left:.2f} mm across"
