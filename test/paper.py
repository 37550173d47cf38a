#!/usr/bin/env python3
"""Prints the built program's pages from Chromium, with its default settings, and reads the PDFs
back to check that each page is whole on one piece of paper."""
import os
import re
import shutil
import subprocess
import sys
import xml.etree.ElementTree as xml
import zlib
from pathlib import Path

from races import STEADY, boat, full_course, race
from reading import SVG, draw, run

CHROMIUM = shutil.which("chromium")
if not CHROMIUM:
    Path(os.environ["SKIP_FILE"]).write_text("Chromium isn't installed")
    sys.exit()

# Chromium's own sandbox can't be used on a machine where stet has to go without it.
SANDBOX = ["--no-sandbox"] if os.environ.get("STET_NO_BROWSER_SANDBOX") else []


def printouts(path):
    """Returns the drawing commands of each piece of paper."""
    options = ["--headless", *SANDBOX, "--user-data-dir=profile", "--print-to-pdf=printed.pdf"]
    Path("printed.pdf").unlink(missing_ok=True)
    subprocess.run([CHROMIUM, *options, Path(path).resolve()], check=True, capture_output=True, timeout=120)
    pdf = Path("printed.pdf").read_bytes()
    return [
        zlib.decompress(re.search(rb"(?s)\n%s 0 obj\n.*?stream\n(.*?)\nendstream" % number, pdf)[1]).decode()
        for number in re.findall(rb"/Contents (\d+) 0 R", pdf)
    ]


def first_line(printout, command):
    """Returns the numbers of the first such command after the one that sets the printout's units."""
    return map(float, re.search(rf"\n([-\d. ]+) {command}\n", printout)[1].split())


def check(path, paper=None):
    """Chromium's command line can't choose the paper, so for any but its default a copy asks for it."""
    print(path, paper or "", flush=True)
    if paper:
        svg, path = Path(path).read_text(), "copy.svg"
        Path(path).write_text(svg.replace("<style>", f"<style>@page {{ size: {paper} }} "))

    page = xml.parse(path).getroot()
    width, height = int(page.get("width")), int(page.get("height"))
    [printout] = printouts(path)

    # A printout clips to its margins, scales the page, and starts with the page's background.
    left, top, room_across, room_down = first_line(printout, "re")
    across, _, _, down, x, y = first_line(printout, "cm")
    assert list(first_line(printout[printout.index(" rg\n"):], "re")) == [0, 0, width, height]

    # These are in dots, 300 to an inch, and Chromium rounds to them.
    assert left - 1 <= x and x + across * width <= left + room_across + 1
    assert top - 1 <= y and y + down * height <= top + room_down + 1

    # The photo is there, and so is each close-up of it, and every piece of text.
    assert printout.count("\nBT\n") >= sum(any(text.itertext()) for text in page.iter(f"{SVG}text"))
    assert printout.count(" Do\n") == 1 + len(page.findall(f".//{SVG}use"))


run("set", 7, "--zoom", 4, "--out", "course")
for number in range(1, 9):
    check(f"course/handout/{number}.svg")
    check(f"course/key/{number}.svg")

# The smallest pages, the tallest, those that a title widens, and wide ones. Chromium takes 15 s over
# each of the widest, so slow/widest.sh asks for those.
COLUMN_MS = float(os.environ.get("COLUMN_MS", 0.5))
for heat, zoom in [
    (race("Small", [boat(1, 0.04, STEADY)], seconds=0.05, rows=100), []),
    (race("Tall", full_course(25), distance=100, height=40, rows=2000), ["--zoom", 8]),
    (race("W" * 60, [boat(1, 5, STEADY)]), ["--zoom", 2]),
    (race("Wide", [boat(1, 1, [(0, 1.75)])], column_ms=COLUMN_MS, seconds=4, rows=100), ["--zoom", 4]),
]:
    draw(heat)
    run("draw", "race.json", *zoom, "--out", "heat")
    for paper in [None, "A4"]:
        check("heat/practice.svg", paper)
        check("heat/answer.svg", paper)
