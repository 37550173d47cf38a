#!/usr/bin/env python3
"""Prints the built program's pages from Chromium, with its default settings, and reads the PDFs
back to check that each page is whole on one sheet."""
import os
import re
import shutil
import subprocess
import sys
import xml.etree.ElementTree as xml
import zlib
from pathlib import Path

from reading import SVG, run

CHROMIUM = shutil.which("chromium")
if not CHROMIUM:
    Path(os.environ["SKIP_FILE"]).write_text("Chromium isn't installed")
    sys.exit()

# Chromium's own sandbox can't be used on a machine where stet has to go without it.
SANDBOX = ["--no-sandbox"] if os.environ.get("STET_NO_BROWSER_SANDBOX") else []


def printed_sheets(path):
    """Returns the drawing commands of each sheet."""
    options = ["--headless", *SANDBOX, "--user-data-dir=profile", "--print-to-pdf=printed.pdf"]
    Path("printed.pdf").unlink(missing_ok=True)
    subprocess.run([CHROMIUM, *options, Path(path).resolve()], check=True, capture_output=True, timeout=120)
    pdf = Path("printed.pdf").read_bytes()
    return [
        zlib.decompress(re.search(rb"(?s)\n%s 0 obj\n.*?stream\n(.*?)\nendstream" % number, pdf)[1]).decode()
        for number in re.findall(rb"/Contents (\d+) 0 R", pdf)
    ]


def first_line(sheet, command):
    """Returns the numbers of the first such command after the one that sets the sheet's units."""
    return map(float, re.search(rf"\n([-\d. ]+) {command}\n", sheet)[1].split())


def check(path):
    print(path, flush=True)
    page = xml.parse(path).getroot()
    width, height = int(page.get("width")), int(page.get("height"))
    [sheet] = printed_sheets(path)

    # A sheet clips to its margins, scales the page, and starts with the page's background.
    left, top, room_across, room_down = first_line(sheet, "re")
    across, _, _, down, x, y = first_line(sheet, "cm")
    assert list(first_line(sheet[sheet.index(" rg\n"):], "re")) == [0, 0, width, height]

    # These are in dots, 300 to an inch, and Chromium rounds to them.
    assert left - 1 <= x and x + across * width <= left + room_across + 1
    assert top - 1 <= y and y + down * height <= top + room_down + 1

    # The photo is there, and so is each close-up of it.
    assert sheet.count(" Do\n") == 1 + len(page.findall(f".//{SVG}use"))


run("set", 7, "--zoom", 4, "--out", "course")
check("course/handout/8.svg")
