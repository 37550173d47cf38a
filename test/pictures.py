#!/usr/bin/env python3
"""Reads the built program's pictures back with other people's XML and zlib readers, and checks
them against arrival columns that are worked out here, in exact fractions."""
import base64
import json
import os
import struct
import subprocess
import xml.etree.ElementTree as xml
import zlib
from fractions import Fraction

SVG = "{http://www.w3.org/2000/svg}"


def run(*arguments):
    command = [os.environ["PROGRAM"], *map(str, arguments)]
    return subprocess.run(command, check=True, stdout=subprocess.PIPE, text=True).stdout


def distance(speeds, time):
    total = speeds[0]["speed"] * min(time, speeds[0]["at"])
    for a, b in zip(speeds, speeds[1:]):
        spent = max(min(time, b["at"]) - a["at"], 0)
        total += spent * (a["speed"] + (b["speed"] - a["speed"]) * spent / (b["at"] - a["at"]) / 2)
    return total + speeds[-1]["speed"] * max(time - speeds[-1]["at"], 0)


def arrival(boat, column_time):
    column = 0
    while distance(boat["speeds"], column * column_time) < boat["start"]:
        column += 1
    return column


def photo(page):
    """Returns the photo's lines, each as a filter byte and then RGB bytes."""
    file = base64.b64decode(page.find(f".//{SVG}image").get("href").split(",")[1])
    chunks, at = {}, 8
    while at < len(file):
        end = at + 8 + struct.unpack_from(">I", file, at)[0]
        assert zlib.crc32(file[at + 4:end]) == struct.unpack_from(">I", file, end)[0]
        chunks[file[at + 4:at + 8]] = file[at + 8:end]
        at = end + 4
    width, height = struct.unpack_from(">II", chunks[b"IHDR"])
    data, stride = zlib.decompress(chunks[b"IDAT"]), 3 * width + 1
    assert len(data) == height * stride
    return [data[y * stride:(y + 1) * stride] for y in range(height)]


def hue(color):
    light = [((value / 255 + 0.055) / 1.055) ** 2.4 for value in color]
    return [part / sum(light) for part in light]


def is_painted(line, x, paint):
    return all(abs(a - b) < 0.05 for a, b in zip(hue(line[1 + 3 * x:4 + 3 * x]), hue(paint)))


def check(seed, boats):
    race = json.loads(run("invent", seed, "--boats", boats), parse_float=Fraction, parse_int=Fraction)
    run("close", seed, "--boats", boats, "--out", "heat")
    practice, answer = xml.parse("heat/practice.svg"), xml.parse("heat/answer.svg")
    lines = photo(practice)
    assert lines == photo(answer)

    column_time = race["camera"]["column_ms"] / 1000
    columns = {boat["lane"]: arrival(boat, column_time) for boat in race["boats"]}
    first_time = practice.find(f".//{SVG}g[@class='hairline']/{SVG}path/{SVG}title").text
    first_column = Fraction(first_time.split()[0]) / column_time

    cards = [group for group in answer.iter(f"{SVG}g") if group.find(f"{SVG}svg") is not None]
    assert len(cards) == boats
    for card in cards:
        place, lane, time, _, *remarks = [text.text for text in card.iter(f"{SVG}text")]
        column = columns[int(lane)]
        assert Fraction(time.split()[0]) == column * column_time
        assert int(place.strip("=?stndrh")) == 1 + sum(other < column for other in columns.values())
        assert place.startswith("=") == (list(columns.values()).count(column) > 1)
        assert place.endswith("?") == ("The picture alone cannot settle this place." in remarks)

        # The close-up is centered on the bow, and a bow that isn't hidden starts right there.
        left, top, width, height = map(int, card.find(f"{SVG}svg").get("viewBox").split())
        x = left + width // 2
        assert x == column - first_column
        paint = bytes.fromhex(card.findall(f"{SVG}rect")[1].get("fill")[1:])
        starts_here = any(
            is_painted(line, x, paint) and not is_painted(line, x - 1, paint)
            for line in lines[top:top + height]
        )
        assert starts_here or any("is hidden behind" in remark for remark in remarks), (seed, lane)


for seed in range(14):
    check(seed, 3 + seed % 7)
