"""Runs the built program, and reads its pictures back with other people's XML and zlib readers.
It also works out where a bow is, in exact fractions."""
import base64
import json
import os
import re
import struct
import subprocess
import xml.etree.ElementTree as xml
import zlib
from fractions import Fraction

SVG = "{http://www.w3.org/2000/svg}"


def run(*arguments):
    command = [os.environ["PROGRAM"], *map(str, arguments)]
    return subprocess.run(command, check=True, stdout=subprocess.PIPE, text=True).stdout


def to_json(race):
    return json.dumps(race, default=lambda n: int(n) if n.denominator == 1 else float(n))


def from_json(text):
    return json.loads(text, parse_float=Fraction, parse_int=Fraction)


def column_time(race):
    return race["camera"]["column_ms"] / 1000


def past_line(boat, time):
    speeds = boat["speeds"]
    total = speeds[0]["speed"] * min(time, speeds[0]["at"])
    for a, b in zip(speeds, speeds[1:]):
        spent = max(min(time, b["at"]) - a["at"], 0)
        total += spent * (a["speed"] + (b["speed"] - a["speed"]) * spent / (b["at"] - a["at"]) / 2)
    return total + speeds[-1]["speed"] * max(time - speeds[-1]["at"], 0) - boat["start"]


def arrival(race, boat):
    columns = range(race["camera"]["seconds"] // column_time(race) + 1)
    return next((c for c in columns if past_line(boat, c * column_time(race)) >= 0), None)


def png_lines(file):
    """Returns the picture's lines, each as a filter byte and then RGB bytes."""
    chunks, at = {}, 8
    while at < len(file):
        end = at + 8 + struct.unpack_from(">I", file, at)[0]
        assert zlib.crc32(file[at + 4:end]) == struct.unpack_from(">I", file, end)[0]
        chunks[file[at + 4:at + 8]] = file[at + 8:end]
        at = end + 4
    width, height = struct.unpack_from(">II", chunks[b"IHDR"])
    data, stride = zlib.decompress(chunks[b"IDAT"]), 3 * width + 1
    assert len(data) == height * stride
    return [data[y * stride:(y + 1) * stride] for y in range(height)]


def hue(color):
    light = [((value / 255 + 0.055) / 1.055) ** 2.4 for value in color]
    return [part / sum(light) for part in light]


def is_painted(pixel, paint):
    return all(abs(a - b) < 0.05 for a, b in zip(hue(pixel), hue(paint)))


class Page:
    """A saved picture. The photo has the columns from `first` to `last`."""

    def __init__(self, path, race):
        self.root = xml.parse(path).getroot()
        self.column_time = column_time(race)
        image = self.root.find(f".//{SVG}image")
        self.lines = png_lines(base64.b64decode(image.get("href").split(",")[1]))
        assert len(self.lines[0]) == 3 * int(image.get("width")) + 1

        frame = self.root.find(f"{SVG}g[{SVG}image]").get("transform")
        self.left, self.top = map(int, re.findall(r"\d+", frame))
        times = self.root.iterfind(f"{SVG}g[@class='hairline']/{SVG}path/{SVG}title")
        columns = [self.column_at(time.text) for time in times]
        self.first, self.last = columns[0], columns[-1]
        assert columns == list(range(self.first, self.first + int(image.get("width"))))

    def column_at(self, time):
        column = Fraction(time.removesuffix(" s")) / self.column_time
        assert column.denominator == 1, time
        return int(column)

    def pixel(self, column, row):
        assert self.first <= column <= self.last
        at = 1 + 3 * (column - self.first)
        return self.lines[row][at:at + 3]

    def cards(self):
        groups = self.root.iterfind(f"{SVG}g[@transform]")
        return [Card(self, group) for group in groups if group.find(f"{SVG}image") is None]

    def tag(self, lane):
        """A lane's tag is level with its label, and comes after the line that leads to its bow."""
        parts = list(self.root)
        [y] = [text.get("y") for text in self.root.iterfind(f"{SVG}text") if text.text == str(lane)]
        [tag] = [
            Tag(self, leader, box)
            for leader, box, text in zip(parts, parts[1:], parts[2:])
            if leader.get("stroke") == "#fff" and box.get("rx") and text.get("y") == y
        ]
        return tag


class Tag:
    """It points to the top left corner of the photo's pixel in `column` and `row`. With its
    outline, it lies over `columns` and `rows`."""

    def __init__(self, page, leader, box):
        _, _, x, y = map(int, re.findall(r"\d+", leader.get("d")))
        self.column, self.row = page.first + x - page.left, y - page.top
        left, top = page.first + int(box.get("x")) - page.left, int(box.get("y")) - page.top
        self.columns = range(left - 1, left + int(box.get("width")) + 1)
        self.rows = range(top - 1, top + int(box.get("height")) + 1)


class Card:
    """What the answer says of one boat. `window` is when it could have arrived, and a hidden bow
    is behind the lanes in `behind`, or behind its own paddle if there are none. A DNF has these
    only if its spot is hidden."""

    def __init__(self, page, group):
        texts = [text.text or "" for text in group.iter(f"{SVG}text")]
        self.place, lane, self.time, self.name, *self.remarks = texts
        self.lane = int(lane)
        self.color = group.findall(f"{SVG}rect")[-1].get("fill")
        self.is_hidden = False
        self.is_dnf = self.place.startswith("DNF")
        if self.is_dnf:
            pattern = r"Its spot is hidden behind (.*), so the picture can't rule out an arrival from (.* s) on()\."
        else:
            self.column = page.column_at(self.time)
            self.close_up = [int(n) for n in group.find(f"{SVG}svg").get("viewBox").split()]
            self.window = (self.column, self.column)
            pattern = r"The bow is hidden behind (.*), and could have arrived from (.* s) (?:on|to (.*))\."

        for found in filter(None, (re.fullmatch(pattern, remark) for remark in self.remarks)):
            self.is_hidden = True
            self.behind = [int(lane) for lane in re.findall(r"\d+", found[1])]
            assert self.behind or found[1] == "its own paddle"
            latest = page.column_at(found[3]) if found[3] else page.last + 1
            self.window = (page.column_at(found[2]), latest)


def draw(race):
    """Returns what was printed, and leaves the pictures in heat/."""
    with open("race.json", "w") as file:
        file.write(to_json(race))
    return run("draw", "race.json", "--out", "heat")
