#!/usr/bin/env python3
"""Draws each race with and without --zoom, and reads the close-ups back from the practice page."""
import itertools
import re
from fractions import Fraction
from pathlib import Path

import races
from races import BACKS_UP, STEADY, STOPS, TALLEST, boat, full_course
from reading import SVG, Page, draw, run


def numbers(text):
    return [Fraction(number) for number in re.findall(r"-?[\d.]+", text)]


def saved(name):
    return Path("heat", name).read_text()


class CloseUp:
    """`boxes` are where its parts are on the page, each as a left, top, right and bottom."""

    def __init__(self, page, group, zoom):
        [picture], [ticks], [times], [chip] = (group.findall(SVG + tag) for tag in ["svg", "path", "g", "rect"])
        word, lane = group.findall(f"{SVG}text")
        assert word.text == "Lane"
        self.lane, self.color = int(lane.text), chip.get("fill")

        # It's a window on the photo itself, and nothing is drawn over it.
        left, top, width, height = map(int, picture.get("viewBox").split())
        assert [(part.tag, part.attrib) for part in picture] == [(f"{SVG}use", {"href": "#photo"})]
        assert (int(picture.get("width")), int(picture.get("height"))) == (zoom * width, zoom * height)
        self.columns = range(page.first + left, page.first + left + width)
        self.rows = range(top, top + height)
        assert page.first <= self.columns[0] and self.columns[-1] <= page.last
        assert 0 <= top and top + height <= len(page.lines)
        assert width >= min(64, page.last - page.first + 1) and height >= 38

        # Each column has a tick at its middle, above the picture and below it.
        above = int(picture.get("y"))
        below = above + zoom * height
        middles = {zoom * (index + Fraction(1, 2)): column for index, column in enumerate(self.columns)}
        marks = [numbers(mark) for mark in ticks.get("d").split("M")[1:]]
        assert [(x, y) for x, y, size in marks if size > 0] == [(x, below) for x in middles]
        assert [(x, y) for x, y, size in marks if size < 0] == [(x, above) for x in middles]
        reach = max(size for _, _, size in marks)
        boxes = [(0, 0, int(chip.get("x")) + int(chip.get("width")), int(chip.get("height")))]
        boxes.append((0, above - reach, zoom * width, below + reach))

        # Its times are the photo's, and no column is ten from one. They read upward.
        size, timed = int(times.get("font-size")), []
        for time in times:
            x, y = Fraction(time.get("x")), Fraction(time.get("y"))
            assert numbers(time.get("transform")) == [-90, x, y] and times.get("text-anchor") == "end"
            assert page.column_at(time.text) == middles[x]
            timed.append(middles[x])
            boxes.append((x - size * 0.7, y, x + size * 0.7, y + size * 0.7 * len(time.text)))
        assert all(any(abs(column - other) < 10 for other in timed) for column in self.columns)

        x, y = numbers(group.get("transform"))
        self.boxes = [(x + a, y + b, x + c, y + d) for a, b, c, d in boxes]


def check_layout(page, close_ups, top):
    boxes = [tuple(map(float, box)) for close_up in close_ups for box in close_up.boxes]
    width, height = int(page.root.get("width")), int(page.root.get("height"))
    assert all(0 <= a and top <= b and c <= width and d <= height for a, b, c, d in boxes)
    for one, other in itertools.combinations(boxes, 2):
        assert one[2] <= other[0] or other[2] <= one[0] or one[3] <= other[1] or other[3] <= one[1]


def check(race, zoom):
    print(race["title"], zoom, flush=True)
    printed = draw(race)
    plain, answer = saved("practice.svg"), saved("answer.svg")
    assert run("draw", "race.json", "--zoom", zoom, "--out", "heat") == printed
    assert saved("answer.svg") == answer

    # Apart from its size, the page only gains the close-ups and their heading.
    rest = re.sub(r"(?s)<text [^>]*>Close-ups<.*(?=<g class='hairline')", "", saved("practice.svg"))
    assert rest.splitlines()[3:] == plain.splitlines()[3:]

    page = Page("heat/practice.svg", race)
    close_ups = [CloseUp(page, group, zoom) for group in page.root.iterfind(f"{SVG}g[@class='close-up']")]
    check_layout(page, close_ups, top=int(re.search(r"height='(\d+)'", plain)[1]))

    cards = sorted(Page("heat/answer.svg", race).cards(), key=lambda card: card.lane)
    assert [(each.lane, each.color) for each in close_ups] == [(card.lane, card.color) for card in cards]
    in_view = []
    for close_up, card in zip(close_ups, cards):
        if card.is_dnf:
            assert page.last in close_up.columns
            continue

        _, top, _, height = card.close_up
        assert top + height // 2 in close_up.rows
        if card.is_hidden:
            assert close_up.columns[0] <= card.window[1] and card.column <= close_up.columns[-1]
        else:
            assert card.column - 1 in close_up.columns and card.column in close_up.columns
            in_view.append((card.column, close_up.columns))

    # The rulers don't tell close rivals apart.
    for (one, columns), (other, others) in itertools.combinations(in_view, 2):
        assert abs(one - other) > 10 or columns == others
    return [column - columns[0] for column, columns in in_view]


zooms = itertools.cycle(range(2, 9))
for race in races.UNSEEDED:
    check(race, next(zooms))

# A bow has no fixed place in its close-up.
assert len({place for seed in range(14) for place in check(races.seeded(seed), next(zooms))}) >= 10

# A full course, with its boats a column apart and then ten, and photos of 2 and 11 columns.
for zoom in [2, 8]:
    for gap_mm in [25, 250]:
        check(races.race("Full course", full_course(gap_mm), distance=100, height=40, rows=1000), zoom)
    for seconds in [0.005, 0.05]:
        check(races.race("On the line", [boat(1, 0.04, STEADY), boat(2, 0.02, STEADY)], seconds=seconds), zoom)

# Races that have the same picture and different answers still have the same page.
WAITS_SHORT = [(1.5, 0), (1.7, 5)]  # From 2.4 m, it ends up level with one that backs up from 3.2 m.
for cover, one, other in [
    (boat(1, 2, STOPS, hull=TALLEST), boat(2, 4.01, STOPS), boat(2, 3.99, STOPS)),
    (boat(1, 2, STEADY, hull=TALLEST), boat(2, 3.2, BACKS_UP), boat(2, 2.4, WAITS_SHORT)),
]:
    pages, answers = set(), set()
    for hidden in [one, other]:
        answers.add(draw(races.race("Twins", [cover, hidden], height=0.5)))
        run("draw", "race.json", "--zoom", 4, "--out", "heat")
        pages.add(saved("practice.svg"))
    assert len(answers) == 2 and len(pages) == 1
