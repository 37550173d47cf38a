#!/usr/bin/env python3
"""Checks from the pixels alone what the answer says about each bow: whether it's hidden, for which
times, and behind which lanes.

It redraws the race with one bow held still, just as it was when it arrived. That bow becomes a level
streak, and wherever the streak is broken, another boat is in front of its spot."""
from fractions import Fraction

import races
from reading import Page, column_time, draw, is_painted, past_line

IN_PLACE = Fraction("0.05")  # A held bow is in place by this time.

# A paddle that's kept still, square across the boat.
STOWED = {"rhythm": [{"at": 0, "strokes_per_minute": 0}], "phase": Fraction("0.322")}


def speeds(*points):
    return [{"at": at, "speed": speed} for at, speed in points]


def held(boat, past, until):
    """The boat starts a millimeter short, and stops this far past the line. It leaves after `until`,
    which keeps the picture going for that long."""
    # From a to b in the first millisecond, and then down to 0, it covers a / 2000 + b / 40 meters.
    b, rest = divmod(1000 * past + 1, Fraction(1, 40))
    a = round(2000 * rest)
    milli = Fraction(1, 1000)
    path = speeds((0, a * milli), (milli, b * milli), (IN_PLACE, 0), (until, 0), (until + milli, 1))
    hull = {**boat.get("hull", {}), "paddlers": 1}
    return {**boat, **STOWED, "start": milli, "speeds": path, "hull": hull}


def redraw(race, boats, **camera):
    """The other boats wait far up their lanes, so that the camera takes in the same view."""
    lanes = [boat["lane"] for boat in boats]
    waiting = {"start": 1000, "speeds": speeds((0, 0))}
    others = [{**boat, **waiting} for boat in race["boats"] if boat["lane"] not in lanes]
    changed = {**race, "camera": {**race["camera"], **camera}, "boats": boats + others}
    draw(changed)
    return Page("heat/practice.svg", changed)


def spot_of(race, boat, past):
    """Returns the color of each row that the bow fills. Any water in a pixel would ripple, and the
    sky is there before the bow is."""
    page = redraw(race, [held(boat, past, 10)], column_ms=Fraction(20), seconds=11)
    return {
        row: page.pixel(5, row)
        for row in range(len(page.lines))
        if page.pixel(5, row) != page.pixel(0, row)
        and all(page.pixel(column, row) == page.pixel(5, row) for column in range(5, 500))
    }


def first_sightings(race, boat, answer, card):
    """Returns the first column, from its arrival on, with a pixel of the boat's color that no rival
    covers. That may be part water, so it also returns the first with one that's well inside it."""
    paint = bytes.fromhex(card.color[1:])
    alone = redraw(race, [boat])

    def shows(column, row, margin):
        rows = range(row - margin, row + margin + 1)
        return answer.pixel(column, row) == alone.pixel(column, row) and all(
            is_painted(alone.pixel(column, each), paint) for each in rows
        )

    def first(margin):
        columns = range(card.column, min(alone.last, answer.last) + 1)
        rows = range(1, len(answer.lines) - 1)
        found = (column for column in columns if any(shows(column, row, margin) for row in rows))
        return next(found, answer.last + 1)

    return first(0), first(1)


def check_bow(race, answer, card):
    [boat] = [boat for boat in race["boats"] if boat["lane"] == card.lane]
    rivals = [other["lane"] for other in race["boats"] if other is not boat]
    past = past_line(boat, card.column * column_time(race))
    spot = spot_of(race, boat, past)
    earliest, latest = card.window
    assert spot and (earliest - 1) * column_time(race) >= IN_PLACE

    def held_with(lanes):
        until = Fraction(int(min(latest, answer.last) * column_time(race)) + 1)
        others = [other for other in race["boats"] if other["lane"] in lanes]
        return redraw(race, [held(boat, past, until)] + others, seconds=until + Fraction("0.1"))

    def showing(page, column):
        return {row for row, color in spot.items() if page.pixel(column, row) == color}

    def pixels(page, column):
        return [page.pixel(column, row) for row in spot]

    # Just outside the times that are given, no rival covers the spot. For a bow in view, those are
    # its own column and the one before.
    field = held_with(rivals)
    assert earliest <= card.column <= latest and card.is_hidden == (earliest < latest)
    assert earliest == answer.first or showing(field, earliest - 1)
    assert latest > answer.last or showing(field, latest)

    # The real picture has a whole pixel of the bow, unless the times go on past its column.
    assert bool(showing(answer, card.column)) == (latest == card.column)
    if not card.is_hidden:
        assert not showing(answer, card.column - 1)
        return

    # The times don't end until the picture has shown that the boat got there.
    glimpse, sighting = first_sightings(race, boat, answer, card)
    assert glimpse <= latest

    # Within those times, each pixel is covered, except while the boat has arrived and is yet to be
    # seen. A held bow can't show its own paddle passing, so that's found by drawing the boat alone,
    # with its paddle moving and with it stowed.
    columns = [*range(earliest, card.column), *range(sighting, latest)]
    gaps = [(column, row) for column in columns for row in showing(field, column)]
    if gaps:
        moving, stowed = redraw(race, [boat]), redraw(race, [{**boat, **STOWED}])
        assert all(moving.pixel(*gap) != stowed.pixel(*gap) for gap in gaps)

    # The lanes that are named account for all that rivals cover, and none of them could be left out.
    column = min(card.column, latest - 1)
    assert set(card.behind) <= set(rivals)
    assert pixels(held_with(card.behind), column) == pixels(field, column)
    for lane in card.behind:
        assert pixels(held_with(set(card.behind) - {lane}), column) != pixels(field, column)


def check(race, only_hidden=False):
    draw(race)
    answer = Page("heat/answer.svg", race)
    cards = [card for card in answer.cards() if not card.is_dnf]
    for card in cards:
        if card.is_hidden or not only_hidden:
            print(race["title"], "lane", card.lane, flush=True)
            check_bow(race, answer, card)
    return [(card, answer) for card in cards if card.is_hidden]


hidden = []
for race in races.WRITTEN + [races.mixed(seed) for seed in range(40)]:
    hidden += check(race)

# pictures.py finds the seeded bows that are in view.
for seed in range(14):
    hidden += check(races.seeded(seed), only_hidden=True)

# These races have to keep reaching the cases that they're here for.
assert any(len(card.behind) > 1 for card, _ in hidden)
assert any(not card.behind for card, _ in hidden)
assert any(card.window[1] > answer.last for card, answer in hidden)
assert any(card.window[1] == card.column for card, _ in hidden)
