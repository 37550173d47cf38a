#!/usr/bin/env python3
"""Checks from the pixels alone what the answer says about each bow: whether it's hidden, for which
times, and behind which lanes.

It redraws the race with one bow held still, right on the line, and for a finisher again just as it
was when it arrived. That bow becomes a level streak, and wherever the streak is broken, another boat
is in front of its spot."""
from fractions import Fraction
from functools import cached_property

import races
from races import speeds
from reading import Page, column_time, draw, is_painted, past_line

IN_PLACE = Fraction("0.05")  # A held bow is in place by this time.

# A paddle that's kept still, square across the boat.
STOWED = {"rhythm": [{"at": 0, "strokes_per_minute": 0}], "phase": Fraction("0.322")}


def held(boat, past, until):
    """The boat starts a millimeter short, and stops this far past the line. It leaves after `until`,
    which keeps the picture going for that long."""
    # From a to b in the first millisecond, and then down to 0, it covers a / 2000 + b / 40 meters.
    b, rest = divmod(1000 * past + 1, Fraction(1, 40))
    a = round(2000 * rest)
    milli = Fraction(1, 1000)
    path = speeds([(0, a * milli), (milli, b * milli), (IN_PLACE, 0), (until, 0), (until + milli, 1)])
    hull = {**boat.get("hull", {}), "paddlers": 1}
    return {**boat, **STOWED, "start": milli, "speeds": path, "hull": hull}


def redraw(race, boats, **camera):
    """The other boats wait far up their lanes, so that the camera takes in the same view."""
    lanes = [boat["lane"] for boat in boats]
    waiting = {"start": 1000, "speeds": speeds([(0, 0)])}
    others = [{**boat, **waiting} for boat in race["boats"] if boat["lane"] not in lanes]
    changed = {**race, "camera": {**race["camera"], **camera}, "boats": boats + others}
    draw(changed)
    return Page("heat/practice.svg", changed)


def spot_of(race, boat, past):
    """Returns the color of each row that the bow fills. Any water in a pixel would ripple, and the
    sky is there before the bow is."""
    page = redraw(race, [held(boat, past, 10)], column_ms=Fraction(20), seconds=11)
    return {
        row: page.pixel(5, row)
        for row in range(len(page.lines))
        if page.pixel(5, row) != page.pixel(0, row)
        and all(page.pixel(column, row) == page.pixel(5, row) for column in range(5, 500))
    }


def first_sightings(race, boat, answer, card):
    """Returns the first column, from its arrival on, with a pixel of the boat's color that no rival
    covers. That may be part water, so it also returns the first with one that's well inside it.

    This has limits, which none of today's races reach, but about one new mixed race in 60 does:
    - It goes by the lane's hue, so it's late for a boat that first shows as a glinting deck or an arm.
    - The photo of the boat alone ends soon after it stops, so it misses a stopped boat that's
      uncovered later.
    - A blade has nearly that hue, so it can be early for a bow that's behind its own paddle.

    So if a new race fails a check that uses these columns, look at its photo before blaming the
    program."""
    paint = bytes.fromhex(card.color[1:])
    alone = redraw(race, [boat])

    def shows(column, row, margin):
        rows = range(row - margin, row + margin + 1)
        return answer.pixel(column, row) == alone.pixel(column, row) and all(
            is_painted(alone.pixel(column, each), paint) for each in rows
        )

    def first(margin):
        columns = range(card.column, min(alone.last, answer.last) + 1)
        rows = range(1, len(answer.lines) - 1)
        found = (column for column in columns if any(shows(column, row, margin) for row in rows))
        return next(found, answer.last + 1)

    return first(0), first(1)


class Spot:
    """A lane's bow, held this far past the line until the column `end`. In `field`, all of its
    rivals race past it."""

    def __init__(self, race, lane, past, end):
        [self.boat] = [boat for boat in race["boats"] if boat["lane"] == lane]
        self.rivals = [other["lane"] for other in race["boats"] if other is not self.boat]
        self.race, self.past = race, past
        self.until = Fraction(int(end * column_time(race)) + 1)
        self.colors = spot_of(race, self.boat, past)
        self.field = self.held_with(self.rivals)

    def held_with(self, lanes):
        others = [other for other in self.race["boats"] if other["lane"] in lanes]
        boats = [held(self.boat, self.past, self.until)] + others
        return redraw(self.race, boats, seconds=self.until + Fraction("0.1"))

    def showing(self, page, column):
        return {row for row, color in self.colors.items() if page.pixel(column, row) == color}

    def is_clear_of_rivals(self, column):
        return not self.colors or self.showing(self.field, column)

    @cached_property
    def moving_and_stowed(self):
        others = [other for other in self.race["boats"] if other is not self.boat]
        return [redraw(self.race, [boat] + others) for boat in [self.boat, {**self.boat, **STOWED}]]

    def is_covered(self, column):
        """A held bow can't show its own paddle passing, so that's found by drawing the race with
        that paddle moving and with it stowed."""

        def paddle_changes(row):
            moving, stowed = self.moving_and_stowed
            return moving.pixel(column, row) != stowed.pixel(column, row)

        return self.colors and all(map(paddle_changes, self.showing(self.field, column)))


def check_behind(spots, lanes, column):
    """These lanes account for all that rivals cover, and none of them could be left out."""
    covered = [spot for spot in spots if spot.is_covered(column)]

    def pixels(pages):
        return [page.pixel(column, row) for spot, page in zip(covered, pages) for row in spot.colors]

    in_field = pixels([spot.field for spot in covered])
    assert covered and set(lanes) <= set(covered[0].rivals)
    assert pixels([spot.held_with(lanes) for spot in covered]) == in_field
    for lane in lanes:
        assert pixels([spot.held_with(set(lanes) - {lane}) for spot in covered]) != in_field


def check_bow(race, answer, card):
    [boat] = [boat for boat in race["boats"] if boat["lane"] == card.lane]
    earliest, latest = card.window
    past = past_line(boat, card.column * column_time(race))
    spots = bow, tip = [Spot(race, card.lane, at, min(latest, answer.last)) for at in [past, Fraction(0)]]
    assert bow.colors and (earliest - 1) * column_time(race) >= IN_PLACE

    # No tag lies over the bow where it meets its line.
    for tag in [answer.tag(other.lane) for other in answer.cards() if not other.is_dnf]:
        is_level = any(row in tag.rows for row in bow.colors)
        assert not (is_level and {card.column - 1, card.column} & set(tag.columns))

    # Just outside the times that are given, no rival covers either spot. For a bow in view, those
    # are its own column and the one before.
    assert earliest <= card.column <= latest and card.is_hidden == (earliest < latest)
    for spot in spots:
        assert earliest == answer.first or spot.is_clear_of_rivals(earliest - 1)
        assert latest > answer.last or spot.is_clear_of_rivals(latest)

    # The real picture has a whole pixel of the bow, unless the times go on past its column. If they
    # do, it has none, or else the tip is covered.
    if latest == card.column:
        assert bow.showing(answer, card.column)
    else:
        assert not bow.showing(answer, card.column) or tip.is_covered(card.column)
    if not card.is_hidden:
        assert not bow.showing(answer, card.column - 1)

        # Its card is centered on a pixel that shows it, and its tag points to the line beside one.
        _, top, _, height = card.close_up
        tag = answer.tag(card.lane)
        assert {top + height // 2, tag.row} <= bow.showing(answer, card.column)
        assert tag.column == card.column - 1
        return

    # The times don't end until the picture has shown that the boat got there.
    glimpse, sighting = first_sightings(race, boat, answer, card)
    assert glimpse <= latest, "first_sightings may be late: see its limits"

    # Within those times, a spot is covered, except while the boat has arrived and is yet to be seen.
    for column in [*range(earliest, card.column), *range(sighting, latest)]:
        hint = "first_sightings may be early: see its limits" if column >= sighting else ""
        assert bow.is_covered(column) or tip.is_covered(column), hint
    check_behind(spots, card.behind, min(card.column, latest - 1))


def check_dnf(race, answer, card):
    spot = Spot(race, card.lane, Fraction(0), answer.last)
    if not card.is_hidden:
        assert spot.is_clear_of_rivals(answer.last)
        return

    # The cover starts when it's said to, and is unbroken from there to the end.
    earliest, _ = card.window
    assert spot.colors and (earliest - 1) * column_time(race) >= IN_PLACE
    assert earliest == answer.first or spot.showing(spot.field, earliest - 1)
    assert all(spot.is_covered(column) for column in range(earliest, answer.last + 1))
    check_behind([spot], card.behind, answer.last)


def check(race, only_hidden=False):
    draw(race)
    answer = Page("heat/answer.svg", race)
    cards = answer.cards()
    for card in cards:
        if card.is_hidden or not only_hidden:
            print(race["title"], "lane", card.lane, flush=True)
            (check_dnf if card.is_dnf else check_bow)(race, answer, card)
    return [(card, answer) for card in cards if card.is_hidden]


hidden = []
for race in races.UNSEEDED:
    hidden += check(race)

# pictures.py finds the seeded bows that are in view.
for seed in range(14):
    hidden += check(races.seeded(seed), only_hidden=True)

# These races have to keep reaching the cases that they're here for.
bows = [(card, answer) for card, answer in hidden if not card.is_dnf]
assert any(len(card.behind) > 1 for card, _ in bows)
assert any(not card.behind for card, _ in bows)
assert any(card.window[1] > answer.last for card, answer in bows)
assert any(card.window[1] == card.column for card, _ in bows)
assert {len(card.behind) for card, _ in hidden if card.is_dnf} >= {0, 1, 2}
