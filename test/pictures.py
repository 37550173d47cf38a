#!/usr/bin/env python3
"""Checks the built program's pictures, and what it prints, against arrival columns that are worked
out in exact fractions."""
import re

import races
from reading import SVG, Page, arrival, draw, is_painted, run

CANNOT_SETTLE = "The picture alone cannot settle this place."


def check_places(race, cards):
    columns = {boat["lane"]: arrival(race, boat) for boat in race["boats"]}
    times = [column for column in columns.values() if column is not None]
    order = sorted(columns, key=lambda lane: (columns[lane] is None, columns[lane], lane))
    assert [card.lane for card in cards] == order
    assert {card.lane: card.name for card in cards} == {b["lane"]: b["name"] for b in race["boats"]}

    for card in cards:
        column = columns[card.lane]
        assert card.is_dnf == (column is None)
        assert card.place.endswith("?") == (CANNOT_SETTLE in card.remarks)
        if column is None:
            assert card.place == ("DNF?" if card.is_hidden else "DNF")
            continue

        assert card.column == column
        place = 1 + sum(other < column for other in times)
        doubts = [c.lane for c in cards if c.is_hidden and c.window[0] <= column <= c.window[1]]
        assert card.place == (
            ("=" if times.count(column) > 1 else "")
            + {1: "1st", 2: "2nd", 3: "3rd"}.get(place, f"{place}th")
            + ("?" if doubts else "")
        )
        assert card.place.endswith("?") or not card.is_hidden
        if doubts and not card.is_hidden:
            assert [int(lane) for lane in re.findall(r"\d+", card.remarks[-2])] == sorted(doubts)


def check_printed(race, cards, printed):
    expected = [race["title"]]
    for card in cards:
        expected += [f"{card.place} lane {card.lane} {card.time} {card.name}", *card.remarks]
    assert [line.split() for line in printed.splitlines()] == [line.split() for line in expected]


def starts_in_its_column(answer, card):
    """This goes by the lane's hue, so it needs more of a bow than the glint on its top edge."""
    _, top, _, height = card.close_up
    paint = bytes.fromhex(card.color[1:])
    return any(
        is_painted(answer.pixel(card.column, row), paint)
        and not is_painted(answer.pixel(card.column - 1, row), paint)
        for row in range(top, min(top + height, len(answer.lines)))
    )


def check_bow(answer, card):
    # The close-up is centered on the bow.
    left, _, width, _ = card.close_up
    assert answer.first + left + width // 2 == card.column

    # Its line fills the column before, and is dashed if the bow is hidden.
    [line] = answer.root.findall(f"{SVG}path[@stroke='{card.color}']")
    x = answer.left + card.column - answer.first - 0.5
    assert line.get("d") == f"M{x} {answer.top}v{len(answer.lines)}"
    assert ("stroke-dasharray" in line.attrib) == card.is_hidden


def check_marks(answer, cards):
    # Each lane's box, at the height of its label, has that boat's place, and so does its tag.
    texts = answer.root.findall(f"{SVG}text")
    for card in cards:
        [label] = [text for text in texts if text.text == str(card.lane)]
        beside = [t.text for t in texts if t is not label and t.get("y") == label.get("y")]
        assert beside == [card.place] * (1 if card.is_dnf else 2)

    # A frame goes round the columns in which each hidden bow could have arrived.
    frames = answer.root.iterfind(f"{SVG}rect[@stroke-dasharray]")
    assert [(int(f.get("x")) - answer.left + answer.first, int(f.get("width"))) for f in frames] == [
        (card.window[0], min(card.window[1], answer.last) - card.window[0] + 1)
        for card in cards
        if card.is_hidden and not card.is_dnf
    ]


def check_practice(race, practice, answer):
    # It has the same photo, and no words but its headings, the lanes and the ruler's times.
    assert practice.lines == answer.lines and practice.first == answer.first
    heading, advice, *rest = ["".join(t.itertext()) for t in practice.root.iter(f"{SVG}text")]
    assert heading == f"Practice: {race['title']}" and not re.search(r"\d(st|nd|rd|th)", advice)
    lanes = sorted((int(boat["lane"]) for boat in race["boats"]), reverse=True)
    words = [text for text in rest if not re.fullmatch(r"\d+\.\d\d s", text)]
    assert words == ["Place", "Lane", *map(str, lanes)]


def check(race, printed):
    print(race["title"], flush=True)
    practice, answer = Page("heat/practice.svg", race), Page("heat/answer.svg", race)
    cards = answer.cards()
    check_places(race, cards)
    check_printed(race, cards, printed)
    check_marks(answer, cards)
    check_practice(race, practice, answer)
    for card in cards:
        if not card.is_dnf:
            check_bow(answer, card)
    return cards


for seed in range(14):
    race = races.seeded(seed)
    cards = check(race, run("close", seed, "--boats", len(race["boats"]), "--out", "heat"))
    answer = Page("heat/answer.svg", race)
    assert all(card.is_hidden or starts_in_its_column(answer, card) for card in cards)

seen = []
for race in races.UNSEEDED:
    seen += check(race, draw(race))

# These races have to keep reaching the cases that they're here for.
assert any(card.place == "DNF" for card in seen)
assert any(card.place == "DNF?" for card in seen)
assert any(card.place.startswith("=") for card in seen)
assert any(card.is_hidden and not card.is_dnf for card in seen)
assert any(card.place.endswith("?") and not card.is_hidden for card in seen)
