#!/usr/bin/env python3
"""Checks the built program's marks against a plain model of the rules, which knows only what each
race's answer page says."""
import os
import random
import re
from collections import Counter

import races
from reading import Page, draw, run

REASONS = ["blank", "guess", "doubt", "paddle", "tie", "order"]


def sure_place(call):
    found = re.fullmatch(r"=?(\d+)(st|nd|rd|th)?", call.lower())
    return found and int(found[1])


def true_place(card):
    return sure_place(card.place.rstrip("?"))


def columns(card):
    """When it could have arrived."""
    if card.place == "DNF":
        return set()
    return set(range(card.window[0], card.window[1] + 1))


def paddle_column(page, card):
    for remark in card.remarks:
        if found := re.match(r"Its paddle reached the line at (\S+ s)", remark):
            return page.column_at(found[1])
        if remark.startswith("Its paddle is on the line"):
            return page.first
    return page.last + 1


def has_allowance(page, cards, card):
    return (
        card.is_hidden
        and not card.is_dnf
        and card.window[1] <= page.last
        and not any(columns(card) & columns(other) for other in cards if other is not card)
    )


def reason(page, cards, calls, card):
    """Returns None for a right call."""
    call = calls.get(card.lane, "")
    place = sure_place(call)
    if not call:
        return "blank"
    if "?" in card.place:
        is_allowed = has_allowance(page, cards, card) and place == true_place(card)
        return None if "?" in call or is_allowed else "guess"
    if "?" in call:
        return "doubt"
    if call.upper() == "DNF" if card.is_dnf else place == true_place(card):
        return None
    if card.is_dnf or not place:
        return "order"

    rivals = [other for other in cards if other is not card and not other.is_dnf]
    ahead = [other.column for other in rivals if other.column < card.column]
    if place < true_place(card) and any(paddle_column(page, card) < column for column in ahead):
        return "paddle"
    for other in rivals:
        theirs = sure_place(calls.get(other.lane, ""))
        if theirs and (theirs != place if other.column == card.column else theirs == place):
            return "tie"
    return "order"


def any_call(rng, card):
    place = str(rng.randint(1, 4))
    true = card.place.rstrip("?")
    return rng.choice([card.place, true, true.upper(), "", "?", "dnf", place, f"={place}", f"{place}?"])


def write_sheet(rng, name, sheet):
    lines = []
    for number, calls in rng.sample(list(enumerate(sheet, 1)), len(sheet)):
        lines += [f"Exercise {number}", ""]
        for lane, call in rng.sample(list(calls.items()), len(calls)):
            lines.append(f"lane {lane}:  {call} ")
    with open(name, "w", newline=rng.choice(["\n", "\r\n"])) as file:
        file.write("\n".join(lines))


os.mkdir("key")
key = []
for number, race in enumerate(races.UNSEEDED + [races.seeded(seed) for seed in range(14)], 1):
    draw(race)
    os.rename("race.json", f"key/{number}.json")
    page = Page("heat/answer.svg", race)
    key.append((page, sorted(page.cards(), key=lambda card: card.lane)))

rng = random.Random(1)
boats = sum(len(cards) for _, cards in key)
sheets = {"copied.txt": [{card.lane: card.place for card in cards} for _, cards in key]}
for n in range(60):
    sheets[f"{n}.txt"] = [{card.lane: any_call(rng, card) for card in cards} for _, cards in key]

expected, totals = [], Counter()
for name, sheet in sheets.items():
    write_sheet(rng, name, sheet)
    wrong = [
        (number, card, calls[card.lane], why)
        for number, ((page, cards), calls) in enumerate(zip(key, sheet), 1)
        for card in cards
        if (why := reason(page, cards, calls, card))
    ]
    expected.append(f"{name}: {boats - len(wrong)} of {boats}")
    for number, card, call, why in wrong:
        totals[why] += 1
        if call:
            expected.append(f"  exercise {number}, lane {card.lane}: {call} should be {card.place} ({why})")
expected.append("Mistakes: " + ", ".join(f"{totals[why]} {why}" for why in REASONS))

printed = run("mark", "key", *sheets).splitlines()
assert printed[0] == f"copied.txt: {boats} of {boats}"
for line, wanted in zip(printed, expected, strict=True):
    assert line == wanted, (line, wanted)

# These races have to keep reaching the cases that they're here for.
assert all(totals[why] for why in REASONS)
assert {has_allowance(p, cards, c) for p, cards in key for c in cards if c.is_hidden} == {True, False}
