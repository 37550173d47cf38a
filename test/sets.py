#!/usr/bin/env python3
"""Saves the largest set and the default one with the built program, and reads them back."""
import os
import re
from pathlib import Path

from reading import SVG, Page, from_json, run


def files(folder):
    paths = (path for path in Path(folder).rglob("*") if path.is_file())
    return {str(path.relative_to(folder)): path.read_bytes() for path in paths}


def blank_sheet(races, boats):
    lanes = "".join(f"lane {lane}:\n" for lane in range(1, boats + 1))
    return "\n".join(f"exercise {number}\n{lanes}" for number in range(1, races + 1)).encode()


assert run("set", 7, "--races", 40, "--boats", 9, "-o", "large") == ""
saved = files("large")
assert saved.pop("handout/calls.txt") == blank_sheet(40, 9)

copied, advice = "", set()
for number in range(1, 41):
    run("draw", f"large/key/{number}.json", "-o", "heat")
    race = from_json(saved.pop(f"key/{number}.json"))
    assert files("heat") == {
        "practice.svg": saved.pop(f"handout/{number}.svg"),
        "answer.svg": saved.pop(f"key/{number}.svg"),
    }

    # A handout has no words but its number, the lanes, the ruler's times and everyone's advice.
    practice = Page(f"large/handout/{number}.svg", race)
    heading, second, *rest = ["".join(t.itertext()) for t in practice.root.iter(f"{SVG}text")]
    assert heading == f"Practice: Exercise {number}"
    advice.add(re.sub(r"\d ms", "", second))
    assert [text for text in rest if not re.fullmatch(r"\d+\.\d\d s", text)] == ["Place", "Lane", *"987654321"]

    cards = Page(f"large/key/{number}.svg", race).cards()
    copied += f"exercise {number}\n" + "".join(f"lane {card.lane}: {card.place}\n" for card in cards)

assert not saved and len(advice) == 1

Path("copied.txt").write_text(copied)
before = files(".")
assert run("mark", "large/key", "copied.txt").startswith("copied.txt: 360 of 360\nMistakes: 0 blank")
assert files(".") == before

# An empty folder will do, and the same command gives the same set.
os.mkdir("empty")
run("set", 7, "-o", "empty")
run("set", 7, "-o", "new/nested")
assert files("empty") == files("new/nested")
assert files("empty")["handout/calls.txt"] == blank_sheet(8, 6)

# With a zoom, the key is as before, and the handout has the pages that draw gives with that zoom.
run("set", 7, "--zoom", 8, "-o", "zoomed")
expected = files("empty")
for number in range(1, 9):
    run("draw", f"empty/key/{number}.json", "--zoom", 8, "-o", "heat")
    page = expected[f"handout/{number}.svg"] = files("heat")["practice.svg"]
    assert page.count(b"class='close-up'") == 6
assert files("zoomed") == expected
